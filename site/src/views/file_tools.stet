// Opening, saving and starting over.
import browser
import icons { Icon }
import uploads
import widgets/menus
import widgets/toasts
import ../rules/board { Board }
import ../rules/example { example }
import ../rules/switch_file { read_file, reopening_problem, write_file }
import ../state/focus
import ../state/planning
import ../state/release
import ../state/store
import ../state/workspace
import ./checked_button { CheckedButton }

pub view FileTools() {
  <uploads.FileButton
    class="ghost icon"
    aria-label="Open a file"
    data-tip="Open a file as a trial"
    accept=".json"
    multiple={false}
    on.files={for file in value { open_file(file) }}
  >
    <Icon name={icons.folder_open}/>
  </uploads.FileButton>
  <CheckedButton
    class="ghost icon"
    aria-label="Download"
    data-tip="Download the switches as shown"
    request={:download}
  >
    <Icon name={icons.download}/>
  </CheckedButton>
  <menus.Menu class="ghost icon" aria-label="Start over" data-tip="Start over">
    view label() { <Icon name={icons.ellipsis}/> }
    <menus.MenuItem on.click={start_over(Board.empty())}>"Start with no switches"</menus.MenuItem>
    <menus.MenuItem on.click={start_over(example)}>"Start with the example"</menus.MenuItem>
  </menus.Menu>
}

pub fn download() {
  Files.download(File([write_file(workspace.board)], "switches.json"))
  if reopening_problem(workspace.board) is some(reason) {
    toasts.show("This file won’t open here as it should. {reason}", kind: :error, duration: 0s)
  }
}

action open_file(file: File) {
  queue if running

  text = await Files.read_text(file) else return refuse("It isn’t text.")
  board = read_file(text, workspace.settled_release) catch problem { return refuse(problem.reason) }
  if not await workspace.replace_trial(board) { return }
  planning.forget_unreleased()
  if workspace.is_trying {
    focus.show_detail(:trial)
    toasts.show("The file is open as a trial.")
  } else {
    toasts.show("The file is the same as what’s released.")
  }
}

fn refuse(reason: Str) {
  toasts.show("The file wasn’t opened. {reason}", kind: :error, duration: 0s)
}

action start_over(board: Board) {
  skip if running

  detail = "This replaces the released switches and any trial. Undo only lasts a while, so download any that you want to keep."
  if await store.confirm("Start over?", detail, "Replace them") {
    release.start_over(board)
    focus.start_over()
  }
}
