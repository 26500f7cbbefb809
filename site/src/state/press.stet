// A click or a tap acts on what was shown before it. Its button goes down, which takes the focus
// from any field and so enters a typed range, and only then is it clicked.
import widgets/toasts
import ../rules/boards { Boards }
import ../rules/switch { Id, Range }
import ./store
import ./workspace

type Press =
  | on_shown(seen: Boards, not_done_text: Text)  // The text is said if the press is spent.
  | going_back
  | spent  // It put a typed range on trial, and does nothing else.

var latest: Press? = none

// CheckedButton calls this as it goes down, and asks `should_act` when it's clicked.
pub fn begin(not_done_text: Str) { @latest = :on_shown(store.saved, not_done_text) }

// Undo, Redo and Discard go back from the trial that's shown, so they drop a typed range.
pub fn begin_going_back() {
  @latest = :going_back
  explain.stop()
}

// A range that's entered with no press since it was typed is just an edit.
pub fn forget() { @latest = none }

// Returns false if the range was dropped.
pub fn enter_range(id: Id, range: Range) -> Bool {
  if @latest is some(:going_back) { return false }
  is_new = range != workspace.board.get(id).range
  if not workspace.try_edit(id, :roll_out(range)) { return false }
  if is_new and @latest is some(:on_shown(_, not_done_text)) {
    explain("{not_done_text}. That press only put the typed range on trial.")
    @latest = :spent
  }

  true
}

pub fn should_act(click: PointerEvent) -> Bool {
  // By a double click's second half, the button may stand for another rule, plan or trial.
  if click.click_count > 1 { return false }

  // A key has no count, and doesn't move the focus.
  if click.click_count == 1 {
    match @latest.take() {
      some(:spent) => return false
      some(:on_shown(seen, _)) => if not store.is_still(seen) { return false }
      else => {}
    }
  }

  explain.stop()
  true
}

// The message goes when this is stopped, so that it doesn't outlast the press that does count.
pub action explain(message: Text) {
  restart if running

  _ = await toasts.show_with_button(message, "OK", kind: :warning)
}
