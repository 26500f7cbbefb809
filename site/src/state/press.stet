// A click or a tap acts on what was shown before it. Its button goes down, which takes the focus
// from any field and so enters a typed range, and only then is it clicked.
import widgets/toasts
import ../rules/boards { Boards }
import ../rules/switch { Id, Range }
import ./workspace

type Press =
  | on_shown(seen: Boards, undone: Text)  // `undone` is what to say if the press is spent.
  | going_back
  | spent  // It put a typed range on trial, and does nothing else.

var latest: Press? = none

// A button that acts on the trial calls this as it goes down, and asks `counts` when it's clicked.
pub fn begin(undone: Str) { @latest = :on_shown(workspace.shown, undone) }

// Undo, Redo and Discard leave the trial that's shown, so they drop a typed range.
pub fn begin_going_back() {
  @latest = :going_back
  explain.stop()
}

// A range that's entered with no press since it was typed is just an edit.
pub fn forget() { @latest = none }

// Returns false if the range was dropped.
pub fn enter_range(id: Id, range: Range) -> Bool {
  if @latest is some(:going_back) { return false }
  is_new = range != workspace.board.get(id).range
  if not workspace.try_edit(id, :roll_out(range)) { return false }
  if is_new and @latest is some(:on_shown(_, undone)) {
    explain("{undone}. That press only put the typed range on trial.")
    @latest = :spent
  }

  true
}

pub fn counts(click: PointerEvent) -> Bool {
  // A key has no count, and doesn't move the focus.
  if click.click_count > 0 {
    match @latest.take() {
      some(:spent) => return false
      some(:on_shown(seen, _)) => if not workspace.is_still(seen) { return false }
      else => {}
    }
  }

  explain.stop()
  true
}

// The message goes when this is stopped, so that it doesn't outlast the press that does count.
pub action explain(message: Text) {
  restart if running

  _ = await toasts.show_with_button(message, "OK", kind: :warning)
}
