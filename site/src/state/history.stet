// Undo and Redo. Each step holds both the release and the trial.
import extra/undo { History }
import ../rules/boards { Boards }
import ../rules/switch { Id }
import ./store

pub type Direction = undo | redo

var steps = History<Boards>.new(max_steps: 200)

// The switch whose range is being dragged, once that drag has its step.
var dragged: Id? = none

pub live can_undo = @steps.can_undo()
pub live can_redo = @steps.can_redo()

// Call this, or `begin_drag_step`, just before saving a change.
pub fn begin_step() {
  end_drag()
  @steps.record(store.saved)
}

// A whole drag is one step, so only its first move begins one.
pub fn begin_drag_step(id: Id) {
  if @dragged != id { begin_step() }
  @dragged = id
}

pub fn end_drag() { @dragged = none }

pub fn go(direction: Direction) {
  if not store.is_up_to_date() { return }
  end_drag()
  var boards = copy store.saved
  has_moved = match direction {
    :undo => @steps.undo(edit boards)
    :redo => @steps.redo(edit boards)
  }

  if has_moved { store.save_both(boards) }
}

// Undoing past another tab's change would erase it.
pub fn forget() {
  end_drag()
  @steps.clear()
}
