// The trial and its edits. The page always shows the trial, which equals the release until
// something is changed.
import ../rules/board { Board, unused_id }
import ../rules/edits { Edit, with_edit, with_link, with_new_switch, without_switch }
import ../rules/impact { switches_of_both }
import ../rules/plans { Plan }
import ../rules/switch { Id, Link, Range }
import ./history
import ./store

pub live board = store.saved.trial
pub live is_trying = store.saved.is_trying()

// rules/boards.stet says which of these two forms of the release to use.
pub live baseline = store.saved.baseline()
pub live settled_release = store.saved.settled_release()

// Returns false, as do the edits that pass its answer on, if another tab's change got in the way.
fn try_board(trial: Board) -> ignorable Bool {
  if not store.is_up_to_date() { return false }
  if trial.listed() != @board.listed() {
    history.begin_step()
    store.save_trial(trial)
  }

  true
}

// A trial may hold work that's nowhere else, so this asks first. It returns false for a no.
pub fn replace_trial(trial: Board) -> Bool {
  if @is_trying and trial.listed() != @board.listed() {
    detail = "Its changes haven’t been applied. To keep them, cancel and download them first."
    if not await store.confirm("Replace the trial?", detail, "Replace it") { return false }
  }

  try_board(trial)
}

// Fails, and changes nothing, if the link would close a loop.
pub fn try_link(id: Id, link: Link) { try_board(with_link(@board, id, link)) }

// For an edit that adds no link, and so can't be refused.
pub fn try_edit(id: Id, change: Edit) -> ignorable Bool {
  proved require change is not :link(_)

  try_board(with_edit(@board, id, change))
}

// The new id isn't one that the release uses either, or the trial would look like a rename. It's
// none if the switch wasn't added.
pub fn add_switch(name: Str, note: Str) -> Id? {
  id = unused_id(switches_of_both(@settled_release, @board))
  if try_board(try with_new_switch(@board, id, name, note)) { id } else { none }
}

pub fn remove_switch(id: Id) { try_board(without_switch(@board, id)) }

pub fn try_plan(plan: Plan) { try_board(plan.board) }

pub fn drag_range(id: Id, range: Range) -> Bool {
  if not store.is_up_to_date() { return false }
  if range == @board.get(id).range { return true }
  trial = with_edit(@board, id, :roll_out(range))
  history.begin_drag_step(id)
  store.save_trial(trial)
  true
}

pub fn discard_trial() { try_board(@settled_release) }
