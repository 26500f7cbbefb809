// The switches as they're released, and a trial copy that takes every edit. Both are saved in the
// browser. The page always shows the trial, which equals the release until something is changed.
import ../rules/board { Board, unused_id }
import ../rules/boards { Boards }
import ../rules/census { Outcome, take_census }
import ../rules/edits { Edit, with_edit, with_link, with_new_switch, without_switch }
import ../rules/impact { Impact, impacts_of_trial, switches_of_both }
import ../rules/losses { Loss }
import ../rules/one_switch { OneSwitchStep, is_step_of, one_switch_step }
import ../rules/plans { Plan }
import ../rules/protection
import ../rules/sample { everyone }
import ../rules/switch { Id, Link, Range }
import ../rules/words { people_count, series }
import ./history
import ./store

pub live board = store.saved.trial

// rules/boards.stet says which of these two forms of the release to use.
pub live baseline = store.saved.baseline()
pub live settled_release = store.saved.settled_release()

pub live is_trying = store.saved.is_trying()

pub live census = take_census(@board, everyone)
pub live baseline_census = @counted_baseline.1

pub live impacts = match @counted_baseline {
  (before, counted) => impacts_of_trial(before, @board, counted, @census)
}

pub live protected_losses = match @counted_baseline {
  (before, counted) =>
    protection.protected_losses(before, @board, @board, everyone, counted, @census)
}

pub live can_apply = @protected_losses.is_empty()

// The two are read as one value, so that the prover knows whose census it is.
live counted_baseline = with_census(@baseline)

fn with_census(board: Board) -> (Board, List<Outcome>) { (board, take_census(board, everyone)) }

pub fn impact_for(id: Id) -> Impact? { @impacts.first_where(impact => impact.switch.id == id) }

// Returns false, as do the edits that pass its answer on, if another tab's change got in the way.
fn try_board(trial: Board) -> ignorable Bool {
  if not store.is_up_to_date() { return false }
  if trial.listed() != @board.listed() {
    history.begin_step()
    store.save_trial(trial)
  }

  true
}

fn release(board: Board) {
  if not store.is_up_to_date() { return }
  if board.listed() == @settled_release.listed() and board.listed() == @board.listed() { return }
  history.begin_step()
  store.save_both(Boards.releasing(board))
}

// A trial may hold work that's nowhere else, so this asks first. It returns false for a no.
pub fn replace_trial(trial: Board) -> Bool {
  if @is_trying and trial.listed() != @board.listed() {
    detail = "Its changes haven’t been applied. To keep them, cancel and download them first."
    if not await store.confirm("Replace the trial?", detail, "Replace it") { return false }
  }

  try_board(trial)
}

// Fails, and changes nothing, if the link would close a loop.
pub fn try_link(id: Id, link: Link) { try_board(with_link(@board, id, link)) }

// For an edit that adds no link, and so can't be refused.
pub fn try_edit(id: Id, change: Edit) -> ignorable Bool {
  proved require change is not :link(_)

  try_board(with_edit(@board, id, change))
}

// The new id isn't one that the release uses either, or the trial would look like a rename. It's
// none if the switch wasn't added.
pub fn add_switch(name: Str, note: Str) -> Id? {
  id = unused_id(switches_of_both(@settled_release, @board))
  if try_board(try with_new_switch(@board, id, name, note)) { id } else { none }
}

pub fn remove_switch(id: Id) { try_board(without_switch(@board, id)) }

pub fn try_plan(plan: Plan) { try_board(plan.board) }

pub fn drag_range(id: Id, range: Range) -> Bool {
  if not store.is_up_to_date() { return false }
  if range == @board.get(id).range { return true }
  trial = with_edit(@board, id, :roll_out(range))
  history.begin_drag_step(id)
  store.save_trial(trial)
  true
}

pub fn apply_trial() {
  if @can_apply { release_trial() }
}

fn release_trial() {
  proved require protection.whole_trial_keeps_protected(@baseline, @board, everyone)

  release(@board)
}

// Fails, and changes nothing, if that switch can't be released without others.
pub fn apply_only(id: Id) {
  if not store.is_up_to_date() { return }
  step = step_for(id)
  if step.unreported.is_empty() { return release_one(id, step) }

  // After the wait, the prover knows nothing of the switches, so the step is asked for afresh.
  if await store.confirm("Apply only this switch?", warning(step.unreported), "Apply it anyway") {
    release_one(id, step_for(id))
  }
}

fn step_for(id: Id) -> OneSwitchStep {
  one_switch_step(store.saved, id, everyone, @baseline_census, @census)
}

fn warning(losses: [Loss]) -> Text {
  named = losses.map(loss => "{loss.switch.name} ({people_count(loss.losers.size)})")
  "This step alone would take switches from people who keep them in the whole trial: {series(named, "and")}."
}

fn release_one(id: Id, step: OneSwitchStep) {
  proved require is_step_of(store.saved, id, everyone, step)

  history.begin_step()
  store.save_both(step.boards)
}

pub fn replace_all(board: Board) { release(board) }

pub fn discard_trial() { try_board(@settled_release) }
