// The three ways to another release: Apply, "Apply only this" and Start over. Each `save_` function
// requires what makes its release safe, and app.stet says who may call it.
import ../rules/board { Board }
import ../rules/boards { Boards }
import ../rules/one_switch { OneSwitchStep, is_step_of, one_switch_step }
import ../rules/protection { whole_trial_keeps_protected }
import ../rules/sample { everyone }
import ../rules/switch { Id }
import ../rules/words { unreported_text }
import ./counts
import ./history
import ./store
import ./workspace

pub live can_apply = counts.protected_losses.is_empty()

pub fn apply_whole_trial() {
  if @can_apply { save_whole_trial() }
}

fn save_whole_trial() {
  proved require whole_trial_keeps_protected(workspace.baseline, workspace.board, everyone)

  replace_both(workspace.board)
}

// Fails, and changes nothing, if that switch can't be released without others.
pub fn apply_one_switch(id: Id) {
  if not store.is_up_to_date() { return }
  step = step_for(id)
  if step.unreported.is_empty() { return save_one_switch(id, step) }

  // After the wait, the prover knows nothing of the switches, so the step is asked for afresh.
  detail = unreported_text(step.unreported)
  if await store.confirm("Apply only this switch?", detail, "Apply it anyway") {
    save_one_switch(id, step_for(id))
  }
}

fn step_for(id: Id) -> OneSwitchStep {
  one_switch_step(store.saved, id, everyone, counts.baseline_census, counts.census)
}

fn save_one_switch(id: Id, step: OneSwitchStep) {
  proved require is_step_of(store.saved, id, everyone, step)

  history.begin_step()
  store.save_both(step.boards)
}

// Unlike the other two, this is never refused for a protected switch.
pub fn start_over(board: Board) { replace_both(board) }

// Makes this board the release, with nothing on trial.
fn replace_both(board: Board) {
  if not store.is_up_to_date() { return }
  listed = board.listed()
  if listed == workspace.settled_release.listed() and listed == workspace.board.listed() { return }
  history.begin_step()
  store.save_both(Boards.releasing(board))
}
