// Who gets each switch in the trial and in the release, and who would gain or lose by Apply.
import ../rules/board { Board }
import ../rules/census { Outcome, take_census }
import ../rules/impact { Impact, impacts_of_trial }
import ../rules/protection
import ../rules/sample { everyone }
import ../rules/switch { Id }
import ./workspace

pub live census = take_census(workspace.board, everyone)
pub live baseline_census = @counted_baseline.1

// The two are read as one value, so that the prover knows whose census it is.
live counted_baseline = with_census(workspace.baseline)

fn with_census(board: Board) -> (Board, List<Outcome>) { (board, take_census(board, everyone)) }

pub live impacts = match @counted_baseline {
  (baseline, before) => impacts_of_trial(baseline, workspace.board, before, @census)
}

pub live protected_losses = match @counted_baseline {
  (baseline, before) => protection.protected_losses(
    baseline, workspace.board, workspace.board, everyone, before, @census,
  )
}

pub fn impact_for(id: Id) -> Impact? { @impacts.first_where(impact => impact.switch.id == id) }
