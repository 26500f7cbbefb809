// The released switches and a trial copy of them, as they're saved in the browser.
import json { Json }
import ./board { Board, has_id }
import ./census { switches_on }
import ./edits { with_edit }
import ./matching { matched_release }
import ./people { Person }
import ./switch { Id }

// Other files can't write these fields, so the only way to another release is `Boards.releasing`.
pub type Boards { pub readonly released: Board, pub readonly trial: Board }
  claim every method { identical(@released, old @released) }

pub Boards is Json

pub fn Boards.releasing(board: Board) -> Boards {
  claim identical(result.released, board) and identical(result.trial, board)

  Boards { released: board, trial: board }
}

pub fn Boards.is_trying(self) -> Bool {
  matched_release(@released, @trial).listed() != @trial.listed()
}

pub fn Boards.set_trial(edit self, trial: Board) {
  claim identical(@trial, trial)

  @trial = trial
}

// However the last trial ended, each person has the same switches on both sides of the report.
pub proof fn a_lone_rename_changes_nobody(
  boards: Boards,
  id: Id,
  name: Text,
  note: Text,
  person: Person,
) {
  require not boards.is_trying() and has_id(boards.trial.switches, id)

  spec renamed = with_trial(boards, with_edit(boards.trial, id, :describe(name, note)))
  spec before = switches_on(matched_release(renamed.released, renamed.trial), person)
  claim every other: Id {
    before.has(other) == switches_on(renamed.trial, person).has(other)
  }
}

spec fn with_trial(boards: Boards, trial: Board) -> Boards {
  var result = copy boards
  result.set_trial(trial)
  result
}
