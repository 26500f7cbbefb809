// The released switches and a trial copy of them, as they're saved in the browser.
//
// A switch that's removed and entered again has a new id, so the release has three forms. They have
// the same switches and links, and differ only in ids, which nobody sees.
//
// - To compare the release with the trial, use `baseline()`, which has the trial's ids.
// - To go back to the release, or to choose ids for a trial's switches, use `settled_release()`.
// - `released` is what's saved. Use it only to work out what to save next.
import json { Json }
import ./board { Board, has_id }
import ./census { follows_rules }
import ./edits { is_board_after }
import ./matching { alike_boards_agree, matched_release }
import ./people { Person }
import ./switch { Id }

// Other files can't write these fields. `set_trial` may give the release its baseline's ids, but
// the only way to release other switches is `Boards.releasing`.
pub type Boards { pub readonly released: Board, pub readonly trial: Board }
  claim every method {
    identical(@released, old @released)
      or @released.listed() == matched_release(old @released, old @trial).listed()
  }

pub Boards is Json

pub fn Boards.releasing(board: Board) -> Boards {
  claim identical(result.released, board) and identical(result.trial, board)

  Boards { released: board, trial: board }
}

pub fn Boards.baseline(self) -> Board { matched_release(@released, @trial) }

pub fn Boards.is_trying(self) -> Bool { @baseline().listed() != @trial.listed() }

// A trial can end with other ids than the release has, if a switch was removed and entered again.
// The next one starts from the ids that are shown, so that it doesn't rely on the names to match.
pub fn Boards.settled_release(self) -> Board {
  if @is_trying() { @released } else { @trial }
}

pub fn Boards.set_trial(edit self, trial: Board) {
  claim identical(@trial, trial)
  claim if old @is_trying() { identical(@released, old @released) }

  @released = @settled_release()
  @trial = trial
}

// However the last trial ended, each person has the same switches on both sides of the report.
pub proof fn a_lone_rename_changes_nobody(
  boards: Boards,
  id: Id,
  name: Text,
  note: Text,
  trial: Board,
  person: Person,
  before: Set<Id>,
  after: Set<Id>,
) {
  require not boards.is_trying() and has_id(boards.trial.switches, id)
  require is_board_after(boards.trial, id, :describe(name, note), trial)
  require follows_rules(trial, person, after)

  spec released = with_trial(boards, trial).released
  claim if matched_release(released, trial) returns compared {
    if follows_rules(compared, person, before) {
      every other: Id { before.has(other) == after.has(other) }
    }
  }

  prove every switch in released.switches { has_id(trial.switches, switch.id) }
  prove follows_rules(released, person, after)
  if matched_release(released, trial) returns compared {
    if follows_rules(compared, person, before) {
      prove every i in 0..compared.switches.size {
        compared.switches[i].id == released.switches[i].id
      }

      alike_boards_agree(compared, released, person, before, after, compared.switches.size)
    }
  }
}

spec fn with_trial(boards: Boards, trial: Board) -> Boards {
  var result = copy boards
  result.set_trial(trial)
  result
}
