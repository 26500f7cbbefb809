// Nobody sees an id. So if a trial drops a switch and adds one of the same name, the two have to be
// compared as one.
import ./board { Board, has_id }
import ./census { follows_rules }
import ./names { ByName, is_same_spelling, name_key }
import ./people { Person }
import ./switch { Id, Switch }

// No name is both removed and added.
pub spec fn are_matched(released: Board, trial: Board) -> Bool {
  every was in released.switches { is_matched(was, released, trial) }
}

spec fn is_matched(was: Switch, released: Board, trial: Board) -> Bool {
  has_id(trial.switches, was.id) or every now in trial.switches {
    has_id(released.switches, now.id) or name_key(now.name) != name_key(was.name)
  }
}

// Place by place, the boards have the same switches and the same links. Only ids may differ.
spec fn are_alike(a: Board, b: Board) -> Bool {
  a.switches.size == b.switches.size and every i in 0..a.switches.size {
    (one, other) = (a.switches[i], b.switches[i])
    one == Switch { ..other, id: one.id, links: one.links } and every j in 0..a.switches.size {
      one.needs(a.switches[j].id) == other.needs(b.switches[j].id)
        and one.excludes(a.switches[j].id) == other.excludes(b.switches[j].id)
    }
  }
}

// A switch keeps its id, unless the trial dropped it and has another of that name.
spec fn is_rightly_numbered(id: Id, was: Switch, trial: Board) -> Bool {
  id == was.id
    or (not has_id(trial.switches, was.id)
      and any now in trial.switches { now.id == id and name_key(now.name) == name_key(was.name) })
}

// The release, with each such switch under the id that the trial has for it.
pub fn matched_release(released: Board, trial: Board) -> Board {
  claim terminates
  claim never panics
  claim are_matched(result, trial) and are_alike(result, released)
  claim every i in 0..released.switches.size {
    is_rightly_numbered(result.switches[i].id, released.switches[i], trial)
  }

  // Where saved names clash, none may take the match of one that's spelled the same.
  matched(matched(released, trial, :same_spelling), trial, :any_spelling)
}

type Pass = same_spelling | any_spelling

fn matched(released: Board, trial: Board, pass: Pass) -> Board {
  claim terminates
  claim never panics
  claim are_alike(result, released)
  claim if pass == :any_spelling { are_matched(result, trial) }
  claim every i in 0..released.switches.size {
    is_rightly_numbered(result.switches[i].id, released.switches[i], trial)
  }

  in_trial = ByName(trial.switches)
  var board = copy released
  for at, was in released.switches {
    invariant are_alike(board, released)
    invariant every i in at..released.switches.size {
      board.switches[i].id == released.switches[i].id
    }

    invariant every i in 0..at {
      pass == :same_spelling or is_matched(board.switches[i], board, trial)
    }

    if has_id(trial.switches, was.id) { continue }
    namesake = in_trial.namesakes(was.name).first_where(
      now => not has_id(board.switches, now.id)
        and (pass == :any_spelling or is_same_spelling(now.name, was.name))
    ) else continue
    proof renumbered_board_is_alike(board, was.id, namesake.id)
    board = board.renumbered(was.id, namesake.id)
  }

  board
}

// `now` is `was` with the release's ids in place of the baseline's, for all switches but one.
pub spec fn has_released_ids(
  now: Board,
  was: Board,
  released: Board,
  baseline: Board,
  kept: Id,
) -> Bool {
  are_alike(now, was)
    and baseline.switches.size == released.switches.size
    and every i in 0..was.switches.size {
      if was.switches[i].id == kept {
        now.switches[i].id == kept
      } else {
        every at in 0..released.switches.size {
          baseline.switches[at].id != was.switches[i].id
            or now.switches[i].id == released.switches[at].id
        }
      }
    }
}

// Takes the matching back from a board that was made from `baseline`, which is the matched release.
// Otherwise a switch that's still on trial would lose its place in the list when that's discarded.
pub fn with_released_ids(was: Board, released: Board, baseline: Board, kept: Id) -> Board {
  proved require baseline.switches.size == released.switches.size
    and every at, switch in released.switches {
      baseline.switches[at].id == switch.id
        or not (has_id(baseline.switches, switch.id) or has_id(was.switches, switch.id))
    }

  claim has_released_ids(result, was, released, baseline, kept)

  var board = copy was
  for at, switch in released.switches {
    invariant are_alike(board, was)
    invariant every i in 0..was.switches.size {
      (before, now) = (was.switches[i].id, board.switches[i].id)
      if before != kept and any done in 0..at { baseline.switches[done].id == before } {
        any done in 0..at {
          baseline.switches[done].id == before and now == released.switches[done].id
        }
      } else {
        now == before
      }
    }

    id = baseline.switches[at].id
    if id == switch.id or id == kept { continue }
    proof renumbered_board_is_alike(board, id, switch.id)
    board = board.renumbered(id, switch.id)
  }

  board
}

// Whichever ids they have, the switches go to the same people. `count` is for the induction.
pub proof fn alike_boards_agree(
  a: Board,
  b: Board,
  person: Person,
  on_a: Set<Id>,
  on_b: Set<Id>,
  count: Size,
) {
  require are_alike(a, b) and count <= a.switches.size
  require follows_rules(a, person, on_a) and follows_rules(b, person, on_b)
  claim every i in 0..count { on_a.has(a.switches[i].id) == on_b.has(b.switches[i].id) }

  if count > 0 { alike_boards_agree(a, b, person, on_a, on_b, count - 1) }
}

proof fn renumbered_board_is_alike(board: Board, from: Id, to: Id) {
  require not has_id(board.switches, to)
  claim if board.renumbered(from, to) returns other { are_alike(other, board) }

  prove every switch in board.switches { not switch.links_to(to) }
}
