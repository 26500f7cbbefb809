import ./changes { changes_by_switch }
import ./edits { with_edit, with_link }
import ./example { example }
import ./helpers { Slot, Tweak, board_from, boards_of, excludes, needs, plainly_loses, some_people }
import ./sample { everyone }
import ./switch { full_range }

fn board_without(tweaks: [Tweak], removed: Slot?) -> Board {
  without_switch(board_from(tweaks), removed else 0)
}

// README.md's rule for applying one switch, on a plain list.
fn plainly_applied(released: Board, trial: Board, id: Id) -> List<Switch> {
  var switches = released.switches.filter(switch => switch.id != id)
  if trial.find(id) is some(switch) {
    switches.push(switch)
  } else {
    for edit switch in switches { switch.links.retain(link => link.target != id) }
  }

  switches.sorted_by(switch => switch.id)
}

test "just that switch changes, unless the mix would be no board" (
  first: [Tweak],
  second: [Tweak],
  added: Slot?,
  removed: Slot?,
) {
  (released, trial) = (board_without(first, added), board_without(second, removed))
  for id in 1..=6 {
    expected = plainly_applied(released, trial, id)
    if Board.of(expected) succeeds {
      expect mixed_release(released, trial, id).listed() == expected
    } else {
      expect mixed_release(released, trial, id) fails Objection.unreleased(_)
        | Objection.circular(_)
    }
  }
}

fn renamed(board: Board, id: Id, name: Str) -> Board { with_edit(board, id, :describe(name, "")) }

test "a link waits for its target to be released" {
  polls = Switch { id: 13, name: "Polls" }
  trial = with_link(example.with_switch(polls), 1, excludes(13))
  expect mixed_release(example, trial, 1) fails Objection.unreleased(Switch { name: "Polls", .. })
  expect mixed_release(mixed_release(example, trial, 13), trial, 1).listed() == trial.listed()
}

test "a link that's turned round waits for the old one to go" {
  unlinked = with_edit(example, 2, :unlink(needs(3)))
  trial = with_link(unlinked, 3, needs(2))
  expect mixed_release(example, trial, 3) fails Objection.circular(_)
  expect mixed_release(mixed_release(example, trial, 2), trial, 3).listed() == trial.listed()
}

test "a name waits until the release's other switch has given it up" {
  freed = each(renamed(example, 6, "Control group"), without_switch(example, 6))
  id = each(1, 13)
  trial = freed.with_switch(Switch { id, name: "HOLD\u{200B}OUT" })
  expect mixed_release(example, trial, id) fails Objection.name_taken(Switch { id: 6, .. })
  expect mixed_release(mixed_release(example, trial, 6), trial, id).listed() == trial.listed()
}

test "a name can change its case, and one that was saved with a clash can stay" {
  expect mixed_release(example, renamed(example, 6, "HOLDOUT"), 6).get(6).name == "HOLDOUT"
  released = example.with_switch(Switch { id: 13, name: "New  camera" })
  trial = with_edit(released, 13, :enable(false))
  expect mixed_release(released, trial, 13).listed() == trial.listed()
}

test "a full release takes a change or a removal, and then has room for a new switch" {
  released = Board.of(List.filled_by(200, id => Switch { id, name: "S{id}" }))
  trial =
    without_switch(renamed(released, 0, "First"), 1).with_switch(Switch { id: 200, name: "Polls" })
  expect mixed_release(released, trial, 200) fails Objection.full
  expect mixed_release(released, trial, 0).get(0).name == "First"
  expect mixed_release(mixed_release(released, trial, 1), trial, 200).switches.size == 200
}

fn step_for(boards: Boards, id: Id, people: [Person]) -> OneSwitchStep {
  (before, on_trial) = (take_census(boards.baseline(), people), take_census(boards.trial, people))
  one_switch_step(boards, id, people, before, on_trial)
}

fn next_release(released: Board, trial: Board, id: Id, people: [Person]) -> Board {
  step_for(boards_of(released, trial), id, people).boards.released
}

// The protected switches that anyone would lose, and how many would.
fn losses_by(released: Board, trial: Board, id: Id, people: [Person]) -> List<(Id, Int)> {
  _ = next_release(released, trial, id, people) catch objection {
    :protected(losses) = objection else fail objection
    return losses.map(loss => (loss.switch.id, loss.losers.size))
  }

  []
}

test "one switch is refused just if that step would take a protected switch from someone" (
  first: [Tweak],
  second: [Tweak],
  removed: Slot?,
) {
  (released, trial) = (board_from(first), board_without(second, removed))
  protected =
    released.listed().filter(was => was.is_protected or trial.find(was.id)?.is_protected == true)
  for id in 1..=6 {
    next = Board.of(plainly_applied(released, trial, id)) catch _ { continue }
    expected = protected
      .map(
        was => (was.id, some_people.count(person => plainly_loses(released, next, was.id, person)))
      )
      .filter(((_, losers)) => losers > 0)
    expect losses_by(released, trial, id, some_people) == expected
  }
}

test "a harmless trial can have a harmful part, whichever board has the tick" {
  // Media pipeline is lifted, and Retro filters no longer needs the camera that this takes away.
  ticked = with_edit(example, 11, :protect(true))
  (released, start) = each((ticked, ticked), (ticked, example), (example, ticked))
  unlinked = with_edit(start, 11, :unlink(needs(10)))
  trial = with_edit(unlinked, 3, :roll_out(full_range))
  expect losses_by(released, trial, 3, everyone) == [(11, 91)]
  expect losses_by(next_release(released, trial, 11, everyone), trial, 3, everyone).is_empty()
}

fn unreported(released: Board, trial: Board, next: Board, people: [Person]) -> List<(Id, Int)> {
  (before, on_trial) = (take_census(released, people), take_census(trial, people))
  unreported_losses(released, trial, next, people, before, on_trial, take_census(next, people))
    .map(loss => (loss.switch.id, loss.losers.size))
}

test "a step's unreported losses are just those that the whole trial wouldn't cause" (
  first: [Tweak],
  second: [Tweak],
  added: Slot?,
  removed: Slot?,
) {
  (released, trial) = (board_without(first, added), board_without(second, removed))
  for id in 1..=6 {
    next = Board.of(plainly_applied(released, trial, id)) catch _ { continue }
    expected = released.listed()
      .map(
        was => (
          was.id,
          some_people.count(
            person => plainly_loses(released, next, was.id, person)
              and not plainly_loses(released, trial, was.id, person)
          ),
        )
      )
      .filter(((_, losers)) => losers > 0)
    expect unreported(released, trial, next, some_people) == expected
  }
}

test "opening up a switch is an unreported loss while the release still excludes it" {
  (released, trial) = (board_from([:group(1, :japan), :link(2, 1, :off)]), board_from([]))
  expect unreported(released, trial, mixed_release(released, trial, 1), everyone) == [(2, 891)]
}

// The board, as if these switches had been removed and entered again.
fn entered_again(board: Board, ids: [Slot]) -> Board {
  var result = copy board
  for id in ids {
    if not has_id(result.switches, id + 10) { result = result.renumbered(id, id + 10) }
  }

  result
}

test "switches that were entered again keep their released ids, apart from the applied one" (
  first: [Tweak],
  second: [Tweak],
  again: [Slot],
  removed: Slot?,
) {
  (released, plain_trial) = (board_from(first), board_without(second, removed))
  trial = entered_again(plain_trial, again)
  for id in 1..=6 {
    expected = next_release(released, plain_trial, id, some_people) catch _ { continue }
    is_again = has_id(trial.switches, id + 10)
    applied =
      step_for(boards_of(released, trial), if is_again { id + 10 } else { id }, some_people).boards
    expect applied.trial == trial
    expect applied.released.listed()
      == entered_again(expected, if is_again { [id] } else { [] }).listed()
  }
}

test "applying the groups one by one ends with no change left" (
  first: [Tweak],
  second: [Tweak],
  again: [Slot],
  removed: Slot?,
) {
  trial = entered_again(board_without(second, removed), again)
  var boards = boards_of(board_from(first), trial)

  // Each switch comes after those that it links to, so none has to wait. With no people, nothing is
  // protected.
  for switch in trial.switches { boards = step_for(boards, switch.id, []).boards }
  if removed is some(id) { boards = step_for(boards, id, []).boards }
  expect changes_by_switch(boards.baseline(), trial).is_empty()
  expect boards.released.listed() == trial.listed()
}
