import ./census { take_census }
import ./edits { without_switch }
import ./helpers { Tweak, board_from, plainly_loses, some_people }

test "each protected switch is listed with just those who would lose it" (
  first: [Tweak],
  second: [Tweak],
  is_removing: Bool,
) {
  released = board_from(first)
  trial = if is_removing { without_switch(board_from(second), 3) } else { board_from(second) }
  expected = released.listed()
    .filter(was => was.is_protected or trial.find(was.id)?.is_protected == true)
    .map(
      was => (was.id, some_people.count(person => plainly_loses(released, trial, was.id, person)))
    )
    .filter(((_, losers)) => losers > 0)
  (before, after) = (take_census(released, some_people), take_census(trial, some_people))
  losses = protected_losses(released, trial, trial, some_people, before, after)
  expect losses.map(loss => (loss.switch.id, loss.losers.size)) == expected
}
