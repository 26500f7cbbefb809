import ./census { take_census }
import ./edits { edited, without_switch }
import ./example { example }
import ./helpers { Tweak, board_from, plainly_has, some_people }
import ./sample { everyone }
import ./switch { Range }

fn impacts_of(trial: Board) -> List<Impact> {
  impacts_of_trial(example, trial, take_census(example, everyone), take_census(trial, everyone))
}

test "a range that's moved has gainers and losers, though its size is the same" {
  impacts =
    impacts_of(example.with_switch(edited(example.get(6), :roll_out(Range { low: 51, high: 60 }))))
  holdout = impacts.first_where(impact => impact.switch.id == 6) else panic("Holdout changed")
  expect holdout.before == 100 and holdout.after == 100
  expect holdout.losers == List.filled_by(50, i => 450 + i)
  expect holdout.gainers == List.filled_by(50, i => 550 + i)
}

test "everyone who had a removed switch loses it" {
  impacts = impacts_of(without_switch(example, 12))
  expect impacts.map(impact => (impact.switch.name, impact.after, impact.losers.size))
    == [("Live video", 0, 98)]
}

test "the totals count people, and not features" (first: [Tweak], more: [Tweak]) {
  (released, trial) = (board_from(first), board_from(first + more))
  impacts = impacts_of_trial(
    released,
    trial,
    take_census(released, some_people),
    take_census(trial, some_people),
  )
  expect people_gaining(impacts) == some_people.count(
    person => trial.switches.any(
      it => plainly_has(trial, it.id, person) and not plainly_has(released, it.id, person)
    )
  )
  expect people_losing(impacts) == some_people.count(
    person => trial.switches.any(
      it => plainly_has(released, it.id, person) and not plainly_has(trial, it.id, person)
    )
  )
}
