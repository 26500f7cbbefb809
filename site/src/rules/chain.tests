import ./census { take_census }
import ./example { example }
import ./helpers { Tweak, ana, board_from, excludes, needs, some_people }
import ./trail { route_from, steps_along }

fn stories_chain(person: Person) -> List<(Text, Rule)> {
  blocking_chain(example, 1, person).map(step => (step.switch.name, step.rule))
}

test "someone who has the switch has no chain" { expect stories_chain(ana).is_empty() }

test "a chain goes down through prerequisites to the rule that's at fault" {
  expect stories_chain(Person { ..ana, number: 35 })
    == [("Stories", :link(needs(2))), ("New camera", :link(needs(3))), ("Media pipeline", :rollout)]
  expect stories_chain(Person { ..ana, number: 46 })
    == [("Stories", :link(needs(4))), ("Ranked feed", :link(excludes(6)))]
}

test "a switch's own rules are blamed before its prerequisites" {
  expect stories_chain(Person { ..ana, number: 1, platform: :web })
    == [("Stories", :audience(:platform))]
  expect stories_chain(Person { ..ana, number: 1, platform: :android })
    == [("Stories", :link(excludes(5)))]
}

test "a chain ends at the step where the trail loses that person" (tweaks: [Tweak]) {
  board = board_from(tweaks)
  census = take_census(board, some_people)
  for center in board.switches {
    steps = steps_along(route_from(board, center.id))
    for outcome in census {
      chain = blocking_chain(board, center.id, outcome.person)
      expect chain.last() == steps.first_where(step => not step.admits(outcome))
    }
  }
}
