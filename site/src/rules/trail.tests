import ./census { take_census }
import ./example { example }
import ./helpers { Tweak, board_from, needing, plainly_has, some_people }
import ./sample { everyone }

test "a route follows one link to its end before the next, and visits a shared switch once" {
  board = Board.of([
    needing(1, [2, 3]),
    needing(2, [4]),
    needing(3, [4]),
    needing(4, []),
    needing(5, [1]),
  ])
  expect route_from(board, 1).map(switch => switch.id) == [1, 2, 4, 3]
}

test "the example shrinks from 500 to 61, and doesn't pass through what Stories excludes" {
  route = route_from(example, 1)
  expect route.map(switch => switch.name)
    == ["Stories", "New camera", "Media pipeline", "Ranked feed"]
  levels = funnel(steps_along(route), take_census(example, everyone))
  expect levels[0].left == 500 and levels[0].stopped == 500
  expect levels[1].left == everyone.count(person => person.number <= 50 and person.platform != :web)
  expect levels[levels.size - 1].left == 61
}

test "a funnel ends with those who have the switch" (tweaks: [Tweak]) {
  board = board_from(tweaks)
  census = take_census(board, some_people)
  for center in board.switches {
    levels = funnel(steps_along(route_from(board, center.id)), census)
    expected = some_people.count(person => plainly_has(board, center.id, person))
    expect levels[levels.size - 1].left == expected
    expect levels.sum(level => level.stopped) == some_people.size - expected
  }
}
