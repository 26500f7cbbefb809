import ./example { example }
import ./helpers { Tweak, board_from, needs, plainly_has, some_people }
import ./sample { everyone }
import ./switch { Range }

test "two half releases reach the people that they share, and not a quarter" {
  for (low, high, expected) in [(1, 50, 500), (51, 100, 0), (41, 90, 100)] {
    board = Board.of([
      Switch { id: 1, name: "A", range: Range { low: 1, high: 50 }, links: [needs(2)] },
      Switch { id: 2, name: "B", range: Range { low, high } },
    ])
    census = take_census(board, everyone)
    expect reach(census, 1) == expected and promised(census, board.get(1)) == 500
  }
}

test "the example's Stories reaches just the people that its rules add up to" {
  expected = everyone.count(
    person => 36 <= person.number <= 45
      and person.version != :v7
      and (person.platform == :ios
        or (person.platform == :android and person.country is :germany | :japan | :usa))
  )
  expect reach(take_census(example, everyone), 1) == expected
}

test "a census agrees with a plain reading of the rules" (tweaks: [Tweak]) {
  board = board_from(tweaks)
  census = take_census(board, some_people)
  for switch in board.switches {
    for outcome in census {
      expect outcome.on.has(switch.id) == plainly_has(board, switch.id, outcome.person)
    }
  }
}
