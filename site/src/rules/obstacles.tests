import ./edits { lifting, with_edit }
import ./helpers { Tweak, board_from, excludes, needs, plainly_has, some_people }
import ./switch { Rule }

fn others_for_a(switches: [Switch]) -> List<(Text, Rule)> {
  other_obstacles(Board.of(switches), 1, some_people[0]).map(step => (step.switch.name, step.rule))
}

const disabled_b = Switch { id: 2, name: "B", is_enabled: false }

test "an exclusion that would only stop someone once the first rule is lifted is in their way" {
  expect others_for_a([
    Switch { id: 1, name: "A", links: [needs(2), needs(3)] },
    disabled_b,
    Switch { id: 3, name: "C", links: [excludes(2)] },
  ]) == [("C", :link(excludes(2)))]
}

test "an exclusion that would go away with the first rule isn't in their way" {
  expect others_for_a([
    Switch { id: 1, name: "A", links: [needs(2), needs(3)] },
    disabled_b,
    Switch { id: 3, name: "C", links: [excludes(4)] },
    Switch { id: 4, name: "D", links: [excludes(2)] },
  ]).is_empty()
}

fn lifted(board: Board, steps: [Step]) -> Board {
  var now = copy board
  for step in steps { now = with_edit(now, step.switch.id, lifting(step.rule)) }
  now
}

test "lifting all that's shown lets someone in, and none of the others can be left" (
  tweaks: [Tweak],
) {
  board = board_from(tweaks)
  for center in board.switches {
    for person in [some_people[0], some_people[13], some_people[27]] {
      others = other_obstacles(board, center.id, person)
      shown = blocking_chain(board, center.id, person).last().map(root => others + [root]) else []
      expect plainly_has(lifted(board, shown), center.id, person)
      expect others.is_empty() or not plainly_has(board, center.id, person)
      for kept in others {
        expect not plainly_has(lifted(board, shown.filter(step => step != kept)), center.id, person)
      }
    }
  }
}

test "a rule's gain is how many get the switch once it alone is lifted" (tweaks: [Tweak]) {
  board = board_from(tweaks)
  for center in board.switches {
    sole = sole_obstacles(board, center.id, some_people)
    for step in steps_along(route_from(board, center.id)) {
      now = lifted(board, [step])
      expect gain_from_lifting(step, sole) == some_people.count(
        person => plainly_has(now, center.id, person) and not plainly_has(board, center.id, person)
      )
    }
  }
}
