import ./example { example }
import ./helpers { Tweak, board_from, excludes }

test "a change that's taken back leaves the switch as it was" {
  for switch in example.switches {
    for group in Group.all {
      expect edited(edited(switch, :toggle(group)), :toggle(group)) == switch
    }

    for link in switch.links {
      expect edited(edited(switch, :unlink(link)), :link(link)) == switch
    }
  }
}

test "a second link to a target replaces the first" {
  flipped = edited(example.get(2), :link(excludes(3)))
  expect flipped.links == [excludes(3)]
}

test "lifting a rule leaves the others" {
  expect edited(example.get(5), lifting(:audience(:country))).audience == [:android]
  stories = edited(example.get(1), lifting(:link(excludes(5))))
  expect stories.links.map(link => link.target) == [2, 4] and stories.range.high == 50
}

test "removing a switch removes the links to it, and no others" (tweaks: [Tweak]) {
  board = board_from(tweaks)
  smaller = without_switch(board, 3)
  expect smaller.listed().map(switch => switch.id) == [1, 2, 4, 5, 6]
  for switch in smaller.switches {
    expect switch.links == board.get(switch.id).links.filter(link => link.target != 3)
  }
}
