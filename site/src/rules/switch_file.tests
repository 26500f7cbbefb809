import ./example { example }
import ./helpers { Tweak, board_from }

fn reason_for(switches: Str) -> Text {
  _ = read_file(`{"switches": [` + switches + "]}", example) catch problem { return problem.reason }
  "accepted"
}

test "a board reads back as it was written" (tweaks: [Tweak]) {
  board = board_from(tweaks)
  expect read_file(write_file(board), board).listed() == board.listed()
  expect read_file(write_file(board), Board.empty()).listed() == board.listed()
}

test "a switch is matched to the release by its name, and a new one gets a new id" {
  text = `{"switches": [{"name": "Polls", "needs": {"holdout": "off"}}, {"name": "Holdout"}]}`
  expect read_file(text, example).listed() == [
    Switch { id: 6, name: "Holdout" },
    Switch { id: 13, name: "Polls", links: [Link { target: 6, must_be: :off }] },
  ]
}

test "a file that breaks a rule is refused with the reason" {
  expect reason_for(`{"name": "A", "needs": {"B": "on"}}, {"name": "B", "needs": {"A": "off"}}`)
    == "A depends on itself: A → B → A."
  expect reason_for(`{"name": "A", "needs": {"A": "on"}}`) == "A depends on itself: A → A."
  expect reason_for(`{"name": "A", "needs": {"B": "on"}}`)
    == "A links to B, which isn’t in the file."
  expect reason_for(`{"name": "A", "needs": {"B": "on", "b": "off"}}, {"name": "B"}`)
    == "A links to B twice."
  expect reason_for(`{"name": "A"}, {"name": "a"}`) == "There’s already a switch called A."
  expect reason_for(`{"name": " "}`) == "A switch needs a name."
}

test "a misspelled field or a bad range is refused, and not taken to mean everyone" {
  for fields in [
    `"audiance": ["ios"]`,
    `"audience": ["mars"]`,
    `"rollout": {"low": 0, "high": 5}`,
    `"rollout": {"low": 9, "high": 5}`,
  ] {
    expect reason_for(`{"name": "A", ` + fields + "}").starts_with("It isn’t a list of switches")
  }
}

test "a file may have 200 switches, and no more" {
  entries = List.filled_by(201, i => `{"name": "S` + "{i}" + `"}`)
  expect reason_for(entries[..200].join(",")) == "accepted"
  expect reason_for(entries.join(",")) == "It has more than 200 switches."
}
