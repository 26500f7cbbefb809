import ./example { example }
import ./helpers { Tweak, board_from, plainly_has, some_people }

fn reason_for(switches: Str) -> Text {
  _ = read_file(`{"switches": [` + switches + "]}", example) catch problem { return problem.reason }
  "accepted"
}

test "a board reads back as it was written" (tweaks: [Tweak]) {
  board = board_from(tweaks)
  expect read_file(write_file(board), board).listed() == board.listed()
  expect reopening_problem(board) is none
  expect read_file(write_file(board), Board.empty()).listed() == board.listed()
}

test "a switch is matched to the release by its name, and a new one gets a new id" {
  text = `{"switches": [{"name": "Polls", "needs": {"holdout": "off"}}, {"name": "Holdout"}]}`
  expect read_file(text, example).listed() == [
    Switch { id: 6, name: "Holdout" },
    Switch { id: 13, name: "Polls", links: [Link { target: 6, must_be: :off }] },
  ]
}

test "a file that breaks a rule is refused with the reason" {
  expect reason_for(`{"name": "A", "needs": {"B": "on"}}, {"name": "B", "needs": {"A": "off"}}`)
    == "A depends on itself: A → B → A."
  expect reason_for(`{"name": "A", "needs": {"A": "on"}}`) == "A depends on itself: A → A."
  expect reason_for(`{"name": "A", "needs": {"B": "on"}}`)
    == "A links to B, which isn’t in the file."
  expect reason_for(`{"name": "A", "needs": {"B": "on", "b": "off"}}, {"name": "B"}`)
    == "A links to B twice."
  expect reason_for(`{"name": "A"}, {"name": "a"}`) == "There’s already a switch called A."
  expect reason_for(`{"name": " "}`) == "A switch needs a name."
}

test "a misspelled field or a bad range is refused, and not taken to mean everyone" {
  for fields in [
    `"audiance": ["ios"]`,
    `"audience": ["mars"]`,
    `"rollout": {"low": 0, "high": 5}`,
    `"rollout": {"low": 9, "high": 5}`,
  ] {
    expect reason_for(`{"name": "A", ` + fields + "}").starts_with("It isn’t a list of switches")
  }
}

test "a protected switch is written as such, and no other mentions it" {
  text = `{"switches": [{"name": "A", "protected": true}, {"name": "B", "protected": false}, {"name": "C"}]}`
  board = read_file(text, example)
  expect board.listed().map(switch => switch.is_protected) == [true, false, false]
  expect write_file(board)
      .lines()
      .map(line => line.trim())
      .filter(line => line.contains("protected"))
    == [`"protected": true,`]
  expect reason_for(`{"name": "A", "protected": "yes"}`).starts_with("It isn’t a list of switches")
}

test "a file may have 200 switches, and no more" {
  entries = List.filled_by(201, i => `{"name": "S` + "{i}" + `"}`)
  expect reason_for(entries[..200].join(",")) == "accepted"
  expect reason_for(entries.join(",")) == "It has more than 200 switches."
}

// Pieces that JSON, a JavaScript object, trimming or comparing names might each get wrong.
table Piece  | text: Str {
  letter     | "a"
  capital    | "A"
  space      | " "
  quote      | "\""
  backslash  | "\\"
  newline    | "\n"
  wide_space | "\u{3000}"
  mark       | "\u{FEFF}"
  accent     | "\u{301}"
  accented   | "á"
  sharp_s    | "ß"
  dotted     | "İ"
  emoji      | "🎉"
  proto      | "__proto__"
}

test "any names that the page accepts read back, with the links between them" (typed: [[Piece]]) {
  var switches = List<Switch>()
  for pieces in typed {
    name = pieces.map(piece => piece.text).join("")
    if name_problem(name, switches.map(switch => switch.name)) is not none { continue }
    links = switches.map(switch => Link { target: switch.id, must_be: :off })
    switches.push(Switch { id: switches.size + 1, name: unicode.trim(name), note: name, links })
  }

  board = Board.of(switches)
  expect read_file(write_file(board), Board.empty()).listed() == board.listed()
}

type Naming = Int where 0 <= it < 9

test "a file means the same whatever was released under its names" (
  tweaks: [Tweak],
  shift: Naming,
) {
  written = board_from(tweaks)
  released = Board.of(List.filled_by(6, i => Switch { id: 2 * i, name: "s{(i + shift) % 9}" }))
  opened = read_file(write_file(written), released)
  expect opened.switches.size == 6
  for switch in opened.switches {
    namesake = released.switches.first_where(it => it.name == switch.name.lower_ascii())
    expect released.find(switch.id) == namesake
    source =
      written.switches.first_where(it => it.name == switch.name) else panic("a name was made up")
    for person in some_people {
      expect plainly_has(opened, switch.id, person) == plainly_has(written, source.id, person)
    }
  }
}
