import json
import ./board { Board }
import ./helpers { Tweak, board_from }
import ./matching { matched_release }
import ./switch { Id }
import ./switch_file { read_file, write_file }

// These lists are Unicode's, written out so that the tests have answers of their own.
fn is_white_space(code: Int) -> Bool {
  code is 0x9..=0xD | 0x20 | 0x85 | 0xA0 | 0x1680 | 0x2000..=0x200A | 0x2028 | 0x2029 | 0x202F
    or code is 0x205F | 0x3000
}

fn is_ignorable(code: Int) -> Bool {
  code is 0xAD | 0x34F | 0x61C | 0x115F | 0x1160 | 0x17B4 | 0x17B5 | 0x180B..=0x180F
    or code is 0x200B..=0x200F | 0x202A..=0x202E | 0x2060..=0x206F | 0x3164 | 0xFE00..=0xFE0F
    or code is 0xFEFF | 0xFFA0 | 0xFFF0..=0xFFF8 | 0x1BCA0..=0x1BCA3 | 0x1D173..=0x1D17A
    or code is 0xE0000..=0xE0FFF
}

test "each character of a name is left out, counts as a space, or is kept, as Unicode says" {
  set_time_limit(120s)
  plane = each(0..=16)
  for code in plane * 0x10000..(plane + 1) * 0x10000 {
    char = Char.of(u32(code)) else continue
    is_space = is_white_space(code)
    is_left_out = is_ignorable(code) or (code is 0..=0x1F | 0x7F..=0x9F and not is_space)
    expect (code, name_key("a{char}b") == name_key("ab")) == (code, is_left_out)
    expect (code, name_key("a{char}b") == name_key("a b")) == (code, is_space)
    expect (code, name_problem("{char}", []) is none) == (code, not is_left_out and not is_space)
  }
}

// What can be typed, and what a reader makes of it.
table Piece   | typed: Str        | seen: Str {
  letter      | "a"               | "a"
  capital     | "A"               | "a"
  cyrillic    | "\u{430}"         | "cyrillic"
  accented    | "É"               | "é"
  accent_next | "e\u{301}"        | "é"
  accent_away | "e\u{34F}\u{301}" | "é"
  space       | " "               | " "
  no_break    | "\u{A0}"          | " "
  tab         | "\t"              | " "
  zero_width  | "\u{200B}"        | ""
  order_mark  | "\u{FEFF}"        | ""
  bell        | "\u{7}"           | ""
}

type Spelling = List<Piece> where it.size <= 8

fn typed(spelling: Spelling) -> Text { spelling.map(piece => "{piece.typed}").join("") }

fn seen(spelling: Spelling) -> Text {
  spelling.map(piece => "{piece.seen}").join("").words().list().join(" ")
}

fn opens(entries: Str) -> Bool {
  _ = read_file(`{"switches": [` + entries + "]}", Board.empty()) catch _ { return false }
  true
}

test "wherever names are compared, two are the same just if they read the same" (
  first: Spelling,
  second: Spelling,
) {
  (a, b) = (typed(first), typed(second))
  expect (name_problem(a, []) == "A switch needs a name.") == seen(first).is_empty()
  if seen(first).is_empty() or seen(second).is_empty() { return }

  is_same = seen(first) == seen(second)
  expect (name_problem(b, [a]) is not none) == is_same

  (entry_a, entry_b) = (`{"name": ` + json.encode(a) + "}", `{"name": ` + json.encode(b) + "}")
  expect opens("{entry_a}, {entry_b}") == not is_same
  expect opens(entry_a + `, {"name": "Z", "needs": {` + json.encode(b) + `: "on"}}`) == is_same

  released = Board.of([Switch { id: 7, name: a }])
  opened = read_file(`{"switches": [` + entry_b + "]}", released).switches[0]
  expect (opened.id == 7) == is_same and opened.name == unicode.trim(b)
  entered = Board.of([Switch { id: 8, name: b }])
  expect (matched_release(released, entered).switches[0].id == 8) == is_same
}

// The same name, with these spaces and unseen characters before, inside and after it.
fn respelled(name: Str, padding: Spelling) -> Text {
  blank = typed(padding.filter(piece => piece.seen.is_blank()))
  unseen = typed(padding.filter(piece => piece.seen.is_empty()))
  "{blank}{name.replace("S", "s{unseen}").replace(" ", "{blank}\u{2003}")}{blank}"
}

fn renamed(board: Board, rename: fn(Str) -> Text) -> Board {
  Board.of(board.switches.map(switch => Switch { ..switch, name: rename(switch.name) }))
}

test "spelling every name another way changes no switch or link, so nobody gains or loses" (
  tweaks: [Tweak],
  padding: Spelling,
) {
  released = renamed(board_from(tweaks), name => "{name} x")
  text = write_file(renamed(released, name => respelled(name, padding)))
  opened = read_file(text, released)

  // This has new ids, as if each switch had been removed and entered again.
  entered = read_file(text, renamed(released, name => "Not {name}"))
  for trial in [opened, entered] {
    baseline = matched_release(released, trial)
    expect renamed(baseline, _ => "").listed() == renamed(trial, _ => "").listed()
  }
}

// Earlier versions took these for four names, so a release may have any of them, in any order.
table Twin   | text: Str {
  plain      | "a b"
  doubled    | "a  b"
  no_break   | "a\u{A0}b"
  zero_width | "a \u{200B}b"
}

fn board_of_twins(twins: [Twin], first_id: Id) -> Board {
  var switches = List<Switch>()
  for twin in twins {
    if switches.any(switch => switch.name == twin.text) { continue }
    switches.push(Switch { id: first_id + Int(twin), name: twin.text })
  }

  Board.of(switches)
}

test "among saved names that clash, each is still matched with its own spelling" (
  before: [Twin],
  after: [Twin],
) {
  (released, trial) = (board_of_twins(before, 10), board_of_twins(after, 20))
  baseline = matched_release(released, trial)
  for twin in after.filter(it => before.has(it)) {
    expect baseline.find(20 + Int(twin))?.name == twin.text
    text = write_file(Board.of([Switch { id: 1, name: twin.text.upper_ascii() }]))
    expect read_file(text, released).switches[0].id == 10 + Int(twin)
  }
}
