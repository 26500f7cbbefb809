// The rules, put into plain English.
import ./board { Board }
import ./people { Attribute }
import ./switch { Link, Range, Switch, full_range }
import ./trail { Step }

pub fn people_count(count: Int) -> Text { count.with_noun("person", "people") }

// Joins words as in "iOS, Android or Web".
pub fn series(words: [Text], conjunction: Str) -> Text {
  if words.size < 2 { return words.join("") }
  "{words[..words.size - 1].join(", ")} {conjunction} {words[words.size - 1]}"
}

pub fn range_text(range: Range) -> Text {
  if range.low == range.high { "{range.low}" } else { "{range.low}–{range.high}" }
}

pub fn audience_text(switch: Switch, attribute: Attribute) -> Text {
  groups = switch.audience.filter(group => group.attribute == attribute)
  if groups.is_empty() { "any" } else { series(groups.map(group => "{group.label}"), "or") }
}

pub fn link_text(board: Board, link: Link) -> Text {
  "{board.get(link.target).name} is {link.must_be.name}"
}

// What a step asks of a person.
pub fn step_text(board: Board, step: Step) -> Text {
  match step.rule {
    :enabled => "Disabled for everyone"
    :rollout if step.switch.range == full_range => "Any rollout number"
    :rollout => "Rollout number {range_text(step.switch.range)}"
    :audience(attribute) => "{attribute.label} is {audience_text(step.switch, attribute)}"
    :link(link) => link_text(board, link)
  }
}

expect series(["a"], "or") == "a"
expect series(["a", "b", "c"], "or") == "a, b or c"
expect people_count(1) == "1 person" and people_count(1000) == "1,000 people"
