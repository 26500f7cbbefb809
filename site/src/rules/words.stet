// The rules, put into plain English.
import ./board { Board }
import ./census { Outcome }
import ./losses { Loss }
import ./people { Attribute, Person }
import ./switch { Link, Range, Switch, full_range }
import ./trail { Step }

pub fn people_count(count: Int) -> Text { count.with_noun("person", "people") }

// Joins words as in "iOS, Android or Web".
pub fn series(words: [Text], conjunction: Str) -> Text {
  if words.size < 2 { return words.join("") }
  "{words[..words.size - 1].join(", ")} {conjunction} {words[words.size - 1]}"
}

pub fn range_text(range: Range) -> Text {
  if range.low == range.high { "{range.low}" } else { "{range.low}–{range.high}" }
}

pub fn audience_text(switch: Switch, attribute: Attribute) -> Text {
  groups = switch.audience.filter(group => group.attribute == attribute)
  if groups.is_empty() { "any" } else { series(groups.map(group => "{group.label}"), "or") }
}

pub fn link_text(board: Board, link: Link) -> Text {
  "{board.get(link.target).name} is {link.must_be.name}"
}

pub fn loop_text(chain: [Switch]) -> Text { chain.map(switch => switch.name).join(" → ") }

// What a step asks of a person.
pub fn step_text(board: Board, step: Step) -> Text {
  match step.rule {
    :enabled => "Disabled for everyone"
    :rollout if step.switch.range == full_range => "Any rollout number"
    :rollout => "Rollout number {range_text(step.switch.range)}"
    :audience(attribute) => "{attribute.label} is {audience_text(step.switch, attribute)}"
    :link(link) => link_text(board, link)
  }
}

// All that a switch asks, in one line.
pub fn summary_text(board: Board, switch: Switch) -> Text {
  if not switch.is_enabled { return "nobody, since it’s disabled" }
  var parts = List<Text>()
  if switch.range != full_range { parts.push("no. {range_text(switch.range)}") }
  for attribute in Attribute.all {
    if switch.restricts(attribute) { parts.push(audience_text(switch, attribute)) }
  }

  for link in switch.links { parts.push("if {link_text(board, link)}") }
  if parts.is_empty() { "everyone" } else { parts.join(" · ") }
}

// Why a step stops this person.
pub fn failure_text(board: Board, step: Step, person: Person) -> Text {
  name = person.first_name()
  match step.rule {
    :enabled => "It’s disabled for everyone."
    :rollout =>
      "It’s rolled out to {range_text(step.switch.range)}, and {name}’s number is {person.number}."
    :audience(attribute) => "It’s only for {audience_text(step.switch, attribute)}, and {name} is {membership(person, attribute)}."
    :link(link) if link.must_be == :on => "It needs {board.get(link.target).name} to be on."
    :link(link) => {
      target = board.get(link.target).name
      "It needs {target} to be off, but {target} is on for {name}."
    }
  }
}

// An exclusion may not stop them until other rules have been lifted.
pub fn obstacle_text(board: Board, step: Step, outcome: Outcome) -> Text {
  if step.rule is :link(link) and step.admits(outcome) {
    (target, name) = (board.get(link.target).name, outcome.person.first_name())
    return "It needs {target} to be off, but {target} would be on for {name} once the other rules were lifted."
  }

  failure_text(board, step, outcome.person)
}

// Why a switch is on for this person.
pub fn success_text(board: Board, switch: Switch, person: Person) -> Text {
  name = person.first_name()
  groups = Attribute.all
    .filter(attribute => switch.restricts(attribute))
    .map(attribute => membership(person, attribute))
  var reasons = List<Text>()
  if switch.range != full_range {
    reasons.push("{name}’s number is within {range_text(switch.range)}.")
  }

  if not groups.is_empty() { reasons.push("{name} is {series(groups, "and")}.") }
  if not switch.links.is_empty() {
    reasons.push("{series(switch.links.map(link => link_text(board, link)), "and")}.")
  }

  if reasons.is_empty() { "It’s on for everyone." } else { reasons.join(" ") }
}

fn membership(person: Person, attribute: Attribute) -> Text {
  group = person.group(attribute)
  match attribute {
    :platform | :version => "on {group.label}"
    :country if group == :usa => "in the USA"
    :country => "in {group.label}"
    :plan => "on the {group.label} plan"
  }
}

pub fn protected_loss_text(loss: Loss) -> Text {
  "{people_count(loss.losers.size)} would lose {loss.switch.name}, which is protected."
}

// Why applying one switch needs a yes.
pub fn unreported_text(losses: [Loss]) -> Text {
  named = losses.map(loss => "{loss.switch.name} ({people_count(loss.losers.size)})")
  "This step alone would take switches from people who keep them in the whole trial: {series(named, "and")}."
}

expect series(["a"], "or") == "a"
expect series(["a", "b", "c"], "or") == "a, b or c"
expect people_count(1) == "1 person" and people_count(1000) == "1,000 people"
