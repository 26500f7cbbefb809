// Explanations call switches by name, so each needs a name of its own.
import unicode
import ./switch { Id, Switch }

pub const longest_name = 40

// Says what's wrong with a name for a switch that stands beside these others.
pub fn name_problem(name: Str, others: [Text]) -> Text? {
  trimmed = unicode.trim(name)
  if trimmed.is_empty() { return "A switch needs a name." }
  if trimmed.char_count() > longest_name {
    return "A name can have at most {longest_name} characters."
  }

  clash = try others.first_where(other => is_same_name(other, name))
  "There’s already a switch called {clash}."
}

pub fn is_same_name(a: Str, b: Str) -> Bool { unicode.name_key(a) == unicode.name_key(b) }

// The lowest id that none of these switches has.
pub fn unused_id(switches: [Switch]) -> Id {
  claim terminates
  claim every switch in switches { switch.id != result }

  var id = 1
  while switches.any(switch => switch.id == id) {
    decreases switches.count(switch => switch.id >= id)

    id += 1
  }

  id
}

expect name_problem("Polls", ["Stories"]) is none
expect name_problem(" sTORIES ", ["Stories"]) == "There’s already a switch called Stories."
expect name_problem("  ", []) == "A switch needs a name."
expect name_problem("é".repeat(40), []) is none and name_problem("e".repeat(41), []) is not none
