// Explanations call switches by name, so each needs a name of its own.
import unicode
import ./switch { Id, Switch }

pub const longest_name = 40

spec fn is_fit_name(name: Str) -> Bool { not name.is_empty() and name.char_count() <= 40 }

// A name's key is the same whatever its case.
pub spec fn has_good_names(switches: [Switch]) -> Bool {
  every later in 0..switches.size {
    is_fit_name(switches[later].name) and every earlier in 0..later {
      unicode.name_key(switches[earlier].name) != unicode.name_key(switches[later].name)
    }
  }
}

// Says what's wrong with a name for a switch that stands beside these others.
pub fn name_problem(name: Str, others: [Text]) -> Text? {
  claim (result is none)
    == (is_fit_name(unicode.trim(name))
      and others.all(other => unicode.name_key(other) != unicode.name_key(unicode.trim(name))))

  trimmed = unicode.trim(name)
  if trimmed.is_empty() { return "A switch needs a name." }
  if trimmed.char_count() > longest_name {
    return "A name can have at most {longest_name} characters."
  }

  clash = try others.first_where(other => is_same_name(other, trimmed))
  "There’s already a switch called {clash}."
}

pub fn is_same_name(a: Str, b: Str) -> Bool { unicode.name_key(a) == unicode.name_key(b) }

// The lowest id that none of these switches has.
pub fn unused_id(switches: [Switch]) -> Id {
  claim terminates
  claim every switch in switches { switch.id != result }

  var id = 1
  while switches.any(switch => switch.id == id) {
    decreases switches.count(switch => switch.id >= id)

    id += 1
  }

  id
}

expect name_problem("Polls", ["Stories"]) is none
expect name_problem(" sTORIES ", ["Stories"]) == "There’s already a switch called Stories."
expect name_problem("  ", []) == "A switch needs a name."
expect name_problem("é".repeat(40), []) is none and name_problem("e".repeat(41), []) is not none
