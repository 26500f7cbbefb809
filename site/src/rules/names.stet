// Explanations call switches by name, so each needs a name of its own.
import unicode
import ./switch { Switch }

pub const longest_name = 40

// Two names are the same if they have the same key. It ignores case and what can't be seen, and has
// one space between words.
pub fn name_key(name: Str) -> Text {
  var seen = ""
  for char in name.chars {
    if not is_unseen(char) { seen.push_char(char) }
  }

  unicode.name_key(unicode.words(seen).join(" "))
}

fn is_unseen(char: Char) -> Bool {
  unicode.is_default_ignorable(char) or (unicode.category(char) == :control and not char.is_space())
}

spec fn is_fit_name(name: Str) -> Bool { not name_key(name).is_empty() and name.char_count() <= 40 }

pub spec fn has_good_names(switches: [Switch]) -> Bool {
  every later in 0..switches.size {
    is_fit_name(switches[later].name) and every earlier in 0..later {
      name_key(switches[earlier].name) != name_key(switches[later].name)
    }
  }
}

// Says what's wrong with a name for a switch that stands beside these others.
pub fn name_problem(name: Str, others: [Text]) -> Text? {
  claim (result is none)
    == (is_fit_name(unicode.trim(name))
      and others.all(other => name_key(other) != name_key(unicode.trim(name))))

  trimmed = unicode.trim(name)
  key = name_key(trimmed)
  if key.is_empty() { return "A switch needs a name." }
  if trimmed.char_count() > longest_name {
    return "A name can have at most {longest_name} characters."
  }

  clash = try others.first_where(other => name_key(other) == key)
  "There’s already a switch called {clash}."
}

// Saved switches may have the same name in different spellings. This tells those apart.
pub fn is_same_spelling(a: Str, b: Str) -> Bool { unicode.name_key(a) == unicode.name_key(b) }

// Switches to look up by name, with each one's key worked out just once.
pub type ByName { keyed: List<(Text, Switch)> }

pub fn ByName.new(switches: [Switch]) -> ByName {
  claim every name: Text {
    every switch: Switch {
      result.namesakes(name).has(switch)
        == (switches.has(switch) and name_key(switch.name) == name_key(name))
    }
  }

  ByName { keyed: switches.map(switch => (name_key(switch.name), switch)) }
}

pub fn ByName.namesakes(self, name: Str) -> List<Switch> {
  key = name_key(name)
  @keyed.filter(pair => pair.0 == key).map(pair => pair.1)
}

// Of several that have this name, it's the one that's spelled this way, or else the first.
pub fn ByName.find(self, name: Str) -> Switch? {
  @namesakes(name).min_by(switch => not is_same_spelling(switch.name, name))
}

expect name_problem("Polls", ["Stories"]) is none
expect name_problem(" sTORIES ", ["Stories"]) == "There’s already a switch called Stories."
expect name_problem("  ", []) == "A switch needs a name."
expect name_problem("é".repeat(40), []) is none and name_problem("e".repeat(41), []) is not none
