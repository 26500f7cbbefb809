// One feature switch, and the rules by which it's on or off for a person.
import json { Json }
import ./meaning { is_own_rule, meets_rule, qualifies }
import ./people { Attribute, Group, Person, RolloutNumber, last_number }

pub type Id = Int
pub type State = on | off

// The rollout numbers that a switch is released to. Both ends are included.
pub data Range { low: RolloutNumber, high: RolloutNumber }
  where low <= high, "must not end before it starts"

pub const full_range = Range { low: 1, high: last_number }

// A prerequisite is a link whose target must be on, and an exclusion is one whose target must be
// off.
pub data Link { target: Id, must_be: State }

pub data Switch {
  key id: Id,
  name: Text,
  note: Text = "",
  is_enabled: Bool = true,
  range: Range = full_range,
  // A person must be in one of these groups for each attribute that they mention.
  audience: List<Group> = [],
  links: List<Link> = [],
  // Apply won't take a protected switch from anyone.
  is_protected: Bool = false,
}

pub State is Json
pub Range is Json
pub Link is Json
pub Switch is Json

// One thing that a switch asks of a person.
pub type Rule = enabled | rollout | audience(Attribute) | link(Link)

pub fn Range.between(low: Int, high: Int) -> Range? {
  claim (result is not none) == (1 <= low <= high <= 100)
  claim if result is some(range) { range.low == low and range.high == high }

  if low > high { return none }
  Range { low: try RolloutNumber.of(low), high: try RolloutNumber.of(high) }
}

pub fn Range.has(self, number: RolloutNumber) -> Bool { @low <= number <= @high }

pub fn Range.width(self) -> Int { @high - @low + 1 }

// The range, widened just enough to cover a band.
pub fn Range.covering(self, band: Range) -> Range {
  Range { low: min(@low, band.low), high: max(@high, band.high) }
}

// `on` has the switches that are on for one person, here and below.
pub fn Link.is_met(self, on: Set<Id>) -> Bool { on.has(@target) == (@must_be == :on) }

pub fn Switch.restricts(self, attribute: Attribute) -> Bool {
  @audience.any(group => group.attribute == attribute)
}

fn Switch.welcomes(self, person: Person, attribute: Attribute) -> Bool {
  not @restricts(attribute) or @audience.has(person.group(attribute))
}

// Whether the person would have this switch if it had no links.
pub fn Switch.is_offered_to(self, person: Person) -> Bool {
  @is_enabled
    and @range.has(person.number)
    and Attribute.all.all(attribute => @welcomes(person, attribute))
}

pub fn Switch.is_on_for(self, person: Person, on: Set<Id>) -> Bool {
  claim result == qualifies(self, person, on)

  @is_offered_to(person) and @links.all(link => link.is_met(on))
}

pub fn Switch.passes(self, rule: Rule, person: Person, on: Set<Id>) -> Bool {
  claim result == meets_rule(self, rule, person, on)

  match rule {
    :enabled => @is_enabled
    :rollout => @range.has(person.number)
    :audience(attribute) => @welcomes(person, attribute)
    :link(link) => link.is_met(on)
  }
}

pub fn Switch.links_to(self, target: Id) -> Bool { @links.any(link => link.target == target) }

pub fn Switch.needs(self, target: Id) -> Bool { @links.has(Link { target, must_be: :on }) }

pub fn Switch.excludes(self, target: Id) -> Bool { @links.has(Link { target, must_be: :off }) }

pub fn Switch.prerequisites(self) -> List<Link> { @links.filter(link => link.must_be == :on) }

// The switch with one id in place of another, whether that's its own or a link's target.
pub fn Switch.renumbered(self, from: Id, to: Id) -> Switch {
  claim every link: Link {
    result.links.has(link)
      == ((link.target != from and @links.has(link))
        or (link.target == to and @links.has(Link { ..link, target: from })))
  }

  links = @links.map(link => if link.target == from { Link { ..link, target: to } } else { link })
  Switch {
    ..self,
    id: if @id == from { to } else { @id },
    links: links.sorted_by(link => link.target),
  }
}

// All that the switch asks besides its prerequisites, in the order in which it's explained.
pub fn Switch.own_rules(self) -> List<Rule> {
  claim every rule: Rule { result.has(rule) == is_own_rule(self, rule) }

  var rules: List<Rule> = if @is_enabled { [:rollout] } else { [:enabled, :rollout] }
  rules += Attribute.all
    .filter(attribute => @restricts(attribute))
    .map(attribute => Rule.audience(attribute))
  rules + @links.filter(link => link.must_be == :off).map(link => Rule.link(link))
}

// The rules that are shown are the whole story: none is missing, and none is made up.
pub proof fn own_rules_are_complete(switch: Switch, person: Person, on: Set<Id>) {
  claim switch.is_on_for(person, on)
    == (switch.own_rules().all(rule => switch.passes(rule, person, on))
      and switch.prerequisites().all(link => on.has(link.target)))
}
