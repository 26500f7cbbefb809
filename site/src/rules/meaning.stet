// What it means to get a switch, as README.md words it. The page never runs these, and its code is
// proved to agree with them. They read only fields: if they called that code's helpers, one slip
// would change both.
import ./people { Attribute, Group, Person }
import ./switch { Id, Link, Range, Rule, Switch }

pub spec fn is_in_range(person: Person, range: Range) -> Bool {
  not (person.number < range.low or person.number > range.high)
}

pub spec fn covers(wide: Range, narrow: Range) -> Bool {
  wide.low <= narrow.low and narrow.high <= wide.high
}

spec fn is_member(person: Person, group: Group) -> Bool {
  group == person.platform
    or group == person.country
    or group == person.plan
    or group == person.version
}

// Either no value of this attribute is chosen, or the person has one that is.
spec fn fits(person: Person, audience: [Group], attribute: Attribute) -> Bool {
  (every chosen in audience { chosen.attribute != attribute })
    or any chosen in audience { chosen.attribute == attribute and is_member(person, chosen) }
}

// `on` has the switches that are on for the person, here and below.
spec fn is_satisfied(link: Link, on: Set<Id>) -> Bool {
  match link.must_be {
    :on => on.has(link.target)
    :off => not on.has(link.target)
  }
}

pub spec fn meets_rule(switch: Switch, rule: Rule, person: Person, on: Set<Id>) -> Bool {
  match rule {
    :enabled => switch.is_enabled
    :rollout => is_in_range(person, switch.range)
    :audience(attribute) => fits(person, switch.audience, attribute)
    :link(link) => is_satisfied(link, on)
  }
}

pub spec fn qualifies(switch: Switch, person: Person, on: Set<Id>) -> Bool {
  switch.is_enabled
    and is_in_range(person, switch.range)
    and (every attribute: Attribute { fits(person, switch.audience, attribute) })
    and every link in switch.links { is_satisfied(link, on) }
}

// What a switch asks besides its prerequisites, leaving out what it doesn't limit.
pub spec fn is_own_rule(switch: Switch, rule: Rule) -> Bool {
  match rule {
    :enabled => not switch.is_enabled
    :rollout => true
    :audience(attribute) => any chosen in switch.audience { chosen.attribute == attribute }
    :link(link) => link.must_be == :off and switch.links.has(link)
  }
}
