// Which rules would have to be lifted for one person to get a switch. Those needn't be the ones
// that they fail now, since letting them into a prerequisite can turn an excluded switch on or off.
import ./board { Board, has_id }
import ./census { Outcome, follows_rules, is_census, switches_on }
import ./chain { blocking_chain, is_blocking }
import ./edits { is_board_after, is_edit_of, lifting, with_edit }
import ./meaning { is_own_rule, meets_rule, qualifies }
import ./people { Attribute, Person }
import ./switch { Id, Rule, Switch }
import ./trail { Step, is_on_trail, is_route, route_from, steps_along }

part proofs/obstacles

spec fn is_let_in(board: Board, route: [Switch], person: Person, on: Set<Id>) -> Bool {
  every switch in board.switches {
    on.has(switch.id) == (has_id(route, switch.id) or qualifies(switch, person, on))
  }
}

// What someone would have if they were let into every switch on the route, which has these ids.
fn switches_once_let_in(board: Board, route: [Switch], ids: Set<Id>, person: Person) -> Set<Id> {
  proved require every id: Id { ids.has(id) == has_id(route, id) }
  claim is_let_in(board, route, person, result)

  var on = Set<Id>()
  for at, switch in board.switches {
    invariant every id in on {
      any done in 0..at { board.switches[done].id == id }
    }

    invariant every done in 0..at {
      on.has(board.switches[done].id)
        == (has_id(route, board.switches[done].id) or qualifies(board.switches[done], person, on))
    }

    if ids.has(switch.id) or switch.is_on_for(person, on) { on.add(switch.id) }
  }

  on
}

fn ids_of(route: [Switch]) -> Set<Id> { Set.of(route.map(switch => switch.id)) }

// `on` is what the person would have if these rules were lifted, and all the rest stayed.
spec fn follows_rules_but(lifted: [Step], board: Board, person: Person, on: Set<Id>) -> Bool {
  every switch in board.switches {
    on.has(switch.id) == qualifies_but(lifted, switch, person, on)
  }
}

spec fn qualifies_but(lifted: [Step], switch: Switch, person: Person, on: Set<Id>) -> Bool {
  (every link in switch.links { link.must_be == :off or on.has(link.target) })
    and every rule: Rule {
      if is_own_rule(switch, rule) {
        lifted.has(Step { switch, rule }) or meets_rule(switch, rule, person, on)
      }
    }
}

// Whichever rules on the trail are lifted, the person gets the switch just if these are among them.
spec fn are_the_obstacles(
  steps: [Step],
  board: Board,
  center: Id,
  route: [Switch],
  person: Person,
) -> Bool {
  every lifted: [Step] {
    every on: Set<Id> {
      if lifted.all(step => route.has(step.switch))
          and follows_rules_but(lifted, board, person, on) {
        on.has(center) == steps.all(step => lifted.has(step))
      }
    }
  }
}

fn obstacles(board: Board, center: Id, route: [Switch], person: Person) -> List<Step> {
  proved require is_route(board, center, route)
  claim result.all(step => is_on_trail(step, route))
  claim are_the_obstacles(result, board, center, route, person)

  outcome = Outcome { person, on: switches_once_let_in(board, route, ids_of(route), person) }
  found = steps_along(route).filter(step => not step.admits(outcome))
  proof failed_steps_are_the_obstacles(found, board, center, route, person, outcome.on)
  found
}

// What's in someone's way besides the rule that their blocking chain ends at.
pub fn other_obstacles(board: Board, center: Id, person: Person) -> List<Step> {
  require has_id(board.switches, center)
  spec root = blocking_chain(board, center, person).last()
  claim terminates
  claim never panics
  claim if root is none { result.is_empty() }
  claim if root is some(step) {
    are_the_rest(result, step, board, center, route_from(board, center), person)
  }

  // The page calls that rule the only one in their way just if its flask would let them in.
  claim if root is some(step)
      and with_edit(board, step.switch.id, lifting(step.rule)) returns trial
      and switches_on(trial, person) returns on {
    result.is_empty() == on.has(center)
  }

  chain = blocking_chain(board, center, person)
  route = route_from(board, center)
  found = obstacles(board, center, route, person)
  others = found.filter(step => step != chain.last())
  spec outcome = Outcome { person, on: switches_on(board, person) }
  proof if chain.last() is some(step) {
    chain_stays_on_route(board, center, route, chain, outcome)
    the_rest_of(found, others, step, board, center, route, person)
    if with_edit(board, step.switch.id, lifting(step.rule)) returns trial
        and switches_on(trial, person) returns on {
      flask_lifts_one_rule(board, step, trial, person, on)
      lifting_just_the_root(others, step, board, center, route, person, on)
    }
  } else {
    no_obstacle_to_what_is_on(found, board, center, route, person, outcome.on)
  }

  others
}

// Once the root is lifted, the person gets the switch just if all the others are lifted too.
spec fn are_the_rest(
  others: [Step],
  root: Step,
  board: Board,
  center: Id,
  route: [Switch],
  person: Person,
) -> Bool {
  not others.has(root) and others.all(step => is_on_trail(step, route)) and every lifted: [Step] {
    every on: Set<Id> {
      if lifted.has(root)
          and lifted.all(step => route.has(step.switch))
          and follows_rules_but(lifted, board, person, on) {
        on.has(center) == others.all(step => lifted.has(step))
      }
    }
  }
}

// For each person who has just one rule in their way, that rule and its switch's id.
pub fn sole_obstacles(board: Board, center: Id, people: [Person]) -> List<(Id, Rule)?> {
  require has_id(board.switches, center)
  claim are_sole_obstacles(result, board, center, route_from(board, center), people)

  route = route_from(board, center)
  (ids, steps) = (ids_of(route), steps_along(route))
  var sole = List<(Id, Rule)?>()
  for at, person in people {
    invariant sole.size == at
      and every i in 0..at { is_sole_obstacle(sole[i], board, center, route, people[i]) }

    outcome = Outcome { person, on: switches_once_let_in(board, route, ids, person) }
    failure = sole_failure(steps, outcome)
    proof sole_failure_is_the_obstacle(failure, board, center, route, steps, outcome)
    sole.push(failure.map(step => (step.switch.id, step.rule)))
  }

  sole
}

fn sole_failure(steps: [Step], outcome: Outcome) -> Step? {
  claim is_sole_failure(result, steps, outcome)

  at = try steps.find_where(step => not step.admits(outcome))
  if steps[at + 1..].any(step => not step.admits(outcome) and step != steps[at]) { return none }
  steps[at]
}

// How many would gain the central switch if this step's rule alone were lifted.
pub fn gain_from_lifting(step: Step, sole: [(Id, Rule)?]) -> Int {
  sole.count(
    obstacle => obstacle is some((id, rule)) and id == step.switch.id and rule == step.rule
  )
}

// That figure is just how many people the rule's flask would give the switch to.
pub proof fn gain_is_what_the_flask_gives(
  board: Board,
  center: Id,
  route: [Switch],
  people: [Person],
  sole: [(Id, Rule)?],
  step: Step,
  trial: Board,
  before: [Outcome],
  after: [Outcome],
) {
  require is_route(board, center, route) and are_sole_obstacles(sole, board, center, route, people)
  require is_on_trail(step, route)
    and is_board_after(board, step.switch.id, lifting(step.rule), trial)
  require is_census(board, people, before) and is_census(trial, people, after)
  claim gain_from_lifting(step, sole) == range_list(0, people.size)
    .count(i => after[i].on.has(center) and not before[i].on.has(center))

  prove every i in 0..people.size {
    (sole[i] == (step.switch.id, step.rule))
      == (after[i].on.has(center) and not before[i].on.has(center))
  } by {
    flask_lifts_one_rule(board, step, trial, people[i], after[i].on)
    nothing_is_lifted(board, people[i], before[i].on)
  }
}
