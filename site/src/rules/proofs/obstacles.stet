// Why lifting rules lets someone in just if all of their obstacles are among them.
part of obstacles

// Once they're let in, the person meets every rule on the route that wasn't lifted.
spec fn passes_the_rest(lifted: [Step], route: [Switch], person: Person, let_in: Set<Id>) -> Bool {
  every switch in route { qualifies_but(lifted, switch, person, let_in) }
}

// Whoever has the central switch has all that it needs, by induction along the route.
proof fn whole_route_is_on(
  board: Board,
  center: Id,
  route: [Switch],
  lifted: [Step],
  person: Person,
  on: Set<Id>,
  count: Size,
) {
  require is_route(board, center, route) and follows_rules_but(lifted, board, person, on)
  require on.has(center) and count <= route.size
  claim every i in 0..count { on.has(route[i].id) }

  if count > 0 {
    whole_route_is_on(board, center, route, lifted, person, on, count - 1)
  }
}

// They then have just what they would if they were let in, by induction along the board.
proof fn same_as_let_in(
  board: Board,
  route: [Switch],
  lifted: [Step],
  person: Person,
  on: Set<Id>,
  let_in: Set<Id>,
  count: Size,
) {
  require route.all(switch => board.switches.has(switch))
    and lifted.all(step => route.has(step.switch))
  require follows_rules_but(lifted, board, person, on) and is_let_in(board, route, person, let_in)
  require route.all(switch => on.has(switch.id)) or passes_the_rest(lifted, route, person, let_in)
  require count <= board.switches.size
  claim every i in 0..count {
    on.has(board.switches[i].id) == let_in.has(board.switches[i].id)
  }

  if count > 0 {
    same_as_let_in(board, route, lifted, person, on, let_in, count - 1)
    spec switch = board.switches[count - 1]
    unlifted_is_the_same(lifted, switch, person, let_in)
  }
}

proof fn unlifted_is_the_same(lifted: [Step], switch: Switch, person: Person, on: Set<Id>) {
  claim if lifted.all(step => step.switch != switch) {
    qualifies_but(lifted, switch, person, on) == qualifies(switch, person, on)
  }

  prove if is_own_rule(switch, :enabled) { not meets_rule(switch, :enabled, person, on) }
  prove is_own_rule(switch, :rollout)
  prove every attribute: Attribute {
    is_own_rule(switch, :audience(attribute))
      or meets_rule(switch, :audience(attribute), person, on)
  }

  prove every link in switch.links { is_own_rule(switch, :link(link)) == (link.must_be == :off) }
}

proof fn lifting_obstacles_lets_in(
  board: Board,
  center: Id,
  route: [Switch],
  lifted: [Step],
  person: Person,
  on: Set<Id>,
  let_in: Set<Id>,
) {
  require is_route(board, center, route) and lifted.all(step => route.has(step.switch))
  require follows_rules_but(lifted, board, person, on) and is_let_in(board, route, person, let_in)
  claim on.has(center) == passes_the_rest(lifted, route, person, let_in)

  if on.has(center) {
    whole_route_is_on(board, center, route, lifted, person, on, route.size)
  }

  if on.has(center) or passes_the_rest(lifted, route, person, let_in) {
    same_as_let_in(board, route, lifted, person, on, let_in, board.switches.size)
  }
}

proof fn failed_steps_are_the_obstacles(
  failed: [Step],
  board: Board,
  center: Id,
  route: [Switch],
  person: Person,
  let_in: Set<Id>,
) {
  require is_route(board, center, route) and is_let_in(board, route, person, let_in)
  require every step: Step {
    failed.has(step)
      == (is_on_trail(step, route) and not meets_rule(step.switch, step.rule, person, let_in))
  }

  claim are_the_obstacles(failed, board, center, route, person)

  prove every lifted: [Step] {
    every on: Set<Id> {
      if lifted.all(step => route.has(step.switch))
          and follows_rules_but(lifted, board, person, on) {
        on.has(center) == failed.all(step => lifted.has(step))
      }
    }
  } by {
    lifting_obstacles_lets_in(board, center, route, lifted, person, on, let_in)
  }
}

proof fn no_obstacle_to_what_is_on(
  found: [Step],
  board: Board,
  center: Id,
  route: [Switch],
  person: Person,
  on: Set<Id>,
) {
  require are_the_obstacles(found, board, center, route, person)
  require follows_rules(board, person, on) and on.has(center)
  claim found.is_empty()

  nothing_is_lifted(board, person, on)
}

proof fn nothing_is_lifted(board: Board, person: Person, on: Set<Id>) {
  require follows_rules(board, person, on)
  claim follows_rules_but([], board, person, on)

  prove every switch in board.switches {
    on.has(switch.id) == qualifies_but([], switch, person, on)
  } by {
    unlifted_is_the_same([], switch, person, on)
  }
}

proof fn chain_stays_on_route(
  board: Board,
  center: Id,
  route: [Switch],
  chain: [Step],
  outcome: Outcome,
) {
  require is_route(board, center, route) and is_blocking(board, chain, outcome)
  require chain.size > 0 and chain[0].switch.id == center
  claim route.has(chain[chain.size - 1].switch)

  if chain.size > 1 {
    chain_stays_on_route(board, center, route, chain[..chain.size - 1], outcome)
  }
}

proof fn flask_lifts_one_rule(board: Board, step: Step, trial: Board, person: Person, on: Set<Id>) {
  require board.switches.has(step.switch) and is_own_rule(step.switch, step.rule)
  require is_board_after(board, step.switch.id, lifting(step.rule), trial)
    and follows_rules(trial, person, on)
  claim follows_rules_but([step], board, person, on)

  prove every now in trial.switches {
    if is_edit_of(step.switch, lifting(step.rule), now) {
      qualifies(now, person, on) == qualifies_but([step], step.switch, person, on)
    }
  } by {
    lifted_switch_asks_the_rest(step, now, person, on)
  }

  prove every switch in board.switches {
    on.has(switch.id) == qualifies_but([step], switch, person, on)
  } by {
    unlifted_is_the_same([step], switch, person, on)
  }
}

proof fn lifted_switch_asks_the_rest(step: Step, now: Switch, person: Person, on: Set<Id>) {
  require is_own_rule(step.switch, step.rule) and is_edit_of(step.switch, lifting(step.rule), now)
  claim qualifies(now, person, on) == qualifies_but([step], step.switch, person, on)

  unlifted_is_the_same([], now, person, on)
  prove every rule: Rule {
    (not is_own_rule(now, rule) or meets_rule(now, rule, person, on))
      == (rule == step.rule
        or not is_own_rule(step.switch, rule)
        or meets_rule(step.switch, rule, person, on))
  }
}

proof fn the_rest_of(
  found: [Step],
  others: [Step],
  root: Step,
  board: Board,
  center: Id,
  route: [Switch],
  person: Person,
) {
  require are_the_obstacles(found, board, center, route, person)
    and found.all(step => is_on_trail(step, route))
  require every step: Step { others.has(step) == (found.has(step) and step != root) }
  claim are_the_rest(others, root, board, center, route, person)
}

proof fn lifting_just_the_root(
  others: [Step],
  root: Step,
  board: Board,
  center: Id,
  route: [Switch],
  person: Person,
  on: Set<Id>,
) {
  require are_the_rest(others, root, board, center, route, person)
  require route.has(root.switch) and follows_rules_but([root], board, person, on)
  claim others.is_empty() == on.has(center)
}

spec fn is_sole_failure(found: Step?, steps: [Step], outcome: Outcome) -> Bool {
  every step: Step {
    (found == step)
      == (steps.has(step)
        and not step.admits(outcome)
        and every other in steps { other == step or other.admits(outcome) })
  }
}

// A rule is someone's sole obstacle just if they'd get the switch without it, and don't with it.
spec fn is_sole_obstacle(
  sole: (Id, Rule)?,
  board: Board,
  center: Id,
  route: [Switch],
  person: Person,
) -> Bool {
  every step: Step {
    every before: Set<Id> {
      every after: Set<Id> {
        if is_on_trail(step, route)
            and follows_rules_but([], board, person, before)
            and follows_rules_but([step], board, person, after) {
          (sole == (step.switch.id, step.rule)) == (after.has(center) and not before.has(center))
        }
      }
    }
  }
}

pub spec fn are_sole_obstacles(
  sole: [(Id, Rule)?],
  board: Board,
  center: Id,
  route: [Switch],
  people: [Person],
) -> Bool {
  sole.size == people.size
    and every i in 0..people.size { is_sole_obstacle(sole[i], board, center, route, people[i]) }
}

proof fn sole_failure_is_the_obstacle(
  found: Step?,
  board: Board,
  center: Id,
  route: [Switch],
  steps: [Step],
  let_in: Outcome,
) {
  require is_route(board, center, route) and is_let_in(board, route, let_in.person, let_in.on)
  require (every step: Step { steps.has(step) == is_on_trail(step, route) })
    and is_sole_failure(found, steps, let_in)
  claim is_sole_obstacle(
    found.map(step => (step.switch.id, step.rule)),
    board,
    center,
    route,
    let_in.person,
  )

  spec failed = steps.filter(step => not step.admits(let_in))
  failed_steps_are_the_obstacles(failed, board, center, route, let_in.person, let_in.on)
  prove every on: Set<Id> {
    if follows_rules_but([], board, let_in.person, on) { on.has(center) == failed.is_empty() }
  }

  prove every step: Step {
    every on: Set<Id> {
      if is_on_trail(step, route) and follows_rules_but([step], board, let_in.person, on) {
        on.has(center) == failed.all(other => other == step)
      }
    }
  }

  prove every step: Step {
    (found == step) == (not failed.is_empty() and failed.all(other => other == step))
  }

  prove every step: Step {
    if is_on_trail(step, route)
        and found is some(it)
        and it.switch.id == step.switch.id
        and it.rule == step.rule {
      it == step
    }
  }
}
