// Follows the links from a central switch, and counts who is left after each rule on the way.
import ./board { Board, has_id }
import ./census { Outcome, follows_rules }
import ./meaning { is_own_rule }
import ./switch { Id, Rule, Switch, own_rules_are_complete }

part proofs/trail

// One rule of one switch.
pub data Step { switch: Switch, rule: Rule }

// How many people a step stops, and how many are still in after it.
pub data Level { step: Step, stopped: Int, left: Int }

pub fn Step.admits(self, outcome: Outcome) -> Bool {
  @switch.passes(@rule, outcome.person, outcome.on)
}

// A route has the central switch, every prerequisite of a switch on it, and nothing else.
pub spec fn is_route(board: Board, center: Id, route: [Switch]) -> Bool {
  has_id(route, center) and has_only_needed(board, center, route) and every switch in route {
    every link in switch.links { link.must_be == :off or has_id(route, link.target) }
  }
}

pub spec fn has_only_needed(board: Board, center: Id, route: [Switch]) -> Bool {
  every i in 0..route.size {
    board.switches.has(route[i])
      and (route[i].id == center or any j in 0..i { route[j].needs(route[i].id) })
  }
}

// It goes depth first, and visits a switch that's needed twice only once.
pub fn route_from(board: Board, center: Id) -> List<Switch> {
  require has_id(board.switches, center)
  claim terminates
  claim never panics
  claim is_route(board, center, result)
  claim result.all_distinct(switch => switch.id)

  var route = List<Switch>(), pending: List<Id> = [center]
  while not pending.is_empty() {
    invariant has_id(route, center) or pending.has(center)
    invariant every id in pending { id == center or route.any(switch => switch.needs(id)) }
    invariant every switch in route {
      every link in switch.links {
        link.must_be == :off or has_id(route, link.target) or pending.has(link.target)
      }
    }

    decreases (board.switches.count(switch => not has_id(route, switch.id)), pending.size)

    id = pending.remove(0)
    if has_id(route, id) { continue }
    switch = board.get(id)
    route.push(switch)
    pending = switch.prerequisites().map(link => link.target) + pending
  }

  route
}

pub spec fn is_on_trail(step: Step, route: [Switch]) -> Bool {
  route.has(step.switch) and is_own_rule(step.switch, step.rule)
}

pub fn own_steps(switch: Switch) -> List<Step> {
  switch.own_rules().map(rule => Step { switch, rule })
}

pub fn steps_along(route: [Switch]) -> List<Step> {
  claim every step: Step { result.has(step) == is_on_trail(step, route) }

  route.flat_map(own_steps)
}

// How many steps someone gets past before the first one that stops them.
pub fn steps_passed(steps: [Step], outcome: Outcome) -> Size {
  steps.find_where(step => not step.admits(outcome)) else steps.size
}

pub fn funnel(steps: [Step], census: [Outcome]) -> List<Level> {
  claim terminates
  claim never panics
  claim result.size == steps.size
  claim every i in 0..steps.size { result[i].step == steps[i] }
  claim every i in 0..steps.size {
    result[i].left == census.count(outcome => steps[..i + 1].all(step => step.admits(outcome)))
  }

  claim every i in 0..steps.size {
    result[i].stopped + result[i].left == if i == 0 { census.size } else { result[i - 1].left }
  }

  progress = census.map(outcome => steps_passed(steps, outcome))
  List.filled_by(steps.size, i => Level {
    step: steps[i],
    stopped: progress.count(passed => passed == i),
    left: progress.count(passed => passed > i),
  })
}

// The step that stops the most people, other than the central switch's own range, which is meant
// to.
pub fn biggest_drop(levels: [Level], center: Id) -> Level? {
  spec drops = levels.filter(level => level.step.switch.id != center or level.step.rule != :rollout)
  claim (result is none) == drops.all(level => level.stopped <= 0)
  claim if result is some(biggest) {
    drops.has(biggest) and drops.all(level => level.stopped <= biggest.stopped)
  }

  levels
    .filter(
      level => level.stopped > 0
        and not (level.step.switch.id == center and level.step.rule == :rollout)
    )
    .max_by(level => level.stopped)
}

// Someone passes every step of the trail just if they have the central switch.
pub proof fn trail_ends_at_the_real_audience(
  board: Board,
  center: Id,
  route: [Switch],
  outcome: Outcome,
) {
  require is_route(board, center, route) and follows_rules(board, outcome.person, outcome.on)
  claim steps_along(route).all(step => step.admits(outcome)) == outcome.on.has(center)

  prove every switch in route {
    outcome.on.has(switch.id)
      == (passes_own_steps(switch, outcome)
        and switch.prerequisites().all(link => outcome.on.has(link.target)))
  } by {
    own_rules_are_complete(switch, outcome.person, outcome.on)
  }

  prove steps_along(route).all(step => step.admits(outcome))
    == route.all(switch => passes_own_steps(switch, outcome))

  if outcome.on.has(center) { all_needed_are_on(board, center, route, outcome, route.size) }
  if route.all(switch => passes_own_steps(switch, outcome)) {
    all_passed_are_on(board, center, route, outcome, board.switches.size)
  }
}

spec fn passes_own_steps(switch: Switch, outcome: Outcome) -> Bool {
  switch.own_rules().all(rule => switch.passes(rule, outcome.person, outcome.on))
}
