// Explains why a switch is off for one person.
import ./board { Board, has_id, position }
import ./census { Outcome, switches_on }
import ./meaning { is_own_rule }
import ./people { Person }
import ./switch { Id, Link, Rule, Switch, own_rules_are_complete }
import ./trail { Step }

spec fn is_prerequisite(rule: Rule) -> Bool { rule is :link(link) and link.must_be == :on }

// Each step is a rule of a switch on the board that this person fails, and each but the last is a
// prerequisite whose target the next step explains.
pub spec fn is_blocking(board: Board, chain: [Step], outcome: Outcome) -> Bool {
  (every step in chain {
    board.switches.has(step.switch)
      and not step.admits(outcome)
      and (if step.rule is :link(link) { step.switch.links.has(link) })
  })
    and every i in 1..chain.size {
      chain[i - 1].rule == :link(Link { target: chain[i].switch.id, must_be: :on })
    }
}

// The chain from the central switch down to a rule that this person fails in their own right. It's
// empty if they have the switch.
pub fn blocking_chain(board: Board, center: Id, person: Person) -> List<Step> {
  require has_id(board.switches, center)
  claim terminates
  claim never panics
  claim result.is_empty() == switches_on(board, person).has(center)
  claim is_blocking(board, result, Outcome { person, on: switches_on(board, person) })
  claim if result.last() is some(root) { is_own_rule(root.switch, root.rule) }
  claim if not result.is_empty() {
    result[0].switch.id == center and not is_prerequisite(result[result.size - 1].rule)
  }

  outcome = Outcome { person, on: switches_on(board, person) }
  var chain = List<Step>(), id = center
  loop {
    invariant is_blocking(board, chain, outcome)
    invariant if chain.is_empty() {
      id == center
    } else {
      chain[0].switch.id == center
        and not outcome.on.has(center)
        and not outcome.on.has(id)
        and chain[chain.size - 1].rule == :link(Link { target: id, must_be: :on })
    }

    invariant has_id(board.switches, id)
    decreases position(board, id)

    switch = board.get(id)
    rule = first_broken_rule(switch, outcome) else return chain
    chain.push(Step { switch, rule })
    :link(Link { target, must_be: :on }) = rule else return chain
    id = target
  }
}

// A switch's own rules come before its prerequisites, as they do on the trail.
fn first_broken_rule(switch: Switch, outcome: Outcome) -> Rule? {
  claim (result is none) == switch.is_on_for(outcome.person, outcome.on)
  claim if result is some(rule) { not switch.passes(rule, outcome.person, outcome.on) }
  claim if result is some(rule) { is_prerequisite(rule) or is_own_rule(switch, rule) }
  claim if result is some(:link(link)) { switch.links.has(link) }

  proof own_rules_are_complete(switch, outcome.person, outcome.on)
  own = switch.own_rules().first_where(rule => not switch.passes(rule, outcome.person, outcome.on))
  if own is some(rule) { return rule }
  :link(try switch.prerequisites().first_where(link => not link.is_met(outcome.on)))
}
