// Chooses the gentlest plan that gives the central switch to a target number of people.
import ./board { Board }
import ./census {
  Outcome, census_tells_who_gets, follows_rules, gets, gets_what_is_on, is_census, take_census,
}
import ./losses { Loss, is_exact_loss, losses_among }
import ./meaning { covers }
import ./plan_meaning {
  Start, audience_of, comes_before, is_allowed, is_plan, keeps_held, losers_of,
}
import ./survey { Prospect, Survey, are_figures_of, planned }
import ./switch { Id, Range, Switch }
import ./trail { all_needed_are_on, is_route }

pub const largest_target = 1000

// `board` is what the trial would become, and `losses` has each switch that anyone would lose.
pub data Plan { figures: Prospect, board: Board, losses: List<Loss> }

pub type Advice =
  | met(audience: Int)
  | within_reach(Plan)
  | out_of_reach(Plan)    // This is the best of the plans that reach the most.
  | stuck(audience: Int)  // No allowed plan gives the switch to anyone new.

// The plan is allowed and reaches the goal, and no other such plan comes before it.
spec fn is_gentlest(plan: Plan, start: Start, held: [Id], goal: Int) -> Bool {
  is_plan(start, plan.figures.band, plan.board)
    and is_allowed(start, held, plan.board)
    and are_figures_of(plan.figures, start, plan.board)
    and are_losses_of(plan.losses, start, plan.board)
    and plan.figures.audience >= goal
    and every band: Range {
      every rival: Board {
        if is_plan(start, band, rival)
            and is_allowed(start, held, rival)
            and audience_of(start, rival) >= goal {
          not comes_before(start, band, rival, plan.figures.band, plan.board)
        }
      }
    }
}

// Each switch that anyone would lose is listed with how many would, and no other is listed.
spec fn are_losses_of(losses: [Loss], start: Start, now: Board) -> Bool {
  (every loss in losses {
    loss.losers.size == losers_of(start, now, loss.switch.id) and loss.losers.size > 0
  })
    and every switch in now.switches {
      losers_of(start, now, switch.id) == 0 or any loss in losses { loss.switch == switch }
    }
}

spec fn no_plan_exceeds(most: Int, start: Start, held: [Id]) -> Bool {
  every band: Range {
    every now: Board {
      if is_plan(start, band, now) and is_allowed(start, held, now) {
        audience_of(start, now) <= most
      }
    }
  }
}

pub fn advise(survey: Survey, held: [Id], target: Int) -> Advice {
  spec start = survey.start
  spec current = audience_of(start, start.board)
  claim (result is :met(_)) == (current >= target)
  claim if result is :met(audience) { audience == current }
  claim if result is :within_reach(plan) { is_gentlest(plan, start, held, target) }
  claim if result is :out_of_reach(plan) {
    current < plan.figures.audience < target
      and no_plan_exceeds(plan.figures.audience, start, held)
      and is_gentlest(plan, start, held, plan.figures.audience)
  }

  claim if result is :stuck(audience) {
    audience == current and no_plan_exceeds(current, start, held)
  }

  if survey.audience >= target { return :met(survey.audience) }
  allowed = allowed_prospects(survey, held)
  most = allowed.map(prospect => prospect.audience).max() else return :stuck(survey.audience)
  if most <= survey.audience { return :stuck(survey.audience) }
  plan = gentlest_plan(survey.start, held, allowed, min(target, most))
  if most >= target { :within_reach(plan) } else { :out_of_reach(plan) }
}

spec fn are_allowed(prospects: [Prospect], start: Start, held: [Id]) -> Bool {
  (every prospect in prospects {
    every now: Board {
      if is_plan(start, prospect.band, now) {
        is_allowed(start, held, now) and are_figures_of(prospect, start, now)
      }
    }
  })
    and every band: Range {
      every now: Board {
        if is_plan(start, band, now) and is_allowed(start, held, now) {
          any prospect in prospects { prospect.band == band }
        }
      }
    }
}

fn allowed_prospects(survey: Survey, held: [Id]) -> List<Prospect> {
  claim are_allowed(result, survey.start, held)

  ranges = survey.start.route.filter(switch => held.has(switch.id)).map(switch => switch.range)
  prove every band: Range {
    every now: Board {
      if is_plan(survey.start, band, now) {
        keeps_held(survey.start, held, now) == ranges.all(range => range.covering(band) == range)
      }
    }
  } by {
    holds_limit_the_band(survey.start, held, band, now)
  }

  survey.prospects.filter(prospect => ranges.all(range => range.covering(prospect.band) == range))
}

proof fn holds_limit_the_band(start: Start, held: [Id], band: Range, now: Board) {
  require is_route(start.board, start.center, start.route) and is_plan(start, band, now)
  claim keeps_held(start, held, now)
    == every switch in start.route { not held.has(switch.id) or covers(switch.range, band) }
}

fn gentlest_plan(start: Start, held: [Id], allowed: [Prospect], goal: Int) -> Plan {
  proved require are_allowed(allowed, start, held)
    and allowed.any(prospect => prospect.audience >= goal)
  claim is_gentlest(result, start, held, goal) and allowed.has(result.figures)

  figures = allowed
      .filter(prospect => prospect.audience >= goal)
      .min_by(prospect => (prospect.affected, prospect.losses, prospect.added, prospect.band.low))
    else panic("some plan reaches the goal")
  board = planned(start, figures.band)
  Plan { figures, board, losses: losses_under(start, board) }
}

fn losses_under(start: Start, board: Board) -> List<Loss> {
  claim are_losses_of(result, start, board)

  (before, after) = (take_census(start.board, start.people), take_census(board, start.people))
  proof census_tells_who_gets(start.board, start.people, before)
  proof census_tells_who_gets(board, start.people, after)
  losses = losses_among(board.listed(), before, after)
  prove every loss in losses { loss.losers.size == losers_of(start, board, loss.switch.id) } by {
    losers_are_counted(loss, start, board, before, after)
  }

  losses
}

proof fn losers_are_counted(
  loss: Loss,
  start: Start,
  now: Board,
  before: [Outcome],
  after: [Outcome],
) {
  require is_census(start.board, start.people, before) and is_census(now, start.people, after)
  require is_exact_loss(loss, before, after)
  claim loss.losers.size == losers_of(start, now, loss.switch.id)

  census_tells_who_gets(start.board, start.people, before)
  census_tells_who_gets(now, start.people, after)
}

// No plan narrows a range, or changes anything at all for someone who has the central switch.
pub proof fn a_plan_spares_those_who_have_it(
  start: Start,
  band: Range,
  now: Board,
  outcome: Outcome,
) {
  require is_route(start.board, start.center, start.route) and is_plan(start, band, now)
  require follows_rules(start.board, outcome.person, outcome.on)
  claim every i in 0..now.switches.size {
    covers(now.switches[i].range, start.board.switches[i].range)
  }

  claim if outcome.on.has(start.center) {
    every id: Id { gets(now, outcome.person, id) == outcome.on.has(id) }
  }

  if outcome.on.has(start.center) {
    // They have every switch on the trail, so they're in each of its ranges already.
    all_needed_are_on(start.board, start.center, start.route, outcome, start.route.size)
    gets_what_is_on(now, outcome.person, outcome.on)
  }
}

// The page writes the largest target with a comma, so it's read with one too.
pub fn read_target(typed: Str) -> Int? {
  claim if result is some(target) { 1 <= target <= 1000 }

  if typed.trim() == largest_target.with_commas() { return largest_target }
  target = try typed.trim().to_int()
  if 1 <= target <= largest_target { target } else { none }
}
