// Chooses the gentlest plan that gives the central switch to a target number of people.
import ./board { Board }
import ./census { take_census }
import ./impact { Impact, impact_on }
import ./plan_meaning { Start }
import ./survey { Prospect, Survey, planned }
import ./switch { Id }

pub const largest_target = 1000

// `board` is what the trial would become, and `losses` has each switch that anyone would lose.
pub data Plan { figures: Prospect, board: Board, losses: List<Impact> }

pub type Advice =
  | met(audience: Int)
  | within_reach(Plan)
  | out_of_reach(Plan)    // This is the best of the plans that reach the most.
  | stuck(audience: Int)  // No allowed plan gives the switch to anyone new.

pub fn advise(survey: Survey, held: [Id], target: Int) -> Advice {
  if survey.audience >= target { return :met(survey.audience) }
  allowed = allowed_prospects(survey, held)
  most = allowed.map(prospect => prospect.audience).max() else return :stuck(survey.audience)
  if most <= survey.audience { return :stuck(survey.audience) }
  plan = plan_for(survey.start, gentlest(allowed, min(target, most)))
  if most >= target { :within_reach(plan) } else { :out_of_reach(plan) }
}

fn allowed_prospects(survey: Survey, held: [Id]) -> List<Prospect> {
  ranges = survey.start.route.filter(switch => held.has(switch.id)).map(switch => switch.range)
  survey.prospects.filter(prospect => ranges.all(range => range.covering(prospect.band) == range))
}

fn gentlest(prospects: [Prospect], goal: Int) -> Prospect {
  prospects
      .filter(prospect => prospect.audience >= goal)
      .min_by(prospect => (prospect.affected, prospect.losses, prospect.added, prospect.band.low))
    else panic("some plan reaches the goal")
}

fn plan_for(start: Start, figures: Prospect) -> Plan {
  board = planned(start, figures.band)
  (before, after) = (take_census(start.board, start.people), take_census(board, start.people))
  losses = board.listed()
    .map(switch => impact_on(switch, before, after))
    .filter(impact => not impact.losers.is_empty())
  Plan { figures, board, losses }
}

// The page writes the largest target with a comma, so it's read with one too.
pub fn read_target(typed: Str) -> Int? {
  claim if result is some(target) { 1 <= target <= 1000 }

  if typed.trim() == largest_target.with_commas() { return largest_target }
  target = try typed.trim().to_int()
  if 1 <= target <= largest_target { target } else { none }
}
