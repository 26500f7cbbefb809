// What the plan for each of the 5,050 bands would do, from just three censuses.
//
// Someone inside a band is in every widened range. Someone below it is in one just if that range
// already starts low enough, and someone above it, just if it already ends high enough. So a band
// matters to a person only by which of those three places they're in.
import ./board { Board, has_id }
import ./census { Outcome, reach, take_census }
import ./people { Person, RolloutNumber, last_number }
import ./plan_meaning { Start }
import ./protection { protected_ids }
import ./switch { Id, Range, full_range }
import ./trail { route_from }

type Place = below | inside | above

// A band that does to everyone what any band does to the people in this place.
table stand_in(place: Place) -> Range {
  :below  => Range { low: last_number, high: last_number }
  :inside => full_range
  :above  => Range { low: 1, high: 1 }
}

// The figures for one band's plan.
pub data Prospect { band: Range, audience: Int, affected: Int, losses: Int, added: Int }

pub type Survey {
  pub readonly start: Start,
  // How many get the central switch with no plan.
  pub readonly audience: Int,
  // There's one for each band whose plan Apply would accept.
  pub readonly prospects: List<Prospect>,
}

pub fn Survey.new(released: Board, board: Board, center: Id, people: [Person]) -> Survey {
  require has_id(board.switches, center)

  start = Start { released, board, center, route: route_from(board, center), people }
  counts = take_counts(start)
  audience = totals_of(start, counts, :audience)
  affected = totals_of(start, counts, :affected)
  losses = totals_of(start, counts, :losses)
  harmed = totals_of(start, counts, :harmed)
  prospects = every_band().filter(band => harmed.for_band(band) == 0).map(band => Prospect {
    band,
    audience: audience.for_band(band),
    affected: affected.for_band(band),
    losses: losses.for_band(band),
    added: start.route.sum(switch => switch.range.covering(band).width() - switch.range.width()),
  })

  Survey { start, audience: reach(counts.before, start.center), prospects }
}

fn every_band() -> List<Range> {
  var bands = List<Range>()
  for low in 1..=last_number {
    for high in low..=last_number { bands.push(Range { low, high }) }
  }

  bands
}

// Who has what in the release, before any plan, and under each stand-in.
data Counts {
  released: List<Outcome>,
  before: List<Outcome>,
  below: List<Outcome>,
  inside: List<Outcome>,
  above: List<Outcome>,
}

fn take_counts(start: Start) -> Counts {
  Counts {
    released: take_census(start.released, start.people),
    before: take_census(start.board, start.people),
    below: take_census(start.board.widened(start.route, stand_in(:below)), start.people),
    inside: take_census(start.board.widened(start.route, stand_in(:inside)), start.people),
    above: take_census(start.board.widened(start.route, stand_in(:above)), start.people),
  }
}

// What's added up over people. Someone is harmed if they'd lose a protected switch.
type Measure = audience | affected | losses | harmed

// Each person's part in a measure.
fn scores(start: Start, counts: Counts, after: [Outcome], measure: Measure) -> List<Int> {
  protected = protected_ids(start.released, start.board)
  switches = start.board.switches
  List.filled_by(start.people.size, i => {
    (released, was, now) = (counts.released[i].on, counts.before[i].on, after[i].on)
    match measure {
      :audience => Int(now.has(start.center))
      :affected => Int(switches.any(switch => was.has(switch.id) != now.has(switch.id)))
      :losses => switches.count(switch => was.has(switch.id) and not now.has(switch.id))
      :harmed => Int(protected.any(id => released.has(id) and not now.has(id)))
    }
  })
}

// For each place, item n is the measure's total over the people whose number is at most n.
data Totals { below: List<Int>, inside: List<Int>, above: List<Int> }

fn totals_of(start: Start, counts: Counts, measure: Measure) -> Totals {
  Totals {
    below: running_totals(start.people, scores(start, counts, counts.below, measure)),
    inside: running_totals(start.people, scores(start, counts, counts.inside, measure)),
    above: running_totals(start.people, scores(start, counts, counts.above, measure)),
  }
}

fn running_totals(people: [Person], parts: [Int]) -> List<Int> {
  List.filled_by(last_number + 1, number => total_up_to(number, people, parts))
}

fn total_up_to(number: Int, people: [Person], parts: [Int]) -> Int {
  var total = 0
  for i, person in people {
    if person.number <= number { total += parts[i] }
  }

  total
}

fn Totals.for_band(self, band: Range) -> Int {
  @below[band.low - 1]
    + (@inside[band.high] - @inside[band.low - 1])
    + (@above[last_number] - @above[band.high])
}
