// What the plan for each of the 5,050 bands would do, from just three censuses.
//
// Someone inside a band is in every widened range. Someone below it is in one just if that range
// already starts low enough, and someone above it, just if it already ends high enough. So a band
// matters to a person only by which of those three places they're in.
import ./board { Board, has_id }
import ./census {
  Outcome, census_tells_who_gets, follows_rules, gets, is_census, reach, take_census,
}
import ./meaning { is_in_range }
import ./people { Person, last_number }
import ./plan_meaning {
  Start, audience_of, is_affected, is_plan, loses, numbers_added, people_affected, switches_lost,
  total_losses,
}
import ./protection { is_protected, protected_ids, whole_trial_keeps_protected }
import ./switch { Id, Range, full_range }
import ./trail { is_route, route_from }

part proofs/survey

type Place = below | inside | above

// A band that does to everyone what any band does to the people in this place.
table stand_in(place: Place) -> Range {
  :below  => Range { low: last_number, high: last_number }
  :inside => full_range
  :above  => Range { low: 1, high: 1 }
}

// The figures for one band's plan.
pub data Prospect { band: Range, audience: Int, affected: Int, losses: Int, added: Int }

pub spec fn are_figures_of(prospect: Prospect, start: Start, now: Board) -> Bool {
  prospect.audience == audience_of(start, now)
    and prospect.affected == people_affected(start, now)
    and prospect.losses == total_losses(start, now)
    and prospect.added == numbers_added(start, prospect.band)
}

// There's a prospect for just those bands whose plans Apply would accept, with exact figures.
pub spec fn are_prospects(prospects: [Prospect], start: Start) -> Bool {
  (every prospect in prospects {
    every now: Board {
      if is_plan(start, prospect.band, now) {
        whole_trial_keeps_protected(start.released, now, start.people)
          and are_figures_of(prospect, start, now)
      }
    }
  })
    and every band: Range {
      every now: Board {
        if is_plan(start, band, now)
            and whole_trial_keeps_protected(start.released, now, start.people) {
          any prospect in prospects { prospect.band == band }
        }
      }
    }
}

pub type Survey {
  pub readonly start: Start,
  // How many get the central switch with no plan.
  pub readonly audience: Int,
  pub readonly prospects: List<Prospect>,
}
  claim is_route(@start.board, @start.center, @start.route)
    and @start.route.all_distinct(switch => switch.id)
  claim @audience == audience_of(@start, @start.board)
  claim are_prospects(@prospects, @start)

pub fn Survey.new(released: Board, board: Board, center: Id, people: [Person]) -> Survey {
  require has_id(board.switches, center)
  claim result.start == Start { released, board, center, route: result.start.route, people }

  start = Start { released, board, center, route: route_from(board, center), people }
  counts = take_counts(start)
  proof reach_is_audience(start, counts.before)
  Survey { start, audience: reach(counts.before, center), prospects: prospects_of(start, counts) }
}

fn prospects_of(start: Start, counts: Counts) -> List<Prospect> {
  proved require are_counts(counts, start)
  claim are_prospects(result, start)

  audience = totals_of(start, counts, :audience)
  affected = totals_of(start, counts, :affected)
  losses = totals_of(start, counts, :losses)
  harmed = totals_of(start, counts, :harmed)
  prove every now: Board { totals_mean(start, now) } by { totals_are_the_figures(start, now) }
  every_band().filter(band => harmed.for_band(band) == 0).map(band => Prospect {
    band,
    audience: audience.for_band(band),
    affected: affected.for_band(band),
    losses: losses.for_band(band),
    added: added_by(start, band),
  })
}

fn added_by(start: Start, band: Range) -> Int {
  claim result == numbers_added(start, band)

  start.route.sum(switch => switch.range.covering(band).width() - switch.range.width())
}

fn every_band() -> List<Range> {
  claim every band: Range { result.has(band) }

  var bands = List<Range>()
  for low in 1..=last_number {
    for high in low..=last_number {
      invariant every band: Range { (band.low, band.high) >= (low, high) or bands.has(band) }

      bands.push(Range { low, high })
    }
  }

  bands
}

// The board that a plan would make.
pub fn planned(start: Start, band: Range) -> Board {
  claim is_plan(start, band, result)

  start.board.widened(start.route, band)
}

data Counted { board: Board, census: List<Outcome> }

// Who has what in the release, before any plan, and under each stand-in.
data Counts {
  released: List<Outcome>,
  before: List<Outcome>,
  below: Counted,
  inside: Counted,
  above: Counted,
}

fn take_counts(start: Start) -> Counts {
  claim are_counts(result, start)

  Counts {
    released: take_census(start.released, start.people),
    before: take_census(start.board, start.people),
    below: count_stand_in(start, :below),
    inside: count_stand_in(start, :inside),
    above: count_stand_in(start, :above),
  }
}

fn count_stand_in(start: Start, place: Place) -> Counted {
  claim stands_in(result, start, place)

  board = planned(start, stand_in(place))
  Counted { board, census: take_census(board, start.people) }
}

// What's added up over people. Someone is harmed if they'd lose a protected switch.
type Measure = audience | affected | losses | harmed

// Each person's part in a measure.
fn scores(start: Start, counts: Counts, after: Counted, measure: Measure) -> List<Int> {
  proved require are_counts(counts, start) and is_census(after.board, start.people, after.census)
  claim are_scores(result, start, after.board, measure)

  proof census_tells_who_gets(start.released, start.people, counts.released)
  proof census_tells_who_gets(start.board, start.people, counts.before)
  proof census_tells_who_gets(after.board, start.people, after.census)
  protected = protected_ids(start.released, start.board)
  switches = start.board.switches
  var parts = List<Int>()
  for i, outcome in after.census {
    invariant parts.size == i and every done in 0..i {
      parts[done] == score(start, after.board, measure, start.people[done])
    }

    (released, was, now) = (counts.released[i].on, counts.before[i].on, outcome.on)
    part = match measure {
      :audience => Int(now.has(start.center))
      :affected => Int(switches.any(switch => was.has(switch.id) != now.has(switch.id)))
      :losses => switches.count(switch => was.has(switch.id) and not now.has(switch.id))
      :harmed => Int(protected.any(id => released.has(id) and not now.has(id)))
    }

    prove part == score(start, after.board, measure, start.people[i]) by { cases measure }
    parts.push(part)
  }

  parts
}

// For each place, item n is the measure's total over the people whose number is at most n.
type Totals { below: List<Int>, inside: List<Int>, above: List<Int> }
  claim @below.size == 101 and @inside.size == 101 and @above.size == 101

fn totals_of(start: Start, counts: Counts, measure: Measure) -> Totals {
  proved require are_counts(counts, start)
  claim every band: Range {
    every now: Board {
      if is_plan(start, band, now) { band_total(result, band) == total(start, now, measure) }
    }
  }

  below = scores(start, counts, counts.below, measure)
  inside = scores(start, counts, counts.inside, measure)
  above = scores(start, counts, counts.above, measure)
  totals = Totals {
    below: running_totals(start.people, below),
    inside: running_totals(start.people, inside),
    above: running_totals(start.people, above),
  }

  prove every band: Range {
    every now: Board {
      if is_plan(start, band, now) { band_total(totals, band) == total(start, now, measure) }
    }
  } by {
    places_add_up(start, counts, measure, band, now, below, inside, above, start.people.size)
  }

  totals
}

fn running_totals(people: [Person], parts: [Int]) -> List<Int> {
  proved require parts.size == people.size
  claim result.size == 101 and every number in 0..=100 {
    result[number] == sum_up_to(number, people, parts, people.size)
  }

  List.filled_by(last_number + 1, number => total_up_to(number, people, parts))
}

fn total_up_to(number: Int, people: [Person], parts: [Int]) -> Int {
  proved require parts.size == people.size
  claim result == sum_up_to(number, people, parts, people.size)

  var sum = 0
  for i, person in people {
    if person.number <= number { sum += parts[i] }
  }

  sum
}

fn Totals.for_band(self, band: Range) -> Int {
  claim result == band_total(self, band)

  @below[band.low - 1]
    + (@inside[band.high] - @inside[band.low - 1])
    + (@above[last_number] - @above[band.high])
}
