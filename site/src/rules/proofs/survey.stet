// Why three censuses give the figures for every band.
part of survey

spec fn stands_in(counted: Counted, start: Start, place: Place) -> Bool {
  is_plan(start, stand_in(place), counted.board)
    and is_census(counted.board, start.people, counted.census)
}

spec fn are_counts(counts: Counts, start: Start) -> Bool {
  is_census(start.released, start.people, counts.released)
    and is_census(start.board, start.people, counts.before)
    and stands_in(counts.below, start, :below)
    and stands_in(counts.inside, start, :inside)
    and stands_in(counts.above, start, :above)
}

spec fn place_of(person: Person, band: Range) -> Place {
  if person.number < band.low {
    :below
  } else if person.number > band.high {
    :above
  } else {
    :inside
  }
}

spec fn is_harmed(start: Start, now: Board, person: Person) -> Bool {
  any id: Id {
    is_protected(id, start.released, start.board) and loses(start.released, now, person, id)
  }
}

spec fn score(start: Start, now: Board, measure: Measure, person: Person) -> Int {
  match measure {
    :audience => Int(gets(now, person, start.center))
    :affected => Int(is_affected(start.board, now, person))
    :losses => switches_lost(start.board, now, person)
    :harmed => Int(is_harmed(start, now, person))
  }
}

spec fn are_scores(parts: [Int], start: Start, now: Board, measure: Measure) -> Bool {
  parts.size == start.people.size
    and every i in 0..parts.size { parts[i] == score(start, now, measure, start.people[i]) }
}

spec fn total(start: Start, now: Board, measure: Measure) -> Int {
  start.people.sum(person => score(start, now, measure, person))
}

// The sum of the first `count` people's parts, leaving out those whose number is higher than this.
spec fn sum_up_to(number: Int, people: [Person], parts: [Int], count: Int) -> Int {
  if count <= 0 or count > min(people.size, parts.size) { return 0 }
  sum_up_to(number, people, parts, count - 1)
    + if people[count - 1].number <= number { parts[count - 1] } else { 0 }
}

spec fn band_total(totals: Totals, band: Range) -> Int {
  totals.below[band.low - 1]
    + totals.inside[band.high]
    - totals.inside[band.low - 1]
    + totals.above[100]
    - totals.above[band.high]
}

// A person is in the same ranges under a band as under the stand-in for their place.
proof fn stand_in_agrees(
  start: Start,
  band: Range,
  now: Board,
  other: Board,
  person: Person,
  on: Set<Id>,
) {
  require is_plan(start, band, now) and is_plan(start, stand_in(place_of(person, band)), other)
  require follows_rules(other, person, on)
  claim every id: Id { gets(now, person, id) == gets(other, person, id) }

  prove every i in 0..now.switches.size {
    is_in_range(person, now.switches[i].range) == is_in_range(person, other.switches[i].range)
  }

  // Nothing else differs, so the one answer follows both boards' rules.
  prove follows_rules(now, person, on)
}

proof fn stand_in_scores_the_same(
  start: Start,
  band: Range,
  now: Board,
  counted: Counted,
  measure: Measure,
  at: Size,
) {
  require at < start.people.size and is_plan(start, band, now)
  require stands_in(counted, start, place_of(start.people[at], band))
  claim score(start, now, measure, start.people[at])
    == score(start, counted.board, measure, start.people[at])

  stand_in_agrees(start, band, now, counted.board, start.people[at], counted.census[at].on)
}

// Each person is counted once, in their own place, by induction along the people.
proof fn places_add_up(
  start: Start,
  counts: Counts,
  measure: Measure,
  band: Range,
  now: Board,
  below: [Int],
  inside: [Int],
  above: [Int],
  count: Size,
) {
  require are_counts(counts, start) and is_plan(start, band, now) and count <= start.people.size
  require are_scores(below, start, counts.below.board, measure)
    and are_scores(inside, start, counts.inside.board, measure)
    and are_scores(above, start, counts.above.board, measure)
  claim start.people[..count].sum(person => score(start, now, measure, person))
    == sum_up_to(band.low - 1, start.people, below, count)
      + sum_up_to(band.high, start.people, inside, count)
      - sum_up_to(band.low - 1, start.people, inside, count)
      + sum_up_to(100, start.people, above, count)
      - sum_up_to(band.high, start.people, above, count)

  if count > 0 {
    places_add_up(start, counts, measure, band, now, below, inside, above, count - 1)
    match place_of(start.people[count - 1], band) {
      :below => stand_in_scores_the_same(start, band, now, counts.below, measure, count - 1)
      :inside => stand_in_scores_the_same(start, band, now, counts.inside, measure, count - 1)
      :above => stand_in_scores_the_same(start, band, now, counts.above, measure, count - 1)
    }
  }
}

spec fn totals_mean(start: Start, now: Board) -> Bool {
  total(start, now, :audience) == audience_of(start, now)
    and total(start, now, :affected) == people_affected(start, now)
    and total(start, now, :losses) == total_losses(start, now)
    and every band: Range {
      if is_plan(start, band, now) {
        (total(start, now, :harmed) == 0)
          == whole_trial_keeps_protected(start.released, now, start.people)
      }
    }
}

proof fn totals_are_the_figures(start: Start, now: Board) {
  claim totals_mean(start, now)

  prove total(start, now, :audience) == audience_of(start, now)
  prove total(start, now, :affected) == people_affected(start, now)
  prove total(start, now, :losses) == total_losses(start, now)
  prove total(start, now, :harmed) == start.people.count(person => is_harmed(start, now, person))
  prove every band: Range {
    if is_plan(start, band, now) {
      every id: Id {
        is_protected(id, start.released, now) == is_protected(id, start.released, start.board)
      }
    }
  }
}

proof fn reach_is_audience(start: Start, census: [Outcome]) {
  require is_census(start.board, start.people, census)
  claim census.count(outcome => outcome.on.has(start.center)) == audience_of(start, start.board)

  census_tells_who_gets(start.board, start.people, census)
}
