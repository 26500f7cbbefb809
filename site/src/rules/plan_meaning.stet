// What a plan is and how it's judged, as README.md words it. The page never runs these, and they
// call none of the code that they judge.
import ./board { Board, has_id }
import ./census { gets }
import ./people { Person }
import ./protection { whole_trial_keeps_protected }
import ./switch { Id, Range, Switch }

// Where plans start from. `board` is the trial, or else the release, and `route` is its trail.
pub data Start {
  released: Board,
  board: Board,
  center: Id,
  route: List<Switch>,
  people: List<Person>,
}

// Each range on the trail is widened just enough to cover the band, and nothing else changes.
pub spec fn is_plan(start: Start, band: Range, now: Board) -> Bool {
  now.switches.size == start.board.switches.size and every i in 0..now.switches.size {
    (was, range) = (start.board.switches[i], now.switches[i].range)
    now.switches[i] == Switch { ..was, range }
      and if has_id(start.route, was.id) {
        range.low == min(was.range.low, band.low) and range.high == max(was.range.high, band.high)
      } else {
        range == was.range
      }
  }
}

pub spec fn keeps_held(start: Start, held: [Id], now: Board) -> Bool {
  every was in start.board.switches {
    if held.has(was.id) { now.switches.has(was) }
  }
}

pub spec fn is_allowed(start: Start, held: [Id], now: Board) -> Bool {
  keeps_held(start, held, now) and whole_trial_keeps_protected(start.released, now, start.people)
}

pub spec fn audience_of(start: Start, now: Board) -> Int {
  start.people.count(person => gets(now, person, start.center))
}

pub spec fn is_affected(was: Board, now: Board, person: Person) -> Bool {
  was.switches.any(switch => gets(was, person, switch.id) != gets(now, person, switch.id))
}

pub spec fn people_affected(start: Start, now: Board) -> Int {
  start.people.count(person => is_affected(start.board, now, person))
}

pub spec fn loses(was: Board, now: Board, person: Person, id: Id) -> Bool {
  gets(was, person, id) and not gets(now, person, id)
}

pub spec fn losers_of(start: Start, now: Board, id: Id) -> Int {
  start.people.count(person => loses(start.board, now, person, id))
}

pub spec fn switches_lost(was: Board, now: Board, person: Person) -> Int {
  was.switches.count(switch => loses(was, now, person, switch.id))
}

pub spec fn total_losses(start: Start, now: Board) -> Int {
  start.people.sum(person => switches_lost(start.board, now, person))
}

pub spec fn numbers_added(start: Start, band: Range) -> Int {
  start.route.sum(
    switch => max(switch.range.low - band.low, 0) + max(band.high - switch.range.high, 0)
  )
}

// Whether one band's plan is gentler than another's.
pub spec fn comes_before(
  start: Start,
  band: Range,
  now: Board,
  other_band: Range,
  other: Board,
) -> Bool {
  if people_affected(start, now) != people_affected(start, other) {
    people_affected(start, now) < people_affected(start, other)
  } else if total_losses(start, now) != total_losses(start, other) {
    total_losses(start, now) < total_losses(start, other)
  } else if numbers_added(start, band) != numbers_added(start, other_band) {
    numbers_added(start, band) < numbers_added(start, other_band)
  } else {
    band.low < other_band.low
  }
}
