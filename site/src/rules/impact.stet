// What a trial would do: who has a switch under it and not as released, and the other way round.
import ./board { Board, has_id }
import ./census { Outcome, follows_rules, reach }
import ./matching { are_matched }
import ./switch { Id, Switch }

pub type Shift = gains | loses | same

// The people are given by their positions in the census.
pub data Impact { switch: Switch, before: Int, after: Int, gainers: List<Int>, losers: List<Int> }

pub fn shift(before: Outcome, after: Outcome, id: Id) -> Shift {
  claim (result == :gains) == (after.on.has(id) and not before.on.has(id))
  claim (result == :loses) == (before.on.has(id) and not after.on.has(id))

  match (before.on.has(id), after.on.has(id)) {
    (false, true) => :gains
    (true, false) => :loses
    else => :same
  }
}

// The lists have just those who gain and lose the switch, each once and in order.
pub spec fn is_exact(impact: Impact, before: [Outcome], after: [Outcome]) -> Bool {
  id = impact.switch.id
  positions = range_list(0, min(before.size, after.size))
  impact.gainers == positions.filter(i => after[i].on.has(id) and not before[i].on.has(id))
    and impact.losers == positions.filter(i => before[i].on.has(id) and not after[i].on.has(id))
    and impact.before == before.count(outcome => outcome.on.has(id))
    and impact.after == after.count(outcome => outcome.on.has(id))
}

pub fn impact_on(switch: Switch, before: [Outcome], after: [Outcome]) -> Impact {
  require before.size == after.size
  claim never panics
  claim result.switch == switch and is_exact(result, before, after)
  claim every i in 0..after.size {
    result.gainers.has(i) == (shift(before[i], after[i], switch.id) == :gains)
  }

  claim every i in 0..after.size {
    result.losers.has(i) == (shift(before[i], after[i], switch.id) == :loses)
  }

  // Nobody is counted twice or left out, so the figures add up.
  claim result.before == reach(before, switch.id) and result.after == reach(after, switch.id)
  claim result.after == result.before + result.gainers.size - result.losers.size

  var gainers = List<Int>(), losers = List<Int>()
  for i in 0..after.size {
    // The proof is found without these, but takes twenty seconds.
    invariant gainers == range_list(0, i)
        .filter(at => after[at].on.has(switch.id) and not before[at].on.has(switch.id))
      and losers == range_list(0, i)
        .filter(at => before[at].on.has(switch.id) and not after[at].on.has(switch.id))

    match shift(before[i], after[i], switch.id) {
      :gains => gainers.push(i)
      :loses => losers.push(i)
      :same => {}
    }
  }

  Impact {
    switch,
    before: reach(before, switch.id),
    after: reach(after, switch.id),
    gainers,
    losers,
  }
}

// The switches of both boards. One that's on both is given as the trial has it.
pub fn switches_of_both(released: Board, trial: Board) -> List<Switch> {
  claim every id: Id {
    has_id(result, id) == (has_id(released.switches, id) or has_id(trial.switches, id))
  }

  claim result.all_distinct(switch => switch.id)
  claim every switch in trial.switches { result.has(switch) }

  removed = released.switches.filter(switch => not has_id(trial.switches, switch.id))
  (trial.switches + removed).sorted_by(switch => switch.id)
}

// The switches to list for one person: all of the trial's, and any other that they had.
pub fn switches_to_list(released: Board, trial: Board, before: Outcome) -> List<Switch> {
  claim every id: Id {
    has_id(result, id)
      == (has_id(trial.switches, id) or (has_id(released.switches, id) and before.on.has(id)))
  }

  claim result.all_distinct(switch => switch.id)

  switches_of_both(released, trial)
    .filter(switch => has_id(trial.switches, switch.id) or before.on.has(switch.id))
}

// The impact on each switch that anyone gains or loses.
pub fn impacts_of_trial(
  released: Board,
  trial: Board,
  before: [Outcome],
  after: [Outcome],
) -> List<Impact> {
  proved require are_matched(released, trial)
  proved require before.size == after.size and every i in 0..after.size {
    before[i].person == after[i].person
      and follows_rules(released, before[i].person, before[i].on)
      and follows_rules(trial, after[i].person, after[i].on)
  }

  claim terminates
  claim never panics

  // Nothing that anyone gains or loses is left out, even if its switch was added or removed.
  claim every i in 0..after.size {
    every id: Id {
      if before[i].on.has(id) != after[i].on.has(id) {
        result.any(impact => impact.switch.id == id)
      }
    }
  }

  claim result.all_distinct(impact => impact.switch.id)
  claim every impact in result {
    is_exact(impact, before, after) and impact.gainers.size + impact.losers.size > 0
  }

  switches_of_both(released, trial)
    .map(switch => impact_on(switch, before, after))
    .filter(impact => not (impact.gainers.is_empty() and impact.losers.is_empty()))
}

// Someone who gains several switches is counted once.
pub fn people_gaining(impacts: [Impact]) -> Int {
  claim is_head_count(result, impacts.flat_map(impact => impact.gainers))

  count_distinct(impacts.flat_map(impact => impact.gainers))
}

pub fn people_losing(impacts: [Impact]) -> Int {
  claim is_head_count(result, impacts.flat_map(impact => impact.losers))

  count_distinct(impacts.flat_map(impact => impact.losers))
}

// The count is the size of any roll that has these people, each once.
pub spec fn is_head_count(count: Int, people: [Int]) -> Bool {
  every roll: [Int] {
    if is_roll_of(roll, people) { count == roll.size }
  }
}

spec fn is_roll_of(roll: [Int], people: [Int]) -> Bool {
  roll.all_distinct(at => at) and every at: Int { roll.has(at) == people.has(at) }
}

pub fn count_distinct(people: [Int]) -> Int {
  claim is_head_count(result, people)

  set = Set.of(people)
  prove every roll: [Int] {
    if is_roll_of(roll, people) { set.size == roll.size }
  } by {
    pigeonhole(set.keys(), at => at, roll)
    pigeonhole(roll, at => at, set.keys())
  }

  set.size
}
