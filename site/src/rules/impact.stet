// What a trial would do: who has a switch under it and not as released, and the other way round.
import ./board { Board, has_id }
import ./census { Outcome, reach }
import ./switch { Id, Switch }

pub type Shift = gains | loses | same

// The people are given by their positions in the census.
pub data Impact { switch: Switch, before: Int, after: Int, gainers: List<Int>, losers: List<Int> }

pub fn shift(before: Outcome, after: Outcome, id: Id) -> Shift {
  claim (result == :gains) == (after.on.has(id) and not before.on.has(id))
  claim (result == :loses) == (before.on.has(id) and not after.on.has(id))

  match (before.on.has(id), after.on.has(id)) {
    (false, true) => :gains
    (true, false) => :loses
    else => :same
  }
}

pub fn impact_on(switch: Switch, before: [Outcome], after: [Outcome]) -> Impact {
  require before.size == after.size
  claim every i in 0..after.size {
    result.gainers.has(i) == (shift(before[i], after[i], switch.id) == :gains)
  }

  claim every i in 0..after.size {
    result.losers.has(i) == (shift(before[i], after[i], switch.id) == :loses)
  }

  // Nobody is counted twice or left out, so the figures add up.
  claim result.before == reach(before, switch.id) and result.after == reach(after, switch.id)
  claim result.after == result.before + result.gainers.size - result.losers.size

  var gainers = List<Int>(), losers = List<Int>()
  for i in 0..after.size {
    match shift(before[i], after[i], switch.id) {
      :gains => gainers.push(i)
      :loses => losers.push(i)
      :same => {}
    }
  }

  Impact {
    switch,
    before: reach(before, switch.id),
    after: reach(after, switch.id),
    gainers,
    losers,
  }
}

// The switches of both boards. One that's on both is given as the trial has it.
pub fn switches_of_both(released: Board, trial: Board) -> List<Switch> {
  removed = released.switches.filter(switch => not has_id(trial.switches, switch.id))
  (trial.switches + removed).sorted_by(switch => switch.id)
}

// The impact on each switch that anyone gains or loses.
pub fn impacts_on(switches: [Switch], before: [Outcome], after: [Outcome]) -> List<Impact> {
  switches
    .map(switch => impact_on(switch, before, after))
    .filter(impact => not (impact.gainers.is_empty() and impact.losers.is_empty()))
}

// Someone who gains several switches is counted once.
pub fn people_gaining(impacts: [Impact]) -> Int {
  Set.of(impacts.flat_map(impact => impact.gainers)).size
}

pub fn people_losing(impacts: [Impact]) -> Int {
  Set.of(impacts.flat_map(impact => impact.losers)).size
}
