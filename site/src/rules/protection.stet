// Apply is refused while it would take a protected switch from anyone.
import ./board { Board }
import ./census { Outcome, census_tells_who_gets, gets, is_census }
import ./impact { Impact, impact_on, is_exact, shift, switches_of_both }
import ./people { Person }
import ./switch { Id, Switch }

pub spec fn is_protected(id: Id, released: Board, trial: Board) -> Bool {
  (any was in released.switches { was.id == id and was.is_protected })
    or any now in trial.switches { now.id == id and now.is_protected }
}

// Whoever has a protected switch in the release has it in the trial.
pub spec fn keeps_protected(released: Board, trial: Board, people: [Person]) -> Bool {
  every person in people {
    every id: Id {
      if is_protected(id, released, trial) and gets(released, person, id) {
        gets(trial, person, id)
      }
    }
  }
}

// The same for a release that takes only part of the trial. All of the trial's ticks still count.
pub spec fn spares_protected(released: Board, trial: Board, next: Board, people: [Person]) -> Bool {
  every person in people {
    every id: Id {
      if is_protected(id, released, trial) and gets(released, person, id) { gets(next, person, id) }
    }
  }
}

pub fn protected_ids(released: Board, trial: Board) -> List<Id> {
  claim every id: Id { result.has(id) == is_protected(id, released, trial) }

  (released.switches + trial.switches)
    .filter(switch => switch.is_protected)
    .map(switch => switch.id)
}

// The impact on each protected switch that anyone would lose.
pub fn protected_losses(
  released: Board,
  trial: Board,
  people: [Person],
  before: [Outcome],
  after: [Outcome],
) -> List<Impact> {
  proved require is_census(released, people, before) and is_census(trial, people, after)
  claim result.is_empty() == keeps_protected(released, trial, people)
  claim every impact in result {
    is_protected(impact.switch.id, released, trial) and is_exact(impact, before, after)
  }

  protected_losses_in(released, trial, trial, people, before, after)
}

// The same, if the next release were some other board than the whole trial.
pub fn protected_losses_in(
  released: Board,
  trial: Board,
  next: Board,
  people: [Person],
  before: [Outcome],
  after: [Outcome],
) -> List<Impact> {
  proved require is_census(released, people, before) and is_census(next, people, after)
  claim result.is_empty() == spares_protected(released, trial, next, people)
  claim every impact in result {
    is_protected(impact.switch.id, released, trial) and is_exact(impact, before, after)
  }

  proof census_tells_who_gets(released, people, before)
  proof census_tells_who_gets(next, people, after)
  ids = protected_ids(released, trial)
  switches_of_both(released, trial)
    .filter(switch => ids.has(switch.id) and anyone_loses(switch.id, before, after))
    .map(switch => impact_on(switch, before, after))
}

fn anyone_loses(id: Id, before: [Outcome], after: [Outcome]) -> Bool {
  require before.size == after.size
  claim result == any i in 0..after.size { before[i].on.has(id) and not after[i].on.has(id) }

  for i, outcome in after {
    if shift(before[i], outcome, id) == :loses { return true }
  }

  false
}
