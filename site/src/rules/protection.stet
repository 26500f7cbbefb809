// Apply is refused while it would take a protected switch from anyone.
import ./board { Board }
import ./census { Outcome, census_tells_who_gets, gets, is_census }
import ./impact { switches_of_both }
import ./losses { Loss, is_exact_loss, losses_among }
import ./people { Person }
import ./switch { Id }

pub spec fn is_protected(id: Id, released: Board, trial: Board) -> Bool {
  (any was in released.switches { was.id == id and was.is_protected })
    or any now in trial.switches { now.id == id and now.is_protected }
}

// Whoever has a protected switch in the release has it in the next one. That may take only part of
// the trial, but all of the trial's ticks still count.
pub spec fn keeps_protected(released: Board, trial: Board, next: Board, people: [Person]) -> Bool {
  every person in people {
    every id: Id {
      if is_protected(id, released, trial) and gets(released, person, id) { gets(next, person, id) }
    }
  }
}

pub spec fn whole_trial_keeps_protected(released: Board, trial: Board, people: [Person]) -> Bool {
  keeps_protected(released, trial, trial, people)
}

pub fn protected_ids(released: Board, trial: Board) -> List<Id> {
  claim every id: Id { result.has(id) == is_protected(id, released, trial) }

  (released.switches + trial.switches)
    .filter(switch => switch.is_protected)
    .map(switch => switch.id)
}

// Each protected switch that anyone would lose if `next` were released. For Apply, that's the
// trial.
pub fn protected_losses(
  released: Board,
  trial: Board,
  next: Board,
  people: [Person],
  before: [Outcome],
  after: [Outcome],
) -> List<Loss> {
  proved require is_census(released, people, before) and is_census(next, people, after)
  claim result.is_empty() == keeps_protected(released, trial, next, people)
  claim every loss in result {
    is_protected(loss.switch.id, released, trial) and is_exact_loss(loss, before, after)
  }

  proof census_tells_who_gets(released, people, before)
  proof census_tells_who_gets(next, people, after)
  ids = protected_ids(released, trial)
  protected = switches_of_both(released, trial).filter(switch => ids.has(switch.id))
  losses = losses_among(protected, before, after)
  proof if losses.first() is some(loss) {
    // Its first loser is someone who doesn't keep it.
    spec at = loss.losers[0]
    prove loss.losers.has(at)
    prove gets(released, people[at], loss.switch.id) and not gets(next, people[at], loss.switch.id)
    prove people.has(people[at]) and is_protected(loss.switch.id, released, trial)
  }

  losses
}
