// Applying one switch of a trial. The release and the trial are each sound, but a mix of the two
// needn't be, so this can be refused.
import ./board { Board, has_id, is_loop, switches_with }
import ./boards { Boards }
import ./census { Outcome, census_tells_who_gets, gets, is_census, take_census }
import ./edits { most_switches, without_switch }
import ./impact { switches_of_both }
import ./losses { Loss, is_exact_loss, losses_among }
import ./matching { has_released_ids, with_released_ids }
import ./names { name_key }
import ./people { Person }
import ./protection { is_protected, keeps_protected, protected_losses }
import ./switch { Id, Switch }

pub type Objection =
  | unreleased(Switch)      // It links to this switch, which only the trial has.
  | circular(List<Switch>)  // Each of these links to the next, and the last is the first again.
  | name_taken(Switch)      // This one still has the name in the release.
  | full
  | protected(List<Loss>)

// One switch is as the trial has it, or gone. The others are as released, less any links to it if
// it's gone.
pub spec fn has_only(released: Board, trial: Board, id: Id, next: Board) -> Bool {
  (every switch in trial.switches { switch.id != id or next.switches.has(switch) })
    and (every was in released.switches { was.id == id or has_id(next.switches, was.id) })
    and every now in next.switches {
      if now.id == id {
        trial.switches.has(now)
      } else if has_id(trial.switches, id) {
        released.switches.has(now)
      } else {
        any was in released.switches {
          now == Switch { ..was, links: was.links.filter(link => link.target != id) }
        }
      }
    }
}

// The release, with one switch's changes mixed in. Fails if that would break a board's rules.
pub fn mixed_release(released: Board, trial: Board, id: Id) -> Board {
  claim terminates
  claim never panics
  claim if succeeds { has_only(released, trial, id, result) }

  // The release gets no new clash of names, and doesn't grow past the limit.
  claim if succeeds {
    every now in result.switches {
      every other in result.switches {
        if now.id != other.id and name_key(now.name) == name_key(other.name) {
          any was in released.switches { was.id == now.id and was.name == now.name }
        }
      }
    }
  }

  claim if succeeds { result.switches.size <= max(200, released.switches.size) }

  // Each objection is real.
  claim if fails { has_id(trial.switches, id) }
  claim never fails Objection.protected(_)
  claim if fails Objection.unreleased(target) {
    trial.get(id).links_to(target.id) and not has_id(released.switches, target.id)
  }

  claim if fails Objection.circular(chain) {
    is_loop(chain, switches_with(released, trial.get(id)))
  }

  claim if fails Objection.name_taken(other) {
    released.switches.has(other)
      and other.id != id
      and name_key(other.name) == name_key(trial.get(id).name)
      and every was in released.switches { was.id != id or was.name != trial.get(id).name }
  }

  claim if fails Objection.full {
    not has_id(released.switches, id) and released.switches.size >= 200
  }

  switch = trial.find(id) else return without_switch(released, id)
  was = released.find(id)
  if was is none and released.switches.size >= most_switches { fail Objection.full }

  // A name that already clashed when it was saved doesn't hold up the switch's other changes.
  if was?.name != switch.name {
    key = name_key(switch.name)
    for other in released.switches {
      if other.id != id and name_key(other.name) == key { fail Objection.name_taken(other) }
    }
  }

  prove (any same in released.switches { same.id == id and same.name == switch.name })
    or every other in released.switches {
      other.id == id or name_key(other.name) != name_key(switch.name)
    }

  released.with_switch(switch) catch refusal {
    match refusal {
      :missing(target) => fail Objection.unreleased(trial.get(target))
      :circular(chain) => fail Objection.circular(chain)
      :repeated(_) => panic("the switch replaces any that has its id")
    }
  }
}

// `boards` is what to save. `unreported` has each switch that this would take from people who keep
// it in the whole trial.
pub data OneSwitchStep { boards: Boards, unreported: List<Loss> }

// All that follows from applying one switch: its mixed release, unless that would take a protected
// switch from anyone. `id` is the one that the list of changes has for it, and the censuses are
// those of the baseline and the trial.
pub fn one_switch_step(
  boards: Boards,
  id: Id,
  people: [Person],
  before: [Outcome],
  on_trial: [Outcome],
) -> OneSwitchStep {
  proved require is_census(boards.baseline(), people, before)
    and is_census(boards.trial, people, on_trial)

  spec released = boards.baseline()
  claim if succeeds { is_step_of(boards, id, people, result) }
  claim if mixed_release(released, boards.trial, id) returns next {
    if keeps_protected(released, boards.trial, next, people) {
      succeeds
    } else {
      fails Objection.protected(_)
    }
  } else {
    fails
  }

  claim if fails Objection.protected(losses) {
    mixed_release(released, boards.trial, id) returns next and every loss in losses {
      is_protected(loss.switch.id, released, boards.trial)
        and is_exact_loss(loss, before, take_census(next, people))
    }
  }

  baseline = boards.baseline()
  next = mixed_release(baseline, boards.trial, id)
  after = take_census(next, people)
  losses = protected_losses(baseline, boards.trial, next, people, before, after)
  if not losses.is_empty() { fail Objection.protected(losses) }

  var applied = Boards.releasing(with_released_ids(next, boards.released, baseline, id))
  applied.set_trial(boards.trial)
  OneSwitchStep {
    boards: applied,
    unreported: unreported_losses(baseline, boards.trial, next, people, before, on_trial, after),
  }
}

// The step releases just that switch, takes no protected one from anyone, and leaves the trial.
pub spec fn is_step_of(boards: Boards, id: Id, people: [Person], step: OneSwitchStep) -> Bool {
  (released, trial) = (boards.baseline(), boards.trial)
  identical(step.boards.trial, trial)
    and mixed_release(released, trial, id) returns next
    and has_only(released, trial, id, next)
    and keeps_protected(released, trial, next, people)
    and has_released_ids(step.boards.released, next, boards.released, released, id)
    and are_unreported(step.unreported, released, trial, next, people)
}

// The report is about the whole trial, so it doesn't count such a loss.
spec fn loses_unreported(
  released: Board,
  trial: Board,
  next: Board,
  person: Person,
  id: Id,
) -> Bool {
  gets(released, person, id) and gets(trial, person, id) and not gets(next, person, id)
}

// Each switch is listed once, with just as many as lose it that way. Whoever loses a switch by the
// step loses it in the report too, or else the switch is listed.
spec fn are_unreported(
  losses: [Loss],
  released: Board,
  trial: Board,
  next: Board,
  people: [Person],
) -> Bool {
  losses.all_distinct(loss => loss.switch.id)
    and (every loss in losses {
      loss.losers.size > 0
        and loss.losers.size
          == people.count(person => loses_unreported(released, trial, next, person, loss.switch.id))
    })
    and every person in people {
      every id: Id {
        if gets(released, person, id) and not gets(next, person, id) {
          not gets(trial, person, id) or losses.any(loss => loss.switch.id == id)
        }
      }
    }
}

fn unreported_losses(
  released: Board,
  trial: Board,
  next: Board,
  people: [Person],
  before: [Outcome],
  on_trial: [Outcome],
  after: [Outcome],
) -> List<Loss> {
  proved require is_census(released, people, before)
    and is_census(trial, people, on_trial)
    and is_census(next, people, after)
  claim are_unreported(result, released, trial, next, people)

  proof census_tells_who_gets(released, people, before)
  proof census_tells_who_gets(trial, people, on_trial)
  proof census_tells_who_gets(next, people, after)
  losses = losses_among(switches_of_both(released, trial), before, after)
  narrowed = losses.map(loss => among_keepers(loss, on_trial))
  prove every at in 0..losses.size {
    narrowed[at].switch == losses[at].switch
      and narrowed[at].losers.size == people.count(
        person => loses_unreported(released, trial, next, person, losses[at].switch.id)
      )
  } by {
    prove losses.has(losses[at])
    prove narrowed[at].losers.size
      == losses[at].losers.count(i => on_trial[i].on.has(losses[at].switch.id))
    keepers_are_counted(losses[at], released, trial, next, people, before, on_trial, after)
  }

  narrowed.filter(loss => not loss.losers.is_empty())
}

fn among_keepers(loss: Loss, on_trial: [Outcome]) -> Loss {
  claim result.switch == loss.switch
    and result.losers.size == loss.losers.count(i => on_trial[i].on.has(loss.switch.id))

  Loss { ..loss, losers: loss.losers.filter(i => on_trial[i].on.has(loss.switch.id)) }
}

proof fn keepers_are_counted(
  loss: Loss,
  released: Board,
  trial: Board,
  next: Board,
  people: [Person],
  before: [Outcome],
  on_trial: [Outcome],
  after: [Outcome],
) {
  require is_census(released, people, before)
    and is_census(trial, people, on_trial)
    and is_census(next, people, after)
  require is_exact_loss(loss, before, after)
  claim loss.losers.count(i => on_trial[i].on.has(loss.switch.id))
    == people.count(person => loses_unreported(released, trial, next, person, loss.switch.id))

  census_tells_who_gets(released, people, before)
  census_tells_who_gets(trial, people, on_trial)
  census_tells_who_gets(next, people, after)
}
