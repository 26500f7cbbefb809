// Who would lose a switch if one board took another's place. Protection, plans and applying one
// switch all give their losses in this shape. The report on a whole trial has gains too, and is in
// impact.stet.
import ./census { Outcome }
import ./impact { count_distinct, is_head_count, shift }
import ./switch { Switch }

// The losers are given by their positions in the census.
pub data Loss { switch: Switch, losers: List<Int> }

// The list has just those who lose the switch, each once and in order.
pub spec fn is_exact_loss(loss: Loss, before: [Outcome], after: [Outcome]) -> Bool {
  id = loss.switch.id
  loss.losers == range_list(0, min(before.size, after.size))
    .filter(i => before[i].on.has(id) and not after[i].on.has(id))
}

// A loss for each of these switches that anyone would lose, in the same order.
pub fn losses_among(switches: [Switch], before: [Outcome], after: [Outcome]) -> List<Loss> {
  require before.size == after.size
  claim every loss in result {
    switches.has(loss.switch) and is_exact_loss(loss, before, after) and loss.losers.size > 0
  }

  claim every switch in switches {
    every i in 0..after.size {
      if before[i].on.has(switch.id) and not after[i].on.has(switch.id) {
        any loss in result { loss.switch == switch and loss.losers.has(i) }
      }
    }
  }

  claim if switches.all_distinct(switch => switch.id) {
    result.all_distinct(loss => loss.switch.id)
  }

  switches.map(switch => loss_of(switch, before, after)).filter(loss => not loss.losers.is_empty())
}

fn loss_of(switch: Switch, before: [Outcome], after: [Outcome]) -> Loss {
  require before.size == after.size
  claim result.switch == switch and is_exact_loss(result, before, after)

  var losers = List<Int>()
  for i, outcome in after {
    if shift(before[i], outcome, switch.id) == :loses { losers.push(i) }
  }

  Loss { switch, losers }
}

// Someone who loses several switches is counted once.
pub fn people_with_a_loss(losses: [Loss]) -> Int {
  claim is_head_count(result, losses.flat_map(loss => loss.losers))

  count_distinct(losses.flat_map(loss => loss.losers))
}
