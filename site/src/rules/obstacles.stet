// Which rules would have to be lifted for one person to get a switch. Those needn't be the ones
// that they fail now, since letting them into a prerequisite can turn an excluded switch on or off.
import ./board { Board, has_id }
import ./census { Outcome }
import ./chain { blocking_chain }
import ./people { Person }
import ./switch { Id, Switch }
import ./trail { Step, route_from, steps_along }

// What someone would have if they were let into every switch on the route.
fn switches_once_let_in(board: Board, route: [Switch], person: Person) -> Set<Id> {
  var on = Set<Id>()
  for switch in board.switches {
    if has_id(route, switch.id) or switch.is_on_for(person, on) { on.add(switch.id) }
  }

  on
}

fn obstacles(board: Board, route: [Switch], person: Person) -> List<Step> {
  outcome = Outcome { person, on: switches_once_let_in(board, route, person) }
  steps_along(route).filter(step => not step.admits(outcome))
}

// What's in someone's way besides the rule that their blocking chain ends at.
pub fn other_obstacles(board: Board, center: Id, person: Person) -> List<Step> {
  chain = blocking_chain(board, center, person)
  obstacles(board, route_from(board, center), person).filter(step => step != chain.last())
}
