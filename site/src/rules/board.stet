// A set of switches in which none depends on itself.
import json { Json }
import ./switch { Id, Range, Switch }

part proofs/board

// The switches are in an order in which each comes after all that it links to. That leaves no room
// for a loop, and lets them be worked out in a single pass.
pub type Board { pub readonly switches: List<Switch> }
  // allow(slow-guard): a board has tens of switches, and is only read from this browser's storage.
  claim every later in 0..@switches.size {
    every earlier in 0..later { @switches[earlier].id != @switches[later].id }
  }
  // allow(slow-guard): a board has tens of switches, and is only read from this browser's storage.
  claim every later in 0..@switches.size {
    every link in @switches[later].links {
      any earlier in 0..later { @switches[earlier].id == link.target }
    }
  }

pub Board is Json

pub type Refusal =
  | repeated(Id)            // Two switches have this id.
  | missing(Id)             // A link has this target, and no switch has that id.
  | circular(List<Switch>)  // Each of these links to the next, and the last is the first again.

pub spec fn is_chain(chain: [Switch], among: [Switch]) -> Bool {
  chain.all(switch => among.has(switch))
    and every i in 1..chain.size { chain[i - 1].links_to(chain[i].id) }
}

pub spec fn is_loop(chain: [Switch], among: [Switch]) -> Bool {
  chain.size >= 2 and chain[0].id == chain[chain.size - 1].id and is_chain(chain, among)
}

pub fn Board.empty() -> Board { Board { switches: [] } }

pub fn has_id(switches: [Switch], id: Id) -> Bool { switches.any(switch => switch.id == id) }

// The lowest id that none of these switches has.
pub fn unused_id(switches: [Switch]) -> Id {
  claim terminates
  claim every switch in switches { switch.id != result }

  var id = 1
  while switches.any(switch => switch.id == id) {
    decreases switches.count(switch => switch.id >= id)

    id += 1
  }

  id
}

// Puts switches in order, or says why they have none.
pub fn Board.of(switches: [Switch]) -> Board {
  claim terminates
  claim never panics
  claim if succeeds { is_permutation(result.switches, switches) }
  claim if fails Refusal.circular(chain) { is_loop(chain, switches) }
  claim if fails Refusal.missing(id) {
    not has_id(switches, id) and switches.any(switch => switch.links_to(id))
  }

  claim if fails Refusal.repeated(id) { switches.count(switch => switch.id == id) >= 2 }

  var placed = List<Switch>(), waiting: List<Switch> = switches
  while not waiting.is_empty() {
    invariant is_permutation(placed + waiting, switches)

    ready =
      waiting.find_where(switch => is_ready(switch, placed)) else fail why_stuck(waiting, placed)
    switch = waiting.remove(ready)
    if has_id(placed, switch.id) { fail Refusal.repeated(switch.id) }
    placed.push(switch)
  }

  Board { switches: placed }
}

fn is_ready(switch: Switch, placed: [Switch]) -> Bool {
  switch.links.all(link => has_id(placed, link.target))
}

// Every waiting switch has a link to one that isn't placed. Following such links has to end at a
// switch that doesn't exist, or come back to one that it has passed.
fn why_stuck(waiting: [Switch], placed: [Switch]) -> Refusal {
  proved require not waiting.is_empty() and waiting.all(switch => not is_ready(switch, placed))
  claim terminates
  claim never panics
  claim result is not :repeated(_)
  claim if result is :circular(chain) { is_loop(chain, waiting) }
  claim if result is :missing(id) {
    not has_id(placed, id)
      and not has_id(waiting, id)
      and waiting.any(switch => switch.links_to(id))
  }

  var path: List<Switch> = [waiting[0]]
  loop {
    invariant path.size >= 1 and is_chain(path, waiting)
    decreases waiting.count(switch => not has_id(path, switch.id))

    link = path[path.size - 1].links.first_where(link => not has_id(placed, link.target))
      else panic("a waiting switch waits for something")
    next = waiting.first_where(switch => switch.id == link.target) else return :missing(link.target)
    passed = path.find_where(switch => switch.id == next.id)
    path.push(next)
    if passed is some(start) { return :circular(path[start..]) }
  }
}

pub fn Board.find(self, id: Id) -> read Switch? { @switches.first_where(switch => switch.id == id) }

// For an id that came from this board, such as a link's target.
pub fn Board.get(self, id: Id) -> read Switch {
  require has_id(@switches, id)
  claim never panics
  claim result.id == id and @switches.has(result)

  @find(id) else panic("no switch has this id")
}

// The switches in the order of their ids, which doesn't change as links come and go.
pub fn Board.listed(self) -> List<Switch> { @switches.sorted_by(switch => switch.id) }

// The switches that a board would have, if this one were added or replaced the one with its id.
pub spec fn switches_with(board: Board, changed: Switch) -> [Switch] {
  [changed] + board.switches.filter(switch => switch.id != changed.id)
}

// Whether each of a switch's links has a target that the board already links it to.
pub spec fn adds_no_link(board: Board, changed: Switch) -> Bool {
  every link in changed.links {
    any was in board.switches { was.id == changed.id and was.links_to(link.target) }
  }
}

// Adds a switch, or replaces the one that has its id.
pub fn Board.with_switch(self, changed: Switch) -> Board {
  claim terminates
  claim never panics
  claim if succeeds {
    is_permutation(result.switches, switches_with(self, changed))
  }

  claim if succeeds {
    result.switches.size == @switches.size + if has_id(@switches, changed.id) { 0 } else { 1 }
  }

  claim if adds_no_link(self, changed) { succeeds }
  claim if fails Refusal.circular(chain) {
    is_loop(chain, switches_with(self, changed)) and chain.has(changed)
  }

  claim if fails Refusal.missing(id) { changed.links_to(id) and not has_id(@switches, id) }
  claim never fails Refusal.repeated(_)

  prove @switches.count(switch => switch.id == changed.id) <= 1

  // It goes first so that a loop is reported from this switch's side.
  Board.of([changed] + @switches.filter(switch => switch.id != changed.id)) catch refusal {
    proof if refusal is :circular(chain) { loop_needs_a_new_link(self, chain) }
    fail refusal
  }
}

// Gives a switch another id. The links to it follow.
pub fn Board.renumbered(self, from: Id, to: Id) -> Board {
  proved require not has_id(@switches, to)

  Board { switches: @switches.map(switch => switch.renumbered(from, to)) }
}

// Widens the ranges of some of the switches, just enough to cover a band.
pub fn Board.widened(self, chosen: [Switch], band: Range) -> Board {
  Board {
    switches: @switches.map(switch => if has_id(chosen, switch.id) {
      Switch { ..switch, range: switch.range.covering(band) }
    } else {
      switch
    }),
  }
}

// However long a chain of links is, it never comes back to the switch that it started from.
pub proof fn no_switch_depends_on_itself(board: Board, chain: [Switch]) {
  claim not is_loop(chain, board.switches)

  loop_needs_a_new_link(board, chain)
}
