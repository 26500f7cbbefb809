// Who has which switch. Every figure on the page is counted from these, person by person.
import ./board { Board }
import ./meaning { is_in_range, qualifies }
import ./people { Person }
import ./switch { Id, Switch }

part proofs/census

pub data Outcome { person: Person, on: Set<Id> }

// Each switch is on just if the person meets its conditions and all of its links, and nothing that
// isn't on the board is on.
pub spec fn follows_rules(board: Board, person: Person, on: Set<Id>) -> Bool {
  (every switch in board.switches { on.has(switch.id) == qualifies(switch, person, on) })
    and every id in on { board.switches.any(switch => switch.id == id) }
}

// Whether the rules give someone a switch. Unlike `switches_on`, it can be asked of a board that
// the page never counts.
pub spec fn gets(board: Board, person: Person, id: Id) -> Bool {
  opaque

  any on: Set<Id> { follows_rules(board, person, on) and on.has(id) }
}

pub fn switches_on(board: Board, person: Person) -> Set<Id> {
  claim terminates
  claim never panics
  claim follows_rules(board, person, result)

  var on = Set<Id>()
  for at, switch in board.switches {
    invariant every id in on {
      any done in 0..at { board.switches[done].id == id }
    }

    invariant every done in 0..at {
      on.has(board.switches[done].id) == qualifies(board.switches[done], person, on)
    }

    if switch.is_on_for(person, on) { on.add(switch.id) }
  }

  on
}

pub spec fn is_census(board: Board, people: [Person], census: [Outcome]) -> Bool {
  census.size == people.size and every i in 0..people.size {
    census[i].person == people[i] and follows_rules(board, people[i], census[i].on)
  }
}

pub fn take_census(board: Board, people: [Person]) -> List<Outcome> {
  claim terminates
  claim never panics
  claim is_census(board, people, result)

  people.map(person => Outcome { person, on: switches_on(board, person) })
}

// How many people really have the switch.
pub fn reach(census: [Outcome], id: Id) -> Int { census.count(outcome => outcome.on.has(id)) }

// How many people the switch's own range promises it to.
pub fn promised(census: [Outcome], switch: Switch) -> Int {
  claim result == census.count(outcome => is_in_range(outcome.person, switch.range))

  census.count(outcome => switch.range.has(outcome.person.number))
}

// The rules leave no choice: any answer that follows them is the one that's counted.
pub proof fn rules_have_one_answer(board: Board, person: Person, a: Set<Id>, b: Set<Id>) {
  require follows_rules(board, person, a) and follows_rules(board, person, b)
  claim every id: Id { a.has(id) == b.has(id) }

  agree_on_earlier(board, board.switches.size, person, a, b)
}

pub proof fn gets_what_is_on(board: Board, person: Person, on: Set<Id>) {
  require follows_rules(board, person, on)
  claim every id: Id { gets(board, person, id) == on.has(id) }

  prove every other: Set<Id> {
    if follows_rules(board, person, other) {
      every id: Id { other.has(id) == on.has(id) }
    }
  } by {
    rules_have_one_answer(board, person, other, on)
  }
}

pub proof fn census_tells_who_gets(board: Board, people: [Person], census: [Outcome]) {
  require is_census(board, people, census)
  claim every i in 0..people.size {
    every id: Id { gets(board, people[i], id) == census[i].on.has(id) }
  } by {
    gets_what_is_on(board, people[i], census[i].on)
  }
}

pub proof fn reach_is_exact(board: Board, people: [Person], switch: Switch) {
  require board.switches.has(switch)

  spec census = take_census(board, people)
  claim reach(census, switch.id)
    == people.count(person => qualifies(switch, person, switches_on(board, person)))
  claim reach(census, switch.id) <= promised(census, switch)
}
