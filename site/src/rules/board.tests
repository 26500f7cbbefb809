import ./helpers { excludes, needing, needs }
import ./switch

fn ids(switches: [Switch]) -> List<Id> { switches.map(switch => switch.id) }

fn loop_in(switches: [Switch]) -> List<Id> {
  _ = Board.of(switches) catch refusal {
    if refusal is :circular(chain) { return ids(chain) }
  }

  []
}

test "switches are put after those that they link to" {
  board = Board.of([needing(1, [2, 3]), needing(2, [4]), needing(3, [4]), needing(4, [])])
  expect ids(board.switches) == [4, 2, 3, 1]
  expect ids(board.listed()) == [1, 2, 3, 4]
}

test "a loop is refused and named, without the switches that only lead into it" {
  expect loop_in([needing(1, [1])]) == [1, 1]
  expect loop_in([
    needing(1, [2]),
    needing(2, [5, 3]),
    needing(3, [4]),
    needing(4, [2]),
    needing(5, []),
  ]) == [2, 3, 4, 2]
}

test "an exclusion closes a loop too" {
  excluding = Switch { id: 2, name: "B", links: [excludes(1)] }
  expect loop_in([needing(1, [2]), excluding]) == [1, 2, 1]
}

test "a link to nothing and a repeated id are refused" {
  expect Board.of([needing(1, [2]), needing(2, [9])]) fails Refusal.missing(9)
  expect Board.of([needing(1, []), needing(1, [])]) fails Refusal.repeated(1)
}

test "a saved board with a loop can't be read" {
  saved = json.encode(Board.of([needing(1, []), needing(2, [1])]))
  expect json.try_decode<Board>(saved) is not none
  expect json.try_decode<Board>(saved.replace(`"target":1`, `"target":2`)) is none
}

type SmallId = Int where 0 <= it < 6

test "a link is refused just when its target already leads back" (links: [(SmallId, SmallId)]) {
  var board = Board.of(List.filled_by(6, id => needing(id, [])))
  var leads_to = List.filled_by(6, from => List.filled_by(6, to => from == to))
  for (from, to) in links {
    var switch = copy board.get(from)
    switch.links.push(needs(to))
    if leads_to[to][from] {
      expect board.with_switch(switch) fails Refusal.circular(_)
      continue
    }

    board = board.with_switch(switch)
    for a in 0..6 {
      for b in 0..6 {
        if leads_to[a][from] and leads_to[to][b] { leads_to[a][b] = true }
      }
    }
  }
}
