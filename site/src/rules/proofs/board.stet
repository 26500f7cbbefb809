// Why a board has no loop, and why taking links away can't make one.
part of board

pub spec fn position(board: Board, id: Id) -> Int {
  board.switches.find_where(switch => switch.id == id) else -1
}

// Each of a board's links leads to an earlier place on it, so a whole chain of them does too.
pub proof fn loop_needs_a_new_link(board: Board, chain: [Switch]) {
  claim if chain.size >= 2
      and (every i in 1..chain.size { chain[i - 1].links_to(chain[i].id) })
      and chain.all(switch => adds_no_link(board, switch)) {
    position(board, chain[chain.size - 1].id) < position(board, chain[0].id)
  }

  if chain.size > 2 { loop_needs_a_new_link(board, chain[..chain.size - 1]) }
}
