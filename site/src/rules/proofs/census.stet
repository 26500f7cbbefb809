// The induction behind `rules_have_one_answer` and `widening_never_takes_a_switch_away`.
part of census

// Two answers that follow the rules of a board's first switches are the same for those switches.
pub proof fn agree_on_earlier(board: Board, count: Size, person: Person, a: Set<Id>, b: Set<Id>) {
  require count <= board.switches.size and follows_rules(board, person, a)
  require every i in 0..count {
    b.has(board.switches[i].id) == qualifies(board.switches[i], person, b)
  }

  claim every i in 0..count { a.has(board.switches[i].id) == b.has(board.switches[i].id) }

  if count > 0 { agree_on_earlier(board, count - 1, person, a, b) }
}
