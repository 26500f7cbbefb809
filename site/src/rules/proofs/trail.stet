// The two inductions behind `trail_ends_at_the_real_audience`.
part of trail

// By induction along the route, on which each switch is needed by an earlier one.
pub proof fn all_needed_are_on(
  board: Board,
  center: Id,
  route: [Switch],
  outcome: Outcome,
  count: Size,
) {
  require has_only_needed(board, center, route) and follows_rules(board, outcome.person, outcome.on)
  require outcome.on.has(center) and count <= route.size
  claim every i in 0..count { outcome.on.has(route[i].id) }

  if count > 0 { all_needed_are_on(board, center, route, outcome, count - 1) }
}

// By induction along the board, on which each switch comes after its prerequisites.
proof fn all_passed_are_on(
  board: Board,
  center: Id,
  route: [Switch],
  outcome: Outcome,
  count: Size,
) {
  require is_route(board, center, route) and follows_rules(board, outcome.person, outcome.on)
  require count <= board.switches.size
  require every switch in route {
    outcome.on.has(switch.id) == switch.prerequisites().all(link => outcome.on.has(link.target))
  }

  claim every i in 0..count {
    if has_id(route, board.switches[i].id) { outcome.on.has(board.switches[i].id) }
  }

  if count > 0 { all_passed_are_on(board, center, route, outcome, count - 1) }
}
