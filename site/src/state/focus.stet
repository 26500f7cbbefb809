// What the page is looking at.
import ../rules/switch { Id, Switch }
import ../rules/trail { funnel, route_from, steps_along }
import ./walk
import ./workspace

var chosen: Id? = none

// The central switch. If the chosen one has gone, the first takes its place.
pub live center: Switch? = workspace.board.switches.first_where(switch => switch.id == @chosen)
  else workspace.board.listed().first()

pub live route: List<Switch> = if @center is some(center) {
  route_from(workspace.board, center.id)
} else {
  []
}

pub live steps = steps_along(@route)
pub live levels = funnel(@steps, workspace.census)

pub fn center_on(id: Id) {
  @chosen = id
  walk.finish()
}
