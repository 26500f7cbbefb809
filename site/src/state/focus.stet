// What the page is looking at.
import ../rules/chain { blocking_chain }
import ../rules/sample { everyone }
import ../rules/switch { Id, Switch }
import ../rules/trail { Step, funnel, route_from, steps_along }
import ./walk
import ./workspace

// The page opens on someone whom the example blocks two links away from Stories.
const first_person = everyone.first_where(
  person => person.number == 23 and person.platform == :ios and person.version == :v9
) else panic("the sample has such a person")

pub table Detail | label: Str {
  trail          | "Trail"
  trial          | "Gains and losses"
}

pub var detail = Detail.trail
var chosen: Id? = none
pub var person = first_person

// The central switch. If the chosen one has gone, the first takes its place.
pub live center: Switch? = workspace.board.switches.first_where(switch => switch.id == @chosen)
  else workspace.board.listed().first()

pub live route: List<Switch> = if @center is some(center) {
  route_from(workspace.board, center.id)
} else {
  []
}

pub live steps = steps_along(@route)
pub live levels = funnel(@steps, workspace.census)

pub live chain: List<Step> = if @center is some(center) {
  blocking_chain(workspace.board, center.id, @person)
} else {
  []
}

pub fn center_on(id: Id) {
  @chosen = id
  walk.finish()
}

pub fn pick(person_id: Int) {
  @person = everyone[person_id]
  Window.scroll_into_view("panel")
}

// Picks someone new if there's anyone else to pick.
pub fn pick_any(person_ids: [Int]) {
  others = person_ids.filter(id => id != @person.id)
  if not others.is_empty() { pick(others[Random.below(others.size)]) }
}

pub fn show_detail(detail: Detail) { @detail = detail }
