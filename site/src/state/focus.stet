// What the page is looking at.
import ../rules/chain { blocking_chain }
import ../rules/obstacles { gain_from_lifting, other_obstacles, sole_obstacles }
import ../rules/sample { everyone }
import ../rules/switch { Id, Rule, Switch }
import ../rules/trail { Step, funnel, route_from, steps_along }
import ./counts
import ./planning
import ./walk
import ./workspace

// The page opens on someone whom the example blocks two links away from Stories.
const first_person = everyone.first_where(
  person => person.number == 23 and person.platform == :ios and person.version == :v9
) else panic("the sample has such a person")

pub table Detail | label: Str {
  trail          | "Trail"
  map            | "Map"
  people         | "Users"
  plan           | "Plan"
  trial          | "Gains and losses"
}

pub table Panel | label: Str {
  person        | "One user"
  editor        | "Edit switch"
}

pub var detail = Detail.trail
pub var panel = Panel.person
var editing: Id? = none
var chosen: Id? = none
pub var person = first_person

// The central switch. If the chosen one has gone, the first takes its place.
pub live center: Switch? = workspace.board.switches.first_where(switch => switch.id == @chosen)
  else workspace.board.listed().first()

// The switch in the editor, if that isn't simply the central one.
pub live edited: Switch? = workspace.board.switches.first_where(switch => switch.id == @editing)

pub live route: List<Switch> = if @center is some(center) {
  route_from(workspace.board, center.id)
} else {
  []
}

pub live steps = steps_along(@route)
pub live levels = funnel(@steps, counts.census)

live sole: List<(Id, Rule)?> = if @center is some(center) {
  sole_obstacles(workspace.board, center.id, everyone)
} else {
  []
}

pub fn would_gain(step: Step) -> Int { gain_from_lifting(step, @sole) }

pub live chain: List<Step> = if @center is some(center) {
  blocking_chain(workspace.board, center.id, @person)
} else {
  []
}

pub live also_in_the_way: List<Step> = if @center is some(center) {
  other_obstacles(workspace.board, center.id, @person)
} else {
  []
}

pub fn center_on(id: Id) {
  @chosen = id
  @editing = none
  walk.finish()
}

pub fn start_over() {
  (@chosen, @editing, @detail) = (none, none, :trail)
  planning.start_over()
  walk.finish()
}

pub fn pick(person_id: Int) {
  @person = everyone[person_id]
  show_panel(:person)
}

// Picks someone new if there's anyone else to pick.
pub fn pick_any(person_ids: [Int]) {
  others = person_ids.filter(id => id != @person.id)
  if not others.is_empty() { pick(others[Random.below(others.size)]) }
}

pub fn show_detail(detail: Detail) { @detail = detail }

// On a phone the panel is below everything else, so it has to be brought into view.
pub fn show_panel(panel: Panel) {
  @panel = panel
  Window.scroll_into_view("panel-top")
}

pub fn start_editing(id: Id) {
  @editing = id
  show_panel(:editor)
}
