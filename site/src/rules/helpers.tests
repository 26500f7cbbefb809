// Pieces of boards, generated boards, and a slow, plain reading of the rules to compare the real
// one with.
import ./board { Board }
import ./boards { Boards }
import ./people { Group, Person, RolloutNumber }
import ./sample { everyone }
import ./switch { Id, Link, Range, State, Switch }

pub const ana = Person {
  id: 0,
  name: "Ana",
  number: 40,
  platform: :ios,
  country: :brazil,
  plan: :free,
  version: :v9,
}

pub fn needs(target: Id) -> Link { Link { target, must_be: :on } }

pub fn excludes(target: Id) -> Link { Link { target, must_be: :off } }

pub fn needing(id: Id, targets: [Id]) -> Switch {
  Switch { id, name: "S{id}", links: targets.map(needs) }
}

pub fn boards_of(released: Board, trial: Board) -> Boards {
  var boards = Boards.releasing(released)
  boards.set_trial(trial)
  boards
}

// The id of one of a generated board's switches.
pub type Slot = Int where 1 <= it <= 6
type Luck = Int where 0 <= it < 8

pub type Tweak =
  | range(Slot, RolloutNumber, RolloutNumber)
  | group(Slot, Group)
  | link(Slot, Slot, State)
  | needs(Slot, Slot)
  | disable(Slot, Luck)
  | protect(Slot)

// Six switches, after those tweaks that don't make a loop.
pub fn board_from(tweaks: [Tweak]) -> Board {
  var board = Board.of(List.filled_by(6, i => needing(i + 1, [])))
  for tweak in tweaks {
    board = board.with_switch(tweaked(board, tweak)) catch _ { continue }
  }

  board
}

fn tweaked(board: Board, tweak: Tweak) -> Switch {
  match tweak {
    :range(id, a, b) => Switch { ..board.get(id), range: Range { low: min(a, b), high: max(a, b) } }
    :group(id, group) => Switch {
      ..board.get(id),
      audience: Group.all.filter(other => other == group or board.get(id).audience.has(other)),
    }
    :link(id, target, must_be) => linked(board.get(id), Link { target, must_be })
    :needs(id, target) => linked(board.get(id), needs(target))
    :disable(id, luck) => Switch { ..board.get(id), is_enabled: luck != 7 }
    :protect(id) => Switch { ..board.get(id), is_protected: true }
  }
}

fn linked(switch: Switch, link: Link) -> Switch {
  links = switch.links.filter(other => other.target != link.target) + [link]
  Switch { ..switch, links: links.sorted_by(each_link => each_link.target) }
}

// Enough people to meet most rules both ways, and few enough to try many boards.
pub const some_people: List<Person> = everyone.filter(person => person.id % 37 == 0)

pub fn plainly_has(board: Board, id: Id, person: Person) -> Bool {
  switch = board.get(id)
  if not switch.is_enabled { return false }
  if person.number < switch.range.low or person.number > switch.range.high { return false }
  for own in [person.platform, person.country, person.plan, person.version] {
    wanted = switch.audience.filter(group => group.attribute == own.attribute)
    if wanted.size > 0 and not wanted.has(own) { return false }
  }

  for link in switch.links {
    state: State = if plainly_has(board, link.target, person) { :on } else { :off }
    if state != link.must_be { return false }
  }

  true
}

pub fn plainly_loses(was: Board, now: Board, id: Id, person: Person) -> Bool {
  plainly_has(was, id, person) and (now.find(id) is none or not plainly_has(now, id, person))
}

// The switches that a central one needs, directly or not, and that switch itself.
pub fn plainly_needs(board: Board, center: Id, id: Id) -> Bool {
  if id == center { return true }
  for link in board.get(center).links {
    if link.must_be == :on and plainly_needs(board, link.target, id) { return true }
  }

  false
}

// One band's plan, with its figures counted person by person.
pub data PlainPlan {
  band: Range,
  board: Board,
  audience: Int,
  affected: Int,
  losses: Int,
  added: Int,
  is_accepted: Bool,
}

pub fn plain_plan(
  released: Board,
  was: Board,
  center: Id,
  people: [Person],
  band: Range,
) -> PlainPlan {
  var switches = copy was.switches, added = 0
  for edit switch in switches {
    if not plainly_needs(was, center, switch.id) { continue }
    (low, high) = (switch.range.low, switch.range.high)
    if band.low < low { added += low - band.low }
    if band.high > high { added += band.high - high }
    switch.range = Range { low: min(low, band.low), high: max(high, band.high) }
  }

  now = Board.of(switches)
  ids = switches.map(switch => switch.id)
  protected = ids.filter(id => released.get(id).is_protected or was.get(id).is_protected)
  PlainPlan {
    band,
    board: now,
    audience: people.count(person => plainly_has(now, center, person)),
    affected: people.count(
      person => ids.any(id => plainly_has(was, id, person) != plainly_has(now, id, person))
    ),
    losses: ids.sum(id => people.count(person => plainly_loses(was, now, id, person))),
    added,
    is_accepted: not people.any(
      person => protected.any(id => plainly_loses(released, now, id, person))
    ),
  }
}
