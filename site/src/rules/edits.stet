// The changes that can be made to a switch. Groups and links are kept in one fixed order, so that a
// change that's taken back leaves the switch equal to what it was.
import ./board {
  Board, Refusal, adds_no_link, has_id, is_loop, loop_needs_a_new_link, switches_with,
}
import ./census { agree_on_earlier, switches_on }
import ./meaning { covers, is_in_range, meets_rule }
import ./people { Attribute, Group, Person }
import ./switch { Id, Link, Range, Rule, Switch, full_range }

// The page recounts everything at each edit, and would crawl with many more than this. Files and
// New switch share the limit, so that whatever is downloaded can be opened again.
pub const most_switches = 200

pub type Edit =
  | describe(name: Text, note: Text)
  | enable(Bool)
  | protect(Bool)
  | roll_out(Range)
  | toggle(Group)
  | allow_any(Attribute)
  | link(Link)  // This replaces any other link to the same target.
  | unlink(Link)

// Each edit does what it says, and leaves the rest of the switch alone.
pub spec fn is_edit_of(was: Switch, change: Edit, now: Switch) -> Bool {
  match change {
    :describe(name, note) => now == Switch { ..was, name, note }
    :enable(is_enabled) => now == Switch { ..was, is_enabled }
    :protect(is_protected) => now == Switch { ..was, is_protected }
    :roll_out(range) => now == Switch { ..was, range }
    :toggle(toggled) => now == Switch { ..was, audience: now.audience }
      and now.audience.has(toggled) != was.audience.has(toggled)
      and every group: Group {
        group == toggled or now.audience.has(group) == was.audience.has(group)
      }
    :allow_any(attribute) => now == Switch { ..was, audience: now.audience }
      and every group: Group {
        now.audience.has(group) == (was.audience.has(group) and group.attribute != attribute)
      }
    :link(added) => now == Switch { ..was, links: now.links } and every link: Link {
      now.links.has(link)
        == if link.target == added.target { link == added } else { was.links.has(link) }
    }
    :unlink(dropped) => now == Switch { ..was, links: now.links } and every link: Link {
      now.links.has(link) == (was.links.has(link) and link != dropped)
    }
  }
}

pub fn edited(switch: Switch, change: Edit) -> Switch {
  claim never panics
  claim is_edit_of(switch, change, result)

  match change {
    :describe(name, note) => Switch { ..switch, name, note }
    :enable(is_enabled) => Switch { ..switch, is_enabled }
    :protect(is_protected) => Switch { ..switch, is_protected }
    :roll_out(range) => Switch { ..switch, range }
    :toggle(toggled) => Switch {
      ..switch,
      audience: Group.all.filter(group => switch.audience.has(group) != (group == toggled)),
    }
    :allow_any(attribute) => Switch {
      ..switch,
      audience: switch.audience.filter(group => group.attribute != attribute),
    }
    :link(added) => Switch {
      ..switch,
      links: (links_except(switch, added.target) + [added]).sorted_by(link => link.target),
    }
    :unlink(dropped) => Switch { ..switch, links: switch.links.filter(link => link != dropped) }
  }
}

fn links_except(switch: Switch, target: Id) -> List<Link> {
  switch.links.filter(link => link.target != target)
}

// The edit after which a rule stops nobody.
pub table lifting(rule: Rule) -> Edit {
  :enabled             => :enable(true)
  :rollout             => :roll_out(full_range)
  :audience(attribute) => :allow_any(attribute)
  :link(link)          => :unlink(link)
}

// One switch has had the edit, and the others are as they were.
pub spec fn is_board_after(was: Board, id: Id, change: Edit, now: Board) -> Bool {
  now.switches.size == was.switches.size
    and (every switch in was.switches {
      if switch.id == id {
        any changed in now.switches { is_edit_of(switch, change, changed) }
      } else {
        now.switches.has(switch)
      }
    })
    and every switch in now.switches { switch.id == id or was.switches.has(switch) }
}

// Fails if the link would close a loop.
pub fn with_link(board: Board, id: Id, link: Link) -> Board {
  require has_id(board.switches, id)
  claim terminates
  claim never panics
  claim if succeeds { is_board_after(board, id, :link(link), result) }
  claim if fails Refusal.circular(chain) {
    is_loop(chain, switches_with(board, edited(board.get(id), :link(link))))
  }

  claim if fails Refusal.missing(_) { not has_id(board.switches, link.target) }
  claim never fails Refusal.repeated(_)

  board.with_switch(edited(board.get(id), :link(link)))
}

// Any other edit is always accepted.
pub fn with_edit(board: Board, id: Id, change: Edit) -> Board {
  require has_id(board.switches, id)
  proved require change is not :link(_)
  claim terminates
  claim never panics
  claim is_board_after(board, id, change, result)

  board.with_switch(edited(board.get(id), change)) catch _ {
    panic("only a new link can make a loop")
  }
}

// It's none if the board is full.
pub fn with_new_switch(board: Board, id: Id, name: Str, note: Str) -> Board? {
  proved require not has_id(board.switches, id)
  claim terminates
  claim never panics
  claim (result is none) == (board.switches.size >= 200)
  claim if result is some(now) {
    is_permutation(now.switches, [Switch { id, name, note }] + board.switches)
  }

  if board.switches.size >= most_switches { return none }
  board.with_switch(Switch { id, name, note }) catch _ { panic("a new switch has no links") }
}

// Removes a switch, along with the links to it.
pub fn without_switch(board: Board, id: Id) -> Board {
  claim terminates
  claim never panics
  claim result.switches.size <= board.switches.size
  claim every now in result.switches {
    now.id != id and any was in board.switches {
      now == Switch { ..was, links: was.links.filter(link => link.target != id) }
    }
  }

  claim every was in board.switches { was.id == id or has_id(result.switches, was.id) }

  rest = board.switches
    .filter(switch => switch.id != id)
    .map(switch => Switch { ..switch, links: links_except(switch, id) })
  prove rest.all_distinct(switch => switch.id)
  prove every switch in rest { adds_no_link(board, switch) }
  prove every switch in rest {
    every link in switch.links { has_id(rest, link.target) }
  }

  Board.of(rest) catch refusal {
    proof if refusal is :circular(chain) { loop_needs_a_new_link(board, chain) }
    panic("removing links can't make a loop")
  }
}

// This is the edit that the slider, the range's fields and the flask all make. Whatever links there
// are, it drops nobody from a range that it widens, and nobody loses that switch.
pub proof fn widening_never_takes_a_switch_away(
  board: Board,
  at: Size,
  wider: Range,
  person: Person,
) {
  require at < board.switches.size and covers(wider, board.switches[at].range)

  spec id = board.switches[at].id
  claim if with_edit(board, id, :roll_out(wider)) returns widened {
    (if is_in_range(person, board.get(id).range) { is_in_range(person, widened.get(id).range) })
      and if switches_on(board, person).has(id) { switches_on(widened, person).has(id) }
  }

  if with_edit(board, id, :roll_out(wider)) returns widened {
    // The switches before this one are untouched, and they're all that it can link to.
    prove every i in 0..at { widened.switches.has(board.switches[i]) }
    agree_on_earlier(board, at, person, switches_on(board, person), switches_on(widened, person))
  }
}

pub proof fn a_lifted_rule_stops_nobody(switch: Switch, rule: Rule, person: Person, on: Set<Id>) {
  spec lifted = edited(switch, lifting(rule))
  claim lifting(rule) is not :link(_)
  claim if rule is :link(link) {
    not lifted.links.has(link)
  } else {
    meets_rule(lifted, rule, person, on)
  }
}
