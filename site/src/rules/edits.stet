// The changes that can be made to a switch. Groups and links are kept in one fixed order, so that a
// change that's taken back leaves the switch equal to what it was.
import ./board { Board }
import ./people { Attribute, Group }
import ./switch { Id, Link, Range, Rule, Switch, full_range }

pub type Edit =
  | describe(name: Text, note: Text)
  | enable(Bool)
  | roll_out(Range)
  | toggle(Group)
  | allow_any(Attribute)
  | link(Link)  // This replaces any other link to the same target.
  | unlink(Id)

pub fn edited(switch: Switch, change: Edit) -> Switch {
  claim result.id == switch.id

  match change {
    :describe(name, note) => Switch { ..switch, name, note }
    :enable(is_enabled) => Switch { ..switch, is_enabled }
    :roll_out(range) => Switch { ..switch, range }
    :toggle(toggled) => Switch {
      ..switch,
      audience: Group.all.filter(group => switch.audience.has(group) != (group == toggled)),
    }
    :allow_any(attribute) => Switch {
      ..switch,
      audience: switch.audience.filter(group => group.attribute != attribute),
    }
    :link(added) => Switch {
      ..switch,
      links: (links_except(switch, added.target) + [added]).sorted_by(link => link.target),
    }
    :unlink(target) => Switch { ..switch, links: links_except(switch, target) }
  }
}

fn links_except(switch: Switch, target: Id) -> List<Link> {
  switch.links.filter(link => link.target != target)
}

// The edit after which a rule stops nobody.
pub table lifting(rule: Rule) -> Edit {
  :enabled             => :enable(true)
  :rollout             => :roll_out(full_range)
  :audience(attribute) => :allow_any(attribute)
  :link(link)          => :unlink(link.target)
}

// Removes a switch, along with the links to it.
pub fn without_switch(board: Board, id: Id) -> Board {
  rest = board.switches.filter(switch => switch.id != id).map(switch => edited(switch, :unlink(id)))
  Board.of(rest) catch _ { panic("removing links can't make a loop") }
}
