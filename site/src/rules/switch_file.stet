// Switches as a JSON file. It links them by name, so that it can be written and reviewed by hand.
import json { Json }
import unicode
import ./board { Board, unused_id }
import ./changes { changes_between }
import ./edits { most_switches }
import ./names { ByName, has_good_names, name_problem }
import ./people { Group }
import ./switch { Link, Range, State, Switch, full_range }
import ./words { loop_text }

data Entry {
  name: Text,
  note: Text = "",
  enabled: Bool = true,
  // It's written only if it's true, so other downloads still open in earlier versions.
  protected: Bool? = none,
  rollout: Range = full_range,
  audience: List<Group> = [],
  needs: Map<Text, State> = Map(),
}

data Document { switches: List<Entry> }
Document is Json

pub data BadFile { reason: Text }

pub fn write_file(board: Board) -> Text {
  entries = board.listed().map(switch => Entry {
    name: switch.name,
    note: switch.note,
    enabled: switch.is_enabled,
    protected: if switch.is_protected { true } else { none },
    rollout: switch.range,
    audience: switch.audience,
    needs: Map.of(switch.links, link => (board.get(link.target).name, link.must_be)),
  })

  json.pretty(json.encode(Document { switches: entries }))
}

// A switch takes the id of the released one that has its name, so that the two can be compared.
pub fn read_file(text: Str, released: Board) -> Board {
  claim if succeeds {
    result.switches.size <= 200 and has_good_names(result.switches)
  }

  document = json.decode_strict<Document>(text) catch e {
    fail BadFile { reason: "It isn’t a list of switches: {e}" }
  }

  if document.switches.size > most_switches {
    fail BadFile { reason: "It has more than {most_switches} switches." }
  }

  released_by_name = ByName(released.listed())
  var switches = List<Switch>()
  for i, entry in document.switches {
    invariant switches.size == i and has_good_names(switches)

    switches.push(unlinked_switch(entry, switches, released, released_by_name))
  }

  targets = ByName(switches)
  for i, entry in document.switches {
    // Adding the links changes no name.
    invariant switches.size == document.switches.size and has_good_names(switches)

    switches[i].links = links_of(entry, targets)
  }

  Board.of(switches) catch refusal {
    :circular(chain) =
      refusal else panic("names were checked, so ids are distinct and links have targets")
    fail BadFile { reason: "{chain[0].name} depends on itself: {loop_text(chain)}." }
  }
}

// Says why a board's file wouldn't read back as that board. The page can't make such a board, but
// an earlier version could save too many switches, and anything can be saved by hand.
pub fn reopening_problem(board: Board) -> Text? {
  opened = read_file(write_file(board), board) catch problem { return problem.reason }
  "{(try changes_between(board, opened).first()).name} would come back changed."
}

fn unlinked_switch(
  entry: Entry,
  earlier: [Switch],
  released: Board,
  released_by_name: ByName,
) -> Switch {
  if name_problem(entry.name, earlier.map(switch => switch.name)) is some(reason) {
    fail BadFile { reason }
  }

  namesake = released_by_name.find(entry.name)
  Switch {
    id: namesake?.id else unused_id(released.switches + earlier),
    name: unicode.trim(entry.name),
    note: entry.note,
    is_enabled: entry.enabled,
    is_protected: entry.protected == true,
    range: entry.rollout,
    audience: Group.all.filter(group => entry.audience.has(group)),
  }
}

fn links_of(entry: Entry, targets: ByName) -> List<Link> {
  var links = List<Link>()
  for name, must_be in entry.needs {
    target = targets.find(name)
      else fail BadFile { reason: "{entry.name} links to {name}, which isn’t in the file." }
    if links.any(link => link.target == target.id) {
      fail BadFile { reason: "{entry.name} links to {target.name} twice." }
    }

    links.push(Link { target: target.id, must_be })
  }

  links.sorted_by(link => link.target)
}
