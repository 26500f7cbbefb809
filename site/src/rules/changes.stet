// Lists the ways in which a trial differs from the release.
import ./board { Board }
import ./impact { switches_of_both }
import ./people { Attribute }
import ./switch { Id, Link, Switch }
import ./words { audience_text, range_text }

pub data Change { name: Text, text: Text }

// All that differs in one switch.
pub data ChangeGroup { key id: Id, name: Text, texts: List<Text> }

pub fn changes_between(released: Board, trial: Board) -> List<Change> {
  changes_by_switch(released, trial)
    .flat_map(group => group.texts.map(text => Change { name: group.name, text }))
}

pub fn changes_by_switch(released: Board, trial: Board) -> List<ChangeGroup> {
  switches_of_both(released, trial).filter_map(switch => {
    texts: List<Text> = match (released.find(switch.id), trial.find(switch.id)) {
      (some(before), some(after)) =>
        setting_changes(before, after) + link_changes(released, before, trial, after)
      (none, _) => ["Added"]
      (_, none) => ["Removed"]
    }

    if texts.is_empty() { return none }
    ChangeGroup { id: switch.id, name: switch.name, texts }
  })
}

fn setting_changes(before: Switch, after: Switch) -> List<Text> {
  var texts = List<Text>()
  if before.name != after.name { texts.push("Renamed from {before.name}") }
  if before.note != after.note { texts.push("Description changed") }
  if before.is_enabled != after.is_enabled {
    texts.push(if after.is_enabled { "Enabled" } else { "Disabled" })
  }

  if before.is_protected != after.is_protected {
    texts.push(if after.is_protected { "Protected" } else { "No longer protected" })
  }

  if before.range != after.range {
    texts.push("Rollout: {range_text(before.range)} → {range_text(after.range)}")
  }

  for attribute in Attribute.all {
    (was, now) = (audience_text(before, attribute), audience_text(after, attribute))
    if was != now { texts.push("{attribute.label}: {was} → {now}") }
  }

  texts
}

fn link_changes(released: Board, before: Switch, trial: Board, after: Switch) -> List<Text> {
  dropped = before.links.filter(link => not after.links.has(link))
  added = after.links.filter(link => not before.links.has(link))
  dropped.map(link => "No longer needs {wanted(released, link)}")
    + added.map(link => "Now needs {wanted(trial, link)}")
}

fn wanted(board: Board, link: Link) -> Text {
  "{board.get(link.target).name} to be {link.must_be.name}"
}
