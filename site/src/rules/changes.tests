import ./edits { Edit, edited, without_switch }
import ./example { example }
import ./helpers { Tweak, board_from, excludes }

fn lines(trial: Board) -> List<Text> {
  changes_between(example, trial).map(change => "{change.name} / {change.text}")
}

test "each kind of edit is described" {
  var camera = copy example.get(2)
  for change in [
    Edit.describe("Lens", ""),
    :enable(false),
    :protect(true),
    :toggle(:ios),
    :allow_any(:version),
    :link(excludes(3)),
  ] {
    camera = edited(camera, change)
  }

  expect lines(example.with_switch(camera)) == [
    "Lens / Renamed from New camera",
    "Lens / Description changed",
    "Lens / Disabled",
    "Lens / Protected",
    "Lens / Platform: any → iOS",
    "Lens / App version: v8 or v9 → any",
    "Lens / No longer needs Media pipeline to be on",
    "Lens / Now needs Media pipeline to be off",
  ]
}

test "added and removed switches are listed, with the links that went with them" {
  expect lines(without_switch(example, 6).with_switch(Switch { id: 13, name: "Polls" }))
    == ["Ranked feed / No longer needs Holdout to be off", "Holdout / Removed", "Polls / Added"]
}

test "boards differ just when there's a change to list" (first: [Tweak], more: [Tweak]) {
  (released, trial) = (board_from(first), board_from(first + more))
  expect changes_between(released, trial).is_empty() == (released.listed() == trial.listed())
}

test "each switch that differs has one group, and no other has any" (
  first: [Tweak],
  second: [Tweak],
) {
  (released, trial) = (without_switch(board_from(first), 2), without_switch(board_from(second), 5))
  expect changes_by_switch(released, trial).map(group => group.id)
    == [1, 2, 3, 4, 5, 6].filter(id => released.find(id) != trial.find(id))
}
