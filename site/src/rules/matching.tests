import ./helpers { Tweak, board_from }
import ./switch_file { read_file, write_file }

test "switches that are all entered again, in another order, differ in nothing" (tweaks: [Tweak]) {
  released = board_from(tweaks)
  new_ids = Board.of(List.filled_by(6, i => Switch { id: 20 - i, name: "S{i + 1}" }))
  trial = read_file(write_file(released), new_ids)
  expect matched_release(released, trial).listed() == trial.listed()
}
