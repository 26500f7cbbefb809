import ./example { example }
import ./helpers { Tweak, board_from, plain_plan, some_people }
import ./sample { everyone }
import ./switch { Switch }

fn check_bands(released: Board, board: Board, center: Id, people: [Person], bands: [Range]) {
  survey = Survey(released, board, center, people)
  for band in bands {
    plain = plain_plan(released, board, center, people, band)
    expected = Prospect {
      band,
      audience: plain.audience,
      affected: plain.affected,
      losses: plain.losses,
      added: plain.added,
    }

    expect survey.prospects.filter(prospect => prospect.band == band)
      == if plain.is_accepted { [expected] } else { List<Prospect>() }
  }
}

test "the example's figures are right for bands that end at and beside each of its ranges" {
  set_time_limit(120s)
  ends = [1, 2, 35, 36, 50, 51, 90, 91, 99, 100]
  bands = every_band().filter(band => ends.has(band.low) and ends.has(band.high))
  expect every_band().size == 5050 and bands.size == 55
  guarded = example.with_switch(Switch { ..example.get(11), is_protected: true })
  check_bands(each(example, guarded), example, 1, everyone, bands)
}

test "on any board, a band's figures are those of its plan, unless Apply would refuse that" (
  first: [Tweak],
  more: [Tweak],
  bands: [Range],
) {
  board = board_from(first + more)
  center =
    board.switches.max_by(switch => route_from(board, switch.id).size) else panic("it has six")
  check_bands(board_from(first), board, center.id, some_people, bands)
}
