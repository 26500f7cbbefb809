import ./example { example }
import ./helpers { Tweak, board_from }

fn corner_of(layout: Layout, id: Id) -> Point {
  layout.cards.first_where(card => card.switch.id == id)?.corner
    else panic("each switch has a card")
}

fn check_layout(board: Board) {
  layout = lay_out(board)
  expect layout.cards.size == board.switches.size
  expect layout.wires.size == board.switches.sum(switch => switch.links.size)
  for card in layout.cards {
    Point { x, y } = card.corner
    expect 0 <= x <= layout.width - box_width and 0 <= y <= layout.height - box_height
    expect layout.cards.count(
      other => (other.corner.x - x).abs() < box_width and (other.corner.y - y).abs() < box_height
    ) == 1
    for wire in layout.wires {
      expect not wire.points[1..wire.points.size - 1].any(
        point => x <= point.x <= x + box_width and y <= point.y <= y + box_height
      )
    }
  }

  for wire in layout.wires {
    (target, owner) = (corner_of(layout, wire.link.target), corner_of(layout, wire.owner))
    expect target.x < owner.x
    expect wire.points.first() == Point { x: target.x + box_width, y: target.y + box_height / 2 }
    expect wire.points.last() == Point { x: owner.x, y: owner.y + box_height / 2 }
  }
}

test "boxes don't overlap, and each wire joins its own two and passes the rest" (tweaks: [Tweak]) {
  check_layout(board_from(tweaks))
}

test "the example and an empty board are laid out too" {
  check_layout(example)
  check_layout(Board.empty())
}

// Each of these excludes all before it, as the arms of one experiment might.
fn rivals(count: Int) -> Board {
  Board.of(List.filled_by(count, id => Switch {
    id,
    name: "S{id}",
    links: List.filled_by(id, target => Link { target, must_be: :off }),
  }))
}

test "200 switches that exclude each other are laid out in good time" {
  expect lay_out(rivals(200)).wires.size == 19_900
}

// The time goes on lanes, so this has as many columns as there can be, and links of every length.
test "so are other boards at the limit, whichever way their long links run" {
  shape = each("to the first ones", "from the last ones", "evenly")
  board = Board.of(List.filled_by(200, id => Switch {
    id,
    name: "S{id}",
    links: List
      .filled_by(id, target => Link { target, must_be: :on })
      .filter(
        link => link.target == id - 1 or match shape {
          "to the first ones" => link.target < 60
          "from the last ones" => id >= 140
          else => (id + link.target) % 2 == 0
        }
      ),
  }))

  layout = lay_out(board)
  expect layout.cards.size == 200 and layout.wires.size == board.switches.sum(it => it.links.size)
}
