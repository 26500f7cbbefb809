// Arranges the switches in columns, each to the right of all that it links to. A link that spans
// columns gets a lane of its own in each, so it never runs behind a box.
import ./board { Board }
import ./switch { Id, Link, Switch }

pub const box_width = 148
pub const box_height = 46
const column_gap = 58
const row_gap = 12
const margin = 6

pub data Point { x: Int, y: Int }

// `corner` is the top left one.
pub data Card { switch: Switch, corner: Point }

// The points go from the target's right edge to the owner's left edge.
pub data Wire { owner: Id, link: Link, points: List<Point> }

pub data Layout { width: Int, height: Int, cards: List<Card>, wires: List<Wire> }

type Cell = card(Id) | lane(owner: Id, target: Id, column: Int)

// A link, and the cells that it passes through from left to right.
data Track { owner: Id, link: Link, cells: List<Cell> }

pub fn lay_out(board: Board) -> Layout {
  column_of = assign_columns(board)
  tracks = board.listed()
    .flat_map(switch => switch.links.map(link => track_of(switch.id, link, column_of)))
  var columns = fill_columns(board, tracks, column_of)
  height = tallest(columns)
  var middles = Map<Cell, Point>()
  for i, cells in columns { place(edit middles, i, cells, height) }
  untangle(edit columns, edit middles, tracks, height)
  Layout {
    width: columns.size * (box_width + column_gap) - column_gap + 2 * margin,
    height: height + 2 * margin,
    cards: board.listed().map(switch => {
      middle = middle_of(middles, :card(switch.id))
      Card { switch, corner: Point { x: middle.x - box_width / 2, y: middle.y - box_height / 2 } }
    }),
    wires: tracks.map(track => wire_along(track, middles)),
  }
}

fn assign_columns(board: Board) -> Map<Id, Int> {
  var column_of = Map<Id, Int>()
  for switch in board.switches {
    column_of[switch.id] = switch.links.map(link => column(column_of, link.target) + 1).max() else 0
  }

  column_of
}

fn column(column_of: Map<Id, Int>, id: Id) -> Int {
  column_of.get(id) else panic("a link's target is placed before its owner")
}

fn track_of(owner: Id, link: Link, column_of: Map<Id, Int>) -> Track {
  var cells: List<Cell> = [:card(link.target)]
  for between in column(column_of, link.target) + 1..column(column_of, owner) {
    cells.push(:lane(owner, link.target, between))
  }

  cells.push(:card(owner))
  Track { owner, link, cells }
}

fn fill_columns(board: Board, tracks: [Track], column_of: Map<Id, Int>) -> List<List<Cell>> {
  var columns = List.filled((column_of.values().max() else 0) + 1, List<Cell>())
  for switch in board.listed() { columns[column(column_of, switch.id)].push(:card(switch.id)) }
  for track in tracks {
    for cell in track.cells {
      if cell is :lane(_, _, between) { columns[between].push(cell) }
    }
  }

  columns
}

// Sorts each column by the average height of its cells' neighbors, which removes most crossings.
fn untangle(
  edit columns: List<List<Cell>>,
  edit middles: Map<Cell, Point>,
  tracks: [Track],
  height: Int,
) {
  var neighbors = Map<Cell, List<Cell>>()
  for track in tracks {
    for i in 1..track.cells.size {
      neighbors.get_or_insert(track.cells[i], []).push(track.cells[i - 1])
      neighbors.get_or_insert(track.cells[i - 1], []).push(track.cells[i])
    }
  }

  for _ in 0..3 {
    for i in 0..columns.size {
      columns[i].sort_by(cell => {
        near = neighbors.get(cell) else return Int.max_value()
        near.sum(other => middle_of(middles, other).y) / near.size
      })

      place(edit middles, i, columns[i], height)
    }
  }
}

fn height_of(cell: Cell) -> Int {
  row_gap + if cell is :card(_) { box_height } else { 0 }
}

fn tallest(columns: [List<Cell>]) -> Int { columns.map(cells => cells.sum(height_of)).max() else 0 }

// Sets the middle of each of one column's cells, with the column centered in the map's height.
fn place(edit middles: Map<Cell, Point>, at: Int, cells: [Cell], height: Int) {
  var top = margin + (height - cells.sum(height_of)) / 2
  for cell in cells {
    middles[cell] = Point {
      x: margin + at * (box_width + column_gap) + box_width / 2,
      y: top + height_of(cell) / 2,
    }

    top += height_of(cell)
  }
}

fn middle_of(middles: Map<Cell, Point>, cell: Cell) -> Point {
  middles.get(cell) else panic("every cell is in a column")
}

fn wire_along(track: Track, middles: Map<Cell, Point>) -> Wire {
  edges = track.cells.flat_map(cell => {
    middle = middle_of(middles, cell)
    [
      Point { ..middle, x: middle.x - box_width / 2 },
      Point { ..middle, x: middle.x + box_width / 2 },
    ]
  })

  Wire { owner: track.owner, link: track.link, points: edges[1..edges.size - 1] }
}
