// Where the diagram draws each part and cable. Lengths are in the units of its SVG.
import ../../share/layout { Layout, Spot, column_count, row_count }

pub const cell_width = 160
pub const cell_height = 112

// A part's card is in the middle of its cell. Cables turn in the gutters between cards.
pub const card_width = 116
pub const card_height = 76

pub data Point { x: Int, y: Int }

// The block of cells that's shown.
pub data Frame { first_column: Int = 0, first_row: Int = 0, columns: Int, rows: Int }

// A frame with fewer cells would blow a small plant up to fill the screen.
const least_columns = 6
const least_rows = 3

pub fn frame_around(drawing: Layout) -> Frame {
  spots = drawing.parts.values().map(part => part.spot)
  (columns, rows) = (spots.map(spot => spot.column), spots.map(spot => spot.row))
  (first_column, first_row) = (columns.min() else 0, rows.min() else 0)
  Frame {
    first_column,
    first_row,
    columns: max(least_columns, (columns.max() else 0) - first_column + 1),
    rows: max(least_rows, (rows.max() else 0) - first_row + 1),
  }
}

// The frame for drawing has a spare row and column, until the grid is full.
pub fn frame_to_draw_in(drawing: Layout) -> Frame {
  spots = drawing.parts.values().map(part => part.spot)
  Frame {
    columns: (spots.map(spot => spot.column + 2).max() else 0).clamp(least_columns, column_count),
    rows: (spots.map(spot => spot.row + 2).max() else 0).clamp(least_rows + 1, row_count),
  }
}

pub fn free_spots(drawing: Layout, frame: Frame) -> List<Spot> {
  spots = List.filled_by(frame.columns * frame.rows, i => Spot {
    column: i % frame.columns,
    row: i / frame.columns,
  })

  spots.filter(spot => not drawing.parts.any((_, part) => part.spot == spot))
}

pub fn center(spot: Spot) -> Point {
  Point {
    x: spot.column * cell_width + cell_width / 2,
    y: spot.row * cell_height + cell_height / 2,
  }
}

// The points that a cable passes through. It stays clear of the other cards, which are at `taken`,
// since it would look joined to one that it ran under. `lane` keeps detours off each other.
pub fn route(one: Spot, other: Spot, taken: [Spot], lane: Int) -> List<Point> {
  (left, right) = if one.column <= other.column { (one, other) } else { (other, one) }
  (start, end) = (center(left), center(right))
  is_in_line = left.row == right.row or left.column == right.column
  if is_in_line and not taken.any(spot => is_between(spot, left, right)) { return [start, end] }

  shift = (lane % 5 - 2) * 5
  exit = Point { x: start.x + card_width / 2, y: start.y }
  if left.column == right.column {
    bend = Point { x: start.x + cell_width / 2 + shift, y: (start.y + end.y) / 2 }
    return [start, exit, bend, Point { x: exit.x, y: end.y }, end]
  }

  entry = Point { x: end.x - card_width / 2, y: end.y }
  if right.column == left.column + 1 { return [start, exit, entry, end] }

  gutter = cell_width - card_width
  y = end.y + shift + if right.row > left.row { -cell_height / 2 } else { cell_height / 2 }
  [start, exit, Point { x: exit.x + gutter, y }, Point { x: entry.x - gutter, y }, entry, end]
}

fn is_between(spot: Spot, left: Spot, right: Spot) -> Bool {
  spot != left
    and spot != right
    and left.column <= spot.column <= right.column
    and min(left.row, right.row) <= spot.row <= max(left.row, right.row)
}

// Joins the points with curves, each of which stays inside the box between its two ends.
pub fn svg_path(points: [Point]) -> Text {
  var path = "M {points[0].x} {points[0].y}"
  for i in 1..points.size {
    (from, to) = (points[i - 1], points[i])
    middle = (from.x + to.x) / 2
    path.add(" C {middle} {from.y} {middle} {to.y} {to.x} {to.y}")
  }

  path
}
