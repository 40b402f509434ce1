// Where the diagram draws each part and cable. Lengths are in the units of its SVG.
import ../../share/layout { Layout, Spot, column_count, row_count }
import ./lanes { Course, Gap, Lane }

const cell_width = 160
const cell_height = 112

// A part's card is in the middle of its cell. Cables turn in the gaps between cards.
pub const card_width = 116.0
pub const card_height = 76.0

// A gap has room for one lane, and widens by this much for each further one.
const lane_width = 16

// How far from the middle of a card's side a cable may meet it.
const port_range = 36.0

// Of a corner, and of a hop over another cable. One of each fits between two lanes.
const radius = 8.0

pub data Point { x: F64, y: F64 }

// The block of cells that's shown, and how many lanes each gap has.
pub data Frame {
  first_column: Int = 0,
  first_row: Int = 0,
  columns: Int,
  rows: Int,
  lane_counts: Map<Gap, Int>,
}

// A frame with fewer cells would blow a small plant up to fill the screen.
const least_columns = 6
const least_rows = 3

pub fn frame_around(drawing: Layout) -> Frame {
  spots = drawing.parts.values().map(part => part.spot)
  (columns, rows) = (spots.map(spot => spot.column), spots.map(spot => spot.row))
  (first_column, first_row) = (columns.min() else 0, rows.min() else 0)
  Frame {
    first_column,
    first_row,
    columns: max(least_columns, (columns.max() else 0) - first_column + 1),
    rows: max(least_rows, (rows.max() else 0) - first_row + 1),
    lane_counts: count_lanes(drawing),
  }
}

// The frame for drawing has a spare row and column, until the grid is full.
pub fn frame_to_draw_in(drawing: Layout) -> Frame {
  spots = drawing.parts.values().map(part => part.spot)
  Frame {
    columns: (spots.map(spot => spot.column + 2).max() else 0).clamp(least_columns, column_count),
    rows: (spots.map(spot => spot.row + 2).max() else 0).clamp(least_rows + 1, row_count),
    lane_counts: count_lanes(drawing),
  }
}

fn count_lanes(drawing: Layout) -> Map<Gap, Int> {
  var counts = Map<Gap, Int>()
  for lane in lanes.courses(drawing).flat_map(course => course.lanes) {
    counts[lane.gap] = max(counts.get(lane.gap) else 0, lane.number + 1)
  }

  counts
}

pub fn free_spots(drawing: Layout, frame: Frame) -> List<Spot> {
  spots = List.filled_by(frame.columns * frame.rows, i => Spot {
    column: i % frame.columns,
    row: i / frame.columns,
  })

  spots.filter(spot => not drawing.parts.any((_, part) => part.spot == spot))
}

// How far across or down a lane is. It needn't be in use.
fn Frame.position(self, gap: Gap, number: Int = 0) -> F64 {
  (unwidened, earlier) = match gap {
    :before_column(column) =>
      (column * cell_width, List.filled_by(column, i => Gap.before_column(i)))
    :above_row(row) => (row * cell_height, List.filled_by(row, i => Gap.above_row(i)))
  }

  F64(unwidened + lane_width * (number + earlier.sum(it => (@lane_counts.get(it) else 1) - 1)))
}

pub fn Frame.center(self, spot: Spot) -> Point {
  Point {
    x: @position(:before_column(spot.column + 1)) - F64(cell_width / 2),
    y: @position(:above_row(spot.row + 1)) - F64(cell_height / 2),
  }
}

// What the SVG shows.
pub data Bounds { x: F64, y: F64, width: F64, height: F64 }

// Cables may run outside the last column and row, but never outside the first.
pub fn Frame.bounds(self) -> Bounds {
  (x, y) = (@position(:before_column(@first_column)), @position(:above_row(@first_row)))
  (right, bottom) = (Gap.before_column(@first_column + @columns), Gap.above_row(@first_row + @rows))
  Bounds {
    x,
    y,
    width: @position(right, @lane_counts.get(right) else 0) - x,
    height: @position(bottom, @lane_counts.get(bottom) else 0) - y,
  }
}

// A cable's ends, which are under its cards, and its corners. Each stretch is level or upright.
pub fn Frame.route(self, course: Course) -> List<Point> {
  var (start, end) = (@center(course.left), @center(course.right))
  if course.lanes.is_empty() { return [start, end] }
  start.y += course.ports.0 * port_range
  end.y += course.ports.1 * port_range

  var points: List<Point> = [start], at = start
  for Lane { gap, number } in course.lanes {
    if gap is :before_column(_) {
      at.x = @position(gap, number)
    } else {
      at.y = @position(gap, number)
    }

    points.push(at)
  }

  points + [Point { x: at.x, y: end.y }, end]
}

// The box around a straight piece of cable, which has either no width or no height.
pub data Stretch { left: F64, right: F64, top: F64, bottom: F64 }

fn Stretch.new(a: Point, b: Point) -> Stretch {
  Stretch { left: min(a.x, b.x), right: max(a.x, b.x), top: min(a.y, b.y), bottom: max(a.y, b.y) }
}

pub fn stretches(points: [Point]) -> List<Stretch> {
  List.filled_by(points.size - 1, i => Stretch(points[i], points[i + 1]))
}

fn crosses(level: Stretch, upright: Stretch) -> Bool {
  level.left < upright.left < level.right and upright.top < level.top < upright.bottom
}

// Joins the points with round corners. Where it crosses one of `others`, the level cable hops and
// the upright one leaves a space beneath it, so that they don't look joined.
pub fn svg_path(points: [Point], others: [Stretch]) -> Text {
  var path = "M {points[0].x} {points[0].y}", start = points[0]
  for i in 1..points.size {
    (from, to, next) = (points[i - 1], points[i], points.get(i + 1))
    (stretch, end) = (Stretch(from, to), if next is none { to } else { toward(to, from) })
    if from.y == to.y {
      path.add(hops(start, end, others.filter(it => crosses(stretch, it)).map(it => it.left)))
    } else {
      path.add(spaces(start, end, others.filter(it => crosses(it, stretch)).map(it => it.top)))
    }

    path.add(" L {end.x} {end.y}")
    start = toward(to, next else break)
    path.add(" Q {to.x} {to.y} {start.x} {start.y}")
  }

  path
}

// Where a corner's curve ends.
fn toward(corner: Point, other: Point) -> Point {
  Point {
    x: corner.x + (other.x - corner.x).clamp(-radius, radius),
    y: corner.y + (other.y - corner.y).clamp(-radius, radius),
  }
}

fn hops(start: Point, end: Point, crossings: [F64]) -> Text {
  (step, sweep) = if end.x < start.x { (-radius, 0) } else { (radius, 1) }
  crossings
    .sorted_by(x => x * step)
    .map(x => " H {x - step} A {radius} {radius} 0 0 {sweep} {x + step} {start.y}")
    .join("")
}

// Each is around the top of a hop, and stops short of the corners.
fn spaces(start: Point, end: Point, crossings: [F64]) -> Text {
  (step, top, bottom) =
    (if end.y < start.y { -radius } else { radius }, min(start.y, end.y), max(start.y, end.y))
  crossings
    .sorted_by(y => y * step)
    .map(y => {
      (before, after) = (y - radius - step, y - radius + step)
      " V {before.clamp(top, bottom)} M {start.x} {after.clamp(top, bottom)}"
    })
    .join("")
}
