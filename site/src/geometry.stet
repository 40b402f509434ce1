// Where the diagram draws each part and cable. Lengths are in the units of its SVG.
import ../../share/layout { Layout, Spot, column_count, row_count }
import ./lanes { Course, Gap, Lane }

const cell_width = 160
const cell_height = 112

// A part's card is in the middle of its cell. Cables turn in the gaps between cards.
pub const card_width = 116.0
pub const card_height = 76.0

// A gap has room for one lane, and widens by this much for each further one.
const lane_width = 22

// How far from the middle of a card's side a cable may meet it.
const port_range = 36.0

// A corner, a hop and the space above it all fit between two lanes.
const corner_radius = 4.0
const hop_radius = 9.0

pub data Point { x: F64, y: F64 }

// The block of cells that's shown, and how many lanes each gap has.
pub data Frame {
  first_column: Int = 0,
  first_row: Int = 0,
  columns: Int,
  rows: Int,
  lane_counts: Map<Gap, Int>,
}

// A frame with fewer cells would blow a small plant up to fill the screen.
const least_columns = 6
const least_rows = 3

pub fn frame_around(drawing: Layout) -> Frame {
  spots = drawing.parts.values().map(part => part.spot)
  (columns, rows) = (spots.map(spot => spot.column), spots.map(spot => spot.row))
  (first_column, first_row) = (columns.min() else 0, rows.min() else 0)
  Frame {
    first_column,
    first_row,
    columns: max(least_columns, (columns.max() else 0) - first_column + 1),
    rows: max(least_rows, (rows.max() else 0) - first_row + 1),
    lane_counts: count_lanes(drawing),
  }
}

// The frame for drawing has a spare row and column, until the grid is full.
pub fn frame_to_draw_in(drawing: Layout) -> Frame {
  spots = drawing.parts.values().map(part => part.spot)
  Frame {
    columns: (spots.map(spot => spot.column + 2).max() else 0).clamp(least_columns, column_count),
    rows: (spots.map(spot => spot.row + 2).max() else 0).clamp(least_rows + 1, row_count),
    lane_counts: count_lanes(drawing),
  }
}

fn count_lanes(drawing: Layout) -> Map<Gap, Int> {
  var counts = Map<Gap, Int>()
  for lane in lanes.courses(drawing).flat_map(course => course.lanes) {
    counts[lane.gap] = max(counts.get(lane.gap) else 0, lane.number + 1)
  }

  counts
}

pub fn free_spots(drawing: Layout, frame: Frame) -> List<Spot> {
  spots = List.filled_by(frame.columns * frame.rows, i => Spot {
    column: i % frame.columns,
    row: i / frame.columns,
  })

  spots.filter(spot => not drawing.parts.any((_, part) => part.spot == spot))
}

// How far across or down a lane is. It needn't be in use.
fn Frame.position(self, gap: Gap, number: Int = 0) -> F64 {
  (unwidened, earlier) = match gap {
    :before_column(column) =>
      (column * cell_width, List.filled_by(column, i => Gap.before_column(i)))
    :above_row(row) => (row * cell_height, List.filled_by(row, i => Gap.above_row(i)))
  }

  F64(unwidened + lane_width * (number + earlier.sum(it => (@lane_counts.get(it) else 1) - 1)))
}

pub fn Frame.center(self, spot: Spot) -> Point {
  Point {
    x: @position(:before_column(spot.column + 1)) - F64(cell_width / 2),
    y: @position(:above_row(spot.row + 1)) - F64(cell_height / 2),
  }
}

// What the SVG shows.
pub data Bounds { x: F64, y: F64, width: F64, height: F64 }

// Cables may run outside the last column and row, but never outside the first.
pub fn Frame.bounds(self) -> Bounds {
  (x, y) = (@position(:before_column(@first_column)), @position(:above_row(@first_row)))
  (right, bottom) = (Gap.before_column(@first_column + @columns), Gap.above_row(@first_row + @rows))
  Bounds {
    x,
    y,
    width: @position(right, @lane_counts.get(right) else 0) - x,
    height: @position(bottom, @lane_counts.get(bottom) else 0) - y,
  }
}

// A cable's ends, which are under its cards, and its corners. Each stretch is level or upright.
pub fn Frame.route(self, course: Course) -> List<Point> {
  var (start, end) = (@center(course.left), @center(course.right))
  if course.lanes.is_empty() { return [start, end] }
  start.y += course.ports.0 * port_range
  end.y += course.ports.1 * port_range

  var points: List<Point> = [start], at = start
  for Lane { gap, number } in course.lanes {
    if gap is :before_column(_) {
      at.x = @position(gap, number)
    } else {
      at.y = @position(gap, number)
    }

    points.push(at)
  }

  points + [Point { x: at.x, y: end.y }, end]
}

// The box around a straight piece of cable, which has either no width or no height.
pub data Stretch { left: F64, right: F64, top: F64, bottom: F64 }

fn Stretch.new(a: Point, b: Point) -> Stretch {
  Stretch { left: min(a.x, b.x), right: max(a.x, b.x), top: min(a.y, b.y), bottom: max(a.y, b.y) }
}

pub fn stretches(points: [Point]) -> List<Stretch> {
  List.filled_by(points.size - 1, i => Stretch(points[i], points[i + 1]))
}

// The tip of the hop, if these two cross. It points up, unless it would touch a corner there.
fn hop_at(level: Stretch, upright: Stretch) -> Point? {
  (x, y) = (upright.left, level.top)
  if not (level.left < x < level.right and upright.top < y < upright.bottom) { return none }
  Point { x, y: if y - upright.top < F64(lane_width) { y + hop_radius } else { y - hop_radius } }
}

// Joins the points with round corners. Where it crosses one of `others`, the level cable hops and
// the upright one leaves a space beneath it, so that they don't look joined.
pub fn svg_path(points: [Point], others: [Stretch]) -> Text {
  var path = "M {points[0].x} {points[0].y}", start = points[0]
  for i in 1..points.size {
    (from, to, next) = (points[i - 1], points[i], points.get(i + 1))
    (stretch, end) = (Stretch(from, to), if next is none { to } else { toward(to, from) })
    if from.y == to.y {
      path.add(hops(start, end, others.filter_map(it => hop_at(stretch, it))))
    } else {
      path.add(spaces(start, end, others.filter_map(it => hop_at(it, stretch))))
    }

    path.add(" L {end.x} {end.y}")
    start = toward(to, next else break)
    path.add(" Q {to.x} {to.y} {start.x} {start.y}")
  }

  path
}

// Where a corner's curve ends.
fn toward(corner: Point, other: Point) -> Point {
  Point {
    x: corner.x + (other.x - corner.x).clamp(-corner_radius, corner_radius),
    y: corner.y + (other.y - corner.y).clamp(-corner_radius, corner_radius),
  }
}

fn hops(start: Point, end: Point, tips: [Point]) -> Text {
  step = if end.x < start.x { -hop_radius } else { hop_radius }
  arcs = tips.sorted_by(tip => tip.x * step).map(tip => {
    sweep = if (tip.y < start.y) == (step > 0.0) { 1 } else { 0 }
    " H {tip.x - step} A {hop_radius} {hop_radius} 0 0 {sweep} {tip.x + step} {start.y}"
  })

  arcs.join("")
}

// Each is around the tip of a hop, and stops short of the corners.
fn spaces(start: Point, end: Point, tips: [Point]) -> Text {
  step = if end.y < start.y { -hop_radius } else { hop_radius }
  (top, bottom) = (min(start.y, end.y), max(start.y, end.y))
  breaks = tips.sorted_by(tip => tip.y * step).map(tip => {
    " V {(tip.y - step).clamp(top, bottom)} M {start.x} {(tip.y + step).clamp(top, bottom)}"
  })

  breaks.join("")
}
