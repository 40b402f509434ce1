// Gives each cable a course along the gaps between parts, with a lane of its own in each. Gap n is
// the one before column n, or above row n.
import ../../share/layout { Layout, Spot }
import ../../share/paths { Cable }

pub type Gap = before_column(Int) | above_row(Int)

// Lanes are numbered from the left, or from the top.
pub data Lane { gap: Gap, number: Int }

pub data Course {
  cable: Cable,
  left: Spot,
  right: Spot,
  lanes: List<Lane>,  // from left to right. A straight cable has none.

  // Where it meets the side of each card, from -1 at the top to 1 at the bottom.
  ports: (F64, F64) = (0.0, 0.0),
}

pub fn courses(drawing: Layout) -> List<Course> {
  taken = drawing.parts.values().map(part => part.spot)
  var all = List<Course>(), legs = List<(Int, Run<Gap>)>()
  for cable in drawing.cables {
    one = drawing.parts.get(cable.from)?.spot else continue
    other = drawing.parts.get(cable.to)?.spot else continue
    (left, right) = if one.column <= other.column { (one, other) } else { (other, one) }
    for run in runs_between(left, right, taken) { legs.push((all.size, run)) }
    all.push(Course { cable, left, right, lanes: [] })
  }

  numbers = share_out(legs.map(leg => leg.1))
  for i, (at, run) in legs {
    all[at].lanes.push(Lane { gap: run.place, number: numbers[i].0 })
  }

  spread_ports(edit all)
  all
}

// A stretch of cable that needs a lane in some place. Those that come first in `order` get the
// lower numbers.
data Run<Place> { place: Place, from: Int, to: Int, order: (Int, Int, Int) }

// Gives each run the first lane where it touches no other, and says how many lanes its place needs.
fn share_out<Place: Key + Copy>(runs: [Run<Place>]) -> List<(Int, Int)> {
  var used = Map<Place, List<List<(Int, Int)>>>(), numbers = List.filled(runs.size, 0)
  for i in List.filled_by(runs.size, n => n).sorted_by(n => runs[n].order) {
    (low, high) = (min(runs[i].from, runs[i].to), max(runs[i].from, runs[i].to))
    edit lanes = used.get_or_insert(runs[i].place, [])
    number =
      lanes.find_where(lane => lane.all(((from, to)) => to < low or high < from)) else lanes.size
    if number == lanes.size { lanes.push([]) }
    lanes[number].push((low, high))
    numbers[i] = number
  }

  List.filled_by(runs.size, i => (numbers[i], used[runs[i].place].size))
}

// A cable stays clear of the other cards, which are at `taken`, since it would look joined to one
// that it ran under. A run's ends are in half cells, where a gap is even and a card is odd.
fn runs_between(left: Spot, right: Spot, taken: [Spot]) -> List<Run<Gap>> {
  is_in_line = left.row == right.row or left.column == right.column
  if is_in_line and not taken.any(spot => is_between(spot, left, right)) { return [] }

  (start, end) = (2 * left.row + 1, 2 * right.row + 1)
  (first, last) = (left.column + 1, right.column)
  if left.column == right.column { return [bypass(:before_column(first), start, end)] }
  if first == last { return [jog(:before_column(first), start, end)] }

  row = if right.row > left.row { right.row } else { right.row + 1 }
  along = if right.row > left.row {
    jog(:above_row(row), 2 * first, 2 * last)
  } else if right.row < left.row {
    jog(:above_row(row), 2 * last, 2 * first)
  } else {
    bypass(:above_row(row), 2 * first, 2 * last)
  }

  [jog(:before_column(first), start, 2 * row), along, jog(:before_column(last), 2 * row, end)]
}

fn is_between(spot: Spot, left: Spot, right: Spot) -> Bool {
  spot != left
    and spot != right
    and left.column <= spot.column <= right.column
    and min(left.row, right.row) <= spot.row <= max(left.row, right.row)
}

// This leaves a gap on the side where it came in. A short one then fits inside a long one.
fn bypass(place: Gap, from: Int, to: Int) -> Run<Gap> {
  Run { place, from, to, order: (0, (to - from).abs(), 0) }
}

// This comes in beside lane 0 at `from`, and leaves on the far side at `to`. The order lets those
// that go the same way lie side by side without crossing.
fn jog(place: Gap, from: Int, to: Int) -> Run<Gap> {
  Run { place, from, to, order: if to > from { (1, -from, -to) } else { (2, from, to) } }
}

// The upper or lower half of a row, where it crosses a gap.
data Mouth { gap: Gap, row: Int, is_lower: Bool }

// The stub from a card to its lane needs a level of its own too. Straight cables have the middle.
fn spread_ports(edit all: List<Course>) {
  far_side = all.flat_map(course => course.lanes.map(lane => lane.number + 1)).max() else 0
  bent = List.filled_by(all.size, i => i).filter(i => not all[i].lanes.is_empty())
  stubs = bent.flat_map(i => {
    Course { left, right, lanes, .. } = all[i]
    [
      stub(lanes[0], left.row, right.row >= left.row, -1),
      stub(
        lanes[lanes.size - 1],
        right.row,
        right.row <= left.row,
        if left.column == right.column { -1 } else { far_side },
      ),
    ]
  })

  levels = share_out(stubs)
  ports = List.filled_by(stubs.size, i => {
    (number, count) = levels[i]
    F64(if stubs[i].place.is_lower { number + 1 } else { -number - 1 }) / F64(count + 1)
  })

  for i, at in bent { all[at].ports = (ports[2 * i], ports[2 * i + 1]) }
}

// `card` is where the card is, counted in lanes. The longest stub goes nearest the middle, so that
// the others turn away before they meet its lane.
fn stub(lane: Lane, row: Int, is_lower: Bool, card: Int) -> Run<Mouth> {
  place = Mouth { gap: lane.gap, row, is_lower }
  Run { place, from: card, to: lane.number, order: (-(lane.number - card).abs(), 0, 0) }
}
