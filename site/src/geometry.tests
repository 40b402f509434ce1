import ../../share/layout { Part }
import ../../share/paths { Cable }

type Corner = Int where 0 <= it <= 4
type PartIndex = Int where 0 <= it <= 11

// Leaves out what the server refuses: two parts on one spot, and a cable to itself or laid twice.
fn drawing_of(spots: [Spot], ends: [(PartIndex, PartIndex)]) -> Layout {
  var drawing = Layout {}
  for spot in spots {
    if drawing.parts.any((_, part) => part.spot == spot) { continue }
    drawing.parts[drawing.parts.size] = Part { name: "Part", kind: :panel, spot }
  }

  for (one, other) in ends {
    (from, to) = (one % drawing.parts.size, other % drawing.parts.size)
    if from != to and not drawing.cables.any(cable => cable.joins(from, to)) {
      drawing.cables.push(Cable { from, to })
    }
  }

  drawing
}

// The parts are either anywhere, or crowded into one corner of the grid.
data Drawn {
  anywhere: [Spot; 12],
  crowded: [(Corner, Corner); 12],
  is_crowded: Bool,
  ends: [(PartIndex, PartIndex); 30],
}

fn Drawn.drawing(self) -> Layout {
  drawing_of(
    if @is_crowded {
      @crowded.map(((column, row)) => Spot { column, row })
    } else {
      @anywhere.map(it => it)
    },
    @ends,
  )
}

fn routes_in(drawing: Layout) -> List<List<Point>> {
  frame = frame_around(drawing)
  lanes.courses(drawing).map(course => frame.route(course))
}

fn Stretch.is_under(self, card: Point) -> Bool {
  @left < card.x + card_width / 2.0
    and @right > card.x - card_width / 2.0
    and @top < card.y + card_height / 2.0
    and @bottom > card.y - card_height / 2.0
}

test "a cable joins its two parts, runs under no other, and stays in the frame" (drawn: Drawn) {
  drawing = drawn.drawing()
  frame = each(frame_around(drawing), frame_to_draw_in(drawing))
  (courses, bounds) = (lanes.courses(drawing), frame.bounds())
  expect courses.map(course => course.cable) == drawing.cables
  for course in courses {
    points = frame.route(course)
    ends = [points[0], points[points.size - 1]].map(point => Stretch(point, point))
    for id, part in drawing.parts {
      card = frame.center(part.spot)
      if id == course.cable.from or id == course.cable.to {
        expect ends.any(end => end.is_under(card))
      } else {
        expect not stretches(points).any(stretch => stretch.is_under(card))
      }
    }

    expect points.all(point => {
      bounds.x < point.x < bounds.x + bounds.width and bounds.y < point.y < bounds.y + bounds.height
    })
  }
}

test "two cables meet only under a card or at a crossing, where one hops" (drawn: Drawn) {
  drawing = drawn.drawing()
  (routes, frame) = (routes_in(drawing), frame_around(drawing))
  cards = drawing.parts.values().map(part => frame.center(part.spot))
  for i, points in routes {
    var over = 0, under = 0
    for a in stretches(points) {
      expect (a.left == a.right) != (a.top == a.bottom)
      for b in (routes[..i] + routes[i + 1..]).flat_map(other => stretches(other)) {
        shared = Stretch {
          left: max(a.left, b.left),
          right: min(a.right, b.right),
          top: max(a.top, b.top),
          bottom: min(a.bottom, b.bottom),
        }

        if shared.left > shared.right or shared.top > shared.bottom { continue }
        is_point = shared.left == shared.right and shared.top == shared.bottom
        if a.left < b.left < a.right and b.top < a.top < b.bottom {
          over += 1

          // The hop doesn't touch either end of the cable beneath it.
          tip = hop_at(a, b) else panic("there's no hop")
          expect b.top + hop_radius < tip.y < b.bottom - hop_radius
        } else if b.left < a.left < b.right and a.top < b.top < a.bottom {
          under += 1
        } else {
          expect is_point and cards.any(card => shared.is_under(card))
        }
      }
    }

    path = svg_path(points, routes.flat_map(other => stretches(other)))
    expect path.bytes.count(it => it == 'A') == over
      and path.bytes.count(it => it == 'M') == under + 1
  }
}

test "a gap widens to keep six long cables apart" {
  drawing = drawing_of(List.filled_by(12, column => Spot { column, row: 0 }), [
    (0, 6), (1, 7), (2, 8), (3, 9), (4, 10), (5, 11),
  ])
  expect routes_in(drawing).map(points => points[2].y) == [112.0, 134.0, 156.0, 178.0, 200.0, 222.0]
  expect frame_around(drawing).center(Spot { column: 0, row: 1 }).y == 278.0
}
