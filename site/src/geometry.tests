fn crosses_card(from: Point, to: Point, card: Point) -> Bool {
  min(from.x, to.x) < card.x + card_width / 2
    and max(from.x, to.x) > card.x - card_width / 2
    and min(from.y, to.y) < card.y + card_height / 2
    and max(from.y, to.y) > card.y - card_height / 2
}

test "a cable joins its two parts, and runs under no other" (
  a: Spot,
  b: Spot,
  taken: List<Spot>,
  lane: u8,
) {
  points = route(a, b, taken, lane)
  ends = [points[0], points[points.size - 1]]
  expect ends.has(center(a)) and ends.has(center(b))
  for spot in taken.filter(it => it != a and it != b) {
    for i in 1..points.size {
      expect not crosses_card(points[i - 1], points[i], center(spot))
    }
  }
}
