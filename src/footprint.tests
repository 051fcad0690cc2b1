// The corners are in tenths of a metre.
fn shape(corners: [(Int, Int)]) -> Footprint {
  Footprint.of_corners(corners.map(((x, y)) => Point { x: x * 100, y: y * 100 }))
}

fn box(x: Int, y: Int, width: Int, depth: Int) -> Rect {
  Rect.at(x * 100, y * 100, width * 100, depth * 100)
}

const round: List<(Int, Int)> = [
  (10, 0),
  (17, 3),
  (20, 10),
  (17, 17),
  (10, 20),
  (3, 17),
  (0, 10),
  (3, 3),
]

test "a round table becomes a square, wherever its list of corners begins" {
  first = each(0..8)
  corners = round[first..] + round[..first]
  table_top = shape(if each(false, true) { corners.reversed() } else { corners })
  expect table_top.region.parts == [box(0, 0, 20, 20)]
  expect table_top.is_squared_off()
}

test "an L keeps its crook, with or without a bevel" {
  parts = [box(0, 0, 10, 50), box(0, 0, 60, 10)]
  plain = shape([(0, 0), (60, 0), (60, 10), (10, 10), (10, 50), (0, 50), (0, 0)])
  expect plain.region.parts == parts and not plain.is_squared_off()
  expect shape([(5, 0), (60, 0), (60, 10), (10, 10), (10, 50), (0, 50), (0, 5)]).region.parts
    == parts
}

test "corners that don't go around a shape are refused" {
  expect shape([]) fails Problem { .. }
  expect shape([(0, 0), (5, 5)]) fails Problem { .. }
  expect shape([(0, 0), (5, 0), (9, 0)]) fails Problem { .. }
  expect shape([(0, 0), (5, 5), (5, 0), (0, 5)]) fails Problem { .. }
}

test "a long slanted side isn't passed off as a box" {
  expect shape([(0, 0), (14, 0), (0, 14)]).region.parts == [box(0, 0, 14, 14)]
  expect shape([(0, 0), (15, 0), (0, 15)]) fails Problem { .. }
}

test "squaring off doesn't seal a shape's own yard" {
  // A ring, whose way in is a slanted slot through its front.
  corners = [
    (0, 0),
    (20, 0),
    (30, 10),
    (10, 10),
    (10, 50),
    (50, 50),
    (50, 10),
    (40, 10),
    (30, 0),
    (60, 0),
    (60, 60),
    (0, 60),
  ]
  expect shape(corners) fails Problem {
    message: "squaring off this shape would close the way into it",
  }
}

test "a squared corner may lengthen a contact, but not make a new one" {
  table_top = shape(round)
  expect not table_top.closes_way_to(Footprint.of_rect(box(20, 0, 10, 40)))
  expect not table_top.closes_way_to(Footprint.of_rect(box(21, 21, 10, 10)))
  expect table_top.closes_way_to(Footprint.of_rect(box(20, 20, 10, 10)))
  expect table_top.closes_way_to(shape(round.map(((x, y)) => (x + 20, y + 5))))
}

type Near = Int where 0 <= it <= 9

test "a shape that's accepted has all its corners covered" (corners: [(Near, Near); 5]) {
  footprint = shape(corners.map(((x, y)) => (Int(x), Int(y)))) catch _ { return }
  for (x, y) in corners {
    expect footprint.region.parts.any(part => part.holds(box(x, y, 0, 0)))
  }
}
