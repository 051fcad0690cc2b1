import random
import ./samples { star }

// The corners are in tenths of a metre.
fn shape(corners: [(Int, Int)]) -> Footprint {
  Footprint.of_corners(corners.map(((x, y)) => Point { x: x * 100, y: y * 100 }))
}

fn box(x: Int, y: Int, width: Int, depth: Int) -> Rect {
  Rect.at(x * 100, y * 100, width * 100, depth * 100)
}

const round: List<(Int, Int)> = [
  (10, 0),
  (17, 3),
  (20, 10),
  (17, 17),
  (10, 20),
  (3, 17),
  (0, 10),
  (3, 3),
]

test "a round table becomes a square, wherever its list of corners begins" {
  first = each(0..8)
  corners = round[first..] + round[..first]
  table_top = shape(if each(false, true) { corners.reversed() } else { corners })
  expect table_top.region.parts == [box(0, 0, 20, 20)]
  expect table_top.is_squared_off()
}

test "an L keeps its crook, with or without a bevel" {
  parts = [box(0, 0, 10, 50), box(0, 0, 60, 10)]
  plain = shape([(0, 0), (60, 0), (60, 10), (10, 10), (10, 50), (0, 50), (0, 0)])
  expect plain.region.parts == parts and not plain.is_squared_off()
  expect shape([(5, 0), (60, 0), (60, 10), (10, 10), (10, 50), (0, 50), (0, 5)]).region.parts
    == parts
}

test "corners that don't go around a shape are refused" {
  expect shape([]) fails Problem { .. }
  expect shape([(0, 0), (5, 5)]) fails Problem { .. }
  expect shape([(0, 0), (5, 0), (9, 0)]) fails Problem { .. }
  expect shape([(0, 0), (5, 5), (5, 0), (0, 5)]) fails Problem { .. }
}

test "a long slanted side isn't passed off as a box" {
  expect shape([(0, 0), (14, 0), (0, 14)]).region.parts == [box(0, 0, 14, 14)]
  expect shape([(0, 0), (15, 0), (0, 15)]) fails Problem { .. }
}

test "squaring off doesn't seal a shape's own yard" {
  // A ring, whose way in is a slanted slot through its front.
  corners = [
    (0, 0),
    (20, 0),
    (30, 10),
    (10, 10),
    (10, 50),
    (50, 50),
    (50, 10),
    (40, 10),
    (30, 0),
    (60, 0),
    (60, 60),
    (0, 60),
  ]
  expect shape(corners) fails Problem {
    message: "squaring off this shape would close the way into it",
  }
}

test "a squared corner may lengthen a contact, but not make a new one" {
  table_top = shape(round)
  expect not table_top.closes_way_to(Footprint.of_rect(box(20, 0, 10, 40)))
  expect not table_top.closes_way_to(Footprint.of_rect(box(21, 21, 10, 10)))
  expect table_top.closes_way_to(Footprint.of_rect(box(20, 20, 10, 10)))
  expect table_top.closes_way_to(shape(round.map(((x, y)) => (x + 20, y + 5))))
}

type Near = Int where 0 <= it <= 9

test "a shape that's accepted has all its corners covered" (corners: [(Near, Near); 5]) {
  footprint = shape(corners.map(((x, y)) => (Int(x), Int(y)))) catch _ { return }
  for (x, y) in corners {
    expect footprint.region.parts.any(part => part.holds(box(x, y, 0, 0)))
  }
}

// A block of 16 by 10 metres, with a dead-end lane that goes in from its front and leans sideways.
fn block_with_lane(width: Int, lean: Int, depth: Int) -> List<(Int, Int)> {
  lane: List<(Int, Int)> = [
    (60, 0),
    (60 + lean, depth),
    (60 + lean + width, depth),
    (60 + width, 0),
  ]
  rest: List<(Int, Int)> = [(160, 0), (160, 100), (0, 100), (0, 0)]
  lane + rest
}

test "a diagonal lane into a shape isn't filled in" {
  corners = block_with_lane(40, each(-55, 55), 80)
  expect shape(if each(false, true) { corners.reversed() } else { corners }) fails Problem {
    message: "a slanted or curved side is too long to square off, so list it as a box or in steps",
  }
}

test "a lane that leans only a little stays open" {
  corners = block_with_lane(40, 5, 80)
  lane = shape(if each(false, true) { corners.reversed() } else { corners })
  expect not lane.region.parts.any(part => part.overlaps(box(65, 0, 35, 80)))
}

// By the angle that the outline turns through, as seen from the point.
fn is_inside(corners: [(Int, Int)], x: F64, y: F64) -> Bool {
  var angle = 0.0
  for at, from in corners {
    to = corners[(at + 1) % corners.size]
    (ax, ay, bx, by) = (F64(from.0) - x, F64(from.1) - y, F64(to.0) - x, F64(to.1) - y)
    angle += (ax * by - ay * bx).atan2(ax * bx + ay * by)
  }

  angle.abs() > 3.0
}

// Tries points that are a few centimetres off the corners' grid.
fn expect_close_cover(corners: [(Int, Int)], size: Int, step: Int) {
  footprint = shape(corners) catch _ { return }
  for x in 0..size by step {
    for y in 0..size by step {
      point = Point { x: x * 100 + 37, y: y * 100 + 53 }
      if footprint.region.parts.any(part => part.holds(Rect.between(point, point))) {
        is_near = footprint.sides.any(side => side.is_near(point, 1000))
        expect is_near or is_inside(corners, F64(x) + 0.37, F64(y) + 0.53)
      } else {
        expect not is_inside(corners, F64(x) + 0.37, F64(y) + 0.53)
      }
    }
  }
}

test "squaring off covers all of a shape, and no floor that's a metre from it" (seed: u32) {
  var rng = random.new(seed)
  expect_close_cover(
    block_with_lane(rng.between(1, 44), rng.between(-55, 55), rng.between(1, 90)),
    160,
    4,
  )

  expect_close_cover(star(edit rng, 29), 30, 1)
}

test "the box around a bent side doesn't fill in the floor behind the shape" {
  // Its inner corner is out on the floor, or lands in the far arm of a U that's a little askew.
  wedge: List<(Int, Int)> = [(12, 8), (12, 7), (21, 0), (27, 0), (22, 19), (2, 25), (2, 21)]
  u_shape: List<(Int, Int)> = [
    (0, 0),
    (24, 1),
    (25, 80),
    (20, 80),
    (20, 5),
    (5, 5),
    (5, 80),
    (0, 80),
  ]
  expect shape(each(wedge, u_shape)) fails Problem {
    message: "a slanted or curved side is too long to square off, so list it as a box or in steps",
  }
}

test "a large round table, a tilted oval and a small curved desk all become boxes" {
  expect shape(round.map(((x, y)) => (2 * x, 2 * y))).region.parts == [box(0, 0, 40, 40)]
  expect shape([(0, 4), (4, 0), (16, 4), (24, 16), (20, 20), (8, 16)]).region.parts
    == [box(0, 0, 24, 20)]
  expect shape([(9, 0), (15, 0), (11, 11), (0, 15), (0, 9), (7, 7)]).region.parts
    == [box(0, 0, 15, 15)]
}

test "squaring off a U that's a little askew covers no floor that's a metre from it" (seed: u32) {
  var rng = random.new(seed)
  (width, depth, arm) = (rng.between(16, 50), rng.between(10, 50), rng.between(3, 7))
  xs = [0, width, width, width - arm, width - arm, arm, arm, 0]
  ys = [0, 0, depth, depth, arm, arm, depth, depth]
  expect_close_cover(List.filled_by(8, at => (xs[at] + rng.below(3), ys[at] + rng.below(3))), 54, 2)
}
