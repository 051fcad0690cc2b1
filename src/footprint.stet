// The first step in simplifying: a fixture with rounded or slanted sides gets square ones. Each
// slanted stretch of its outline is replaced by the box around that stretch, so a round table
// becomes a square, and a bevelled L stays an L.
import ./geometry { Point, Rect, Segment, Span, edges_along }
import ./problem { Problem }
import ./region { Region }

// Squaring off may push an outline out by less than this, in millimetres.
pub const greatest_growth = 1000

pub type Footprint {
  pub readonly region: Region,
  pub readonly sides: List<Segment>,  // the true outline
  slants: List<Segment>,              // from end to end of each stretch that was squared off
}

// For a box, a wall or a doorway.
pub fn Footprint.of_rect(rect: Rect) -> Footprint {
  corners = [
    Point { x: rect.x.low, y: rect.y.low },
    Point { x: rect.x.high, y: rect.y.low },
    Point { x: rect.x.high, y: rect.y.high },
    Point { x: rect.x.low, y: rect.y.high },
  ]
  region = if rect.area() == 0 { Region.line(rect) } else { Region.of([rect]) }
  Footprint { region, sides: sides_joining(corners), slants: [] }
}

// The corners go around the shape in either direction. Their coordinates must be even.
pub fn Footprint.of_corners(corners: [Point]) -> Footprint {
  sides = sides_joining(corners).filter(side => side.from != side.to)
  if sides.size < 3 or crosses_itself(sides) {
    fail Problem { message: "the corners have to go once around a shape, without crossing" }
  }

  stretches = stretches_of(sides)
  slants = stretches.map(stretch => end_to_end(stretch)).filter(slant => is_slanted(slant))
  region = cover(sides, slants)
  is_shape_on_left = is_anticlockwise(sides)
  if stretches.any(stretch => grows_too_far(stretch, stretches, is_shape_on_left)) {
    fail Problem {
      message: "a slanted or curved side is too long to square off, so list it as a box or in steps",
    }
  }

  if not is_one_loop(region.outline()) {
    fail Problem { message: "squaring off this shape would close the way into it" }
  }

  Footprint { region, sides, slants }
}

pub fn Footprint.is_squared_off(self) -> Bool { not @slants.is_empty() }

// Whether squaring off has made this touch `other` anywhere new. It's harmless to lengthen a
// contact that the true shapes already have, as when a bevel stands against a wall.
pub fn Footprint.closes_way_to(self, other: Footprint) -> Bool {
  @slants.any(slant => {
    contacts = [slant.from, slant.to].filter(end => other.sides.any(side => side.meets(dot(end))))
    other.region.parts.any(part => {
      part.touches(slant.bounds()) and not contacts.any(end => part.holds(dot(end).bounds()))
    })
  })
}

fn dot(point: Point) -> Segment { Segment { from: point, to: point } }

fn sides_joining(corners: [Point]) -> List<Segment> {
  List.filled_by(corners.size, at => Segment {
    from: corners[at],
    to: corners[(at + 1) % corners.size],
  })
}

fn crosses_itself(sides: [Segment]) -> Bool {
  for at, side in sides {
    next = sides[(at + 1) % sides.size]
    doubles_back = side.meets(dot(next.to)) or next.meets(dot(side.from))
    others_end = if at == 0 { sides.size - 1 } else { sides.size }
    if doubles_back or any other in at + 2..others_end { side.meets(sides[other]) } { return true }
  }

  false
}

fn heading(side: Segment) -> (Int, Int) {
  ((side.to.x - side.from.x).sign(), (side.to.y - side.from.y).sign())
}

fn is_slanted(side: Segment) -> Bool { side.from.x != side.to.x and side.from.y != side.to.y }

// Groups the sides that follow each other and head the same way, as a quarter circle's do.
fn stretches_of(sides: [Segment]) -> List<List<Segment>> {
  var stretches = List<List<Segment>>()
  for side in sides {
    if edit stretches.last() is some(last) and heading(last[0]) == heading(side) {
      last.push(side)
    } else {
      stretches.push([side])
    }
  }

  // The list of corners may begin partway along a stretch.
  if heading(sides[sides.size - 1]) == heading(sides[0]) {
    first = stretches.remove(0)
    stretches[stretches.size - 1].append(first)
  }

  stretches
}

fn end_to_end(stretch: [Segment]) -> Segment {
  Segment { from: stretch[0].from, to: stretch[stretch.size - 1].to }
}

// The shape, with the box around each slant added. No side passes through a cell that's outside
// those boxes, so its middle tells whether all of it is in the shape.
fn cover(sides: [Segment], slants: [Segment]) -> Region {
  var rects = slants.map(slant => slant.bounds())
  guides = rects + sides.filter(side => not is_slanted(side)).map(side => side.bounds())
  ys = edges_along(guides, :y)
  xs = edges_along(guides, :x)
  for column in 1..xs.size {
    for row in 1..ys.size {
      cell = Rect {
        x: Span { low: xs[column - 1], high: xs[column] },
        y: Span { low: ys[row - 1], high: ys[row] },
      }

      if encloses(sides, Point { x: cell.x.middle(), y: cell.y.middle() }) { rects.push(cell) }
    }
  }

  Region.of(rects)
}

// A point is inside if a line from it to the right crosses the outline an odd number of times.
fn encloses(sides: [Segment], point: Point) -> Bool {
  crossings = sides.count(side => {
    ends_above = side.to.y > point.y
    (side.from.y > point.y) != ends_above and (side.side_of(point) > 0) == ends_above
  })

  crossings % 2 == 1
}

fn is_anticlockwise(sides: [Segment]) -> Bool { sides.sum(side => side.side_of(sides[0].from)) > 0 }

// It isn't enough for the box's corners to be in the shape or near it. One may have landed in
// another arm, and then the box has filled in the lane between the two.
fn grows_too_far(stretch: [Segment], stretches: [List<Segment>], is_shape_on_left: Bool) -> Bool {
  slant = end_to_end(stretch)
  if not is_slanted(slant) { return false }
  (a, b) = (Point { x: slant.from.x, y: slant.to.y }, Point { x: slant.to.x, y: slant.from.y })
  (inner, outer) = if (slant.side_of(a) > 0) == is_shape_on_left { (a, b) } else { (b, a) }
  if not is_near(stretch, outer) { return true }

  // The inner half of the box only covers floor if another stretch runs through it.
  not is_near(stretch, inner) and stretches.any(other => {
    runs_through = other != stretch and other.any(side => side.bounds().overlaps(slant.bounds()))
    runs_through and not is_near(other, inner)
  })
}

fn is_near(stretch: [Segment], corner: Point) -> Bool {
  stretch.any(side => side.is_near(corner, greatest_growth))
}

// False if the outline touches itself, or has a second loop around a hole.
fn is_one_loop(outline: [Rect]) -> Bool {
  if outline.any(side => outline.count(other => other.touches(side)) != 3) { return false }

  var unvisited = copy outline[1..], side = outline[0]
  while unvisited.find_where(other => other.touches(side)) is some(at) {
    side = unvisited.swap_remove(at)
  }

  unvisited.is_empty()
}
