// Draws the trail as a thin line with beads on it. No other line on a sheet has them.
import ./geometry { Point, Rect }
import ./sheet { Ink, MinimumGap, Stroke }
import ./spacing { are_crowded }

// The lines and marks are on the page, and have room for beads. A bead is left out where it would
// crowd a junction or a mark, or stick out of `within`.
pub fn thread(lines: [Rect], marks: [Point], within: Rect, gap: MinimumGap) -> List<Stroke> {
  var strokes =
    lines.map(line => Stroke.between(:trail, line.x.low, line.y.low, line.x.high, line.y.high))
  for mark in marks { strokes.push(dot(:stop, mark)) }

  var taken = Set.of(marks)
  for point in lines.flat_map(line => spaced_along(line, gap)) {
    bead = dot(:bead, point)
    has_room =
      strokes.all(other => other.path.meets(bead.path) or not are_crowded(bead, other, gap))
    if has_room and within.holds(bead.bounds()) and taken.add(point) { strokes.push(bead) }
  }

  strokes
}

fn dot(ink: Ink, at: Point) -> Stroke { Stroke.between(ink, at.x, at.y, at.x, at.y) }

// Evenly from end to end, with about twice the gap between one bead and the next.
fn spaced_along(line: Rect, gap: MinimumGap) -> List<Point> {
  axis = line.long_axis()
  span = line.along(axis)
  count = max(span.length() / (2 * Ink.bead.radius() + 2 * gap), 1)
  List.filled_by(count + 1, at => {
    Point.on(axis, span.low + span.length() * at / count, line.along(axis.other()).low)
  })
}
