// Finds the rows that shapes stand in. A row is all the shapes that one straight line goes through.
import ./geometry { Axis, Rect, edges_along }
import ./region { Region }

// A line that runs along `axis`, from wall to wall. It lies just past `edge` on the other axis, by
// less than a millimetre, so it never runs along a shape's very edge.
data Line { axis: Axis, edge: Int }

// Each row holds positions in `shapes`, in the order that its line first meets them. The front or
// leftmost row comes first, and one that's all in a longer or an earlier row is left out.
pub fn rows_along(shapes: [Region], axis: Axis) -> List<List<Size>> {
  lines_of_rows(shapes, axis).map(line => line.row(shapes))
}

// A shape is all in one piece, so once the lines have left it they never meet it again. That's why
// it's enough to compare each line with the last one that was kept.
fn lines_of_rows(shapes: [Region], axis: Axis) -> List<Line> {
  var kept = List<Line>()
  for edge in edges_along(shapes.flat_map(shape => shape.parts), axis.other()) {
    line = Line { axis, edge }
    if kept.last() is some(last) {
      if last.meets_all_on(line, shapes) { continue }
      if line.meets_all_on(last, shapes) { _ = kept.pop() }
    }

    kept.push(line)
  }

  kept
}

fn Line.row(self, shapes: [Region]) -> List<Size> {
  met = List.filled_by(shapes.size, at => Size(at)).filter(at => @meets(shapes[at]))
  met.sorted_by(at => @distance_to(shapes[at]))
}

// Whether this line meets every shape that the other does.
fn Line.meets_all_on(self, other: Line, shapes: [Region]) -> Bool {
  shapes.all(shape => not other.meets(shape) or @meets(shape))
}

fn Line.meets(self, shape: Region) -> Bool { shape.parts.any(part => @crosses(part)) }

// How far along the line you first meet the shape.
fn Line.distance_to(self, shape: Region) -> Int {
  crossed = shape.parts.filter(part => @crosses(part))
  crossed.map(part => part.along(@axis).low).min() else panic("the line meets the shape")
}

fn Line.crosses(self, part: Rect) -> Bool {
  span = part.along(@axis.other())
  span.low <= @edge < span.high
}
