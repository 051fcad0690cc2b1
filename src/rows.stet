// Finds the rows that shapes stand in. A row is all the shapes that one straight line goes through.
import ./geometry { Axis, Rect, edges_along }
import ./region { Region }

// A line that runs along `axis`, from wall to wall. It lies just past `edge` on the other axis, by
// less than a millimetre, so it never runs along a shape's very edge.
data Line { axis: Axis, edge: Int }

// Each row holds positions in `shapes`, in the order that its line first meets them. The front or
// leftmost row comes first, and one that's all in a longer or an earlier row is left out.
pub fn rows_along(shapes: [Region], axis: Axis) -> List<List<Size>> {
  // Each row can be walked along one straight line.
  claim every row in result {
    any edge: Int { is_walk(row, shapes, axis, edge) }
  }

  // Shapes that stand side by side share a row.
  claim every a in 0..shapes.size {
    every b in 0..shapes.size {
      if are_side_by_side(shapes[a], shapes[b], axis) {
        any row in result { row.has(a) and row.has(b) }
      }
    }
  }

  lines_of_rows(shapes, axis).map(line => line.row(shapes))
}

// A shape is all in one piece, so once the lines have left it they never meet it again. That's why
// it's enough to compare each line with the last one that was kept.
fn lines_of_rows(shapes: [Region], axis: Axis) -> List<Line> {
  claim every line in result { line.axis == axis }
  claim every a in shapes {
    every b in shapes {
      if are_side_by_side(a, b, axis) {
        any line in result { line.meets(a) and line.meets(b) }
      }
    }
  }

  edges = edges_along(shapes.flat_map(shape => shape.parts), axis.other())
  prove every shape in shapes {
    every part in shape.parts { edges.has(part.along(axis.other()).low) }
  }

  var kept = List<Line>()
  for at, edge in edges {
    invariant every done in edges[..at] {
      any line in kept { line.meets_all_on(Line { axis, edge: done }, shapes) }
    }

    line = Line { axis, edge }
    if kept.last() is some(last) {
      if last.meets_all_on(line, shapes) { continue }
      if line.meets_all_on(last, shapes) { _ = kept.pop() }
    }

    kept.push(line)
  }

  kept
}

fn Line.row(self, shapes: [Region]) -> List<Size> {
  claim is_walk(result, shapes, @axis, @edge)

  met = List.filled_by(shapes.size, at => Size(at)).filter(at => @meets(shapes[at]))
  met.sorted_by(at => @distance_to(shapes[at]))
}

// Whether this line meets every shape that the other does.
fn Line.meets_all_on(self, other: Line, shapes: [Region]) -> Bool {
  shapes.all(shape => not other.meets(shape) or @meets(shape))
}

fn Line.meets(self, shape: Region) -> Bool { shape.parts.any(part => @crosses(part)) }

// How far along the line you first meet the shape.
fn Line.distance_to(self, shape: Region) -> Int {
  claim any part in shape.parts { @crosses(part) and part.along(@axis).low == result }
  claim every part in shape.parts {
    if @crosses(part) { result <= part.along(@axis).low }
  }

  crossed = shape.parts.filter(part => @crosses(part))
  crossed.map(part => part.along(@axis).low).min() else panic("the line meets the shape")
}

fn Line.crosses(self, part: Rect) -> Bool {
  span = part.along(@axis.other())
  span.low <= @edge < span.high
}

// Some stretch of one lies straight across from some stretch of the other.
spec fn are_side_by_side(a: Region, b: Region, axis: Axis) -> Bool {
  any ours in a.parts {
    any theirs in b.parts {
      (p, q) = (ours.along(axis.other()), theirs.along(axis.other()))
      max(p.low, q.low) < min(p.high, q.high)
    }
  }
}

// The row has each shape on the line once, and no others, in the order that you'd reach them.
spec fn is_walk(row: [Size], shapes: [Region], axis: Axis, edge: Int) -> Bool {
  every at in row { at < shapes.size }
    and every at in 0..shapes.size {
      row.has(at) == any part in shapes[at].parts { is_on_line(part, axis, edge) }
    }
    and every j in 0..row.size {
      every i in 0..j {
        row[i] != row[j] and is_reached_first(shapes[row[i]], shapes[row[j]], axis, edge)
      }
    }
}

spec fn is_reached_first(first: Region, second: Region, axis: Axis, edge: Int) -> Bool {
  every theirs in second.parts {
    if is_on_line(theirs, axis, edge) {
      any ours in first.parts {
        is_on_line(ours, axis, edge) and ours.along(axis).low <= theirs.along(axis).low
      }
    }
  }
}

// The part fills the whole millimetre that follows `edge`.
spec fn is_on_line(part: Rect, axis: Axis, edge: Int) -> Bool {
  span = if axis is :x { part.y } else { part.x }
  span.low <= edge and edge + 1 <= span.high
}
