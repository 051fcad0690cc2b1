// Finds the faces of a shape that make up one of its sides, as someone outside it would meet them.
import ./geometry { Rect, Span }
import ./region { Region }
import ./store { Side }

// The stretches of the outline from which a straight line out that way never meets the region
// again. That leaves out the inside of a U's arms, which look at each other.
pub fn outer_faces(region: Region, side: Side) -> List<Rect> {
  claim are_all_outer(result, region.parts, side)
  claim has_all_outer(result, region.parts, side)

  region.parts.flat_map(part => {
    edge = side.of(part).along(side.axis)
    unhidden_spans(part, region.parts, side).map(span => Rect.on(side.axis, edge, span))
  })
}

// What's left of that side of the part, without the stretches that another reaches out beyond.
fn unhidden_spans(part: Rect, parts: [Rect], side: Side) -> List<Span> {
  claim every line: Int {
    has_line(result, line) == is_last_on_line(part, parts, side, line)
  }

  (ours, across) = (part.along(side.axis), side.axis.other())
  var spans: List<Span> = [part.along(across)]
  for other in parts {
    theirs = other.along(side.axis)
    is_beyond = if side.is_high { theirs.high > ours.high } else { theirs.low < ours.low }
    if is_beyond { spans = without(spans, other.along(across)) }
  }

  spans
}

fn without(spans: [Span], cut: Span) -> List<Span> {
  claim every line: Int {
    has_line(result, line) == (has_line(spans, line) and not (cut.low <= line < cut.high))
  }

  var rest = List<Span>()
  for span in spans {
    if span.low < cut.low {
      rest.push(Span { low: span.low, high: min(span.high, cut.low) })
    }

    if cut.high < span.high {
      rest.push(Span { low: max(span.low, cut.high), high: span.high })
    }
  }

  rest
}

// On each line through a face, the face is where the last part ends.
pub spec fn are_all_outer(faces: [Rect], parts: [Rect], side: Side) -> Bool {
  every face in faces {
    every line: Int {
      if is_on_line(face, side, line) {
        any part in parts {
          is_last_on_line(part, parts, side, line) and reach(part, side) == reach(face, side)
        }
      }
    }
  }
}

// On each line through the shape, there's a face where the last part ends.
pub spec fn has_all_outer(faces: [Rect], parts: [Rect], side: Side) -> Bool {
  every part in parts {
    every line: Int {
      if is_last_on_line(part, parts, side, line) {
        any face in faces {
          is_on_line(face, side, line) and reach(part, side) == reach(face, side)
        }
      }
    }
  }
}

pub spec fn is_last_on_line(part: Rect, parts: [Rect], side: Side, line: Int) -> Bool {
  is_on_line(part, side, line) and every other in parts {
    if is_on_line(other, side, line) { reach(other, side) <= reach(part, side) }
  }
}

// A line runs toward that side of the store, between the millimetres `line` and `line + 1`.
pub spec fn is_on_line(box: Rect, side: Side, line: Int) -> Bool {
  match side {
    :left | :right => box.y.low <= line < box.y.high
    :front | :back => box.x.low <= line < box.x.high
  }
}

// This is greater for a box that reaches farther toward that side.
pub spec fn reach(box: Rect, side: Side) -> Int {
  match side {
    :left => -box.x.low
    :right => box.x.high
    :front => -box.y.low
    :back => box.y.high
  }
}

spec fn has_line(spans: [Span], line: Int) -> Bool {
  any span in spans { span.low <= line < span.high }
}
