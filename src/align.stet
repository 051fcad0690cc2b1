// The second step in simplifying: edges that nearly line up are made to. That evens out a ragged
// row of shelf ends, and smooths away notches and bumps that would only confuse a finger.
import ./geometry { Axis, Point, Rect, Span, edges_along }
import ./region { Region }
import ./store { Place, Store }

// The farthest that an edge may move, in millimetres.
pub const tolerance = 200

// No gap between two places, or between a place and a wall, is closed, however narrow it is.
pub fn simplified(store: Store) -> Store {
  (across, along) = moves_for(owners_in(store))

  var simple = store
  simple.floor = moved(store.floor, across, along)
  for edit place in simple.places {
    parts = place.region.parts.map(part => moved(part, across, along))
    place.region = if place.kind.is_door { Region.line(parts[0]) } else { Region.of(parts) }
  }

  simple
}

// Where points on the store's floor go, so as to keep their places among the lined-up edges.
pub fn carried_along(store: Store, points: [Point]) -> List<Point> {
  if points.is_empty() { return [] }
  (across, along) = moves_for(owners_in(store))
  points.map(point => Point { x: across.carry(point.x), y: along.carry(point.y) })
}

fn owners_in(store: Store) -> List<List<Rect>> {
  store.places.flat_map(place => kept_apart(place)) + store.walls().map(wall => [wall])
}

// A crack in a squared-off shape may be all that's left of a slanted walkway, so each of its parts
// counts as a place of its own.
fn kept_apart(place: Place) -> List<List<Rect>> {
  if place.is_squared_off { place.region.parts.map(part => [part]) } else { [place.region.parts] }
}

// The moves from left to right, and from front to back.
fn moves_for(owners: [List<Rect>]) -> (Moves, Moves) {
  // The parts of different owners touch afterward just where they did before.
  claim every at in 0..owners.size {
    every other in 0..at {
      every a in owners[at] {
        every b in owners[other] {
          moved(a, result.0, result.1).touches(moved(b, result.0, result.1)) == a.touches(b)
        }
      }
    }
  }

  (Moves.new(owners, :x), Moves.new(owners, :y))
}

// Where each edge on one axis goes.
type Moves { edges: List<Int>, targets: List<Int> }
  claim @targets.size == @edges.size
  claim every i in 0..@edges.size { @targets[i] <= @edges[i] }
  claim every j in 0..@edges.size {
    every i in 0..j { @edges[i] <= @edges[j] and @targets[i] <= @targets[j] }
  }

fn Moves.new(owners: [List<Rect>], axis: Axis) -> Moves {
  claim every at in 0..owners.size {
    every other in 0..at {
      every a in owners[at] {
        every b in owners[other] {
          if a.gap_to(b) is some(gap) and gap.axis == axis {
            result.target_of(gap.span.low) < result.target_of(gap.span.high)
          }
        }
      }
    }
  }

  edges = edges_along(owners.flat_map(parts => parts), axis)
  Moves { edges, targets: line_up(edges, fragile_spans(owners, axis)) }
}

fn Moves.apply(self, span: Span) -> Span {
  Span { low: @target_of(span.low), high: @target_of(span.high) }
}

fn Moves.target_of(self, edge: Int) -> Int {
  @targets[@edges.partition_point(other => other < edge)]
}

// A point stays where it is, unless the next edge comes past it and takes it along.
fn Moves.carry(self, at: Int) -> Int {
  // It never changes sides of an edge.
  claim every i in 0..@edges.size {
    if at <= @edges[i] { result <= @targets[i] }
  }

  claim every i in 0..@edges.size {
    if @edges[i] < at { @targets[i] <= result }
  }

  min(at, @target_of(at))
}

fn moved(rect: Rect, across: Moves, along: Moves) -> Rect {
  Rect { x: across.apply(rect.x), y: along.apply(rect.y) }
}

// The thicknesses and the gaps that are small enough to vanish, and mustn't. A notch in one shape
// isn't among them, and nor is a bump, since a bump's part runs right through the shape.
fn fragile_spans(owners: [List<Rect>], axis: Axis) -> List<Span> {
  claim every at in 0..owners.size {
    every other in 0..at {
      every a in owners[at] {
        every b in owners[other] {
          if a.gap_to(b) is some(gap) and gap.axis == axis and gap.span.length() <= tolerance {
            result.has(gap.span)
          }
        }
      }
    }
  }

  var spans = Set<Span>()
  for at, parts in owners {
    invariant every done in 0..at {
      every other in 0..done { has_cracks(spans, owners[done], owners[other], axis) }
    }

    spec before = spans
    for part in parts {
      invariant every span in before { spans.has(span) }

      if 0 < part.along(axis).length() <= tolerance { spans.add(part.along(axis)) }
    }

    for other in 0..at {
      invariant every span in before { spans.has(span) }
      invariant every done in 0..other { has_cracks(spans, parts, owners[done], axis) }

      add_cracks(edit spans, parts, owners[other], axis)
    }
  }

  spans.keys()
}

fn add_cracks(edit spans: Set<Span>, ours: [Rect], theirs: [Rect], axis: Axis) {
  claim has_cracks(spans, ours, theirs, axis)
  claim every span in old spans { spans.has(span) }

  for part in ours {
    for other in theirs {
      gap = part.gap_to(other) else continue
      if gap.axis == axis and gap.span.length() <= tolerance { spans.add(gap.span) }
    }
  }
}

spec fn has_cracks(spans: Set<Span>, ours: [Rect], theirs: [Rect], axis: Axis) -> Bool {
  every a in ours {
    every b in theirs {
      if a.gap_to(b) is some(gap)
          and gap.axis == axis
          and gap.span.high - gap.span.low <= tolerance {
        spans.has(gap.span)
      }
    }
  }
}

// Moves each edge down onto an earlier one, if that's near and no span in `keep` lies between them.
fn line_up(edges: [Int], keep: [Span]) -> List<Int> {
  require every j in 0..edges.size {
    every i in 0..j { edges[i] <= edges[j] }
  }

  require every span in keep { span.low < span.high }

  claim result.size == edges.size
  claim every i in 0..edges.size { edges[i] - tolerance <= result[i] <= edges[i] }

  // No edge passes another.
  claim every j in 0..edges.size {
    every i in 0..j { result[i] <= result[j] }
  }

  // Edges with a kept span between them stay apart.
  claim every j in 0..edges.size {
    every i in 0..j {
      every span in keep {
        if edges[i] <= span.low and span.high <= edges[j] { result[i] < result[j] }
      }
    }
  }

  var targets = List<Int>()
  for edge in edges {
    previous = targets.last() else edge
    may_join =
      edge - previous <= tolerance and keep.all(span => span.low < previous or edge < span.high)
    targets.push(if may_join { previous } else { edge })
  }

  targets
}
