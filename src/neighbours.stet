// Measures what's straight out from each side of a place, and how far away it is. A side is just
// the faces that someone outside the place would meet.
import ./geometry { Rect, Span }
import ./region { Region }
import ./store { Place, Side, Store, narrowest_walkway }

// There are several names if they're equally near.
pub data Nearest { distance: Int, names: List<Text> }

// Which of the other places count. The walls always do.
pub type Among = all_places | too_close_to_pass

// A door is named along with its wall, which squaring off brings no closer.
fn Among.includes(self, other: Place, from: Place) -> Bool {
  self is :all_places or other.kind.is_door or from.is_too_close_to_pass(other)
}

// What you'd meet first if you went straight out from this side of a place.
pub fn nearest(store: Store, at: Size, side: Side, among: Among = :all_places) -> Nearest {
  // Nothing stands in the stretch that's said to be free, and all that's at its end is named.
  claim every other in 0..store.places.size {
    region = store.places[at].region
    every ours in region.parts {
      every theirs in store.places[other].region.parts {
        if other != at
            and among.includes(store.places[other], store.places[at])
            and looks_out_at(theirs, ours, region, side)
            and floor_between(ours, theirs, side) is some(distance) {
          result.distance <= distance
            and (result.distance < distance or result.names.has(store.places[other].name))
        }
      }
    }
  }

  // Nor does it reach through the wall.
  claim every ours in store.places[at].region.parts {
    result.distance <= floor_to_wall(ours, store.floor, side)
  }

  // Something is named, and all that's named is just that far from a face that looks out.
  claim not result.names.is_empty()
  claim every name in result.names {
    region = store.places[at].region
    name == wall_name(side) and is_wall_at(result.distance, region, store.floor, side)
      or any other in 0..store.places.size {
        other != at
          and among.includes(store.places[other], store.places[at])
          and store.places[other].name == name
          and is_region_at(result.distance, region, store.places[other].region, side)
      }
  }

  place = store.places[at]
  ours = place.region
  to_wall =
    distance_to(ours.bounds(), side.of(store.floor), side) else panic("a place is in the store")
  outer = outer_faces(ours, side)
  var found = Nearest { distance: to_wall, names: [wall_name(side)] }
  for other_at, other in store.places {
    if other_at == at or not among.includes(other, place) { continue }
    distance = least_distance(ours, outer, other.region, side) else continue
    if distance < found.distance { found = Nearest { distance, names: [] } }
    if distance == found.distance { found.names.push(other.name) }
  }

  found
}

// The nearest thing on this side that's really too close to walk past. Others may only seem so,
// since squaring off can narrow a slanted walkway to a crack.
pub fn find_pinch(store: Store, at: Size, side: Side) -> Nearest? {
  pinch = nearest(store, at, side, :too_close_to_pass)
  if pinch.distance < narrowest_walkway { pinch } else { none }
}

fn wall_name(side: Side) -> Text { "the {side.name} wall" }

fn least_distance(ours: Region, outer: [Rect], theirs: Region, side: Side) -> Size? {
  proved require are_all_outer(outer, ours.parts, side) and has_all_outer(outer, ours.parts, side)

  claim if result is some(least) { is_region_at(least, ours, theirs, side) }
  claim every from in ours.parts {
    every to in theirs.parts {
      if looks_out_at(to, from, ours, side) and floor_between(from, to, side) is some(distance) {
        result is some(least) and least <= distance
      }
    }
  }

  // The first line that a face shares with a box shows which part the face belongs to.
  prove every face in outer {
    every to in theirs.parts {
      if floor_between(face, to, side) is some(distance) {
        is_region_at(distance, ours, theirs, side)
      }
    }
  } by {
    if floor_between(face, to, side) is not none {
      line = if side is :left | :right {
        max(face.y.low, to.y.low)
      } else {
        max(face.x.low, to.x.low)
      }

      prove is_on_line(face, side, line) and is_on_line(to, side, line)
    }
  }

  outer.flat_map(from => theirs.parts.filter_map(to => distance_to(from, to, side))).min()
}

// Returns none unless `to` lies straight out from that side of `from`.
fn distance_to(from: Rect, to: Rect, side: Side) -> Size? {
  claim result == floor_between(from, to, side)

  level = try from.along(side.axis.other()).shared_with(to.along(side.axis.other()))
  if level.length() == 0 { return none }
  (ours, theirs) = (from.along(side.axis), to.along(side.axis))
  distance = if side.is_high { theirs.low - ours.high } else { ours.low - theirs.high }
  if distance < 0 { none } else { Size(distance) }
}

// The stretches of the outline from which a straight line out that way never meets the region
// again. That leaves out the inside of a U's arms, which look at each other.
fn outer_faces(region: Region, side: Side) -> List<Rect> {
  claim are_all_outer(result, region.parts, side)
  claim has_all_outer(result, region.parts, side)

  region.parts.flat_map(part => {
    edge = side.of(part).along(side.axis)
    unhidden_spans(part, region.parts, side).map(span => Rect.on(side.axis, edge, span))
  })
}

// What's left of that side of the part, without the stretches that another reaches out beyond.
fn unhidden_spans(part: Rect, parts: [Rect], side: Side) -> List<Span> {
  claim every line: Int {
    has_line(result, line) == is_last_on_line(part, parts, side, line)
  }

  (ours, across) = (part.along(side.axis), side.axis.other())
  var spans: List<Span> = [part.along(across)]
  for other in parts {
    theirs = other.along(side.axis)
    is_beyond = if side.is_high { theirs.high > ours.high } else { theirs.low < ours.low }
    if is_beyond { spans = without(spans, other.along(across)) }
  }

  spans
}

fn without(spans: [Span], cut: Span) -> List<Span> {
  claim every line: Int {
    has_line(result, line) == (has_line(spans, line) and not (cut.low <= line < cut.high))
  }

  var rest = List<Span>()
  for span in spans {
    if span.low < cut.low {
      rest.push(Span { low: span.low, high: min(span.high, cut.low) })
    }

    if cut.high < span.high {
      rest.push(Span { low: max(span.low, cut.high), high: span.high })
    }
  }

  rest
}

// The length of floor that you'd cross, if you can go straight from one box to the other that way.
spec fn floor_between(from: Rect, to: Rect, side: Side) -> Int? {
  is_level = max(from.y.low, to.y.low) < min(from.y.high, to.y.high)
  is_in_line = max(from.x.low, to.x.low) < min(from.x.high, to.x.high)
  match side {
    :left if is_level and to.x.high <= from.x.low => from.x.low - to.x.high
    :right if is_level and from.x.high <= to.x.low => to.x.low - from.x.high
    :front if is_in_line and to.y.high <= from.y.low => from.y.low - to.y.high
    :back if is_in_line and from.y.high <= to.y.low => to.y.low - from.y.high
    else => none
  }
}

spec fn floor_to_wall(from: Rect, floor: Rect, side: Side) -> Int {
  match side {
    :left => from.x.low - floor.x.low
    :right => floor.x.high - from.x.high
    :front => from.y.low - floor.y.low
    :back => floor.y.high - from.y.high
  }
}

spec fn is_wall_at(distance: Int, ours: Region, floor: Rect, side: Side) -> Bool {
  any part in ours.parts { floor_to_wall(part, floor, side) == distance }
}

spec fn is_region_at(distance: Int, ours: Region, theirs: Region, side: Side) -> Bool {
  any from in ours.parts {
    any to in theirs.parts {
      looks_out_at(to, from, ours, side)
        and floor_between(from, to, side) is some(length)
        and length == distance
    }
  }
}

// Whether some straight line runs through both boxes, and never meets the region again once it has
// left `from` on that side.
spec fn looks_out_at(to: Rect, from: Rect, ours: Region, side: Side) -> Bool {
  any line: Int {
    is_on_line(to, side, line) and is_last_on_line(from, ours.parts, side, line)
  }
}

// On each line through a face, the face is where the last part ends.
spec fn are_all_outer(faces: [Rect], parts: [Rect], side: Side) -> Bool {
  every face in faces {
    every line: Int {
      if is_on_line(face, side, line) {
        any part in parts {
          is_last_on_line(part, parts, side, line) and reach(part, side) == reach(face, side)
        }
      }
    }
  }
}

// On each line through the shape, there's a face where the last part ends.
spec fn has_all_outer(faces: [Rect], parts: [Rect], side: Side) -> Bool {
  every part in parts {
    every line: Int {
      if is_last_on_line(part, parts, side, line) {
        any face in faces {
          is_on_line(face, side, line) and reach(part, side) == reach(face, side)
        }
      }
    }
  }
}

spec fn is_last_on_line(part: Rect, parts: [Rect], side: Side, line: Int) -> Bool {
  is_on_line(part, side, line) and every other in parts {
    if is_on_line(other, side, line) { reach(other, side) <= reach(part, side) }
  }
}

// A line runs toward that side of the store, between the millimetres `line` and `line + 1`.
spec fn is_on_line(box: Rect, side: Side, line: Int) -> Bool {
  match side {
    :left | :right => box.y.low <= line < box.y.high
    :front | :back => box.x.low <= line < box.x.high
  }
}

// This is greater for a box that reaches farther toward that side.
spec fn reach(box: Rect, side: Side) -> Int {
  match side {
    :left => -box.x.low
    :right => box.x.high
    :front => -box.y.low
    :back => box.y.high
  }
}

spec fn has_line(spans: [Span], line: Int) -> Bool {
  any span in spans { span.low <= line < span.high }
}
