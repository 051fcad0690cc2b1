// Looks for a dead end that squaring off has filled in. Neither of its sides has to move far for
// that, and they may touch already, so no other check can tell. This one goes across the floor in
// straight lines, and compares the listed outlines with the squared shapes.
import ./footprint { greatest_growth }
import ./geometry { Axis, Point, Rect, Segment, Span, joined }
import ./store { Place, Store, narrowest_walkway }

// In millimetres. The lines are half a centimetre off the list's grid, so none runs through a
// corner.
const line_spacing = 50
const first_line = 5

// A stretch of one line that's walkway in the store and solid on the map, and how deep that has
// been so.
data Filled { span: Span, depth: Int }

// Whether a walkway beside or inside this place is filled from side to side, for as far as squaring
// off may move an outline, or farther.
pub fn is_filled_at(store: Store, place: Place) -> Bool {
  if not place.is_squared_off { return false }
  bounds = place.region.bounds()
  nearby =
    store.places.filter(other => not other.kind.is_door and other.region.bounds().touches(bounds))
  for axis in Axis.all {
    var before = List<Filled>()
    extent = bounds.along(axis.other())
    for at in extent.low + first_line..extent.high by line_spacing {
      filled = Line { axis, at }.filled_by(place, nearby, store.floor).map(span => {
        deepest = before.filter(last => last.span.overlaps(span)).map(last => last.depth).max()
        Filled { span, depth: (deepest else 0) + line_spacing }
      })

      if filled.any(lane => lane.depth >= greatest_growth) { return true }
      before = filled
    }
  }

  false
}

// It runs along `axis`, and is `at` that point on the other.
data Line { axis: Axis, at: Int }

// The walkways on this line that `place` fills, alone or with the thing across from it.
fn Line.filled_by(self, place: Place, nearby: [Place], floor: Rect) -> List<Span> {
  whole = floor.along(@axis)
  walls: List<Span> = [whole.low, whole.high].map(wall => Span.between(wall, wall))
  real = joined(walls + nearby.flat_map(other => @as_listed(other)))
  squared = joined(nearby.flat_map(other => @as_squared(other)))
  free = List.filled_by(real.size - 1, at => Span { low: real[at].high, high: real[at + 1].low })
  free.filter(span => {
    span.length() >= narrowest_walkway
      and squared.any(solid => solid.holds(span))
      and @as_squared(place).any(ours => ours.overlaps(span))
  })
}

// The line goes in at one crossing and out at the next.
fn Line.as_listed(self, place: Place) -> List<Span> {
  crossings = place.sides.filter_map(side => @crossing(side)).sorted()
  crossings.chunks(2).map(pair => Span { low: pair[0], high: pair[1] })
}

fn Line.as_squared(self, place: Place) -> List<Span> {
  crossed = place.region.parts.filter(part => @passes_through(part))
  crossed.map(part => part.along(@axis))
}

fn Line.passes_through(self, rect: Rect) -> Bool {
  span = rect.along(@axis.other())
  span.low < @at < span.high
}

// How far along the line it crosses the side.
fn Line.crossing(self, side: Segment) -> Int? {
  if not @passes_through(side.bounds()) { return none }
  (start, end) = (side.from.along(@axis), side.to.along(@axis))
  (from, to) = (side.from.along(@axis.other()), side.to.along(@axis.other()))
  start + (end - start) * (@at - from) / (to - from)
}
