// Looks for a way through the store that's closed on the map. It goes by the outlines as they were
// listed, with their curves and slants, so it doesn't depend on how they were squared off.
import graph
import ./geometry { Point, Rect, Segment }
import ./mosaic { Mosaic }
import ./store { Side, Store }

// A fixture, or one of the four walls.
data Barrier { name: Text, real: List<Segment>, drawn: List<Rect>, bounds: Rect }

// Names the things on the two sides of a way that's closed, if there is one.
pub fn find_closed(store: Store, mosaic: Mosaic) -> (Text, Text)? {
  var barriers = Side.all.map(side => {
    (real, drawn) = (side.of(store.floor), side.of(mosaic.floor))
    line = Segment {
      from: Point { x: real.x.low, y: real.y.low },
      to: Point { x: real.x.high, y: real.y.high },
    }

    Barrier { name: "the {side.name} wall", real: [line], drawn: [drawn], bounds: drawn }
  })

  for at, place in store.places {
    if place.kind.is_door { continue }
    drawn = mosaic.outlines[at]

    // Only a slit that's really too narrow to enter may be smoothed away.
    if place.is_squared_off and not is_one_loop(drawn) { return (place.name, place.name) }

    barrier = Barrier { name: place.name, real: place.sides, drawn, bounds: Rect.around(drawn) }
    if barriers.first_where(other => has_new_contact(other, barrier)) is some(other) {
      return (other.name, barrier.name)
    }

    barriers.push(barrier)
  }

  none
}

// Two things that touch in one place can still have a way between them in another, so it's not
// enough to ask whether they touch.
fn has_new_contact(a: Barrier, b: Barrier) -> Bool {
  if not a.bounds.touches(b.bounds) { return false }
  drawn = a.drawn.flat_map(ours => b.drawn.filter_map(theirs => ours.shared_with(theirs)))
  real = a.real.flat_map(ours => b.real.filter_map(theirs => contact_of(ours, theirs)))
  count_groups(drawn) > count_groups(real)
}

// Fixtures don't overlap, so two sides can only meet where at least one of them ends.
fn contact_of(a: Segment, b: Segment) -> Rect? {
  ends = [a.from, a.to, b.from, b.to].map(end => Segment { from: end, to: end })
  shared = ends.filter(end => a.meets(end) and b.meets(end)).map(end => end.bounds())
  if shared.is_empty() { none } else { Rect.around(shared) }
}

// False if the outline touches itself, or has a second loop around a yard.
fn is_one_loop(sides: [Rect]) -> Bool {
  count_groups(sides) == 1 and sides.all(side => sides.count(other => other.touches(side)) == 3)
}

// Rectangles that touch are in one group.
fn count_groups(rects: [Rect]) -> Int {
  var groups = graph.UnionFind.new()
  for at, rect in rects {
    for other in 0..at {
      if rect.touches(rects[other]) { _ = groups.union(at, other) }
    }
  }

  Set.of(groups.labels(rects.size)).size
}
