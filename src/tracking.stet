// Follows the trail across the finished map, and holds it up against the walk through the store.
import ./align
import ./geometry { Axis, Point, Rect }
import ./mosaic { Mosaic }
import ./store { Store }
import ./trail { Trail, merged }

// The drawing says where it put each corner, but that's only believed if the marks bear it out.
pub fn goes_the_same_way(real: Trail, store: Store, mosaic: Mosaic) -> Bool {
  if mosaic.trail_corners.size != real.corners.size { return false }

  drawn = Trail { corners: mosaic.trail_corners, marked: real.marked }
  if Set.of(merged(mosaic.trail_lines)) != Set.of(drawn.lines()) { return false }
  if Set.of(mosaic.stops) != drawn.marks() or not turns_alike(real.corners, drawn.corners) {
    return false
  }

  for at, place in store.places {
    if place.kind.is_door { continue }
    (in_store, on_map) = (place.region.bounds(), Rect.around(mosaic.outlines[at]))
    for number, corner in real.corners {
      if not is_on_same_side(corner, in_store, drawn.corners[number], on_map) { return false }
    }
  }

  true
}

// Each stretch heads the same way on the map, unless it's short enough to have been lined up away.
fn turns_alike(real: [Point], drawn: [Point]) -> Bool {
  every at in 1..real.size {
    Axis.all.all(axis => {
      is_same_way(
        real[at].along(axis) - real[at - 1].along(axis),
        drawn[at].along(axis) - drawn[at - 1].along(axis),
      )
    })
  }
}

fn is_on_same_side(real: Point, in_store: Rect, drawn: Point, on_map: Rect) -> Bool {
  Axis.all.all(axis => {
    (ours, theirs) = (in_store.along(axis), on_map.along(axis))
    is_same_way(real.along(axis) - ours.low, drawn.along(axis) - theirs.low)
      and is_same_way(real.along(axis) - ours.high, drawn.along(axis) - theirs.high)
  })
}

fn is_same_way(real: Int, drawn: Int) -> Bool {
  real.sign() == drawn.sign() or drawn == 0 and real.abs() <= align.tolerance
}
