// The line that a route leaves on the floor.
import ./geometry { Axis, Point, Rect, Span, joined }
import ./route { Route }

// `number` is the one in route.txt. The others are positions, in the store's places and in the
// trail's corners.
pub data Stop { number: Int, place: Size, corner: Size }

// A map with no route has an empty trail.
pub data Trail {
  corners: List<Point> = [],  // where you start, and the end of each stretch
  marked: List<Size> = [],    // the corners where you stop or pay
  stops: List<Stop> = [],     // in walking order, without the checkout
}

pub fn Trail.of(route: Route) -> Trail {
  var trail = Trail { corners: [route.entrance.point] }
  for leg in route.legs {
    for stretch in leg.stretches { trail.corners.push(stretch.to()) }
    corner = trail.corners.size - 1
    if leg.purpose is not :leave { trail.marked.push(corner) }
    if leg.purpose is :stop(number) {
      trail.stops.push(Stop { number, place: leg.to.place, corner })
    }
  }

  trail
}

// Stops at one spot share a mark.
pub fn Trail.marks(self) -> Set<Point> { Set.of(@marked.map(at => @corners[at])) }

pub fn Trail.lines(self) -> List<Rect> {
  var stretches = List<Rect>()
  for at in 1..@corners.size { stretches.push(Rect.between(@corners[at - 1], @corners[at])) }
  merged(stretches)
}

// Makes one line of any that run on from each other, or go over the same ground.
pub fn merged(lines: [Rect]) -> List<Rect> {
  var whole = List<Rect>()
  for axis in Axis.all {
    parallel = lines.filter(line => line.along(axis).length() > 0)
    for across, on_line in parallel.group_by(line => line.along(axis.other())) {
      for span in joined(on_line.map(line => line.along(axis))) {
        whole.push(Rect.on(axis, span, across))
      }
    }
  }

  whole
}
