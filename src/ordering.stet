// Chooses the order of a trip's stops.
import ./geometry { Point }
import ./paths { Paths, Start }
import ./trips { Stage, Trip }

// Beyond this many stops, the best order would take too long to find.
const most_for_best_order = 12

// The trip, with its stops in each order that's worth planning.
pub fn orders_to_try(paths: Paths, trip: Trip) -> List<Trip> {
  if trip.stops.size <= 1 {
    [trip]
  } else if trip.stops.size <= most_for_best_order {
    [reordered(trip, best_order(paths, trip))]
  } else {
    [trip, reordered(trip, nearest_first(paths, trip))]
  }
}

// An order has the position of each of the trip's stops.
fn reordered(trip: Trip, order: [Int]) -> Trip {
  Trip { ..trip, stops: order.map(at => copy trip.stops[at]) }
}

// One of the points that will do for a stop.
data Choice { stop: Int, point: Point }

fn choices_for(stops: [Stage]) -> List<Choice> {
  List
    .filled_by(stops.size, stop => stops[stop].points().map(point => Choice { stop, point }))
    .flatten()
}

fn nearest_first(paths: Paths, trip: Trip) -> List<Int> {
  var left = choices_for(trip.stops), starts = trip.way_in.points().map(point => Start { point })
  var order = List<Int>()
  while paths.find_nearest(starts, left.map(choice => choice.point)) is some(at) {
    nearest = left[at]
    order.push(nearest.stop)
    starts = [Start { point: nearest.point }]
    left.retain(choice => choice.stop != nearest.stop)
  }

  order
}

// This is the Held-Karp algorithm. A set of stops is a number, with one bit for each.
fn best_order(paths: Paths, trip: Trip) -> List<Int> {
  choices = choices_for(trip.stops)
  points = choices.map(choice => choice.point)
  from_entrance = paths.costs_to(trip.way_in.points().map(point => Start { point }), points)
  between = points.map(point => paths.costs_to([Start { point }], points))

  // For each set, the cheapest way to visit it all that ends at each of its stops' choices.
  var endings = List.filled(1 << trip.stops.size, List<Ending>())
  for visited in 1..endings.size {
    for at, choice in choices {
      before = visited & ~(1 << choice.stop)
      if before == visited { continue }
      cost = cheapest(endings[before], between[at])?.cost else from_entrance[at]
      endings[visited].push(Ending { choice: at, cost })
    }
  }

  var order = List<Int>(), left = endings.size - 1
  var onward = costs_to_finish(paths, points, trip.after_stops())
  while cheapest(endings[left], onward) is some(last) {
    stop = choices[last.choice].stop
    order.push(stop)
    left -= 1 << stop
    onward = between[last.choice]
  }

  order.reversed()
}

data Ending { choice: Size, cost: Int }

// The best of the endings, once the cost of going on from its choice has been added to each.
fn cheapest(endings: [Ending], onward: [Int]) -> Ending? {
  best = try endings.min_by(ending => ending.cost + onward[ending.choice])
  Ending { choice: best.choice, cost: best.cost + onward[best.choice] }
}

// From each point through the remaining stages. A path costs the same either way, so this walks
// back from the last.
fn costs_to_finish(paths: Paths, points: [Point], rest: [Stage]) -> List<Int> {
  next = rest.first()?.points() else return points.map(_ => 0)
  costs = costs_to_finish(paths, next, rest[1..])
  paths.costs_to(
    List.filled_by(next.size, at => Start { point: next[at], cost: costs[at] }),
    points,
  )
}
