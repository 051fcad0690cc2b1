// Plans a shopping trip: in by an entrance, to each stop, to a checkout and out again.
import ./ordering { orders_to_try }
import ./paths { Arrival, Paths, Start, Stretch }
import ./rehearsal { is_complete, is_safe, never_collides, pays_only_at_checkouts }
import ./shopping { ShoppingList }
import ./spots { Spot }
import ./store { Store }
import ./trips { Stage, Trip, trips_for }

// Stops are numbered from 1, in walking order.
pub type Purpose = stop(number: Int) | pay | leave

// It has no stretches if you're already standing at its spot.
pub data Leg { stretches: List<Stretch>, to: Spot, purpose: Purpose }

pub data Route { entrance: Spot, legs: List<Leg> }

pub fn Route.length(self) -> Int {
  @legs.sum(leg => leg.stretches.sum(stretch => stretch.length))
}

pub fn Route.plan(store: Store, list: ShoppingList) -> Route {
  claim if succeeds { is_safe(result, store) and is_complete(result, list, store) }
  claim if succeeds { never_collides(result, store) }
  claim if succeeds { pays_only_at_checkouts(result, store) }

  plans = trips_for(store, list).flat_map(trip => plans_for(store, trip))
  best = plans.min_by(plan => plan.cost) else panic("a list with no trip is refused")
  if not is_safe(best.route, store) or not is_complete(best.route, list, store) {
    panic("the route failed its rehearsal")
  }

  best.route
}

data Plan { route: Route, cost: Int }

fn plans_for(store: Store, trip: Trip) -> List<Plan> {
  paths = Paths.new(store, trip.stages().flat_map(stage => stage.points()))
  orders_to_try(paths, trip).map(ordered => plan_in_order(paths, ordered))
}

// The stage that each leg goes to, and what for.
fn destinations(trip: Trip) -> List<(Stage, Purpose)> {
  var all = List.filled_by(trip.stops.size, at => (copy trip.stops[at], Purpose.stop(at + 1)))
  if trip.checkout is some(checkout) { all.push((checkout, :pay)) }
  all.push((trip.way_out, :leave))
  all
}

// The cheapest walk that stands at one spot of each stage in turn.
fn plan_in_order(paths: Paths, trip: Trip) -> Plan {
  onward = destinations(trip)
  var starts = trip.way_in.points().map(point => Start { point }), ways = List<List<Arrival>>()
  for (stage, _) in onward {
    points = stage.points()
    arrivals = paths.arrivals(starts, points)
    starts = List.filled_by(points.size, at => Start { point: points[at], cost: arrivals[at].cost })
    ways.push(arrivals)
  }

  // Work back from the best way out.
  end = starts.min_by(start => start.cost) else panic("every stage has a spot")
  var legs = List<Leg>(), point = end.point
  for leg, (stage, purpose) in reverse onward {
    at = stage.points().find(point) else panic("a leg ends at a spot")
    legs.push(Leg { stretches: ways[leg][at].stretches, to: stage.spots[at], purpose })
    point = ways[leg][at].from
  }

  entrance =
    trip.way_in.spots.first_where(spot => spot.point == point) else panic("a leg starts at a spot")
  Plan { route: Route { entrance, legs: legs.reversed() }, cost: end.cost }
}
