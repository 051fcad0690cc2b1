// Plans a shopping trip: in by an entrance, to each stop, to a checkout and out again.
import ./lanes { Area, find_areas }
import ./ordering { orders_to_try }
import ./paths { Arrival, Paths, Start, Stretch }
import ./problem { Problem }
import ./rehearsal { is_complete, is_safe, never_collides, pays_only_at_checkouts }
import ./shopping { ShoppingList }
import ./spots { Spot, spots_at }
import ./store { Kind, Place, Store, narrowest_walkway }

pub type Purpose = stop | pay | leave

// It has no stretches if you're already standing at its spot.
pub data Leg { stretches: List<Stretch>, to: Spot, purpose: Purpose }

pub data Route { entrance: Spot, legs: List<Leg> }

pub fn Route.length(self) -> Int {
  @legs.sum(leg => leg.stretches.sum(stretch => stretch.length))
}

pub fn Route.plan(store: Store, list: ShoppingList) -> Route {
  claim if succeeds { is_safe(result, store) and is_complete(result, list, store) }
  claim if succeeds { never_collides(result, store) }
  claim if succeeds { pays_only_at_checkouts(result, store) }

  plans = trips_for(store, list).flat_map(trip => plans_for(store, trip.spots, list.stops.size))
  best = plans.min_by(plan => plan.cost) else panic("a list with no trip is refused")
  if not is_safe(best.route, store) or not is_complete(best.route, list, store) {
    panic("the route failed its rehearsal")
  }

  best.route
}

// The places that will do for one stage of the trip, and what to say if none can be reached.
data Stage { places: List<Size>, refusal: Text }

// The way in, the stops in the list's order, the checkout if there is one, and the way out.
fn stages_of(store: Store, list: ShoppingList) -> List<Stage> {
  var stages: List<Stage> = [
    Stage {
      places: store.positions_where(place => is_usable(place, :entrance)),
      refusal: "you can't get in: no entrance is 60 cm wide with room to stand inside its middle",
    },
  ]
  for stop in list.stops {
    stages.push(Stage { places: stop.places, refusal: "\"{stop.name}\" can't be reached" })
  }

  checkouts = list.places_to_pay(store)
  if not checkouts.is_empty() {
    which = if list.checkouts is [first, ..] { "\"{first.name}\" can't" } else { "no checkout can" }
    stages.push(Stage { places: checkouts, refusal: "you can't pay: {which} be reached" })
  }

  way_out: Kind = if store.places.any(place => place.kind is :exit) { :exit } else { :entrance }
  stages.push(Stage {
    places: store.positions_where(place => is_usable(place, way_out)),
    refusal: "you can't get out: no {way_out.name} that's 60 cm wide can be reached",
  })

  stages
}

fn is_usable(door: Place, kind: Kind) -> Bool {
  opening = door.region.bounds()
  door.kind == kind and opening.along(opening.long_axis()).length() >= narrowest_walkway
}

// Where you could stand at each stage, in one part of the floor.
data Trip { area: Area, spots: List<List<Spot>> = [] }

// A trip for each part of the floor that has all that you need.
fn trips_for(store: Store, list: ShoppingList) -> List<Trip> {
  stages = stages_of(store, list)
  areas = find_areas(store).filter(area => stages[0].is_in(store, area))
  if stages.first_where(stage => not areas.any(area => stage.is_in(store, area))) is some(stage) {
    fail Problem { message: stage.refusal }
  }

  var trips = areas.map(area => Trip { area })
  for stage in stages {
    for edit trip in trips {
      trip.spots.push(stage.places.flat_map(place => spots_at(store, trip.area, place)))
    }

    trips.retain(trip => trip.spots.all(spots => not spots.is_empty()))
    if trips.is_empty() {
      fail Problem { message: "{stage.refusal} from the entrance that the rest of your list needs" }
    }
  }

  trips
}

fn Stage.is_in(self, store: Store, area: Area) -> Bool {
  @places.any(place => not spots_at(store, area, place).is_empty())
}

data Plan { route: Route, cost: Int }

fn plans_for(store: Store, stages: [List<Spot>], stop_count: Size) -> List<Plan> {
  points = stages.map(spots => spots.map(spot => spot.point))
  paths = Paths.new(store, points.flatten())
  orders_to_try(paths, points, stop_count).map(order => {
    plan_in_order(paths, order.map(at => copy stages[at]), stop_count)
  })
}

// The cheapest walk that stands at one spot of each stage in turn.
fn plan_in_order(paths: Paths, stages: [List<Spot>], stop_count: Size) -> Plan {
  var starts = stages[0].map(spot => Start { point: spot.point }), ways = List<List<Arrival>>()
  for spots in stages[1..] {
    arrivals = paths.arrivals(starts, spots.map(spot => spot.point))
    starts =
      List.filled_by(spots.size, at => Start { point: spots[at].point, cost: arrivals[at].cost })
    ways.push(arrivals)
  }

  // Work back from the best way out.
  end = starts.min_by(start => start.cost) else panic("every stage has a spot")
  var legs = List<Leg>(), point = end.point
  for stage in reverse 1..stages.size {
    at = stages[stage].find_where(spot => spot.point == point) else panic("a leg ends at a spot")
    purpose: Purpose = if stage <= stop_count {
      :stop
    } else if stage < stages.size - 1 {
      :pay
    } else {
      :leave
    }

    legs.push(Leg { stretches: ways[stage - 1][at].stretches, to: stages[stage][at], purpose })
    point = ways[stage - 1][at].from
  }

  entrance = stages[0].first_where(spot => spot.point == point) else panic("a leg starts at a spot")
  Plan { route: Route { entrance, legs: legs.reversed() }, cost: end.cost }
}
