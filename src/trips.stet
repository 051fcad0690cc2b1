// Works out the stages of a shopping trip, and where you could stand for each. It refuses a list
// that no trip can be made for.
import ./geometry { Point }
import ./lanes { Area, find_areas }
import ./problem { Problem }
import ./shopping { ShoppingList }
import ./spots { Spot, spots_at }
import ./store { Kind, Place, Store, narrowest_walkway }

// One thing that you do on a trip. You can do it from any of these spots.
pub data Stage { spots: List<Spot> }

pub fn Stage.points(self) -> List<Point> { @spots.map(spot => spot.point) }

// All of it is in one part of the floor.
pub data Trip { way_in: Stage, stops: List<Stage>, checkout: Stage?, way_out: Stage }

pub fn Trip.stages(self) -> List<Stage> { [@way_in] + @stops + @after_stops() }

pub fn Trip.after_stops(self) -> List<Stage> {
  if @checkout is some(checkout) { [checkout, @way_out] } else { [@way_out] }
}

// A trip for each part of the floor that has all that you need, with its stops in the list's order.
pub fn trips_for(store: Store, list: ShoppingList) -> List<Trip> {
  (way_in, checkout, way_out) = (getting_in(store), paying(store, list), getting_out(store))
  stops = list.stops.map(stop => Goal {
    places: stop.places,
    refusal: "\"{stop.name}\" can't be reached",
  })

  var goals: List<Goal> = [way_in] + stops
  if checkout is some(goal) { goals.push(goal) }
  goals.push(way_out)

  entered = find_areas(store).filter(area => way_in.is_in(store, area))
  areas_with_all(goals, store, entered).map(area => Trip {
    way_in: way_in.stage_in(store, area),
    stops: stops.map(stop => stop.stage_in(store, area)),
    checkout: checkout?.stage_in(store, area),
    way_out: way_out.stage_in(store, area),
  })
}

// The places that will do for a stage, and what to say if none can be reached.
data Goal { places: List<Size>, refusal: Text }

fn Goal.is_in(self, store: Store, area: Area) -> Bool {
  @places.any(place => not spots_at(store, area, place).is_empty())
}

fn Goal.stage_in(self, store: Store, area: Area) -> Stage {
  Stage { spots: @places.flat_map(place => spots_at(store, area, place)) }
}

fn getting_in(store: Store) -> Goal {
  Goal {
    places: store.positions_where(place => is_usable(place, :entrance)),
    refusal: "you can't get in: no entrance is 60 cm wide with room to stand inside its middle",
  }
}

// Returns none if the store has no checkout.
fn paying(store: Store, list: ShoppingList) -> Goal? {
  places = list.places_to_pay(store)
  if places.is_empty() { return none }
  which = if list.checkouts is [first, ..] { "\"{first.name}\" can't" } else { "no checkout can" }
  Goal { places, refusal: "you can't pay: {which} be reached" }
}

fn getting_out(store: Store) -> Goal {
  kind: Kind = if store.places.any(place => place.kind is :exit) { :exit } else { :entrance }
  Goal {
    places: store.positions_where(place => is_usable(place, kind)),
    refusal: "you can't get out: no {kind.name} that's 60 cm wide can be reached",
  }
}

fn is_usable(door: Place, kind: Kind) -> Bool {
  opening = door.region.bounds()
  door.kind == kind and opening.along(opening.long_axis()).length() >= narrowest_walkway
}

// Fails if there are none. A goal that's in no area is named before one that's in the wrong area.
fn areas_with_all(goals: [Goal], store: Store, take areas: List<Area>) -> List<Area> {
  if goals.first_where(goal => not areas.any(area => goal.is_in(store, area))) is some(goal) {
    fail Problem { message: goal.refusal }
  }

  for goal in goals {
    areas.retain(area => goal.is_in(store, area))
    if areas.is_empty() {
      fail Problem { message: "{goal.refusal} from the entrance that the rest of your list needs" }
    }
  }

  areas
}
