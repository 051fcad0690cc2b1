// Walks a finished route through the store. It knows nothing of how the route was found.
import ./geometry { Point, Rect }
import ./paths { Stretch }
import ./route { Leg, Route }
import ./shopping { ShoppingList, is_checkout }
import ./spots { Spot }
import ./store { Kind, Store }

// Whether you can walk the route from door to door, without going through anything.
pub fn is_safe(route: Route, store: Store) -> Bool {
  claim if result { never_collides(route, store) }

  last = route.legs.last() else return false
  way_out: Kind = if store.places.any(place => place.kind is :exit) { :exit } else { :entrance }
  is_unbroken(route)
    and is_at_wide_door(route.entrance, :entrance, store)
    and is_at_wide_door(last.to, way_out, store)
    and route.legs.all(leg => leg.stretches.all(stretch => is_clear(stretch, store)))
}

// Whether the route stands at each stop, and then at a checkout if you have to pay.
pub fn is_complete(route: Route, list: ShoppingList, store: Store) -> Bool {
  claim if result { pays_only_at_checkouts(route, store) }

  (stops, checkouts) = (route.legs.first_items(list.stops.size), list.places_to_pay(store))
  is_paid = match route.legs[stops.size..] {
    [_] => checkouts.is_empty()
    [pay, _] => checkouts.has(pay.to.place)
    else => false
  }

  is_paid
    and list.stops.all(stop => stops.any(leg => stop.places.has(leg.to.place)))
    and route.legs.all(leg => is_at_place(leg.to, store))
    and route.legs.all(leg => leg.purpose is not :pay or is_checkout(store.places[leg.to.place]))
}

// Each stretch begins where you are, and each leg ends at its spot.
fn is_unbroken(route: Route) -> Bool {
  var here = route.entrance.point
  for leg in route.legs {
    for stretch in leg.stretches {
      if stretch.from != here or stretch.length <= 0 or stretch.length % 10 != 0 { return false }
      here = stretch.to()
    }

    if here != leg.to.point { return false }
  }

  true
}

fn is_at_place(spot: Spot, store: Store) -> Bool {
  ahead = spot.facing.walk(spot.point, 300).bounds()
  store.places[spot.place].region.parts.any(part => part.holds(ahead))
}

fn is_at_wide_door(spot: Spot, kind: Kind, store: Store) -> Bool {
  door = store.places[spot.place]
  door.kind == kind and door.region.bounds().holds(spot.facing.of(spot.point.bounds().grown(300)))
}

fn is_clear(stretch: Stretch, store: Store) -> Bool {
  claim if result { fits_all_along(stretch, store) }

  swept = Rect.between(stretch.from, stretch.to()).grown(300)
  store.floor.holds(swept)
    and store.places.all(place => place.region.parts.all(part => not part.overlaps(swept)))
}

pub spec fn pays_only_at_checkouts(route: Route, store: Store) -> Bool {
  every leg in route.legs {
    if leg.purpose is :pay { is_checkout(store.places[leg.to.place]) }
  }
}

// At every millimetre of the way, a 60 cm square around you is inside the walls and off all places.
pub spec fn never_collides(route: Route, store: Store) -> Bool {
  every leg in route.legs {
    every stretch in leg.stretches { fits_all_along(stretch, store) }
  }
}

spec fn fits_all_along(stretch: Stretch, store: Store) -> Bool {
  (x, y) = (stretch.from.x, stretch.from.y)
  every gone in 0..=stretch.length {
    match stretch.heading {
      :left => fits_at(x - gone, y, store)
      :right => fits_at(x + gone, y, store)
      :front => fits_at(x, y - gone, store)
      :back => fits_at(x, y + gone, store)
    }
  }
}

spec fn fits_at(x: Int, y: Int, store: Store) -> Bool {
  store.floor.x.low + 300 <= x <= store.floor.x.high - 300
    and store.floor.y.low + 300 <= y <= store.floor.y.high - 300
    and every place in store.places {
      every part in place.region.parts {
        x + 300 <= part.x.low
          or part.x.high <= x - 300
          or y + 300 <= part.y.low
          or part.y.high <= y - 300
      }
    }
}
