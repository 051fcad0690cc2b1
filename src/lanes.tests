import ./listing
import ./samples { shop, strewn }

test "a gap of 60 cm joins two parts of the floor, and one of 59 cm doesn't" {
  expect find_areas(shop("aisle,A,,0,3,2,1,\naisle,B,,2.6,3,17.4,1,")).size == 1
  expect find_areas(shop("aisle,A,,0,3,2,1,\naisle,B,,2.59,3,17.41,1,")).size == 2
}

test "a square can't slip between two corners that are 70 cm apart on the diagonal" {
  expect find_areas(shop("aisle,A,,0,3,4,1,\naisle,B,,4.5,4.5,15.5,1,")).size == 2
}

test "a store that's under 60 cm wide has no lanes" {
  expect find_areas(listing.read_store("kind,name,x,y,width,depth\nstore,Slot,0,0,0.59,9"))
    .is_empty()
}

test "your square fits all along a lane, and no farther" (seed: u32) {
  store = strewn(seed, 25)
  for lane in find_lanes(store, []) {
    (low, high) = (lane.span.low, lane.span.high)
    expect fits(store, lane, low, high)
    expect not fits(store, lane, low - 1, high) and not fits(store, lane, low, high + 1)
  }
}

fn fits(store: Store, lane: Lane, low: Int, high: Int) -> Bool {
  (from, to) = (Point.on(lane.axis, low, lane.across), Point.on(lane.axis, high, lane.across))
  swept = Rect.between(from, to).grown(300)
  store.floor.holds(swept)
    and not store.places.any(place => place.region.parts.any(part => part.overlaps(swept)))
}
