import ./lanes { find_areas }
import ./pacing
import ./samples { cramped, shop }

// Where you'd stand for the first place, if you set out from the back right corner.
fn stands(rows: Str) -> List<(Int, Int, Side)> {
  store = shop(rows)
  areas = find_areas(store)
  area = areas.first_where(area => area.lanes.any(lane => lane.holds(Point { x: 19_700, y: 9700 })))
    else panic("that corner is free")
  spots_at(store, area, 0)
    .map(spot => (spot.point.x, spot.point.y, spot.facing))
    .sorted_by(((x, y, _)) => (x, y))
}

test "you stand at the middle of either long side" {
  expect stands("aisle,Tea,,3,4,1,5,") == [(2700, 6500, :right), (4300, 6500, :left)]
  expect stands("obstacle,Rail,,3,4,2,0.05,") == [(4000, 3700, :back), (4000, 4350, :front)]
}

test "a pillar moves you along the side, as little as it can" {
  milk = "counter,Milk,,0,2,1,6,"
  expect stands("{milk}\nobstacle,Pillar,,1,4.4,0.5,0.8,") == [(1300, 5500, :left)]
  expect stands("{milk}\nobstacle,Pillar,,1,4.6,0.5,0.8,")
    == [(1300, 4300, :left), (1300, 5700, :left)]
}

test "a long side that has room, but no way to it, gives way to a short one" {
  pen = "obstacle,Pen,,,,,,1 3.9; 3 3.9; 3 0; 3.1 0; 3.1 4; 1 4"
  expect stands("counter,Milk,,0,0,1,4,\n{pen}") == [(500, 4300, :front)]
  expect stands("counter,Milk,,0,0,1,4,\n{pen}\nobstacle,Box,,0,4.59,2,1,").is_empty()
}

test "you stand inside a door's middle or not at all, on a whole centimetre" {
  expect stands("door,Toilets,,20,4,0,1.25,") == [(19_700, 4620, :right)]
  expect stands("entrance,Way in,,1,0,4,0,\nobstacle,Post,,3.2,0.5,0.1,0.1,").is_empty()
}

test "each of the longest sides offers the spots nearest its own middle" {
  tea = "aisle,Tea,,4,0,1,9,"
  expect stands("aisle,Tea,,4,1,1,8,\nobstacle,Pillar,,3.6,4.9,0.4,0.4,")
    == [(3700, 4600, :right), (5300, 5000, :left)]

  // However far off the middle that is, it beats the middle of a shorter side.
  expect stands("{tea}\nobstacle,Bins,,3,0,1,8.7,\nobstacle,Crates,,5,0,1,8,")
    == [(3700, 9000, :right), (5300, 8300, :left)]
}

test "the spots on offer are those found by pacing out each side" (seed: u32) {
  set_time_limit(120s)
  store = cramped(seed)
  for area in find_areas(store) {
    lane = area.lanes[0]
    start = Point.on(lane.axis, lane.span.low, lane.across)
    for at, place in store.places {
      expect Set.of(spots_at(store, area, at).map(spot => spot.point))
        == Set.of(pacing.stands_from(start, place, store))
    }
  }
}
