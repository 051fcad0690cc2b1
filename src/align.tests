import ./samples { shop, strewn }

fn parts_of(rows: Str) -> List<List<Rect>> {
  simplified(shop(rows)).places.map(place => place.region.parts)
}

test "ragged shelf ends are lined up" {
  expect parts_of("aisle,A,,1,2,1,5,\naisle,B,,4,2.1,1,5.1,\naisle,C,,7,2.3,1,5,") == [
    [Rect.at(1000, 2000, 1000, 5000)],
    [Rect.at(4000, 2000, 1000, 5000)],
    [Rect.at(7000, 2300, 1000, 5000)],
  ]
}

test "a shallow notch and a small bump are smoothed away" {
  notched = "counter,A,,,,,,1 1; 2 1; 2 1.1; 3 1.1; 3 1; 5 1; 5 2; 4 2; 4 2.2; 3 2.2; 3 2; 1 2"
  expect parts_of(notched) == [[Rect.at(1000, 1000, 4000, 1000)]]
}

test "a thin rail and a crack both survive" {
  expect parts_of("obstacle,Rail,,0.01,2,0.05,5,\naisle,A,,0.07,2,1,5,")
    == [[Rect.at(10, 2000, 50, 5000)], [Rect.at(70, 2000, 1000, 5000)]]
}

test "what touched still touches, nothing else does, and nothing changes sides" (seed: u32) {
  store = strewn(seed, 25)
  simple = simplified(store)
  for i, a in store.places {
    for side, wall in store.walls() {
      expect simple.places[i].region.touches(Region.line(simple.walls()[side]))
        == a.region.touches(Region.line(wall))
    }

    for j, b in store.places {
      (new_a, new_b) = (simple.places[i].region, simple.places[j].region)
      expect new_a.touches(new_b) == a.region.touches(b.region)
      for axis in Axis.all {
        if a.region.bounds().along(axis).high <= b.region.bounds().along(axis).low {
          expect new_a.bounds().along(axis).high <= new_b.bounds().along(axis).low
        }
      }
    }
  }
}

test "a slanted way into a yard stays open, though squaring off left only a crack of it" {
  // The slot through this ring's front is 78 cm wide, and 10 cm once its sides are square.
  ring = "counter,Ring,,,,,,2 2; 4 2; 5 3; 3 3; 3 8; 9 8; 9 3; 6.1 3; 5.1 2; 10 2; 10 9; 2 9"
  expect parts_of(ring) == [shop(ring).places[0].region.parts]
}

test "a slit that's really so narrow is smoothed away" {
  slit = "counter,A,,,,,,1 1; 2 1; 2 2; 2.1 2; 2.1 1; 5 1; 5 3; 1 3"
  expect parts_of(slit) == [[Rect.at(1000, 1000, 4000, 2000)]]
}

test "a spot near the end of a side stays beside it, when that end is lined up" {
  store = shop("aisle,A,,1,2,1,5,\naisle,B,,4,2,1,5.2,")
  expect carried_along(store, [Point { x: 3700, y: 7100 }, Point { x: 3700, y: 7500 }])
    == [Point { x: 3700, y: 7000 }, Point { x: 3700, y: 7500 }]
}
