import ./samples { shop }

const here = Point { x: 1000, y: 1000 }
const there = Point { x: 9000, y: 1000 }

fn way_past(rows: Str) -> (List<(Side, Int)>, Int) {
  arrival = Paths.new(shop(rows), [here, there]).arrivals([Start { point: here }], [there])[0]
  (arrival.stretches.map(stretch => (stretch.heading, stretch.length)), arrival.cost)
}

test "a path may brush past a fixture, and has to go around one that's a centimetre closer" {
  expect way_past("aisle,A,,4,1.3,1,5,") == ([(:right, 8000)], 8000)
  expect way_past("aisle,A,,4,1.29,1,5,") == ([(:front, 10), (:right, 8000), (:back, 10)], 12_020)
}

test "a longer path is taken if it saves 2 metres a turn" {
  // Weaving between these takes 11 metres and six turns.
  weave = "aisle,A,,2,0,1,1.7,\naisle,B,,6,0,1,1.7,\naisle,C,,4,1.8,1,"
  expect way_past("{weave}4.39,") == ([(:back, 5490), (:right, 8000), (:front, 5490)], 22_980)
  expect way_past("{weave}4.41,").1 == 11_000 + 6 * 2000
}

test "a start's own cost counts" {
  goal = Point { x: 2000, y: 1000 }
  paths = Paths.new(shop(""), [here, there, goal])
  starts = [Start { point: here, cost: 6510 }, Start { point: there, cost: 500 }]
  expect paths.arrivals(starts, [goal])[0].from == there
  expect paths.costs_to(starts, [goal, here]) == [7500, 6510]
  expect paths.find_nearest([Start { point: there }], [here, goal]) == 1
}
