import random
import ./pacing
import ./samples { cramped, route_for, shop, some_names }

const way_in = "entrance,In,,1,0,2,0,"

// The places in order and the length, or else the refusal.
fn outcome(rows: Str, list: Str) -> Text {
  route = route_for(shop(rows), list) catch e { return e.message }
  spots: List<Spot> = [route.entrance] + route.legs.map(leg => leg.to)
  "{spots.map(spot => copy shop(rows).places[spot.place].name).join(", ")}: {route.length()}"
}

test "you leave by an exit, or by an entrance if the store has none" {
  rows = "{way_in}\ncounter,Tea,,0,9,4,1,\ndoor,Staff,,0,7,0,1,"
  expect outcome(rows, "Tea") == "In, Tea, In: 16800"
  expect outcome("{rows}\nentrance,Side,,0,5,0,1,", "Tea") == "Side, Tea, Side: 9800"
  expect outcome("{rows}\nexit,Out,,18,0,0.6,0,", "Tea") == "In, Tea, Out: 33100"
}

test "you pay at the best checkout, or at one that's on the list" {
  rows = "{way_in}\ncounter,Tea,,0,9,4,1,\ncounter,Checkout 1,,2.3,1,1,2,\ncounter,Checkout 2,,9.3,1,1,2,"
  expect outcome(rows, "Tea") == "In, Tea, Checkout 1, In: 16800"
  expect outcome(rows, "Checkout 2\nTea") == "In, Tea, Checkout 2, In: 30800"
  expect outcome(rows, "Checkout 2\nCheckout 1") == "In, Checkout 1, In: 3400"
  expect route_for(shop(rows), "Tea").legs.map(leg => leg.purpose) == [:stop(1), :pay, :leave]
}

test "a door can be a stop, even the one that you came in by" {
  expect outcome(way_in, "In") == "In, In, In: 0"
  expect outcome("{way_in}\ndoor,Hatch,,5,0,0.4,0,", "Hatch") == "In, Hatch, In: 6400"
}

// A barrier runs from front to back, with Tea on its left and the rest on its right.
const divided = """
  obstacle,Barrier,,10,0,1,10,
  aisle,Tea,,5,4,1,2,
  aisle,Jam,,13,4,1,2,
  aisle,Nuts,,16,4,1,2,
  """

test "a trip that can't be made says why" {
  expect outcome("{divided}\n{each("", "entrance,In,,1,0,0.59,0,", "exit,Out,,1,0,2,0,")}", "Tea")
    == "you can't get in: no entrance is 60 cm wide with room to stand inside its middle"

  rows = "{way_in}\n{divided}"
  expect outcome(rows, "Tea\nnuts\nJam") == `"nuts" can't be reached`
  expect outcome("{rows}\ncounter,Checkout,,15,1,1,1,", "Tea")
    == "you can't pay: no checkout can be reached"
  expect outcome("{rows}\ncounter,Checkout,,15,1,1,1,\ncounter,Checkout 2,,5,1,1,1,", "Checkout")
    == `you can't pay: "Checkout" can't be reached`
  expect outcome("{rows}\nexit,Out,,{each("15,0,2,0", "5,0,0.59,0")},", "Tea")
    == "you can't get out: no exit that's 60 cm wide can be reached"
}

test "where entrances lead to separate parts of the floor, the whole trip is in one" {
  rows = "{way_in}\nentrance,Far,,18,0,2,0,\n{divided}"
  expect outcome(rows, "Nuts") == "Far, Nuts, Far: 12800"
  expect outcome(rows, "Tea\nJam")
    == `"Jam" can't be reached from the entrance that the rest of your list needs`
}

fn cost_of(route: Route) -> Int {
  route.length() + 2000 * route.legs.sum(leg => max(leg.stretches.size - 1, 0))
}

fn expect_as_paced(store: Store, names: [Text]) {
  best = pacing.least_cost(store, names)
  route = route_for(store, names.join("\n")) catch _ {
    expect best is none
    return
  }

  expect best == cost_of(route)
}

test "a route costs what the best one does when it's paced out, or else there's none" (seed: u32) {
  set_time_limit(120s)
  store = cramped(seed)
  expect_as_paced(store, some_names(store, seed, each(1, 2, 3, 5)))
}

test "that holds when places of any kind have a checkout's name" (seed: u32) {
  set_time_limit(120s)
  var store = cramped(seed), rng = random.new(seed)
  for edit place in store.places {
    if rng.chance(0.6) { place.name = "Checkout {rng.below(2)}" }
    if not place.kind.is_door {
      place.kind = [store.Kind.counter, :aisle, :obstacle][rng.below(3)]
    }
  }

  expect_as_paced(store, some_names(store, seed, each(1, 3)))
}

// Bays along the back wall, at these distances from the left in decimetres, and a list of them all.
// You stand on one line for them and for both doors, so no walk has a turn that counts.
fn along_the_back(positions: [Int]) -> Int {
  rows = positions.map(x => "counter,Bay {x},,{x / 10}.{x % 10},9.98,0.1,0.02,")
  doors = "entrance,In,,0,9.38,0,0.6,\nexit,Out,,20,9.38,0,0.6,"
  store = shop("{doors}\n{rows.join("\n")}")
  cost_of(route_for(store, positions.map(x => "Bay {x}").join("\n")))
}

test "a long list in a poor order is put in a better one" (seed: u32) {
  var positions = List.filled_by(each(8, 13, 30), at => 10 + 6 * at), rng = random.new(seed)
  rng.shuffle(edit positions)
  expect along_the_back(positions) == 19_400
}

// Hatches in the front wall, at these distances from the left in decimetres. You come in 4 metres
// from the left and go out at 19, so going to the nearest first leaves one at 0 until last.
fn along_the_front(positions: [Int]) -> Int {
  rows = positions.map(x => "door,Hatch {x},,{x / 10}.{x % 10},0,0.6,0,")
  doors = "entrance,In,,3,0,2,0,\nexit,Out,,18,0,2,0,"
  store = shop("{doors}\n{rows.join("\n")}")
  cost_of(route_for(store, positions.map(x => "Hatch {x}").join("\n")))
}

test "12 stops get the best order, and 13 get no worse than the list's" {
  onward = List.filled_by(12, at => 50 + 10 * at)
  expect along_the_front(onward[..11] + [0]) == 3700 + 18_700
  expect along_the_front([0] + onward) == 3700 + 18_700
}
