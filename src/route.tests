import ./samples { shop }

const way_in = "entrance,In,,1,0,2,0,"

fn planned(rows: Str, list: Str) -> Route {
  store = shop(rows)
  Route.plan(store, ShoppingList.read(list, store))
}

// The places in order and the length, or else the refusal.
fn outcome(rows: Str, list: Str) -> Text {
  route = planned(rows, list) catch e { return e.message }
  spots: List<Spot> = [route.entrance] + route.legs.map(leg => leg.to)
  "{spots.map(spot => copy shop(rows).places[spot.place].name).join(", ")}: {route.length()}"
}

test "you leave by an exit, or by an entrance if the store has none" {
  rows = "{way_in}\ncounter,Tea,,0,9,4,1,\ndoor,Staff,,0,7,0,1,"
  expect outcome(rows, "Tea") == "In, Tea, In: 16800"
  expect outcome("{rows}\nentrance,Side,,0,5,0,1,", "Tea") == "Side, Tea, Side: 9800"
  expect outcome("{rows}\nexit,Out,,18,0,0.6,0,", "Tea") == "In, Tea, Out: 33100"
}

test "you pay at the best checkout, or at one that's on the list" {
  rows = "{way_in}\ncounter,Tea,,0,9,4,1,\ncounter,Checkout 1,,2.3,1,1,2,\ncounter,Checkout 2,,9.3,1,1,2,"
  expect outcome(rows, "Tea") == "In, Tea, Checkout 1, In: 16800"
  expect outcome(rows, "Checkout 2\nTea") == "In, Tea, Checkout 2, In: 30800"
  expect outcome(rows, "Checkout 2\nCheckout 1") == "In, Checkout 1, In: 3400"
  expect planned(rows, "Tea").legs.map(leg => leg.purpose) == [:stop, :pay, :leave]
}

test "a door can be a stop, even the one that you came in by" {
  expect outcome(way_in, "In") == "In, In, In: 0"
  expect outcome("{way_in}\ndoor,Hatch,,5,0,0.4,0,", "Hatch") == "In, Hatch, In: 6400"
}

// A barrier runs from front to back, with Tea on its left and the rest on its right.
const divided = """
  obstacle,Barrier,,10,0,1,10,
  aisle,Tea,,5,4,1,2,
  aisle,Jam,,13,4,1,2,
  aisle,Nuts,,16,4,1,2,
  """

test "a trip that can't be made says why" {
  expect outcome("{divided}\n{each("", "entrance,In,,1,0,0.59,0,", "exit,Out,,1,0,2,0,")}", "Tea")
    == "you can't get in: no entrance is 60 cm wide with room to stand inside its middle"

  rows = "{way_in}\n{divided}"
  expect outcome(rows, "Tea\nnuts\nJam") == `"nuts" can't be reached`
  expect outcome("{rows}\ncounter,Checkout,,15,1,1,1,", "Tea")
    == "you can't pay: no checkout can be reached"
  expect outcome("{rows}\ncounter,Checkout,,15,1,1,1,\ncounter,Checkout 2,,5,1,1,1,", "Checkout")
    == `you can't pay: "Checkout" can't be reached`
  expect outcome("{rows}\nexit,Out,,{each("15,0,2,0", "5,0,0.59,0")},", "Tea")
    == "you can't get out: no exit that's 60 cm wide can be reached"
}

test "where entrances lead to separate parts of the floor, the whole trip is in one" {
  rows = "{way_in}\nentrance,Far,,18,0,2,0,\n{divided}"
  expect outcome(rows, "Nuts") == "Far, Nuts, Far: 12800"
  expect outcome(rows, "Tea\nJam")
    == `"Jam" can't be reached from the entrance that the rest of your list needs`
}
