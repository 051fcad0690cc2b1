import ./samples { shop }

const rows = """
  aisle,Tea,,1,2,1,1,
  counter,Café bar,,3,2,1,1,
  counter,TEA,,5,2,1,1,
  counter,Checkout 1,,7,2,1,1,
  counter,CHECKOUTS,,9,2,1,1,
  aisle,Checkout sweets,,11,2,1,1,
  counter,Self checkout,,13,2,1,1,
  """

fn list_of(text: Str) -> ShoppingList { ShoppingList.read(text, shop(rows)) }

test "case, spaces, blank lines and repeats don't matter" {
  expect list_of("\u{feff} CAFE\u{301}  BAR\u{a0}\r\n\r\n \t\ntea\nTea \ncafé bar").stops
    == [Errand { name: "CAFE\u{301}  BAR", places: [1] }, Errand { name: "tea", places: [0, 2] }]
}

test "a checkout on the list is where you pay, and isn't a stop" {
  list = list_of("checkout 1\nCheckout sweets\nSelf checkout")
  expect list.stops.map(stop => stop.name) == ["Checkout sweets", "Self checkout"]
  expect list.places_to_pay(shop(rows)) == [3]
  expect list_of("Tea").places_to_pay(shop(rows)) == [3, 4]
  expect list_of("Checkouts").stops.is_empty()
}

test "an empty list is refused, and so is the first unknown name" {
  expect list_of(each("", " \n\n")) fails Problem { message: "the shopping list is empty" }
  expect list_of("Tea\n Coffee \nJam") fails Problem {
    message: "the store has no place called \"Coffee\"",
  }
}
