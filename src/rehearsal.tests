import ./samples { jumbled, route_for, shop, some_names, strewn }
import ./shopping { Errand }

const rows = """
  entrance,In,,1,0,2,0,
  counter,Tea,,0,9,4,1,
  counter,Checkout,,2.3,1,1,2,
  aisle,Jam,,0.7,4,1,1,
  """

fn just_tea() -> ShoppingList { ShoppingList.read("Tea", shop(rows)) }

fn to_tea() -> Route { route_for(shop(rows), "Tea") }

test "a centimetre of overlap is caught, and so is a narrow door or the wrong one" {
  expect is_safe(to_tea(), shop(rows))
  changed = each(
    rows.replace("0.7,4", "0.71,4"),
    rows.replace("1,0,2,0", "1.7,0,0.59,0"),
    rows.replace("entrance", "door"),
    rows + "\nexit,Out,,9,0,2,0,",
  )
  expect not is_safe(to_tea(), shop(changed))
}

test "a stretch that's short, missing or the wrong way is caught" {
  var route = to_tea()
  edit leg = route.legs[each(0..3)]
  match each(0..3) {
    0 => leg.stretches[0].length -= 10
    1 => leg.stretches.clear()
    else => leg.stretches[0].heading = :right
  }

  expect not is_safe(route, shop(rows))
}

test "a missed stop or checkout is caught, and so is facing away from one" {
  var route = to_tea()
  expect is_complete(route, just_tea(), shop(rows))
  match each(0..4) {
    0 => route.legs[0].to = route.legs[1].to
    1 => route.legs[1].to = route.legs[0].to
    2 => _ = route.legs.remove(1)
    else => route.legs[0].to.facing = :left
  }

  expect not is_complete(route, just_tea(), shop(rows))
}

test "paying at anything but a checkout counter is caught, even if the list allows it" {
  list = ShoppingList { ..just_tea(), checkouts: [Errand { name: "Checkout", places: [2] }] }
  expect is_complete(to_tea(), list, shop(rows))
  other = each("aisle,Checkout", "obstacle,Checkout", "counter,Deli")
  expect not is_complete(to_tea(), list, shop(rows.replace("counter,Checkout", other)))
}

test "any route that's found passes, among shapes of any kind" (seed: u32) {
  store = if each(true, false) { strewn(seed, 40) } else { jumbled(seed, 60) }
  list = ShoppingList.read(some_names(store, seed, 3).join("\n"), store)
  route = Route.plan(store, list) catch _ { return }
  expect is_safe(route, store) and is_complete(route, list, store)
}
