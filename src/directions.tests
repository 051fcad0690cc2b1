import ./samples { cramped, english, route_for, shop, some_names, strewn }
import ./store { Place }

fn directions_for(store: Store, list: Str) -> Text {
  write(route_for(store, list), store, labels.assign(store.places, english()))
}

test "a trip in full" {
  store = shop("""
    entrance,Way in,,1,0,2.01,0,
    exit,Way out,,20,1,0,2,
    counter,Deli,,0,9,4,1,
    counter,Checkout,,0.7,1,1,2,
    aisle,Jam,,3,6,1,1,
    aisle,Tea,,2.5,4,1,1,
    aisle,Too far,,0,4,0.99,1,
    """)
  expect directions_for(store, "Deli") == """
    Route.
    Shop.
    Turns and hands are your own, but the walls are named as you face the back of the store.
    The route is 32.8 metres: Way in, then Deli, then Checkout, then Way out.

    Start at Way in, label W I, 0.3 metres inside its middle. With your back to it, you face the back wall.

    1. Make no turn, so that you face the back wall. Walk 8.4 metres. On your left, you pass Checkout. On your right, you pass Tea, then Jam.
    Stop 1: Deli, label D E, is straight ahead. You already face it.

    2. Turn around, so that you face the front wall. Walk 6.7 metres. On your left, you pass Jam, then Tea. On your right, you pass Checkout.
    Pay here: Checkout, label C H, is on your right. Turn right to face it.

    3. Turn around, so that you face the right wall. Walk 17.7 metres.
    Leave here: Way out, label W O, is straight ahead. You already face it.

    """
}

// Someone who knows only what she's told. She faces along (dx, dy).
data Listener { x: Int, y: Int, dx: Int, dy: Int }

fn Listener.turn(edit self, words: Str) {
  (dx, dy) = (@dx, @dy)
  if words.contains("Turn left") {
    @dx = -dy
    @dy = dx
  }

  if words.contains("Turn right") {
    @dx = dy
    @dy = -dx
  }

  if words.contains("Turn around") {
    @dx = -dx
    @dy = -dy
  }
}

fn Listener.wall(self) -> Str {
  if @dx == 0 { ["front", "back"][(@dy + 1) / 2] } else { ["left", "right"][(@dx + 1) / 2] }
}

// The point that's this far ahead of her, and this far to her left.
fn Listener.reach(self, ahead: Int, left: Int) -> Rect {
  Rect.at(@x + ahead * @dx - left * @dy, @y + ahead * @dy + left * @dx, 0, 0)
}

// She goes a centimetre at a time with her arms out, and says what she has felt.
fn Listener.walk(edit self, centimetres: Int, store: Store) -> Text {
  var felt = List.filled(2, List<Int>())
  for _ in 0..centimetres {
    (body, middle) = (@reach(10, 0).grown(300), @reach(5, 0))
    expect store.floor.holds(body)
    for hand, tip in [@reach(5, 1000), @reach(5, -1000)] {
      var touched = List<(Int, Int)>()
      arm = Rect.around([middle, tip])
      for at, place in store.places {
        for part in place.region.parts {
          expect not part.overlaps(body)
          if not place.kind.is_door and part.touches(arm) and part.gap_to(middle) is some(gap) {
            touched.push((gap.span.length(), at))
          }
        }
      }

      for (_, at) in touched.sorted() { felt[hand].push_unique(at) }
    }

    @x += 10 * @dx
    @y += 10 * @dy
  }

  var words = ""
  for hand, side in ["left", "right"] {
    names = felt[hand].map(at => store.places[at].name)
    if not names.is_empty() {
      words.add(" On your {side}, you pass {names.join(", then ")}.")
    }
  }

  words
}

fn place_named_in(line: Str, store: Store) -> Place {
  names = labels.assign(store.places, english())
  at = names.find_where(label => line.contains(", label {label.spoken()},")) else panic("no label")
  expect line.contains(" {store.places[at].name}, label")
  store.places[at]
}

fn come_in(line: Str, store: Store) -> Listener {
  door = place_named_in(line, store)
  (x, y) = (door.region.bounds().x.middle() / 10 * 10, door.region.bounds().y.middle() / 10 * 10)
  expect door.kind is :entrance
  [(1, 0), (-1, 0), (0, 1), (0, -1)]
      .map(((dx, dy)) => Listener { x: x + 300 * dx, y: y + 300 * dy, dx, dy })
      .first_where(listener => line.ends_with("you face the {listener.wall()} wall."))
    else panic("she's told which wall she faces")
}

// Returns the places that she ends up facing.
fn follow(text: Str, store: Store) -> List<Place> {
  lines = text.lines().filter(line => not line.is_empty())
  var listener = come_in(lines[4], store), faced = List<Place>(), steps = 0, walked = 0
  for line in lines[5..] {
    if line.cut_text(" Walk ") is (opening, some(rest)) {
      steps += 1
      listener.turn(opening)
      expect opening.starts_with("{steps}. ") and opening.ends_with("the {listener.wall()} wall.")
      distance = rest.cut(' ').0.to_float() else panic("it's a number")
      centimetres = (100.0 * distance).round().to_int() else panic("it's small")
      expect rest == "{metres(10 * centimetres)}.{listener.walk(centimetres, store)}"
      walked += centimetres
    } else {
      place = place_named_in(line, store)
      listener.turn(line)
      expect place.region.parts.any(part => part.holds(listener.reach(300, 0)))
      faced.push(place)
    }
  }

  expect lines[3].starts_with("The route is {metres(10 * walked)}: ")
  faced
}

test "following the words takes you to every stop, the checkout and the way out" (seed: u32) {
  store = if each(true, false) { cramped(seed) } else { strewn(seed, 40) }
  names = some_names(store, seed, 4)
  text = directions_for(store, names.join("\n")) catch _ { return }
  faced = follow(text, store)
  for name in names.filter(name => not name.starts_with("Checkout")) {
    expect faced.any(place => place.name == name)
  }

  expect faced[faced.size - 1].kind is :exit | :entrance
  if store.places.any(place => place.name.starts_with("Checkout")) {
    expect faced[faced.size - 2].name.starts_with("Checkout")
  }
}
