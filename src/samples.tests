// Inputs that the tests of several modules share.
import random
import ./braille { Cell, Code }
import ./listing
import ./route { Route }
import ./shopping { ShoppingList }
import ./store { Store }

pub const english_table: Str = embed "../examples/english.csv"

pub fn english() -> Code {
  Code.read(english_table) catch e { panic("{e.message}") }
}

// The cells as Unicode's braille characters, which are easier to compare by eye.
pub fn shown(cells: [Cell]) -> Text {
  cells.map(cell => if cell == 0 { " " } else { "{Char.of(0x2800 + u32(cell)) else '?'}" }).join("")
}

const heading = "kind,name,department,x,y,width,depth,corners"

// A store of 20 by 10 metres, with these rows.
pub fn shop(rows: Str) -> Store {
  listing.read_store("{heading}\nstore,Shop,,0,0,20,10,\n{rows}") catch e { panic("{e.message}") }
}

// A store with things strewn at random. They're on a coarse grid, give or take a few centimetres,
// so that many touch, nearly touch or nearly line up.
pub fn strewn(seed: Int, attempts: Int) -> Store {
  var rng = random.new(seed)
  (width, depth) = (rng.between(4, 16) * 100, rng.between(4, 16) * 100)
  with_rows_that_fit(
    width,
    depth,
    List.filled_by(attempts, number => random_row(edit rng, number, width, depth)),
  )
}

// A cramped store of spiky and slanted shapes, on a grid that's often fine enough for its edges to
// be lined up.
pub fn jumbled(seed: Int, attempts: Int) -> Store {
  var rng = random.new(seed)
  (step, size) = ([5, 10, 15, 25, 40][rng.below(5)], rng.between(6, 20))
  rows = List.filled_by(attempts, number => {
    (x, y, reach) = (rng.below(size), rng.below(size), rng.between(1, 8))
    (along, length) = (metres(x * step), metres(reach * step))
    wall = metres(rng.below(2) * size * step)
    door = "{["entrance", "exit", "door"][rng.below(3)]},Door {number},"
    fixture = "counter,Counter {number},Department {rng.below(9)}"
    match rng.below(12) {
      0 => "{door},{along},{wall},{length},0,"
      1 => "{door},{wall},{along},0,{length},"
      2 | 3 => "{fixture},{along},{metres(y * step)},{length},{metres(rng.between(1, 3) * step)},"
      else => {
        corners =
          star(edit rng, reach).map(((a, b)) => "{metres((x + a) * step)} {metres((y + b) * step)}")
        "{fixture},,,,,{corners.join(";")}"
      }
    }
  })

  with_rows_that_fit(size * step, size * step, rows)
}

// A ragged row of spiky and slanted shapes, with only cracks between the boxes around them.
pub fn huddled(seed: Int) -> Store {
  var rng = random.new(seed), rows = List<Text>(), left = 0
  for number in 0..6 {
    (corners, front) = (star(edit rng, 14), rng.below(14))
    xs = corners.map(((x, _)) => x)
    shift = left - (xs.min() else 0)
    listed = corners.map(((x, y)) => "{metres(10 * (x + shift))} {metres(10 * (y + front))}")
    rows.push("counter,Counter {number},,,,,,{listed.join(";")}")
    left = (xs.max() else 0) + shift + rng.between(1, 6)
  }

  with_rows_that_fit(1200, 300, rows)
}

// Boxes and leaning shelves in a row, with gaps of any width, listed in any order. The store is so
// vast that none of those gaps would show if it were drawn to scale.
pub fn lined_up(seed: Int) -> Store {
  var rng = random.new(seed), rows = List<Text>(), left = 0
  is_turned = rng.chance(0.5)
  for number in 0..5 {
    left += 5 * rng.between(1, 16)
    lean = if rng.chance(0.5) { 0 } else { 10 * rng.between(5, 9) }
    (front, back) = if lean > 0 { (100, 900) } else { [(100, 200), (800, 900)][rng.below(2)] }
    (near, far) = if rng.chance(0.5) { (left, left + lean) } else { (left + lean, left) }
    corners = [(near, front), (near + 100, front), (far + 100, back), (far, back)]
    listed = corners.map(((x, y)) => if is_turned {
      "{metres(y)} {metres(x)}"
    } else {
      "{metres(x)} {metres(y)}"
    })

    rows.push("counter,Counter {number},,,,,,{listed.join(";")}")
    left += 100 + lean
  }

  rng.shuffle(edit rows)
  with_rows_that_fit(50_000, 50_000, rows)
}

// A small store of boxes and Ls on a grid of 20 cm, with several doors. Many places share a name.
pub fn cramped(seed: Int) -> Store {
  var rng = random.new(seed)
  size = 20 * rng.between(14, 22)
  rows = List.filled_by(14, number => {
    (x, y) = (20 * rng.below(size / 20 - 3), 20 * rng.below(size / 20 - 3))
    if number < 4 {
      kind = ["entrance", "exit", "door"][if number == 0 { 0 } else { rng.below(3) }]
      (wall, width) = (metres(rng.below(2) * size), metres(20 * rng.between(2, 6)))
      box = if rng.chance(0.5) {
        "{metres(x)},{wall},{width},0"
      } else {
        "{wall},{metres(y)},0,{width}"
      }

      return "{kind},Door {number},,{box},"
    }

    name = if rng.chance(0.2) { "Checkout {rng.below(2)}" } else { "Shelf {rng.below(7)}" }
    (right, back) = (x + 20 * rng.between(1, 5), y + 20 * rng.between(1, 5))
    corners: List<(Int, Int)> = if min(right - x, back - y) > 20 and rng.chance(0.3) {
      [(x, y), (right, y), (right, y + 20), (x + 20, y + 20), (x + 20, back), (x, back)]
    } else {
      [(x, y), (right, y), (right, back), (x, back)]
    }

    "counter,{name},,,,,,{corners.map(((a, b)) => "{metres(a)} {metres(b)}").join(";")}"
  })

  with_rows_that_fit(size, size, rows)
}

// Up to `count` different names of the store's places.
pub fn some_names(store: Store, seed: Int, count: Int) -> List<Text> {
  var names = Set.of(store.places.map(place => copy place.name)).keys(), rng = random.new(seed)
  rng.shuffle(edit names)
  names.truncate(count)
  names
}

// The route for a shopping list, which has a name on each line.
pub fn route_for(store: Store, list: Str) -> Route {
  Route.plan(store, ShoppingList.read(list, store))
}

// A route to those of `count` names that can be reached, if there are any.
pub fn some_route(store: Store, seed: Int, count: Int) -> Route? {
  var list = "", found: Route? = none
  for name in some_names(store, seed, count) {
    found = route_for(store, "{list}{name}") catch _ { continue }
    list.add("{name}\n")
  }

  found
}

// Corners in order around a middle, which make bays, spikes and curves. Each number is in
// 0..=reach.
pub fn star(edit rng: random.Rng, reach: Int) -> List<(Int, Int)> {
  corners = List.filled_by(rng.between(3, 10), _ => (rng.between(0, reach), rng.between(0, reach)))
  middle = F64(reach) / 2.0 + 0.1
  corners.sorted_by(((x, y)) => (F64(y) - middle).atan2(F64(x) - middle))
}

fn with_rows_that_fit(width: Int, depth: Int, rows: [Text]) -> Store {
  var text = "{heading}\nstore,Shop,,0,0,{metres(width)},{metres(depth)},\n"
  for row in rows {
    longer = "{text}{row}\n"
    _ = listing.read_store(longer) catch _ { continue }  // It overlaps something, or sticks out.
    text = longer
  }

  listing.read_store(text) catch e { panic("{e.message}") }
}

fn metres(centimetres: Int) -> Text { "{centimetres / 100}.{(centimetres % 100).zero_pad(2)}" }

fn roughly(edit rng: random.Rng, most_metres: Int) -> Int {
  rng.below(most_metres + 1) * 100 + if rng.chance(0.3) { rng.between(1, 30) } else { 0 }
}

fn random_row(edit rng: random.Rng, number: Int, width: Int, depth: Int) -> Text {
  (x, y) = (roughly(edit rng, width / 100), roughly(edit rng, depth / 100))
  (w, d) = (roughly(edit rng, 3), roughly(edit rng, 4))
  (inner_x, inner_y) = (x + roughly(edit rng, 1), y + roughly(edit rng, 1))
  department = if rng.chance(0.2) { "" } else { "Department {rng.below(7)}" }
  door = ["entrance", "exit", "door"][rng.below(3)]
  (right, back) = (x + w, y + d)
  corners: List<(Int, Int)> = match rng.below(10) {
    0 => return "{door},Door {number},,{metres(x)},{metres(rng.below(2) * depth)},{metres(w)},0,"
    1 => return "{door},Door {number},,{metres(rng.below(2) * width)},{metres(y)},0,{metres(d)},"
    2 => [(x, y), (right, y), (right, inner_y), (inner_x, inner_y), (inner_x, back), (x, back)]
    3 => [(inner_x, y), (right, y), (right, back), (x, back), (x, inner_y)]
    4 => [
      (x, y),
      (right + 100, y),
      (right + 100, back),
      (right, back),
      (right, inner_y),
      (inner_x, inner_y),
      (inner_x, back),
      (x, back),
    ]
    else =>
      return "aisle,Aisle {number},{department},{metres(x)},{metres(y)},{metres(w)},{metres(d)},"
  }

  listed = corners.map(((a, b)) => "{metres(a)} {metres(b)}").join(";")
  "counter,Counter {number},{department},,,,,{listed}"
}

// Up to two spaces of any kind, short of a line break.
pub fn some_spaces(edit rng: random.Rng) -> Text {
  spaces = " \t\u{a0}\u{1680}\u{2003}\u{2007}\u{2009}\u{202f}\u{205f}\u{3000}".char_list()
  List.filled_by(rng.below(3), _ => "{spaces[rng.below(spaces.size)]}").join("")
}

// The lines with blank rows of any length strewn after the first, and then the same lines with an
// empty one in place of each of those rows.
pub fn with_blank_rows(edit rng: random.Rng, lines: [Text]) -> (Text, Text) {
  var with_rows = "", with_gaps = ""
  ending = if rng.chance(0.5) { "\n" } else { "\r\n" }
  for line in lines {
    with_rows.add("{line}{ending}")
    with_gaps.add("{line}{ending}")
    while rng.chance(0.3) {
      quote = if rng.chance(0.2) { "\"" } else { "" }
      cells = List.filled_by(rng.between(1, 10), _ => "{quote}{some_spaces(edit rng)}{quote}")
      with_rows.add("{cells.join(",")}{ending}")
      with_gaps.add(ending)
    }
  }

  (with_rows, with_gaps)
}
