// Inputs that the tests of several modules share.
import random
import ./braille { Cell, Code }
import ./listing
import ./store { Store }

pub const english_table: Str = embed "../examples/english.csv"

pub fn english() -> Code {
  Code.read(english_table) catch e { panic("{e.message}") }
}

// The cells as Unicode's braille characters, which are easier to compare by eye.
pub fn shown(cells: [Cell]) -> Text {
  cells.map(cell => if cell == 0 { " " } else { "{Char.of(0x2800 + u32(cell)) else '?'}" }).join("")
}

const heading = "kind,name,department,x,y,width,depth,corners"

// A store of 20 by 10 metres, with these rows.
pub fn shop(rows: Str) -> Store {
  listing.read_store("{heading}\nstore,Shop,,0,0,20,10,\n{rows}") catch e { panic("{e.message}") }
}

// A store with things strewn at random. They're on a coarse grid, give or take a few centimetres,
// so that many touch, nearly touch or nearly line up.
pub fn strewn(seed: Int, attempts: Int) -> Store {
  var rng = random.new(seed)
  (width, depth) = (rng.between(4, 16) * 100, rng.between(4, 16) * 100)
  var text = "{heading}\nstore,Shop,,0,0,{metres(width)},{metres(depth)},\n"
  for number in 0..attempts {
    longer = "{text}{random_row(edit rng, number, width, depth)}\n"
    _ = listing.read_store(longer) catch _ { continue }  // It overlaps something, or sticks out.
    text = longer
  }

  listing.read_store(text) catch e { panic("{e.message}") }
}

fn metres(centimetres: Int) -> Text { "{centimetres / 100}.{(centimetres % 100).zero_pad(2)}" }

fn roughly(edit rng: random.Rng, most_metres: Int) -> Int {
  rng.below(most_metres + 1) * 100 + if rng.chance(0.3) { rng.between(1, 30) } else { 0 }
}

fn random_row(edit rng: random.Rng, number: Int, width: Int, depth: Int) -> Text {
  (x, y) = (roughly(edit rng, width / 100), roughly(edit rng, depth / 100))
  (w, d) = (roughly(edit rng, 3), roughly(edit rng, 4))
  (inner_x, inner_y) = (x + roughly(edit rng, 1), y + roughly(edit rng, 1))
  department = if rng.chance(0.2) { "" } else { "Department {rng.below(7)}" }
  door = ["entrance", "exit", "door"][rng.below(3)]
  (right, back) = (x + w, y + d)
  corners: List<(Int, Int)> = match rng.below(10) {
    0 => return "{door},Door {number},,{metres(x)},{metres(rng.below(2) * depth)},{metres(w)},0,"
    1 => return "{door},Door {number},,{metres(rng.below(2) * width)},{metres(y)},0,{metres(d)},"
    2 => [(x, y), (right, y), (right, inner_y), (inner_x, inner_y), (inner_x, back), (x, back)]
    3 => [(inner_x, y), (right, y), (right, back), (x, back), (x, inner_y)]
    4 => [
      (x, y),
      (right + 100, y),
      (right + 100, back),
      (right, back),
      (right, inner_y),
      (inner_x, inner_y),
      (inner_x, back),
      (x, back),
    ]
    else =>
      return "aisle,Aisle {number},{department},{metres(x)},{metres(y)},{metres(w)},{metres(d)},"
  }

  listed = corners.map(((a, b)) => "{metres(a)} {metres(b)}").join(";")
  "counter,Counter {number},{department},,,,,{listed}"
}
