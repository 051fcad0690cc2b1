import ./samples { english, shop }
import ./tiles { Tile, TiledFloor, tiles_across }

fn described(rows: Str) -> Text {
  store = shop(rows)
  legend = Legend.new(store, english())
  describe(store, legend, map.draw(store, legend, english(), :a4, 30), :a4)
}

test "a small store is described in full" {
  text = described("""
    aisle,Aisle 2,Tea,5.8,2,1,7.9,
    aisle,Aisle 1,Tea,3,2,1,5,
    counter,Fish,,,,,,6.8 3; 9 3; 10 4; 6.8 4
    entrance,Way in,,2.5,0,2,0,
    """)
  expect text.split_text("\n\n").list() == [
    "Shop.",
    "The store is 20 metres wide, and 10 metres from front to back. It has 2 aisles, 1 counter and 1 entrance. Left and right are always as you face the back of the store. Only the nearest thing on each side of a place is named.",
    "The map is on 1 sheet of A4 paper. With the heading at the top, the front of the store is nearest to you. Small things and narrow gaps are enlarged, so take distances from here and not from the map.",
    "From left to right, you pass Aisle 1, then Aisle 2.",
    "Entrances.",
    "Way in has the label W I. It's in the front wall, 2.5 metres from the left wall, and is 2 metres wide. Going straight in, you reach Aisle 1 after 2 metres.",
    "Aisles.",
    "Aisle 2 has the label 2. It's in Tea, and its texture is dots. It starts 5.8 metres from the left wall and 2 metres from the front, and is 1 metre wide and 7.9 metres deep. On its left is a walkway of 1.8 metres, and then Aisle 1. On its right, it touches Fish. In front is a walkway of 2 metres, and then the front wall. Behind is a gap of 0.1 metres, too narrow to walk through, and then the back wall.",
    "Aisle 1 has the label 1. It's in Tea, and its texture is dots. It starts 3 metres from the left wall and 2 metres from the front, and is 1 metre wide and 5 metres deep. On its left is a walkway of 3 metres, and then the left wall. On its right is a walkway of 1.8 metres, and then Aisle 2. In front is a walkway of 2 metres, and then the front wall and Way in. Behind is a walkway of 3 metres, and then the back wall.",
    "Counters.",
    "Fish has the label F I. It has no texture. It starts 6.8 metres from the left wall and 3 metres from the front, and is 3.2 metres wide and 1 metre deep. It has curved or slanted sides, which the map shows as square. On its left, it touches Aisle 2. On its right is a walkway of 10 metres, and then the right wall. In front is a walkway of 3 metres, and then the front wall. Behind is a walkway of 6 metres, and then the back wall.\n",
  ]
}

test "each row of aisles has its own order" {
  text = described("""
    aisle,B,,4,1,1,3,
    aisle,A,,1,1,1,3,
    aisle,C,,1,6,1,3,
    aisle,D,,4,6,1,3,
    aisle,F,,10,5,6,1,
    aisle,E,,10,2,6,1,
    """)
  expect text.lines().filter(line => line.starts_with("From")) == [
    "From left to right, you pass A, then B.",
    "From left to right, you pass C, then D.",
    "From front to back, you pass E, then F.",
  ]
}

fn orders(rows: Str) -> List<Text> {
  described(rows).lines().filter(line => line.starts_with("From")).map(line => "{line}")
}

test "rows go by real sizes, though the map lines up edges that nearly agree" {
  expect orders("aisle,A,,1,1,1,3,\naisle,B,,4,3.99,1,3,")
    == ["From left to right, you pass A, then B."]
  expect orders("aisle,A,,1,1,1,3,\naisle,B,,4,4,1,3,") == []
}

test "a square aisle is passed from left to right, and other fixtures aren't in a row" {
  expect orders("""
    aisle,Square,,7,1,2,2,
    counter,Till,,4,1,1,3,
    aisle,Wide,,11,1,3,1,
    aisle,Deep,,1,1,1,3,
    """)
    == ["From left to right, you pass Deep, then Square."]
}

test "an aisle that's met twice is named once, in the order of the front row" {
  // Behind the hook's short left arm, you'd meet Inner first.
  expect orders("""
    aisle,Inner,,3,3,1,5,
    aisle,Hook,,,,,,1 1; 6 1; 6 9; 5 9; 5 2; 2 2; 2 4; 1 4
    """)
    == ["From left to right, you pass Hook, then Inner."]
}

test "aisles that share a name are still counted one by one" {
  expect orders("""
    aisle,Tea,,1,1,1,3,
    aisle,Tea,,4,1,1,3,
    aisle,Tea,,1,6,1,3,
    aisle,Tea,,4,6,1,3,
    """)
    == List.filled(2, "From left to right, you pass Tea, then Tea.")
}

type Direction = left_to_right | front_to_back

fn Direction.opening(self) -> Text { "From {@name.replace("_", " ")}, you pass " }

fn direction_for(aisle: [Tile]) -> Direction {
  (width, depth) = (Set.of(aisle.map(tile => tile.x)).size, Set.of(aisle.map(tile => tile.y)).size)
  if depth >= width { :left_to_right } else { :front_to_back }
}

// The aisles that you'd pass on each line of tiles, from the front or the leftmost line.
fn walks(floor: TiledFloor, direction: Direction) -> List<List<Text>> {
  List.filled_by(tiles_across, line => {
    var passed = List<Text>()
    for step in 0..tiles_across {
      (x, y) = if direction is :left_to_right { (step, line) } else { (line, step) }
      at = floor.aisles.find_where(aisle => aisle.has(Tile { x, y })) else continue
      if direction_for(floor.aisles[at]) == direction { passed.push_unique("{at}") }
    }

    passed
  })
}

fn names_in(sentence: Str, direction: Direction) -> List<Text>? {
  names = try sentence.strip_prefix(direction.opening())
  names.trim_suffix(".").split_text(", then ").map(name => "{name}")
}

fn is_all_in(row: [Text], other: [Text]) -> Bool { row.all(name => other.has(name)) }

test "every sentence can be walked along one straight line" (seed: Int) {
  floor = TiledFloor.new(seed)
  for sentence in aisle_orders(floor.store()) {
    expect Direction.all.any(direction => {
      names_in(sentence, direction) is some(names) and walks(floor, direction).has(names)
    })
  }
}

test "aisles that stand side by side share a sentence" (seed: Int) {
  floor = TiledFloor.new(seed)
  sentences = aisle_orders(floor.store())
  for direction in Direction.all {
    rows = sentences.filter_map(sentence => names_in(sentence, direction))
    for walk in walks(floor, direction) {
      for at, name in walk {
        for other in walk[..at] { expect rows.any(row => row.has(name) and row.has(other)) }
      }
    }
  }
}

test "each row has a sentence, unless it's all in a longer or an earlier one" (seed: Int) {
  floor = TiledFloor.new(seed)
  var expected = List<Text>()
  for direction in Direction.all {
    rows = walks(floor, direction)
    for at, row in rows {
      is_in_longer = rows.any(other => other.size > row.size and is_all_in(row, other))
      is_in_earlier = rows[..at].any(other => is_all_in(row, other))
      if row.size >= 2 and not is_in_longer and not is_in_earlier {
        expected.push("{direction.opening()}{row.join(", then ")}.")
      }
    }
  }

  expect aisle_orders(floor.store()) == expected
}

table Way | across: Int | along: Int | opening: Str {
  left    | -1          | 0          | "On its left"
  right   | 1           | 0          | "On its right"
  front   | 0           | -1         | "In front"
  back    | 0           | 1          | "Behind"
}

fn step(tile: Tile, way: Way) -> Tile { Tile { x: tile.x + way.across, y: tile.y + way.along } }

// Whether a straight line from the tile would meet another tile of its place.
fn looks_at_own(tile: Tile, own: [Tile], way: Way) -> Bool {
  any gone in 1..tiles_across {
    own.has(Tile { x: tile.x + gone * way.across, y: tile.y + gone * way.along })
  }
}

// Slides a place's outer tiles along until any of them runs into something. Returns how many free
// tiles they crossed, and the names of all that they ran into.
fn first_met(floor: TiledFloor, at: Int, way: Way) -> (Int, Text) {
  own = floor.places()[at]
  var tiles = own.filter(tile => not looks_at_own(tile, own, way)), crossed = 0
  loop {
    tiles = tiles.map(tile => step(tile, way))
    others = tiles.filter_map(tile => floor.owner(tile))
    var names = Set.of(others).keys().sorted().map(other => "{other}")
    if not tiles.all(tile => tile.is_inside()) { names.insert(0, "the {way.name} wall") }
    if names.pop() is some(last) {
      return (crossed, if names.is_empty() { last } else { "{names.join(", ")} and {last}" })
    }

    crossed += 1
  }
}

fn spoken(millimetres: Int) -> Text {
  "{F64(millimetres) / 1000.0} {if millimetres == 1000 { "metre" } else { "metres" }}"
}

// How far the tiles start along one axis, and how far they reach from there, in words.
fn measured(coordinates: [Int], size: Int) -> (Text, Text) {
  (spoken((coordinates.min() else 0) * size), spoken(Set.of(coordinates).size * size))
}

fn paragraphs_about(floor: TiledFloor, size: Int) -> List<Text> {
  store = floor.store(size)
  legend = Legend.new(store, english())
  text = describe(store, legend, map.draw(store, legend, english(), :a3, 20), :a3)
  List.filled_by(store.places.size, at => {
    [paragraph] = text.lines().filter(line => line.starts_with("{at} has the label"))
      else panic("each place is described once")
    "{paragraph}"
  })
}

// Gaps of these many millimetres fall on both sides of a walkway's least width, and right on it.
fn tile_size(seed: u32) -> Int { [50, 200, 590, 600, 1000, 1250][seed % 6] }

test "an aisle's distances and neighbours are those found tile by tile" (seed: u32) {
  (floor, size) = (TiledFloor.new(seed), tile_size(seed))
  paragraphs = paragraphs_about(floor, size)
  for at, tiles in floor.aisles {
    (xs, ys) = (tiles.map(tile => tile.x), tiles.map(tile => tile.y))
    ((x, width), (y, depth)) = (measured(xs, size), measured(ys, size))
    var expected = " It starts {x} from the left wall and {y} from the front, and is {width} wide and {depth} deep."
    if tiles.size < Set.of(xs).size * Set.of(ys).size {
      expected.add(" Its shape isn't a plain box, and those sizes are overall.")
    }

    for way in Way.all {
      (crossed, names) = first_met(floor, at, way)
      expected.add(match crossed * size {
        0 => " {way.opening}, it touches {names}."
        1..=599 => " {way.opening} is a gap of {spoken(crossed * size)}, too narrow to walk through, and then {names}."
        else => " {way.opening} is a walkway of {spoken(crossed * size)}, and then {names}."
      })
    }

    expect paragraphs[at].cut_text("It has no texture.").1 == expected
  }
}

test "a door's position, and what's straight ahead of it, are those found tile by tile" (
  seed: u32,
) {
  (floor, size) = (TiledFloor.new(seed), tile_size(seed))
  paragraphs = paragraphs_about(floor, size)
  for number, tiles in floor.doors {
    inward = Way.all.first_where(way => step(tiles[0], way).is_inside()) else panic("it leads in")
    (wall, corner, coordinates) = match inward {
      :left => ("right", "front", tiles.map(tile => tile.y))
      :right => ("left", "front", tiles.map(tile => tile.y))
      :front => ("back", "left", tiles.map(tile => tile.x))
      :back => ("front", "left", tiles.map(tile => tile.x))
    }

    (start, width) = measured(coordinates, size)
    at = floor.aisles.size + number
    (crossed, names) = first_met(floor, at, inward)
    expect paragraphs[at].cut_text(". It's in the ").1
      == "{wall} wall, {start} from the {corner} wall, and is {width} wide."
        + " Going straight in, you reach {names} after {spoken(crossed * size)}."
  }
}

const slanted_aisles = """
  aisle,Aisle 1,,,,,,3 1; 4 1; 4.9 9; 3.9 9
  aisle,Aisle 2,,,,,,5.1 1; 6.1 1; 7 9; 6 9
  """

test "a slanted walkway isn't called too narrow to walk through" {
  // The aisles are 1.1 metres apart, and their squared shapes 0.2.
  text = described(slanted_aisles)
  expect text.contains(
    "On its right is a slanted walkway of at least 0.6 metres, and then Aisle 2."
  )
  expect text.contains("On its left is a slanted walkway of at least 0.6 metres, and then Aisle 1.")
}

test "a slanted gap that's really too narrow is still called so" {
  closer = slanted_aisles.replace("7 9; 6 9", "7 9; 5.4 9; 5.1 8")
  expect described(closer)
    .contains("On its right is a gap of 0.2 metres, too narrow to walk through, and then Aisle 2.")
}

test "a slanted walkway doesn't hide something on the same side that's really too close" {
  text = described("""
    aisle,Aisle 1,,,,,,3 1; 4 1; 4.9 9; 3.9 9
    counter,Till,,5.1,1,1,1,
    obstacle,Pillar,,5.3,8,0.5,0.5,
    """)
  expect text.contains(
    "On its right is a gap of 0.4 metres, too narrow to walk through, and then Pillar."
  )
  expect text.contains("On its left is a slanted walkway of at least 0.6 metres, and then Aisle 1.")
}

test "a pinch inside a U isn't blamed on the slanted walkway outside it" {
  text = described("""
    counter,Deli,,,,,,3 1; 9 1; 9 9; 8 9; 8 2; 5 2; 5 9; 3.9 9
    counter,Till,,1.8,8,1,1,
    obstacle,Pillar,,7.1,6,0.5,0.5,
    """)
  expect text.contains("On its left is a slanted walkway of at least 0.6 metres, and then Till.")
}
