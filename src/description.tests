import random
import ./region { Region }
import ./samples { english, shop }

fn described(rows: Str) -> Text {
  store = shop(rows)
  legend = Legend.new(store, english())
  describe(store, legend, map.draw(store, legend, english(), :a4, 30), :a4)
}

test "a small store is described in full" {
  text = described("""
    aisle,Aisle 2,Tea,5.8,2,1,7.9,
    aisle,Aisle 1,Tea,3,2,1,5,
    counter,Fish,,,,,,6.8 3; 9 3; 10 4; 6.8 4
    entrance,Way in,,2.5,0,2,0,
    """)
  expect text.split_text("\n\n").list() == [
    "Shop.",
    "The store is 20 metres wide, and 10 metres from front to back. It has 2 aisles, 1 counter and 1 entrance. Left and right are always as you face the back of the store. Only the nearest thing on each side of a place is named.",
    "The map is on 1 sheet of A4 paper. With the heading at the top, the front of the store is nearest to you. Small things and narrow gaps are enlarged, so take distances from here and not from the map.",
    "From left to right, you pass Aisle 1, then Aisle 2.",
    "Entrances.",
    "Way in has the label W I. It's in the front wall, 2.5 metres from the left wall, and is 2 metres wide. Going straight in, you reach Aisle 1 after 2 metres.",
    "Aisles.",
    "Aisle 2 has the label 2. It's in Tea, and its texture is dots. It starts 5.8 metres from the left wall and 2 metres from the front, and is 1 metre wide and 7.9 metres deep. On its left is a walkway of 1.8 metres, and then Aisle 1. On its right, it touches Fish. In front is a walkway of 2 metres, and then the front wall. Behind is a gap of 0.1 metres, too narrow to walk through, and then the back wall.",
    "Aisle 1 has the label 1. It's in Tea, and its texture is dots. It starts 3 metres from the left wall and 2 metres from the front, and is 1 metre wide and 5 metres deep. On its left is a walkway of 3 metres, and then the left wall. On its right is a walkway of 1.8 metres, and then Aisle 2. In front is a walkway of 2 metres, and then the front wall and Way in. Behind is a walkway of 3 metres, and then the back wall.",
    "Counters.",
    "Fish has the label F I. It has no texture. It starts 6.8 metres from the left wall and 3 metres from the front, and is 3.2 metres wide and 1 metre deep. It has curved or slanted sides, which the map shows as square. On its left, it touches Aisle 2. On its right is a walkway of 10 metres, and then the right wall. In front is a walkway of 3 metres, and then the front wall. Behind is a walkway of 6 metres, and then the back wall.\n",
  ]
}

test "each row of aisles has its own order" {
  text = described("""
    aisle,B,,4,1,1,3,
    aisle,A,,1,1,1,3,
    aisle,C,,1,6,1,3,
    aisle,D,,4,6,1,3,
    aisle,F,,10,5,6,1,
    aisle,E,,10,2,6,1,
    """)
  expect text.lines().filter(line => line.starts_with("From")) == [
    "From left to right, you pass A, then B.",
    "From left to right, you pass C, then D.",
    "From front to back, you pass E, then F.",
  ]
}

fn orders(rows: Str) -> List<Text> {
  described(rows).lines().filter(line => line.starts_with("From")).map(line => "{line}")
}

test "rows go by real sizes, though the map lines up edges that nearly agree" {
  expect orders("aisle,A,,1,1,1,3,\naisle,B,,4,3.99,1,3,")
    == ["From left to right, you pass A, then B."]
  expect orders("aisle,A,,1,1,1,3,\naisle,B,,4,4,1,3,") == []
}

test "a square aisle is passed from left to right, and other fixtures aren't in a row" {
  expect orders("""
    aisle,Square,,7,1,2,2,
    counter,Till,,4,1,1,3,
    aisle,Wide,,11,1,3,1,
    aisle,Deep,,1,1,1,3,
    """)
    == ["From left to right, you pass Deep, then Square."]
}

test "an aisle that's met twice is named once, in the order of the front row" {
  // Behind the hook's short left arm, you'd meet Inner first.
  expect orders("""
    aisle,Inner,,3,3,1,5,
    aisle,Hook,,,,,,1 1; 6 1; 6 9; 5 9; 5 2; 2 2; 2 4; 1 4
    """)
    == ["From left to right, you pass Hook, then Inner."]
}

test "aisles that share a name are still counted one by one" {
  expect orders("""
    aisle,Tea,,1,1,1,3,
    aisle,Tea,,4,1,1,3,
    aisle,Tea,,1,6,1,3,
    aisle,Tea,,4,6,1,3,
    """)
    == List.filled(2, "From left to right, you pass Tea, then Tea.")
}

// A square floor of tiles, with aisles of any shape. The tests read the rows off its tiles, so they
// share no geometry with the code.
type TiledFloor { aisles: List<List<Tile>> }

data Tile { x: Int, y: Int }

const tiles_across = 10

// Each aisle wanders in a few straight legs, which makes boxes, Ls, Us, steps and hooks.
fn TiledFloor.new(seed: Int) -> TiledFloor {
  var rng = random.new(seed), aisles = List<List<Tile>>()
  for _ in 0..rng.between(2, 16) {
    var tile = Tile { x: rng.below(tiles_across), y: rng.below(tiles_across) }
    if aisles.any(other => other.has(tile)) { continue }

    var tiles: List<Tile> = [tile]
    for _ in 0..rng.between(1, 5) {
      (across, along) = [(1, 0), (-1, 0), (0, 1), (0, -1)][rng.below(4)]
      for _ in 0..rng.between(1, 6) {
        next = Tile { x: tile.x + across, y: tile.y + along }
        is_inside = 0 <= next.x < tiles_across and 0 <= next.y < tiles_across
        if not is_inside or aisles.any(other => other.has(next)) { break }
        tiles.push_unique(next)
        tile = next
      }
    }

    aisles.push(tiles)
  }

  TiledFloor { aisles }
}

// An aisle's name is its position in the list.
fn TiledFloor.store(self) -> Store {
  places = List.filled_by(@aisles.size, at => {
    boxes = @aisles[at].map(tile => Rect.at(tile.x * 1000, tile.y * 1000, 1000, 1000))
    Place { kind: :aisle, name: "{at}", department: none, sides: [], region: Region.of(boxes) }
  })

  floor = Rect.at(0, 0, tiles_across * 1000, tiles_across * 1000)
  Store { name: "Shop", floor, departments: [], places }
}

type Direction = left_to_right | front_to_back

fn Direction.opening(self) -> Text { "From {@name.replace("_", " ")}, you pass " }

fn direction_for(aisle: [Tile]) -> Direction {
  (width, depth) = (Set.of(aisle.map(tile => tile.x)).size, Set.of(aisle.map(tile => tile.y)).size)
  if depth >= width { :left_to_right } else { :front_to_back }
}

// The aisles that you'd pass on each line of tiles, from the front or the leftmost line.
fn TiledFloor.walks(self, direction: Direction) -> List<List<Text>> {
  List.filled_by(tiles_across, line => {
    var passed = List<Text>()
    for step in 0..tiles_across {
      (x, y) = if direction is :left_to_right { (step, line) } else { (line, step) }
      at = @aisles.find_where(aisle => aisle.has(Tile { x, y })) else continue
      if direction_for(@aisles[at]) == direction { passed.push_unique("{at}") }
    }

    passed
  })
}

fn names_in(sentence: Str, direction: Direction) -> List<Text>? {
  names = try sentence.strip_prefix(direction.opening())
  names.trim_suffix(".").split_text(", then ").map(name => "{name}")
}

fn is_all_in(row: [Text], other: [Text]) -> Bool { row.all(name => other.has(name)) }

test "every sentence can be walked along one straight line" (seed: Int) {
  floor = TiledFloor.new(seed)
  for sentence in aisle_orders(floor.store()) {
    expect Direction.all.any(direction => {
      names_in(sentence, direction) is some(names) and floor.walks(direction).has(names)
    })
  }
}

test "aisles that stand side by side share a sentence" (seed: Int) {
  floor = TiledFloor.new(seed)
  sentences = aisle_orders(floor.store())
  for direction in Direction.all {
    rows = sentences.filter_map(sentence => names_in(sentence, direction))
    for walk in floor.walks(direction) {
      for at, name in walk {
        for other in walk[..at] { expect rows.any(row => row.has(name) and row.has(other)) }
      }
    }
  }
}

test "each row has a sentence, unless it's all in a longer or an earlier one" (seed: Int) {
  floor = TiledFloor.new(seed)
  var expected = List<Text>()
  for direction in Direction.all {
    rows = floor.walks(direction)
    for at, row in rows {
      is_in_longer = rows.any(other => other.size > row.size and is_all_in(row, other))
      is_in_earlier = rows[..at].any(other => is_all_in(row, other))
      if row.size >= 2 and not is_in_longer and not is_in_earlier {
        expected.push("{direction.opening()}{row.join(", then ")}.")
      }
    }
  }

  expect aisle_orders(floor.store()) == expected
}
