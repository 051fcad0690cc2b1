import csv
import random
import ./samples { some_spaces, with_blank_rows }

const heading = "kind,name,department,x,y,width,depth\nstore,Shop,,0,0,20,10\n"

fn refusal(rows: Str) -> Text {
  _ = read_store(heading + rows) catch e { return e.message }
  "accepted"
}

test "a list is read in millimetres, and departments are matched whatever their case" {
  store = read_store(
    heading + """
      Aisle, Aisle  1 ,Dairy,1,2.5,0.75,6
      counter,Cheese,DAIRY,1.75,2.5,2,1
      obstacle,Pillar,,9,5,0.4,0.4
      entrance,Way in,,4,0,2,0
      """
  )
  expect store.floor == Rect.at(0, 0, 20_000, 10_000)
  expect store.departments == ["Dairy"]
  expect store.places.map(place => place.department) == [0, 0, none, none]
  expect store.places[0].name == "Aisle 1"
  expect store.places[0].region.parts == [Rect.at(1000, 2500, 750, 6000)]
  expect store.wall_of(store.places[3]) == :front
}

test "there's one store, and it has a size" {
  expect refusal("store,Other,,0,0,5,5") == "the list needs exactly one row whose kind is store"
  expect read_store("") fails Problem { .. }
  expect read_store("kind,name,x,y,width,depth\nstore,Shop,,,0,5") fails Problem {
    message: "line 2: the store needs a width and a depth",
  }

  expect read_store("kind,name,x,y,width,depth\nstore,Shop,1,0,5,5") fails Problem { .. }
}

test "a mistake is reported with its line" {
  expect refusal("shelf,Tea,,1,1,1,1").starts_with("line 3: the kind \"shelf\" isn't one of")
  expect refusal("aisle, ,,1,1,1,1") == "line 3: the name is missing"
  expect refusal("aisle,T\u{1}ea,,1,1,1,1")
    == "line 3: a name has a character that can't be printed"
  expect refusal("aisle,Tea,,1,1,,1") == "line 3: x, y, width and depth are all needed"
  expect refusal("aisle,Tea,,1,1,0,1") == "line 3: only a door can have a width or a depth of 0"
  expect refusal("aisle,Tea,,19,1,1.01,1") == "line 3: Tea reaches outside the store"
  expect refusal("aisle,Tea,,{each("-1", "1.005", "one", "10001")},1,1,1").contains("line 3")
}

test "fixtures may touch, but not overlap" {
  expect refusal("aisle,Tea,,1,1,1,1\naisle,Jam,,2,1,1,1") == "accepted"
  expect refusal("aisle,Tea,,1,1,1,1\naisle,Jam,,1.99,1,1,1") == "line 4: Jam is in the way of Tea"
}

test "a door is in a wall, with nothing across it" {
  expect refusal("door,Way in,,{each("4,1,2,0", "4,0,2,1", "4,0,0,0", "19,0,2,0")}")
    .starts_with("line 3: a door has to lie along an outside wall")
  expect refusal("door,Way in,,20,4,0,2\ndoor,Way out,,20,6,0,2\naisle,Tea,,19,3,1,1") == "accepted"
  expect refusal("door,Way in,,4,0,2,0\naisle,Tea,,5,0,2,1")
    == "line 4: Tea is in the way of Way in"
  expect refusal("door,Way in,,4,0,2,0\ndoor,Way out,,5,0,2,0")
    == "line 4: Way out is in the way of Way in"
}

data Column { heading: Text, cells: List<Text> }

// A store, an aisle and a counter, which between them fill in every known column.
fn filled_columns() -> List<Column> {
  [
    Column { heading: "kind", cells: ["store", "aisle", "counter"] },
    Column { heading: "name", cells: ["Shop", "Tea", "Deli"] },
    Column { heading: "department", cells: ["", "Drinks", ""] },
    Column { heading: "x", cells: ["0", "1", ""] },
    Column { heading: "y", cells: ["0", "2", ""] },
    Column { heading: "width", cells: ["20", "1", ""] },
    Column { heading: "depth", cells: ["10", "5", ""] },
    Column { heading: "corners", cells: ["", "", "5 5; 6 5; 6 8; 9 8; 9 9; 5 9"] },
  ]
}

fn list_of(columns: [Column]) -> Text {
  var writer = csv.Writer.for_programs(',')
  writer.write_row(columns.map(column => column.heading))
  for row in 0..3 { writer.write_row(columns.map(column => column.cells[row])) }
  writer.take_text()
}

test "whatever a column is headed, the store is read whole or not at all, unless it's a note" (
  typed: Text,
) {
  var columns = filled_columns()
  at = each(0..8)
  right = columns[at].heading
  columns[at].heading =
    each(typed, right + typed, typed + right, "{right[1..]}", right.upper_ascii(), "my notes")
  if unicode.trim(columns[at].heading).lower_ascii().starts_with("note") { return }

  store = read_store(list_of(columns)) catch _ { return }
  expect store == read_store(list_of(filled_columns()))
}

// A column that isn't a known one, and what a refusal should call it. A note is never refused.
table Extra | heading: Str               | called: Str? {
  note      | "note"                     | none
  notes     | " NOTES "                  | none
  notebook  | "\u{a0}Notebook, \"mine\"" | none
  footnote  | "footnote"                 | `the column "footnote"`
  cut_short | "not"                      | `the column "not"`
  supplier  | " Supplier "               | `the column "Supplier"`
  plural    | "departments"              | `the column "departments"`
  empty     | ""                         | "column N, which has no heading,"
  spaces    | " \u{a0}"                  | "column N, which has no heading,"
}

test "the leftmost column that would be lost is named first, and any others change nothing" (
  seed: u32,
) {
  var rng = random.new(seed)
  for _ in 0..20 {
    var columns =
      filled_columns().filter(column => column.heading != "department" or rng.chance(0.5))
    if rng.chance(0.3) { columns[rng.below(columns.size)].cells[rng.below(3)] = "-1" }
    rng.shuffle(edit columns)
    without_extras = answer_to(list_of(columns))

    var lost = List<Text>(), at = 0
    for _ in 0..rng.below(5) {
      at = rng.between(at, columns.size)
      extra = Extra.all[rng.below(Extra.all.size)]
      var cells = List.filled_by(3, _ => "{["", "", " ", "\t\u{a0}"][rng.below(4)]}")
      if rng.chance(0.4) {
        cells[rng.below(3)] = ["Acme", "0", " - ", "a, b"][rng.below(4)]
        if extra.called is some(called) { lost.push(called.replace("N", "{at + 1}")) }
      }

      columns.insert(at, Column { heading: extra.heading, cells })
      at += 1
    }

    answer = answer_to(list_of(columns))
    if lost.first() is some(leftmost) {
      expect answer is :refused(message) and message.starts_with("{leftmost} would be lost: ")
    } else {
      expect answer == without_extras
    }
  }
}

type Answer = accepted(Store) | refused(Text)

fn answer_to(list: Str) -> Answer {
  :accepted(read_store(list) catch e { return :refused(e.message) })
}

test "a mistake keeps its line, whatever is in the headings that are ignored" {
  above = each("", "\u{feff}")
  list = """
    {above}
    "Notes,\r\nmine",kind,name,x,y,width,depth,"Notes,\r\nmine"
    a,store,Shop,0,0,20,10,b
    c,aisle,Tea,19,1,2,1,d
    """
  expect answer_to(list) == :refused("line 6: Tea reaches outside the store")
}

test "a second column with a known heading, or a cell beyond the headings, is still refused" {
  expect answer_to("kind,name,x,y,width,depth,notes, X\nstore,Shop,0,0,20,10,,1")
    == :refused("two columns have the same name, on line 1")
  expect answer_to("kind,name,x,y,width,depth,notes\nstore,Shop,0,0,20,10,,Fresh")
    == :refused("a row has a different number of cells than the header, on line 2")
}

test "a missing column's message names a blank one that may have been meant for it" {
  expect answer_to("kind,name,x,y,width,depht\nstore,Shop,0,0,20,")
    == :refused("depth: there's no column with this name (no field matches 'depht'), on line 2")
}

test "a lost column is named before a missing one or a short row, but after a stray quote" {
  list = "kind,title,x,y,width,depth\nstore,Shop,0,0,20,10\n"
  expect answer_to(list + each("", "aisle")) is :refused(message)
    and message.starts_with(`the column "title" would be lost`)
  expect answer_to(list + `aisle,12" pizzas,1,1,1,1`) is :refused(message)
    and message.starts_with("an unquoted cell contains a quote, on line 3")
}

// The known columns and perhaps another, in any order, and perhaps with a mistake.
fn some_columns(edit rng: random.Rng) -> List<Column> {
  var columns = filled_columns()
  if rng.chance(0.5) {
    title = ["notes", "supplier", "", "x"][rng.below(4)]
    columns.push(Column { heading: title, cells: ["", ["", "Acme"][rng.below(2)], ""] })
  }

  if rng.chance(0.5) {
    columns[rng.below(columns.size)].cells[rng.below(3)] = ["-1", "", "1"][rng.below(3)]
  }

  rng.shuffle(edit columns)
  columns
}

test "spaces of any kind around cells and headings change neither a store nor a refusal" (
  seed: u32,
) {
  var rng = random.new(seed)
  for _ in 0..20 {
    var columns = some_columns(edit rng)
    plain = answer_to(list_of(columns))
    for edit column in columns {
      column.heading = some_spaces(edit rng) + column.heading + some_spaces(edit rng)
      for edit cell in column.cells { cell = some_spaces(edit rng) + cell + some_spaces(edit rng) }
    }

    expect answer_to(list_of(columns)) == plain
  }
}

test "a blank row of any length is just like an empty line" (seed: u32) {
  var rng = random.new(seed)
  for _ in 0..20 {
    lines = list_of(some_columns(edit rng)).lines().map(line => "{line}")
    (with_rows, with_gaps) = with_blank_rows(edit rng, lines)
    expect answer_to(with_rows) == answer_to(with_gaps)
  }
}

test "a mistake keeps its line after blanks that have line breaks in them" {
  expect refusal("\"\n\",,\naisle,Tea,\"\r\n\",1,1,1,1\naisle,Jam,,19,1,2,1")
    == "line 7: Jam reaches outside the store"
}

test "a row with only a note is refused, and so is a blank row above the headings" {
  list = "kind,name,x,y,width,depth,notes\nstore,Shop,0,0,20,10,\n"
  expect answer_to("{list},,,,,,ask Jo") is :refused(message)
    and message.starts_with(`line 3: the kind "" isn't one of`)
  expect answer_to(",,,,,,\n{list}") is :refused(message)
    and message.starts_with("column 1, which has no heading, would be lost")
}

test "a bad number is named before a stray quote on a later line" {
  expect refusal("aisle,Tea,,one,1,1,1\naisle,12\" pizzas,,5,1,1,1").ends_with("on line 3")
}

test "a row's leftmost bad number is named, before any other mistake on an earlier line" {
  list = "kind,name,depth,y,width,x\nshelf,Tea,1,1,1,1\n"
  expect answer_to("{list}store,Shop,{each("one", "1.005", "1e1")},0,5,-1")
    == :refused("depth: must be a number with at most 2 decimal places, on line 3")
  expect answer_to("{list}store,Shop,{each("-1", "10000.01")},0,5,one")
    == :refused("depth: must be 0 to 10000, on line 3")
}

test "a length may have a sign, spare zeros or a negative exponent" {
  store = read_store("{heading}aisle,Tea,,{each("+.5", "00.500", "5E-1", "50e-2")},1,1,1")
  expect store.places[0].region.bounds().x.low == 500
}

test "a missing column's message offers up to three others, and tells apart any that repeat" {
  (others, hint) = each(
    ("", ""),
    (",a,b,c,d", " (no field matches 'a' or 'b' or 'c' or some more)"),
    (",{"é".repeat(41)}", " (no field matches '{"é".repeat(40)}')"),
    (",a\u{1}b", ` (no field matches 'a\u{1}b')`),
    (",Notes,,", " (no field matches 'notes (column 6)' or '(column 7)' or '(column 8)')"),
  )
  blanks = ",".repeat(others.count(","))
  expect answer_to("kind,name,x,y,width{others}\nstore,Shop,0,0,one{blanks}")
    == :refused("depth: there's no column with this name{hint}, on line 2")
}

test "a stray quote is named, unless it's in a cell beyond the headings" {
  expect answer_to(`kind,na"me`) is :refused(message)
    and message.starts_with("an unquoted cell contains a quote, on line 1")
  expect refusal(`aisle,Tea,,1,1,1,1,12" pizzas`)
    == "a row has a different number of cells than the header, on line 3"
  expect refusal(`aisle,Tea,,1,1,1,12"`).starts_with("an unquoted cell contains a quote, on line 3")
  expect refusal(",,,,,,,,,\naisle,\"Tea") == "a quote isn't closed, on line 4"
}

test "a line break at the end of an ignored heading is only counted if no heading repeats" {
  (other, line) = each(("note", 3), ("notes", 2))
  expect answer_to("kind,name,x,y,width,depth,\"notes\n\",{other}\nstore,Shop,0,0,0,0,,")
    == :refused("line {line}: the store needs a width and a depth")
}

fn with_corners(rows: Str) -> Store {
  read_store("kind,name,x,y,width,depth,corners\nstore,Shop,0,0,20,10,\n{rows}")
}

test "a shape can be given by its corners" {
  diamond = "counter,Fruit,,,,,2 1; 3 2; 2 3; 1 2\n"
  fruit = with_corners(diamond).places[0]
  expect fruit.region.parts == [Rect.at(1000, 1000, 2000, 2000)] and fruit.is_squared_off
  expect with_corners(diamond + "aisle,Tea,3,3,1,4,") fails Problem {
    message: "line 4: squaring off would close the way between Tea and Fruit",
  }

  expect with_corners("counter,Fruit,,,,,2 1; 3; 2 3") fails Problem {
    message: "line 3: \"3\" isn't an x and a y in metres",
  }

  expect with_corners("counter,Fruit,1,,,,2 1; 3 2; 2 3") fails Problem { .. }
}

fn refusal_of_shapes(rows: Str) -> Text {
  _ = with_corners(rows) catch e { return e.message }
  "accepted"
}

test "a dead end that squaring off would fill in is refused" {
  bay = "counter,Wine,,,,,3 1; 6 1; 6.95 8; 7.9 1; 11 1; 11 9; 3 9"
  leaning_lane = "counter,Wine,,,,,3 1; 6 1; 6.9 8; 7.8 8; 6.9 1; 11 1; 11 9; 3 9"
  between_two = "aisle,Wine,,,,,3 1; 4 1; 4.9 9; 3 9\naisle,Beer,,,,,5.8 1; 7 1; 7 9; 4.9 9"
  along_the_wall = "aisle,Wine,,,,,0.95 1; 2 1; 2 9; 0 9"
  expect refusal_of_shapes(each(bay, leaning_lane, between_two, along_the_wall))
    == "line 3: squaring off Wine would fill in a dead end, so list it as boxes or in steps"
}

// A lane that goes in from its mouth, narrowing or leaning as it goes. Lengths are in centimetres,
// and the mouth is 2 metres from the front.
data DeadEnd { mouth: (Int, Int), far_end: (Int, Int), depth: Int }

// Its left and right sides, this far in.
fn DeadEnd.across(self, way_in: Int) -> (Int, Int) {
  (
    @mouth.0 + (@far_end.0 - @mouth.0) * way_in / @depth,
    @mouth.1 + (@far_end.1 - @mouth.1) * way_in / @depth,
  )
}

// The fixtures around it: one, two that meet behind it, or one and the left wall.
fn DeadEnd.fixtures(self, is_in_two: Bool) -> List<List<(Int, Int)>> {
  (end, back, seam) = (200 + @depth, 900, @far_end.0)
  left: List<(Int, Int)> = [(100, back), (100, 200), (@mouth.0, 200), (seam, end)]
  right: List<(Int, Int)> = [(@far_end.1, end), (@mouth.1, 200), (900, 200), (900, back)]
  if seam == 0 { return [right + [(0, back), (0, end)]] }
  if is_in_two {
    [left + [(seam, back)], right + [(seam, back), (seam, end)]]
  } else {
    [left + right]
  }
}

// Mirrors and turns a point in a store that's 10 metres square, in one of the eight ways.
fn turned(x: Int, y: Int, turn: Int) -> (Int, Int) {
  (a, b) = (if turn % 2 == 0 { x } else { 1000 - x }, if turn / 2 % 2 == 0 { y } else { 1000 - y })
  if turn < 4 { (a, b) } else { (b, a) }
}

fn DeadEnd.store(self, is_in_two: Bool, turn: Int) -> Store {
  rows = @fixtures(is_in_two).map(corners => {
    points = corners.map(((x, y)) => turned(x, y, turn))
    "counter,Wine,,,,,{points.map(((x, y)) => "{F64(x) / 100.0} {F64(y) / 100.0}").join(";")}"
  })

  read_store("kind,name,x,y,width,depth,corners\nstore,Shop,0,0,10,10,\n{rows.join("\n")}")
}

fn is_bare_floor(store: Store, at: (Int, Int)) -> Bool {
  spot = Rect.at(at.0 * 10, at.1 * 10, 0, 0)
  not store.places.any(place => place.region.parts.any(part => part.holds(spot)))
}

test "a dead end stays open to within about a metre of as far as you can walk" (seed: u32) {
  var rng = random.new(seed)
  for _ in 0..20 {
    (left, lean) = if rng.chance(0.3) { (0, 0) } else { (400, 10 * rng.between(-9, 9)) }
    lane = DeadEnd {
      mouth: (left, left + 10 * rng.between(1, 19)),
      far_end: (left + lean, left + lean + 10 * max(0, rng.between(-9, 12))),
      depth: 10 * rng.between(1, 60),
    }

    turn = rng.below(8)
    store = lane.store(rng.chance(0.5), turn) catch _ { continue }
    for way_in in 107..lane.depth by 10 {
      (here, behind) = (lane.across(way_in), lane.across(way_in - 106))
      if min(here.1 - here.0, lane.mouth.1 - lane.mouth.0) <= 60 { break }
      expect any x in behind.0 + 1..behind.1 {
        is_bare_floor(store, turned(x, 200 + way_in - 106, turn))
      }
    }
  }
}

test "a bay that's shallow, too narrow to enter or left partly open isn't refused" {
  shallow = DeadEnd { mouth: (400, 590), far_end: (490, 500), depth: 90 }
  slit = DeadEnd { mouth: (400, 455), far_end: (430, 430), depth: 600 }
  partly_open = DeadEnd { mouth: (400, 590), far_end: (490, 500), depth: 600 }
  bevel_at_wall = DeadEnd { mouth: (0, 140), far_end: (0, 0), depth: 140 }
  store = each(shallow, slit, partly_open, bevel_at_wall).store(each(false, true), each(0..8))
  expect store.places.all(place => place.is_squared_off)
}
