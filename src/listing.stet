// Reads the list of a store's aisles, counters and doors, and refuses one that no real store has.
import unicode
import ./columns
import ./dead_ends
import ./footprint { Footprint }
import ./geometry { Point, Rect }
import ./problem { Problem }
import ./spreadsheet { Record, Spreadsheet }
import ./store { Kind, Place, Store, wall_holding }

type Hundredths = Decimal(2)

// The limit is far beyond any store, and keeps the geometry's products well inside an Int.
const most_metres = 10_000

type Metres = Hundredths where 0 <= it <= most_metres

const known_columns: List<Text> = [
  "kind", "name", "department", "x", "y", "width", "depth", "corners",
]

const optional_columns: List<Text> = ["department", "corners"]

data Entry {
  line: Size,
  kind: Text = "",
  name: Text = "",
  department: Text = "",
  x: Metres? = none,
  y: Metres? = none,
  width: Metres? = none,
  depth: Metres? = none,
  corners: Text = "",
}

pub fn read_store(text: Str) -> Store {
  entries = read_entries(text)
  [whole] = entries.filter(entry => entry.is_store())
    else fail Problem { message: "the list needs exactly one row whose kind is store" }
  var store = empty_store(whole) catch e { fail Problem.on_line(whole.line, e.message) }

  var footprints = List<Footprint>()
  place_entries = entries.filter(entry => not entry.is_store())
  for entry in place_entries {
    add_place(edit store, edit footprints, entry) catch e {
      fail Problem.on_line(entry.line, e.message)
    }
  }

  // A dead end may run past several fixtures, so this has to wait until they're all there.
  if store.places.find_where(place => dead_ends.is_filled_at(store, place)) is some(at) {
    fail Problem.on_line(
      place_entries[at].line,
      "squaring off {store.places[at].name} would fill in a dead end, so list it as boxes or in steps",
    )
  }

  store
}

fn read_entries(text: Str) -> List<Entry> {
  var list = Spreadsheet.split(text)
  columns.settle_headings(edit list, known_columns)
  for edit row in list.rows { row.trim() }
  list.read_rows(known_columns, optional_columns, record => Entry.read(record))
}

// This goes from left to right, so that the leftmost bad number is the one that's reported.
fn Entry.read(record: Record) -> Entry {
  var entry = Entry { line: record.line }
  for at, column in record.columns {
    cell = record.cells[at]
    match column {
      "kind" => entry.kind = cell
      "name" => entry.name = cell
      "department" => entry.department = cell
      "x" => entry.x = read_length(cell, column, record.line)
      "y" => entry.y = read_length(cell, column, record.line)
      "width" => entry.width = read_length(cell, column, record.line)
      "depth" => entry.depth = read_length(cell, column, record.line)
      "corners" => entry.corners = cell
      else => {}
    }
  }

  entry
}

// Returns none for an empty cell.
fn read_length(cell: Str, column: Str, line: Size) -> Metres? {
  if cell.is_empty() { return none }
  number = read_number(cell)
    else fail Problem.in_column(column, line, "must be a number with at most 2 decimal places")
  length = Metres.of(number) else fail Problem.in_column(column, line, "must be 0 to {most_metres}")
  length
}

// Any exponent has to be negative, as in 5E-2.
fn read_number(cell: Str) -> Hundredths? {
  if cell.lower_ascii().cut('e').1 is some(exponent) and not exponent.starts_with("-") {
    return none
  }

  Hundredths.read(cell)
}

fn Entry.is_store(self) -> Bool { @kind.lower_ascii() == "store" }

fn empty_store(entry: Entry) -> Store {
  if not entry.corners.is_empty() {
    fail Problem { message: "the store is a box, so list what's missing from it as obstacles" }
  }

  (some(width), some(depth)) = (entry.width, entry.depth)
    else fail Problem { message: "the store needs a width and a depth" }
  floor = Rect.at(
    millimetres(entry.x else 0),
    millimetres(entry.y else 0),
    millimetres(width),
    millimetres(depth),
  )
  if floor.area() == 0 {
    fail Problem { message: "the store needs a width and a depth" }
  }

  if floor.x.low != 0 or floor.y.low != 0 {
    fail Problem { message: "everything is measured from the store's corner, so its x and y are 0" }
  }

  Store { name: read_name(entry.name), floor, departments: [], places: [] }
}

// `footprints` has the true shape of each place that the store has so far.
fn add_place(edit store: Store, edit footprints: List<Footprint>, entry: Entry) {
  kind = Kind.from_name(entry.kind.lower_ascii()) else {
    kinds = Kind.all.map(known => known.name).join(", ")
    fail Problem { message: "the kind \"{entry.kind}\" isn't one of store, {kinds}" }
  }

  name = read_name(entry.name)
  footprint = if kind.is_door { read_opening(entry, store.floor) } else { read_footprint(entry) }
  if not store.floor.holds(footprint.region.bounds()) {
    fail Problem { message: "{name} reaches outside the store" }
  }

  // A door has no floor of its own, and so no texture.
  has_department = not kind.is_door and not entry.department.is_empty()
  department: Size? = if has_department {
    find_or_add(edit store.departments, read_name(entry.department))
  } else {
    none
  }

  place = Place {
    kind,
    name,
    department,
    sides: footprint.sides,
    region: footprint.region,
    is_squared_off: footprint.is_squared_off(),
  }

  check_ways_stay_open(store, footprints, name, footprint)
  if store.places.first_where(other => collide(place, other)) is some(other) {
    fail Problem { message: "{name} is in the way of {other.name}" }
  }

  store.places.push(place)
  footprints.push(footprint)
}

fn check_ways_stay_open(store: Store, footprints: [Footprint], name: Str, footprint: Footprint) {
  if store.walls().any(wall => footprint.closes_way_to(Footprint.of_rect(wall))) {
    fail Problem { message: "squaring off {name} would close the way between it and the wall" }
  }

  for at, other in footprints {
    if footprint.closes_way_to(other) or other.closes_way_to(footprint) {
      fail Problem {
        message: "squaring off would close the way between {name} and {store.places[at].name}",
      }
    }
  }
}

fn read_name(cell: Str) -> Text {
  name = unicode.nfc(unicode.words(cell).join(" "))
  if name.is_empty() { fail Problem { message: "the name is missing" } }
  if not name.chars.all(c => unicode.is_printable(c)) {
    fail Problem { message: "a name has a character that can't be printed" }
  }

  name
}

fn find_or_add(edit departments: List<Text>, name: Str) -> Size {
  key = unicode.name_key(name)
  if departments.find_where(known => unicode.name_key(known) == key) is some(at) { return at }
  departments.push(name)
  departments.size - 1
}

fn millimetres(length: Metres) -> Int { length.units * 10 }

fn read_box(entry: Entry) -> Rect {
  (some(x), some(y), some(width), some(depth)) = (entry.x, entry.y, entry.width, entry.depth)
    else fail Problem { message: "x, y, width and depth are all needed" }
  Rect.at(millimetres(x), millimetres(y), millimetres(width), millimetres(depth))
}

// Reads a corner such as "4 2.5".
fn read_corner(text: Str) -> Point? {
  [x, y] = text.words().list() else return none
  Point { x: millimetres(try read_metres(x)), y: millimetres(try read_metres(y)) }
}

fn read_metres(text: Str) -> Metres? { Metres.of(try Hundredths.read(text)) }

fn read_footprint(entry: Entry) -> Footprint {
  if not entry.corners.is_empty() {
    if [entry.x, entry.y, entry.width, entry.depth].any(cell => cell is not none) {
      fail Problem { message: "give either corners, or x, y, width and depth, but not both" }
    }

    corners = entry.corners.split(';').map(corner => {
      read_corner(corner)
        else fail Problem { message: "\"{corner.trim()}\" isn't an x and a y in metres" }
    })

    return Footprint.of_corners(corners)
  }

  box = read_box(entry)
  if box.area() == 0 {
    fail Problem { message: "only a door can have a width or a depth of 0" }
  }

  Footprint.of_rect(box)
}

fn read_opening(entry: Entry, floor: Rect) -> Footprint {
  opening = read_box(entry)
  if not entry.corners.is_empty() or opening.is_point() or wall_holding(floor, opening) is none {
    fail Problem {
      message: "a door has to lie along an outside wall, with either its width or its depth 0",
    }
  }

  Footprint.of_rect(opening)
}

// Fixtures may stand against each other, but nothing may stand against a door.
fn collide(a: Place, b: Place) -> Bool {
  if not a.kind.is_door and not b.kind.is_door { return a.region.overlaps(b.region) }
  a.region.parts.any(part => {
    b.region.parts.any(theirs => part.shared_with(theirs) is some(shared) and not shared.is_point())
  })
}
