// Holds the finished sheets up against the store's list. It looks only at the marks, so it doesn't
// depend on how the shapes were lined up, stretched or cut.
import ./braille { Cell, Code }
import ./doorways
import ./feel
import ./geometry { Axis, Point, Rect, Span }
import ./key_reader { Reading }
import ./labels { Label }
import ./map { Drawing }
import ./mosaic { Mosaic, Tile, is_closed }
import ./numbering
import ./sheet { Ink, Sheet, Stroke, Writing, printable }
import ./spacing { find_crowding }
import ./store { Side, Store, wall_holding }
import ./textures { Texture }
import ./tracking
import ./trail { Trail }
import ./ways

pub type Fault =
  | off_the_page(sheet: Text)
  | crowded(sheet: Text, at: Point)
  | wrong_labels
  | misspelled(text: Text)
  | wrong_entry(place: Text)
  | not_drawn(place: Text)
  | wall_astray
  | closed_way(first: Text, second: Text)
  | wrong_doors(wall: Side)
  | label_astray(place: Text)
  | texture_astray(sheet: Text)
  | wrong_texture(place: Text)
  | feel_the_same(first: Text, second: Text)
  | out_of_order(first: Text, second: Text)
  | trail_astray
  | misnumbered(numbering.Fault)

pub fn find_fault(
  store: Store,
  labels: [Label],
  drawing: Drawing,
  key: [Sheet],
  code: Code,
  gap: Int,
  trail: Trail = Trail {},
) -> Fault? {
  for sheets in [drawing.sheets[..], key] {
    for sheet in sheets {
      if not is_printable(sheet) { return :off_the_page(sheet.title) }
      if find_crowding(sheet, gap, (a, b) => may_join(a, b)) is some(at) {
        return :crowded(sheet.title, at)
      }

      if sheet.writing.first_where(line => is_misspelled(line, code)) is some(line) {
        return :misspelled(line.text)
      }
    }
  }

  all_labels = labels + drawing.signs.map(sign => sign.label)
  if not labels_agree(all_labels, drawing.sheets, key) { return :wrong_labels }

  mosaic = Mosaic.new(drawing, store.places.size)
  var drawn = Map<Size, Rect>()
  for at, place in store.places {
    if place.kind.is_door { continue }
    if not is_closed(mosaic.outlines[at]) { return :not_drawn(place.name) }
    drawn[at] = Rect.around(mosaic.outlines[at])
  }

  if not mosaic.walls.all(wall => wall_holding(mosaic.floor, wall) is not none) {
    return :wall_astray
  }

  if ways.find_closed(store, mosaic) is some((first, second)) { return :closed_way(first, second) }
  for side in Side.all {
    doors = doorways.find_in(side, store, labels, mosaic) else return :wrong_doors(side)
    for at, opening in doors { drawn[at] = opening }
  }

  if not tracking.goes_the_same_way(trail, store, mosaic) { return :trail_astray }

  entries = key_reader.read_entries(key, gap)
  if numbering.find_fault(trail.stops, store, labels, drawing.sheets, mosaic, entries)
      is some(fault) {
    return :misnumbered(fault)
  }

  order_fault(store, drawn, :x)
    else order_fault(store, drawn, :y)
    else label_fault(store, labels, drawing, mosaic)
    else entry_fault(store, labels, entries)
    else texture_fault(store, drawing, mosaic, entries)
}

fn is_printable(sheet: Sheet) -> Bool {
  area = printable(sheet.page)
  sheet.strokes.all(stroke => area.holds(stroke.bounds()))
    and sheet.writing.all(line => area.holds(line.bounds()))
}

// The other checks read a line's text, which is only fair if its cells say the same.
fn is_misspelled(line: Writing, code: Code) -> Bool {
  cells = code.spell(line.text) catch _ { return true }
  cells != line.cells
}

// Walls and outlines may meet, and `ways` judges where. Any other mark keeps to its own kind.
fn may_join(a: Ink, b: Ink) -> Bool {
  a == b
    or a is :wall | :outline(_) and b is :wall | :outline(_)
    or a.is_of_trail() and b.is_of_trail()
}

// Every label is on the map and once in the key, and there are no others in either.
fn labels_agree(labels: [Label], map_sheets: [Sheet], key: [Sheet]) -> Bool {
  wanted = Set.of(labels.map(label => label.cells))
  in_key = labels_on(key)
  in_key.size == labels.size
    and wanted.size == labels.size
    and Set.of(in_key) == wanted
    and Set.of(labels_on(map_sheets)) == wanted
}

fn labels_on(sheets: [Sheet]) -> List<List<Cell>> {
  sheets.flat_map(sheet => sheet.writing.filter(line => line.is_label).map(line => line.cells))
}

// A fixture's label is on each sheet that shows any of it, and is never outside its outline.
fn label_fault(store: Store, labels: [Label], drawing: Drawing, mosaic: Mosaic) -> Fault? {
  for number, sheet in drawing.sheets {
    tile = mosaic.tiles[number]
    for at, place in store.places {
      if place.kind.is_door { continue }
      (sides, boxes) = (mosaic.outlines[at], boxes_of(labels[at], sheet))
      is_missing = boxes.is_empty() and tile.shows(sides)
      if is_missing or not boxes.all(box => tile.has_inside(sides, box)) {
        return :label_astray(place.name)
      }
    }
  }

  none
}

fn boxes_of(label: Label, sheet: Sheet) -> List<Rect> {
  sheet.writing
    .filter(line => line.is_label and line.cells == label.cells)
    .map(line => line.bounds())
}

// The words beside each label in the key begin with the name of the place that has it.
fn entry_fault(store: Store, labels: [Label], entries: [Reading]) -> Fault? {
  for at, place in store.places {
    symbol: key_reader.Symbol = :label(labels[at].cells)
    if not entries.any(entry => entry.symbol == symbol and entry.starts_with(place.name)) {
      return :wrong_entry(place.name)
    }
  }

  none
}

// A fixture in a department has one texture, on every sheet that shows it, and the key lists the
// department beside a sample of that. Other fixtures are bare, and so is the floor.
fn texture_fault(store: Store, drawing: Drawing, mosaic: Mosaic, entries: [Reading]) -> Fault? {
  var felt = List<Texture?>.filled(store.departments.size, none)
  for number, sheet in drawing.sheets {
    fillings =
      fillings_on(sheet, mosaic.tiles[number], mosaic) else return :texture_astray(sheet.title)
    for at, strokes in fillings {
      place = store.places[at]
      department = place.department else {
        if strokes.is_empty() { continue }
        return :wrong_texture(place.name)
      }

      texture = feel.texture_of(strokes) else return :wrong_texture(place.name)
      is_right = if felt[department] is some(before) {
        texture == before
      } else {
        is_in_key(store.departments[department], texture, entries)
      }

      if not is_right { return :wrong_texture(place.name) }
      felt[department] = texture
    }
  }

  likeness_fault(store, felt)
}

// The strokes of texture in each place that the sheet shows, or none if one is outside them all.
fn fillings_on(sheet: Sheet, tile: Tile, mosaic: Mosaic) -> Map<Size, List<Stroke>>? {
  var fillings = Map<Size, List<Stroke>>()
  for at, sides in mosaic.outlines {
    if tile.shows(sides) { fillings[at] = [] }
  }

  shown = fillings.keys()
  for stroke in sheet.strokes {
    if stroke.ink is not :texture_line | :texture_dot { continue }
    start = Rect.between(stroke.path.from, stroke.path.from)
    at = try shown.first_where(at => tile.has_inside(mosaic.outlines[at], start))
    fillings.get_or_insert(at, []).push(stroke)
  }

  fillings
}

fn is_in_key(department: Str, texture: Texture, entries: [Reading]) -> Bool {
  [entry] = entries.filter(entry => entry.symbol == :sample(texture)) else return false
  entry.lists(department)
}

// `felt` has the texture that was found on the sheets for each department.
fn likeness_fault(store: Store, felt: [Texture?]) -> Fault? {
  for at, place in store.places {
    ours = place.department else continue
    for other in store.places[..at] {
      theirs = other.department else continue
      if ours != theirs and felt[ours] == felt[theirs] and place.region.touches(other.region) {
        return :feel_the_same(other.name, place.name)
      }
    }
  }

  none
}

// Whatever is wholly to the left of something in the store, or in front of it, is so on the map.
fn order_fault(store: Store, drawn: Map<Size, Rect>, axis: Axis) -> Fault? {
  extents = drawn.map((place, bounds) => Extent {
    place,
    real: store.places[place].region.bounds().along(axis),
    drawn: bounds.along(axis),
  })

  for a in extents {
    for b in extents {
      if a.real.high <= b.real.low and b.drawn.low < a.drawn.high {
        return :out_of_order(store.places[a.place].name, store.places[b.place].name)
      }
    }
  }

  none
}

// How far a place reaches along one axis, in the store and in the mosaic.
data Extent { place: Size, real: Span, drawn: Span }
