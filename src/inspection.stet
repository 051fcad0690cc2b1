// Holds the finished sheets up against the store's list. It looks only at the marks, so it doesn't
// depend on how the shapes were lined up, stretched or cut.
import ./braille { Cell, Code }
import ./geometry { Axis, Point, Rect, Span }
import ./key_reader
import ./labels { Label }
import ./map { Drawing }
import ./mosaic { Mosaic, is_closed }
import ./sheet { Ink, Sheet, Writing, printable }
import ./spacing { find_crowding }
import ./store { Store }

pub type Fault =
  | off_the_page(sheet: Text)
  | crowded(sheet: Text, at: Point)
  | wrong_labels
  | misspelled(text: Text)
  | wrong_entry(place: Text)
  | not_drawn(place: Text)
  | label_astray(place: Text)
  | out_of_order(first: Text, second: Text)

pub fn find_fault(
  store: Store,
  labels: [Label],
  drawing: Drawing,
  key: [Sheet],
  code: Code,
  gap: Int,
) -> Fault? {
  for sheets in [drawing.sheets[..], key] {
    for sheet in sheets {
      if not is_printable(sheet) { return :off_the_page(sheet.title) }
      if find_crowding(sheet, gap, (a, b) => may_join(store, a, b)) is some(at) {
        return :crowded(sheet.title, at)
      }

      if sheet.writing.first_where(line => is_misspelled(line, code)) is some(line) {
        return :misspelled(line.text)
      }
    }
  }

  if not labels_agree(labels, drawing.sheets, key) { return :wrong_labels }

  mosaic = Mosaic.new(drawing, store.places.size)
  for at, place in store.places {
    if not place.kind.is_door and not is_closed(mosaic.outlines[at]) {
      return :not_drawn(place.name)
    }
  }

  order_fault(store, mosaic, :x)
    else order_fault(store, mosaic, :y)
    else label_fault(store, labels, drawing, mosaic)
    else entry_fault(store, labels, key)
}

fn is_printable(sheet: Sheet) -> Bool {
  area = printable(sheet.page)
  sheet.strokes.all(stroke => area.holds(stroke.bounds()))
    and sheet.writing.all(line => area.holds(line.bounds()))
}

// The other checks read a line's text, which is only fair if its cells say the same.
fn is_misspelled(line: Writing, code: Code) -> Bool {
  cells = code.spell(line.text) catch _ { return true }
  cells != line.cells
}

// Things are joined on the paper only if they touch in the store. Anything else has to keep the
// gap, which is what keeps a walkway open.
fn may_join(store: Store, a: Ink, b: Ink) -> Bool {
  match (a, b) {
    (:outline(p), :outline(q)) => store.places[p].region.touches(store.places[q].region)
    (:outline(p), :wall) | (:wall, :outline(p)) => {
      store.places[p].region.parts.any(part => store.walls().any(wall => part.touches(wall)))
    }
    else => a == b
  }
}

// Every label is on the map and once in the key, and there are no others in either.
fn labels_agree(labels: [Label], map_sheets: [Sheet], key: [Sheet]) -> Bool {
  wanted = Set.of(labels.map(label => label.cells))
  in_key = labels_on(key)
  in_key.size == labels.size
    and wanted.size == labels.size
    and Set.of(in_key) == wanted
    and Set.of(labels_on(map_sheets)) == wanted
}

fn labels_on(sheets: [Sheet]) -> List<List<Cell>> {
  sheets.flat_map(sheet => sheet.writing.filter(line => line.is_label).map(line => line.cells))
}

// A fixture's label is on each sheet that shows any of it, and is never outside its outline.
fn label_fault(store: Store, labels: [Label], drawing: Drawing, mosaic: Mosaic) -> Fault? {
  for number, sheet in drawing.sheets {
    tile = mosaic.tiles[number]
    for at, place in store.places {
      if place.kind.is_door { continue }
      (sides, boxes) = (mosaic.outlines[at], boxes_of(labels[at], sheet))
      is_missing = boxes.is_empty() and tile.shows(sides)
      if is_missing or not boxes.all(box => tile.has_inside(sides, box)) {
        return :label_astray(place.name)
      }
    }
  }

  none
}

fn boxes_of(label: Label, sheet: Sheet) -> List<Rect> {
  sheet.writing
    .filter(line => line.is_label and line.cells == label.cells)
    .map(line => line.bounds())
}

// The words beside each label in the key begin with the name of the place that has it.
fn entry_fault(store: Store, labels: [Label], key: [Sheet]) -> Fault? {
  entries = key_reader.read_labels(key)
  for at, place in store.places {
    if not entries.any(entry => entry.label == labels[at].cells and entry.starts_with(place.name)) {
      return :wrong_entry(place.name)
    }
  }

  none
}

// Whatever is wholly to the left of something in the store, or in front of it, is so on the map.
fn order_fault(store: Store, mosaic: Mosaic, axis: Axis) -> Fault? {
  var extents = List<Extent>()
  for at, place in store.places {
    if place.kind.is_door { continue }
    drawn = Rect.around(mosaic.outlines[at]).along(axis)
    extents.push(Extent { place: at, real: place.region.bounds().along(axis), drawn })
  }

  for a in extents {
    for b in extents {
      if a.real.high <= b.real.low and b.drawn.low < a.drawn.high {
        return :out_of_order(store.places[a.place].name, store.places[b.place].name)
      }
    }
  }

  none
}

// How far a place reaches along one axis, in the store and in the mosaic.
data Extent { place: Size, real: Span, drawn: Span }
