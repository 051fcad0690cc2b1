// Holds the finished sheets up against the store's list. It looks only at the marks, so it doesn't
// depend on how the shapes were lined up, stretched or cut.
import ./braille { Cell }
import ./geometry { Axis, Point, Rect, Span }
import ./labels { Label }
import ./map { Drawing }
import ./mosaic { Mosaic, is_closed }
import ./sheet { Ink, Sheet, printable }
import ./spacing { find_crowding }
import ./store { Store }

pub type Fault =
  | off_the_page(sheet: Text)
  | crowded(sheet: Text, at: Point)
  | wrong_labels
  | not_drawn(place: Text)
  | out_of_order(first: Text, second: Text)

pub fn find_fault(
  store: Store,
  labels: [Label],
  drawing: Drawing,
  key: [Sheet],
  gap: Int,
) -> Fault? {
  for sheets in [drawing.sheets[..], key] {
    for sheet in sheets {
      if not is_printable(sheet) { return :off_the_page(sheet.title) }
      if find_crowding(sheet, gap, (a, b) => may_join(store, a, b)) is some(at) {
        return :crowded(sheet.title, at)
      }
    }
  }

  if not labels_agree(labels, drawing.sheets, key) { return :wrong_labels }

  mosaic = Mosaic.new(drawing, store.places.size)
  for at, place in store.places {
    if not place.kind.is_door and not is_closed(mosaic.outlines[at]) {
      return :not_drawn(place.name)
    }
  }

  order_fault(store, mosaic, :x) else order_fault(store, mosaic, :y)
}

fn is_printable(sheet: Sheet) -> Bool {
  area = printable(sheet.page)
  sheet.strokes.all(stroke => area.holds(stroke.bounds()))
    and sheet.writing.all(line => area.holds(line.bounds()))
}

// Things are joined on the paper only if they touch in the store. Anything else has to keep the
// gap, which is what keeps a walkway open.
fn may_join(store: Store, a: Ink, b: Ink) -> Bool {
  match (a, b) {
    (:outline(p), :outline(q)) => store.places[p].region.touches(store.places[q].region)
    (:outline(p), :wall) | (:wall, :outline(p)) => {
      store.places[p].region.parts.any(part => store.walls().any(wall => part.touches(wall)))
    }
    else => a == b
  }
}

// Every label is on the map and once in the key, and there are no others in either.
fn labels_agree(labels: [Label], map_sheets: [Sheet], key: [Sheet]) -> Bool {
  wanted = Set.of(labels.map(label => label.cells))
  in_key = labels_on(key)
  in_key.size == labels.size
    and wanted.size == labels.size
    and Set.of(in_key) == wanted
    and Set.of(labels_on(map_sheets)) == wanted
}

fn labels_on(sheets: [Sheet]) -> List<List<Cell>> {
  sheets.flat_map(sheet => sheet.writing.filter(line => line.is_label).map(line => line.cells))
}

// Whatever is wholly to the left of something in the store, or in front of it, is so on the map.
fn order_fault(store: Store, mosaic: Mosaic, axis: Axis) -> Fault? {
  var extents = List<Extent>()
  for at, place in store.places {
    if place.kind.is_door { continue }
    drawn = Rect.around(mosaic.outlines[at]).along(axis)
    extents.push(Extent { place: at, real: place.region.bounds().along(axis), drawn })
  }

  for a in extents {
    for b in extents {
      if a.real.high <= b.real.low and b.drawn.low < a.drawn.high {
        return :out_of_order(store.places[a.place].name, store.places[b.place].name)
      }
    }
  }

  none
}

// How far a place reaches along one axis, in the store and in the mosaic.
data Extent { place: Size, real: Span, drawn: Span }
