// Holds the finished sheets up against the store's list. It looks only at the marks, so it doesn't
// depend on how the shapes were lined up, stretched or cut.
import ./braille { Cell }
import ./geometry { Axis, Point }
import ./labels { Label }
import ./map { Drawing }
import ./sheet { Ink, Sheet, printable }
import ./spacing { find_crowding }
import ./store { Store }

pub type Fault =
  | off_the_page(sheet: Text)
  | crowded(sheet: Text, at: Point)
  | wrong_labels
  | not_drawn(place: Text)
  | out_of_order(first: Text, second: Text)

pub fn find_fault(
  store: Store,
  labels: [Label],
  drawing: Drawing,
  key: [Sheet],
  gap: Int,
) -> Fault? {
  for sheets in [drawing.sheets[..], key] {
    for sheet in sheets {
      if not is_printable(sheet) { return :off_the_page(sheet.title) }
      if find_crowding(sheet, gap, (a, b) => may_join(store, a, b)) is some(at) {
        return :crowded(sheet.title, at)
      }
    }
  }

  if not labels_agree(labels, drawing.sheets, key) { return :wrong_labels }
  order_fault(store, drawing, :x) else order_fault(store, drawing, :y)
}

fn is_printable(sheet: Sheet) -> Bool {
  area = printable(sheet.page)
  sheet.strokes.all(stroke => area.holds(stroke.bounds()))
    and sheet.writing.all(line => area.holds(line.bounds()))
}

// Things are joined on the paper only if they touch in the store. Anything else has to keep the
// gap, which is what keeps a walkway open.
fn may_join(store: Store, a: Ink, b: Ink) -> Bool {
  match (a, b) {
    (:outline(p), :outline(q)) => store.places[p].region.touches(store.places[q].region)
    (:outline(p), :wall) | (:wall, :outline(p)) => {
      store.places[p].region.parts.any(part => store.walls().any(wall => part.touches(wall)))
    }
    else => a == b
  }
}

// Every label is on the map and once in the key, and there are no others in either.
fn labels_agree(labels: [Label], map_sheets: [Sheet], key: [Sheet]) -> Bool {
  wanted = Set.of(labels.map(label => label.cells))
  in_key = labels_on(key)
  in_key.size == labels.size
    and wanted.size == labels.size
    and Set.of(in_key) == wanted
    and Set.of(labels_on(map_sheets)) == wanted
}

fn labels_on(sheets: [Sheet]) -> List<List<Cell>> {
  sheets.flat_map(sheet => sheet.writing.filter(line => line.is_label).map(line => line.cells))
}

// How far something is along the table that the sheets lie on: which sheet, and then where on it.
type Reach = (Int, Int)

// Whatever is wholly to the left of something in the store, or in front of it, is so on the map.
fn order_fault(store: Store, drawing: Drawing, axis: Axis) -> Fault? {
  extents = drawn_extents(drawing, axis)
  for at, place in store.places {
    if not place.kind.is_door and not extents.has(at) { return :not_drawn(place.name) }
  }

  real = store.places.map(place => place.region.bounds().along(axis))
  for a, (_, end) in extents {
    for b, (start, _) in extents {
      if real[a].high <= real[b].low and start < end {
        return :out_of_order(store.places[a].name, store.places[b].name)
      }
    }
  }

  none
}

// The first and the last reach of each place's outline.
fn drawn_extents(drawing: Drawing, axis: Axis) -> Map<Size, (Reach, Reach)> {
  var extents = Map<Size, (Reach, Reach)>()
  for at, sheet in drawing.sheets {
    for stroke in sheet.strokes {
      :outline(place) = stroke.ink else continue
      for end in [stroke.path.from, stroke.path.to] {
        reach: Reach = match axis {
          :x => (at % drawing.columns, end.x)
          :y => (-(at / drawing.columns), -end.y)
        }

        edit extent = extents.get_or_insert(place, (reach, reach))
        if reach < extent.0 { extent.0 = reach }
        if reach > extent.1 { extent.1 = reach }
      }
    }
  }

  extents
}
