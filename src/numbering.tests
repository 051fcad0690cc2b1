import ./atlas { Atlas }
import ./inspection
import ./samples { english, route_for, shop }
import ./spoiling { inspect, line_of }
import ./trail { Trail }

const three_counters = """
  entrance,In,,1,0,2,0,
  counter,Bread,,0,3,4,4,
  counter,Fish,,8,9,4,1,
  counter,Checkout,,15,1,1,2,
  """

// What the inspection makes of a trip to Bread and Fish, once its sheets have been spoiled.
fn fault_after(rows: Str, spoil: fn(edit Atlas)) -> inspection.Fault? {
  store = shop(rows)
  route = route_for(store, "Bread\nFish")
  var made = Atlas.new(store, english(), :a4, 30, route)
  spoil(edit made)
  inspect(made, store, Trail.of(route))
}

fn change_places(edit sheet: Sheet, first: Str, second: Str) {
  (i, j) = (line_of(sheet, first), line_of(sheet, second))
  sheet.writing.edit_two(i, j, (a, b) => swap(edit a.corner, edit b.corner))
}

test "numbers that have changed discs are caught" {
  expect fault_after(three_counters, _ => {}) is none
  expect fault_after(three_counters, made => change_places(edit made.drawing.sheets[0], "s1", "s2"))
    == :misnumbered(:label_astray(1))
}

test "a stop's label that's inside a fixture, or nearer the checkout's disc, is caught" {
  is_inside = each(true, false)
  fault = fault_after(three_counters, made => {
    floor = made.drawing.floors[0]
    edit sheet = made.drawing.sheets[0]
    bread = sheet.writing[line_of(sheet, "br")].corner
    sheet.writing[line_of(sheet, "s1")].corner = if is_inside {
      Point { x: bread.x, y: bread.y + 100 }
    } else {
      Point { x: floor.x.high - 250, y: floor.y.high - 150 }
    }
  })

  expect fault == :misnumbered(:label_astray(1))
}

test "a stop's label that's repeated is caught" {
  fault = fault_after(three_counters, made => {
    corner = Point { x: made.drawing.floors[0].x.high - 250, y: made.drawing.floors[0].y.middle() }
    edit sheet = made.drawing.sheets[0]
    sheet.writing.push(Writing { ..sheet.writing[line_of(sheet, "s1")], corner })
  })

  expect fault == :misnumbered(:wrong_count)
}

test "a label is only beside a disc that's on its own sheet, and from inside the walls" {
  tile = Tile { floor: Rect.at(1000, 0, 1000, 1000), on_page: Rect.at(0, 0, 1000, 1000) }
  (disc_x, label_y, is_right) = each((1050, 400, true), (950, 400, false), (1050, 1100, false))
  disc = Point { x: disc_x, y: 500 }
  mosaic = Mosaic { floor: Rect.at(0, 0, 2000, 1000), tiles: [tile], outlines: [], stops: [disc] }
  corner = Point { x: 100, y: label_y }
  line = Writing { corner, cells: english().spell("s1"), text: "s1", is_label: true }
  expect Found { line, tile }.is_beside(disc, mosaic) == is_right
}

test "a key that gives a stop the wrong label, or the wrong number and place, is caught" {
  (first, second) = each(("s1", "s2"), ("Stop 1, Bread", "Stop 2, Fish"))
  expect fault_after(three_counters, made => change_places(edit made.key_sheets[0], first, second))
    == :misnumbered(:wrong_entry(1))
}
