import ./atlas { Atlas }
import ./route { Route }
import ./samples { english, route_for, shop, some_route }
import ./sheet { MinimumGap, Paper, Stroke }
import ./spoiling { inspect }
import ./store { Side }
import ./tiles { TiledFloor }

// The walk to the Deli passes Jam on its left.
const rows = "entrance,In,,1,0,2,0,\naisle,Jam,,2.5,4,2,2,\ncounter,Deli,,0,9,4,1,"

fn to_deli(store: Store) -> Route { route_for(store, "Deli") }

fn atlas_of(store: Store) -> Atlas { Atlas.new(store, english(), :a4, 30, to_deli(store)) }

test "a trail with no line, no mark or a stray line is caught" {
  store = shop(rows)
  var made = atlas_of(store)
  expect inspect(made, store, Trail.of(to_deli(store))) is none

  (x, y) = (made.drawing.floors[0].x.middle(), made.drawing.floors[0].y.middle())
  edit strokes = made.drawing.sheets[0].strokes
  match each(0..3) {
    0 => strokes.retain(stroke => stroke.ink is not :trail)
    1 => strokes.retain(stroke => stroke.ink is not :stop)
    else => strokes.push(Stroke.between(:trail, x, y, x + 90, y))
  }

  expect inspect(made, store, Trail.of(to_deli(store))) == :trail_astray
}

test "a trail on the wrong side of a fixture is caught" {
  made = atlas_of(shop(rows.replace("2.5,4,2,2", "2.4,4,0.4,2")))
  store = shop(rows.replace("2.5,4,2,2", "1.2,4,0.4,2"))
  expect inspect(made, store, Trail.of(to_deli(store))) == :trail_astray
}

test "a trail carries on to the next sheet, and one that stops short of the cut is caught" {
  aisles = List.filled_by(14, at => "aisle,Aisle {at + 1},Tea,{at + 1},2,0.5,6,").join("\n")
  store = shop("entrance,In,,1,0,2,0,\ncounter,Deli,,16,0.6,4,1,\n{aisles}")
  var made = atlas_of(store)
  expect made.drawing.sheets.map(sheet => sheet.strokes.count(stroke => stroke.ink is :trail))
    == [1, 1]
  expect made.drawing.sheets.all(sheet => sheet.strokes.count(stroke => stroke.ink is :bead) > 10)

  edit line = made.drawing.sheets[0].strokes.first_where(stroke => stroke.ink is :trail)
    else panic("there's one")
  line.path.to.x -= 1
  expect inspect(made, store, Trail.of(to_deli(store))) == :trail_astray
}

test "a sidestep that's lined up away leaves one straight line" {
  // A and B force a sidestep from 2.05 to 2.06 metres, which is between the ends of C and D.
  store = shop("""
    entrance,In,,1.05,0,2,0,
    aisle,A,,2.35,0.1,9,2,
    aisle,B,,0,6,1.76,3,
    counter,Deli,,0,9,4.12,0.1,
    obstacle,C,,0,9.2,2,0.1,
    obstacle,D,,0,9.8,2.1,0.1,
    """)
  expect to_deli(store).legs[0].stretches.map(stretch => stretch.heading) == [:back, :right, :back]
  expect atlas_of(store).drawing.sheets[0].strokes.count(stroke => stroke.ink is :trail) == 1
}

// How many of each place's sides you'd cross, going straight from a point to the wall.
fn sides_crossed(point: Point, toward: Side, outlines: [List<Rect>]) -> List<Int> {
  ray = Rect.between(point, toward.walk(point, 1_000_000))
  outlines.map(sides => sides.count(side => side.touches(ray)))
}

// This covers what the inspection can't see: which bay of a fixture the trail is in, and the doors.
test "at each corner, the same things lie each way on the map as in the store" (
  seed: u32,
  paper: Paper,
  gap: MinimumGap,
) {
  store = TiledFloor.new(seed).store(600)
  route = some_route(store, seed, 6) else return
  mosaic = Mosaic.new(Atlas.new(store, english(), paper, gap, route).drawing, store.places.size)
  in_store = store.places.map(place => place.region.outline()) + [store.solid_walls()]
  on_map = mosaic.outlines.map(sides => merged(sides)) + [merged(mosaic.walls)]
  for at, corner in Trail.of(route).corners {
    for side in Side.all {
      expect sides_crossed(corner, side, in_store)
        == sides_crossed(mosaic.trail_corners[at], side, on_map)
    }
  }
}
