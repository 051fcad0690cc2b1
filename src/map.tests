import ./geometry { edges_along }
import ./listing
import ./mosaic { Mosaic }
import ./sheet { printable }
import ./samples { english, shop, strewn }
import ./spacing { find_crowding }
import ./tiles { Tile, TiledFloor, tiles_across }

fn drawn(store: Store, paper: Paper = :a4, gap: MinimumGap = 30) -> Drawing {
  draw(store, Legend.new(store, english()), english(), paper, gap)
}

fn labels_on(sheet: Sheet) -> List<Text> {
  sheet.writing.filter(line => line.is_label).map(line => line.text)
}

fn bounds_of(sheet: Sheet, ink: Ink) -> Rect {
  Rect.around(sheet.strokes.filter(stroke => stroke.ink == ink).map(stroke => stroke.path.bounds()))
}

test "the front is at the bottom, and the left on the left" {
  [sheet] = drawn(shop("aisle,Aisle 1,Tea,2,1,2,4,\ncounter,Fish,,14,8,4,1,")).sheets
    else panic("one sheet")
  (aisle, fish) = (bounds_of(sheet, :outline(0)), bounds_of(sheet, :outline(1)))
  expect aisle.x.high < fish.x.low and fish.y.high < aisle.y.low
  expect sheet.writing.map(line => line.text) == ["Map, Shop", "1", "fi"]
  expect aisle.holds(sheet.writing[1].bounds()) and fish.holds(sheet.writing[2].bounds())
  expect aisle.holds(bounds_of(sheet, :texture_dot))
}

test "an entrance's arrow points in, and an exit's points out" {
  kind = each("entrance", "exit")
  sheet =
    drawn(shop("{kind},Door,,{each("4,0,2,0", "4,10,2,0", "0,4,0,2", "20,4,0,2")},")).sheets[0]
  arrow = sheet.strokes.last() else panic("the arrow is drawn last")
  walls = bounds_of(sheet, :wall)
  expect walls.holds(Rect.between(arrow.path.to, arrow.path.to)) == (kind == "entrance")
  expect not walls.touches(sheet.writing[1].bounds())
}

test "a fixture that's cut has its label on each piece" {
  u_shape = "counter,Deli,Food,,,,,1 1; 19 1; 19 2; 2 2; 2 8; 19 8; 19 9; 1 9\n"
  shelves = List.filled_by(12, at => "obstacle,Pillar,,{at + 4},4,0.4,1,").join("\n")
  sheets = drawn(shop(u_shape + shelves)).sheets
  expect sheets.map(sheet => labels_on(sheet).count(label => label == "de")) == [1, 2]
  expect sheets.map(sheet => sheet.title) == ["Map 1 of 2, Shop", "Map 2 of 2, Shop"]
}

test "every mark is on the page and keeps the gap, and every place has its label" (
  seed: u32,
  paper: Paper,
  gap: MinimumGap,
) {
  store = strewn(seed, 25)
  sheets = drawn(store, paper, gap).sheets
  for sheet in sheets {
    expect find_crowding(
      sheet,
      gap,
      (a, b) => a == b or a is :wall | :outline(_) and b is :wall | :outline(_),
    ) is none
    expect sheet.strokes.all(stroke => printable(sheet.page).holds(stroke.bounds()))
    expect sheet.writing.all(line => printable(sheet.page).holds(line.bounds()))
  }

  expect Set.of(sheets.flat_map(sheet => labels_on(sheet))).size == store.places.size
}

test "a narrow walkway is widened to twice the gap, and a crack to the gap" {
  // A store so large that neither would show at all, if it were to scale.
  store = listing.read_store("""
    kind,name,x,y,width,depth
    store,Warehouse,0,0,500,500
    aisle,A,10,10,1,9
    aisle,B,11.6,10,1,9
    aisle,C,12.61,10,1,9
    """)
  gap = each(20, 30, 60)
  sheet = drawn(store, :a4, gap).sheets[0]
  [a, b, c] = [0, 1, 2].map(at => bounds_of(sheet, :outline(at)).grown(Ink.outline(at).radius()))
    else panic("there are three")
  expect b.x.low - a.x.high == 2 * gap + 6
  expect c.x.low - b.x.high == gap + 6
}

test "a slanted walkway is widened like any other" {
  store = listing.read_store("""
    kind,name,x,y,width,depth,corners
    store,Warehouse,0,0,500,500,
    aisle,A,,,,,3 1; 4 1; 4.9 9; 3.9 9
    aisle,B,,,,,5.1 1; 6.1 1; 7 9; 6 9
    """)
  sheet = drawn(store).sheets[0]
  expect bounds_of(sheet, :outline(1)).x.low - bounds_of(sheet, :outline(0)).x.high == 2 * 30 + 16
}

test "each of two touching departments is filled with its own texture" {
  sheet = drawn(shop("counter,Fish,Fish,2,2,6,4,\ncounter,Meat,Meat,8,2,6,4,")).sheets[0]
  expect bounds_of(sheet, :outline(0)).holds(bounds_of(sheet, :texture_dot))
  expect bounds_of(sheet, :outline(1)).holds(bounds_of(sheet, :texture_line))
}

fn expect_texture_by_labels(store: Store, gap: MinimumGap) {
  legend = Legend.new(store, english())
  for sheet in drawn(store, :a4, gap).sheets {
    for at, place in store.places {
      if place.department is none { continue }
      for line in sheet.writing.filter(line => line.cells == legend.labels[at].cells) {
        // The texture begins just beyond the label.
        near = line.bounds().grown(2 * gap + 100)
        expect sheet.strokes.any(
          stroke => stroke.ink is :texture_dot | :texture_line and stroke.bounds().touches(near)
        )
      }
    }
  }
}

test "a fixture in a department has some texture on every sheet that has its label" (
  seed: u32,
  gap: MinimumGap,
) {
  expect_texture_by_labels(strewn(seed, 25), gap)
}

test "the far arm of a U doesn't take the patch of texture that's beside the label" {
  expect_texture_by_labels(strewn(3150389209, 25), 53)
}

// The lines that you cross on your way from wall to wall. Each is the aisles that have a side
// there, with -1 for the wall. A door is a gap in the wall, and so isn't crossed.
type Crossing = List<List<Int>>

fn crossings_in_store(floor: TiledFloor, axis: Axis) -> List<Crossing> {
  List.filled_by(tiles_across, line => {
    var crossed: Crossing = []
    for step in 0..=tiles_across {
      pair = [step - 1, step].map(at => if axis is :x {
        Tile { x: at, y: line }
      } else {
        Tile { x: line, y: at }
      })

      var sides = pair.filter(tile => tile.is_inside()).filter_map(tile => floor.owner(tile))
      if pair.any(tile => not tile.is_inside() and floor.owner(tile) is none) { sides.push(-1) }
      if not sides.is_empty() and Set.of(sides).size == sides.size { crossed.push(sides.sorted()) }
    }

    crossed
  })
}

// Each line that's crossed on the map at `line`, by how far along it is.
fn lines_crossed(mosaic: Mosaic, axis: Axis, line: Int) -> List<(Int, List<Int>)> {
  var crossed = Map<Int, List<Int>>()
  for at, sides in [mosaic.walls] + mosaic.outlines {
    for side in sides {
      span = side.along(axis.other())
      if span.low <= line < span.high {
        crossed.get_or_insert(side.along(axis).low, []).push(at - 1)
      }
    }
  }

  crossed.map((position, owners) => (position, owners)).sorted()
}

// This covers what the inspection can't see: a dead end in one shape, or between two that touch.
test "a finger crosses the lines that you would, and every lane between them is wide" (
  seed: u32,
  paper: Paper,
  gap: MinimumGap,
) {
  floor = TiledFloor.new(seed)
  store = floor.store(600)
  mosaic = Mosaic.new(drawn(store, paper, gap), store.places.size)
  for axis in Axis.all {
    edges = edges_along(
      mosaic.outlines.flat_map(sides => sides) + mosaic.walls + [mosaic.floor],
      axis.other(),
    )
    var on_map = List<Crossing>()
    for line in edges[..edges.size - 1] {
      crossed = lines_crossed(mosaic, axis, line)
      for at in 1..crossed.size { expect crossed[at].0 - crossed[at - 1].0 >= 2 * gap + 16 }
      on_map.push(crossed.map(((_, owners)) => owners))
    }

    var in_store = crossings_in_store(floor, axis)
    in_store.dedup()
    on_map.dedup()
    expect on_map == in_store
  }
}
