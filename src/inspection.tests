import ./atlas { Atlas }
import ./key { Key }
import ./key_sheets
import ./legend { Legend }
import ./samples { cramped, english, jumbled, shop, some_route, strewn }
import ./sheet { MinimumGap, Paper }
import ./spoiling { inspect, line_of }
import ./tiles { TiledFloor }
import ./trail { Trail }

const two_aisles = "aisle,Aisle 1,Tea,3,2,1,5,\naisle,Aisle 2,Jam,6,2,1,5,"

fn atlas_of(rows: Str) -> Atlas { Atlas.new(shop(rows), english(), :a4, 30) }

test "any store passes, on any paper" (seed: u32, paper: Paper, gap: MinimumGap) {
  store = strewn(seed, 40)
  made = Atlas.new(store, english(), paper, gap)
  expect inspect(made, store, gap: gap) is none
}

test "a store of slanted shapes passes" (seed: u32, paper: Paper, gap: MinimumGap) {
  store = jumbled(seed, 60)
  made = Atlas.new(store, english(), paper, gap)
  expect inspect(made, store, gap: gap) is none
}

test "a map with a trail passes, on any paper" (seed: u32, paper: Paper, gap: MinimumGap) {
  set_time_limit(120s)
  store = match each(0..4) {
    0 => strewn(seed, 40)
    1 => jumbled(seed, 60)
    2 => cramped(seed)
    else => TiledFloor.new(seed).store(600)
  }

  route = some_route(store, seed, 8) else return
  made = Atlas.new(store, english(), paper, gap, route)
  expect inspect(made, store, Trail.of(route), gap) is none
}

test "a closed walkway is caught" {
  expect inspect(atlas_of(two_aisles), shop(two_aisles)) is none
  expect inspect(atlas_of(two_aisles.replace("6,2", "4,2")), shop(two_aisles))
    == :closed_way("Aisle 1", "Aisle 2")
  expect inspect(atlas_of(two_aisles.replace("3,2", "0,2")), shop(two_aisles))
    == :closed_way("the left wall", "Aisle 1")
}

test "aisles that have changed places are caught" {
  expect inspect(atlas_of(two_aisles.replace("3,2", "9,2")), shop(two_aisles))
    == :out_of_order("Aisle 1", "Aisle 2")
  rows = "aisle,A,,2,2,9,1,\naisle,B,,2,5,9,1,"
  expect inspect(atlas_of(rows.replace("2,2", "2,8")), shop(rows)) == :out_of_order("A", "B")
}

test "a gap that's too small, a mark off the page and a missing outline are caught" {
  var made = atlas_of(two_aisles)
  expect inspect(made, shop(two_aisles), gap: 31) is some(:crowded(_, _))
  made.drawing.sheets[0].strokes.retain(stroke => stroke.ink != :outline(1))
  expect inspect(made, shop(two_aisles)) == :not_drawn("Aisle 2")
  made.key_sheets[0].writing[0].corner.x -= 1
  expect inspect(made, shop(two_aisles)) == :off_the_page("Key, Shop")
}

test "a label that's missing or repeated is caught" {
  var made = atlas_of(two_aisles)
  match each(0..3) {
    0 => made.key_sheets[0].writing.retain(line => line.text != "2")
    1 => made.drawing.sheets[0].writing.retain(line => line.text != "2")
    else => made.key_sheets.push(made.key_sheets[0])
  }

  expect inspect(made, shop(two_aisles)) == :wrong_labels
}

// A counter that's cut across two sheets, with a row of aisles in front of it.
fn two_sheets() -> Text {
  aisles = List.filled_by(14, at => "aisle,Aisle {at + 1},Tea,{at + 1},2,0.5,6,")
  "counter,Fish,Fish,1,9,18,0.8,\n{aisles.join("\n")}"
}

test "an outline with a side missing is caught" {
  var made = atlas_of(two_aisles)
  edit strokes = made.drawing.sheets[0].strokes
  first = strokes.find_where(stroke => stroke.ink == :outline(0)) else panic("it's drawn")
  _ = strokes.remove(first + each(0..4))
  expect inspect(made, shop(two_aisles)) == :not_drawn("Aisle 1")
}

test "lines that don't run on from one sheet to the next are caught" {
  var made = atlas_of(two_sheets())
  expect made.drawing.sheets.size == 2 and inspect(made, shop(two_sheets())) is none
  made.drawing.floors[1].y.high += 1
  expect inspect(made, shop(two_sheets())) == :not_drawn("Fish")
}

fn reword(edit sheet: Sheet, text: Str, new_text: Str) {
  edit line = sheet.writing[line_of(sheet, text)]
  line.text = new_text
  line.cells = english().spell(new_text)
}

test "labels that have changed places on the map are caught" {
  var made = atlas_of(two_aisles)
  for (text, new_text) in [("1", "3"), ("2", "1"), ("3", "2")] {
    reword(edit made.drawing.sheets[0], text, new_text)
  }

  expect inspect(made, shop(two_aisles)) == :label_astray("Aisle 1")
}

test "a label in the crook of its own L is caught" {
  ell = "counter,Deli,,,,,,1 1; 19 1; 19 3; 3 3; 3 9; 1 9"
  var made = atlas_of(ell)
  floor = made.drawing.floors[0]
  made.drawing.sheets[0].writing[1].corner = Point { x: floor.x.middle(), y: floor.y.middle() }
  expect inspect(made, shop(ell)) == :label_astray("Deli")
}

test "a piece of a fixture with no label is caught" {
  var made = atlas_of(two_sheets())
  made.drawing.sheets[each(0, 1)].writing.retain(line => line.text != "fi")
  expect inspect(made, shop(two_sheets())) == :label_astray("Fish")
}

test "an entry in the key that names another place is caught" {
  var made = atlas_of(two_aisles)
  reword(edit made.key_sheets[0], "Aisle 1, Tea", each("Aisle 2, Jam", "Aisle 12, Tea", "Tea"))
  expect inspect(made, shop(two_aisles)) == :wrong_entry("Aisle 1")
}

test "braille that doesn't spell its words is caught" {
  var made = atlas_of(two_aisles)
  edit sheet = made.key_sheets[0]
  sheet.writing[line_of(sheet, "Aisle 1, Tea")].cells = english().spell("Aisle 2, Tea")
  expect inspect(made, shop(two_aisles)) == :misspelled("Aisle 1, Tea")
}

test "a name that runs over several lines and sheets passes" {
  rows = "aisle,{"Tea and jam ".repeat(90)}{"7".repeat(70)},Tea,3,2,1,5,\naisle,Jam,Tea,6,2,1,5,"
  made = atlas_of(rows)
  expect made.key_sheets.size > 2 and inspect(made, shop(rows)) is none
}

// As if the textures had been assigned this way.
fn textured(rows: Str, on_map: [Texture], in_key: [Texture]) -> Atlas {
  (store, made) = (shop(rows), atlas_of(rows))
  drawing = map.draw(store, Legend { ..made.legend, textures: copy on_map }, english(), :a4, 30)
  key = Key.new(store, Legend { ..made.legend, textures: copy in_key }, drawing)
  Atlas { ..made, drawing, key_sheets: key_sheets.draw(key, "Shop", english(), :a4, 30) }
}

test "departments that touch and feel the same are caught, even at a corner" {
  same = List.filled(2, each(Texture.all))
  expect inspect(textured(two_aisles, same, same), shop(two_aisles)) is none
  rows = two_aisles.replace("6,2,1,5", each("4,2,1,5", "4,7,1,2"))
  expect inspect(textured(rows, same, same), shop(rows)) == :feel_the_same("Aisle 1", "Aisle 2")
}

test "a texture that the key gives to another department is caught" {
  made = textured(two_aisles, [:grid, :crosses], [:crosses, :grid])
  expect inspect(made, shop(two_aisles)) == :wrong_texture("Aisle 1")
}

test "a department that's bare or has two textures is caught, and so is a texture that's unwanted" {
  expect inspect(atlas_of(two_aisles.replace("Jam", "")), shop(two_aisles))
    == :wrong_texture("Aisle 2")
  expect inspect(atlas_of(two_aisles), shop(two_aisles.replace("Jam", each("", "Tea"))))
    == :wrong_texture("Aisle 2")
}

test "a piece of a fixture that has lost its texture is caught" {
  var made = atlas_of(two_sheets())
  made.drawing.sheets[each(0, 1)].strokes.retain(stroke => stroke.ink is not :texture_dot)
  expect inspect(made, shop(two_sheets())) == :wrong_texture("Fish")
}

test "texture on the open floor is caught" {
  var made = atlas_of(two_aisles)
  (x, y) = (made.drawing.floors[0].x.high - 200, made.drawing.floors[0].y.middle())
  made.drawing.sheets[0].strokes.push(Stroke.between(:texture_dot, x, y, x, y))
  expect inspect(made, shop(two_aisles)) == :texture_astray("Map, Shop")
}

const doors = """
  entrance,Way in,,2,0,2,0,
  exit,Way out,,4,0,2,0,
  door,Store room,,12,0,1,0,
  aisle,Tea,,8,2,1,5,
  """

test "a door that's walled up is caught, and so is a break that's no door" {
  var made = atlas_of(doors)
  expect inspect(made, shop(doors)) is none

  floor = made.drawing.floors[0]
  edit strokes = made.drawing.sheets[0].strokes
  (left, right, front) = (floor.x.low, floor.x.high, floor.y.high)
  if each(true, false) {
    // The arrows go too, since a wall would crowd them.
    strokes.retain(stroke => stroke.ink != :arrow)
    strokes.push(Stroke.between(:wall, left, front, right, front))
    expect inspect(made, shop(doors.replace("entrance", "door").replace("exit", "door")))
      == :wrong_doors(:front)
  } else {
    strokes[0].path.from.y += 100
    expect inspect(made, shop(doors)) == :wrong_doors(:left)
  }
}

test "a door that's drawn in the wrong place, or as the wrong kind, is caught" {
  (listed, drawn) = each(
    ("Way out,,4,", "Way out,,4.5,"),  // apart from its neighbour
    ("Way out,,4,", "Way out,,10,"),   // in another's break
    ("room,,12,", "room,,19,"),        // at the corner
    ("room,,12,0", "room,,12,10"),     // in the back wall
    ("entrance,", "exit,"),
    ("exit,", "door,"),
    ("door,", "entrance,"),
  )
  expect inspect(atlas_of(doors.replace(listed, drawn)), shop(doors)) == :wrong_doors(:front)
}

test "doors that have changed places with each other, or with an aisle, are caught" {
  expect inspect(atlas_of(doors.replace("Way in,,2,", "Way in,,6,")), shop(doors))
    == :out_of_order("Way in", "Way out")
  expect inspect(atlas_of(doors.replace("room,,12,", "room,,8.5,")), shop(doors))
    == :out_of_order("Tea", "Store room")
}

test "a store that's open on every side passes" {
  rows = "entrance,A,,0,0,20,0,\nexit,B,,0,10,20,0,\ndoor,C,,0,0,0,10,\nexit,D,,20,0,0,10,\n{two_sheets()}"
  expect inspect(atlas_of(rows), shop(rows)) is none
}

test "a fixture that touches one wall can't close the way along another" {
  rows = "aisle,Tea,,1,5,1,5,"
  expect inspect(atlas_of("aisle,Tea,,0,5,1,5,"), shop(rows)) == :closed_way("the left wall", "Tea")
}

test "fixtures that touch in one place can't close the way between them in another" {
  hook = "counter,Deli,,,,,,1 1; 8 1; 8 2; 2 2; 2 6; 5 6; 5 7; 1 7\n"
  made = atlas_of(hook + "aisle,Tea,,5,2,1,5,")
  expect inspect(made, shop(hook + "aisle,Tea,,6,2,1,5,")) == :closed_way("Deli", "Tea")
}

test "a wall across the floor is caught" {
  var made = atlas_of(two_aisles)
  floor = made.drawing.floors[0]
  x = floor.x.high - 200
  made.drawing.sheets[0].strokes.push(Stroke.between(:wall, x, floor.y.low, x, floor.y.high))
  expect inspect(made, shop(two_aisles)) == :wall_astray
}

// As if the list's reader had squared off the first fixture in `rows` from these corners.
fn fault_in_squaring(corners: Str, rows: Str) -> Fault? {
  var store = shop(rows)
  store.places[0].sides = shop("counter,Real,,,,,,{corners}").places[0].sides
  store.places[0].is_squared_off = true
  inspect(atlas_of(rows), store)
}

test "a walkway that squaring off closed is caught" {
  (diamond, square) = ("2 1; 3 2; 2 3; 1 2", "counter,Fruit,,1,1,2,2,\n")
  expect fault_in_squaring(diamond, square + "aisle,Tea,,3,2,1,4,") is none
  expect fault_in_squaring(diamond, square + "aisle,Tea,,3,3,1,4,") == :closed_way("Fruit", "Tea")
}

test "a yard that squaring off sealed is caught" {
  ring = "counter,Ring,,,,,,2 2; 4 2; 5 3; 3 3; 3 8; 9 8; 9 3; 6.1 3; 5.1 2; 10 2; 10 9; 2 9"
  expect inspect(atlas_of(ring), shop(ring)) is none

  // The same ring with a slit of 10 cm, which is smoothed away.
  sealed = "counter,Ring,,,,,,2 2; 5 2; 5 3; 3 3; 3 8; 9 8; 9 3; 5.1 3; 5.1 2; 10 2; 10 9; 2 9"
  expect inspect(atlas_of(sealed), shop(ring)) == :closed_way("Ring", "Ring")
}
