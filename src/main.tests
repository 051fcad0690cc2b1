// These tests run the real main on a simulated machine.
import server/scenarios {
  CommandResult, check_all_or_nothing, read_file, read_file_bytes, run_command, write_file,
}
import ./samples { english_table }

const market: Str = embed "../examples/market.csv"

const kiosk =
  "kind,name,x,y,width,depth\nstore,Kiosk,0,0,4,3\ncounter,Till,1,1,2,1\ndoor,Door,1,0,1,0"

const two_departments = """
  kind,name,department,x,y,width,depth
  store,Shop,,0,0,12,9
  entrance,Way in,,1,0,1.5,0
  aisle,Aisle 1,Fresh,3,3,1,4
  aisle,Aisle 2,Bread,4,3,1,4
  """

fn with_headings(rows: Str) -> Text { "kind,name,department,x,y,width,depth,corners\n{rows}" }

fn with_tool(scene: fn()) {
  files: List<(Str, [u8])> = [("market", market), ("kiosk", kiosk), ("english", english_table)]
  scenarios.run(main, autostart: false, files: files, scene)
}

fn saved(name: Str) -> Text {
  read_file(name) else panic("the file should have been saved")
}

fn failure(exit_code: u8, message: Str) -> CommandResult {
  CommandResult { exit_code, stderr: "raised-map: {message}\n" }
}

test "the example market" with scenarios {
  with_tool(() => {
    expect run_command("market english -o out --paper a3")
      == CommandResult { stdout: "Saved 1 map sheet, 2 key sheets, key.txt and description.txt.\n" }
    expect saved("out/map-1.svg").contains("mm\" viewBox=\"0 0 4200 2970\"")
    expect saved("out/key-2.svg").contains("<title>Milk and cheese, Dairy</title>")
    expect saved("out/key.txt").contains("M A: Milk and cheese, Dairy.")
    expect saved("out/description.txt").starts_with("Elm Street Market.\n")
  })
}

test "a new map leaves no sheet of the old one behind" with scenarios {
  with_tool(() => {
    expect run_command("market english -o out --gap 4.5").exit_code == 0
    expect read_file("out/map-2.svg") is not none
    expect run_command("kiosk english -o out").exit_code == 0
    expect read_file("out/map-2.svg") is none and read_file("out/key-2.svg") is none
    expect saved("out/description.txt").starts_with("Kiosk.")
  })
}

test "a folder with anything else in it is left alone" with scenarios {
  with_tool(() => {
    expect run_command("kiosk english -o out").exit_code == 0
    name = each("notes.txt", "map-of-town.svg", "key.txt")
    write_file("out/{name}", kiosk)
    expect run_command("{if name == "key.txt" { "out/key.txt" } else { "kiosk" }} english -o out")
      == failure(3, "couldn't save to out: it holds {name}, which isn't part of a map")
    expect saved("out/{name}") == kiosk
  })
}

test "a key.txt of your own isn't taken for a map's" with scenarios {
  with_tool(() => { expect_spared("key.txt", "The safe's code is 4711.\n") })
}

const map_files: List<Text> = ["map-1.svg", "key-1.svg", "key.txt", "description.txt"]

// With this file in the folder, a run is refused, and leaves it and any earlier map as they were.
fn expect_spared(name: Str, mine: [u8]) {
  write_file("map/{name}", mine)
  before = map_files.map(file => read_file_bytes("map/{file}"))
  write_file("store", two_departments)
  expect run_command("store english --out map")
    == failure(3, "couldn't save to map: it holds {name}, which isn't part of a map")
  expect read_file_bytes("map/{name}") is some(kept) and kept == mine
  expect map_files.map(file => read_file_bytes("map/{file}")) == before
}

test "a description.txt of your own, with a title, a blank line and a sentence, is spared"
    with scenarios {
  with_tool(() => expect_spared("description.txt", "My trip.\n\nTake the 14 bus.\n"))
}

test "a file of yours is spared, even if it's laid out like a map's or quotes one" with scenarios {
  with_tool(() => {
    expect run_command("kiosk english -o earlier").exit_code == 0
    name = each(map_files)
    lines = saved("earlier/{name}").lines().map(line => "{line}")

    // It may begin with the same lines as the map's, and the rest may begin with the same words.
    (same_lines, same_bytes) = (each(0..3), each(0, 20))
    reworded = lines[same_lines..].map(line => {
      if line.is_empty() { "" } else { "{line.first_bytes(same_bytes)}Take the 14 bus." }
    })

    expect_spared(name, (lines[..same_lines] + reworded).join("\n"))
    expect_spared(name, "My copy.\n" + lines.join("\n"))
  })
}

const town_plan = """
  <svg xmlns="http://www.w3.org/2000/svg" width="210.0mm" height="297.0mm" viewBox="0 0 2100 2970" role="img">
  <title>Map, Town</title>
  <rect width="2100" height="2970" fill="white"/>
  <path d="M 0 0 L 90 90"/>
  </svg>
  """

test "no file is removed unless a run saved it under that name" with scenarios {
  with_tool(() => {
    expect run_command("kiosk english -o earlier").exit_code == 0
    if each(false, true) { expect run_command("kiosk english -o map").exit_code == 0 }

    name = each("key.txt", "description.txt", "map-1.svg", "key-1.svg", "map-2024.svg")
    renamed = saved(if name == "map-1.svg" { "earlier/key-1.svg" } else { "earlier/map-1.svg" })
    texts: List<Text> = ["", "Key.\nIt's under the mat.\n\nAsk Jo.\n", town_plan, renamed]
    contents: List<List<u8>> = texts.map(text => copy text.bytes) + [[0xff, 0xfe, 0]]
    expect_spared(name, contents[each(0..5)])
  })
}

test "a map is replaced whatever its store is called, and however many sheets it has"
    with scenarios {
  with_tool(() => {
    name = each("Key.", "M&S (Joe's) 1 of 2", "a name that's much too long for a sheet's heading")
    write_file("store", each(kiosk, market).replace("Kiosk", name).replace("Elm Street", name))
    expect run_command("store english -o out --gap 6").exit_code == 0
    expect run_command("kiosk english -o out").exit_code == 0
  })
}

test "whatever fails, the folder has the old map or the new one" with scenarios {
  with_tool(() => {
    expect run_command("kiosk english -o out --paper letter").exit_code == 0
    check_all_or_nothing("kiosk english -o out")
  })
}

test "each mistake has its message and its exit code, and nothing is saved" with scenarios {
  with_tool(() => {
    write_file("wide", kiosk.replace("1,1,2,1", "1,1,9,1"))
    expect run_command("wide english -o out")
      == failure(1, "wide: line 3: Till reaches outside the store")
    write_file("odd", kiosk.replace("Till", "Till #1"))
    expect run_command("odd english -o out")
      == failure(1, "the braille table has no row for \"#\", which is in \"Till #1\"")
    expect run_command("kiosk lost -o out") == failure(2, "lost: no such file or folder")
    expect run_command("kiosk english -o out --gap 1.9").exit_code == 2
    expect run_command("kiosk english -o out --paper a5").exit_code == 2
    expect run_command("kiosk english -o english").exit_code == 3
    expect read_file("out/map-1.svg") is none
  })
}

const misnamed_corners = """
  kind,name,department,x,y,width,depth,outline
  store,Shop,,0,0,12,9,
  entrance,Way in,,1,0,1.5,0,
  counter,Deli,Fresh,0,5,5,4,0 5; 1 5; 1 8; 5 8; 5 9; 0 9
  """

const unnamed_departments = """
  kind,name,,x,y,width,depth,supplier
  store,Shop,,0,0,12,9,Acme
  entrance,Way in,,1,0,1.5,0,Acme
  aisle,Aisle 1,Fresh,3,3,1,4,Acme
  aisle,Aisle 2,Bread,4,3,1,4,Acme
  """

test "a column that would be lost is refused, and nothing is saved or replaced" with scenarios {
  with_tool(() => {
    (list, column) = each(
      (two_departments.replace("department", "dept"), `the column "dept"`),
      (misnamed_corners, `the column "outline"`),
      (unnamed_departments, "column 3, which has no heading,"),
    )
    write_file("store", list)
    if each(false, true) { expect run_command("kiosk english --out map").exit_code == 0 }
    earlier = map_files.map(name => read_file("map/{name}"))

    expect run_command("store english --out map") == failure(
      1,
      "store: {column} would be lost: "
        + "the known columns are kind, name, department, x, y, width, depth and corners, "
        + `and your own should begin with "note"`,
    )
    expect map_files.map(name => read_file("map/{name}")) == earlier
  })
}

data Files { map_sheet: Text, key_sheet: Text, key_text: Text, description: Text }

// What's saved for a store that fits on one sheet.
fn files_for(list: Str, options: Str = "") -> Files {
  write_file("store", list)
  expect run_command("store english --out map {options}")
    == CommandResult { stdout: "Saved 1 map sheet, 1 key sheet, key.txt and description.txt.\n" }
  Files {
    map_sheet: saved("map/map-1.svg"),
    key_sheet: saved("map/key-1.svg"),
    key_text: saved("map/key.txt"),
    description: saved("map/description.txt"),
  }
}

test "notes and blank columns leave no trace in what's saved" with scenarios {
  with_tool(() => {
    files = files_for("""
      kind,name,Department,x,y,width,depth, Notes ,note to self,supplier,,
      store,Shop,,0,0,12,9,measured on Monday,,,,
      entrance,Way in,,1,0,1.5,0,,heavy door, ,,
      aisle,Aisle 1,Fresh,3,3,1,4,chilly,,,,
      aisle,Aisle 2,Bread,4,3,1,4,,,,,
      """)
    expect files.description.contains("It's in Fresh, and its texture is dots.")
    expect files.description.contains("It's in Bread, and its texture is level lines.")
    expect files == files_for(two_departments)
  })
}

test "with notes and no departments, nothing has a texture" with scenarios {
  with_tool(() => {
    files = files_for("""
      kind,name,x,y,width,depth,notes
      store,Shop,0,0,12,9,
      entrance,Way in,1,0,1.5,0,
      aisle,Aisle 1,3,3,1,4,chilly
      aisle,Aisle 2,4,3,1,4,
      """)
    expect not files.map_sheet.contains("class='texture'")
    expect files.description.count("It has no texture.") == 2
  })
}

// Places count from 1.
fn outline_xs(sheet: Str, place: Int) -> List<Int> { line_xs(sheet, "outline place-{place}") }

// The x of each end of each line with this class.
fn line_xs(sheet: Str, class: Str) -> List<Int> {
  sheet.lines().filter(line => line.starts_with("<line class='{class}'")).flat_map(line => {
    [_, _, _, x1, _, _, _, x2, ..] = line.split('\'').list() else panic("it's a line")
    [x1, x2].map(x => x.to_int() else panic("it's a number"))
  })
}

test "a walkway between a slanted aisle and a plain counter is one, whichever is listed first"
    with scenarios {
  with_tool(() => {
    (aisle, till) = ("aisle,Aisle 1,,,,,,3 1; 4 1; 4.9 9; 3.9 9", "counter,Till,,5.1,1,1,1,")
    (rows, left, right) = each(("{aisle}\n{till}", 1, 2), ("{till}\n{aisle}", 2, 1))
    files = files_for("""
      kind,name,department,x,y,width,depth,corners
      store,Warehouse,,0,0,500,500,
      {rows}
      """)
    (some(from), some(to)) = (
      outline_xs(files.map_sheet, left).max(),
      outline_xs(files.map_sheet, right).min(),
    ) else panic("both are drawn")
    expect to - from - 10 == 66  // An outline is 1 mm thick, which leaves 6.6 mm bare.
    expect files.description.contains(
      "On its right is a slanted walkway of at least 0.6 metres, and then Till."
    )
    expect files.description.contains(
      "On its left is a slanted walkway of at least 0.6 metres, and then Aisle 1."
    )
  })
}

// The sentences about the order of the aisles, for a store of this size with these aisles.
fn orders_in(width: Int, depth: Int, aisles: Str) -> List<Text> {
  list = with_headings("store,Shop,,0,0,{width},{depth},\nentrance,Way in,,1,0,1.5,0,\n{aisles}")
  files_for(list).description.lines().filter(line => line.starts_with("From")).map(line => "{line}")
}

test "a long aisle doesn't join the front row to the back row" with scenarios {
  with_tool(() => {
    expect orders_in(14, 24, """
      aisle,Aisle 1,Grocery,0,3,1,18,
      aisle,Aisle 2,Grocery,3,3,1,8,
      aisle,Aisle 3,Grocery,6,3,1,8,
      aisle,Aisle 4,Grocery,9,3,1,8,
      aisle,Aisle 5,Grocery,3,13,1,8,
      aisle,Aisle 6,Grocery,6,13,1,8,
      aisle,Aisle 7,Grocery,9,13,1,8,
      """)
      == [
        "From left to right, you pass Aisle 1, then Aisle 2, then Aisle 3, then Aisle 4.",
        "From left to right, you pass Aisle 1, then Aisle 5, then Aisle 6, then Aisle 7.",
      ]
  })
}

test "an L-shaped aisle is named where you reach it" with scenarios {
  with_tool(() => {
    expect orders_in(14, 20, """
      aisle,Aisle 1,Grocery,2,3,1,10,
      aisle,Aisle 2,Grocery,5,3,1,10,
      aisle,Aisle 3,Grocery,8,3,1,10,
      aisle,Aisle 4,Grocery,,,,,4 19; 13 19; 13 3; 14 3; 14 20; 4 20
      """)
      == ["From left to right, you pass Aisle 1, then Aisle 2, then Aisle 3, then Aisle 4."]
  })
}

test "a wide aisle doesn't join the left row to the right row" with scenarios {
  with_tool(() => {
    expect orders_in(24, 14, """
      aisle,Aisle 1,Grocery,3,0,18,1,
      aisle,Aisle 2,Grocery,3,3,8,1,
      aisle,Aisle 3,Grocery,3,6,8,1,
      aisle,Aisle 4,Grocery,3,9,8,1,
      aisle,Aisle 5,Grocery,13,3,8,1,
      aisle,Aisle 6,Grocery,13,6,8,1,
      aisle,Aisle 7,Grocery,13,9,8,1,
      """)
      == [
        "From front to back, you pass Aisle 1, then Aisle 2, then Aisle 3, then Aisle 4.",
        "From front to back, you pass Aisle 1, then Aisle 5, then Aisle 6, then Aisle 7.",
      ]
  })
}

test "staggered aisles make a row for each pair" with scenarios {
  with_tool(() => {
    expect orders_in(12, 18, """
      aisle,Aisle 1,Grocery,2,2,1,6,
      aisle,Aisle 2,Grocery,5,6,1,6,
      aisle,Aisle 3,Grocery,8,10,1,6,
      """)
      == [
        "From left to right, you pass Aisle 1, then Aisle 2.",
        "From left to right, you pass Aisle 2, then Aisle 3.",
      ]
  })
}

test "a row with ragged ends has one sentence" with scenarios {
  with_tool(() => {
    expect orders_in(15, 13, """
      aisle,Aisle 3,Grocery,8,2.1,1,8,
      aisle,Aisle 1,Grocery,2,2,1,8,
      aisle,Aisle 4,Grocery,11,2,1,4,
      aisle,Aisle 2,Grocery,5,3,1,6,
      """)
      == ["From left to right, you pass Aisle 1, then Aisle 2, then Aisle 3, then Aisle 4."]
  })
}

test "rows that meet end to end stay apart, and the front one comes first" with scenarios {
  with_tool(() => {
    expect orders_in(18, 13, """
      aisle,Aisle 6,Grocery,9,7,6,1,
      aisle,Aisle 5,Grocery,9,3,6,1,
      aisle,Aisle 3,Grocery,1.5,6,1,4,
      aisle,Aisle 4,Grocery,5,6,1,4,
      aisle,Aisle 1,Grocery,2,2,1,4,
      aisle,Aisle 2,Grocery,5,2,1,4,
      """)
      == [
        "From left to right, you pass Aisle 1, then Aisle 2.",
        "From left to right, you pass Aisle 3, then Aisle 4.",
        "From front to back, you pass Aisle 5, then Aisle 6.",
      ]
  })
}

const two_checkouts = """
  store,Shop,,0,0,14,12,
  entrance,Way in,,1,0,2,0,
  exit,Way out,,11,0,2,0,
  aisle,Tea,Grocery,3,4,1,5,
  aisle,Soup,Grocery,6,4,1,5,
  counter,Deli,Fresh,4,11,6,1,
  counter,Checkout 1,,5,1,1,2,
  counter,Checkout 2,,9,1,1,2,
  """

const tight_squeeze = """
  store,Shop,,0,0,10,8,
  entrance,Way in,,1.3,0,2,0,
  aisle,Cans,,0,3,2,1,
  aisle,Jars,,2.6,3,5.4,1,
  counter,Deli,,0.3,7,4,1,
  """

const two_fruit_stands = """
  store,Shop,,0,0,12,10,
  entrance,Way in,,1,0,2,0,
  exit,Way out,,12,6,0,2,
  counter,Milk,Dairy,0,2,1,6,
  obstacle,Pillar,,1,4.4,0.5,0.8,
  counter,Fruit,,8,1,2,1,
  counter,Fruit,,6,8,2,1,
  """

fn visit(rows: Str, list: Str) -> CommandResult {
  write_file("store", with_headings(rows))
  write_file("list", list)
  run_command("store english --out map --paper a3 --visit list")
}

fn routed(summary: Str) -> CommandResult {
  files = "Saved 1 map sheet, 1 key sheet, key.txt, description.txt and route.txt."
  CommandResult { stdout: "{files}\nThe route is {summary}.\n" }
}

test "a shopping list gets the shortest way round" with scenarios {
  with_tool(() => {
    expect visit(two_checkouts, "Soup\nDeli\nTea\n") == routed(
      "30.8 metres: Way in, then Tea, then Soup, then Deli, then Checkout 2, then Way out"
    )
    expect visit(two_checkouts, "checkout 1\n\n  TEA \ntea\n")
      == routed("22.4 metres: Way in, then Tea, then Checkout 1, then Way out")
    expect visit(two_fruit_stands, "Fruit\nMilk\n")
      == routed("19.2 metres: Way in, then Milk, then Fruit, then Way out")
    expect saved("map/route.txt").contains("\nStop 2: Fruit, label F U, is ")
  })
}

test "a route goes through a gap of 60 cm, and around one of 59" with scenarios {
  with_tool(() => {
    expect visit(tight_squeeze, "Deli\n") == routed("12.8 metres: Way in, then Deli, then Way in")
    expect visit(tight_squeeze.replace("2.6,3,5.4", "2.59,3,5.41"), "Deli\n")
      == routed("36.8 metres: Way in, then Deli, then Way in")
  })
}

test "the trail goes between Cans and Jars if you do, and otherwise around Jars" with scenarios {
  with_tool(() => {
    (jars_row, goes_between) = each(("2.6,3,5.4", true), ("2.59,3,5.41", false))
    expect visit(tight_squeeze.replace("2.6,3,5.4", jars_row), "Deli").exit_code == 0
    sheet = saved("map/map-1.svg")
    (cans, jars) = (outline_xs(sheet, 2), outline_xs(sheet, 3))
    rightmost = line_xs(sheet, "trail").max() else panic("there's a trail")
    expect cans.all(x => x < rightmost) and jars.all(x => (rightmost < x) == goes_between)
    expect sheet.count("class='trail stop'") == 1
  })
}

test "both keys explain the trail and its mark" with scenarios {
  with_tool(() => {
    expect visit(tight_squeeze, "Deli").exit_code == 0
    (text, sheet) = (saved("map/key.txt"), saved("map/key-1.svg"))
    expect text.contains("\nA thin line with beads: The trail of your route.\n")
    expect text.contains("\nA large disc: Marks a stop or your checkout.\n")
    expect sheet.contains("<title>The trail of your route</title>")
    expect sheet.contains("<title>Marks a stop or your checkout</title>")
    samples = ["<line class='trail'", "<circle class='trail'", "<circle class='trail stop'"]
    expect samples.map(element => sheet.count(element)) == [1, 3, 1]
  })
}

test "without a list, nothing is left of an earlier route" with scenarios {
  with_tool(() => {
    expect visit(two_checkouts, "Soup\nDeli\nTea\n").exit_code == 0
    for folder in ["map", "fresh"] {
      expect run_command("store english --out {folder} --paper a3") == CommandResult {
        stdout: "Saved 1 map sheet, 1 key sheet, key.txt and description.txt.\n",
      }
    }

    expect read_file("map/route.txt") is none and not saved("map/map-1.svg").contains("trail")
    for name in map_files { expect saved("map/{name}") == saved("fresh/{name}") }
  })
}

test "a list that's refused saves nothing" with scenarios {
  with_tool(() => {
    cut_off = tight_squeeze.replace("0,3,2,1", "0,3,4,1").replace("2.6,3,5.4", "4.5,4.5,5.5")
    expect visit(cut_off, "Cans\nDeli\n") == failure(1, `list: "Deli" can't be reached`)
    unknown = failure(1, `list: the store has no place called "Coffee"`)
    expect visit(two_checkouts, "Tea\nCoffee\n") == unknown
    expect visit(cut_off, "Deli\nCoffee\n") == unknown
    expect visit(two_checkouts, "\n") == failure(1, "list: the shopping list is empty")
    expect run_command("store english --out map --visit lost")
      == failure(2, "lost: no such file or folder")
    expect (map_files + ["route.txt"]).all(name => read_file("map/{name}") is none)
  })
}

test "a route.txt of your own is spared, even if it's laid out like a map's" with scenarios {
  with_tool(() => {
    mine = each("Tea\n", "Route.\nShop.\nTurns and hands are your own, so take the 14 bus.\n")
    write_file("map/route.txt", mine)
    refusal = failure(3, "couldn't save to map: it holds route.txt, which isn't part of a map")
    expect visit(two_checkouts, "Tea") == refusal
    expect run_command("store english --out map") == refusal
    expect saved("map/route.txt") == mine
  })
}

// The lines of braille on a saved sheet, or just its labels.
fn braille_on(name: Str, class: Str = "braille") -> List<Text> {
  saved("map/{name}").lines().filter(line => line.starts_with("<g class='{class}")).map(line => {
    title = line.cut_text("<title>").1 else panic("braille has its words as a title")
    "{title.cut('<').0}"
  })
}

// Each entry is a stop's label, how it's spoken, and its meaning. The map has no other such label.
fn expect_stops(entries: [(Str, Str, Str)]) {
  on_map = braille_on("map-1.svg", "braille label").filter(label => {
    label.starts_with("s") and label.chars.any(c => c.is_digit())
  })

  expect on_map == entries.map(((label, _, _)) => "{label}")

  spoken = entries.map(((_, label, meaning)) => "{label}: {meaning}.\n").join("")
  expect saved("map/key.txt").ends_with("\n\nStops.\n{spoken}")
  in_braille = entries.map(((label, _, meaning)) => "{label} {meaning}").join(" ")
  expect braille_on("key-1.svg").join(" ").ends_with(" Stops {in_braille}")
}

const three_counters = """
  store,Shop,,0,0,12,10,
  entrance,Way in,,1,0,2,0,
  exit,Way out,,9,0,2,0,
  counter,Bread,,0,3,1,4,
  counter,Fish,,4,9,4,1,
  counter,Milk,,11,5,1,3,
  counter,Checkout,,7,1,1,2,
  """

test "the stops are numbered in walking order, and the checkout isn't" with scenarios {
  with_tool(() => {
    expect visit(three_counters, "Milk\nBread\nFish\n")
      == routed("31 metres: Way in, then Bread, then Fish, then Milk, then Checkout, then Way out")
    expect_stops([
      ("s1", "S 1", "Stop 1, Bread"),
      ("s2", "S 2", "Stop 2, Fish"),
      ("s3", "S 3", "Stop 3, Milk"),
    ])
    expect saved("map/map-1.svg").count("class='trail stop'") == 4
  })
}

test "with no stops, there's no stop's label and no section for them" with scenarios {
  with_tool(() => {
    expect visit(three_counters, "Checkout\n")
      == routed("11.4 metres: Way in, then Checkout, then Way out")
    if each(false, true) {
      expect run_command("store english --out map --paper a3") == CommandResult {
        stdout: "Saved 1 map sheet, 1 key sheet, key.txt and description.txt.\n",
      }
    }

    expect braille_on("map-1.svg", "braille label") == ["wi", "wo", "br", "fi", "mi", "ch"]
    expect map_files.all(name => not saved("map/{name}").contains("Stops"))
  })
}

test "a stop at a door is numbered like any other" with scenarios {
  with_tool(() => {
    rows = """
      store,Shop,,0,0,10,8,
      entrance,Way in,,1,0,2,0,
      exit,Way out,,7,0,2,0,
      door,Toilets,,0,4,0,1,
      counter,Deli,,4,7,4,1,
      """
    expect visit(rows, "Deli\nToilets\n")
      == routed("22.2 metres: Way in, then Toilets, then Deli, then Way out")
    expect_stops([("s1", "S 1", "Stop 1, Toilets"), ("s2", "S 2", "Stop 2, Deli")])
  })
}

test "of two places with one name, only the one that you go to has a stop" with scenarios {
  with_tool(() => {
    rows = """
      store,Shop,,0,0,10,8,
      entrance,Way in,,1,0,2,0,
      counter,Fruit,,7,7,3,1,
      counter,Fruit,,0,7,4,1,
      """
    expect visit(rows, "Fruit\n") == routed("12.8 metres: Way in, then Fruit, then Way in")
    expect_stops([("s1", "S 1", "Stop 1, Fruit")])
    sheet = saved("map/map-1.svg")
    expect line_xs(sheet, "trail").all(x => outline_xs(sheet, 3).any(edge => x < edge))
  })
}

test "stops that share a disc have the first one's label, and one entry" with scenarios {
  with_tool(() => {
    rows = """
      store,Shop,,0,0,8,10,
      entrance,Way in,,0.3,0,2,0,
      aisle,Cans,,0,3,1,3,
      aisle,Jars,,1.6,3,1,3,
      exit,Way out,,5,10,2,0,
      counter,Deli,,0.3,9,2,1,
      """
    expect visit(rows, "Cans\nJars\nDeli\n")
      == routed("14.1 metres: Way in, then Jars, then Cans, then Deli, then Way out")
    expect_stops([("s1", "S 1", "Stop 1, Jars, and stop 2, Cans"), ("s3", "S 3", "Stop 3, Deli")])
  })
}

test "a disc that a stop shares with the checkout has the stop's label" with scenarios {
  with_tool(() => {
    rows = """
      store,Shop,,0,0,8,8,
      entrance,Way in,,0.3,0,2,0,
      aisle,Sweets,,0,3,1,2,
      counter,Checkout,,1.6,3,1,2,
      """
    expect visit(rows, "Sweets\n")
      == routed("7.4 metres: Way in, then Sweets, then Checkout, then Way in")
    expect_stops([("s1", "S 1", "Stop 1, Sweets")])
    expect saved("map/map-1.svg").count("class='trail stop'") == 1
  })
}

// The paragraph of the description that's about this place.
fn paragraph_about(name: Str, rows: Str) -> Text {
  files = files_for(with_headings(rows), "--paper a3")
  files.description.lines().first_where(line => line.starts_with("{name} has the label"))
    else panic("every place has a paragraph")
}

test "a pillar inside a U-shaped counter isn't said to be on its left" with scenarios {
  with_tool(() => {
    rows = """
      store,Shop,,0,0,12,10,
      entrance,Way in,,1,0,1,0,
      counter,Deli,,,,,,3 3; 9 3; 9 8; 8 8; 8 4; 4 4; 4 8; 3 8
      obstacle,Pillar,,7.1,6,0.5,0.5,
      aisle,Bread,,0,3,1,5,
      """
    expect paragraph_about("Pillar", rows)
      .contains("On its right is a gap of 0.4 metres, too narrow to walk through, and then Deli.")
    expect paragraph_about("Deli", rows).ends_with(
      " On its left is a walkway of 2 metres, and then Bread."
        + " On its right is a walkway of 3 metres, and then the right wall."
        + " In front is a walkway of 3 metres, and then the front wall."
        + " Behind is a walkway of 2 metres, and then the back wall and Pillar."
    )
  })
}

test "what's inside a U is only named on the side that the U opens to" with scenarios {
  with_tool(() => {
    rows = """
      store,Shop,,0,0,18,14,
      entrance,Way in,,1,0,1,0,
      counter,Deli,,,,,,5 5; 6 5; 6 9; 12 9; 12 5; 13 5; 13 10; 5 10
      counter,Cheese,,8,6,2,1,
      """
    expect paragraph_about("Cheese", rows)
      .contains("On its left is a walkway of 2 metres, and then Deli.")
    expect paragraph_about("Deli", rows).ends_with(
      " On its left is a walkway of 5 metres, and then the left wall."
        + " On its right is a walkway of 5 metres, and then the right wall."
        + " In front is a walkway of 2 metres, and then Cheese."
        + " Behind is a walkway of 4 metres, and then the back wall."
    )
  })
}

const two_called_checkout = """
  store,Shop,,0,0,12,10,
  entrance,Way in,,1,0,1,0,
  aisle,Bread,,1,3,1,3,
  aisle,Checkout,,3,1,1,2,
  counter,Checkout,,9,6,1,2,
  """

test "you pay at the counter, and not at an aisle or an exit of the same name" with scenarios {
  with_tool(() => {
    expect visit(two_called_checkout, "Bread\nCheckout\n")
      == routed("27.8 metres: Way in, then Bread, then Checkout, then Way in")
    expect saved("map/route.txt").contains("\nPay here: Checkout, label C E, ")

    rows = two_called_checkout.replace("aisle,Checkout,,3,1,1,2", "exit,Checkout,,3,0,1,0")
    expect visit(rows, "Bread\nCheckout\n").exit_code == 0
    expect saved("map/route.txt").contains("\nPay here: Checkout, label C E, ")
    expect saved("map/route.txt").contains("\nLeave here: Checkout, label C H, ")
  })
}

test "if the counter is walled off, an aisle of the same name won't do" with scenarios {
  with_tool(() => {
    expect visit("{two_called_checkout}\nobstacle,Wall,,7,0,0.2,10,", "Bread\nCheckout\n")
      == failure(1, `list: you can't pay: "Checkout" can't be reached`)
  })
}

test "a copy of a sheet with zeros before its number is kept" with scenarios {
  with_tool(() => {
    expect run_command("kiosk english -o map").exit_code == 0
    (original, name) = each(("map-1.svg", "map-01.svg"), ("key-1.svg", "key-001.svg"))
    expect_spared(name, saved("map/{original}"))
  })
}

test "a real file is kept under any name that no run saves, even if its title agrees"
    with scenarios {
  with_tool(() => {
    expect run_command("kiosk english -o map").exit_code == 0

    // One character is put in, swapped or left out, anywhere in the name.
    original = each(map_files)
    (at, dropped) = (each(0..original.size), each(0, 1))
    name = "{original[..at]}{each("", "0", "+", "-", "M")}{original[at + dropped..]}"
    if name == original or name is "map-10.svg" | "key-10.svg" { return }

    number = name.trim_suffix(".svg").cut('-').1?.to_int() else 1
    retitled = saved("map/{original}").replace(", Kiosk</title>", " {number} of 2, Kiosk</title>")
    expect_spared(name, retitled)
  })
}

test "a pillar at the middle of the near side doesn't send you round to the far one"
    with scenarios {
  with_tool(() => {
    rows = """
      store,Shop,,0,0,10,14,
      entrance,Way in,,1,0,2,0,
      aisle,Tea,,4,2,1,10,
      obstacle,Pillar,,3.6,6.9,0.4,0.4,
      """
    expect visit(rows, "Tea\n") == routed("16 metres: Way in, then Tea, then Way in")
  })
}

test "blank rows and no-break spaces leave no trace in what's saved" with scenarios {
  with_tool(() => {
    list = """
      kind,name,department\u{a0},x,y,width,depth,corners
      store,Shop,,0,0,12,10,
      entrance,Way in,,1,0,1,0,
      ,,,,,,,
      aisle,Cans,Grocery,4\u{a0},2,1,6,\u{a0}
      counter,Deli,Fresh,\u{a0},,,,7 8; 11 8; 11 4; 12 4; 12 9; 7 9
      ,,,,,,,
      """
    plain = files_for(list.replace("\u{a0}", "").replace("\n,,,,,,,", ""))
    write_file("english", "{english_table},\n")
    expect files_for(list) == plain
  })
}

test "a message counts the lines of blank rows" with scenarios {
  with_tool(() => {
    write_file(
      "store",
      """
        kind,name,department,x,y,width,depth,corners
        store,Shop,,0,0,12,10,
        entrance,Way in,,1,0,1,0,
        ,,,,,,,
        aisle,Cans,,4,2,1,6,
        , ,\u{a0},,,,,
        shelf,Jars,,7,2,1,6,
        """,
    )
    expect run_command("store english --out map --paper a3") == failure(
      1,
      `store: line 7: the kind "shelf" isn't one of store, aisle, counter, obstacle, entrance, exit, door`,
    )
  })
}
