// These tests run the real main on a simulated machine. So do those in each main_*.tests, which
// have a subject apiece and use the helpers here.
import server/scenarios { CommandResult, read_file, run_command, write_file }
import ./samples { english_table }

pub const market: Str = embed "../examples/market.csv"

pub const kiosk =
  "kind,name,x,y,width,depth\nstore,Kiosk,0,0,4,3\ncounter,Till,1,1,2,1\ndoor,Door,1,0,1,0"

pub const two_departments = """
  kind,name,department,x,y,width,depth
  store,Shop,,0,0,12,9
  entrance,Way in,,1,0,1.5,0
  aisle,Aisle 1,Fresh,3,3,1,4
  aisle,Aisle 2,Bread,4,3,1,4
  """

pub const two_checkouts = """
  store,Shop,,0,0,14,12,
  entrance,Way in,,1,0,2,0,
  exit,Way out,,11,0,2,0,
  aisle,Tea,Grocery,3,4,1,5,
  aisle,Soup,Grocery,6,4,1,5,
  counter,Deli,Fresh,4,11,6,1,
  counter,Checkout 1,,5,1,1,2,
  counter,Checkout 2,,9,1,1,2,
  """

pub const map_files: List<Text> = ["map-1.svg", "key-1.svg", "key.txt", "description.txt"]

pub fn with_tool(scene: fn()) {
  files: List<(Str, [u8])> = [("market", market), ("kiosk", kiosk), ("english", english_table)]
  scenarios.run(main, autostart: false, files: files, scene)
}

pub fn with_headings(rows: Str) -> Text { "kind,name,department,x,y,width,depth,corners\n{rows}" }

pub fn saved(name: Str) -> Text {
  read_file(name) else panic("the file should have been saved")
}

pub fn failure(exit_code: u8, message: Str) -> CommandResult {
  CommandResult { exit_code, stderr: "raised-map: {message}\n" }
}

pub data Files { map_sheet: Text, key_sheet: Text, key_text: Text, description: Text }

// What's saved for a store that fits on one sheet.
pub fn files_for(list: Str, options: Str = "") -> Files {
  write_file("store", list)
  expect run_command("store english --out map {options}")
    == CommandResult { stdout: "Saved 1 map sheet, 1 key sheet, key.txt and description.txt.\n" }
  Files {
    map_sheet: saved("map/map-1.svg"),
    key_sheet: saved("map/key-1.svg"),
    key_text: saved("map/key.txt"),
    description: saved("map/description.txt"),
  }
}

pub fn visit(rows: Str, list: Str) -> CommandResult {
  write_file("store", with_headings(rows))
  write_file("list", list)
  run_command("store english --out map --paper a3 --visit list")
}

pub fn routed(summary: Str) -> CommandResult {
  files = "Saved 1 map sheet, 1 key sheet, key.txt, description.txt and route.txt."
  CommandResult { stdout: "{files}\nThe route is {summary}.\n" }
}

// Places count from 1.
pub fn outline_xs(sheet: Str, place: Int) -> List<Int> { line_xs(sheet, "outline place-{place}") }

// The x of each end of each line with this class.
pub fn line_xs(sheet: Str, class: Str) -> List<Int> {
  sheet.lines().filter(line => line.starts_with("<line class='{class}'")).flat_map(line => {
    [_, _, _, x1, _, _, _, x2, ..] = line.split('\'').list() else panic("it's a line")
    [x1, x2].map(x => x.to_int() else panic("it's a number"))
  })
}

test "the example market" with scenarios {
  with_tool(() => {
    expect run_command("market english -o out --paper a3")
      == CommandResult { stdout: "Saved 1 map sheet, 2 key sheets, key.txt and description.txt.\n" }
    expect saved("out/map-1.svg").contains("mm\" viewBox=\"0 0 4200 2970\"")
    expect saved("out/key-2.svg").contains("<title>Milk and cheese, Dairy</title>")
    expect saved("out/key.txt").contains("M A: Milk and cheese, Dairy.")
    expect saved("out/description.txt").starts_with("Elm Street Market.\n")
  })
}

test "each mistake has its message and its exit code, and nothing is saved" with scenarios {
  with_tool(() => {
    write_file("wide", kiosk.replace("1,1,2,1", "1,1,9,1"))
    expect run_command("wide english -o out")
      == failure(1, "wide: line 3: Till reaches outside the store")
    write_file("odd", kiosk.replace("Till", "Till #1"))
    expect run_command("odd english -o out")
      == failure(1, "the braille table has no row for \"#\", which is in \"Till #1\"")
    wine = "counter,Wine,,,,,,3 1; 6 1; 6.95 8; 7.9 1; 11 1; 11 9; 3 9"
    write_file("bay", with_headings("store,Shop,,0,0,12,10,\nentrance,Way in,,1,0,2,0,\n{wine}"))
    expect run_command("bay english -o out") == failure(
      1,
      "bay: line 4: squaring off Wine would fill in a dead end, so list it as boxes or in steps",
    )
    expect run_command("kiosk lost -o out") == failure(2, "lost: no such file or folder")
    small_gap = run_command("kiosk english -o out --gap 1.9")
    expect small_gap.exit_code == 2 and small_gap.stderr.contains("from 2 to 6")
    expect run_command("kiosk english -o out --paper a5").exit_code == 2
    expect run_command("kiosk english -o english").exit_code == 3
    expect read_file("out/map-1.svg") is none
  })
}
