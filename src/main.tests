// These tests run the real main on a simulated machine.
import server/scenarios { CommandResult, check_all_or_nothing, read_file, run_command, write_file }
import ./samples { english_table }

const market: Str = embed "../examples/market.csv"

const kiosk =
  "kind,name,x,y,width,depth\nstore,Kiosk,0,0,4,3\ncounter,Till,1,1,2,1\ndoor,Door,1,0,1,0"

fn with_tool(scene: fn()) {
  files: List<(Str, [u8])> = [("market", market), ("kiosk", kiosk), ("english", english_table)]
  scenarios.run(main, autostart: false, files: files, scene)
}

fn saved(name: Str) -> Text {
  read_file(name) else panic("the file should have been saved")
}

fn failure(exit_code: u8, message: Str) -> CommandResult {
  CommandResult { exit_code, stderr: "raised-map: {message}\n" }
}

test "the example market" with scenarios {
  with_tool(() => {
    expect run_command("market english -o out --paper a3")
      == CommandResult { stdout: "Saved 1 map sheet, 2 key sheets, key.txt and description.txt.\n" }
    expect saved("out/map-1.svg").contains("mm\" viewBox=\"0 0 4200 2970\"")
    expect saved("out/key-2.svg").contains("<title>Milk and cheese, Dairy</title>")
    expect saved("out/key.txt").contains("M A: Milk and cheese, Dairy.")
    expect saved("out/description.txt").starts_with("Elm Street Market.\n")
  })
}

test "a new map leaves no sheet of the old one behind" with scenarios {
  with_tool(() => {
    expect run_command("market english -o out --gap 4.5").exit_code == 0
    expect read_file("out/map-2.svg") is not none
    expect run_command("kiosk english -o out").exit_code == 0
    expect read_file("out/map-2.svg") is none and read_file("out/key-2.svg") is none
    expect saved("out/description.txt").starts_with("Kiosk.")
  })
}

test "a folder with anything else in it is left alone" with scenarios {
  with_tool(() => {
    expect run_command("kiosk english -o out").exit_code == 0
    name = each("notes.txt", "map-of-town.svg", "key.txt")
    write_file("out/{name}", kiosk)
    expect run_command("{if name == "key.txt" { "out/key.txt" } else { "kiosk" }} english -o out")
      == failure(3, "couldn't save to out: it holds {name}, which isn't part of a map")
    expect saved("out/{name}") == kiosk
  })
}

test "whatever fails, the folder has the old map or the new one" with scenarios {
  with_tool(() => {
    expect run_command("kiosk english -o out --paper letter").exit_code == 0
    check_all_or_nothing("kiosk english -o out")
  })
}

test "each mistake has its message and its exit code, and nothing is saved" with scenarios {
  with_tool(() => {
    write_file("wide", kiosk.replace("1,1,2,1", "1,1,9,1"))
    expect run_command("wide english -o out")
      == failure(1, "wide: line 3: Till reaches outside the store")
    write_file("odd", kiosk.replace("Till", "Till #1"))
    expect run_command("odd english -o out")
      == failure(1, "the braille table has no row for \"#\", which is in \"Till #1\"")
    expect run_command("kiosk lost -o out") == failure(2, "lost: no such file or folder")
    expect run_command("kiosk english -o out --gap 1.9").exit_code == 2
    expect run_command("kiosk english -o out --paper a5").exit_code == 2
    expect run_command("kiosk english -o english").exit_code == 3
    expect read_file("out/map-1.svg") is none
  })
}
