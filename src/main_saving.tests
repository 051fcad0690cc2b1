// Runs of the real main that replace an earlier map, or spare a file that isn't part of one.
import server/scenarios {
  check_all_or_nothing, read_file, read_file_bytes, run_command, write_file,
}
import ./main {
  failure, kiosk, map_files, market, saved, two_checkouts, two_departments, visit, with_tool,
}

test "a new map leaves no sheet of the old one behind" with scenarios {
  with_tool(() => {
    expect run_command("market english -o out --gap 4.5").exit_code == 0
    expect read_file("out/map-2.svg") is not none
    expect run_command("kiosk english -o out").exit_code == 0
    expect read_file("out/map-2.svg") is none and read_file("out/key-2.svg") is none
    expect saved("out/description.txt").starts_with("Kiosk.")
  })
}

test "a map is replaced whatever its store is called, and however many sheets it has"
    with scenarios {
  with_tool(() => {
    name = each("Key.", "M&S (Joe's) 1 of 2", "a name that's much too long for a sheet's heading")
    write_file("store", each(kiosk, market).replace("Kiosk", name).replace("Elm Street", name))
    expect run_command("store english -o out --gap 6").exit_code == 0
    expect run_command("kiosk english -o out").exit_code == 0
  })
}

test "whatever fails, the folder has the old map or the new one" with scenarios {
  with_tool(() => {
    expect run_command("kiosk english -o out --paper letter").exit_code == 0
    check_all_or_nothing("kiosk english -o out")
  })
}

// With this file in the folder, a run is refused, and leaves it and any earlier map as they were.
fn expect_spared(name: Str, mine: [u8]) {
  write_file("map/{name}", mine)
  before = map_files.map(file => read_file_bytes("map/{file}"))
  write_file("store", two_departments)
  expect run_command("store english --out map")
    == failure(3, "couldn't save to map: it holds {name}, which isn't part of a map")
  expect read_file_bytes("map/{name}") is some(kept) and kept == mine
  expect map_files.map(file => read_file_bytes("map/{file}")) == before
}

test "a folder with anything else in it is left alone" with scenarios {
  with_tool(() => {
    expect run_command("kiosk english -o out").exit_code == 0
    name = each("notes.txt", "map-of-town.svg", "key.txt")
    write_file("out/{name}", kiosk)
    expect run_command("{if name == "key.txt" { "out/key.txt" } else { "kiosk" }} english -o out")
      == failure(3, "couldn't save to out: it holds {name}, which isn't part of a map")
    expect saved("out/{name}") == kiosk
  })
}

test "a key.txt of your own isn't taken for a map's" with scenarios {
  with_tool(() => { expect_spared("key.txt", "The safe's code is 4711.\n") })
}

test "a description.txt of your own, with a title, a blank line and a sentence, is spared"
    with scenarios {
  with_tool(() => expect_spared("description.txt", "My trip.\n\nTake the 14 bus.\n"))
}

test "a route.txt of your own is spared, even if it's laid out like a map's" with scenarios {
  with_tool(() => {
    mine = each("Tea\n", "Route.\nShop.\nTurns and hands are your own, so take the 14 bus.\n")
    write_file("map/route.txt", mine)
    refusal = failure(3, "couldn't save to map: it holds route.txt, which isn't part of a map")
    expect visit(two_checkouts, "Tea") == refusal
    expect run_command("store english --out map") == refusal
    expect saved("map/route.txt") == mine
  })
}

test "a file of yours is spared, even if it's laid out like a map's or quotes one" with scenarios {
  with_tool(() => {
    expect run_command("kiosk english -o earlier").exit_code == 0
    name = each(map_files)
    lines = saved("earlier/{name}").lines().map(line => "{line}")

    // It may begin with the same lines as the map's, and the rest may begin with the same words.
    (same_lines, same_bytes) = (each(0..3), each(0, 20))
    reworded = lines[same_lines..].map(line => {
      if line.is_empty() { "" } else { "{line.first_bytes(same_bytes)}Take the 14 bus." }
    })

    expect_spared(name, (lines[..same_lines] + reworded).join("\n"))
    expect_spared(name, "My copy.\n" + lines.join("\n"))
  })
}

const town_plan = """
  <svg xmlns="http://www.w3.org/2000/svg" width="210.0mm" height="297.0mm" viewBox="0 0 2100 2970" role="img">
  <title>Map, Town</title>
  <rect width="2100" height="2970" fill="white"/>
  <path d="M 0 0 L 90 90"/>
  </svg>
  """

test "no file is removed unless a run saved it under that name" with scenarios {
  with_tool(() => {
    expect run_command("kiosk english -o earlier").exit_code == 0
    if each(false, true) { expect run_command("kiosk english -o map").exit_code == 0 }

    name = each("key.txt", "description.txt", "map-1.svg", "key-1.svg", "map-2024.svg")
    renamed = saved(if name == "map-1.svg" { "earlier/key-1.svg" } else { "earlier/map-1.svg" })
    texts: List<Text> = ["", "Key.\nIt's under the mat.\n\nAsk Jo.\n", town_plan, renamed]
    contents: List<List<u8>> = texts.map(text => copy text.bytes) + [[0xff, 0xfe, 0]]
    expect_spared(name, contents[each(0..5)])
  })
}

test "a copy of a sheet with zeros before its number is kept" with scenarios {
  with_tool(() => {
    expect run_command("kiosk english -o map").exit_code == 0
    (original, name) = each(("map-1.svg", "map-01.svg"), ("key-1.svg", "key-001.svg"))
    expect_spared(name, saved("map/{original}"))
  })
}

test "a real file is kept under any name that no run saves, even if its title agrees"
    with scenarios {
  with_tool(() => {
    expect run_command("kiosk english -o map").exit_code == 0

    // One character is put in, swapped or left out, anywhere in the name.
    original = each(map_files)
    (at, dropped) = (each(0..original.size), each(0, 1))
    name = "{original[..at]}{each("", "0", "+", "-", "M")}{original[at + dropped..]}"
    if name == original or name is "map-10.svg" | "key-10.svg" { return }

    number = name.trim_suffix(".svg").cut('-').1?.to_int() else 1
    retitled = saved("map/{original}").replace(", Kiosk</title>", " {number} of 2, Kiosk</title>")
    expect_spared(name, retitled)
  })
}
