// Runs of the real main with a shopping list, for the stops' labels on the map and in both keys.
import server/scenarios { CommandResult, run_command }
import ./main { line_xs, map_files, outline_xs, routed, saved, visit, with_tool }

// The lines of braille on a saved sheet, or just its labels.
fn braille_on(name: Str, class: Str = "braille") -> List<Text> {
  saved("map/{name}").lines().filter(line => line.starts_with("<g class='{class}")).map(line => {
    title = line.cut_text("<title>").1 else panic("braille has its words as a title")
    "{title.cut('<').0}"
  })
}

// Each entry is a stop's label, how it's spoken, and its meaning. The map has no other such label.
fn expect_stops(entries: [(Str, Str, Str)]) {
  on_map = braille_on("map-1.svg", "braille label").filter(label => {
    label.starts_with("s") and label.chars.any(c => c.is_digit())
  })

  expect on_map == entries.map(((label, _, _)) => "{label}")

  spoken = entries.map(((_, label, meaning)) => "{label}: {meaning}.\n").join("")
  expect saved("map/key.txt").ends_with("\n\nStops.\n{spoken}")
  in_braille = entries.map(((label, _, meaning)) => "{label} {meaning}").join(" ")
  expect braille_on("key-1.svg").join(" ").ends_with(" Stops {in_braille}")
}

const three_counters = """
  store,Shop,,0,0,12,10,
  entrance,Way in,,1,0,2,0,
  exit,Way out,,9,0,2,0,
  counter,Bread,,0,3,1,4,
  counter,Fish,,4,9,4,1,
  counter,Milk,,11,5,1,3,
  counter,Checkout,,7,1,1,2,
  """

test "the stops are numbered in walking order, and the checkout isn't" with scenarios {
  with_tool(() => {
    expect visit(three_counters, "Milk\nBread\nFish\n")
      == routed("31 metres: Way in, then Bread, then Fish, then Milk, then Checkout, then Way out")
    expect_stops([
      ("s1", "S 1", "Stop 1, Bread"),
      ("s2", "S 2", "Stop 2, Fish"),
      ("s3", "S 3", "Stop 3, Milk"),
    ])
    expect saved("map/map-1.svg").count("class='trail stop'") == 4
  })
}

test "with no stops, there's no stop's label and no section for them" with scenarios {
  with_tool(() => {
    expect visit(three_counters, "Checkout\n")
      == routed("11.4 metres: Way in, then Checkout, then Way out")
    if each(false, true) {
      expect run_command("store english --out map --paper a3") == CommandResult {
        stdout: "Saved 1 map sheet, 1 key sheet, key.txt and description.txt.\n",
      }
    }

    expect braille_on("map-1.svg", "braille label") == ["wi", "wo", "br", "fi", "mi", "ch"]
    expect map_files.all(name => not saved("map/{name}").contains("Stops"))
  })
}

test "a stop at a door is numbered like any other" with scenarios {
  with_tool(() => {
    rows = """
      store,Shop,,0,0,10,8,
      entrance,Way in,,1,0,2,0,
      exit,Way out,,7,0,2,0,
      door,Toilets,,0,4,0,1,
      counter,Deli,,4,7,4,1,
      """
    expect visit(rows, "Deli\nToilets\n")
      == routed("22.2 metres: Way in, then Toilets, then Deli, then Way out")
    expect_stops([("s1", "S 1", "Stop 1, Toilets"), ("s2", "S 2", "Stop 2, Deli")])
  })
}

test "of two places with one name, only the one that you go to has a stop" with scenarios {
  with_tool(() => {
    rows = """
      store,Shop,,0,0,10,8,
      entrance,Way in,,1,0,2,0,
      counter,Fruit,,7,7,3,1,
      counter,Fruit,,0,7,4,1,
      """
    expect visit(rows, "Fruit\n") == routed("12.8 metres: Way in, then Fruit, then Way in")
    expect_stops([("s1", "S 1", "Stop 1, Fruit")])
    sheet = saved("map/map-1.svg")
    expect line_xs(sheet, "trail").all(x => outline_xs(sheet, 3).any(edge => x < edge))
  })
}

test "stops that share a disc have the first one's label, and one entry" with scenarios {
  with_tool(() => {
    rows = """
      store,Shop,,0,0,8,10,
      entrance,Way in,,0.3,0,2,0,
      aisle,Cans,,0,3,1,3,
      aisle,Jars,,1.6,3,1,3,
      exit,Way out,,5,10,2,0,
      counter,Deli,,0.3,9,2,1,
      """
    expect visit(rows, "Cans\nJars\nDeli\n")
      == routed("14.1 metres: Way in, then Jars, then Cans, then Deli, then Way out")
    expect_stops([("s1", "S 1", "Stop 1, Jars, and stop 2, Cans"), ("s3", "S 3", "Stop 3, Deli")])
  })
}

test "a disc that a stop shares with the checkout has the stop's label" with scenarios {
  with_tool(() => {
    rows = """
      store,Shop,,0,0,8,8,
      entrance,Way in,,0.3,0,2,0,
      aisle,Sweets,,0,3,1,2,
      counter,Checkout,,1.6,3,1,2,
      """
    expect visit(rows, "Sweets\n")
      == routed("7.4 metres: Way in, then Sweets, then Checkout, then Way in")
    expect_stops([("s1", "S 1", "Stop 1, Sweets")])
    expect saved("map/map-1.svg").count("class='trail stop'") == 1
  })
}

test "the stops' labels begin with st if a place's label is like a stop's" with scenarios {
  with_tool(() => {
    rows = """
      store,Shop,,0,0,12,10,
      entrance,Way in,,1,0,2,0,
      exit,Way out,,12,8.2,0,1,
      counter,Stall 4,,0,3,1.7,2,
      counter,Deli,,0,9,4,1,
      """
    expect visit(rows, "Deli\nStall 4\n")
      == routed("18.1 metres: Way in, then Stall 4, then Deli, then Way out")
    expect braille_on("map-1.svg", "braille label") == ["wi", "wo", "s4", "de", "st1", "st2"]
    expect saved("map/key.txt").ends_with("\nS T 1: Stop 1, Stall 4.\nS T 2: Stop 2, Deli.\n")
  })
}
