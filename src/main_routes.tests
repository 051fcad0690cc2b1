// Runs of the real main with a shopping list, for the route that's chosen and its trail.
import server/scenarios { CommandResult, read_file, run_command }
import ./main {
  failure, line_xs, map_files, outline_xs, routed, saved, two_checkouts, visit, with_tool,
}

const tight_squeeze = """
  store,Shop,,0,0,10,8,
  entrance,Way in,,1.3,0,2,0,
  aisle,Cans,,0,3,2,1,
  aisle,Jars,,2.6,3,5.4,1,
  counter,Deli,,0.3,7,4,1,
  """

const two_fruit_stands = """
  store,Shop,,0,0,12,10,
  entrance,Way in,,1,0,2,0,
  exit,Way out,,12,6,0,2,
  counter,Milk,Dairy,0,2,1,6,
  obstacle,Pillar,,1,4.4,0.5,0.8,
  counter,Fruit,,8,1,2,1,
  counter,Fruit,,6,8,2,1,
  """

test "a shopping list gets the shortest way round" with scenarios {
  with_tool(() => {
    expect visit(two_checkouts, "Soup\nDeli\nTea\n") == routed(
      "30.8 metres: Way in, then Tea, then Soup, then Deli, then Checkout 2, then Way out"
    )
    expect visit(two_checkouts, "checkout 1\n\n  TEA \ntea\n")
      == routed("22.4 metres: Way in, then Tea, then Checkout 1, then Way out")
    expect visit(two_fruit_stands, "Fruit\nMilk\n")
      == routed("19.2 metres: Way in, then Milk, then Fruit, then Way out")
    expect saved("map/route.txt").contains("\nStop 2: Fruit, label F U, is ")
  })
}

test "a route goes through a gap of 60 cm, and around one of 59" with scenarios {
  with_tool(() => {
    expect visit(tight_squeeze, "Deli\n") == routed("12.8 metres: Way in, then Deli, then Way in")
    expect visit(tight_squeeze.replace("2.6,3,5.4", "2.59,3,5.41"), "Deli\n")
      == routed("36.8 metres: Way in, then Deli, then Way in")
  })
}

test "a pillar at the middle of the near side doesn't send you round to the far one"
    with scenarios {
  with_tool(() => {
    rows = """
      store,Shop,,0,0,10,14,
      entrance,Way in,,1,0,2,0,
      aisle,Tea,,4,2,1,10,
      obstacle,Pillar,,3.6,6.9,0.4,0.4,
      """
    expect visit(rows, "Tea\n") == routed("16 metres: Way in, then Tea, then Way in")
  })
}

test "in a divided store, you use the entrance that serves your whole list" with scenarios {
  with_tool(() => {
    rows = """
      store,Shop,,0,0,12,10,
      entrance,West door,,1,0,2,0,
      entrance,East door,,10,0,2,0,
      obstacle,Barrier,,6,0,0.5,10,
      aisle,Tea,,3,4,1,2,
      aisle,Jam,,8,4,1,2,
      """
    expect visit(rows, "Tea\nJam\n") == failure(
      1,
      `list: "Jam" can't be reached from the entrance that the rest of your list needs`,
    )
    expect read_file("map/map-1.svg") is none
    expect visit(rows, "Jam\n") == routed("12.8 metres: East door, then Jam, then East door")
  })
}

test "a list that's refused saves nothing" with scenarios {
  with_tool(() => {
    cut_off = tight_squeeze.replace("0,3,2,1", "0,3,4,1").replace("2.6,3,5.4", "4.5,4.5,5.5")
    expect visit(cut_off, "Cans\nDeli\n") == failure(1, `list: "Deli" can't be reached`)
    unknown = failure(1, `list: the store has no place called "Coffee"`)
    expect visit(two_checkouts, "Tea\nCoffee\n") == unknown
    expect visit(cut_off, "Deli\nCoffee\n") == unknown
    expect visit(two_checkouts, "\n") == failure(1, "list: the shopping list is empty")
    expect run_command("store english --out map --visit lost")
      == failure(2, "lost: no such file or folder")
    expect (map_files + ["route.txt"]).all(name => read_file("map/{name}") is none)
  })
}

const two_called_checkout = """
  store,Shop,,0,0,12,10,
  entrance,Way in,,1,0,1,0,
  aisle,Bread,,1,3,1,3,
  aisle,Checkout,,3,1,1,2,
  counter,Checkout,,9,6,1,2,
  """

test "you pay at the counter, and not at an aisle or an exit of the same name" with scenarios {
  with_tool(() => {
    expect visit(two_called_checkout, "Bread\nCheckout\n")
      == routed("27.8 metres: Way in, then Bread, then Checkout, then Way in")
    expect saved("map/route.txt").contains("\nPay here: Checkout, label C E, ")

    rows = two_called_checkout.replace("aisle,Checkout,,3,1,1,2", "exit,Checkout,,3,0,1,0")
    expect visit(rows, "Bread\nCheckout\n").exit_code == 0
    expect saved("map/route.txt").contains("\nPay here: Checkout, label C E, ")
    expect saved("map/route.txt").contains("\nLeave here: Checkout, label C H, ")
  })
}

test "if the counter is walled off, an aisle of the same name won't do" with scenarios {
  with_tool(() => {
    expect visit("{two_called_checkout}\nobstacle,Wall,,7,0,0.2,10,", "Bread\nCheckout\n")
      == failure(1, `list: you can't pay: "Checkout" can't be reached`)
  })
}

test "the trail goes between Cans and Jars if you do, and otherwise around Jars" with scenarios {
  with_tool(() => {
    (jars_row, goes_between) = each(("2.6,3,5.4", true), ("2.59,3,5.41", false))
    expect visit(tight_squeeze.replace("2.6,3,5.4", jars_row), "Deli").exit_code == 0
    sheet = saved("map/map-1.svg")
    (cans, jars) = (outline_xs(sheet, 2), outline_xs(sheet, 3))
    rightmost = line_xs(sheet, "trail").max() else panic("there's a trail")
    expect cans.all(x => x < rightmost) and jars.all(x => (rightmost < x) == goes_between)
    expect sheet.count("class='trail stop'") == 1
  })
}

test "both keys explain the trail and its mark" with scenarios {
  with_tool(() => {
    expect visit(tight_squeeze, "Deli").exit_code == 0
    (text, sheet) = (saved("map/key.txt"), saved("map/key-1.svg"))
    expect text.contains("\nA thin line with beads: The trail of your route.\n")
    expect text.contains("\nA large disc: Marks a stop or your checkout.\n")
    expect sheet.contains("<title>The trail of your route</title>")
    expect sheet.contains("<title>Marks a stop or your checkout</title>")
    samples = ["<line class='trail'", "<circle class='trail'", "<circle class='trail stop'"]
    expect samples.map(element => sheet.count(element)) == [1, 3, 1]
  })
}

test "without a list, nothing is left of an earlier route" with scenarios {
  with_tool(() => {
    expect visit(two_checkouts, "Soup\nDeli\nTea\n").exit_code == 0
    for folder in ["map", "fresh"] {
      expect run_command("store english --out {folder} --paper a3") == CommandResult {
        stdout: "Saved 1 map sheet, 1 key sheet, key.txt and description.txt.\n",
      }
    }

    expect read_file("map/route.txt") is none and not saved("map/map-1.svg").contains("trail")
    for name in map_files { expect saved("map/{name}") == saved("fresh/{name}") }
  })
}
