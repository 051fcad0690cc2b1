import ./samples { english, shop }

fn key_text(rows: Str) -> Text {
  store = shop(rows)
  legend = Legend.new(store, english())
  Key.new(store, legend, map.draw(store, legend, english(), :a4, 30)).plain_text()
}

test "the key lists each label once, in order" {
  text = key_text("""
    counter,Bakery,bakery,1,8,3,1,
    aisle,Aisle 10,Tea,6,2,1,4,
    aisle,Aisle 2,Tea,9,2,1,4,
    entrance,Door 1,,4,0,2,0,
    """)
  expect text == """
    Key.
    Shop.
    The front of the store is at the bottom of the map.

    Lines.
    A thick line: Outside wall, with a break at each door.
    An arrowhead: Points the way through an entrance or an exit.

    Textures.
    Dots: bakery.
    Level lines: Tea.

    Labels.
    2: Aisle 2, Tea.
    10: Aisle 10, Tea.
    B A: Bakery.
    D 1: Door 1.

    """
}

test "with several map sheets, it says where each label is" {
  aisles = List.filled_by(14, at => "aisle,Aisle {at + 1},Tea,{at + 1},2,0.5,6,").join("\n")
  text = key_text("counter,Fish,,1,9,18,1,\n{aisles}")
  expect text.contains("Lay out the map sheets in 1 row of 2, starting at the top left.")
  expect text.contains("\n1: Aisle 1, Tea, map 1.") and text.contains("\n14: Aisle 14, Tea, map 2.")
  expect text.contains("F I: Fish, map 1 and 2.")
}
