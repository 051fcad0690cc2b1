// Runs of the real main, for what the description says of rows, walkways and a fixture's sides.
import server/scenarios
import ./main { files_for, outline_xs, with_headings, with_tool }

// The sentences about the order of the aisles, for a store of this size with these aisles.
fn orders_in(width: Int, depth: Int, aisles: Str) -> List<Text> {
  list = with_headings("store,Shop,,0,0,{width},{depth},\nentrance,Way in,,1,0,1.5,0,\n{aisles}")
  files_for(list).description.lines().filter(line => line.starts_with("From")).map(line => "{line}")
}

test "a long aisle doesn't join the front row to the back row" with scenarios {
  with_tool(() => {
    expect orders_in(14, 24, """
      aisle,Aisle 1,Grocery,0,3,1,18,
      aisle,Aisle 2,Grocery,3,3,1,8,
      aisle,Aisle 3,Grocery,6,3,1,8,
      aisle,Aisle 4,Grocery,9,3,1,8,
      aisle,Aisle 5,Grocery,3,13,1,8,
      aisle,Aisle 6,Grocery,6,13,1,8,
      aisle,Aisle 7,Grocery,9,13,1,8,
      """)
      == [
        "From left to right, you pass Aisle 1, then Aisle 2, then Aisle 3, then Aisle 4.",
        "From left to right, you pass Aisle 1, then Aisle 5, then Aisle 6, then Aisle 7.",
      ]
  })
}

test "an L-shaped aisle is named where you reach it" with scenarios {
  with_tool(() => {
    expect orders_in(14, 20, """
      aisle,Aisle 1,Grocery,2,3,1,10,
      aisle,Aisle 2,Grocery,5,3,1,10,
      aisle,Aisle 3,Grocery,8,3,1,10,
      aisle,Aisle 4,Grocery,,,,,4 19; 13 19; 13 3; 14 3; 14 20; 4 20
      """)
      == ["From left to right, you pass Aisle 1, then Aisle 2, then Aisle 3, then Aisle 4."]
  })
}

test "a wide aisle doesn't join the left row to the right row" with scenarios {
  with_tool(() => {
    expect orders_in(24, 14, """
      aisle,Aisle 1,Grocery,3,0,18,1,
      aisle,Aisle 2,Grocery,3,3,8,1,
      aisle,Aisle 3,Grocery,3,6,8,1,
      aisle,Aisle 4,Grocery,3,9,8,1,
      aisle,Aisle 5,Grocery,13,3,8,1,
      aisle,Aisle 6,Grocery,13,6,8,1,
      aisle,Aisle 7,Grocery,13,9,8,1,
      """)
      == [
        "From front to back, you pass Aisle 1, then Aisle 2, then Aisle 3, then Aisle 4.",
        "From front to back, you pass Aisle 1, then Aisle 5, then Aisle 6, then Aisle 7.",
      ]
  })
}

test "staggered aisles make a row for each pair" with scenarios {
  with_tool(() => {
    expect orders_in(12, 18, """
      aisle,Aisle 1,Grocery,2,2,1,6,
      aisle,Aisle 2,Grocery,5,6,1,6,
      aisle,Aisle 3,Grocery,8,10,1,6,
      """)
      == [
        "From left to right, you pass Aisle 1, then Aisle 2.",
        "From left to right, you pass Aisle 2, then Aisle 3.",
      ]
  })
}

test "a row with ragged ends has one sentence" with scenarios {
  with_tool(() => {
    expect orders_in(15, 13, """
      aisle,Aisle 3,Grocery,8,2.1,1,8,
      aisle,Aisle 1,Grocery,2,2,1,8,
      aisle,Aisle 4,Grocery,11,2,1,4,
      aisle,Aisle 2,Grocery,5,3,1,6,
      """)
      == ["From left to right, you pass Aisle 1, then Aisle 2, then Aisle 3, then Aisle 4."]
  })
}

test "rows that meet end to end stay apart, and the front one comes first" with scenarios {
  with_tool(() => {
    expect orders_in(18, 13, """
      aisle,Aisle 6,Grocery,9,7,6,1,
      aisle,Aisle 5,Grocery,9,3,6,1,
      aisle,Aisle 3,Grocery,1.5,6,1,4,
      aisle,Aisle 4,Grocery,5,6,1,4,
      aisle,Aisle 1,Grocery,2,2,1,4,
      aisle,Aisle 2,Grocery,5,2,1,4,
      """)
      == [
        "From left to right, you pass Aisle 1, then Aisle 2.",
        "From left to right, you pass Aisle 3, then Aisle 4.",
        "From front to back, you pass Aisle 5, then Aisle 6.",
      ]
  })
}

test "a walkway between a slanted aisle and a plain counter is one, whichever is listed first"
    with scenarios {
  with_tool(() => {
    (aisle, till) = ("aisle,Aisle 1,,,,,,3 1; 4 1; 4.9 9; 3.9 9", "counter,Till,,5.1,1,1,1,")
    (rows, left, right) = each(("{aisle}\n{till}", 1, 2), ("{till}\n{aisle}", 2, 1))
    files = files_for("""
      kind,name,department,x,y,width,depth,corners
      store,Warehouse,,0,0,500,500,
      {rows}
      """)
    (some(from), some(to)) = (
      outline_xs(files.map_sheet, left).max(),
      outline_xs(files.map_sheet, right).min(),
    ) else panic("both are drawn")
    expect to - from - 10 == 66  // An outline is 1 mm thick, which leaves 6.6 mm bare.
    expect files.description.contains(
      "On its right is a slanted walkway of at least 0.6 metres, and then Till."
    )
    expect files.description.contains(
      "On its left is a slanted walkway of at least 0.6 metres, and then Aisle 1."
    )
  })
}

// The paragraph of the description that's about this place.
fn paragraph_about(name: Str, rows: Str) -> Text {
  files = files_for(with_headings(rows), "--paper a3")
  files.description.lines().first_where(line => line.starts_with("{name} has the label"))
    else panic("every place has a paragraph")
}

test "a pillar inside a U-shaped counter isn't said to be on its left" with scenarios {
  with_tool(() => {
    rows = """
      store,Shop,,0,0,12,10,
      entrance,Way in,,1,0,1,0,
      counter,Deli,,,,,,3 3; 9 3; 9 8; 8 8; 8 4; 4 4; 4 8; 3 8
      obstacle,Pillar,,7.1,6,0.5,0.5,
      aisle,Bread,,0,3,1,5,
      """
    expect paragraph_about("Pillar", rows)
      .contains("On its right is a gap of 0.4 metres, too narrow to walk through, and then Deli.")
    expect paragraph_about("Deli", rows).ends_with(
      " On its left is a walkway of 2 metres, and then Bread."
        + " On its right is a walkway of 3 metres, and then the right wall."
        + " In front is a walkway of 3 metres, and then the front wall."
        + " Behind is a walkway of 2 metres, and then the back wall and Pillar."
    )
  })
}

test "what's inside a U is only named on the side that the U opens to" with scenarios {
  with_tool(() => {
    rows = """
      store,Shop,,0,0,18,14,
      entrance,Way in,,1,0,1,0,
      counter,Deli,,,,,,5 5; 6 5; 6 9; 12 9; 12 5; 13 5; 13 10; 5 10
      counter,Cheese,,8,6,2,1,
      """
    expect paragraph_about("Cheese", rows)
      .contains("On its left is a walkway of 2 metres, and then Deli.")
    expect paragraph_about("Deli", rows).ends_with(
      " On its left is a walkway of 5 metres, and then the left wall."
        + " On its right is a walkway of 5 metres, and then the right wall."
        + " In front is a walkway of 2 metres, and then Cheese."
        + " Behind is a walkway of 4 metres, and then the back wall."
    )
  })
}

test "a slanted walkway is called too narrow if its two sides come close inside a U"
    with scenarios {
  with_tool(() => {
    rows = """
      store,Shop,,0,0,12,12,
      entrance,Way in,,1,0,1,0,
      counter,Deli,,,,,,3 1; 9 1; 9 9; 8 9; 8 2; 5 2; 5 9; 3.9 9
      counter,Hook,,,,,,1.8 8; 2.8 8; 2.8 10; 7 10; 7 6; 7.6 6; 7.6 11; 1.8 11
      """
    expect paragraph_about("Deli", rows)
      .contains("On its left is a gap of 0.2 metres, too narrow to walk through, and then Hook.")
  })
}
