// Runs of the real main on lists that have extra columns, blank rows or odd spaces.
import server/scenarios { read_file, run_command, write_file }
import ./main { failure, files_for, map_files, two_departments, with_tool }
import ./samples { english_table }

const misnamed_corners = """
  kind,name,department,x,y,width,depth,outline
  store,Shop,,0,0,12,9,
  entrance,Way in,,1,0,1.5,0,
  counter,Deli,Fresh,0,5,5,4,0 5; 1 5; 1 8; 5 8; 5 9; 0 9
  """

const unnamed_departments = """
  kind,name,,x,y,width,depth,supplier
  store,Shop,,0,0,12,9,Acme
  entrance,Way in,,1,0,1.5,0,Acme
  aisle,Aisle 1,Fresh,3,3,1,4,Acme
  aisle,Aisle 2,Bread,4,3,1,4,Acme
  """

test "a column that would be lost is refused, and nothing is saved or replaced" with scenarios {
  with_tool(() => {
    (list, column) = each(
      (two_departments.replace("department", "dept"), `the column "dept"`),
      (misnamed_corners, `the column "outline"`),
      (unnamed_departments, "column 3, which has no heading,"),
    )
    write_file("store", list)
    if each(false, true) { expect run_command("kiosk english --out map").exit_code == 0 }
    earlier = map_files.map(name => read_file("map/{name}"))

    expect run_command("store english --out map") == failure(
      1,
      "store: {column} would be lost: "
        + "the known columns are kind, name, department, x, y, width, depth and corners, "
        + `and your own should begin with "note"`,
    )
    expect map_files.map(name => read_file("map/{name}")) == earlier
  })
}

test "notes and blank columns leave no trace in what's saved" with scenarios {
  with_tool(() => {
    files = files_for("""
      kind,name,Department,x,y,width,depth, Notes ,note to self,supplier,,
      store,Shop,,0,0,12,9,measured on Monday,,,,
      entrance,Way in,,1,0,1.5,0,,heavy door, ,,
      aisle,Aisle 1,Fresh,3,3,1,4,chilly,,,,
      aisle,Aisle 2,Bread,4,3,1,4,,,,,
      """)
    expect files.description.contains("It's in Fresh, and its texture is dots.")
    expect files.description.contains("It's in Bread, and its texture is level lines.")
    expect files == files_for(two_departments)
  })
}

test "with notes and no departments, nothing has a texture" with scenarios {
  with_tool(() => {
    files = files_for("""
      kind,name,x,y,width,depth,notes
      store,Shop,0,0,12,9,
      entrance,Way in,1,0,1.5,0,
      aisle,Aisle 1,3,3,1,4,chilly
      aisle,Aisle 2,4,3,1,4,
      """)
    expect not files.map_sheet.contains("class='texture'")
    expect files.description.count("It has no texture.") == 2
  })
}

test "blank rows and no-break spaces leave no trace in what's saved" with scenarios {
  with_tool(() => {
    list = """
      kind,name,department\u{a0},x,y,width,depth,corners
      store,Shop,,0,0,12,10,
      entrance,Way in,,1,0,1,0,
      ,,,,,,,
      aisle,Cans,Grocery,4\u{a0},2,1,6,\u{a0}
      counter,Deli,Fresh,\u{a0},,,,7 8; 11 8; 11 4; 12 4; 12 9; 7 9
      ,,,,,,,
      """
    plain = files_for(list.replace("\u{a0}", "").replace("\n,,,,,,,", ""))
    write_file("english", "{english_table},\n")
    expect files_for(list) == plain
  })
}

test "a message counts the lines of blank rows" with scenarios {
  with_tool(() => {
    write_file(
      "store",
      """
        kind,name,department,x,y,width,depth,corners
        store,Shop,,0,0,12,10,
        entrance,Way in,,1,0,1,0,
        ,,,,,,,
        aisle,Cans,,4,2,1,6,
        , ,\u{a0},,,,,
        shelf,Jars,,7,2,1,6,
        """,
    )
    expect run_command("store english --out map --paper a3") == failure(
      1,
      `store: line 7: the kind "shelf" isn't one of store, aisle, counter, obstacle, entrance, exit, door`,
    )
  })
}

test "a message counts a note's line breaks, under headings that repeat" with scenarios {
  with_tool(() => {
    list = """
      kind,name,x,y,width,depth\u{a0},notes,notes
      store,Shop,0,0,12,10,"measured
      on Monday",
      ,,
      entrance,Way in,1,0,2,0,,heavy
      aisle,Tea,11\u{a0},2,2,6,,
      """
    write_file("store", "{list}\n".replace("\n", "\r\n"))
    expect run_command("store english --out map --paper a3")
      == failure(1, "store: line 6: Tea reaches outside the store")
    expect read_file("map/map-1.svg") is none
  })
}
