import ./samples { english, shop }

fn described(rows: Str) -> Text {
  store = shop(rows)
  legend = Legend.new(store, english())
  describe(store, legend, map.draw(store, legend, english(), :a4, 30), :a4)
}

test "a small store is described in full" {
  text = described("""
    aisle,Aisle 2,Tea,5.8,2,1,7.9,
    aisle,Aisle 1,Tea,3,2,1,5,
    counter,Fish,,,,,,6.8 3; 9 3; 10 4; 6.8 4
    entrance,Way in,,2.5,0,2,0,
    """)
  expect text.split_text("\n\n").list() == [
    "Shop.",
    "The store is 20 metres wide, and 10 metres from front to back. It has 2 aisles, 1 counter and 1 entrance. Left and right are always as you face the back of the store. Only the nearest thing on each side of a place is named.",
    "The map is on 1 sheet of A4 paper. With the heading at the top, the front of the store is nearest to you. Small things and narrow gaps are enlarged, so take distances from here and not from the map.",
    "From left to right, you pass Aisle 1, then Aisle 2.",
    "Entrances.",
    "Way in has the label W I. It's in the front wall, 2.5 metres from the left wall, and is 2 metres wide. Going straight in, you reach Aisle 1 after 2 metres.",
    "Aisles.",
    "Aisle 2 has the label 2. It's in Tea, and its texture is dots. It starts 5.8 metres from the left wall and 2 metres from the front, and is 1 metre wide and 7.9 metres deep. On its left is a walkway of 1.8 metres, and then Aisle 1. On its right, it touches Fish. In front is a walkway of 2 metres, and then the front wall. Behind is a gap of 0.1 metres, too narrow to walk through, and then the back wall.",
    "Aisle 1 has the label 1. It's in Tea, and its texture is dots. It starts 3 metres from the left wall and 2 metres from the front, and is 1 metre wide and 5 metres deep. On its left is a walkway of 3 metres, and then the left wall. On its right is a walkway of 1.8 metres, and then Aisle 2. In front is a walkway of 2 metres, and then the front wall and Way in. Behind is a walkway of 3 metres, and then the back wall.",
    "Counters.",
    "Fish has the label F I. It has no texture. It starts 6.8 metres from the left wall and 3 metres from the front, and is 3.2 metres wide and 1 metre deep. It has curved or slanted sides, which the map shows as square. On its left, it touches Aisle 2. On its right is a walkway of 10 metres, and then the right wall. In front is a walkway of 3 metres, and then the front wall. Behind is a walkway of 6 metres, and then the back wall.\n",
  ]
}

test "each bank of aisles has its own order" {
  text = described("""
    aisle,B,,4,1,1,3,
    aisle,A,,1,1,1,3,
    aisle,C,,1,6,1,3,
    aisle,D,,4,6,1,3,
    aisle,F,,10,5,6,1,
    aisle,E,,10,2,6,1,
    """)
  expect text.lines().filter(line => line.starts_with("From")) == [
    "From left to right, you pass A, then B.",
    "From left to right, you pass C, then D.",
    "From front to back, you pass E, then F.",
  ]
}
