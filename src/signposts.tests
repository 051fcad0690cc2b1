import ./samples { english, shop }

// The label and the stops' numbers at each disc, for stops at these distances from the left wall.
fn signs_for(xs: [Int], rows: Str = "") -> List<(Text, List<Int>)> {
  trail = Trail {
    corners: xs.map(x => Point { x, y: 300 }),
    stops: List.filled_by(xs.size, at => Stop { number: at + 1, place: 0, corner: at }),
  }

  assign(trail, labels.assign(shop(rows).places, english()), english())
    .map(sign => (sign.label.text, sign.stops.map(stop => stop.number)))
}

test "a disc is labelled for its earliest stop, even if you come back to it" {
  expect signs_for([900, 900, 500, 900, 700]) == [("s1", [1, 2, 4]), ("s3", [3]), ("s5", [5])]
  expect signs_for([]).is_empty()
}

test "a stop's label never looks like a place's" {
  expect signs_for([500], "aisle,Aisle 1,,3,2,1,5,\ncounter,Soup,,6,2,1,5,") == [("s1", [1])]
  expect signs_for([500, 900], "counter,Stall {each(1, 2, 40)},,3,2,1,5,")
    == [("st1", [1]), ("st2", [2])]
}

test "no place is given a label of st and a number, even if that's its name" {
  rows =
    List.filled_by(30, at => "counter,{["St1", "S T 1", "St 1"][at % 3]},,{at / 3},{at % 3},1,1,")
  for label in labels.assign(shop(rows.join("\n")).places, english()) {
    expect label.text.strip_prefix("st")?.to_u64() is none
  }
}
