import ./geometry { Point }
import ./samples { english, shop }
import ./trail { Stop }

fn strip(rows: Str, axis: Axis) -> Strip {
  store = shop(rows)
  Strip.new(store, labels.assign(store.places, english()), 30, axis)
}

fn Strip.size_of(self, low: Int, high: Int) -> Int? {
  @needs.filter(need => need.span == Span { low, high }).map(need => need.size).max()
}

test "a crack needs the minimum gap, and a walkway twice that" {
  across = strip("aisle,A,,1,2,1,5,\naisle,B,,2.05,2,1,5,\naisle,C,,3.65,2,1,5,", :x)
  expect across.size_of(2000, 2050) == 30 + 16
  expect across.size_of(3050, 3650) == 60 + 16
}

test "a crack in a squared-off shape may be a walkway, and so needs twice the gap" {
  bay = "counter,Wine,,,,,,3 1; 6 1; 6.9 8; 7 8; 7.9 1; 11 1; 11 9; 3 9"
  expect strip(bay, :x).size_of(6900, 7000) == 60 + 16
}

test "edges that are close on one axis need nothing of it, if they're far apart on the other" {
  expect strip("aisle,A,,1,1,1,2,\naisle,B,,2.05,6,1,2,", :x).size_of(2000, 2050) is none
}

test "a shelf needs its label's width across it, and a patch of texture as well along it" {
  rows = "aisle,Aisle 12,Tea,1,2,1,5,"
  expect strip(rows, :x).size_of(1000, 2000) == 159 + 76
  expect strip(rows, :y).size_of(2000, 7000) == 64 + 30 + 100 + 76
}

test "a door breaks its wall, and needs room outside it" {
  rows = "entrance,Way in,,0,0,2,0,\nexit,Way out,,2,0,1,0,\ndoor,Side,,20,4,0,1,"
  expect shop(rows).solid_walls() == [
    Rect.at(0, 0, 0, 10_000),
    Rect.at(20_000, 0, 0, 4000),
    Rect.at(20_000, 5000, 0, 5000),
    Rect.at(3000, 0, 17_000, 0),
    Rect.at(0, 10_000, 20_000, 0),
  ]
  expect (strip(rows, :y).before, strip(rows, :y).after) == (75 + 64, 8)
  expect (strip(rows, :x).before, strip(rows, :x).after) == (8, 38 + 99)
}

// With a stop at each of two points, which are 10 cm apart from front to back.
fn strip_with_stops(rows: Str, axis: Axis) -> Strip {
  store = shop(rows)
  names = labels.assign(store.places, english())
  trail = Trail {
    corners: [Point { x: 2300, y: 4000 }, Point { x: 2300, y: 4100 }],
    marked: [0, 1],
    stops: List.filled_by(2, at => Stop { number: at + 1, place: at, corner: at }),
  }

  Strip.new(store, names, 30, axis, trail, signposts.assign(trail, names, english()))
}

test "a stop's label needs room to the right of its disc, and other discs kept away" {
  rows = "aisle,A,,1,2,1,5,\naisle,B,,2.6,2,1,5,"
  across = strip_with_stops(rows, :x)
  expect across.size_of(2000, 2300) == 8 + 30 + 30
  expect across.size_of(2300, 2600) == 14 + 30 + 159 + 30 + 8

  // The label reaches 12.4 mm back, and its far corner is just under 23.8 mm from its disc.
  expect strip_with_stops(rows, :y).size_of(4000, 4100) == 124 + 238
}
