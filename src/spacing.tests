import ./sheet { Writing }

fn is_crowded(strokes: [Stroke], corners: [Point] = []) -> Bool {
  writing = corners.map(corner => Writing { corner, cells: [1, 1], text: "aa", is_label: false })
  sheet = Sheet { title: "", page: Rect.at(0, 0, 999, 999), strokes: copy strokes, writing }
  find_crowding(sheet, 30, (a, b) => a == b) is not none
}

fn upright(ink: Ink, x: Int) -> Stroke { Stroke.between(ink, x, 0, x, 200) }

test "the gap is measured from edge to edge" {
  expect not is_crowded([upright(:wall, 0), upright(:outline(0), 43)])
  expect is_crowded([upright(:wall, 0), upright(:outline(0), 42)])
  expect is_crowded([upright(:wall, 0), Stroke.between(:texture_dot, 47, 99, 47, 99)])
}

test "strokes may be joined, but not nearly joined" {
  expect not is_crowded([upright(:wall, 50), Stroke.between(:wall, 50, 99, 200, 99)])
  expect is_crowded([upright(:wall, 50), Stroke.between(:wall, 51, 99, 200, 99)])
  expect is_crowded([upright(:wall, 100), Stroke.between(:texture_line, 0, 99, 200, 99)])
}

test "braille keeps the gap around its whole cells, raised or not" {
  corner = Point { x: 0, y: 0 }
  expect not is_crowded([upright(:wall, 137)], [corner])
  expect is_crowded([upright(:wall, 136)], [corner])
  expect not is_crowded([], [corner, Point { x: 0, y: 94 }])
  expect is_crowded([], [corner, Point { x: 0, y: 93 }])
}
