fn segment(x1: Int, y1: Int, x2: Int, y2: Int) -> Segment {
  Segment { from: Point { x: x1, y: y1 }, to: Point { x: x2, y: y2 } }
}

test "rectangles that share a corner touch, but don't overlap" {
  expect Rect.at(0, 0, 2, 2).touches(Rect.at(2, 2, 1, 1))
  expect not Rect.at(0, 0, 2, 2).overlaps(Rect.at(2, 2, 1, 1))
  expect Rect.at(0, 0, 2, 2).overlaps(Rect.at(1, 1, 2, 2))
}

test "the gap between diagonal neighbours is the wider of the two" {
  expect Rect.at(0, 0, 2, 2).gap_to(Rect.at(3, 7, 1, 1))
    == Gap { axis: :y, span: Span { low: 2, high: 7 } }
  expect Rect.at(9, 3, 1, 1).gap_to(Rect.at(0, 0, 2, 2))
    == Gap { axis: :x, span: Span { low: 2, high: 9 } }
}

test "segments meet if they cross, touch or run together" {
  expect segment(0, 0, 4, 4).meets(segment(0, 4, 4, 0))
  expect segment(0, 0, 4, 0).meets(segment(2, 0, 2, 5))
  expect segment(0, 0, 4, 0).meets(segment(4, 0, 9, 0))
  expect not segment(0, 0, 4, 0).meets(segment(5, 0, 9, 0))
  expect not segment(0, 0, 4, 4).meets(segment(1, 0, 5, 4))
  expect not segment(0, 0, 4, 4).meets(segment(3, 1, 3, 1))
}

test "nearness is measured to a segment's side, or to its end" {
  expect segment(0, 0, 10, 0).is_near(Point { x: 5, y: 3 }, 4)
  expect not segment(0, 0, 10, 0).is_near(Point { x: 5, y: 3 }, 3)
  expect segment(0, 0, 10, 0).is_near(Point { x: 13, y: 4 }, 6)
  expect not segment(0, 0, 10, 0).is_near(Point { x: 13, y: 4 }, 5)
  expect not segment(0, 0, 0, 0).is_near(Point { x: -3, y: 4 }, 5)
}
