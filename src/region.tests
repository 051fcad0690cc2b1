test "two boxes side by side become one" {
  region = Region.of([Rect.at(0, 0, 2, 3), Rect.at(2, 0, 5, 3)])
  expect region.parts == [Rect.at(0, 0, 7, 3)]
  expect region.outline().size == 4
}

test "an L has two parts and six sides" {
  region = Region.of([Rect.at(0, 0, 6, 1), Rect.at(0, 1, 2, 4)])
  expect region.parts == [Rect.at(0, 0, 2, 5), Rect.at(0, 0, 6, 1)]
  expect region.outline() == [
    Rect.at(0, 0, 0, 5),
    Rect.at(2, 1, 0, 4),
    Rect.at(6, 0, 0, 1),
    Rect.at(0, 0, 6, 0),
    Rect.at(2, 1, 4, 0),
    Rect.at(0, 5, 2, 0),
  ]
}

test "a box in the crook of an L needn't touch it" {
  ell = Region.of([Rect.at(0, 0, 6, 1), Rect.at(0, 0, 1, 6)])
  expect not ell.touches(Region.of([Rect.at(2, 2, 2, 2)]))
  expect ell.touches(Region.of([Rect.at(1, 2, 2, 2)]))
  expect not ell.overlaps(Region.of([Rect.at(1, 2, 2, 2)]))
}

type Small = Int where 0 <= it <= 4

test "the parts cover just what the boxes did, and none is inside another" (
  boxes: List<(Small, Small, Small, Small)>,
) {
  rects: List<Rect> = boxes.map(((x, y, w, h)) => Rect.at(x, y, w, h)) + [Rect.at(3, 3, 1, 1)]
  parts = Region.of(rects).parts
  for x in 0..8 {
    for y in 0..8 {
      cell = Rect.at(x, y, 1, 1)
      expect parts.any(part => part.holds(cell)) == rects.any(rect => rect.holds(cell))
    }
  }

  for part in parts { expect parts.count(other => other.holds(part)) == 1 }
}
