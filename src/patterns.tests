import ./sheet { Sheet }
import ./spacing { find_crowding }

fn keeps_gap(strokes: [Stroke], gap: Int) -> Bool {
  sheet = Sheet { title: "", page: Rect.at(0, 0, 999, 999), strokes: copy strokes }
  find_crowding(sheet, gap, (_, _) => true) is none
}

test "a texture stays in its field, repeats, and keeps the gap" (
  texture: Texture,
  gap: MinimumGap,
  extra_width: u8,
  extra_height: u8,
) {
  field = Rect.at(50, 70, smallest_patch(gap) + extra_width, smallest_patch(gap) + extra_height)
  strokes = fill(field, texture, gap)
  expect strokes.size >= 3
  expect strokes.all(stroke => field.holds(stroke.bounds()))
  expect keeps_gap(strokes, gap)
}

test "no two textures are drawn alike" {
  expect Set.of(Texture.all.map(texture => fill(Rect.at(0, 0, 100, 100), texture, 30))).size == 7
}

test "both arms of an L are textured, but not its label" {
  hole = Rect.at(0, 0, 100, 64)
  arms = [Rect.at(0, 0, 100, 500), Rect.at(0, 400, 600, 100)]
  strokes = cover(arms, [hole], each(Texture.all), 30)
  expect keeps_gap(strokes, 30)
  expect not strokes.any(stroke => stroke.bounds().overlaps(hole.grown(30)))
  expect strokes.any(stroke => stroke.bounds().x.high > 500)
  expect strokes.any(stroke => stroke.bounds().y.low < 200)
}
