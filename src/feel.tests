import ./geometry { Rect }
import ./patterns { fill, smallest_patch }
import ./sheet { MinimumGap }

test "each texture feels like itself, in a field of any size" (
  texture: Texture,
  gap: MinimumGap,
  extra_width: u8,
  extra_height: u8,
) {
  field = Rect.at(0, 0, smallest_patch(gap) + extra_width, smallest_patch(gap) + extra_height)
  expect texture_of(fill(field, texture, gap)) == texture
}

test "the smallest patch is enough, at every gap" {
  for gap in 20..=60 {
    field = Rect.at(0, 0, smallest_patch(gap), smallest_patch(gap))
    for texture in Texture.all { expect texture_of(fill(field, texture, gap)) == texture }
  }
}

test "bare paper and a mixture are no texture" {
  expect texture_of([]) is none
  (first, second) =
    each((Texture.grid, Texture.crosses), (:level_lines, :upright_lines), (:dots, :zigzags))
  mixture = fill(Rect.at(0, 0, 100, 100), first, 30) + fill(Rect.at(200, 0, 100, 100), second, 30)
  expect texture_of(mixture) is none
}
