// Measures the bare paper between the marks on a finished sheet. It knows nothing of how they were
// laid out.
import ./geometry { Point, Rect, Segment }
import ./sheet { Ink, Sheet, Stroke }

// Returns a point on a mark that's less than `gap` from another, if there is one. Two strokes whose
// middles meet are one mark, but only if `may_join` allows that of their inks.
pub fn find_crowding(sheet: Sheet, gap: Int, may_join: fn(Ink, Ink) -> Bool) -> Point? {
  for at, stroke in sheet.strokes {
    for other in sheet.strokes[..at] {
      is_joined = stroke.path.meets(other.path) and may_join(stroke.ink, other.ink)
      if not is_joined and are_crowded(stroke, other, gap) { return stroke.path.from }
    }
  }

  for at, line in sheet.writing {
    keep_clear = line.bounds().grown(gap)
    if sheet.strokes.any(stroke => stroke.bounds().overlaps(keep_clear))
        or sheet.writing[..at].any(other => other.bounds().overlaps(keep_clear)) {
      return line.corner
    }
  }

  none
}

pub fn are_crowded(a: Stroke, b: Stroke, gap: Int) -> Bool {
  a.path.comes_within(b.path, a.ink.radius() + gap + b.ink.radius())
}
