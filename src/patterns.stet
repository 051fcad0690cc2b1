// Draws the textures. Their marks keep the minimum gap among themselves, like any others.
import ./geometry { Axis, Rect, Span }
import ./sheet { Ink, MinimumGap, Stroke }
import ./textures { Texture }

const cross_arm = 14

// The side of the smallest square in which every texture repeats enough to be recognized.
pub fn smallest_patch(gap: MinimumGap) -> Int { max(gap + 70, 2 * gap + 40) }

// Textures as much of the areas as it can, and keeps the gap from each of the `holes`. The areas
// may overlap. Those beside a hole go first, or a larger field could leave too little of them.
pub fn cover(areas: [Rect], holes: [Rect], texture: Texture, gap: MinimumGap) -> List<Stroke> {
  var free = areas.filter(area => has_room(area, gap)), strokes = List<Stroke>()
  for hole in holes { free = without(free, hole, gap) }
  while free.max_by(area => (holes.any(hole => is_beside(area, hole, gap)), area.area()))
      is some(field) {
    strokes.append(fill(field, texture, gap))
    free = without(free, field, gap)
  }

  strokes
}

// Whether the area runs along the whole of one side of the hole.
fn is_beside(area: Rect, hole: Rect, gap: MinimumGap) -> Bool {
  area.touches(hole.grown(gap)) and Axis.all.any(axis => area.along(axis).holds(hole.along(axis)))
}

fn has_room(area: Rect, gap: MinimumGap) -> Bool {
  min(area.x.length(), area.y.length()) >= smallest_patch(gap)
}

// What's left of the areas on each side of the hole, where that's enough for a patch.
fn without(areas: [Rect], hole: Rect, gap: MinimumGap) -> List<Rect> {
  taken = hole.grown(gap)
  var left = List<Rect>()
  for area in areas {
    if not area.overlaps(taken) {
      left.push_unique(area)
      continue
    }

    for axis in Axis.all {
      (ours, theirs) = (area.along(axis), taken.along(axis))
      for (low, high) in [(ours.low, theirs.low), (theirs.high, ours.high)] {
        if high - low < smallest_patch(gap) { continue }
        left.push_unique(Rect.on(axis, Span { low, high }, area.along(axis.other())))
      }
    }
  }

  left
}

// Every stroke is wholly inside the field, thickness and all.
pub fn fill(field: Rect, texture: Texture, gap: MinimumGap) -> List<Stroke> {
  require has_room(field, gap)

  radius = Ink.texture_line.radius()
  inner = field.grown(-radius)
  (xs, ys) = (spread(inner.x, 0, gap + 2 * radius), spread(inner.y, 0, gap + 2 * radius))
  match texture {
    :dots => dots(field, gap)
    :level_lines => ys.map(y => line(inner.x.low, y, inner.x.high, y))
    :upright_lines => xs.map(x => line(x, inner.y.low, x, inner.y.high))
    :grid => {
      level = ys.map(y => line(xs[0], y, xs[xs.size - 1], y))
      level + xs.map(x => line(x, ys[0], x, ys[ys.size - 1]))
    }
    :zigzags => zigzags(inner, diagonal_step(gap))
    :crosses => crosses(inner, gap + 2 * radius)
    :slanting_lines => slanting_lines(inner, diagonal_step(gap))
  }
}

// Where each of as many items as fit begins, if they're centred in the span.
fn spread(span: Span, size: Int, space: Int) -> List<Int> {
  (spare, pitch) = (span.length() - size, size + space)
  List.filled_by(spare / pitch + 1, at => span.low + spare % pitch / 2 + at * pitch)
}

fn line(x1: Int, y1: Int, x2: Int, y2: Int) -> Stroke {
  Stroke.between(:texture_line, x1, y1, x2, y2)
}

// Lines at 45 degrees keep the gap if they're two of these steps apart, since 0.71 is above √½.
fn diagonal_step(gap: MinimumGap) -> Int {
  ((gap + 2 * Ink.texture_line.radius()) * 71).ceil_div(100)
}

fn dots(field: Rect, gap: MinimumGap) -> List<Stroke> {
  radius = Ink.texture_dot.radius()
  inner = field.grown(-radius)
  spread(inner.y, 0, gap + 2 * radius).flat_map(y => {
    spread(inner.x, 0, gap + 2 * radius).map(x => Stroke.between(:texture_dot, x, y, x, y))
  })
}

fn crosses(inner: Rect, space: Int) -> List<Stroke> {
  size = 2 * cross_arm
  var strokes = List<Stroke>()
  for y in spread(inner.y, size, space) {
    for x in spread(inner.x, size, space) {
      strokes.push(line(x, y + cross_arm, x + size, y + cross_arm))
      strokes.push(line(x + cross_arm, y, x + cross_arm, y + size))
    }
  }

  strokes
}

fn zigzags(inner: Rect, step: Int) -> List<Stroke> {
  var strokes = List<Stroke>()
  for y in spread(inner.y, step, step) {
    for at, x in spread(inner.x, step, 0) {
      (from, to) = if at % 2 == 0 { (y + step, y) } else { (y, y + step) }
      strokes.push(line(x, from, x + step, to))
    }
  }

  strokes
}

// Each line is the points whose x and y add up to one sum. The corners are left bare, where a line
// would be so short as to feel like a dot.
fn slanting_lines(inner: Rect, step: Int) -> List<Stroke> {
  sums = Span { low: inner.x.low + inner.y.low + step, high: inner.x.high + inner.y.high - step }
  spread(sums, 0, 2 * step).map(sum => {
    (left, right) = (max(inner.x.low, sum - inner.y.high), min(inner.x.high, sum - inner.y.low))
    line(left, sum - left, right, sum - right)
  })
}
