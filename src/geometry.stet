// Points, segments and upright rectangles, in whole units. The store is measured in millimetres and
// the paper in tenths of one, so every test here is exact.

pub type Axis = x | y

pub fn Axis.other(self) -> Axis {
  if self is :x { :y } else { :x }
}

pub data Point { x: Int, y: Int }

pub fn Point.on(axis: Axis, along: Int, across: Int) -> Point {
  if axis is :x { Point { x: along, y: across } } else { Point { x: across, y: along } }
}

pub fn Point.along(self, axis: Axis) -> Int {
  if axis is :x { @x } else { @y }
}

pub fn Point.bounds(self) -> Rect { Rect.between(self, self) }

// A stretch of one axis, which includes both its ends.
pub data Span { low: Int, high: Int } where low <= high

pub fn Span.between(a: Int, b: Int) -> Span { Span { low: min(a, b), high: max(a, b) } }

pub fn Span.length(self) -> Int { @high - @low }

pub fn Span.middle(self) -> Int { @low + @length() / 2 }

pub fn Span.holds(self, other: Span) -> Bool { @low <= other.low and other.high <= @high }

pub fn Span.touches(self, other: Span) -> Bool { @low <= other.high and other.low <= @high }

// Unlike `touches`, this is false for spans that only share an end.
pub fn Span.overlaps(self, other: Span) -> Bool { @low < other.high and other.low < @high }

pub fn Span.shared_with(self, other: Span) -> Span? {
  if not @touches(other) { return none }
  Span { low: max(@low, other.low), high: min(@high, other.high) }
}

pub fn Span.gap_to(self, other: Span) -> Span? {
  if @touches(other) { return none }
  Span { low: min(@high, other.high), high: max(@low, other.low) }
}

// In rising order, with any that touch made into one.
pub fn joined(spans: [Span]) -> List<Span> {
  var runs = List<Span>()
  for span in spans.sorted_by(span => span.low) {
    if edit runs.last() is some(last) and last.touches(span) {
      last.high = max(last.high, span.high)
    } else {
      runs.push(span)
    }
  }

  runs
}

// A rectangle includes its border. It may have no thickness, as a wall or a door has none.
pub data Rect { x: Span, y: Span }

pub fn Rect.at(x: Int, y: Int, width: Int, height: Int) -> Rect {
  Rect { x: Span { low: x, high: x + width }, y: Span { low: y, high: y + height } }
}

pub fn Rect.between(a: Point, b: Point) -> Rect {
  Rect { x: Span.between(a.x, b.x), y: Span.between(a.y, b.y) }
}

pub fn Rect.on(axis: Axis, along: Span, across: Span) -> Rect {
  if axis is :x { Rect { x: along, y: across } } else { Rect { x: across, y: along } }
}

pub fn Rect.around(rects: [Rect]) -> Rect {
  require not rects.is_empty()

  // It holds them all, and is no larger than it has to be.
  claim every rect in rects { result.holds(rect) }
  claim any rect in rects { rect.x.low == result.x.low }
  claim any rect in rects { rect.x.high == result.x.high }
  claim any rect in rects { rect.y.low == result.y.low }
  claim any rect in rects { rect.y.high == result.y.high }

  var bounds = rects[0]
  for rect in rects {
    bounds = Rect {
      x: Span { low: min(bounds.x.low, rect.x.low), high: max(bounds.x.high, rect.x.high) },
      y: Span { low: min(bounds.y.low, rect.y.low), high: max(bounds.y.high, rect.y.high) },
    }
  }

  bounds
}

pub fn Rect.along(self, axis: Axis) -> Span {
  if axis is :x { @x } else { @y }
}

pub fn Rect.long_axis(self) -> Axis {
  if @x.length() > @y.length() { :x } else { :y }
}

pub fn Rect.area(self) -> Int { @x.length() * @y.length() }

pub fn Rect.is_point(self) -> Bool { @x.length() == 0 and @y.length() == 0 }

pub fn Rect.holds(self, other: Rect) -> Bool { @x.holds(other.x) and @y.holds(other.y) }

pub fn Rect.touches(self, other: Rect) -> Bool { @x.touches(other.x) and @y.touches(other.y) }

pub fn Rect.overlaps(self, other: Rect) -> Bool { @x.overlaps(other.x) and @y.overlaps(other.y) }

pub fn Rect.shared_with(self, other: Rect) -> Rect? {
  Rect { x: try @x.shared_with(other.x), y: try @y.shared_with(other.y) }
}

// A negative margin shrinks the rectangle.
pub fn Rect.grown(self, margin: Int) -> Rect {
  Rect.at(@x.low - margin, @y.low - margin, @x.length() + 2 * margin, @y.length() + 2 * margin)
}

// The space that keeps two rectangles apart.
pub data Gap { axis: Axis, span: Span }

// Rectangles that lie diagonally are apart on both axes, and then this gives the wider gap.
pub fn Rect.gap_to(self, other: Rect) -> Gap? {
  claim (result is none) == @touches(other)

  match (@x.gap_to(other.x), @y.gap_to(other.y)) {
    (some(x), some(y)) if y.length() > x.length() => Gap { axis: :y, span: y }
    (some(x), _) => Gap { axis: :x, span: x }
    (none, some(y)) => Gap { axis: :y, span: y }
    (none, none) => none
  }
}

// Every coordinate at which one of these rectangles has an edge, in rising order.
pub fn edges_along(rects: [Rect], axis: Axis) -> List<Int> {
  claim every rect in rects {
    result.has(rect.along(axis).low) and result.has(rect.along(axis).high)
  }

  claim every j in 0..result.size {
    every i in 0..j { result[i] <= result[j] }
  }

  var edges = List<Int>()
  for rect in rects { edges.extend([rect.along(axis).low, rect.along(axis).high]) }
  edges.sort()
  edges.dedup()
  edges
}

pub data Segment { from: Point, to: Point }

pub fn Segment.bounds(self) -> Rect { Rect.between(@from, @to) }

// Positive on one side of the segment's line, negative on the other, and zero on it.
pub fn Segment.side_of(self, point: Point) -> Int {
  (@to.x - @from.x) * (point.y - @from.y) - (@to.y - @from.y) * (point.x - @from.x)
}

fn Segment.straddles(self, line: Segment) -> Bool {
  line.side_of(@from).sign() * line.side_of(@to).sign() <= 0
}

pub fn Segment.meets(self, other: Segment) -> Bool {
  @bounds().touches(other.bounds()) and @straddles(other) and other.straddles(self)
}

pub fn squared_distance(a: Point, b: Point) -> Int { (a.x - b.x).pow(2) + (a.y - b.y).pow(2) }

// Whether some part of the segment is less than `limit` from the point.
pub fn Segment.is_near(self, point: Point, limit: Int) -> Bool {
  squared_length = squared_distance(@from, @to)
  progress = (point.x - @from.x) * (@to.x - @from.x) + (point.y - @from.y) * (@to.y - @from.y)
  if progress <= 0 { return squared_distance(@from, point) < limit * limit }
  if progress >= squared_length { return squared_distance(@to, point) < limit * limit }

  side = i128(@side_of(point))
  side * side < i128(limit * limit) * squared_length
}

// Whether some part of one segment is less than `limit` from some part of the other.
pub fn Segment.comes_within(self, other: Segment, limit: Int) -> Bool {
  if not @bounds().grown(limit).touches(other.bounds()) { return false }

  // Segments that don't meet are nearest at an end of one of them.
  @meets(other) or @has_end_near(other, limit) or other.has_end_near(self, limit)
}

fn Segment.has_end_near(self, other: Segment, limit: Int) -> Bool {
  other.is_near(@from, limit) or other.is_near(@to, limit)
}
