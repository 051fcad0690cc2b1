// A shape whose corners are all square, such as a box, an L or a U.
import ./geometry { Axis, Point, Rect, Span, edges_along }

// The parts are all the rectangles that fit in the shape and can't be made any larger. They
// overlap: an L has two, which share its elbow. So anything rectangular that fits in the shape fits
// in one.
pub type Region { pub readonly parts: List<Rect> } where not parts.is_empty()

// The shape that these rectangles cover together. At least one must have some area.
pub fn Region.of(rects: [Rect]) -> Region {
  grid = Grid.over(rects)
  var parts = List<Rect>()
  for first in 0..grid.columns() {
    // The rows that are filled all the way from column `first` to column `last`.
    var is_filled = List.filled(grid.rows(), true)
    for last in first..grid.columns() {
      for row, edit filled in is_filled { filled = filled and grid.has(last, row) }
      for rows in runs(grid.rows(), row => is_filled[row]) {
        if grid.fills(first - 1, rows) or grid.fills(last + 1, rows) { continue }
        parts.push(Rect {
          x: Span { low: grid.xs[first], high: grid.xs[last + 1] },
          y: Span { low: grid.ys[rows.low], high: grid.ys[rows.high] },
        })
      }
    }
  }

  Region { parts }
}

// A region with no thickness, such as a doorway. It has no outline.
pub fn Region.line(line: Rect) -> Region { Region { parts: [line] } }

pub fn Region.bounds(self) -> Rect { Rect.around(@parts) }

pub fn Region.touches(self, other: Region) -> Bool {
  @parts.any(part => other.parts.any(theirs => part.touches(theirs)))
}

pub fn Region.overlaps(self, other: Region) -> Bool {
  @parts.any(part => other.parts.any(theirs => part.overlaps(theirs)))
}

// The straight sides of the shape, each as a rectangle with no thickness.
pub fn Region.outline(self) -> List<Rect> {
  grid = Grid.over(@parts)
  var sides = List<Rect>()
  for column, x in grid.xs {
    for rows in runs(grid.rows(), row => grid.has(column - 1, row) != grid.has(column, row)) {
      sides.push(
        Rect.between(Point { x, y: grid.ys[rows.low] }, Point { x, y: grid.ys[rows.high] })
      )
    }
  }

  for row, y in grid.ys {
    for columns in runs(
      grid.columns(),
      column => grid.has(column, row - 1) != grid.has(column, row),
    ) {
      (left, right) = (grid.xs[columns.low], grid.xs[columns.high])
      sides.push(Rect.between(Point { x: left, y }, Point { x: right, y }))
    }
  }

  sides
}

// The cells between the lines `xs` and `ys`, each of which is wholly in a shape or wholly outside.
type Grid { xs: List<Int>, ys: List<Int>, filled: Set<(Int, Int)> }

fn Grid.over(rects: [Rect]) -> Grid {
  xs = edges_along(rects, :x)
  ys = edges_along(rects, :y)
  var filled = Set<(Int, Int)>()
  for rect in rects {
    for column in position(xs, rect.x.low)..position(xs, rect.x.high) {
      for row in position(ys, rect.y.low)..position(ys, rect.y.high) { filled.add((column, row)) }
    }
  }

  Grid { xs, ys, filled }
}

fn position(lines: [Int], line: Int) -> Int { lines.partition_point(other => other < line) }

fn Grid.columns(self) -> Int { @xs.size - 1 }

fn Grid.rows(self) -> Int { @ys.size - 1 }

fn Grid.has(self, column: Int, row: Int) -> Bool { @filled.has((column, row)) }

fn Grid.fills(self, column: Int, rows: Span) -> Bool {
  every row in rows.low..rows.high { @has(column, row) }
}

// Each unbroken run of cells that pass the test, from the line before it to the line after.
fn runs(count: Int, passes: fn(Int) -> Bool) -> List<Span> {
  var found = List<Span>(), start = 0
  for cell in 0..=count {
    if cell < count and passes(cell) { continue }
    if start < cell { found.push(Span { low: start, high: cell }) }
    start = cell + 1
  }

  found
}
