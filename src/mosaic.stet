// The map as one picture, as if its sheets had their margins trimmed and were pushed together. As
// in the store, x runs to the right and y runs to the back, but the lengths are the paper's.
import ./braille { Cell }
import ./geometry { Point, Rect, Segment }
import ./map { Drawing }
import ./sheet { Sheet }

pub data Mosaic {
  floor: Rect,
  tiles: List<Tile>,           // one for each sheet
  outlines: List<List<Rect>>,  // the sides of each place, which are in pieces where it's cut
  walls: List<Rect> = [],
  arrows: List<Segment> = [],
  labels: Map<List<Cell>, List<Rect>> = Map(),
  trail_lines: List<Rect> = [],
  stops: List<Point> = [],
  trail_corners: List<Point> = [],  // in the order that you walk them
}

// The part of the floor that one sheet shows: where it is in the mosaic, and where on its page.
pub data Tile { floor: Rect, on_page: Rect }

pub fn Mosaic.new(drawing: Drawing, place_count: Size) -> Mosaic {
  tiles = tiles_of(drawing)
  floor = Rect.around(tiles.map(tile => tile.floor))
  var mosaic = Mosaic { floor, tiles, outlines: List.filled(place_count, List<Rect>()) }
  for at, sheet in drawing.sheets { mosaic.add(sheet, mosaic.tiles[at]) }
  for corner in drawing.trail_corners.sorted_by(corner => corner.position) {
    mosaic.trail_corners.push(mosaic.tiles[corner.sheet].point_at(corner.on_page))
  }

  mosaic
}

fn Mosaic.add(edit self, sheet: Sheet, tile: Tile) {
  for stroke in sheet.strokes {
    path = Segment { from: tile.point_at(stroke.path.from), to: tile.point_at(stroke.path.to) }
    match stroke.ink {
      :outline(place) => @outlines[place].push(path.bounds())
      :wall => @walls.push(path.bounds())
      :arrow => @arrows.push(path)
      :trail => @trail_lines.push(path.bounds())
      :stop => @stops.push(path.from)
      :texture_line | :texture_dot | :bead => {}  // There are too many to copy.
    }
  }

  for line in sheet.writing {
    if line.is_label {
      @labels.get_or_insert(line.cells, []).push(tile.locate(line.bounds()))
    }
  }
}

// The sheets are in reading order, so those in front of a sheet come after it.
fn tiles_of(drawing: Drawing) -> List<Tile> {
  List.filled_by(drawing.floors.size, at => {
    var x = 0, y = 0
    for left in at - at % drawing.columns..at { x += drawing.floors[left].x.length() }
    for in_front in at + drawing.columns..drawing.floors.size by drawing.columns {
      y += drawing.floors[in_front].y.length()
    }

    on_page = drawing.floors[at]
    Tile { floor: Rect.at(x, y, on_page.x.length(), on_page.y.length()), on_page }
  })
}

// Where a point on this tile's page is in the mosaic.
fn Tile.point_at(self, point: Point) -> Point {
  Point { x: @floor.x.low + point.x - @on_page.x.low, y: @floor.y.low + @on_page.y.high - point.y }
}

pub fn Tile.locate(self, mark: Rect) -> Rect {
  corner = @point_at(Point { x: mark.x.low, y: mark.y.high })
  Rect.at(corner.x, corner.y, mark.x.length(), mark.y.length())
}

// Whether a finger that follows the sides never comes to a loose end, even where it changes sheets.
pub fn is_closed(sides: [Rect]) -> Bool {
  var ends = Map<Point, Int>()
  for side in sides {
    ends.increment(Point { x: side.x.low, y: side.y.low })
    ends.increment(Point { x: side.x.high, y: side.y.high })
  }

  not sides.is_empty() and ends.all((_, count) => count % 2 == 0)
}

// A point is inside if a line from it to the left crosses the sides an odd number of times.
fn encloses(sides: [Rect], point: Point) -> Bool {
  sides.count(side => side.x.high < point.x and side.y.low <= point.y < side.y.high) % 2 == 1
}

// Whether a mark is on this tile and inside these sides. It mustn't be lying across one of them.
pub fn Tile.has_inside(self, sides: [Rect], mark: Rect) -> Bool {
  located = @locate(mark)
  @floor.holds(located) and encloses(sides, Point { x: located.x.low, y: located.y.low })
}

// Whether any of the shape with these sides is on this tile. It may cover all of it.
pub fn Tile.shows(self, sides: [Rect]) -> Bool {
  sides.any(side => side.overlaps(@floor))
    or encloses(sides, Point { x: @floor.x.middle(), y: @floor.y.middle() })
}
