// The map as one picture, as if its sheets had their margins trimmed and were pushed together. As
// in the store, x runs to the right and y runs to the back, but the lengths are the paper's.
import ./geometry { Point, Rect }
import ./map { Drawing }

pub data Mosaic {
  floor: Rect,
  tiles: List<Tile>,           // one for each sheet
  outlines: List<List<Rect>>,  // the sides of each place, which are in pieces where it's cut
}

// The part of the floor that one sheet shows: where it is in the mosaic, and where on its page.
pub data Tile { floor: Rect, on_page: Rect }

pub fn Mosaic.new(drawing: Drawing, place_count: Size) -> Mosaic {
  tiles = tiles_of(drawing)
  var outlines = List.filled(place_count, List<Rect>())
  for at, sheet in drawing.sheets {
    for stroke in sheet.strokes {
      if stroke.ink is :outline(place) {
        outlines[place].push(tiles[at].locate(stroke.path.bounds()))
      }
    }
  }

  Mosaic { floor: Rect.around(tiles.map(tile => tile.floor)), tiles, outlines }
}

// The sheets are in reading order, so those in front of a sheet come after it.
fn tiles_of(drawing: Drawing) -> List<Tile> {
  List.filled_by(drawing.floors.size, at => {
    var x = 0, y = 0
    for left in at - at % drawing.columns..at { x += drawing.floors[left].x.length() }
    for in_front in at + drawing.columns..drawing.floors.size by drawing.columns {
      y += drawing.floors[in_front].y.length()
    }

    on_page = drawing.floors[at]
    Tile { floor: Rect.at(x, y, on_page.x.length(), on_page.y.length()), on_page }
  })
}

// Where a mark on this tile's page is in the mosaic.
pub fn Tile.locate(self, mark: Rect) -> Rect {
  Rect.at(
    @floor.x.low + mark.x.low - @on_page.x.low,
    @floor.y.low + @on_page.y.high - mark.y.high,
    mark.x.length(),
    mark.y.length(),
  )
}

// Whether a finger that follows the sides never comes to a loose end, even where it changes sheets.
pub fn is_closed(sides: [Rect]) -> Bool {
  var ends = Map<Point, Int>()
  for side in sides {
    ends.increment(Point { x: side.x.low, y: side.y.low })
    ends.increment(Point { x: side.x.high, y: side.y.high })
  }

  not sides.is_empty() and ends.all((_, count) => count % 2 == 0)
}

// A point is inside if a line from it to the left crosses the sides an odd number of times.
fn encloses(sides: [Rect], point: Point) -> Bool {
  sides.count(side => side.x.high < point.x and side.y.low <= point.y < side.y.high) % 2 == 1
}

// Whether a mark is on this tile and inside these sides. It mustn't be lying across one of them.
pub fn Tile.has_inside(self, sides: [Rect], mark: Rect) -> Bool {
  located = @locate(mark)
  @floor.holds(located) and encloses(sides, Point { x: located.x.low, y: located.y.low })
}

// Whether any of the shape with these sides is on this tile. It may cover all of it.
pub fn Tile.shows(self, sides: [Rect]) -> Bool {
  sides.any(side => side.overlaps(@floor))
    or encloses(sides, Point { x: @floor.x.middle(), y: @floor.y.middle() })
}
