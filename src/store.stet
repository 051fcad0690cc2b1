// The store, as its list describes it. Lengths are in millimetres. Seen from outside the front
// wall, x runs to the right from the left wall, and y runs from the front wall to the back.
import ./geometry { Axis, Point, Rect, Segment, Span }
import ./region { Region }

// A shopper is taken to need this much room to walk between two things.
pub const narrowest_walkway = 600

pub table Kind | is_door: Bool {
  aisle        | false
  counter      | false
  obstacle     | false
  entrance     | true
  exit         | true
  door         | true
}

// `axis` is the one that you'd walk along to reach this side.
pub table Side | axis: Axis | is_high: Bool {
  left         | :x         | false
  right        | :x         | true
  front        | :y         | false
  back         | :y         | true
}

pub fn Side.of(self, rect: Rect) -> Rect {
  span = rect.along(@axis)
  at = if @is_high { span.high } else { span.low }
  Rect.on(@axis, Span { low: at, high: at }, rect.along(@axis.other()))
}

pub table Side.toward(axis: Axis, is_high: Bool) -> Side {
  :x | false => :left
  :x | true  => :right
  :y | false => :front
  :y | true  => :back
}

pub table opposite(side: Side) -> Side {
  :left  => :right
  :right => :left
  :front => :back
  :back  => :front
}

// Where you'd be after walking this far toward that side of the store.
pub fn Side.walk(self, from: Point, distance: Int) -> Point {
  change = if @is_high { distance } else { -distance }
  Point.on(@axis, from.along(@axis) + change, from.along(@axis.other()))
}

pub data Place {
  kind: Kind,
  name: Text,
  department: Size?,     // a position in the store's departments
  sides: List<Segment>,  // its outline as it was listed, which simplifying leaves alone
  region: Region,
  is_squared_off: Bool = false,  // its real sides are curved or slanted
}

// This goes by the listed outlines, which may be farther apart than the squared shapes.
pub fn Place.is_too_close_to_pass(self, other: Place) -> Bool {
  @region.bounds().grown(narrowest_walkway).touches(other.region.bounds())
    and @sides.any(ours => other.sides.any(theirs => ours.comes_within(theirs, narrowest_walkway)))
}

pub data Store { name: Text, floor: Rect, departments: List<Text>, places: List<Place> }

pub fn Store.positions_where(self, is_wanted: fn(Place) -> Bool) -> List<Size> {
  List.filled_by(@places.size, at => Size(at)).filter(at => is_wanted(@places[at]))
}

pub fn Store.walls(self) -> List<Rect> { Side.all.map(side => side.of(@floor)) }

pub fn wall_holding(floor: Rect, opening: Rect) -> Side? {
  Side.all.first_where(side => side.of(floor).holds(opening))
}

pub fn Store.wall_of(self, door: Place) -> Side {
  wall_holding(@floor, door.region.bounds()) else panic("every door is in a wall")
}

// The stretches of outside wall that are left between the doors.
pub fn Store.solid_walls(self) -> List<Rect> {
  var stretches = List<Rect>()
  for side in Side.all {
    (wall, axis) = (side.of(@floor), side.axis.other())
    doors = @places.filter(place => place.kind.is_door and @wall_of(place) == side)
    openings = doors.map(door => door.region.bounds().along(axis)).sorted_by(span => span.low)
    starts: List<Int> = [wall.along(axis).low] + openings.map(span => span.high)
    ends: List<Int> = openings.map(span => span.low) + [wall.along(axis).high]
    for at, low in starts {
      if low < ends[at] {
        stretches.push(Rect.on(axis, Span { low, high: ends[at] }, wall.along(side.axis)))
      }
    }
  }

  stretches
}
