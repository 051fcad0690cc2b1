// Works out where a shopper stands to use a door or a fixture.
import ./geometry { Point, Rect }
import ./lanes { Area, elbow_room }
import ./store { Side, Store, opposite }

// `facing` is the wall that you face when you face the place.
pub data Spot { place: Size, point: Point, facing: Side }

// There are several if they're equally good, and none if you can't get to the place in this area.
pub fn spots_at(store: Store, area: Area, place: Size) -> List<Spot> {
  if store.places[place].kind.is_door { return spots_at_door(store, area, place) }

  options = store.places[place].region.outline().flat_map(side => options_by(side, area, place))
  longest = options.map(option => option.side_length).max()
  options.filter(option => longest == option.side_length).map(option => option.spot)
}

fn spots_at_door(store: Store, area: Area, place: Size) -> List<Spot> {
  door = store.places[place]
  (opening, facing) = (door.region.bounds(), store.wall_of(door))
  point = opposite(facing).walk(Point { x: opening.x.middle(), y: opening.y.middle() }, elbow_room)
  if not area.lanes.any(lane => lane.holds(point)) { return [] }
  [Spot { place, point: on_a_centimetre(point), facing }]
}

data Option { spot: Spot, side_length: Int, from_middle: Int }

// The spots nearest the side's middle, of those on the lanes that skirt it. No lane can run on the
// inner side of it, since the fixture is there.
fn options_by(side: Rect, area: Area, place: Size) -> List<Option> {
  axis = side.long_axis()
  (span, edge) = (side.along(axis), side.along(axis.other()).low)
  options = area.lanes.filter_map(lane => {
    if lane.axis != axis or (lane.across - edge).abs() != elbow_room { return none }
    free = try lane.span.shared_with(span)
    nearest = span.middle().clamp(free.low, free.high)
    point = on_a_centimetre(Point.on(axis, nearest, lane.across))
    Option {
      spot: Spot { place, point, facing: Side.toward(axis.other(), edge > lane.across) },
      side_length: span.length(),
      from_middle: (nearest - span.middle()).abs(),
    }
  })

  least = options.map(option => option.from_middle).min()
  options.filter(option => least == option.from_middle)
}

// Steps are given to the centimetre, so a middle that falls on a half would make them drift.
fn on_a_centimetre(point: Point) -> Point { Point { x: point.x / 10 * 10, y: point.y / 10 * 10 } }
