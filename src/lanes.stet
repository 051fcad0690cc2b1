// Finds the straight lines that a shopper's middle can move along. Only those that skirt a wall or
// a fixture matter, and those through the spots where she stands: any other stretch of a walk can
// be slid sideways onto one of them, with no more length and no more turns.
import graph
import ./geometry { Axis, Point, Rect, Span }
import ./store { Side, Store, narrowest_walkway }

// From a shopper's middle to each side of the square that she needs.
pub const elbow_room = narrowest_walkway / 2

// It runs as far as it can each way. `across` is where it is on the other axis.
pub data Lane { axis: Axis, across: Int, span: Span }

pub fn Lane.holds(self, point: Point) -> Bool {
  point.along(@axis.other()) == @across and @span.low <= point.along(@axis) <= @span.high
}

// The lanes that skirt something, and those through the points.
pub fn find_lanes(store: Store, points: [Point]) -> List<Lane> {
  if Axis.all.any(axis => store.floor.along(axis).length() < narrowest_walkway) { return [] }

  room = store.floor.grown(-elbow_room)
  fixtures = store.places.filter(place => not place.kind.is_door)
  blocks = fixtures.flat_map(place => place.region.parts.map(part => part.grown(elbow_room)))
  borders = blocks + [room]

  var found = List<Lane>()
  for axis in Axis.all {
    sides = Side.all.filter(side => side.axis != axis)
    skirts = borders.flat_map(border => sides.map(side => side.of(border)))
    seeds = skirts + points.map(point => point.bounds())
    in_order = blocks.sorted_by(block => block.along(axis).low)
    for across, on_line in seeds.group_by(seed => seed.along(axis.other()).low) {
      for span in free_spans(room, in_order, axis, across) {
        if on_line.any(seed => seed.along(axis).touches(span)) {
          found.push(Lane { axis, across, span })
        }
      }
    }
  }

  found
}

// What's left of one line through the room. The blocks are in order along it, and may be touched.
fn free_spans(room: Rect, blocks: [Rect], axis: Axis, across: Int) -> List<Span> {
  (whole, line) = (room.along(axis), Span { low: across, high: across })
  if not room.along(axis.other()).holds(line) { return [] }

  var spans = List<Span>(), low = whole.low
  for block in blocks {
    if not block.along(axis.other()).overlaps(line) { continue }
    blocked = block.along(axis)
    if low <= blocked.low { spans.push(Span { low, high: blocked.low }) }
    low = max(low, blocked.high)
  }

  if low <= whole.high { spans.push(Span { low, high: whole.high }) }
  spans
}

// Two lanes, by their positions, and where they meet.
pub data Crossing { first: Size, second: Size, point: Point }

pub fn find_crossings(lanes: [Lane]) -> List<Crossing> {
  var crossings = List<Crossing>()
  for first, level in lanes {
    if level.axis is :y { continue }
    for second, upright in lanes {
      point = Point { x: upright.across, y: level.across }
      if upright.axis is :y and level.holds(point) and upright.holds(point) {
        crossings.push(Crossing { first, second, point })
      }
    }
  }

  crossings
}

// A part of the floor that you can walk all over, and can't walk out of.
pub data Area { lanes: List<Lane> }

pub fn find_areas(store: Store) -> List<Area> {
  lanes = find_lanes(store, [])
  var joins = graph.UnionFind.new()
  for crossing in find_crossings(lanes) { _ = joins.union(crossing.first, crossing.second) }

  var areas = Map<Size, Area>()
  for at, label in joins.labels(lanes.size) {
    areas.get_or_insert(label, Area { lanes: [] }).lanes.push(lanes[at])
  }

  areas.values()
}
