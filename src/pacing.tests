// A slow model of the best walk, by the rules under "Planning a trip" in README.md. It paces out
// every 10 cm of the floor and tries every order, so it suits small stores whose corners are square
// and on a grid of 20 cm.
import ./geometry { Point, Rect, Segment }
import ./store { Kind, Place, Store }

const pace = 100
const headings = [(1, 0), (0, 1), (-1, 0), (0, -1)]

// The length, and 2 metres for each turn, or none if the trip can't be made.
pub fn least_cost(store: Store, names: [Text]) -> Int? {
  checkouts =
    store.places.filter(place => place.kind is :counter and place.name.starts_with("Checkout"))
  listed = checkouts.filter(place => names.has(place.name))
  has_exit = store.places.any(place => place.kind is :exit)
  var last: List<List<Place>> = [wide_doors(store, if has_exit { :exit } else { :entrance })]
  if not checkouts.is_empty() {
    last.insert(0, if listed.is_empty() { checkouts } else { listed })
  }

  stops = names
    .filter(name => not checkouts.any(place => place.name == name))
    .map(name => store.places.filter(place => place.name == name))
  var floor = Floor { free: free_points(store) }, costs = List<Int>()
  for entrance in wide_doors(store, :entrance) {
    start = inside(entrance, store)
    if not floor.free.has(start) { continue }
    reached = costs_from(start, floor.free)
    stages = (stops + last).map(places => places.flat_map(place => stands(place, store, reached)))
    if floor.finish(start, stages[..stops.size], stages[stops.size..]) is some(cost) {
      costs.push(cost)
    }
  }

  costs.min()
}

// Where you could stand to use the place, if you set out from this point.
pub fn stands_from(start: Point, place: Place, store: Store) -> List<Point> {
  stands(place, store, costs_from(start, free_points(store)))
}

fn wide_doors(store: Store, kind: Kind) -> List<Place> {
  store.places.filter(place => place.kind == kind and place.sides.any(side => length(side) >= 600))
}

fn length(side: Segment) -> Int {
  (side.to.x - side.from.x).abs() + (side.to.y - side.from.y).abs()
}

fn free_points(store: Store) -> Set<Point> {
  parts = store.places.flat_map(place => place.region.parts)
  var free = Set<Point>()
  for x in 300..=store.floor.x.high - 300 by pace {
    for y in 300..=store.floor.y.high - 300 by pace {
      square = Rect.at(x - 300, y - 300, 600, 600)
      if not parts.any(part => part.overlaps(square)) { free.add(Point { x, y }) }
    }
  }

  free
}

fn inside(door: Place, store: Store) -> Point {
  box = door.region.bounds()
  (x, y) = (box.x.middle(), box.y.middle())
  if box.y.length() == 0 {
    Point { x, y: if y == store.floor.y.high { y - 300 } else { 300 } }
  } else {
    Point { x: if x == store.floor.x.high { x - 300 } else { 300 }, y }
  }
}

fn stands(place: Place, store: Store, reached: Map<Point, Int>) -> List<Point> {
  if place.kind.is_door {
    return [inside(place, store)].filter(point => reached.has(point))
  }

  sides = place.sides.filter(side => not offered_by(side, reached).is_empty())
  longest = sides.map(side => length(side)).max()
  sides.filter(side => longest == length(side)).flat_map(side => offered_by(side, reached))
}

// Paces out from the side's middle in both directions, until there's somewhere to stand.
fn offered_by(side: Segment, reached: Map<Point, Int>) -> List<Point> {
  (dx, dy) = ((side.to.x - side.from.x).sign(), (side.to.y - side.from.y).sign())
  middle = length(side) / 2
  for off in 0..=middle by pace {
    // The corners go anticlockwise, so the floor is on the right.
    points = [middle - off, middle + off].map(gone => Point {
      x: side.from.x + dx * gone + dy * 300,
      y: side.from.y + dy * gone - dx * 300,
    })

    free = Set.of(points).keys().filter(point => reached.has(point))
    if not free.is_empty() { return free }
  }

  []
}

fn costs_from(start: Point, free: Set<Point>) -> Map<Point, Int> {
  var costs = Map<Point, Int>(), done = Set<(Point, Int)>()
  var queue = Heap.of(List.filled_by(4, heading => (0, start, heading)), (a, b) => a.0 < b.0)
  while queue.pop((a, b) => a.0 < b.0) is some((cost, point, heading)) {
    if not free.has(point) or not done.add((point, heading)) { continue }
    if not costs.has(point) { costs[point] = cost }
    (dx, dy) = headings[heading]
    ahead = Point { x: point.x + dx * pace, y: point.y + dy * pace }
    queue.push((cost + pace, ahead, heading), (a, b) => a.0 < b.0)
    for turned in [(heading + 1) % 4, (heading + 3) % 4] {
      if not done.has((point, turned)) {
        queue.push((cost + 2000, point, turned), (a, b) => a.0 < b.0)
      }
    }
  }

  costs
}

data Floor { free: Set<Point>, paced: Map<Point, Map<Point, Int>> = Map() }

// The stops come in any order, and then the last stages in theirs.
fn Floor.finish(edit self, from: Point, stops: [List<Point>], last: [List<Point>]) -> Int? {
  if stops.is_empty() {
    return if last.is_empty() { 0 } else { @finish(from, last[..1], last[1..]) }
  }

  if not @paced.has(from) { @paced[from] = costs_from(from, @free) }
  var costs = List<Int>()
  for at, points in stops {
    for point in points {
      onward = @finish(point, stops[..at] + stops[at + 1..], last) else continue
      costs.push(onward + try (try @paced.get(from)).get(point))
    }
  }

  costs.min()
}
