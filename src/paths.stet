// Finds the cheapest paths between the spots where a shopper stands. A path's cost is its length,
// and 2 metres more for each turn after she has set out.
import graph
import ./geometry { Axis, Point }
import ./lanes { find_crossings, find_lanes }
import ./store { Side, Store }

const turn_cost = 2000

// A straight piece of a walk. The heading is the wall that you face.
pub data Stretch { from: Point, heading: Side, length: Int }

pub fn Stretch.to(self) -> Point { @heading.walk(@from, @length) }

// Somewhere to set out from, and what it has cost to get there.
pub data Start { point: Point, cost: Int = 0 }

// The cost includes that of the start that it's from.
pub data Arrival { from: Point, stretches: List<Stretch>, cost: Int }

// Each crossing of two lanes is a node on either of them, and a turn is the edge between the two.
pub type Paths {
  crossings: List<Point>,
  numbers: Map<Point, Size>,
  network: graph.Network,
  costs: List<u32>,
}

fn node_at(crossing: Size, axis: Axis) -> Size {
  2 * crossing + if axis is :x { 0 } else { 1 }
}

// Paths can start and end at any of these points, which have to be in one area.
pub fn Paths.new(store: Store, points: [Point]) -> Paths {
  lanes = find_lanes(store, points)
  var crossings = List<Point>(), numbers = Map<Point, Size>()
  var on_lane = List.filled(lanes.size, List<Size>())
  var edges = List<(Int, Int)>(), costs = List<u32>()
  for number, crossing in find_crossings(lanes) {
    crossings.push(crossing.point)
    numbers[crossing.point] = number
    on_lane[crossing.first].push(number)
    on_lane[crossing.second].push(number)
    edges.push((node_at(number, :x), node_at(number, :y)))
    costs.push(turn_cost)
  }

  for at, lane in lanes {
    in_order = on_lane[at].map(number => (crossings[number].along(lane.axis), number)).sorted()
    for next in 1..in_order.size {
      ((low, from), (high, to)) = (in_order[next - 1], in_order[next])
      edges.push((node_at(from, lane.axis), node_at(to, lane.axis)))
      costs.push(u32(high - low))
    }
  }

  network = graph.Network.undirected(2 * crossings.size, edges) else panic("edges join crossings")
  Paths { crossings, numbers, network, costs }
}

// The cheapest way to each goal, from whichever start gives it.
pub fn Paths.arrivals(self, starts: [Start], goals: [Point]) -> List<Arrival> {
  search = @search(starts, goals, :all)
  goals.map(goal => {
    (cost, node) = search.best_at(@number_of(goal)) else panic("the points are in one area")
    path = search.found.path(node) else panic("it has a cost")
    points = path.nodes.map(passed => @crossings[passed / 2])
    Arrival { from: points[0], stretches: stretches_through(points), cost }
  })
}

// Just the costs of those ways.
pub fn Paths.costs_to(self, starts: [Start], goals: [Point]) -> List<Int> {
  search = @search(starts, goals, :all)
  goals.map(goal => (search.best_at(@number_of(goal)) else panic("the points are in one area")).0)
}

// The position of the goal that's cheapest to get to.
pub fn Paths.find_nearest(self, starts: [Start], goals: [Point]) -> Size? {
  search = @search(starts, goals, :any)
  goals.find_min_by(goal => search.best_at(@number_of(goal))?.0 else Int.max_value())
}

fn Paths.number_of(self, point: Point) -> Size {
  @numbers.get(point) else panic("two lanes cross at each point that was given")
}

// How many of its goals a search has to reach before it stops.
type Until = any | all

// `spent` is what the cheapest start had cost, which the search leaves out.
data Search { found: graph.ShortestPaths, spent: Int }

fn Paths.search(self, starts: [Start], goals: [Point], until: Until) -> Search {
  spent = starts.map(start => start.cost).min() else panic("there's somewhere to start")
  var search = graph.Search.new(@network.graph.node_count)

  // allow(slow-guard): checking the starts takes no longer than listing them.
  search.start(starts.flat_map(start => Axis.all.map(axis => {
    graph.Step { to: node_at(@number_of(start.point), axis), cost: u32(start.cost - spent) }
  })))

  var wanted = Set.of(goals.map(goal => @number_of(goal)))
  while not wanted.is_empty() and search.next() is some((node, _)) {
    if wanted.swap_remove(node / 2) and until is :any { break }
    search.relax_out_edges(@network, @costs, _ => 0)
  }

  Search { found: search.paths, spent }
}

// The cost of the cheaper of a crossing's two nodes, and that node.
fn Search.best_at(self, crossing: Size) -> (Int, Size)? {
  nodes = [node_at(crossing, :x), node_at(crossing, :y)]
  nodes.filter_map(node => (@spent + try @found.cost(node), node)).min()
}

fn stretches_through(points: [Point]) -> List<Stretch> {
  var stretches = List<Stretch>()
  for at in 1..points.size {
    (from, to) = (points[at - 1], points[at])
    if from == to { continue }

    axis: Axis = if from.y == to.y { :x } else { :y }
    change = to.along(axis) - from.along(axis)
    heading = Side.toward(axis, change > 0)
    if edit stretches.last() is some(last) and last.heading == heading {
      last.length += change.abs()
    } else {
      stretches.push(Stretch { from, heading, length: change.abs() })
    }
  }

  stretches
}
