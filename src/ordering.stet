// Chooses the order of a trip's stops. A stage of a trip is the points that you could stand at for
// it. The first stage is the way in, the stops come next, and the rest stay last.
import ./geometry { Point }
import ./paths { Paths, Start }

// Beyond this many stops, the best order would take too long to find.
const most_for_best_order = 12

// Each order has the positions of all the stages.
pub fn orders_to_try(paths: Paths, stages: [List<Point>], stop_count: Size) -> List<List<Int>> {
  as_listed = List.filled_by(stop_count, stop => stop)
  (stops, rest) = (stages[1..stop_count + 1], stages[stop_count + 1..])
  orders: List<List<Int>> = if stop_count <= 1 {
    [as_listed]
  } else if stop_count <= most_for_best_order {
    [best_order(paths, stages[0], stops, rest)]
  } else {
    [as_listed, nearest_first(paths, stages[0], stops)]
  }

  orders.map(order => List.filled_by(stages.size, at => {
    if 1 <= at <= stop_count { order[at - 1] + 1 } else { at }
  }))
}

// One of the points that will do for a stop.
data Choice { stop: Int, point: Point }

fn choices_for(stops: [List<Point>]) -> List<Choice> {
  List.filled_by(stops.size, stop => stops[stop].map(point => Choice { stop, point })).flatten()
}

fn nearest_first(paths: Paths, entrances: [Point], stops: [List<Point>]) -> List<Int> {
  var left = choices_for(stops), starts = entrances.map(point => Start { point })
  var order = List<Int>()
  while paths.find_nearest(starts, left.map(choice => choice.point)) is some(at) {
    nearest = left[at]
    order.push(nearest.stop)
    starts = [Start { point: nearest.point }]
    left.retain(choice => choice.stop != nearest.stop)
  }

  order
}

// This is the Held-Karp algorithm. A set of stops is a number, with one bit for each.
fn best_order(
  paths: Paths,
  entrances: [Point],
  stops: [List<Point>],
  rest: [List<Point>],
) -> List<Int> {
  choices = choices_for(stops)
  points = choices.map(choice => choice.point)
  from_entrance = paths.costs_to(entrances.map(point => Start { point }), points)
  between = points.map(point => paths.costs_to([Start { point }], points))

  // For each set, the cheapest way to visit it all that ends at each of its stops' choices.
  var endings = List.filled(1 << stops.size, List<Ending>())
  for visited in 1..endings.size {
    for at, choice in choices {
      before = visited & ~(1 << choice.stop)
      if before == visited { continue }
      cost = cheapest(endings[before], between[at])?.cost else from_entrance[at]
      endings[visited].push(Ending { choice: at, cost })
    }
  }

  var order = List<Int>(), left = endings.size - 1, onward = costs_to_finish(paths, points, rest)
  while cheapest(endings[left], onward) is some(last) {
    stop = choices[last.choice].stop
    order.push(stop)
    left -= 1 << stop
    onward = between[last.choice]
  }

  order.reversed()
}

data Ending { choice: Size, cost: Int }

// The best of the endings, once the cost of going on from its choice has been added to each.
fn cheapest(endings: [Ending], onward: [Int]) -> Ending? {
  best = try endings.min_by(ending => ending.cost + onward[ending.choice])
  Ending { choice: best.choice, cost: best.cost + onward[best.choice] }
}

// From each point through the remaining stages. A path costs the same either way, so this walks
// back from the last.
fn costs_to_finish(paths: Paths, points: [Point], rest: [List<Point>]) -> List<Int> {
  next = rest.first() else return points.map(_ => 0)
  costs = costs_to_finish(paths, next, rest[1..])
  paths.costs_to(
    List.filled_by(next.size, at => Start { point: next[at], cost: costs[at] }),
    points,
  )
}
