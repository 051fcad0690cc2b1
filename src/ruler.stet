// Carries one axis of the store onto the paper. It starts to scale, and then stretches just where
// something would be too small to feel. Since it only ever stretches, nothing closes or swaps
// places.
import ./geometry { Span }

// This stretch of the store has to take at least `size` on the paper. If that's just for something
// at one end of it, which can't be cut, then that end is its `anchor`.
pub data Need { span: Span, size: Int, anchor: Int? = none } where span.low < span.high

// The store's `real` length is drawn `drawn` long, before any stretching.
pub data Scale { real: Int, drawn: Int } where real > 0, drawn >= 0

pub type Ruler {
  pub readonly window: Span,
  stops: List<Int>,      // the store's coordinates
  positions: List<Int>,  // how far along the paper each stop is, from the first
}

// A ruler for just the part of the axis that's in `window`. The edges are in rising order, and
// include both ends of every need. A need that the window cuts through applies in full to the part
// that's inside, so a fixture that's split across two sheets has room for its label on both.
pub fn Ruler.new(window: Span, edges: [Int], needs: [Need], scale: Scale) -> Ruler {
  inside = edges[index_of(edges, window.low + 1)..index_of(edges, window.high)]
  stops: List<Int> = [window.low] + inside + [window.high]
  var demands = List<Demand>()
  for need in needs {
    if not need.span.overlaps(window) { continue }
    if need.anchor is some(at) and not (window.low <= at <= window.high) { continue }
    demands.push(Demand {
      from: index_of(stops, max(need.span.low, window.low)),
      to: index_of(stops, min(need.span.high, window.high)),
      size: need.size,
    })
  }

  // Meeting the short ones first often meets a long one that spans them, at no more cost.
  demands.sort_by_int(demand => stops[demand.to] - stops[demand.from])
  to_scale = stops.map(stop => (stop - window.low) * scale.drawn / scale.real)
  Ruler { window, stops, positions: stretched(stops, to_scale, demands) }
}

pub fn Ruler.length(self) -> Int { @positions[@positions.size - 1] }

// Both ends of the span have to be edges, or ends of the window.
pub fn Ruler.measure(self, span: Span) -> Span {
  Span { low: @position_of(span.low), high: @position_of(span.high) }
}

fn Ruler.position_of(self, stop: Int) -> Int {
  @positions[@stops.find(stop) else panic("only a stop is measured")]
}

fn index_of(rising: [Int], value: Int) -> Size { rising.partition_point(other => other < value) }

// A need, by the indexes of its stops.
data Demand { from: Size, to: Size, size: Int } where from < to

fn stretched(stops: [Int], start: [Int], demands: [Demand]) -> List<Int> {
  require start.size == stops.size
  require every j in 0..stops.size {
    every i in 0..j { stops[i] < stops[j] }
  }

  require every demand in demands { demand.to < stops.size }

  claim result.size == start.size
  claim every demand in demands { result[demand.to] - result[demand.from] >= demand.size }

  // No two stops end up closer than they began, and so none passes another.
  claim every j in 0..start.size {
    every i in 0..j { result[j] - result[i] >= start[j] - start[i] }
  }

  // Meeting one demand never brings two stops closer, so it can't undo an earlier one.
  var positions = copy start
  for demand in demands {
    shortfall = demand.size - (positions[demand.to] - positions[demand.from])
    if shortfall <= 0 { continue }
    span = Span { low: stops[demand.from], high: stops[demand.to] }
    positions = pushed_apart(stops, positions, span, shortfall)
  }

  positions
}

// Makes the span `extra` longer, and shares that out evenly along it.
fn pushed_apart(stops: [Int], positions: [Int], span: Span, extra: Int) -> List<Int> {
  proved require positions.size == stops.size and span.low < span.high and extra > 0

  claim result.size == stops.size
  claim every i in 0..stops.size {
    if stops[i] == span.low { result[i] == positions[i] }
  }

  claim every i in 0..stops.size {
    if stops[i] == span.high { result[i] == positions[i] + extra }
  }

  claim every j in 0..stops.size {
    every i in 0..j {
      if stops[i] < stops[j] { result[j] - result[i] >= positions[j] - positions[i] }
    }
  }

  List.filled_by(stops.size, at => {
    positions[at] + extra * (stops[at].clamp(span.low, span.high) - span.low) / span.length()
  })
}
