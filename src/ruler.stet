// Carries one axis of the store onto the paper. It starts to scale, and then stretches just where
// something would be too small to feel. Since it only ever stretches, nothing closes or swaps
// places.
import ./geometry { Span }

// This stretch of the store has to take at least `size` on the paper. If that's just for something
// at one end of it, which can't be cut, then that end is its `anchor`.
pub data Need { span: Span, size: Int, anchor: Int? = none } where span.low < span.high

// The store's `real` length is drawn `drawn` long, before any stretching.
pub data Scale { real: Int, drawn: Int } where real > 0, drawn >= 0

pub type Ruler {
  pub readonly window: Span,
  ticks: List<Int>,      // the store's coordinates that it can measure
  positions: List<Int>,  // how far along the paper each tick is, from the first
}

// A ruler for just the part of the axis that's in `window`. The edges are in rising order, and
// include both ends of every need. A need that the window cuts through applies in full to the part
// that's inside, so a fixture that's split across two sheets has room for its label on both.
pub fn Ruler.new(window: Span, edges: [Int], needs: [Need], scale: Scale) -> Ruler {
  inside = edges[index_of(edges, window.low + 1)..index_of(edges, window.high)]
  ticks: List<Int> = [window.low] + inside + [window.high]
  var demands = List<Demand>()
  for need in needs {
    if not need.span.overlaps(window) { continue }
    if need.anchor is some(at) and not (window.low <= at <= window.high) { continue }
    demands.push(Demand {
      from: index_of(ticks, max(need.span.low, window.low)),
      to: index_of(ticks, min(need.span.high, window.high)),
      size: need.size,
    })
  }

  // Meeting the short ones first often meets a long one that spans them, at no more cost.
  demands.sort_by_int(demand => ticks[demand.to] - ticks[demand.from])
  to_scale = ticks.map(tick => (tick - window.low) * scale.drawn / scale.real)
  Ruler { window, ticks, positions: stretched(ticks, to_scale, demands) }
}

pub fn Ruler.length(self) -> Int { @positions[@positions.size - 1] }

// Both ends of the span have to be edges, or ends of the window.
pub fn Ruler.measure(self, span: Span) -> Span {
  Span { low: @position_of(span.low), high: @position_of(span.high) }
}

fn Ruler.position_of(self, tick: Int) -> Int {
  @positions[@ticks.find(tick) else panic("only a tick is measured")]
}

fn index_of(rising: [Int], value: Int) -> Size { rising.partition_point(other => other < value) }

// A need, by the indexes of its ticks.
data Demand { from: Size, to: Size, size: Int } where from < to

fn stretched(ticks: [Int], start: [Int], demands: [Demand]) -> List<Int> {
  require start.size == ticks.size
  require every j in 0..ticks.size {
    every i in 0..j { ticks[i] < ticks[j] }
  }

  require every demand in demands { demand.to < ticks.size }

  claim result.size == start.size
  claim every demand in demands { result[demand.to] - result[demand.from] >= demand.size }

  // No two ticks end up closer than they began, and so none passes another.
  claim every j in 0..start.size {
    every i in 0..j { result[j] - result[i] >= start[j] - start[i] }
  }

  // Meeting one demand never brings two ticks closer, so it can't undo an earlier one.
  var positions = copy start
  for demand in demands {
    shortfall = demand.size - (positions[demand.to] - positions[demand.from])
    if shortfall <= 0 { continue }
    span = Span { low: ticks[demand.from], high: ticks[demand.to] }
    positions = pushed_apart(ticks, positions, span, shortfall)
  }

  positions
}

// Makes the span `extra` longer, and shares that out evenly along it.
fn pushed_apart(ticks: [Int], positions: [Int], span: Span, extra: Int) -> List<Int> {
  proved require positions.size == ticks.size and span.low < span.high and extra > 0

  claim result.size == ticks.size
  claim every i in 0..ticks.size {
    if ticks[i] == span.low { result[i] == positions[i] }
  }

  claim every i in 0..ticks.size {
    if ticks[i] == span.high { result[i] == positions[i] + extra }
  }

  claim every j in 0..ticks.size {
    every i in 0..j {
      if ticks[i] < ticks[j] { result[j] - result[i] >= positions[j] - positions[i] }
    }
  }

  List.filled_by(ticks.size, at => {
    positions[at] + extra * (ticks[at].clamp(span.low, span.high) - span.low) / span.length()
  })
}
