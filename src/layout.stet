// Fits the store to the paper. What won't fit on one sheet is cut into columns and rows of sheets,
// and never shrunk below what a finger needs. A column's sheets share one ruler, as do a row's, so
// lines run straight on from one sheet to the next.
import ./braille
import ./geometry { Rect, Span }
import ./needs { Strip }
import ./ruler { Ruler, Scale }
import ./sheet { Ink, MinimumGap, Orientation, Paper, printable }

// A column or a row of sheets. `before` and `after` are the paper that it needs beyond its ruler.
pub data Band { ruler: Ruler, before: Int, after: Int }

pub fn Band.length(self) -> Int { @before + @ruler.length() + @after }

// Columns run from the store's left wall to its right, and rows from its front to its back.
pub data Layout { page: Rect, map_area: Rect, columns: List<Band>, rows: List<Band> }

// Turns the paper whichever way takes fewer sheets, or else gives the larger map.
pub fn Layout.new(across: Strip, along: Strip, paper: Paper, gap: MinimumGap) -> Layout {
  layouts = Orientation.all.map(orientation => fit(across, along, paper.page(orientation), gap))
  layouts.min_by(layout => (layout.sheet_count(), -total(layout.columns) * total(layout.rows)))
    else panic("there are two orientations")
}

pub fn Layout.sheet_count(self) -> Int { @columns.size * @rows.size }

fn total(bands: [Band]) -> Int { bands.sum(band => band.ruler.length()) }

fn fit(across: Strip, along: Strip, page: Rect, gap: MinimumGap) -> Layout {
  // The first line of the page is for its heading.
  area = printable(page)
  map_area = Rect {
    ..area,
    y: Span { low: area.y.low + braille.cell_height + gap, high: area.y.high },
  }

  (width, height) = (map_area.x.length(), map_area.y.length())

  // At a smaller scale than this, an open floor would feel no wider than a walkway.
  smallest = Scale {
    real: max(across.extent.length(), along.extent.length()),
    drawn: min(width, height) / 3,
  }

  (columns, rows) = (cut(across, width, smallest), cut(along, height, smallest))

  // Each axis could fill its paper, but is held to a quarter more than the store's true shape
  // gives.
  widest = total(enlarge(across, columns, width, smallest, width * columns.size))
  tallest = total(enlarge(along, rows, height, smallest, height * rows.size))
  (real_width, real_depth) = (across.extent.length(), along.extent.length())
  Layout {
    page,
    map_area,
    columns: enlarge(across, columns, width, smallest, tallest * real_width * 5 / (4 * real_depth)),
    rows: enlarge(along, rows, height, smallest, widest * real_depth * 5 / (4 * real_width)),
  }
}

fn band(strip: Strip, window: Span, scale: Scale) -> Band {
  Band {
    ruler: Ruler.new(window, strip.edges, strip.needs, scale),
    before: if window.low == strip.extent.low { strip.before } else { Ink.wall.radius() },
    after: if window.high == strip.extent.high { strip.after } else { Ink.wall.radius() },
  }
}

// The best way found to cover a strip from some cut to its end.
data Plan { sheets: Int, awkwardness: Int, next_cut: Size }

// Cutting through one place is as awkward as sharing two sheets out 62 to 38, and not evenly.
const awkwardness_of_split = 300

// Divides a strip into the fewest windows that each fit in `room`. A cut is always halfway between
// two edges, so it never runs along a line.
fn cut(strip: Strip, room: Int, scale: Scale) -> List<Span> {
  if band(strip, strip.extent, scale).length() <= room { return [strip.extent] }

  var cuts: List<Int> = [strip.extent.low]
  for at in 1..strip.edges.size { cuts.push((strip.edges[at - 1] + strip.edges[at]) / 2) }
  cuts.push(strip.extent.high)

  last = cuts.size - 1
  var plans = List.filled(cuts.size, Plan { sheets: 0, awkwardness: 0, next_cut: last })
  for from in reverse 0..last {
    splits = strip.places.count(place => place.low < cuts[from] < place.high)
    var options = List<Plan>()
    for to in from + 1..=last {
      length = band(strip, Span { low: cuts[from], high: cuts[to] }, scale).length()
      if length > room { break }
      percent_full = length * 100 / room
      options.push(Plan {
        sheets: plans[to].sheets + 1,
        awkwardness: plans[to].awkwardness + percent_full.pow(2) + splits * awkwardness_of_split,
        next_cut: to,
      })
    }

    plans[from] = options.min_by(plan => (plan.sheets, plan.awkwardness))
      else panic("the smallest paper holds the largest needs on both sides of one edge")
  }

  var windows = List<Span>(), at = 0
  while at < last {
    windows.push(Span { low: cuts[at], high: cuts[plans[at].next_cut] })
    at = plans[at].next_cut
  }

  windows
}

// Searches for the largest scale at which each window fits in `room`, and all of them together are
// within `limit`. The windows are known to fit at the smallest scale, whatever the limit.
fn enlarge(strip: Strip, windows: [Span], room: Int, smallest: Scale, limit: Int) -> List<Band> {
  var best = windows.map(window => band(strip, window, smallest))
  real = strip.extent.length()
  var low = smallest.drawn * real / smallest.real, high = limit + 1
  while high - low > 1 {
    drawn = (low + high) / 2
    bands = windows.map(window => band(strip, window, Scale { real, drawn }))
    if total(bands) <= limit and bands.all(each_band => each_band.length() <= room) {
      best = bands
      low = drawn
    } else {
      high = drawn
    }
  }

  best
}
