// A sheet of swell paper, and the marks that are raised on it. Lengths are in tenths of a
// millimetre, from the top left corner.
import ./braille { Cell, Code }
import ./geometry { Point, Rect, Segment }

// The least bare paper between separate marks. Under 2 mm, marks run together as they swell, and
// 6 mm is as much as the layout can always find room for.
pub type MinimumGap = Int where 20 <= it <= 60

pub table Paper | short_side: Int | long_side: Int | words: Str {
  a4            | 2100            | 2970           | "A4"
  a3            | 2970            | 4200           | "A3"
  letter        | 2159            | 2794           | "letter"
  tabloid       | 2794            | 4318           | "tabloid"
  braille       | 2794            | 2921           | "11 by 11.5 inch"
}

pub type Orientation = portrait | landscape

pub fn Paper.page(self, orientation: Orientation) -> Rect {
  match orientation {
    :portrait => Rect.at(0, 0, @short_side, @long_side)
    :landscape => Rect.at(0, 0, @long_side, @short_side)
  }
}

// Printers can't reach the very edge of a page.
pub fn printable(page: Rect) -> Rect { page.grown(-100) }

// What a stroke stands for. An outline has its place's position in the store's list.
pub type Ink = wall | outline(Size) | arrow | texture_line | texture_dot | trail | bead | stop

pub fn Ink.is_of_trail(self) -> Bool { self is :trail | :bead | :stop }

// Half of a stroke's thickness.
pub fn Ink.radius(self) -> Int {
  match self {
    :wall => 8
    :outline(_) | :arrow => 5
    :texture_line => 3
    :texture_dot => 10
    :trail => 4
    :bead => 14
    :stop => 30
  }
}

// A straight line with round ends, or a dot if it has no length.
pub data Stroke { ink: Ink, path: Segment }

pub fn Stroke.between(ink: Ink, x1: Int, y1: Int, x2: Int, y2: Int) -> Stroke {
  Stroke { ink, path: Segment { from: Point { x: x1, y: y1 }, to: Point { x: x2, y: y2 } } }
}

pub fn Stroke.bounds(self) -> Rect { @path.bounds().grown(@ink.radius()) }

// A line of braille. It has a position, but no size of its own.
pub data Writing { corner: Point, cells: List<Cell>, text: Text, is_label: Bool }

pub fn Writing.bounds(self) -> Rect { braille.bounds_of(@corner, @cells.size) }

pub data Sheet { title: Text, page: Rect, strokes: List<Stroke> = [], writing: List<Writing> = [] }

pub fn sheet_title(kind: Str, number: Int, count: Int) -> Text {
  if count == 1 { kind } else { "{kind} {number} of {count}" }
}

// Whether this is the full title of the sheet with that kind and number.
pub fn is_title_of(title: Str, kind: Str, number: u64) -> Bool {
  title.starts_with("{kind} {number} of ") or number == 1 and title.starts_with("{kind}, ")
}

// A sheet with a heading at its top left, which also tells the reader which way up it goes. The
// store's name is left off the heading if it doesn't fit.
pub fn Sheet.headed(page: Rect, title: Str, store_name: Str, code: Code) -> Sheet {
  area = printable(page)
  full_title = "{title}, {store_name}"
  fits = braille.width_of(code.spell(full_title).size) <= area.x.length()
  text: Text = if fits { full_title } else { title }
  corner = Point { x: area.x.low, y: area.y.low }
  heading = Writing { corner, cells: code.spell(text), text, is_label: false }
  Sheet { title: full_title, page, writing: [heading] }
}
