// Draws the map's sheets, with the front of the store nearest the reader.
import graph
import ./align
import ./beads
import ./braille { Code }
import ./geometry { Axis, Point, Rect, Span }
import ./labels { Label }
import ./layout { Band, Layout }
import ./legend { Legend }
import ./needs { Strip, arrow_depth, clearance, door_label_offset, label_size }
import ./patterns
import ./sheet { Ink, MinimumGap, Paper, Sheet, Stroke, Writing, sheet_title }
import ./signposts { Signpost }
import ./store { Place, Side, Store }
import ./textures { Texture }
import ./trail { Trail }

// The sheets are in reading order, as they'd lie on a table: the back of the store comes first.
pub data Drawing {
  columns: Int,
  sheets: List<Sheet>,
  floors: List<Rect>,  // the part of each sheet that's inside the store's walls
  trail_corners: List<TrailCorner> = [],
  signs: List<Signpost> = [],
}

// Where the trail's corner at this position was put.
pub data TrailCorner { position: Size, sheet: Size, on_page: Point }

pub fn draw(
  real: Store,
  legend: Legend,
  code: Code,
  paper: Paper,
  gap: MinimumGap,
  real_trail: Trail = Trail {},
) -> Drawing {
  store = align.simplified(real)
  trail = Trail { ..real_trail, corners: align.carried_along(real, real_trail.corners) }
  signs = signposts.assign(trail, legend.labels, code)
  across = Strip.new(store, legend.labels, gap, :x, trail, signs)
  along = Strip.new(store, legend.labels, gap, :y, trail, signs)
  layout = Layout.new(across, along, paper, gap)

  var drawing = Drawing { columns: layout.columns.size, sheets: [], floors: [], signs }
  for row in layout.rows.reversed() {
    for column in layout.columns {
      title = sheet_title("Map", drawing.sheets.size + 1, layout.sheet_count())
      var sheet = Sheet.headed(layout.page, title, store.name, code)
      view = View { area: layout.map_area, column, row }
      draw_view(edit sheet, view, store, legend, gap)
      floor = view.show(store.floor) else panic("every sheet shows some of the store")
      draw_trail(edit sheet, view, trail, floor, gap)
      draw_signs(edit sheet, view, signs, gap)
      for position, corner in trail.corners {
        on_page = view.show_point(corner) else continue
        drawing.trail_corners.push(TrailCorner { position, sheet: drawing.sheets.size, on_page })
      }

      drawing.sheets.push(sheet)
      drawing.floors.push(floor)
    }
  }

  drawing
}

// The numbers of the sheets that have this label on them, counting from 1.
pub fn Drawing.sheets_with(self, label: Label) -> List<Int> {
  var numbers = List<Int>()
  for at, sheet in @sheets {
    if sheet.writing.any(line => line.is_label and line.cells == label.cells) {
      numbers.push(at + 1)
    }
  }

  numbers
}

// The part of the store that one sheet shows.
data View { area: Rect, column: read Band, row: read Band }

// Where as much of the rectangle as is in view goes on the page.
fn View.show(self, rect: Rect) -> Rect? {
  visible = try rect.shared_with(Rect { x: @column.ruler.window, y: @row.ruler.window })
  (x, y) = (@column.ruler.measure(visible.x), @row.ruler.measure(visible.y))
  left = @area.x.low + (@area.x.length() - @column.length()) / 2 + @column.before
  bottom = @area.y.low + @row.after + @row.ruler.length()
  Rect.at(left + x.low, bottom - y.high, x.length(), y.length())
}

fn View.show_point(self, point: Point) -> Point? {
  shown = try @show(point.bounds())
  Point { x: shown.x.low, y: shown.y.low }
}

fn draw_trail(edit sheet: Sheet, view: View, trail: Trail, floor: Rect, gap: MinimumGap) {
  lines = trail.lines().filter_map(line => view.show(line))
  marks = trail.marks().filter_map(mark => view.show_point(mark))
  sheet.strokes.append(beads.thread(lines, marks, floor, gap))
}

fn draw_signs(edit sheet: Sheet, view: View, signs: [Signpost], gap: MinimumGap) {
  for sign in signs {
    disc = view.show_point(sign.disc) else continue
    box = sign.label_box(gap)
    (left, top) = (disc.x + box.x.low, disc.y - box.y.high)  // The page's y runs the other way.
    write_label(edit sheet, sign.label, Rect.at(left, top, box.x.length(), box.y.length()))
  }
}

fn draw_view(edit sheet: Sheet, view: View, store: Store, legend: Legend, gap: MinimumGap) {
  draw_lines(edit sheet, view, :wall, store.solid_walls())
  for at, place in store.places {
    parts = place.region.parts.filter_map(part => {
      Part { on_page: try view.show(part), long_axis: part.long_axis() }
    })

    if parts.is_empty() { continue }

    if place.kind.is_door {
      draw_door(edit sheet, place, store.wall_of(place), parts[0].on_page, legend.labels[at], gap)
    } else {
      draw_lines(edit sheet, view, :outline(at), place.region.outline())
      texture = place.department.map(department => legend.textures[department])
      draw_inside(edit sheet, parts, legend.labels[at], texture, gap)
    }
  }
}

fn draw_lines(edit sheet: Sheet, view: View, ink: Ink, lines: [Rect]) {
  for line in lines.filter_map(line => view.show(line)) {
    sheet.strokes.push(Stroke.between(ink, line.x.low, line.y.low, line.x.high, line.y.high))
  }
}

fn write_label(edit sheet: Sheet, label: Label, box: Rect) {
  corner = Point { x: box.x.low, y: box.y.low }
  sheet.writing.push(Writing { corner, cells: label.cells, text: label.text, is_label: true })
}

fn centred(within: Span, size: Int) -> Span {
  low = within.low + (within.length() - size) / 2
  Span { low, high: low + size }
}

// A part of a fixture. Its long axis is the one in the store, which is where its needs left room.
data Part { on_page: Rect, long_axis: Axis }

fn draw_inside(edit sheet: Sheet, parts: [Part], label: Label, texture: Texture?, gap: MinimumGap) {
  var holes = List<Rect>()
  for part in largest_of_each_piece(parts) {
    (room, axis) = (part.on_page.grown(-clearance(gap)), part.long_axis)
    size = label_size(label, axis)

    // A label goes at the front or the left end, so that a finger can sweep along a row of them.
    along = match (texture, axis) {
      (none, _) => centred(room.along(axis), size)
      (some(_), :x) => Span { low: room.x.low, high: room.x.low + size }
      (some(_), :y) => Span { low: room.y.high - size, high: room.y.high }
    }

    across = room.along(axis.other())
    write_label(
      edit sheet,
      label,
      Rect.on(axis, along, centred(across, label_size(label, axis.other()))),
    )
    holes.push(Rect.on(axis, along, across))
  }

  if texture is some(pattern) {
    areas = parts.map(part => part.on_page.grown(-clearance(gap)))
    sheet.strokes.append(patterns.cover(areas, holes, pattern, gap))
  }
}

// A cut can leave the two arms of a U on one sheet, with nothing to join them. Each needs a label.
fn largest_of_each_piece(parts: [Part]) -> List<Part> {
  var pieces = graph.UnionFind.new()
  for at, part in parts {
    for other in 0..at {
      if part.on_page.overlaps(parts[other].on_page) { _ = pieces.union(at, other) }
    }
  }

  piece_of = pieces.labels(parts.size)
  var largest = Map<Size, Part>()
  for at, part in parts {
    edit best = largest.get_or_insert(piece_of[at], part)
    if part.on_page.area() > best.on_page.area() { best = part }
  }

  largest.values()
}

// A door is a break in the wall, with its label outside. An arrowhead shows the way through.
fn draw_door(
  edit sheet: Sheet,
  door: Place,
  side: Side,
  opening: Rect,
  label: Label,
  gap: MinimumGap,
) {
  (axis, doorway) = (side.axis, opening.along(side.axis.other()))
  wall = opening.along(axis).low
  outward = if side is :right | :front { 1 } else { -1 }  // The page's y runs the other way.

  near = wall + outward * door_label_offset(door, gap)
  depth = Span.between(near, near + outward * label_size(label, axis))
  write_label(
    edit sheet,
    label,
    Rect.on(axis, depth, centred(doorway, label_size(label, axis.other()))),
  )

  if door.kind is :door { return }
  outside = wall + outward * arrow_depth
  (tip, tail) = if door.kind is :entrance { (wall, outside) } else { (outside, wall) }
  middle = doorway.middle()
  for end in [middle - arrow_depth, middle + arrow_depth] {
    sheet.strokes.push(match axis {
      :x => Stroke.between(:arrow, tail, end, tip, middle)
      :y => Stroke.between(:arrow, end, tail, middle, tip)
    })
  }
}
