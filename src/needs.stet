// Works out how much paper each part of the store needs, so that a finger can read it. Each need is
// on one axis, which lets the two be laid out separately.
import ./align
import ./braille
import ./geometry { Axis, Rect, Span, edges_along }
import ./labels { Label }
import ./patterns
import ./ruler { Need }
import ./sheet { Ink, MinimumGap }
import ./signposts { Signpost, territory_of }
import ./store { Place, Side, Store, narrowest_walkway }
import ./trail { Trail }

// An entrance or an exit has an arrowhead, which reaches this far out from the wall's line.
pub const arrow_depth = 40

// The store, as one axis sees it.
pub data Strip {
  extent: Span,
  edges: List<Int>,
  needs: List<Need>,
  places: List<Span>,
  // The paper that's needed outside the first wall and the last, for doors' labels.
  before: Int,
  after: Int,
}

pub fn Strip.new(
  store: Store,
  labels: [Label],
  gap: MinimumGap,
  axis: Axis,
  trail: Trail = Trail {},
  signs: [Signpost] = [],
) -> Strip {
  (store_lines, trail_lines) = (lines_of_store(store), lines_of_trail(trail))
  all_lines = trail_lines + store_lines
  edges = edges_of(store, trail_lines, axis)
  Strip {
    extent: store.floor.along(axis),
    edges,
    // Their order matters, since a ruler meets needs of one length as they come.
    needs: gap_needs(store_lines, gap, axis)
      + contents_needs(store, labels, gap, axis)
      + trail_needs(trail_lines, all_lines, edges, gap, axis)
      + signs.flat_map(sign => sign_needs(sign, all_lines, gap, axis)),
    places: store.places.map(place => place.region.bounds().along(axis)),
    before: margin(store, labels, gap, Side.toward(axis, is_high: false)),
    after: margin(store, labels, gap, Side.toward(axis, is_high: true)),
  }
}

// A raised line, and the thickest ink that it may be in. One with no length is a dot or a disc.
data Line { path: Rect, ink: Ink, is_squared_off: Bool = false }

// The walls and the fixtures' sides. A doorway counts too, though it isn't drawn, so that nothing
// crowds its arrow.
fn lines_of_store(store: Store) -> List<Line> {
  walls = store.solid_walls().map(path => Line { path, ink: :wall })
  walls + store.places.flat_map(place => {
    paths = if place.kind.is_door { place.region.parts } else { place.region.outline() }
    paths.map(path => Line { path, ink: :wall, is_squared_off: place.is_squared_off })
  })
}

// There may be a bead anywhere along it. Each corner is a dot too, so that no stretch vanishes.
fn lines_of_trail(trail: Trail) -> List<Line> {
  beaded = trail.lines() + Set.of(trail.corners).map(corner => corner.bounds())
  beaded.map(path => Line { path, ink: :bead })
    + trail.marks().map(mark => Line { path: mark.bounds(), ink: :stop })
}

fn edges_of(store: Store, trail_lines: [Line], axis: Axis) -> List<Int> {
  shapes = store.places.flat_map(place => place.region.parts) + [store.floor]
  edges_along(shapes + trail_lines.map(line => line.path), axis)
}

// From the middle of an outline or a wall to the nearest mark. A wall is the thicker.
pub fn clearance(gap: MinimumGap) -> Int { Ink.wall.radius() + gap }

pub fn label_size(label: Label, axis: Axis) -> Int {
  if axis is :x { braille.width_of(label.cells.size) } else { braille.cell_height }
}

// From the wall's line to a door's label, which is outside the store.
pub fn door_label_offset(door: Place, gap: MinimumGap) -> Int {
  if door.kind is :door { clearance(gap) } else { arrow_depth + Ink.arrow.radius() + gap }
}

// Each place needs room for what's drawn in it.
fn contents_needs(store: Store, labels: [Label], gap: MinimumGap, axis: Axis) -> List<Need> {
  var needs = List<Need>()
  for at, place in store.places {
    for part in place.region.parts {
      if part.along(axis).length() == 0 { continue }
      size = contents_size(place, part, labels[at], gap, axis) + 2 * clearance(gap)
      needs.push(Need { span: part.along(axis), size })
    }
  }

  needs
}

// Every part has room for the label and a patch of texture, end to end, since any part may be the
// only one that's on some sheet.
fn contents_size(place: Place, part: Rect, label: Label, gap: MinimumGap, axis: Axis) -> Int {
  (size, patch) = (label_size(label, axis), patterns.smallest_patch(gap))
  if place.kind.is_door { return max(size, 2 * (arrow_depth + Ink.arrow.radius())) }
  if place.department is none { return size }
  if axis == part.long_axis() { size + gap + patch } else { max(size, patch) }
}

fn margin(store: Store, labels: [Label], gap: MinimumGap, side: Side) -> Int {
  var widest = Ink.wall.radius()
  for at, place in store.places {
    if not place.kind.is_door or store.wall_of(place) != side { continue }
    widest = max(widest, door_label_offset(place, gap) + label_size(labels[at], side.axis))
  }

  widest
}

// Each line of the trail has room for its thickness, and keeps the gap from whatever it doesn't
// touch.
fn trail_needs(
  trail_lines: [Line],
  others: [Line],
  edges: [Int],
  gap: MinimumGap,
  axis: Axis,
) -> List<Need> {
  trail_lines.flat_map(line => {
    thickness_needs(line, edges, axis) + needs_around(
      line.path,
      others,
      axis,
      (other, _) => line.ink.radius() + gap + other.ink.radius(),
    )
  })
}

// A line fits between its middle and the next edge each way, so a cut never splits it lengthwise.
fn thickness_needs(line: Line, edges: [Int], axis: Axis) -> List<Need> {
  middle = line.path.along(axis)
  if middle.length() > 0 { return [] }
  at = edges.partition_point(edge => edge < middle.low)
  [edges[at - 1], edges[at + 1]].map(edge => Need {
    span: Span.between(middle.low, edge),
    size: line.ink.radius(),
  })
}

// A stop's label keeps the gap from whatever is behind its disc and to the right, and other discs
// stay out of its territory. The way that it's set off from the disc clears everything else.
fn sign_needs(sign: Signpost, others: [Line], gap: MinimumGap, axis: Axis) -> List<Need> {
  (disc, box) = (sign.disc, sign.label_box(gap))
  in_the_way = others.filter(other => other.path.x.high > disc.x and other.path.y.high > disc.y)
  for_room = needs_around(disc.bounds(), in_the_way, axis, (other, _) => {
    box.along(axis).high + gap + other.ink.radius()
  })

  (discs, territory) = (others.filter(other => other.ink is :stop), territory_of(box).along(axis))
  for_nearness = needs_around(disc.bounds(), discs, axis, (_, is_after) => {
    if is_after { territory.high } else { -territory.low }
  })

  (for_room + for_nearness).map(need => Need { ..need, anchor: disc.along(axis) })
}

// A need for each gap on this axis between the path and another line. `size_for` is given that
// line, and whether it comes after the path.
fn needs_around(
  path: Rect,
  others: [Line],
  axis: Axis,
  size_for: fn(Line, Bool) -> Int,
) -> List<Need> {
  // Of the needs on one side with one size, the shortest implies the rest.
  var nearest = Map<(Bool, Int), Span>()
  for other in others {
    between = path.gap_to(other.path) else continue
    if between.axis != axis { continue }
    is_after = between.span.low == path.along(axis).high
    edit span = nearest.get_or_insert((is_after, size_for(other, is_after)), between.span)
    if between.span.length() < span.length() { span = between.span }
  }

  nearest.map(((_, size), span) => Need { span, size })
}

// The store's lines that don't touch are kept apart on one axis. A walkway gets twice the minimum
// gap, so that a finger can follow it.
fn gap_needs(lines: [Line], gap: MinimumGap, axis: Axis) -> List<Need> {
  // Whichever of its two sides comes first, a walkway has a need within it for twice the gap, and
  // for the 1.6 mm that the thickest lines take.
  claim every a in lines {
    every b in lines {
      if walkway_between(a, b, axis) is some(span) {
        any need in result { span.holds(need.span) and need.size >= 2 * gap + 16 }
      }
    }
  }

  // Of the needs with one start and one size, the shortest implies the rest.
  var nearest_end = Map<(Int, Int), Int>()
  for at, line in lines {
    invariant every i in 0..at {
      every j in 0..i { has_room(nearest_end, lines[i], lines[j], gap, axis) }
    }

    for earlier, other in lines[..at] {
      invariant every i in 0..at {
        every j in 0..i { has_room(nearest_end, lines[i], lines[j], gap, axis) }
      }

      invariant every j in 0..earlier { has_room(nearest_end, line, lines[j], gap, axis) }

      between = line.path.gap_to(other.path) else continue
      if between.axis != axis { continue }

      // Lining up the edges may have taken some of a walkway's width, and squaring off nearly all.
      is_walkway = between.span.length() >= narrowest_walkway - align.tolerance
        or line.is_squared_off
        or other.is_squared_off
      size = 2 * Ink.wall.radius() + if is_walkway { 2 * gap } else { gap }
      edit end = nearest_end.get_or_insert((between.span.low, size), between.span.high)
      end = min(end, between.span.high)
    }
  }

  nearest_end.map(((low, size), high) => Need { span: Span { low, high }, size })
}

// A walkway is 60 cm wide, or 40 once its edges are lined up. Beside a squared-off side, any gap
// may be one.
spec fn walkway_between(a: Line, b: Line, axis: Axis) -> Span? {
  between = try a.path.gap_to(b.path)
  is_crack =
    between.span.high - between.span.low < 400 and not a.is_squared_off and not b.is_squared_off
  if between.axis != axis or is_crack { none } else { between.span }
}

spec fn has_room(
  nearest_end: Map<(Int, Int), Int>,
  a: Line,
  b: Line,
  gap: Int,
  axis: Axis,
) -> Bool {
  span = walkway_between(a, b, axis) else return true
  nearest_end.get((span.low, 2 * gap + 16)) is some(end) and end <= span.high
}
