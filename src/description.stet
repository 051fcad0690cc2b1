// Describes the store in plain sentences, for speech software. The distances are the real ones,
// from before any edge was lined up or any gap was widened.
import ./faces { are_all_outer, has_all_outer, is_last_on_line, is_on_line, outer_faces }
import ./geometry { Axis, Rect }
import ./legend { Legend }
import ./map { Drawing }
import ./region { Region }
import ./rows { rows_along }
import ./sheet { Paper }
import ./store { Kind, Place, Side, Store, narrowest_walkway }
import ./words { capitalized, listed, metres }

const how_to_read = "Left and right are always as you face the back of the store."

pub fn describe(store: Store, legend: Legend, drawing: Drawing, paper: Paper) -> Text {
  var paragraphs: List<Text> = ["{store.name}.", overview(store), about_the_map(drawing, paper)]
  paragraphs.append(aisle_orders(store))

  // A visit begins at a door.
  kinds: List<Kind> = [:entrance, :exit, :door, :aisle, :counter, :obstacle]
  for kind in kinds {
    if not store.places.any(place => place.kind == kind) { continue }
    paragraphs.push("{capitalized(kind.name)}s.")
    for at, place in store.places {
      if place.kind != kind { continue }
      details = if kind.is_door { door(store, at) } else { fixture(store, legend, at) }
      paragraphs.push("{introduction(store, legend, drawing, at)} {details}")
    }
  }

  paragraphs.join("\n\n") + "\n"
}

// Whether the text begins as `describe`'s does, for any store.
pub fn is_description(text: Str) -> Bool {
  text.lines() is [_, "", opening, ..] and opening.contains(how_to_read)
}

fn overview(store: Store) -> Text {
  var text = "The store is {metres(store.floor.x.length())} wide, and "
  text.add("{metres(store.floor.y.length())} from front to back.")
  counts = Kind.all.filter_map(kind => {
    count = store.places.count(place => place.kind == kind)
    if count == 0 { none } else { count.with_noun(kind.name, "{kind.name}s") }
  })

  if not counts.is_empty() { text.add(" It has {listed(counts)}.") }
  text + " {how_to_read} Only the nearest thing on each side of a place is named."
}

fn about_the_map(drawing: Drawing, paper: Paper) -> Text {
  var text =
    "The map is on {drawing.sheets.size.with_noun("sheet", "sheets")} of {paper.words} paper."
  if drawing.sheets.size > 1 {
    rows = (drawing.sheets.size / drawing.columns).with_noun("row", "rows")
    text.add(" Lay them out in {rows} of {drawing.columns}, starting at the top left.")
  }

  text
    + " With the heading at the top, the front of the store is nearest to you."
    + " Small things and narrow gaps are enlarged, so take distances from here and not from the map."
}

// One sentence for each row of aisles that stand side by side.
fn aisle_orders(store: Store) -> List<Text> {
  var sentences = List<Text>()
  for axis in Axis.all {
    aisles = store.places.filter(
      place => place.kind is :aisle and place.region.bounds().long_axis() != axis
    )
    direction = if axis is :x { "left to right" } else { "front to back" }
    for row in rows_along(aisles.map(aisle => aisle.region), axis) {
      if row.size > 1 {
        names = row.map(at => aisles[at].name)
        sentences.push("From {direction}, you pass {names.join(", then ")}.")
      }
    }
  }

  sentences
}

fn introduction(store: Store, legend: Legend, drawing: Drawing, at: Size) -> Text {
  label = legend.labels[at]
  var text = "{store.places[at].name} has the label {label.spoken()}"
  if drawing.sheets.size > 1 {
    text.add(", on map {listed(drawing.sheets_with(label).map(number => "{number}"))}")
  }

  text + "."
}

fn door(store: Store, at: Size) -> Text {
  wall = store.wall_of(store.places[at])
  opening = store.places[at].region.bounds().along(wall.axis.other())
  from = if wall.axis is :y { "left" } else { "front" }
  inward = Side.all.first_where(side => side.axis == wall.axis and side != wall)
    else panic("every wall faces another")
  ahead = nearest(store, at, inward)
  "It's in the {wall.name} wall, {metres(opening.low)} from the {from} wall, and is {metres(opening.length())} wide."
    + " Going straight in, you reach {listed(ahead.names)} after {metres(ahead.distance)}."
}

fn fixture(store: Store, legend: Legend, at: Size) -> Text {
  place = store.places[at]
  var text = match place.department {
    some(number) =>
      "It's in {store.departments[number]}, and its texture is {legend.textures[number].words}."
    none => "It has no texture."
  }

  bounds = place.region.bounds()
  text.add(
    " It starts {metres(bounds.x.low)} from the left wall and {metres(bounds.y.low)} from the front,"
  )
  text.add(" and is {metres(bounds.x.length())} wide and {metres(bounds.y.length())} deep.")
  if place.region.parts.size > 1 {
    text.add(" Its shape isn't a plain box, and those sizes are overall.")
  }

  if place.is_squared_off {
    text.add(" It has curved or slanted sides, which the map shows as square.")
  }

  for side in Side.all { text.add(" {beside(store, at, side)}") }
  text
}

fn beside(store: Store, at: Size, side: Side) -> Text {
  direction = match side {
    :left => "On its left"
    :right => "On its right"
    :front => "In front"
    :back => "Behind"
  }

  next = nearest(store, at, side)
  names = listed(next.names)
  if next.distance == 0 {
    "{direction}, it touches {names}."
  } else if next.distance >= narrowest_walkway {
    "{direction} is a walkway of {metres(next.distance)}, and then {names}."
  } else if find_pinch(store, at, side) is some(pinch) {
    "{direction} is a gap of {metres(pinch.distance)}, too narrow to walk through, and then {listed(pinch.names)}."
  } else {
    "{direction} is a slanted walkway of at least {metres(narrowest_walkway)}, and then {names}."
  }
}

// The nearest thing on this side that's really too close to walk past. Others may only seem so,
// since squaring off can narrow a slanted walkway to a crack.
fn find_pinch(store: Store, at: Size, side: Side) -> Nearest? {
  place = store.places[at]
  before = store.places[..at].filter(other => may_pinch(place, other))
  after = store.places[at + 1..].filter(other => may_pinch(place, other))
  hemmed_in = Store { ..store, places: before + [place] + after }
  pinch = nearest(hemmed_in, before.size, side)
  if pinch.distance < narrowest_walkway { pinch } else { none }
}

// A door is named along with its wall, which squaring off brings no closer.
fn may_pinch(place: Place, other: Place) -> Bool {
  other.kind.is_door or place.is_too_close_to_pass(other)
}

// There are several names if they're equally near.
data Nearest { distance: Int, names: List<Text> }

// What you'd meet first if you went straight out from this side of a place.
fn nearest(store: Store, at: Size, side: Side) -> Nearest {
  // Nothing stands in the stretch that's said to be free, and all that's at its end is named.
  claim every other in 0..store.places.size {
    region = store.places[at].region
    every ours in region.parts {
      every theirs in store.places[other].region.parts {
        if other != at
            and looks_out_at(theirs, ours, region, side)
            and floor_between(ours, theirs, side) is some(distance) {
          result.distance <= distance
            and (result.distance < distance or result.names.has(store.places[other].name))
        }
      }
    }
  }

  // Nor does it reach through the wall.
  claim every ours in store.places[at].region.parts {
    result.distance <= floor_to_wall(ours, store.floor, side)
  }

  // Something is named, and all that's named is just that far from a face that looks out.
  claim not result.names.is_empty()
  claim every name in result.names {
    region = store.places[at].region
    name == wall_name(side) and is_wall_at(result.distance, region, store.floor, side)
      or any other in 0..store.places.size {
        other != at
          and store.places[other].name == name
          and is_region_at(result.distance, region, store.places[other].region, side)
      }
  }

  ours = store.places[at].region
  to_wall =
    distance_to(ours.bounds(), side.of(store.floor), side) else panic("a place is in the store")
  outer = outer_faces(ours, side)
  var found = Nearest { distance: to_wall, names: [wall_name(side)] }
  for other_at, other in store.places {
    if other_at == at { continue }
    distance = least_distance(ours, outer, other.region, side) else continue
    if distance < found.distance { found = Nearest { distance, names: [] } }
    if distance == found.distance { found.names.push(other.name) }
  }

  found
}

fn wall_name(side: Side) -> Text { "the {side.name} wall" }

fn least_distance(ours: Region, outer: [Rect], theirs: Region, side: Side) -> Size? {
  proved require are_all_outer(outer, ours.parts, side) and has_all_outer(outer, ours.parts, side)

  claim if result is some(least) { is_region_at(least, ours, theirs, side) }
  claim every from in ours.parts {
    every to in theirs.parts {
      if looks_out_at(to, from, ours, side) and floor_between(from, to, side) is some(distance) {
        result is some(least) and least <= distance
      }
    }
  }

  // The first line that a face shares with a box shows which part the face belongs to.
  prove every face in outer {
    every to in theirs.parts {
      if floor_between(face, to, side) is some(distance) {
        is_region_at(distance, ours, theirs, side)
      }
    }
  } by {
    if floor_between(face, to, side) is not none {
      line = if side is :left | :right {
        max(face.y.low, to.y.low)
      } else {
        max(face.x.low, to.x.low)
      }

      prove is_on_line(face, side, line) and is_on_line(to, side, line)
    }
  }

  outer.flat_map(from => theirs.parts.filter_map(to => distance_to(from, to, side))).min()
}

// Returns none unless `to` lies straight out from that side of `from`.
fn distance_to(from: Rect, to: Rect, side: Side) -> Size? {
  claim result == floor_between(from, to, side)

  level = try from.along(side.axis.other()).shared_with(to.along(side.axis.other()))
  if level.length() == 0 { return none }
  (ours, theirs) = (from.along(side.axis), to.along(side.axis))
  distance = if side.is_high { theirs.low - ours.high } else { ours.low - theirs.high }
  if distance < 0 { none } else { Size(distance) }
}

// The length of floor that you'd cross, if you can go straight from one box to the other that way.
spec fn floor_between(from: Rect, to: Rect, side: Side) -> Int? {
  is_level = max(from.y.low, to.y.low) < min(from.y.high, to.y.high)
  is_in_line = max(from.x.low, to.x.low) < min(from.x.high, to.x.high)
  match side {
    :left if is_level and to.x.high <= from.x.low => from.x.low - to.x.high
    :right if is_level and from.x.high <= to.x.low => to.x.low - from.x.high
    :front if is_in_line and to.y.high <= from.y.low => from.y.low - to.y.high
    :back if is_in_line and from.y.high <= to.y.low => to.y.low - from.y.high
    else => none
  }
}

spec fn floor_to_wall(from: Rect, floor: Rect, side: Side) -> Int {
  match side {
    :left => from.x.low - floor.x.low
    :right => floor.x.high - from.x.high
    :front => from.y.low - floor.y.low
    :back => floor.y.high - from.y.high
  }
}

spec fn is_wall_at(distance: Int, ours: Region, floor: Rect, side: Side) -> Bool {
  any part in ours.parts { floor_to_wall(part, floor, side) == distance }
}

spec fn is_region_at(distance: Int, ours: Region, theirs: Region, side: Side) -> Bool {
  any from in ours.parts {
    any to in theirs.parts {
      looks_out_at(to, from, ours, side)
        and floor_between(from, to, side) is some(length)
        and length == distance
    }
  }
}

// Whether some straight line runs through both boxes, and never meets the region again once it has
// left `from` on that side.
spec fn looks_out_at(to: Rect, from: Rect, ours: Region, side: Side) -> Bool {
  any line: Int {
    is_on_line(to, side, line) and is_last_on_line(from, ours.parts, side, line)
  }
}
