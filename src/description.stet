// Describes the store in plain sentences, for speech software. The distances are the real ones,
// from before any edge was lined up or any gap was widened.
import ./geometry { Axis }
import ./legend { Legend }
import ./map { Drawing }
import ./neighbours { find_pinch, nearest }
import ./rows { rows_along }
import ./sheet { Paper }
import ./store { Kind, Place, Side, Store, narrowest_walkway, opposite }
import ./words { capitalized, listed, metres }

const how_to_read = "Left and right are always as you face the back of the store."

pub fn describe(store: Store, legend: Legend, drawing: Drawing, paper: Paper) -> Text {
  var paragraphs: List<Text> = ["{store.name}.", overview(store), about_the_map(drawing, paper)]
  paragraphs.append(aisle_orders(store))

  // A visit begins at a door.
  kinds: List<Kind> = [:entrance, :exit, :door, :aisle, :counter, :obstacle]
  for kind in kinds {
    if not store.places.any(place => place.kind == kind) { continue }
    paragraphs.push("{capitalized(kind.name)}s.")
    for at, place in store.places {
      if place.kind != kind { continue }
      details = if kind.is_door { door(store, at) } else { fixture(store, legend, at) }
      paragraphs.push("{introduction(store, legend, drawing, at)} {details}")
    }
  }

  paragraphs.join("\n\n") + "\n"
}

// Whether the text begins as `describe`'s does, for any store.
pub fn is_description(text: Str) -> Bool {
  text.lines() is [_, "", opening, ..] and opening.contains(how_to_read)
}

fn overview(store: Store) -> Text {
  var text = "The store is {metres(store.floor.x.length())} wide, and "
  text.add("{metres(store.floor.y.length())} from front to back.")
  counts = Kind.all.filter_map(kind => {
    count = store.places.count(place => place.kind == kind)
    if count == 0 { none } else { count.with_noun(kind.name, "{kind.name}s") }
  })

  if not counts.is_empty() { text.add(" It has {listed(counts)}.") }
  text + " {how_to_read} Only the nearest thing on each side of a place is named."
}

fn about_the_map(drawing: Drawing, paper: Paper) -> Text {
  var text =
    "The map is on {drawing.sheets.size.with_noun("sheet", "sheets")} of {paper.words} paper."
  if drawing.sheets.size > 1 {
    rows = (drawing.sheets.size / drawing.columns).with_noun("row", "rows")
    text.add(" Lay them out in {rows} of {drawing.columns}, starting at the top left.")
  }

  text
    + " With the heading at the top, the front of the store is nearest to you."
    + " Small things and narrow gaps are enlarged, so take distances from here and not from the map."
}

// One sentence for each row of aisles that stand side by side.
fn aisle_orders(store: Store) -> List<Text> {
  var sentences = List<Text>()
  for axis in Axis.all {
    aisles = store.places.filter(
      place => place.kind is :aisle and place.region.bounds().long_axis() != axis
    )
    direction = if axis is :x { "left to right" } else { "front to back" }
    for row in rows_along(aisles.map(aisle => aisle.region), axis) {
      if row.size > 1 {
        names = row.map(at => aisles[at].name)
        sentences.push("From {direction}, you pass {names.join(", then ")}.")
      }
    }
  }

  sentences
}

fn introduction(store: Store, legend: Legend, drawing: Drawing, at: Size) -> Text {
  label = legend.labels[at]
  var text = "{store.places[at].name} has the label {label.spoken()}"
  if drawing.sheets.size > 1 {
    text.add(", on map {listed(drawing.sheets_with(label).map(number => "{number}"))}")
  }

  text + "."
}

fn door(store: Store, at: Size) -> Text {
  wall = store.wall_of(store.places[at])
  opening = store.places[at].region.bounds().along(wall.axis.other())
  from = if wall.axis is :y { "left" } else { "front" }
  ahead = nearest(store, at, opposite(wall))
  "It's in the {wall.name} wall, {metres(opening.low)} from the {from} wall, and is {metres(opening.length())} wide."
    + " Going straight in, you reach {listed(ahead.names)} after {metres(ahead.distance)}."
}

fn fixture(store: Store, legend: Legend, at: Size) -> Text {
  place = store.places[at]
  var text = match place.department {
    some(number) =>
      "It's in {store.departments[number]}, and its texture is {legend.textures[number].words}."
    none => "It has no texture."
  }

  bounds = place.region.bounds()
  text.add(
    " It starts {metres(bounds.x.low)} from the left wall and {metres(bounds.y.low)} from the front,"
  )
  text.add(" and is {metres(bounds.x.length())} wide and {metres(bounds.y.length())} deep.")
  if place.region.parts.size > 1 {
    text.add(" Its shape isn't a plain box, and those sizes are overall.")
  }

  if place.is_squared_off {
    text.add(" It has curved or slanted sides, which the map shows as square.")
  }

  for side in Side.all { text.add(" {beside(store, at, side)}") }
  text
}

fn beside(store: Store, at: Size, side: Side) -> Text {
  direction = match side {
    :left => "On its left"
    :right => "On its right"
    :front => "In front"
    :back => "Behind"
  }

  next = nearest(store, at, side)
  names = listed(next.names)
  if next.distance == 0 {
    "{direction}, it touches {names}."
  } else if next.distance >= narrowest_walkway {
    "{direction} is a walkway of {metres(next.distance)}, and then {names}."
  } else if find_pinch(store, at, side) is some(pinch) {
    "{direction} is a gap of {metres(pinch.distance)}, too narrow to walk through, and then {listed(pinch.names)}."
  } else {
    "{direction} is a slanted walkway of at least {metres(narrowest_walkway)}, and then {names}."
  }
}
