// Puts a route into words, for speech software. The distances are the real ones.
import ./geometry { Rect }
import ./labels { Label }
import ./lanes { elbow_room }
import ./paths { Stretch }
import ./route { Route }
import ./spots { Spot }
import ./store { Side, Store, opposite }
import ./words { capitalized, metres }

const how_to_read =
  "Turns and hands are your own, but the walls are named as you face the back of the store."

// A step names the fixtures that are this near your middle, or nearer.
const within_reach = 1000

pub fn summary(route: Route, store: Store) -> Text {
  places: List<Size> = [route.entrance.place] + route.legs.map(leg => leg.to.place)
  names = places.map(at => store.places[at].name)
  "The route is {metres(route.length())}: {names.join(", then ")}."
}

pub fn write(route: Route, store: Store, labels: [Label]) -> Text {
  var facing = opposite(route.entrance.facing), steps = 0
  var text = "Route.\n{store.name}.\n{how_to_read}\n{summary(route, store)}\n\n"
  text.add(
    "Start at {named(route.entrance, store, labels)}, {metres(elbow_room)} inside its middle."
  )
  text.add(" With your back to it, you face the {facing.name} wall.\n")

  for leg in route.legs {
    text.add("\n")
    for stretch in leg.stretches {
      steps += 1
      text.add("{steps}. {step(stretch, facing, store)}\n")
      facing = stretch.heading
    }

    heading: Text = match leg.purpose {
      :stop(number) => "Stop {number}"
      :pay => "Pay here"
      :leave => "Leave here"
    }

    turn = turn_between(facing, leg.to.facing)
    to_face: Text = if turn is :ahead { "You already face it" } else { "{turn.words} to face it" }
    text.add("{heading}: {named(leg.to, store, labels)}, is {turn.direction}. {to_face}.\n")
    facing = leg.to.facing
  }

  text
}

// Whether the text begins as `write`'s does, for any store.
pub fn is_directions(text: Str) -> Bool {
  text.lines() is ["Route.", _, note, ..] and note == how_to_read
}

fn named(spot: Spot, store: Store, labels: [Label]) -> Text {
  "{store.places[spot.place].name}, label {labels[spot.place].spoken()}"
}

table Turn | words: Str     | direction: Str {
  ahead    | "Make no turn" | "straight ahead"
  left     | "Turn left"    | "on your left"
  right    | "Turn right"   | "on your right"
  around   | "Turn around"  | "behind you"
}

table left_of(facing: Side) -> Side {
  :back  => :left
  :left  => :front
  :front => :right
  :right => :back
}

fn turn_between(from: Side, to: Side) -> Turn {
  // Making the turn leaves you facing the way that you have to go.
  claim turned(one_pace(from), result) == one_pace(to)

  if to == from { return :ahead }
  if to == opposite(from) { return :around }
  if to == left_of(from) { :left } else { :right }
}

// Seen from above, with x to the right and y to the back.
spec fn one_pace(facing: Side) -> (Int, Int) {
  match facing {
    :left => (-1, 0)
    :right => (1, 0)
    :front => (0, -1)
    :back => (0, 1)
  }
}

spec fn turned(pace: (Int, Int), turn: Turn) -> (Int, Int) {
  (x, y) = pace
  match turn {
    :ahead => (x, y)
    :left => (-y, x)
    :right => (y, -x)
    :around => (-x, -y)
  }
}

fn step(stretch: Stretch, facing: Side, store: Store) -> Text {
  heading = stretch.heading
  var text = "{turn_between(facing, heading).words}, so that you face the {heading.name} wall."
  text.add(" Walk {metres(stretch.length)}.")
  for hand in [left_of(heading), opposite(left_of(heading))] {
    names = passed(stretch, hand, store)
    if not names.is_empty() {
      text.add(
        " {capitalized(turn_between(heading, hand).direction)}, you pass {names.join(", then ")}."
      )
    }
  }

  text
}

// The fixtures within reach toward that side of the store, in the order that you draw level.
fn passed(stretch: Stretch, hand: Side, store: Store) -> List<Text> {
  var found = List<((Int, Int), Int)>()
  for at, place in store.places {
    if place.kind.is_door { continue }
    first =
      place.region.parts.filter_map(part => find_beside(stretch, hand, part)).min() else continue
    found.push((first, at))
  }

  found.sorted().map(((_, at)) => store.places[at].name)
}

// How far you walk before the part is beside you, and how far away it is then.
fn find_beside(stretch: Stretch, hand: Side, part: Rect) -> (Int, Int)? {
  (heading, path) = (stretch.heading, Rect.between(stretch.from, stretch.to()))
  is_alongside = path.along(heading.axis).overlaps(part.along(heading.axis))
  away = distance_toward(hand, stretch, part)
  if not is_alongside or away < 0 or away > within_reach { return none }
  (max(distance_toward(heading, stretch, part), 0), away)
}

// From the start of the stretch to the part's near edge. It's negative if you're past that edge.
fn distance_toward(side: Side, stretch: Stretch, part: Rect) -> Int {
  (from, span) = (stretch.from.along(side.axis), part.along(side.axis))
  if side.is_high { span.low - from } else { from - span.high }
}
