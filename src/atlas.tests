// Holds the two texts up against the drawn sheets, since a reader may learn the map from either.
import ./feel
import ./geometry { Point, Segment }
import ./key_reader
import ./mosaic { Mosaic }
import ./samples {
  cramped, english, huddled, jumbled, lined_up, route_for, shop, some_route, strewn,
}
import ./store { Place }
import ./textures { Texture }
import ./words { listed }

// The largest gap spreads a store over the most sheets.
fn spread_out(store: Store) -> Atlas { Atlas.new(store, english(), :a4, 60) }

// Such as "map 1 and 3", or none if the map is on one sheet.
fn where_drawn(made: Atlas, at: Size) -> Text? {
  var numbers = List<Text>()
  for index, sheet in made.drawing.sheets {
    if sheet.writing.any(line => line.text == made.legend.labels[at].text) {
      numbers.push("{index + 1}")
    }
  }

  if made.drawing.sheets.size == 1 { none } else { "map {listed(numbers)}" }
}

test "each label has one line in key.txt, with its place and its sheets" (seed: u32) {
  store = strewn(seed, 40)
  made = spread_out(store)
  for at, place in store.places {
    opening = "{made.legend.labels[at].spoken()}: "
    var expected = opening + place.name
    if place.department is some(number) { expected.add(", {store.departments[number]}") }
    if where_drawn(made, at) is some(sheets) { expected.add(", {sheets}") }
    expect made.key_text.lines().filter(line => line.starts_with(opening)) == ["{expected}."]
  }
}

// The texture inside a fixture's outline, on the first sheet that shows it.
fn texture_drawn(made: Atlas, at: Size) -> Texture? {
  mosaic = Mosaic.new(made.drawing, made.legend.labels.size)
  number = try mosaic.tiles.find_where(tile => tile.shows(mosaic.outlines[at]))
  feel.texture_of(made.drawing.sheets[number].strokes.filter(stroke => {
    stroke.ink is :texture_dot | :texture_line
      and mosaic.tiles[number].has_inside(mosaic.outlines[at], stroke.bounds())
  }))
}

test "the texts give each place the label, sheets and texture that it's drawn with" (seed: u32) {
  store = strewn(seed, 40)
  made = spread_out(store)
  for at, place in store.places {
    var expected = "{place.name} has the label {made.legend.labels[at].spoken()}"
    if where_drawn(made, at) is some(sheets) { expected.add(", on {sheets}") }
    expected.add(".")
    if place.department is some(number) {
      (name, texture) =
        (store.departments[number], texture_drawn(made, at) else panic("it has one"))
      expected.add(" It's in {name}, and its texture is {texture.words}.")
      expect made.key_text.lines().any(line => {
        line.lower_ascii().starts_with("{texture.words}: ") and line.contains(name)
      })
    }

    expect made.description.lines().count(line => line.starts_with(expected)) == 1
  }
}

fn distance_between(point: Point, side: Segment) -> F64 {
  (x, y) = (F64(point.x - side.from.x), F64(point.y - side.from.y))
  (across, along) = (F64(side.to.x - side.from.x), F64(side.to.y - side.from.y))
  share = ((x * across + y * along) / (across * across + along * along)).clamp(0.0, 1.0)
  ((x - share * across).powi(2) + (y - share * along).powi(2)).sqrt()
}

// By their corners as they were listed. The allowance is for rounding.
fn can_walk_between(a: Place, b: Place) -> Bool {
  a.sides.all(ours => b.sides.all(theirs => {
    min(distance_between(ours.from, theirs), distance_between(theirs.from, ours)) > 599.999_999
  }))
}

// The sentences that have these words, and then the name.
fn sentences_about(name: Str, words: Str, paragraph: Str) -> Int {
  paragraph.split_text(". ").list().count(sentence => {
    sentence.cut_text(words).1 is some(rest)
      and "{rest.trim_suffix(".").replace(",", "")} ".contains(" {name} ")
  })
}

test "the way past a slanted fixture is judged by how wide it really is" (seed: u32) {
  store = if each(true, false) { huddled(seed) } else { jumbled(seed, 60) }
  made = Atlas.new(store, english(), :a3, 20)
  outlines = Mosaic.new(made.drawing, store.places.size).outlines
  for i, a in store.places {
    paragraph = made.description.lines().first_where(line => line.starts_with("{a.name} has"))
      else panic("each place is described")
    for j, b in store.places {
      if i == j or a.kind.is_door or b.kind.is_door { continue }
      if not can_walk_between(a, b) {
        expect sentences_about(b.name, "slanted walkway", paragraph) == 0
      } else if a.is_squared_off or b.is_squared_off {
        expect sentences_about(b.name, "too narrow", paragraph) == 0
        for line in outlines[i] {
          expect not outlines[j].any(other => other.overlaps(line.grown(2 * 20 + 16)))
        }
      }
    }
  }
}

test "a walkway is drawn twice the gap wide, whatever is beside it and whichever is listed first" (
  seed: u32,
  gap: MinimumGap,
) {
  store = lined_up(seed)
  expect store.places.size == 5
  outlines = Mosaic.new(Atlas.new(store, english(), :a3, gap).drawing, 5).outlines
  for i, a in store.places {
    for j, b in store.places[..i] {
      if not can_walk_between(a, b) { continue }
      for line in outlines[i] {
        // The lines themselves take up a millimetre.
        expect not outlines[j].any(other => other.overlaps(line.grown(2 * gap + 10)))
      }
    }
  }
}

test "a name with a character that the table lacks is quoted, wherever they both are" {
  name = each("#", "N#1 teas", "Teas #1", "{"long ".repeat(9)}#", "{"o".repeat(50)}#")
  store =
    shop(each("aisle,{name},Tea,3,2,1,5,", "aisle,Tea,{name},3,2,1,5,", "door,{name},,1,0,1,0,"))
  _ = spread_out(store) catch e {
    expect e.message.starts_with("the braille table has no row for \"#\", which is in \"{name}")
    return
  }

  panic("the list should have been refused")
}

// The number and the place of each stop in route.txt, by where its steps take a finger on the map.
fn stops_in_directions(made: Atlas, mosaic: Mosaic) -> Map<Point, List<(Text, Text)>> {
  text = made.directions else panic("there's a route")
  var stops = Map<Point, List<(Text, Text)>>(), steps = 0
  for line in text.lines() {
    if line.contains(". Walk ") { steps += 1 }
    stop = line.strip_prefix("Stop ") else continue
    (number, some(rest)) = stop.cut_text(": ") else panic("a stop has a place")
    name = rest.cut_text(", label ").0
    stops.get_or_insert(mosaic.trail_corners[steps], []).push((number, name))
  }

  stops
}

fn expect_numbered_as_in_directions(made: Atlas) {
  mosaic = Mosaic.new(made.drawing, made.legend.labels.size)
  discs = stops_in_directions(made, mosaic).entry_list()
  in_text = (made.key_text.cut_text("\n\nStops.\n").1 else "").lines()
  in_braille = key_reader.read_entries(made.key_sheets, 20)
  expect in_text.size == discs.size and mosaic.labels.size == made.legend.labels.size + discs.size

  for at, disc in discs {
    words = disc.value.map(((number, name)) => "{number}, {name}").join(", and stop ")
    (spoken, some(meaning)) = in_text[at].cut_text(": ") else panic("an entry has a label")
    label = spoken.replace(" ", "").lower_ascii()
    expect meaning == "Stop {words}." and label.trim_prefix("s").trim_prefix("t") == disc.value[0].0

    (cells, entry) = (english().spell(label), in_braille.last_items(discs.size)[at])
    expect entry.symbol == :label(cells) and entry.says("Stop {words}")
    some([box]) = mosaic.labels.get(cells) else panic("the label is on the map once")
    (x, y) = (box.x.middle(), box.y.middle())
    expect mosaic.stops.min_by(other => (other.x - x).pow(2) + (other.y - y).pow(2)) == disc.key
  }
}

test "the discs and both keys number the stops as route.txt does" (
  seed: u32,
  paper: Paper,
  gap: MinimumGap,
) {
  set_time_limit(120s)
  store = if each(true, false) { cramped(seed) } else { strewn(seed, 40) }
  route = some_route(store, seed, 14) else return
  expect_numbered_as_in_directions(Atlas.new(store, english(), paper, gap, route))
}

test "stops that are only brought together by lining up share a label" {
  // You stand at 4.05 and 4.08 metres, which are between the fronts of the two pillars.
  store = shop("""
    entrance,In,,0.3,0,2,0,
    aisle,Cans,,0,3,1,2.1,
    aisle,Jars,,1.6,3,1,2.16,
    obstacle,Pillar,,10,4,1,3,
    obstacle,Pillar,,14,4.1,1,3,
    """)
  route = route_for(store, "Cans\nJars")
  expect route.legs[0].to.point != route.legs[1].to.point
  made = Atlas.new(store, english(), :a4, 30, route)
  expect made.drawing.signs.map(sign => sign.stops.size) == [2]
  expect_numbered_as_in_directions(made)
}

test "a stop is numbered even if you never take a step" {
  store = shop("entrance,In,,{each("19.4,10,0.6,0", "0,0,0,0.6")},")
  made = Atlas.new(store, english(), :a4, 30, route_for(store, "In"))
  expect made.key_text.ends_with("\nStops.\nS 1: Stop 1, In.\n")
  expect_numbered_as_in_directions(made)
}
