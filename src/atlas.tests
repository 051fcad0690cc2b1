// Holds the two texts up against the drawn sheets, since a reader may learn the map from either.
import ./feel
import ./mosaic { Mosaic }
import ./samples { english, strewn }
import ./textures { Texture }
import ./words { listed }

// The largest gap spreads a store over the most sheets.
fn spread_out(store: Store) -> Atlas { Atlas.new(store, english(), :a4, 60) }

// Such as "map 1 and 3", or none if the map is on one sheet.
fn where_drawn(made: Atlas, at: Size) -> Text? {
  var numbers = List<Text>()
  for index, sheet in made.drawing.sheets {
    if sheet.writing.any(line => line.text == made.legend.labels[at].text) {
      numbers.push("{index + 1}")
    }
  }

  if made.drawing.sheets.size == 1 { none } else { "map {listed(numbers)}" }
}

test "each label has one line in key.txt, with its place and its sheets" (seed: u32) {
  store = strewn(seed, 40)
  made = spread_out(store)
  for at, place in store.places {
    opening = "{made.legend.labels[at].spoken()}: "
    var expected = opening + place.name
    if place.department is some(number) { expected.add(", {store.departments[number]}") }
    if where_drawn(made, at) is some(sheets) { expected.add(", {sheets}") }
    expect made.key_text.lines().filter(line => line.starts_with(opening)) == ["{expected}."]
  }
}

// The texture inside a fixture's outline, on the first sheet that shows it.
fn texture_drawn(made: Atlas, at: Size) -> Texture? {
  mosaic = Mosaic.new(made.drawing, made.legend.labels.size)
  number = try mosaic.tiles.find_where(tile => tile.shows(mosaic.outlines[at]))
  feel.texture_of(made.drawing.sheets[number].strokes.filter(stroke => {
    stroke.ink is :texture_dot | :texture_line
      and mosaic.tiles[number].has_inside(mosaic.outlines[at], stroke.bounds())
  }))
}

test "the texts give each place the label, sheets and texture that it's drawn with" (seed: u32) {
  store = strewn(seed, 40)
  made = spread_out(store)
  for at, place in store.places {
    var expected = "{place.name} has the label {made.legend.labels[at].spoken()}"
    if where_drawn(made, at) is some(sheets) { expected.add(", on {sheets}") }
    expected.add(".")
    if place.department is some(number) {
      (name, texture) =
        (store.departments[number], texture_drawn(made, at) else panic("it has one"))
      expected.add(" It's in {name}, and its texture is {texture.words}.")
      expect made.key_text.lines().any(line => {
        line.lower_ascii().starts_with("{texture.words}: ") and line.contains(name)
      })
    }

    expect made.description.lines().count(line => line.starts_with(expected)) == 1
  }
}
