// What the key says. Its own words use only letters, digits and commas, so that they ask little of
// the reader's braille table.
import unicode
import ./labels { Label }
import ./legend { Legend }
import ./map { Drawing }
import ./signposts { Signpost }
import ./store { Place, Store }
import ./textures { Texture }
import ./words { capitalized, listed }

const which_way_up = "The front of the store is at the bottom of the map"

pub type Symbol = label(Label) | texture(Texture) | wall | arrow | trail | stop

pub data Entry { symbol: Symbol, meaning: Text }

pub data Section { heading: Text, entries: List<Entry> }

pub data Key { notes: List<Text>, sections: List<Section> }

pub fn Key.new(store: Store, legend: Legend, drawing: Drawing) -> Key {
  var notes: List<Text> = [store.name, which_way_up]
  if drawing.sheets.size > 1 {
    rows = (drawing.sheets.size / drawing.columns).with_noun("row", "rows")
    notes.push("Lay out the map sheets in {rows} of {drawing.columns}, starting at the top left")
  }

  var lines: List<Entry> = [
    Entry { symbol: :wall, meaning: "Outside wall, with a break at each door" },
  ]
  if store.places.any(place => place.kind is :entrance | :exit) {
    lines.push(Entry { symbol: :arrow, meaning: "Points the way through an entrance or an exit" })
  }

  if drawing.sheets.any(sheet => sheet.strokes.any(stroke => stroke.ink.is_of_trail())) {
    lines.push(Entry { symbol: :trail, meaning: "The trail of your route" })
    lines.push(Entry { symbol: :stop, meaning: "Marks a stop or your checkout" })
  }

  sections: List<Section> = [
    Section { heading: "Lines", entries: lines },
    Section { heading: "Textures", entries: texture_entries(store, legend) },
    Section { heading: "Labels", entries: label_entries(store, legend, drawing) },
    Section { heading: "Stops", entries: drawing.signs.map(sign => stop_entry(store, sign)) },
  ]
  Key { notes, sections: sections.filter(section => not section.entries.is_empty()) }
}

fn texture_entries(store: Store, legend: Legend) -> List<Entry> {
  var entries = List<Entry>()
  for texture in Texture.all {
    var names = List<Text>()
    for at, name in store.departments {
      if legend.textures[at] == texture { names.push(name) }
    }

    if not names.is_empty() {
      entries.push(Entry { symbol: :texture(texture), meaning: names.join(", ") })
    }
  }

  entries
}

// A reader comes here with a label that she has found, so they're in the labels' order.
fn label_entries(store: Store, legend: Legend, drawing: Drawing) -> List<Entry> {
  order = List.filled_by(store.places.size, at => at).sorted_by(at => sort_key(legend.labels[at]))
  order.map(at => {
    label = legend.labels[at]
    var meaning = name_and_department(store, store.places[at])
    if drawing.sheets.size > 1 {
      meaning.add(", map {listed(drawing.sheets_with(label).map(number => "{number}"))}")
    }

    Entry { symbol: :label(label), meaning }
  })
}

fn stop_entry(store: Store, sign: Signpost) -> Entry {
  stops = sign.stops.map(stop => "stop {stop.number}, {store.places[stop.place].name}")
  Entry { symbol: :label(sign.label), meaning: capitalized(stops.join(", and ")) }
}

// A label is some letters and then some digits. This puts 2 before 10.
fn sort_key(label: Label) -> (Text, Int, Text) {
  (letters, digits) = unicode.split_prefix_where(label.text, c => not c.is_digit())
  (letters, digits.size, digits)
}

fn name_and_department(store: Store, place: Place) -> Text {
  department = store.departments[place.department else return place.name]
  if unicode.equals_no_case(department, place.name) {
    place.name
  } else {
    "{place.name}, {department}"
  }
}

// The key for speech software, or for a sighted helper.
pub fn Key.plain_text(self) -> Text {
  var text = "Key.\n"
  for note in @notes { text.add("{note}.\n") }
  for section in @sections {
    text.add("\n{section.heading}.\n")
    for entry in section.entries { text.add("{entry.symbol.spoken()}: {entry.meaning}.\n") }
  }

  text
}

// Whether the text begins as `plain_text` does, for any store.
pub fn is_plain_text(text: Str) -> Bool {
  text.lines() is ["Key.", _, note, ..] and note == "{which_way_up}."
}

fn Symbol.spoken(self) -> Text {
  match self {
    :label(label) => label.spoken()
    :texture(texture) => capitalized(texture.words)
    :wall => "A thick line"
    :arrow => "An arrowhead"
    :trail => "A thin line with beads"
    :stop => "A large disc"
  }
}
