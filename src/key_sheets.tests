import ./key { Entry }
import ./labels { Label }
import ./samples { english }
import ./spacing { find_crowding }
import ./textures { Texture }

fn label_entry(number: Int, meaning: Str) -> Entry {
  label = Label { text: "a{number}", cells: english().spell("a{number}") }
  Entry { symbol: :label(label), meaning }
}

test "an entry's label stands clear of its meaning, which wraps beside it" {
  entries: List<Entry> = [label_entry(1, "Tea, coffee and all kinds of biscuits")]
  key = Key { notes: ["Shop"], sections: [Section { heading: "Labels", entries }] }
  [sheet] = draw(key, "Shop", english(), :a4, 30) else panic("it fits on one sheet")
  expect sheet.writing.map(line => (line.text, line.corner.x, line.corner.y)) == [
    ("Key, Shop", 100, 100),
    ("Shop", 100, 300),
    ("Labels", 100, 500),
    ("a1", 100, 600),
    ("Tea, coffee and all kinds", 400, 600),
    ("of biscuits", 400, 700),
  ]
}

test "a long key runs over several sheets, and loses nothing" {
  (paper, gap) = (each(Paper.all), each(20, 30, 60))
  var entries = Texture.all.map(texture => Entry { symbol: :texture(texture), meaning: "Tea" })
  entries.extend([
    Entry { symbol: :arrow, meaning: "In" },
    Entry { symbol: :wall, meaning: "Wall" },
  ])
  labels =
    List.filled_by(40, at => label_entry(900 + at, "jam ".repeat(if at == 0 { 500 } else { at })))
  sections: List<Section> = [
    Section { heading: "Textures", entries },
    Section { heading: "Labels", entries: labels },
  ]

  sheets = draw(Key { notes: [], sections }, "Shop", english(), paper, gap)
  for sheet in sheets {
    expect find_crowding(sheet, gap, (a, b) => a == b) is none
    expect sheet.writing.all(line => printable(sheet.page).holds(line.bounds()))
    expect sheet.strokes.all(stroke => printable(sheet.page).holds(stroke.bounds()))
  }

  lines = sheets.flat_map(sheet => sheet.writing)
  expect lines.count(line => line.is_label) == 40
  expect lines.sum(line => line.text.count("jam")) == 500 + 39 * 40 / 2
}
