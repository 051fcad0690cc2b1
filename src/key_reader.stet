// Reads the braille key back from its sheets, going only by where the marks are. An entry is a
// symbol at the margin, and the indented lines from there down to the next symbol.
import ./braille { Cell }
import ./feel
import ./geometry { Rect }
import ./sheet { Sheet, Stroke, printable }
import ./textures { Texture }

// A sample of a wall, an arrow or the trail has no texture.
pub type Symbol = label(List<Cell>) | sample(Texture?)

pub data Reading { symbol: Symbol, words: Text }

pub fn read_entries(key: [Sheet], gap: Int) -> List<Reading> {
  var entries = List<Reading>()
  for sheet in key {
    margin = printable(sheet.page).x.low
    samples = samples_on(sheet, gap)
    var next = 0
    for line in sheet.writing.sorted_by(line => (line.corner.y, line.corner.x)) {
      while samples.get(next) is some(sample) and sample.bounds.y.low < line.bounds().y.high {
        entries.push(Reading { symbol: :sample(feel.texture_of(sample.strokes)), words: "" })
        next += 1
      }

      if line.is_label {
        entries.push(Reading { symbol: :label(line.cells), words: "" })
      } else if line.corner.x > margin and edit entries.last() is some(entry) {
        entry.words.add(line.text)
      }
    }
  }

  entries
}

data Sample { bounds: Rect, strokes: List<Stroke> }

// From the top down. It takes twice the gap to tell where one sample ends and the next begins.
fn samples_on(sheet: Sheet, gap: Int) -> List<Sample> {
  var samples = List<Sample>()
  for stroke in sheet.strokes.sorted_by(stroke => stroke.bounds().y.low) {
    bounds = stroke.bounds()
    if edit samples.last() is some(last) and bounds.y.low - last.bounds.y.high < 2 * gap {
      last.bounds = Rect.around([last.bounds, bounds])
      last.strokes.push(stroke)
    } else {
      samples.push(Sample { bounds, strokes: [stroke] })
    }
  }

  samples
}

pub fn Reading.says(self, text: Str) -> Bool { unspaced(@words) == unspaced(text) }

// Whether the words are this name, alone or before a comma.
pub fn Reading.starts_with(self, name: Str) -> Bool {
  "{unspaced(@words)},".starts_with("{unspaced(name)},")
}

// Whether the words are a list that has this name in it.
pub fn Reading.lists(self, name: Str) -> Bool {
  ",{unspaced(@words)},".contains(",{unspaced(name)},")
}

// A line may break between words or inside one, so spaces can't be compared.
fn unspaced(text: Str) -> Text { text.replace(" ", "") }
