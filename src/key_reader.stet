// Reads the braille key back from its sheets, going only by where the marks are. An entry is a
// symbol at the margin, and the indented lines from there down to the next symbol.
import ./braille { Cell }
import ./sheet { Sheet, printable }

pub data Reading { label: List<Cell>, words: Text }

// The entries that are headed by a label.
pub fn read_labels(key: [Sheet]) -> List<Reading> {
  var entries = List<Reading>()
  for sheet in key {
    margin = printable(sheet.page).x.low
    for line in sheet.writing.sorted_by(line => (line.corner.y, line.corner.x)) {
      if line.is_label {
        entries.push(Reading { label: line.cells, words: "" })
      } else if line.corner.x > margin and edit entries.last() is some(entry) {
        entry.words.add(line.text)
      }
    }
  }

  entries
}

// Whether the words are this name, alone or before a comma.
pub fn Reading.starts_with(self, name: Str) -> Bool {
  "{unspaced(@words)},".starts_with("{unspaced(name)},")
}

// A line may break between words or inside one, so spaces can't be compared.
fn unspaced(text: Str) -> Text { text.replace(" ", "") }
