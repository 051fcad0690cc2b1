// Something about an input that stops a map from being made, in words for the person who wrote it.
import csv
import unicode

pub data Problem { message: Text }

pub fn Problem.on_line(line: Int, message: Str) -> Problem {
  Problem { message: "line {line}: {message}" }
}

pub fn column_name(heading: Str) -> Text { heading.trim().lower_ascii() }

// Reads a CSV file whose first line names its columns, and returns each row that isn't blank with
// its line number. Ordinary spaces and tabs are always trimmed from the cells.
pub fn read_rows<T: csv.Csv + Owned>(
  text: Str,
  optional_columns: [Str] = [],
  trims_any_space: Bool = false,
) -> List<(Int, T)> {
  options = csv.RecordOptions { allow_missing: optional_columns, trim_cells: true }
  (readable, unreadable) = without_blanks(text, trims_any_space)
  var rows = List<(Int, T)>()
  {
    var reader = csv.named_reader(readable, ',')
    reader.rename_columns(heading => column_name(heading))
    while reader.next() { rows.push((reader.line, reader.decode<T>(options))) }
    if unreadable is some(reason) { fail reason }
  } catch e {
    fail Problem { message: "{e}" }
  }

  rows
}

// Writes out the headings and the rows that aren't blank, each on the line where it was. If a row
// can't be split into cells, this stops there, and also returns the reason.
fn without_blanks(text: Str, trims_any_space: Bool) -> (Text, csv.ParseError?) {
  var reader = csv.reader(text, ','), writer = csv.Writer.for_programs(',')
  var kept = "", line = 1
  while (reader.next() catch e { return (kept, e) }) {
    trimmed = reader.row.map(cell => "{unicode.trim(cell)}")
    is_below_headings = not kept.is_empty()
    if is_below_headings and trimmed.all(cell => cell.is_empty()) { continue }

    writer.write_row(if trims_any_space { trimmed } else { reader.row })
    added = "\n".repeat(reader.line - line) + writer.take_text()
    kept.add(added)
    line += added.count("\n")
  }

  (kept, none)
}
