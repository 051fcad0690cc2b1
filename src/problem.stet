// Something about an input that stops a map from being made, in words for the person who wrote it.
import csv
import unicode

pub data Problem { message: Text }

pub fn Problem.on_line(line: Int, message: Str) -> Problem {
  Problem { message: "line {line}: {message}" }
}

pub fn column_name(heading: Str) -> Text { heading.trim().lower_ascii() }

// Reads a CSV file whose first line names its columns, and returns each row that isn't blank with
// its line number. Ordinary spaces and tabs are always trimmed from the cells.
pub fn read_rows<T: csv.Csv + Owned>(
  text: Str,
  optional_columns: [Str] = [],
  trims_any_space: Bool = false,
) -> List<(Int, T)> {
  options = csv.RecordOptions { allow_missing: optional_columns, trim_cells: true }
  tidied = without_blanks(text, trims_any_space)
  var rows = List<(Int, T)>()
  {
    var reader = csv.named_reader(tidied, ',')
    reader.rename_columns(heading => column_name(heading))
    while reader.next() { rows.push((reader.line, reader.decode<T>(options))) }
  } catch e {
    fail Problem { message: "{e}" }
  }

  rows
}

// Rewrites each row on the lines where it stands, so that messages give the file's own numbers. A
// blank row becomes an empty line, which the CSV reader skips.
fn without_blanks(text: Str, trims_any_space: Bool) -> Text {
  var reader = csv.reader(text, ','), writer = csv.Writer.for_programs(',', line_ending: :lf)
  var lines = text.split('\n').map(line => "{line}"), is_headings = true

  // A row that can't be split into cells is left as it is, for `read_rows` to refuse in its turn.
  while (reader.next() catch _ { false }) {
    trimmed = reader.row.map(cell => "{unicode.trim(cell)}")
    if is_headings or trimmed.any(cell => not cell.is_empty()) {
      writer.write_row(if trims_any_space { trimmed } else { reader.row })
    }

    written = writer.take_text().split('\n').map(line => "{line}")
    line_breaks = reader.row.sum(cell => cell.count("\n"))
    for at in 0..=line_breaks { lines[reader.line - 1 + at] = written.get(at) else "" }
    is_headings = false
  }

  lines.join("\n")
}
