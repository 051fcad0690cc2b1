// Something about an input that stops a map from being made, in words for the person who wrote it.
import csv

pub data Problem { message: Text }

pub fn Problem.on_line(line: Int, message: Str) -> Problem {
  Problem { message: "line {line}: {message}" }
}

pub fn column_name(heading: Str) -> Text { heading.trim().lower_ascii() }

// Reads a CSV file whose first line names its columns, and returns each row with its line number.
pub fn read_rows<T: csv.Csv + Owned>(text: Str, optional_columns: [Str] = []) -> List<(Int, T)> {
  options = csv.RecordOptions { allow_missing: optional_columns, trim_cells: true }
  var rows = List<(Int, T)>()
  {
    var reader = csv.named_reader(text, ',')
    reader.rename_columns(heading => column_name(heading))
    while reader.next() { rows.push((reader.line, reader.decode<T>(options))) }
  } catch e {
    fail Problem { message: "{e}" }
  }

  rows
}
