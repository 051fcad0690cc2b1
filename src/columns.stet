// Deals with the columns of a store's list that the program doesn't read. A reader can't see that
// something is missing from her map, so only her notes and blank columns may be left out of it.
import csv
import unicode
import ./problem { Problem, column_name }
import ./words { listed }

// Fails if an unknown column would be lost, and otherwise returns a list that `read_rows` can read
// without them.
pub fn set_aside_unknown(text: Str, known: [Text]) -> Text {
  var reader = csv.reader(text, ',')
  if not reader.next() { return text }
  (headings, heading_row) = (reader.row.map(cell => "{unicode.trim(cell)}"), reader.row_number)
  names = headings.map(heading => column_name(heading))
  unknown = List.filled_by(names.size, at => at).filter(at => not known.has(names[at]))
  if unknown.is_empty() { return text }

  rows = reader.read_all()
  if unknown.first_where(at => not is_note(headings[at]) and is_filled(rows, at)) is some(at) {
    fail lost_column(headings[at], at + 1, known)
  }

  // The CSV reader refuses a repeated heading, even over a column that it would ignore.
  if Set.of(names).size == names.size { return text }
  numbered = unknown.map(at => csv.Change.set(heading_row, at, "{headings[at]} (column {at + 1})"))
  csv.with_changes(text, csv.Writer.for_programs(','), numbered)
}

fn is_note(heading: Str) -> Bool { heading.lower_ascii().starts_with("note") }

fn is_filled(rows: [List<Text>], at: Int) -> Bool {
  rows.any(row => row.get(at) is some(cell) and not unicode.trim(cell).is_empty())
}

fn lost_column(heading: Str, position: Int, known: [Text]) -> Problem {
  column = if heading.is_empty() {
    "column {position}, which has no heading,"
  } else {
    "the column \"{heading}\""
  }

  Problem {
    message: "{column} would be lost: the known columns are {listed(known)}, and your own should begin with \"note\"",
  }
}
