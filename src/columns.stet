// Deals with the columns of a store's list that the program doesn't read. A reader can't see that
// something is missing from her map, so only her notes and blank columns may be left out of it.
import ./problem { Problem }
import ./spreadsheet { Spreadsheet }
import ./words { listed }

// Trims the headings, and fails if an unknown column would be lost. Unknown columns may share a
// heading, which `read_rows` would refuse, so they're then told apart by their positions.
pub fn settle_headings(edit list: Spreadsheet, known: [Text]) {
  as_typed = copy list.headings.cells
  list.headings.trim()
  names = list.column_names()
  unknown = List.filled_by(names.size, at => at).filter(at => not known.has(names[at]))
  for at in unknown { check_nothing_is_lost(list, at, known) }

  if Set.of(names).size == names.size { return }
  uncounted = unknown.sum(at => as_typed[at].count("\n") - list.headings.cells[at].count("\n"))
  for at in unknown { list.headings.cells[at].add(" (column {at + 1})") }

  // Messages leave out any line break that was trimmed from those headings. NOTES.md asks whether
  // they should.
  for edit row in list.rows { row.line -= uncounted }
}

fn check_nothing_is_lost(list: Spreadsheet, at: Int, known: [Text]) {
  // There's no telling what the column holds beyond a broken row.
  if list.broken is some(row) { fail row.problem }

  heading = list.headings.cells[at]
  if not is_note(heading) and not list.is_blank_column(at) {
    fail lost_column(heading, at + 1, known)
  }
}

fn is_note(heading: Str) -> Bool { heading.lower_ascii().starts_with("note") }

fn lost_column(heading: Str, position: Int, known: [Text]) -> Problem {
  column = if heading.is_empty() {
    "column {position}, which has no heading,"
  } else {
    "the column \"{heading}\""
  }

  Problem {
    message: "{column} would be lost: the known columns are {listed(known)}, and your own should begin with \"note\"",
  }
}
