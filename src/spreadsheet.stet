// Splits a CSV file into its headings and its rows. The store's list and the braille table are both
// read this way.
import csv
import unicode
import ./problem { Problem }

// `line` is the line of the file on which it starts.
pub data Row { line: Size, cells: List<Text> }

// A row that can't be split into cells. It's too long if its mistake is beyond the last column.
pub data BrokenRow { line: Size, problem: Problem, is_too_long: Bool }

pub data Spreadsheet {
  headings: Row = Row { line: 1, cells: [] },
  rows: List<Row> = [],       // those that aren't blank
  broken: BrokenRow? = none,  // it comes after those rows, and nothing is read beyond it
}

// This never fails, so that a broken row can be reported in its turn among the other mistakes.
pub fn Spreadsheet.split(text: Str) -> Spreadsheet {
  var reader = csv.reader(text, ','), file = Spreadsheet {}
  {
    if reader.next() { file.headings = Row { line: reader.line, cells: reader.row } }
    while reader.next() {
      if reader.row.all(cell => is_blank(cell)) { continue }
      file.rows.push(Row { line: reader.line, cells: reader.row })
    }
  } catch e {
    width = file.headings.cells.size
    file.broken = BrokenRow {
      line: reader.line,
      problem: Problem { message: "{e}" },
      is_too_long: width > 0 and runs_past(width, text, reader.line),
    }
  }

  file
}

// Whether the broken row that starts on this line has begun more than `width` cells when it breaks.
fn runs_past(width: Int, text: Str, line: Size) -> Bool {
  rest = text.split('\n').list()[line - 1..].join("\n")
  var reader = csv.reader_with_blank_lines(rest, ',')
  reader.max_cells = width
  _ = reader.next() catch e { return e.kind is :too_many_cells }
  false
}

fn is_blank(cell: Str) -> Bool { unicode.trim(cell).is_empty() }

pub fn Spreadsheet.is_blank_column(self, at: Int) -> Bool {
  not @rows.any(row => row.cells.get(at) is some(cell) and not is_blank(cell))
}

// Removes spaces of any kind from around each cell.
pub fn Row.trim(edit self) {
  for edit cell in @cells { cell = "{unicode.trim(cell)}" }
}

pub fn Spreadsheet.column_names(self) -> List<Text> {
  @headings.cells.map(heading => heading.trim().lower_ascii())
}

// A row that has a cell for each column.
pub data Record { line: Size, columns: [Text], cells: [Text] }

pub fn Record.cell(self, column: Str) -> Text {
  @cells[@columns.find(column) else panic("only a required column is asked for")]
}

// Passes each row to `read`, and fails at the file's first mistake. It may lack an optional column.
pub fn Spreadsheet.read_rows<T: Owned>(
  self,
  known: [Text],
  optional: [Text],
  read: fn(Record) -> T fails Problem,
) -> List<T> {
  columns = @column_names()
  if has_repeat(@headings.cells) or has_repeat(columns) {
    fail malformed(@headings.line, :duplicate_column)
  }

  missing = known.first_where(name => not columns.has(name) and not optional.has(name))
  values = @rows.map(row => {
    if row.cells.size != columns.size { fail malformed(row.line, :wrong_cell_count) }
    if missing is some(name) {
      hint = hint_at(columns.filter(column => not known.has(column)))
      fail Problem.in_column(name, row.line, "there's no column with this name{hint}")
    }

    read(Record { line: row.line, columns, cells: row.cells })
  })

  if @broken is some(row) {
    fail if row.is_too_long { malformed(row.line, :wrong_cell_count) } else { row.problem }
  }

  values
}

// Any number of them may be empty.
fn has_repeat(headings: [Text]) -> Bool {
  filled = headings.filter(heading => not heading.is_empty())
  Set.of(filled).size < filled.size
}

fn malformed(line: Size, kind: csv.ErrorKind) -> Problem {
  Problem { message: "{csv.ParseError { line, kind }}" }
}

// Quotes the first few unknown columns, since one may have been meant for a column that's missing.
fn hint_at(unknown: [Text]) -> Text {
  if unknown.is_empty() { return "" }
  var quoted = unknown.first_items(3).map(name => excerpt(name))
  if unknown.size > quoted.size { quoted.push("some more") }
  " (no field matches {quoted.join(" or ")})"
}

fn excerpt(name: Str) -> Text {
  shown = name.char_list().first_items(40).map(c => {
    if c.is_unsafe_to_print() { "\\u\{{Int(c).hex(1)}}" } else { "{c}" }
  })

  "'{shown.join("")}'"
}
