// Turns words into braille cells by the reader's own table, and says where a cell's dots go.
// Lengths are in tenths of a millimetre, with y running down the page.
import unicode
import ./geometry { Point, Rect }
import ./problem { Problem }
import ./spreadsheet { Spreadsheet }

// Dot 1 is the lowest bit, and dot 6 the highest.
pub type Cell = u8 where it < 64

pub const blank: Cell = 0

// The Marburg Medium sizes. Nothing in the program takes a scale for them.
pub const dot_radius = 7
pub const dot_pitch = 25
pub const cell_pitch = 60
pub const line_pitch = 100
pub const cell_width = dot_pitch + 2 * dot_radius
pub const cell_height = 2 * dot_pitch + 2 * dot_radius

pub const alphabet = "abcdefghijklmnopqrstuvwxyz"
const digits = "0123456789"

pub fn width_of(cell_count: Int) -> Int { (cell_count - 1) * cell_pitch + cell_width }

pub fn cells_in(width: Int) -> Int { (width - cell_width) / cell_pitch + 1 }

// The room that a line takes, whether its dots are raised or not.
pub fn bounds_of(corner: Point, cell_count: Int) -> Rect {
  Rect.at(corner.x, corner.y, width_of(cell_count), cell_height)
}

// The middle of each raised dot, for a line whose top left corner is given.
pub fn dots_of(corner: Point, cells: [Cell]) -> List<Point> {
  // Cells are 6 mm apart, and a cell's dots are 2.5 mm apart, in two columns of three.
  claim every dot in result {
    (dot.x - corner.x - 7) % 60 is 0 | 25 and dot.y - corner.y - 7 is 0 | 25 | 50
  }

  // The dots are just those that the cells raise.
  claim every dot: Point {
    result.has(dot) == is_dot_of(dot, corner, cells, 6 * cells.size)
  }

  // No dot strays from the room that the minimum gap is kept around.
  claim every dot in result {
    bounds_of(corner, cells.size).holds(Rect.between(dot, dot).grown(dot_radius))
  }

  var dots = List<Point>()
  for at, cell in cells {
    invariant every dot: Point { dots.has(dot) == is_dot_of(dot, corner, cells, 6 * at) }

    for bit in 0..6 {
      invariant every dot: Point { dots.has(dot) == is_dot_of(dot, corner, cells, 6 * at + bit) }

      if (cell >> bit) & 1 == 0 { continue }
      dots.push(Point {
        x: corner.x + dot_radius + at * cell_pitch + bit / 3 * dot_pitch,
        y: corner.y + dot_radius + bit % 3 * dot_pitch,
      })
    }
  }

  dots
}

// Reads a point as a finger would: which cell it's in, and which of that cell's dots it is. Only
// the line's first `count` positions are looked at, at six to a cell.
spec fn is_dot_of(point: Point, corner: Point, cells: [Cell], count: Int) -> Bool {
  (right, down) = (point.x - corner.x - 7, point.y - corner.y - 7)
  number = match (right % 60, down) {
    (0, 0) => 1
    (0, 25) => 2
    (0, 50) => 3
    (25, 0) => 4
    (25, 25) => 5
    (25, 50) => 6
    else => return false
  }

  at = right / 60
  right >= 0 and at < cells.size and 6 * at + number <= count and is_raised(cells[at], number)
}

spec fn is_raised(cell: Int, number: Int) -> Bool {
  match number {
    1 => cell % 2 == 1
    2 => cell / 2 % 2 == 1
    3 => cell / 4 % 2 == 1
    4 => cell / 8 % 2 == 1
    5 => cell / 16 % 2 == 1
    else => cell / 32 % 2 == 1
  }
}

pub type Code {
  characters: Map<Text, List<Cell>>,
  // Goes before a number. There's none in a code whose digits have cells of their own.
  number_sign: Cell?,
  // Goes before a letter that follows a number, and would be read as one more digit.
  letter_sign: Cell?,
}

data Entry { line: Size, character: Text, dots: Text }

// Any other kind of space may be a character that the table gives some dots.
const padding = ascii_set(" \t")

fn read_entries(text: Str) -> List<Entry> {
  Spreadsheet.split(text).read_rows(["character", "dots"], [], record => Entry {
    line: record.line,
    character: record.cell("character").trim_chars(padding),
    dots: record.cell("dots").trim_chars(padding),
  })
}

pub fn Code.read(text: Str) -> Code {
  var characters = Map<Text, List<Cell>>()
  for entry in read_entries(text) {
    (name, line) = (unicode.nfc(entry.character), entry.line)
    if name.char_count() != 1 and name != "number" and name != "letter" {
      fail Problem.on_line(line, "\"{name}\" isn't one character, or the word number or letter")
    }

    if characters.has(name) { fail Problem.on_line(line, "\"{name}\" is listed twice") }
    characters[name] = entry.dots.split('-').map(dots => {
      read_cell(dots) else fail Problem.on_line(line, "\"{dots}\" isn't a cell of dots 1 to 6")
    })
  }

  letter_cells = distinct_cells(characters, alphabet)
  digit_cells = distinct_cells(characters, digits)
  needs_signs = digit_cells.any(cell => letter_cells.has(cell))
  taken = letter_cells + digit_cells
  number_sign = sign(characters, "number", taken, needs_signs)
  letter_sign = sign(characters, "letter", taken, needs_signs)
  if number_sign is not none and number_sign == letter_sign {
    fail Problem { message: "the number and letter signs have the same cell" }
  }

  Code { characters, number_sign, letter_sign }
}

fn read_cell(dots: Str) -> Cell? {
  // The cell raises just the dots that the table lists.
  claim if result is some(cell) {
    every number in 1..=6 {
      is_raised(cell, number) == dots.bytes.any(digit => digit == 48 + number)
    }
  }

  var bits: u8 = 0
  for dot in dots.bytes {
    if dot is not '1'..='6' { return none }
    bit = u8(1) << (dot - '1')
    if bits & bit != 0 { return none }
    bits |= bit
  }

  if bits == 0 { none } else { Cell.of(bits) }
}

fn single_cell(characters: Map<Text, List<Cell>>, name: Str) -> Cell {
  cells = characters.get(name) else fail Problem { message: "the table has no row for \"{name}\"" }
  [cell] = cells else fail Problem { message: "\"{name}\" has to be a single cell" }
  cell
}

// Labels are made of letters and digits, so a finger has to be able to tell those apart.
fn distinct_cells(characters: Map<Text, List<Cell>>, names: Str) -> List<Cell> {
  var cells = List<Cell>()
  for name in names.chars {
    cell = single_cell(characters, "{name}")
    if cells.find(cell) is some(at) {
      fail Problem { message: "\"{Char(names[at])}\" and \"{name}\" have the same cell" }
    }

    cells.push(cell)
  }

  cells
}

fn sign(characters: Map<Text, List<Cell>>, name: Str, taken: [Cell], is_needed: Bool) -> Cell? {
  if not is_needed and not characters.has(name) { return none }
  cell = single_cell(characters, name)
  if taken.has(cell) {
    fail Problem { message: "the {name} sign has the same cell as a letter or a digit" }
  }

  cell
}

// Spells the text out letter by letter, with no capitals and no contractions.
pub fn Code.spell(self, text: Str) -> List<Cell> {
  var cells = List<Cell>(), follows_digit = false, is_in_number = false
  for character in unicode.lower(text).chars {
    spelled = @cells_for(character) else fail Problem {
      message: "the braille table has no row for \"{character}\", which is in \"{text}\"",
    }

    if character.is_digit() {
      if not follows_digit and @number_sign is some(mark) { cells.push(mark) }
    } else if is_in_number and @is_a_digit(spelled[0]) and @letter_sign is some(mark) {
      cells.push(mark)
    }

    // A reader takes a number to run on through punctuation, as it does in 3.1.
    follows_digit = character.is_digit()
    is_in_number =
      follows_digit or is_in_number and character != ' ' and not unicode.is_letter(character)
    cells.extend(spelled)
  }

  cells
}

// Breaks text into lines of at most `width` cells, between words where it can.
pub fn Code.wrap(self, text: Str, width: Int) -> List<Text> {
  _ = @spell(text)  // If a character is missing, this failure quotes all of the text.

  var lines = List<Text>(), line = ""
  for word in text.words() {
    if not line.is_empty() and @spell("{line} {word}").size <= width {
      line.add(" {word}")
      continue
    }

    if not line.is_empty() { lines.push(replace(edit line, "")) }
    for character in word.chars {
      if @spell("{character}").size > width {
        fail Problem { message: "the braille for \"{character}\" is longer than a line" }
      }

      if @spell("{line}{character}").size > width { lines.push(replace(edit line, "")) }
      line.push_char(character)
    }
  }

  if not line.is_empty() { lines.push(line) }
  lines
}

fn Code.cells_for(self, character: Char) -> List<Cell>? {
  if character == ' ' { return [blank] }
  try @characters.get("{character}")
}

fn Code.is_a_digit(self, cell: Cell) -> Bool {
  digits.chars.any(digit => @cells_for(digit) is some(cells) and cells[0] == cell)
}
