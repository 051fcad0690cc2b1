// Inputs that the tests of several modules share.
import ./braille { Cell, Code }

pub const english_table: Str = embed "../examples/english.csv"

pub fn english() -> Code {
  Code.read(english_table) catch e { panic("{e.message}") }
}

// The cells as Unicode's braille characters, which are easier to compare by eye.
pub fn shown(cells: [Cell]) -> Text {
  cells.map(cell => if cell == 0 { " " } else { "{Char.of(0x2800 + u32(cell)) else '?'}" }).join("")
}
