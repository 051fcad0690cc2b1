import random
import ./samples { english, english_table, shown, with_blank_rows }

test "words are spelled without capitals, and numbers get their sign" {
  expect shown(english().spell("Tea & Café")) == "⠞⠑⠁ ⠈⠯ ⠉⠁⠋⠘⠌⠑"
  expect shown(english().spell("Aisle 120")) == "⠁⠊⠎⠇⠑ ⠼⠁⠃⠚"
}

test "a letter after a number isn't read as a digit" {
  expect shown(english().spell("1b 12 1z")) == "⠼⠁⠰⠃ ⠼⠁⠃ ⠼⠁⠵"
}

test "a letter after a number's full stop isn't read as a decimal" {
  expect shown(english().spell("3.a")) == "⠼⠉⠲⠰⠁"
}

// Reads cells as a person would. A number runs on through punctuation, until a blank, a letter sign
// or a letter that can't be a digit.
fn read_back(cells: [Cell]) -> Text {
  var text = "", is_in_number = false
  for cell in shown(cells).chars {
    if cell is '⠼' | '⠰' {
      is_in_number = cell == '⠼'
      continue
    }

    if cell is ' ' | '⠵' { is_in_number = false }
    text.add(match cell {
      '⠁' => if is_in_number { "1" } else { "a" }
      '⠚' => if is_in_number { "0" } else { "j" }
      '⠵' => "z"
      '⠲' => "."
      '⠂' => ","
      '⠤' => "-"
      else => "{cell}"
    })
  }

  text
}

test "any mix of letters, digits and punctuation reads back as it was written" (picks: List<u8>) {
  characters = "ajz10.,- ".char_list()
  text = picks.map(pick => "{characters[Int(pick) % characters.size]}").join("")
  expect read_back(english().spell(text)) == text
}

test "a character that the table lacks is named, and not skipped" {
  expect english().spell("50% off") fails Problem {
    message: "the braille table has no row for \"%\", which is in \"50% off\"",
  }
}

fn refusal(row: Str, replacement: Str) -> Text {
  _ = Code.read(english_table.replace("\n{row}\n", "\n{replacement}\n")) catch e {
    return e.message
  }

  "accepted"
}

test "a table that would mislead a reader is refused" {
  expect refusal("b,12", "b,21") == "accepted"
  expect refusal("b,12", "") == "the table has no row for \"b\""
  expect refusal("b,12", "b,1") == "\"a\" and \"b\" have the same cell"
  expect refusal("b,12", "b,1-2") == "\"b\" has to be a single cell"
  expect refusal("b,12", "a,12") == "line 3: \"a\" is listed twice"
  expect refusal("b,12", "bb,12").starts_with("line 3: \"bb\" isn't one character")
  expect refusal("number,3456", "") == "the table has no row for \"number\""
  expect refusal("number,3456", "number,56") == "the number and letter signs have the same cell"
  expect refusal("number,3456", "number,1").starts_with("the number sign has the same cell")
  dots = each("17", "11", "0", "x")
  expect refusal("b,12", "b,{dots}") == "line 3: \"{dots}\" isn't a cell of dots 1 to 6"
}

test "the table may have other columns" {
  with_remarks = english_table.lines().map(line => "{line},remark").join("\n")
  expect Code.read(with_remarks) == english()
}

test "the table's other columns can't share a heading, unless it's empty" {
  expect Code.read(english_table.replace("\n", ",,\n")) == english()
  expect Code.read("character,dots,{each("remark,Remark", " , ")}") fails Problem {
    message: "two columns have the same name, on line 1",
  }
}

test "only ordinary spaces and tabs are ignored around the table's cells" {
  expect refusal("b,12", " b\t,\t12 ") == "accepted"
  expect refusal("b,12", "b,12\u{a0}") == "line 3: \"12\u{a0}\" isn't a cell of dots 1 to 6"
}

test "a blank row of any length is skipped, and its line is counted" (seed: u32) {
  var rng = random.new(seed)
  (with_rows, with_gaps) = with_blank_rows(edit rng, english_table.lines().map(line => "{line}"))
  expect Code.read(with_rows) == english()
  expect Code.read("{with_rows}b,12") fails Problem {
    message: "line {with_gaps.count("\n") + 1}: \"b\" is listed twice",
  }
}

test "a stray quote is reported on its own line, though the comma's quotes pair up with it" {
  expect refusal("b,12", " , \nb,\"12")
    == "a row has a different number of cells than the header, on line 4"
}

test "a row with only a remark isn't blank, and nor is one that gives a space some dots" {
  expect Code.read("character,dots,remark\n,,ask Jo") fails Problem {
    message: `line 2: "" isn't one character, or the word number or letter`,
  }

  expect shown(Code.read("{english_table}\u{a0},36").spell("\u{a0}")) == "⠤"
}

test "digits with cells of their own need no signs" {
  letters = english_table.lines()[..27].join("\n")
  lowered = "1,2\n2,23\n3,25\n4,256\n5,26\n6,235\n7,2356\n8,236\n9,35\n0,356"
  expect shown(Code.read("{letters}\n{lowered}").spell("12a")) == "⠂⠆⠁"
}

test "dots 1 to 3 go down the left of a cell, and 4 to 6 down the right" {
  expect dots_of(Point { x: 100, y: 200 }, english().spell("b y")) == [
    Point { x: 107, y: 207 },
    Point { x: 107, y: 232 },
    Point { x: 227, y: 207 },
    Point { x: 227, y: 257 },
    Point { x: 252, y: 207 },
    Point { x: 252, y: 232 },
    Point { x: 252, y: 257 },
  ]
}

test "a line holds as many cells as fit" {
  width = each(39..200)
  expect width_of(cells_in(width)) <= width < width_of(cells_in(width) + 1)
}

test "lines break between words, and inside only a word that's too long" {
  expect english().wrap("tea and jam 12", 7) == ["tea and", "jam 12"]
  expect english().wrap("a 1234567 b", 5) == ["a", "1234", "567", "b"]
  expect english().wrap("&", 1) fails Problem { .. }
}

test "wrapping says which text has the character that the table lacks" {
  expect english().wrap("Pâté and ham", 20) fails Problem {
    message: "the braille table has no row for \"â\", which is in \"Pâté and ham\"",
  }
}
