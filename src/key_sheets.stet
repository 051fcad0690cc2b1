// Sets the key in braille, with a sample of each symbol to the left of its meaning.
import ./beads
import ./braille { Code, cell_height, cell_pitch }
import ./geometry { Point, Rect }
import ./key { Key, Section, Symbol }
import ./needs { arrow_depth }
import ./patterns
import ./sheet { Ink, MinimumGap, Paper, Sheet, Stroke, Writing, printable, sheet_title }

const sample_cells = 4
const sample_width = braille.width_of(sample_cells)

// Lines that stay on one sheet. Only an entry is indented, and only its first block has its symbol.
data Block { lines: List<Text>, indent: Int = 0, symbol: Symbol? = none, is_heading: Bool = false }

pub fn draw(key: Key, store_name: Str, code: Code, paper: Paper, gap: MinimumGap) -> List<Sheet> {
  page = paper.page(:portrait)
  area = printable(page)
  top = area.y.low + 2 * pitch(gap)  // below the heading and a blank line
  height = area.y.high - top

  // A block leaves room for a section's heading, which takes two lines.
  blocks = blocks_of(key, code, braille.cells_in(area.x.length()), height / pitch(gap) - 2)
  pages = paginate(blocks, height, gap)
  List.filled_by(pages.size, at => {
    var sheet = Sheet.headed(page, sheet_title("Key", at + 1, pages.size), store_name, code)
    var y = top
    for block in pages[at] {
      draw_block(edit sheet, block, Point { x: area.x.low, y }, code, gap)
      y += block.height(gap)
    }

    sheet
  })
}

// Lines are farther apart than usual if that's what the gap takes. The cells stay the same.
fn pitch(gap: MinimumGap) -> Int { max(braille.line_pitch, cell_height + gap) }

fn sample_height(gap: MinimumGap) -> Int { patterns.smallest_patch(gap) + 40 }

// This includes the space below the block, and the blank line above a heading.
fn Block.height(self, gap: MinimumGap) -> Int {
  if @is_heading { return 2 * pitch(gap) }
  symbol_height = match @symbol {
    some(:texture(_)) => sample_height(gap) + 2 * gap
    else => 0
  }

  max(@lines.size * pitch(gap), symbol_height)
}

fn blocks_of(key: Key, code: Code, width: Int, most_lines: Int) -> List<Block> {
  var blocks = List<Block>()
  for note in key.notes {
    for lines in code.wrap(note, width).chunks(most_lines) {
      blocks.push(Block { lines: copy lines })
    }
  }

  for section in key.sections {
    indent = indent_for(section)
    blocks.push(Block { lines: [section.heading], is_heading: true })
    for entry in section.entries {
      var symbol: Symbol? = entry.symbol
      for lines in code.wrap(entry.meaning, width - indent).chunks(most_lines) {
        blocks.push(Block { lines: copy lines, indent, symbol: symbol.take() })
      }
    }
  }

  blocks
}

// In cells: the widest symbol, and then a blank.
fn indent_for(section: Section) -> Int {
  var widest = sample_cells
  for entry in section.entries {
    if entry.symbol is :label(label) { widest = max(widest, label.cells.size) }
  }

  widest + 1
}

fn paginate(blocks: [Block], height: Int, gap: MinimumGap) -> List<List<Block>> {
  var pages: List<List<Block>> = [[]], used = 0
  for at, block in blocks {
    // A heading stays with its first entry.
    wanted = block.height(gap) + if block.is_heading { blocks[at + 1].height(gap) } else { 0 }
    if used + wanted > height {
      pages.push([])
      used = 0
    }

    pages[pages.size - 1].push(block)
    used += block.height(gap)
  }

  pages
}

fn draw_block(edit sheet: Sheet, block: Block, corner: Point, code: Code, gap: MinimumGap) {
  if block.symbol is some(symbol) { draw_symbol(edit sheet, symbol, corner, gap) }
  first_line = if block.is_heading { 1 } else { 0 }
  for at, text in block.lines {
    start = Point {
      x: corner.x + block.indent * cell_pitch,
      y: corner.y + (first_line + at) * pitch(gap),
    }

    sheet.writing.push(Writing { corner: start, cells: code.spell(text), text, is_label: false })
  }
}

fn draw_symbol(edit sheet: Sheet, symbol: Symbol, corner: Point, gap: MinimumGap) {
  room = Rect.at(corner.x, corner.y, sample_width, cell_height)
  line = room.grown(-Ink.wall.radius())
  match symbol {
    :label(label) => {
      sheet.writing.push(Writing { corner, cells: label.cells, text: label.text, is_label: true })
    }
    :texture(texture) => {
      field = Rect.at(corner.x, corner.y, sample_width, sample_height(gap))
      sheet.strokes.append(patterns.fill(field, texture, gap))
    }
    :wall => {
      y = line.y.middle()
      sheet.strokes.push(Stroke.between(:wall, line.x.low, y, line.x.high, y))
    }
    :trail => {
      (ends, y) = (room.grown(-Ink.bead.radius()).x, room.y.middle())
      sheet.strokes.append(beads.thread([Rect.at(ends.low, y, ends.length(), 0)], [], room, gap))
    }
    :stop => {
      (x, y) = (room.x.middle(), room.y.middle())
      sheet.strokes.push(Stroke.between(:stop, x, y, x, y))
    }
    :arrow => {
      (x, y) = (line.x.middle(), line.y.low)
      for end in [x - arrow_depth, x + arrow_depth] {
        sheet.strokes.push(Stroke.between(:arrow, end, y + arrow_depth, x, y))
      }
    }
  }
}
