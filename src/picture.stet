// Draws arrangements, in the same symbols that a puzzle file uses.
import ./arrangement { Arrangement, max_shapes }
import ./drawing { empty, wall }
import ./grid { each_cell, has }
import ./puzzle { Puzzle }
import ./solution { Step }

const page_width = 80
const gutter = 3
const min_column_height = 5

// Unlike an arrangement, a picture says which block is which.
pub type Picture { width: Size, symbols: List<u8> }

// Identical blocks get their labels in reading order.
pub fn Picture.new(puzzle: Puzzle, position: Arrangement) -> Picture {
  var symbols = empty_tray(puzzle), labels_used = [0; max_shapes]
  position.each_block(puzzle.bits, (anchor, shape) => {
    label = puzzle.shapes[shape].labels[labels_used[shape]]
    labels_used[shape] += 1
    each_cell(puzzle.cells_of(anchor, shape), cell => { symbols[cell] = label })
  })

  Picture { width: puzzle.grid.width, symbols }
}

pub fn Picture.of_goal(puzzle: Puzzle) -> Picture {
  var symbols = empty_tray(puzzle)
  for block in puzzle.goal {
    each_cell(puzzle.cells_of(block.anchor, block.shape), cell => { symbols[cell] = block.label })
  }

  Picture { width: puzzle.grid.width, symbols }
}

fn empty_tray(puzzle: Puzzle) -> List<u8> {
  List.filled_by(puzzle.grid.width * puzzle.grid.height, cell => if has(puzzle.floor, cell) {
    empty
  } else {
    wall
  })
}

pub fn Picture.label_of(self, step: Step) -> Char { Char(@symbols[step.from]) }

// The block keeps its label, so that the reader can follow it through a solution.
pub fn Picture.slide(edit self, step: Step) {
  label = @symbols[step.from]
  before = copy @symbols
  @symbols = before.map(symbol => if symbol == label { empty } else { symbol })
  for cell, symbol in before {
    if symbol == label { @symbols[cell + step.to - step.from] = label }
  }
}

pub fn Picture.rows(self) -> List<Text> { @symbols.chunks(@width).map(row => row.utf8_lossy()) }

// Returns a line for the caption, and one for each row.
pub fn Picture.captioned(self, caption: Str) -> List<Text> {
  var lines: List<Text> = [caption]
  lines.append(@rows())
  lines
}

// Sets panels of equal height side by side, as many as fit the page, with a blank line after each
// such band.
pub fn side_by_side(panels: [List<Text>], indent: Size) -> Text {
  widest = panels.flat_map(panel => panel.map(line => line.size)).max() else return ""
  var page = ""
  for band in panels.chunks(column_count(widest, indent)) {
    for row in 0..band[0].size {
      line = band.map(panel => panel[row].pad_end(widest + gutter)).join("")
      page.add("{" ".repeat(indent)}{line.trim_end()}\n")
    }

    page.add("\n")
  }

  page
}

// Sets lines in columns that are read downward, with a blank line after them.
pub fn columns(lines: [Text], indent: Size) -> Text {
  widest = lines.map(line => line.size).max() else return ""
  height =
    max(lines.size.ceil_div(column_count(widest, indent)), min(lines.size, min_column_height))
  var panels = List<List<Text>>()
  for column in lines.chunks(height) {
    var panel = copy column
    panel.grow_to(height, "")
    panels.push(panel)
  }

  side_by_side(panels, indent)
}

fn column_count(widest: Size, indent: Size) -> Int {
  max((page_width - indent + gutter) / (widest + gutter), 1)
}
