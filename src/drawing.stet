// Reads one picture of a tray, in which # is a wall, a period is an empty cell, and the cells that
// share a letter or a digit are a block.
import ./grid { Cells, Grid, Side, first, max_cells, only }

pub const wall: u8 = '#'
pub const empty: u8 = '.'

// The message is for the person who wrote the file.
pub data BadPuzzle { message: Text }

pub data DrawnRow { line_number: Int, indent: Str = "", symbols: Str }
pub data DrawnBlock { label: u8, cells: Cells }

// The floor is every cell that isn't a wall. The blocks are in reading order.
pub data Drawing { grid: Grid, floor: Cells, blocks: List<DrawnBlock> }

// `name` says which picture this is, for messages. A frame of walls doesn't count toward the size.
pub fn Drawing.parse(name: Str, rows: [DrawnRow]) -> Drawing {
  // Rows that are indented unequally are never read as a drawing.
  claim if succeeds {
    every row in rows { row.indent == rows[0].indent }
  }

  check_indents(rows)
  check_symbols(rows)
  top = rows.find_where(has_floor) else fail BadPuzzle { message: "the {name} has no cells" }
  bottom = rows.find_last_where(has_floor) else panic("a row with floor was just found")
  var left = rows[top].symbols.size, right = 0
  for row in rows {
    for column, symbol in row.symbols.bytes {
      if symbol != wall { (left, right) = (min(left, column), max(right, column)) }
    }
  }

  grid = grid_of_size(name, right - left + 1, bottom - top + 1)
  var drawing = Drawing { grid, floor: 0, blocks: [] }
  for cell in 0..grid.width * grid.height {
    drawing.add(only(cell), rows[top + cell / grid.width].symbols[left + cell % grid.width])
  }

  for block in drawing.blocks {
    if grid.reachable(only(first(block.cells)), block.cells) != block.cells {
      fail BadPuzzle { message: "block {Char(block.label)} of the {name} isn't in one piece" }
    }
  }

  drawing
}

fn Drawing.add(edit self, cell: Cells, symbol: u8) {
  if symbol == wall { return }
  @floor |= cell
  if symbol == empty { return }
  if edit @blocks.first_where(block => block.label == symbol) is some(block) {
    block.cells |= cell
  } else {
    @blocks.push(DrawnBlock { label: symbol, cells: cell })
  }
}

// This comes before the other checks, since a tray that's shaped with spaces often fails those too.
fn check_indents(rows: [DrawnRow]) {
  if rows.first_where(row => row.indent != rows[0].indent) is some(row) {
    fail BadPuzzle {
      message: "line {row.line_number}: this row isn't indented like the first one"
        + " (draw walls with #)",
    }
  }
}

fn check_symbols(rows: [DrawnRow]) {
  for row in rows {
    if not row.symbols.bytes.all(is_symbol) {
      fail BadPuzzle {
        message: "line {row.line_number}: a row can only have letters, digits, . and #",
      }
    }

    if row.symbols.size != rows[0].symbols.size {
      fail BadPuzzle { message: "line {row.line_number}: this row isn't as wide as the first one" }
    }
  }
}

fn is_symbol(symbol: u8) -> Bool {
  symbol == wall or symbol == empty or symbol.is_letter() or symbol.is_digit()
}

fn has_floor(row: DrawnRow) -> Bool { row.symbols.bytes.any(symbol => symbol != wall) }

fn grid_of_size(name: Str, width: Int, height: Int) -> Grid {
  if Side.of(width) is some(w) and Side.of(height) is some(h) and w * h <= max_cells {
    return Grid.new(w, h)
  }

  fail BadPuzzle {
    message: "the {name} is {width} by {height}, and can have at most {max_cells} cells",
  }
}
