// The eight ways up that a tray can be drawn.
part proofs/orientation

import ./grid { Cell, Cells, Grid, cells_where, has, only, same_cells, take_first }

// The rows and columns are reversed first, and then swapped.
pub table Orientation | reverses_rows: Bool | reverses_columns: Bool | swaps_axes: Bool {
  as_drawn            | false               | false                  | false
  left_to_right       | false               | true                   | false
  top_to_bottom       | true                | false                  | false
  half_turn           | true                | true                   | false
  diagonal            | false               | false                  | true
  left_turn           | false               | true                   | true
  right_turn          | true                | false                  | true
  other_diagonal      | true                | true                   | true
}

// A flip keeps the tray's width and height. The half turn is both of the others at once.
pub type Flip = Orientation where not it.swaps_axes

pub const all_flips: List<Flip> = [:left_to_right, :top_to_bottom, :half_turn]

// Says that the flip exchanges these two cells of the grid.
pub spec fn are_opposite(grid: Grid, flip: Flip, a: Int, b: Int) -> Bool {
  (row, column) = (a / grid.width, a % grid.width)
  0 <= a < grid.width * grid.height
    and 0 <= b < grid.width * grid.height
    and b / grid.width == (if flip.reverses_rows { grid.height - 1 - row } else { row })
    and b % grid.width == (if flip.reverses_columns { grid.width - 1 - column } else { column })
}

pub spec fn reflection(grid: Grid, flip: Flip, cells: Cells) -> Cells {
  opaque

  claim every cell in 0..64 {
    has(result, cell)
      == any other in 0..64 { has(cells, other) and are_opposite(grid, flip, other, cell) }
  }

  cells_where(cell => any other in 0..64 {
    has(cells, other) and are_opposite(grid, flip, other, cell)
  })
}

pub fn Orientation.turn_grid(self, grid: Grid) -> Grid {
  if @swaps_axes { Grid.new(grid.height, grid.width) } else { grid }
}

// Returns where some cells of a grid lie once it's turned.
pub fn Orientation.turn_cells(self, grid: Grid, cells: Cells) -> Cells {
  require grid.width * grid.height <= 64
  require every cell in grid.width * grid.height..64 { not has(cells, cell) }
  claim if not @swaps_axes {
    result == reflection(grid, self, cells) and reflection(grid, self, result) == cells
  }

  var turned: Cells = 0, left = cells
  while left != 0 {
    invariant every cell in 0..64 {
      if has(left, cell) { has(cells, cell) }
    }

    invariant if not @swaps_axes {
      every target in 0..64 {
        has(turned, target) == any cell in 0..64 {
          has(cells, cell) and not has(left, cell) and are_opposite(grid, self, cell, target)
        }
      }
    }

    turned |= only(@turn_cell(grid, take_first(edit left)))
  }

  proof if not @swaps_axes {
    same_cells(turned, reflection(grid, self, cells))
    flipping_twice(grid, self, cells)
  }

  turned
}

fn Orientation.turn_cell(self, grid: Grid, cell: Cell) -> Cell {
  require cell < grid.width * grid.height
  claim if not @swaps_axes {
    every other in 0..64 { are_opposite(grid, self, cell, other) == (other == result) }
  }

  var row = cell / grid.width, column = cell % grid.width
  if @reverses_rows { row = grid.height - 1 - row }
  if @reverses_columns { column = grid.width - 1 - column }
  if @swaps_axes { column * grid.height + row } else { row * grid.width + column }
}
