// Why a flip undoes itself.
part of orientation

proof fn flipping_twice(grid: Grid, flip: Flip, cells: Cells) {
  require grid.width * grid.height <= 64
  require every cell in grid.width * grid.height..64 { not has(cells, cell) }
  claim reflection(grid, flip, reflection(grid, flip, cells)) == cells

  prove every cell in 0..64 {
    has(reflection(grid, flip, reflection(grid, flip, cells)), cell) == has(cells, cell)
  } by {
    if cell < grid.width * grid.height {
      mate = mate_of(grid, flip, cell)
      prove are_opposite(grid, flip, cell, mate) and are_opposite(grid, flip, mate, cell)
    }
  }
}

spec fn mate_of(grid: Grid, flip: Flip, cell: Int) -> Int {
  (row, column) = (cell / grid.width, cell % grid.width)
  (if flip.reverses_rows { grid.height - 1 - row } else { row }) * grid.width
    + (if flip.reverses_columns { grid.width - 1 - column } else { column })
}
