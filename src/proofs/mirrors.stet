// Why a flip undoes itself, and why whole goals needn't be compared block by block.
part of mirrors

proof fn flipping_twice(grid: Grid, flip: Flip, cells: Cells) {
  require grid.width * grid.height <= 64
  require every cell in grid.width * grid.height..64 { not has(cells, cell) }
  claim reflection(grid, flip, reflection(grid, flip, cells)) == cells

  prove every cell in 0..64 {
    has(reflection(grid, flip, reflection(grid, flip, cells)), cell) == has(cells, cell)
  } by {
    if cell < grid.width * grid.height {
      mate = mate_of(grid, flip, cell)
      prove are_opposite(grid, flip, cell, mate) and are_opposite(grid, flip, mate, cell)
    }
  }
}

spec fn mate_of(grid: Grid, flip: Flip, cell: Int) -> Int {
  (row, column) = (cell / grid.width, cell % grid.width)
  (if flip.reverses_rows { grid.height - 1 - row } else { row }) * grid.width
    + (if flip.reverses_columns { grid.width - 1 - column } else { column })
}

// This is why comparing the added blocks under a symmetry is the same as comparing whole goals.
pub proof fn comparing_whole_goals(grid: Grid, flip: Flip, drawn: [Cells], a: Cells, b: Cells) {
  require a != b, not drawn.has(a), not drawn.has(b)
  require every block in drawn + [a, b] {
    reflection(grid, flip, reflection(grid, flip, block)) == block
  }

  claim (reflects_into(grid, flip, drawn + [a], drawn + [b])
      and reflects_into(grid, flip, drawn + [b], drawn + [a]))
    == (reflects_into(grid, flip, drawn, drawn) and reflection(grid, flip, a) == b)
}

pub spec fn reflects_into(grid: Grid, flip: Flip, goal: [Cells], other: [Cells]) -> Bool {
  every block in goal { other.has(reflection(grid, flip, block)) }
}
