// Why whole goals needn't be compared block by block.
part of mirrors

// This is why comparing the added blocks under a symmetry is the same as comparing whole goals.
pub proof fn comparing_whole_goals(grid: Grid, flip: Flip, drawn: [Cells], a: Cells, b: Cells) {
  require a != b, not drawn.has(a), not drawn.has(b)
  require every block in drawn + [a, b] {
    reflection(grid, flip, reflection(grid, flip, block)) == block
  }

  claim (reflects_into(grid, flip, drawn + [a], drawn + [b])
      and reflects_into(grid, flip, drawn + [b], drawn + [a]))
    == (reflects_into(grid, flip, drawn, drawn) and reflection(grid, flip, a) == b)
}

pub spec fn reflects_into(grid: Grid, flip: Flip, goal: [Cells], other: [Cells]) -> Bool {
  every block in goal { other.has(reflection(grid, flip, block)) }
}
