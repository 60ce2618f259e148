// Why the plain search for neighbors finds just the slides that the rules allow.
part of moves

// Says that every slide of the blocks that are anchored in `done` has been listed.
spec fn lists_slides(
  puzzle: Puzzle,
  metric: Metric,
  position: Arrangement,
  done: Cells,
  found: [Arrangement],
) -> Bool {
  every from in 0..64 {
    every to in 0..64 {
      if has(done, from) and can_slide(puzzle, metric, position, from, to) {
        found.has(slid(puzzle, position, from, to))
      }
    }
  }
}

// Says that the blocks that aren't left out lie flat, on cells that are `taken`.
spec fn lies_flat_apart_from(
  puzzle: Puzzle,
  position: Arrangement,
  left_out: Cells,
  taken: Cells,
) -> Bool {
  every a in 0..64 {
    if has(position.anchors, a) and not has(left_out, a) {
      is_home(puzzle, position.block_at(puzzle.bits, a), a)
        and cells_at(puzzle, position, a) & ~taken == 0
        and every b in 0..64 {
          a == b
            or has(left_out, b)
            or cells_at(puzzle, position, a) & cells_at(puzzle, position, b) == 0
        }
    }
  }
}

proof fn laying_one_more(
  puzzle: Puzzle,
  position: Arrangement,
  left_out: Cells,
  taken: Cells,
  anchor: Cell,
) {
  require lies_flat_apart_from(puzzle, position, left_out, taken),
    cells_at(puzzle, position, anchor) & taken == 0
  require is_home(puzzle, position.block_at(puzzle.bits, anchor), anchor)
  claim lies_flat_apart_from(
    puzzle,
    position,
    left_out & ~only(anchor),
    taken | cells_at(puzzle, position, anchor),
  )

  cells = cells_at(puzzle, position, anchor)
  prove every a in 0..64 {
    has(left_out & ~only(anchor), a) == (a != anchor and has(left_out, a))
  }

  prove every a in 0..64 {
    if not has(left_out, a) {
      cells_at(puzzle, position, a) & cells == 0
        and cells & cells_at(puzzle, position, a) == 0
        and cells_at(puzzle, position, a) & ~(taken | cells) == 0
    }
  } by {
    grid.staying_apart(cells, taken, cells_at(puzzle, position, a))
  }
}

pub proof fn fitting_cell_by_cell(puzzle: Puzzle, shape: Int, room: Cells, anchor: Cell) {
  claim if is_home(puzzle, shape, anchor) {
    fits(puzzle, shape, room, anchor) == every offset in 0..64 {
      if has(puzzle.shapes[shape].outline.cells, offset) { has(room, anchor + offset) }
    }
  } by {
    rules.lying_at_home(puzzle, shape, anchor)
  }
}

// A block that touches no empty cell can't slide.
proof fn being_boxed_in(puzzle: Puzzle, metric: Metric, position: Arrangement, anchor: Cell) {
  require is_legal(puzzle, position), has(position.anchors, anchor)
  require cells_at(puzzle, position, anchor) & beside(puzzle, ~filled(puzzle, position)) == 0
  claim every to in 0..64 { not can_slide(puzzle, metric, position, anchor, to) }

  shape = position.block_at(puzzle.bits, anchor)
  rules.lying_at_home(puzzle, shape, anchor)
  prove every to in 0..64 {
    if can_slide(puzzle, :steps, position, anchor, to) { false }
  } by {
    rules.lying_at_home(puzzle, shape, to)
    prove are_adjacent(puzzle, anchor, to)
    entering(puzzle, puzzle.shapes[shape].outline.cells, ~filled(puzzle, position), anchor, to)
  }

  rules.having_no_step(puzzle, metric, position, anchor)
}

// A step takes a block's first cell, or its last, into one that was empty.
proof fn entering(puzzle: Puzzle, outline: Cells, empty: Cells, from: Cell, to: Cell) {
  require has(outline, 0), (to - from).abs() == 1 or (to - from).abs() == puzzle.grid.width
  require (outline <<% from) >> from == outline, (outline <<% to) >> to == outline
  require (outline <<% to) & ~(empty | (outline <<% from)) == 0
  claim (outline <<% from) & beside(puzzle, empty) != 0

  last = 63 - outline.leading_zeros()
  prove has(outline, last)
    and every cell in 0..64 { cell <= last or not has(outline, cell) } by bits

  // The block's front cell is its first or its last.
  front = if to < from { 0 } else { last }

  // It enters a cell that the block didn't cover.
  prove has(outline <<% to, front + to) and not has(outline <<% from, front + to)

  // So the block was beside an empty cell.
  being_beside(puzzle, empty, front + from)
}

proof fn being_beside(puzzle: Puzzle, cells: Cells, cell: Cell) {
  require has(cells, cell - 1)
    or has(cells, cell + 1)
    or has(cells, cell - puzzle.grid.width)
    or has(cells, cell + puzzle.grid.width)
  claim has(beside(puzzle, cells), cell)
}

pub proof fn flooding(
  puzzle: Puzzle,
  shape: Int,
  room: Cells,
  from: Cell,
  open: Cells,
  reached: Cells,
) {
  require every anchor in 0..64 { has(open, anchor) == fits(puzzle, shape, room, anchor) }
  require puzzle.grid.is_flood(only(from), open, reached), has(open, from)
  claim every to in 0..64 {
    has(reached, to) == (has(open, to) and can_travel(puzzle, shape, room, from, to))
  }

  prove is_pen(puzzle, shape, room, reached)

  staying_in_range(puzzle, shape, room, from, open, reached)
}

pub proof fn staying_in_range(
  puzzle: Puzzle,
  shape: Int,
  room: Cells,
  from: Cell,
  open: Cells,
  reached: Cells,
) {
  require every anchor in 0..64 { has(open, anchor) == fits(puzzle, shape, room, anchor) }
  require every other: Cells {
    if puzzle.grid.holds_flood(only(from), open, other) { reached & ~other == 0 }
  }

  claim every to in 0..64 {
    if has(reached, to) and to != from {
      has(open, to) and can_travel(puzzle, shape, room, from, to)
    }
  }

  range = grid.cells_where(
    to => to == from or (has(open, to) and can_travel(puzzle, shape, room, from, to))
  )
  rules.traveling(puzzle, shape, room, from)
  rules.adjacent_cells(puzzle, range)
  prove puzzle.grid.holds_flood(only(from), open, range)
}
