// What follows from the rules.
part of rules

// A block covers its own anchor, and no wall.
pub proof fn lying_at_home(puzzle: Puzzle, shape: Int, anchor: Int) {
  require is_home(puzzle, shape, anchor)
  claim has(footprint(puzzle, shape, anchor), anchor)
  claim footprint(puzzle, shape, anchor) & ~puzzle.floor == 0
  claim footprint(puzzle, shape, anchor) >> anchor == puzzle.shapes[shape].outline.cells
  claim shape < 1 << puzzle.bits and has(puzzle.shapes[shape].outline.cells, 0)
}

pub proof fn lifting_a_block(puzzle: Puzzle, position: Arrangement, anchor: Int) {
  require is_legal(puzzle, position), has(position.anchors, anchor)
  claim fits(
    puzzle,
    position.block_at(puzzle.bits, anchor),
    room_for(puzzle, position, anchor),
    anchor,
  )
  claim has(cells_at(puzzle, position, anchor), anchor)
  claim cells_at(puzzle, position, anchor) & ~filled(puzzle, position) == 0
  claim every other in 0..64 {
    other == anchor or cells_at(puzzle, position, other) & room_for(puzzle, position, anchor) == 0
  } by {
    being_filled(puzzle, position, other)
  }

  claim room_for(puzzle, position, anchor) & ~puzzle.floor == 0
  claim slid(puzzle, position, anchor, anchor) == position

  prove lies_flat(puzzle, position)

  lying_at_home(puzzle, position.block_at(puzzle.bits, anchor), anchor)
  being_filled(puzzle, position, anchor)
  (walls, full, own) = (~puzzle.floor, filled(puzzle, position), cells_at(puzzle, position, anchor))
  prove if walls & ~full == 0 and own & walls == 0 { (~full | own) & walls == 0 } by bits
  arrangement.removing_a_block(position, puzzle.bits, anchor)
}

pub proof fn being_filled(puzzle: Puzzle, position: Arrangement, anchor: Cell) {
  claim cells_at(puzzle, position, anchor) & ~filled(puzzle, position) == 0
  claim ~puzzle.floor & ~filled(puzzle, position) == 0
}

pub proof fn anchors_are_filled(puzzle: Puzzle, position: Arrangement) {
  require is_legal(puzzle, position)
  claim position.anchors & ~filled(puzzle, position) == 0

  prove every cell in 0..64 {
    if has(position.anchors, cell) { has(filled(puzzle, position), cell) }
  } by {
    lifting_a_block(puzzle, position, cell)
  }
}

// Says that a block can be lifted out and put down at `to`.
pub spec fn can_put(puzzle: Puzzle, position: Arrangement, from: Int, to: Int) -> Bool {
  is_legal(puzzle, position)
    and has(position.anchors, from)
    and fits(puzzle, position.block_at(puzzle.bits, from), room_for(puzzle, position, from), to)
}

pub proof fn putting_a_block(puzzle: Puzzle, position: Arrangement, from: Int, to: Int) {
  require can_put(puzzle, position, from, to)
  claim from == to or not has(position.anchors, to)
  claim slid(puzzle, position, from, to).is_packed(puzzle.bits)
  claim slid(puzzle, position, from, to).block_count() == position.block_count()
  claim slid(puzzle, position, from, to).anchors == (position.anchors & ~only(from)) | only(to)
  claim every cell in 0..64 {
    slid(puzzle, position, from, to).block_at(puzzle.bits, cell)
      == if cell == to {
        position.block_at(puzzle.bits, from)
      } else if cell == from {
        no_block
      } else {
        position.block_at(puzzle.bits, cell)
      }
  }

  claim every shape in 0..16 {
    slid(puzzle, position, from, to).count_of(puzzle.bits, shape)
      == position.count_of(puzzle.bits, shape)
  }

  (bits, shape) = (puzzle.bits, position.block_at(puzzle.bits, from))
  lifting_a_block(puzzle, position, from)
  lying_at_home(puzzle, shape, to)
  if from != to and has(position.anchors, to) {
    lifting_a_block(puzzle, position, to)
    prove false
  }

  others = position.minus(bits, from)
  arrangement.removing_a_block(position, bits, from)
  arrangement.adding_a_block(others, bits, to, shape)
  arrangement.counting_shapes(position, others, bits, from)
  arrangement.counting_shapes(others.plus(bits, to, shape), others, bits, to)
}

// No slide makes an arrangement illegal, and the block has the same room as it had before.
pub proof fn sliding(puzzle: Puzzle, position: Arrangement, from: Int, to: Int) {
  require can_put(puzzle, position, from, to)
  claim is_legal(puzzle, slid(puzzle, position, from, to))
  claim slid(puzzle, position, from, to).block_at(puzzle.bits, to)
    == position.block_at(puzzle.bits, from)
  claim filled(puzzle, slid(puzzle, position, from, to))
    == ~room_for(puzzle, position, from)
      | footprint(puzzle, position.block_at(puzzle.bits, from), to)
  claim room_for(puzzle, slid(puzzle, position, from, to), to) == room_for(puzzle, position, from)
  claim every next in 0..64 {
    slid(puzzle, slid(puzzle, position, from, to), to, next) == slid(puzzle, position, from, next)
  }

  after = slid(puzzle, position, from, to)
  room = room_for(puzzle, position, from)
  cells = footprint(puzzle, position.block_at(puzzle.bits, from), to)
  lifting_a_block(puzzle, position, from)
  putting_a_block(puzzle, position, from, to)
  prove lies_flat(puzzle, position)
  prove every a in 0..64 {
    cells_at(puzzle, after, a)
      == if a == to { cells } else if a == from { 0 } else { cells_at(puzzle, position, a) }
  }

  prove every a in 0..64 { a == to or cells_at(puzzle, after, a) & cells == 0 } by {
    grid.staying_apart(cells_at(puzzle, position, a), room, cells)
  }

  prove lies_flat(puzzle, after)
  filling_after_a_slide(puzzle, position, after, from, to, cells)
  arrangement.removing_a_block(position, puzzle.bits, from)
  arrangement.removing_a_block(after, puzzle.bits, to)
  arrangement.same_blocks_same_words(
    position.minus(puzzle.bits, from),
    after.minus(puzzle.bits, to),
    puzzle.bits,
  )
}

proof fn filling_after_a_slide(
  puzzle: Puzzle,
  position: Arrangement,
  after: Arrangement,
  from: Cell,
  to: Cell,
  cells: Cells,
) {
  require every a in 0..64 {
    cells_at(puzzle, after, a)
      == if a == to { cells } else if a == from { 0 } else { cells_at(puzzle, position, a) }
  }

  require from == to or cells_at(puzzle, position, to) == 0
  require every a in 0..64 {
    a == from or cells_at(puzzle, position, a) & room_for(puzzle, position, from) == 0
  }

  require room_for(puzzle, position, from) & ~puzzle.floor == 0
  claim filled(puzzle, after) == ~room_for(puzzle, position, from) | cells

  room = room_for(puzzle, position, from)
  prove every cell in 0..64 {
    has(filled(puzzle, after), cell) == (not has(room, cell) or has(cells, cell))
  } by {
    prove has(room, cell)
      == (not has(filled(puzzle, position), cell) or has(cells_at(puzzle, position, from), cell))
    prove every a in 0..64 {
      if a != from and has(cells_at(puzzle, position, a), cell) {
        not has(room, cell) and has(cells_at(puzzle, after, a), cell)
      }
    }
  }

  grid.same_cells(filled(puzzle, after), ~room | cells)
}

pub proof fn adjacent_cells(puzzle: Puzzle, cells: Cells) {
  claim every b in 0..64 {
    has(puzzle.grid.neighbors(cells), b)
      == any a in 0..64 { has(cells, a) and are_adjacent(puzzle, a, b) }
  } by {
    width = puzzle.grid.width
    prove if b > 0 and b % width != 0 { are_adjacent(puzzle, b - 1, b) }
  }
}

pub proof fn stepping_back(puzzle: Puzzle, a: Int, b: Int) {
  claim are_adjacent(puzzle, a, b) == are_adjacent(puzzle, b, a)
}

pub proof fn traveling(puzzle: Puzzle, shape: Int, room: Cells, from: Cell) {
  claim can_travel(puzzle, shape, room, from, from)
  claim every a in 0..64 {
    every b in 0..64 {
      if can_travel(puzzle, shape, room, from, a)
          and are_adjacent(puzzle, a, b)
          and fits(puzzle, shape, room, b) {
        can_travel(puzzle, shape, room, from, b)
      }
    }
  }
}

pub proof fn penning(puzzle: Puzzle, shape: Int, room: Cells, from: Cell, pen: Cells) {
  require has(pen, from), is_pen(puzzle, shape, room, pen)
  claim every to in 0..64 {
    if can_travel(puzzle, shape, room, from, to) { has(pen, to) }
  }
}

pub proof fn traveling_back(puzzle: Puzzle, shape: Int, room: Cells, from: Cell, to: Cell) {
  require fits(puzzle, shape, room, from), can_travel(puzzle, shape, room, from, to)
  claim can_travel(puzzle, shape, room, to, from)

  pen = cells_where(
    cell => fits(puzzle, shape, room, cell) and can_travel(puzzle, shape, room, cell, from)
  )
  prove every a in 0..64 {
    every b in 0..64 {
      if has(pen, a) and are_adjacent(puzzle, a, b) and fits(puzzle, shape, room, b) { has(pen, b) }
    }
  } by {
    stepping_back(puzzle, a, b)
    traveling_on(puzzle, shape, room, b, a, from)
  }

  penning(puzzle, shape, room, from, pen)
}

pub proof fn traveling_on(puzzle: Puzzle, shape: Int, room: Cells, a: Int, b: Int, c: Int) {
  claim if can_travel(puzzle, shape, room, a, b) and can_travel(puzzle, shape, room, b, c) {
    can_travel(puzzle, shape, room, a, c)
  }
}

pub proof fn making_a_slide(
  puzzle: Puzzle,
  metric: Metric,
  position: Arrangement,
  from: Int,
  to: Int,
) {
  require is_legal(puzzle, position), can_slide(puzzle, metric, position, from, to)
  claim can_put(puzzle, position, from, to)
  claim is_neighbor(puzzle, metric, position, slid(puzzle, position, from, to))
  claim is_legal(puzzle, slid(puzzle, position, from, to))
  claim can_slide(puzzle, :moves, position, from, to)
  claim can_slide(puzzle, metric, slid(puzzle, position, from, to), to, from)
  claim slid(puzzle, slid(puzzle, position, from, to), to, from) == position

  (shape, room) = (position.block_at(puzzle.bits, from), room_for(puzzle, position, from))
  lifting_a_block(puzzle, position, from)
  sliding(puzzle, position, from, to)
  stepping_back(puzzle, from, to)
  traveling_back(puzzle, shape, room, from, to)
}

// Any slide can be undone.
pub proof fn being_neighbors(
  puzzle: Puzzle,
  metric: Metric,
  position: Arrangement,
  next: Arrangement,
) {
  require is_legal(puzzle, position), is_neighbor(puzzle, metric, position, next)
  claim is_legal(puzzle, next) and is_neighbor(puzzle, metric, next, position)
  claim is_neighbor(puzzle, :moves, position, next)

  prove every from in 0..64 {
    every to in 0..64 {
      if can_slide(puzzle, metric, position, from, to)
          and next == slid(puzzle, position, from, to) {
        is_legal(puzzle, next)
          and is_neighbor(puzzle, metric, next, position)
          and is_neighbor(puzzle, :moves, position, next)
      }
    }
  } by {
    making_a_slide(puzzle, metric, position, from, to)
    making_a_slide(puzzle, metric, next, to, from)
    making_a_slide(puzzle, :moves, position, from, to)
  }
}

// A block that has no step has no move.
pub proof fn having_no_step(puzzle: Puzzle, metric: Metric, position: Arrangement, anchor: Cell) {
  require every to in 0..64 { not can_slide(puzzle, :steps, position, anchor, to) }
  claim every to in 0..64 { not can_slide(puzzle, metric, position, anchor, to) }

  (shape, room) = (position.block_at(puzzle.bits, anchor), room_for(puzzle, position, anchor))
  prove every to in 0..64 {
    can_slide(puzzle, :steps, position, anchor, to)
      == (are_adjacent(puzzle, anchor, to) and fits(puzzle, shape, room, to))
  }

  prove every cell in 0..64 { has(only(anchor), cell) == (cell == anchor) }
  penning(puzzle, shape, room, anchor, only(anchor))
}

// The cells that have a wall, or a block whose anchor isn't among those that are `left_out`.
pub spec fn filled_apart_from(puzzle: Puzzle, position: Arrangement, left_out: Cells) -> Cells {
  opaque

  claim every cell in 0..64 {
    has(result, cell)
      == (not has(puzzle.floor, cell) or any anchor in 0..64 {
        not has(left_out, anchor) and has(cells_at(puzzle, position, anchor), cell)
      })
  }

  cells_where(
    cell => not has(puzzle.floor, cell) or any anchor in 0..64 {
      not has(left_out, anchor) and has(cells_at(puzzle, position, anchor), cell)
    }
  )
}

pub proof fn filling_none_or_all(puzzle: Puzzle, position: Arrangement) {
  claim filled_apart_from(puzzle, position, position.anchors) == ~puzzle.floor
  claim filled_apart_from(puzzle, position, 0) == filled(puzzle, position)

  grid.same_cells(filled_apart_from(puzzle, position, position.anchors), ~puzzle.floor)
}

pub proof fn filling_one_more(
  puzzle: Puzzle,
  position: Arrangement,
  left_out: Cells,
  anchor: Cell,
) {
  require is_legal(puzzle, position), has(position.anchors, anchor)
  claim is_home(puzzle, position.block_at(puzzle.bits, anchor), anchor)
  claim filled_apart_from(puzzle, position, left_out & ~only(anchor))
    == filled_apart_from(puzzle, position, left_out) | cells_at(puzzle, position, anchor)

  (before, cells) =
    (filled_apart_from(puzzle, position, left_out), cells_at(puzzle, position, anchor))
  prove every a in 0..64 {
    has(left_out & ~only(anchor), a) == (a != anchor and has(left_out, a))
  }

  grid.same_cells(filled_apart_from(puzzle, position, left_out & ~only(anchor)), before | cells)
}

// A slide empties the block's old cells and fills its new ones, even where the two overlap.
pub proof fn toggling_cells(puzzle: Puzzle, position: Arrangement, from: Cell, to: Cell) {
  require can_put(puzzle, position, from, to)
  claim is_home(puzzle, position.block_at(puzzle.bits, from), from)
  claim filled(puzzle, slid(puzzle, position, from, to))
    == filled(puzzle, position)
      ^ cells_at(puzzle, position, from)
      ^ footprint(puzzle, position.block_at(puzzle.bits, from), to)

  lifting_a_block(puzzle, position, from)
  sliding(puzzle, position, from, to)
  (full, own) = (filled(puzzle, position), cells_at(puzzle, position, from))
  cells = footprint(puzzle, position.block_at(puzzle.bits, from), to)
  prove if own & ~full == 0 and cells & ~(~full | own) == 0 {
    ~(~full | own) | cells == full ^ own ^ cells
  } by bits
}

// If another block can make the same slide before a step and after it, the two go in either order.
pub proof fn changing_the_order(
  puzzle: Puzzle,
  metric: Metric,
  position: Arrangement,
  from: Cell,
  to: Cell,
  a: Cell,
  b: Cell,
) {
  require is_legal(puzzle, position), can_slide(puzzle, :steps, position, from, to), a != from
  require can_slide(puzzle, metric, position, a, b),
    can_slide(puzzle, metric, slid(puzzle, position, from, to), a, b)
  claim is_neighbor(
    puzzle,
    metric,
    slid(puzzle, position, a, b),
    slid(puzzle, slid(puzzle, position, from, to), a, b),
  )

  (stepped, other) = (slid(puzzle, position, from, to), slid(puzzle, position, a, b))
  making_a_slide(puzzle, :steps, position, from, to)
  making_a_slide(puzzle, metric, position, a, b)
  putting_a_block(puzzle, position, from, to)
  putting_a_block(puzzle, position, a, b)
  putting_a_block(puzzle, stepped, a, b)
  prove stepped.block_at(puzzle.bits, a) == position.block_at(puzzle.bits, a)
  sliding(puzzle, position, from, to)
  sliding(puzzle, position, a, b)
  lifting_a_block(puzzle, position, from)
  keeping_room(
    filled(puzzle, position),
    cells_at(puzzle, position, from),
    footprint(puzzle, position.block_at(puzzle.bits, from), to),
    cells_at(puzzle, position, a),
    footprint(puzzle, position.block_at(puzzle.bits, a), b),
  )
  prove are_adjacent(puzzle, from, to) and can_slide(puzzle, :steps, other, from, to)
  making_a_slide(puzzle, metric, other, from, to)
  putting_a_block(puzzle, other, from, to)
  arrangement.same_blocks_same_words(
    slid(puzzle, other, from, to),
    slid(puzzle, stepped, a, b),
    puzzle.bits,
  )
}

proof fn keeping_room(full: Cells, own: Cells, next: Cells, other: Cells, other_next: Cells) {
  require next & ~(~full | own) == 0, other & (~full | own) == 0
  require other_next & ~(~(~(~full | own) | next) | other) == 0
  claim next & ~(~(~(~full | other) | other_next) | own) == 0 by bits
}

// A block can't slide at all without entering a cell that isn't its own.
pub proof fn leaving_its_cells(puzzle: Puzzle, shape: Int, from: Cell, to: Cell) {
  require is_home(puzzle, shape, from), fits(puzzle, shape, footprint(puzzle, shape, from), to)
  claim from == to

  outline = puzzle.shapes[shape].outline.cells
  lying_at_home(puzzle, shape, to)
  last = 63 - outline.leading_zeros()
  prove has(outline, last)
    and every cell in 0..64 { cell <= last or not has(outline, cell) } by bits
}

pub proof fn having_more_room(
  puzzle: Puzzle,
  shape: Int,
  room: Cells,
  more: Cells,
  from: Cell,
  to: Cell,
) {
  require room & ~more == 0,
    fits(puzzle, shape, room, to),
    can_travel(puzzle, shape, room, from, to)
  claim fits(puzzle, shape, more, to) and can_travel(puzzle, shape, more, from, to)

  prove every anchor in 0..64 {
    if fits(puzzle, shape, room, anchor) { fits(puzzle, shape, more, anchor) }
  }

  prove every pen: Cells {
    if is_pen(puzzle, shape, more, pen) { is_pen(puzzle, shape, room, pen) }
  }
}

// Two moves of one block come to one move, or to none.
pub proof fn moving_again(puzzle: Puzzle, position: Arrangement, from: Cell, to: Cell, next: Cell) {
  require is_legal(puzzle, position), can_slide(puzzle, :moves, position, from, to)
  require can_slide(puzzle, :moves, slid(puzzle, position, from, to), to, next)
  claim slid(puzzle, slid(puzzle, position, from, to), to, next)
    == slid(puzzle, position, from, next)
  claim if next == from {
    slid(puzzle, position, from, next) == position
  } else {
    can_slide(puzzle, :moves, position, from, next)
  }

  making_a_slide(puzzle, :moves, position, from, to)
  sliding(puzzle, position, from, to)
  traveling_on(
    puzzle,
    position.block_at(puzzle.bits, from),
    room_for(puzzle, position, from),
    from,
    to,
    next,
  )
}
