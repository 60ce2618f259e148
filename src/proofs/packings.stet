// Why choosing cell by cell misses no arrangement.
part of packings

spec fn covered(puzzle: Puzzle, blocks: Arrangement) -> Cells {
  opaque

  claim every cell in 0..64 {
    has(result, cell) == any anchor in 0..64 { has(cells_at(puzzle, blocks, anchor), cell) }
  }

  grid.cells_where(cell => any anchor in 0..64 { has(cells_at(puzzle, blocks, anchor), cell) })
}

// Says that these are just the blocks that are left to place.
spec fn are_laid_out(puzzle: Puzzle, unplaced: [u8; max_shapes], blocks: Arrangement) -> Bool {
  blocks.is_packed(puzzle.bits) and rules.lies_flat(puzzle, blocks) and every shape in 0..16 {
    shape >= puzzle.shapes.size or blocks.count_of(puzzle.bits, shape) == Int(unplaced[shape])
  }
}

// Says that these blocks are one way to finish.
pub spec fn Rest.is_finished_by(self, puzzle: Puzzle, blocks: Arrangement) -> Bool {
  opaque

  claim if result { blocks.is_packed(puzzle.bits) }

  are_laid_out(puzzle, @unplaced, blocks)
    and covered(puzzle, blocks) & ~@free == 0
    and (@free & ~covered(puzzle, blocks)).count_ones() == @gaps
}

proof fn covering(puzzle: Puzzle, blocks: Arrangement, anchor: Cell) {
  require rules.lies_flat(puzzle, blocks), has(blocks.anchors, anchor)
  claim cells_at(puzzle, blocks, anchor) & ~covered(puzzle, blocks) == 0
  claim has(covered(puzzle, blocks), anchor) and has(cells_at(puzzle, blocks, anchor), anchor)
  claim cells_at(puzzle, blocks, anchor) & ~puzzle.floor == 0

  rules.lying_at_home(puzzle, blocks.block_at(puzzle.bits, anchor), anchor)
  grid.same_cells(cells_at(puzzle, blocks, anchor) & ~covered(puzzle, blocks), 0)
}

proof fn covering_nothing(puzzle: Puzzle, blocks: Arrangement) {
  require blocks.anchors == 0
  claim covered(puzzle, blocks) == 0
  claim every shape in 0..16 { blocks.count_of(puzzle.bits, shape) == 0 }
}

spec fn one_fewer(unplaced: [u8; max_shapes], shape: ShapeId) -> [u8; max_shapes] {
  claim every other in 0..16 {
    Int(result[other])
      == if other == shape { max(Int(unplaced[other]) - 1, 0) } else { Int(unplaced[other]) }
  }

  var fewer = unplaced
  if fewer[shape] > 0 { fewer[shape] -= 1 }
  fewer
}

proof fn uncovering(
  puzzle: Puzzle,
  unplaced: [u8; max_shapes],
  blocks: Arrangement,
  anchor: Cell,
  shape: ShapeId,
) {
  require are_laid_out(puzzle, unplaced, blocks), blocks.block_at(puzzle.bits, anchor) == shape
  claim unplaced[shape] > 0 and rules.is_home(puzzle, shape, anchor)
  claim are_laid_out(puzzle, one_fewer(unplaced, shape), blocks.minus(puzzle.bits, anchor))
  claim blocks.minus(puzzle.bits, anchor).block_count() == blocks.block_count() - 1
  claim covered(puzzle, blocks.minus(puzzle.bits, anchor))
    == covered(puzzle, blocks) & ~cells_at(puzzle, blocks, anchor)

  (others, own) = (blocks.minus(puzzle.bits, anchor), cells_at(puzzle, blocks, anchor))
  arrangement.removing_a_block(blocks, puzzle.bits, anchor)
  arrangement.counting_shapes(blocks, others, puzzle.bits, anchor)
  prove every a in 0..64 {
    cells_at(puzzle, others, a) == if a == anchor { 0 } else { cells_at(puzzle, blocks, a) }
  }

  prove rules.lies_flat(puzzle, others)
  prove every cell in 0..64 {
    has(covered(puzzle, others), cell)
      == (has(covered(puzzle, blocks), cell) and not has(own, cell))
  } by {
    prove every a in 0..64 {
      a == anchor or not (has(own, cell) and has(cells_at(puzzle, blocks, a), cell))
    } by {
      grid.combining(own, cells_at(puzzle, blocks, a))
    }
  }

  grid.same_cells(covered(puzzle, others), covered(puzzle, blocks) & ~own)
}

// The cells that the blocks of the first shapes take up.
spec fn area_of(puzzle: Puzzle, unplaced: [u8; max_shapes], count: Int) -> Int {
  if count <= 0 or count > min(puzzle.shapes.size, max_shapes) { return 0 }
  area_of(puzzle, unplaced, count - 1)
    + Int(unplaced[count - 1]) * puzzle.shapes[count - 1].outline.cells.count_ones()
}

proof fn taking_area(puzzle: Puzzle, unplaced: [u8; max_shapes], shape: ShapeId, count: Int) {
  require unplaced[shape] > 0, shape < puzzle.shapes.size, 0 <= count <= puzzle.shapes.size
  claim area_of(puzzle, one_fewer(unplaced, shape), count)
    == area_of(puzzle, unplaced, count)
      - if shape < count { puzzle.shapes[shape].outline.cells.count_ones() } else { 0 }

  if count > 0 { taking_area(puzzle, unplaced, shape, count - 1) }
}

proof fn measuring(puzzle: Puzzle, unplaced: [u8; max_shapes], blocks: Arrangement) {
  require are_laid_out(puzzle, unplaced, blocks)
  decreases blocks.block_count()
  claim covered(puzzle, blocks).count_ones() == area_of(puzzle, unplaced, puzzle.shapes.size)

  if blocks.anchors == 0 {
    covering_nothing(puzzle, blocks)
    prove every count in 0..=puzzle.shapes.size { area_of(puzzle, unplaced, count) == 0 }
  } else {
    anchor = first(blocks.anchors)
    shape = blocks.block_at(puzzle.bits, anchor)
    covering(puzzle, blocks, anchor)
    uncovering(puzzle, unplaced, blocks, anchor, shape)
    measuring(puzzle, one_fewer(unplaced, shape), blocks.minus(puzzle.bits, anchor))
    taking_area(puzzle, unplaced, shape, puzzle.shapes.size)
    grid.counting_part(covered(puzzle, blocks), cells_at(puzzle, blocks, anchor))
    rules.lying_at_home(puzzle, shape, anchor)
    grid.counting_shifted(puzzle.shapes[shape].outline.cells, anchor)
  }
}

pub spec fn Rest.is_whole(self, puzzle: Puzzle) -> Bool {
  @free == puzzle.floor
    and @gaps == puzzle.floor.count_ones() - area_of(puzzle, @unplaced, puzzle.shapes.size)
    and every shape in 0..puzzle.shapes.size {
      Int(@unplaced[shape]) == puzzle.shapes[shape].labels.size
    }
}

// Every legal arrangement finishes the empty tray.
pub proof fn beginning(puzzle: Puzzle, rest: Rest, blocks: Arrangement) {
  require rest.is_whole(puzzle), rules.is_legal(puzzle, blocks)
  claim rest.is_finished_by(puzzle, blocks)

  measuring(puzzle, rest.unplaced, blocks)
  prove every anchor in 0..64 { cells_at(puzzle, blocks, anchor) & ~puzzle.floor == 0 } by {
    if has(blocks.anchors, anchor) { covering(puzzle, blocks, anchor) }
  }

  grid.counting_part(puzzle.floor, covered(puzzle, blocks))
}

pub proof fn being_done(puzzle: Puzzle, rest: Rest, blocks: Arrangement) {
  require rest.is_finished_by(puzzle, blocks)
  claim rest.is_done() == (blocks.anchors == 0)
  claim if rest.is_done() { blocks == Arrangement {} }

  grid.counting_part(rest.free, covered(puzzle, blocks))
  if blocks.anchors == 0 {
    covering_nothing(puzzle, blocks)
  } else {
    prove has(blocks.anchors, first(blocks.anchors))
    covering(puzzle, blocks, first(blocks.anchors))
    cells = covered(puzzle, blocks)
    prove cells != 0
    prove cells.count_ones() > 0 by bits
  }
}

// If the first undecided cell is an anchor, it's the first one, and its block can be placed.
pub proof fn placing(puzzle: Puzzle, rest: Rest, blocks: Arrangement, shape: ShapeId, after: Rest) {
  require rest.is_finished_by(puzzle, blocks),
    rest.free != 0,
    blocks.block_at(puzzle.bits, first(rest.free)) == shape
  claim blocks.anchors != 0 and first(blocks.anchors) == first(rest.free)
  claim rest.unplaced[shape] > 0 and rules.fits(puzzle, shape, rest.free, first(rest.free))
  claim if rest.leaves(puzzle, first(rest.free), shape, after) {
    after.is_finished_by(puzzle, blocks.minus(puzzle.bits, first(rest.free)))
  }

  cell = first(rest.free)
  anchors_are_free(puzzle, rest, blocks)
  (anchors, free) = (blocks.anchors, rest.free)
  prove has(anchors, cell) and anchors & ~free == 0
  prove anchors != 0 and anchors.trailing_zeros() == free.trailing_zeros() by bits
  covering(puzzle, blocks, cell)
  uncovering(puzzle, rest.unplaced, blocks, cell, shape)
  (all, own) = (covered(puzzle, blocks), cells_at(puzzle, blocks, cell))
  prove own & ~all == 0 and all & ~free == 0
  prove own & ~free == 0
    and (all & ~own) & ~(free & ~own) == 0
    and (free & ~own) & ~(all & ~own) == free & ~all by bits
}

pub spec fn Rest.leaves(self, puzzle: Puzzle, anchor: Cell, shape: ShapeId, after: Rest) -> Bool {
  after.free == @free & ~rules.footprint(puzzle, shape, anchor)
    and after.gaps == @gaps
    and after.unplaced == one_fewer(@unplaced, shape)
}

proof fn anchors_are_free(puzzle: Puzzle, rest: Rest, blocks: Arrangement) {
  require rest.is_finished_by(puzzle, blocks)
  claim blocks.anchors & ~rest.free == 0

  prove every anchor in 0..64 {
    if has(blocks.anchors, anchor) { has(rest.free, anchor) }
  } by {
    covering(puzzle, blocks, anchor)
  }
}

// If it isn't an anchor, it's a gap.
pub proof fn leaving_a_gap(puzzle: Puzzle, rest: Rest, blocks: Arrangement) {
  require rest.is_finished_by(puzzle, blocks),
    rest.free != 0,
    not has(blocks.anchors, first(rest.free))
  claim rest.gaps > 0
  claim Rest {
    ..rest,
    free: rest.free & ~only(first(rest.free)),
    gaps: rest.gaps - 1,
  }.is_finished_by(puzzle, blocks)

  (cell, free, all) = (first(rest.free), rest.free, covered(puzzle, blocks))
  anchors_are_free(puzzle, rest, blocks)
  prove has(free, cell) and every other in 0..64 { other >= cell or not has(free, other) } by bits
  prove every anchor in 0..64 {
    if has(blocks.anchors, anchor) { not has(cells_at(puzzle, blocks, anchor), cell) }
  } by {
    prove has(free, anchor) and cell < anchor
    grid.shifting(puzzle.shapes[blocks.block_at(puzzle.bits, anchor)].outline.cells, anchor)
  }

  prove not has(all, cell) and all & ~free == 0
  gaps = (free & ~only(cell)) & ~all
  prove not has(gaps, cell)
    and gaps | only(cell) == free & ~all
    and all & ~(free & ~only(cell)) == 0 by bits
  arrangement.counting_an_anchor(gaps, cell)
}

// Says that no block of the first shapes lies on these cells, in any way to finish.
spec fn Rest.leaves_bare(self, puzzle: Puzzle, cells: Cells, count: Int) -> Bool {
  opaque

  claim if count == 0 and cells == @free { result }

  cells & ~@free == 0 and every blocks: Arrangement {
    every anchor in 0..64 {
      if @is_finished_by(puzzle, blocks) and blocks.block_at(puzzle.bits, anchor) < count {
        cells_at(puzzle, blocks, anchor) & cells == 0
      }
    }
  }
}

proof fn finding_a_place(
  puzzle: Puzzle,
  rest: Rest,
  blocks: Arrangement,
  anchor: Cell,
  shape: ShapeId,
) {
  require rest.is_finished_by(puzzle, blocks), blocks.block_at(puzzle.bits, anchor) == shape
  claim rest.unplaced[shape] > 0 and rules.fits(puzzle, shape, rest.free, anchor)

  covering(puzzle, blocks, anchor)
  uncovering(puzzle, rest.unplaced, blocks, anchor, shape)
  grid.staying_apart(~rest.free, covered(puzzle, blocks), cells_at(puzzle, blocks, anchor))
}

proof fn having_nowhere_to_go(puzzle: Puzzle, rest: Rest, shape: ShapeId) {
  require shape < puzzle.shapes.size,
    rest.unplaced[shape] > 0,
    every anchor in 0..64 { not rules.fits(puzzle, shape, rest.free, anchor) }
  claim every blocks: Arrangement {
    if rest.is_finished_by(puzzle, blocks) { false }
  } by {
    prove every anchor in 0..64 {
      if blocks.block_at(puzzle.bits, anchor) == shape { false }
    } by {
      finding_a_place(puzzle, rest, blocks, anchor, shape)
    }

    prove blocks.count_of(puzzle.bits, shape) == 0
  }
}

proof fn ruling_out_a_shape(
  puzzle: Puzzle,
  rest: Rest,
  cells: Cells,
  shape: ShapeId,
  fewer: Cells,
) {
  require rest.leaves_bare(puzzle, cells, shape), fewer & ~cells == 0
  require rest.unplaced[shape] == 0 or every anchor in 0..64 {
    if rules.fits(puzzle, shape, rest.free, anchor) {
      rules.footprint(puzzle, shape, anchor) & fewer == 0
    }
  }

  claim rest.leaves_bare(puzzle, fewer, shape + 1)

  prove every blocks: Arrangement {
    every anchor in 0..64 {
      if rest.is_finished_by(puzzle, blocks) and blocks.block_at(puzzle.bits, anchor) <= shape {
        cells_at(puzzle, blocks, anchor) & fewer == 0
      }
    }
  } by {
    if blocks.block_at(puzzle.bits, anchor) == shape {
      finding_a_place(puzzle, rest, blocks, anchor, shape)
    }
  }
}

proof fn leaving_too_much_bare(puzzle: Puzzle, rest: Rest, cells: Cells) {
  require rest.leaves_bare(puzzle, cells, puzzle.shapes.size)
  claim every blocks: Arrangement {
    if rest.is_finished_by(puzzle, blocks) { cells.count_ones() <= rest.gaps }
  } by {
    prove every anchor in 0..64 { cells_at(puzzle, blocks, anchor) & cells == 0 }
    prove every cell in 0..64 {
      if has(cells, cell) {
        has(rest.free, cell) and not has(covered(puzzle, blocks), cell)
      }
    }

    grid.same_cells(cells & ~(rest.free & ~covered(puzzle, blocks)), 0)
    grid.counting_part(rest.free & ~covered(puzzle, blocks), cells)
  }
}

// Says that no cell is one of the given offsets from any of the anchors.
spec fn is_out_of_reach(cells: Cells, anchors: Cells, offsets: Cells) -> Bool {
  every cell in 0..64 {
    every offset in 0..64 {
      not (has(cells, cell) and has(offsets, offset) and has(anchors, cell - offset))
    }
  }
}
