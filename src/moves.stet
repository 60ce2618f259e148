// Finds the ways that the blocks of an arrangement can slide.
import ./arrangement { Arrangement, ShapeId }
import ./grid { Cell, Cells, each_cell, has, only }
import ./puzzle { Puzzle, Shape }

// What a par counts. A move slides one block any distance, and a step slides it by one cell.
pub table Metric | unit: Str {
  moves          | "move"
  steps          | "step"
}

// Visits each arrangement that's one move, or one step, from the given one.
pub inline fn each_neighbor(
  puzzle: Puzzle,
  metric: Metric,
  position: Arrangement,
  visit: fn(Arrangement),
) {
  each_loose_block(puzzle, position, (anchor, shape, open) => {
    targets = match metric {
      :steps => puzzle.grid.neighbors(only(anchor)) & open
      :moves => puzzle.grid.reachable(only(anchor), open) & ~only(anchor)
    }

    others = position.without_block(puzzle.bits, anchor)
    each_cell(targets, target => visit(others.with_block(puzzle.bits, target, shape)))
  })
}

// Visits each block that touches an empty cell, with the anchors at which it would fit if it were
// lifted out.
pub inline fn each_loose_block(
  puzzle: Puzzle,
  position: Arrangement,
  visit: fn(Cell, ShapeId, Cells),
) {
  var empty = puzzle.floor
  position.each_block(puzzle.bits, (anchor, shape) => { empty &= ~puzzle.cells_of(anchor, shape) })
  beside_empty = puzzle.grid.neighbors(empty)
  position.each_block(puzzle.bits, (anchor, shape) => {
    cells = puzzle.cells_of(anchor, shape)
    if cells & beside_empty != 0 {
      visit(anchor, shape, fitting_anchors(puzzle.shapes[shape], empty | cells))
    }
  })
}

// Tests all 64 anchors at once, by shifting each of the shape's cells back onto its anchor.
pub inline fn fitting_anchors(shape: Shape, free: Cells) -> Cells {
  // A block fits exactly where it lies in the tray and all of its cells are free.
  claim every anchor in 0..64 {
    has(result, anchor)
      == (has(shape.homes, anchor) and every offset in 0..64 {
        if has(shape.outline.cells, offset) { has(free, anchor + offset) }
      })
  }

  var anchors = shape.homes
  each_cell(shape.outline.cells, offset => { anchors &= free >> offset })
  anchors
}
