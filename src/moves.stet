// Finds the ways that the blocks of an arrangement can slide.
part proofs/moves

import ./arrangement { Arrangement, ShapeId, max_shapes }
import ./grid { Cell, Cells, each_cell, first, has, only }
import ./puzzle { Puzzle, Shape }
import ./rules {
  are_adjacent, can_slide, can_travel, cells_at, filled, fits, footprint, is_home, is_legal,
  is_neighbor, is_pen, room_for, slid,
}

// What a par counts. A move slides one block any distance, and a step slides it by one cell.
pub table Metric | unit: Str {
  moves          | "move"
  steps          | "step"
}

// Replaces `found` with the arrangements that are one move, or one step, from the given one.
pub inline fn list_neighbors(
  puzzle: Puzzle,
  metric: Metric,
  position: Arrangement,
  edit found: List<Arrangement>,
) {
  proved require is_legal(puzzle, position)
  claim every next in found { is_neighbor(puzzle, metric, position, next) }
  claim every next: Arrangement {
    if is_neighbor(puzzle, metric, position, next) { found.has(next) }
  }

  found.clear()
  empty = empty_cells(puzzle, position)
  var rest = position
  while rest.anchors != 0 {
    invariant rest.is_part_of(puzzle.bits, position)
    invariant lists_slides(puzzle, metric, position, ~rest.anchors, found)

    spec waiting = rest.anchors
    (anchor, shape) = rest.take_first(puzzle.bits)
    others = position.without_block(puzzle.bits, anchor)
    var targets = targets_of(puzzle, metric, position, empty, anchor, shape)
    while targets != 0 {
      invariant every next in found { is_neighbor(puzzle, metric, position, next) }
      invariant lists_slides(puzzle, metric, position, ~waiting, found)
      invariant every to in 0..64 {
        if has(targets, to) { can_slide(puzzle, metric, position, anchor, to) }
      }

      invariant every to in 0..64 {
        if can_slide(puzzle, metric, position, anchor, to) and not has(targets, to) {
          found.has(slid(puzzle, position, anchor, to))
        }
      }

      target = grid.take_first(edit targets)
      proof rules.making_a_slide(puzzle, metric, position, anchor, target)
      found.push(others.with_block(puzzle.bits, target, shape))
    }
  }
}

pub fn neighbors_of(puzzle: Puzzle, metric: Metric, position: Arrangement) -> List<Arrangement> {
  proved require is_legal(puzzle, position)
  claim every next in result { is_neighbor(puzzle, metric, position, next) }

  var found = List<Arrangement>()
  list_neighbors(puzzle, metric, position, edit found)
  found
}

pub inline fn empty_cells(puzzle: Puzzle, position: Arrangement) -> Cells {
  proved require is_legal(puzzle, position)
  claim result == ~filled(puzzle, position)

  proof rules.filling_none_or_all(puzzle, position)
  var empty = puzzle.floor, rest = position
  while rest.anchors != 0 {
    invariant rest.is_part_of(puzzle.bits, position)
    invariant ~empty == rules.filled_apart_from(puzzle, position, rest.anchors)

    spec waiting = rest.anchors
    (anchor, shape) = rest.take_first(puzzle.bits)
    proof rules.filling_one_more(puzzle, position, waiting, anchor)
    cells = puzzle.cells_of(anchor, shape)
    prove ~(empty & ~cells) == ~empty | cells by bits
    empty &= ~cells
  }

  empty
}

inline fn targets_of(
  puzzle: Puzzle,
  metric: Metric,
  position: Arrangement,
  empty: Cells,
  anchor: Cell,
  shape: ShapeId,
) -> Cells {
  proved require is_legal(puzzle, position), empty == ~filled(puzzle, position)
  proved require position.block_at(puzzle.bits, anchor) == shape
  claim every to in 0..64 {
    has(result, to) == can_slide(puzzle, metric, position, anchor, to)
  }

  proof rules.lifting_a_block(puzzle, position, anchor)
  cells = puzzle.cells_of(anchor, shape)
  if cells & beside(puzzle, empty) == 0 {
    proof being_boxed_in(puzzle, metric, position, anchor)
    return 0
  }

  open = open_anchors(puzzle, shape, empty | cells)
  match metric {
    :steps => {
      proof rules.adjacent_cells(puzzle, only(anchor))
      puzzle.grid.neighbors(only(anchor)) & open
    }
    :moves => {
      reached = puzzle.grid.reachable(only(anchor), open)
      proof flooding(puzzle, shape, empty | cells, anchor, open, reached)
      reached & ~only(anchor)
    }
  }
}

// Returns the cells that are next to the given ones. Unlike `Grid.neighbors`, it lets rows wrap
// around, which does no harm in a quick test.
inline fn beside(puzzle: Puzzle, cells: Cells) -> Cells {
  row = puzzle.grid.width - 1
  (cells <<% 1) | (cells >> 1) | ((cells <<% row) <<% 1) | ((cells >> row) >> 1)
}

// Returns the anchors at which a shape would fit in the given room.
pub inline fn open_anchors(puzzle: Puzzle, shape: ShapeId, room: Cells) -> Cells {
  claim every anchor in 0..64 { has(result, anchor) == fits(puzzle, shape, room, anchor) } by {
    fitting_cell_by_cell(puzzle, shape, room, anchor)
  }

  fitting_anchors(puzzle.shapes[shape], room)
}

// Nothing is proved of how a drawing is read or a seed is made, so a search checks where it begins.
pub fn check_legal(puzzle: Puzzle, position: Arrangement) -> Bool {
  claim if result { is_legal(puzzle, position) }

  count = position.anchors.count_ones()
  if count != puzzle.drawn.anchors.count_ones() or not position.has_clear_end(puzzle.bits) {
    return false
  }

  var taken: Cells = 0, counts = [0; max_shapes], rest = position
  while rest.anchors != 0 {
    invariant rest.is_part_of(puzzle.bits, position)
      and lies_flat_apart_from(puzzle, position, rest.anchors, taken)
    invariant every shape in 0..16 {
      counts[shape] + rest.count_of(puzzle.bits, shape) == position.count_of(puzzle.bits, shape)
    }

    spec before = rest
    (anchor, shape) = rest.take_first(puzzle.bits)
    if shape >= puzzle.shapes.size or not has(puzzle.shapes[shape].homes, anchor) { return false }
    cells = puzzle.cells_of(anchor, shape)
    if cells & taken != 0 { return false }
    proof laying_one_more(puzzle, position, before.anchors, taken, anchor)
    proof arrangement.removing_a_block(before, puzzle.bits, anchor)
    proof arrangement.counting_shapes(before, rest, puzzle.bits, anchor)
    taken |= cells
    counts[shape] += 1
  }

  prove every cell in 0..64 { rest.block_at(puzzle.bits, cell) == arrangement.no_block }
  prove every shape in 0..16 { rest.count_of(puzzle.bits, shape) == 0 }
  every shape in 0..puzzle.shapes.size { counts[shape] == puzzle.shapes[shape].labels.size }
}

// Tests all 64 anchors at once, by shifting each of the shape's cells back onto its anchor.
pub inline fn fitting_anchors(shape: Shape, free: Cells) -> Cells {
  // A block fits exactly where it lies in the tray and all of its cells are free.
  claim every anchor in 0..64 {
    has(result, anchor)
      == (has(shape.homes, anchor) and every offset in 0..64 {
        if has(shape.outline.cells, offset) { has(free, anchor + offset) }
      })
  }

  var anchors = shape.homes
  each_cell(shape.outline.cells, offset => { anchors &= free >> offset })
  anchors
}
