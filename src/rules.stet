// The rules of the puzzle, in the terms that the claims use. None of this is built into the
// program.
part proofs/routes, proofs/rules

import ./arrangement { Arrangement, no_block }
import ./flat_table { are_distinct }
import ./grid { Cell, Cells, cells_where, has, only }
import ./moves { Metric }
import ./puzzle { Puzzle }

// The cells of a shape that's anchored at a place.
pub spec fn footprint(puzzle: Puzzle, shape: Int, anchor: Int) -> Cells {
  if not is_home(puzzle, shape, anchor) { return 0 }
  puzzle.shapes[shape].outline.cells <<% anchor
}

pub spec fn is_home(puzzle: Puzzle, shape: Int, anchor: Int) -> Bool {
  0 <= shape < puzzle.shapes.size and has(puzzle.shapes[shape].homes, anchor)
}

// The cells of the block that's anchored at a place, if there is one.
pub spec fn cells_at(puzzle: Puzzle, position: Arrangement, anchor: Int) -> Cells {
  footprint(puzzle, position.block_at(puzzle.bits, anchor), anchor)
}

// An arrangement has just the puzzle's blocks. Each lies in the tray, and no two share a cell.
pub spec fn is_legal(puzzle: Puzzle, position: Arrangement) -> Bool {
  opaque

  claim if result {
    position.is_packed(puzzle.bits) and position.block_count() == puzzle.drawn.block_count()
  }

  position.is_packed(puzzle.bits)
    and position.block_count() == puzzle.drawn.block_count()
    and lies_flat(puzzle, position)
    and every shape in 0..puzzle.shapes.size {
      position.count_of(puzzle.bits, shape) == puzzle.shapes[shape].labels.size
    }
}

pub spec fn lies_flat(puzzle: Puzzle, position: Arrangement) -> Bool {
  every a in 0..64 {
    if has(position.anchors, a) {
      is_home(puzzle, position.block_at(puzzle.bits, a), a) and every b in 0..64 {
        a == b or cells_at(puzzle, position, a) & cells_at(puzzle, position, b) == 0
      }
    }
  }
}

// The cells that have a wall or a block.
pub spec fn filled(puzzle: Puzzle, position: Arrangement) -> Cells {
  opaque

  claim every cell in 0..64 {
    has(result, cell)
      == (not has(puzzle.floor, cell)
        or any anchor in 0..64 { has(cells_at(puzzle, position, anchor), cell) })
  }

  cells_where(
    cell => not has(puzzle.floor, cell)
      or any anchor in 0..64 { has(cells_at(puzzle, position, anchor), cell) }
  )
}

// The cells that would be empty if one block were lifted out.
pub spec fn room_for(puzzle: Puzzle, position: Arrangement, anchor: Int) -> Cells {
  ~filled(puzzle, position) | cells_at(puzzle, position, anchor)
}

pub spec fn fits(puzzle: Puzzle, shape: Int, room: Cells, anchor: Int) -> Bool {
  is_home(puzzle, shape, anchor) and footprint(puzzle, shape, anchor) & ~room == 0
}

// One cell is just left of, right of, above or below the other.
pub spec fn are_adjacent(puzzle: Puzzle, a: Int, b: Int) -> Bool {
  opaque

  claim if result { a != b and 0 <= a < 64 and 0 <= b < 64 }

  width = puzzle.grid.width
  0 <= a < 64
    and 0 <= b < 64
    and ((b == a + 1 and b % width != 0)
      or (a == b + 1 and a % width != 0)
      or b == a + width
      or a == b + width)
}

// No step of a shape leads out of this set of anchors.
pub spec fn is_pen(puzzle: Puzzle, shape: Int, room: Cells, pen: Cells) -> Bool {
  every a in 0..64 {
    every b in 0..64 {
      if has(pen, a) and are_adjacent(puzzle, a, b) and fits(puzzle, shape, room, b) { has(pen, b) }
    }
  }
}

// Steps take a shape from one place to another if it can't be penned off from there.
pub spec fn can_travel(puzzle: Puzzle, shape: Int, room: Cells, from: Int, to: Int) -> Bool {
  opaque

  // The first half follows from the second. It's for `stet test --coverage`, which would only try a
  // sample of the pens.
  tightest = tightest_pen(puzzle, shape, room, from)
  (has(tightest, to) or not has(tightest, from) or not is_pen(puzzle, shape, room, tightest))
    and every pen: Cells {
      if has(pen, from) and is_pen(puzzle, shape, room, pen) { has(pen, to) }
    }
}

spec fn tightest_pen(puzzle: Puzzle, shape: Int, room: Cells, from: Int) -> Cells {
  opaque

  open = cells_where(anchor => fits(puzzle, shape, room, anchor))
  var pen = cells_where(anchor => anchor == from)
  for _ in 0..64 { pen |= puzzle.grid.neighbors(pen) & open }
  pen
}

// Says that one step, or one move, takes the block that's anchored at `from` to `to`.
pub spec fn can_slide(
  puzzle: Puzzle,
  metric: Metric,
  position: Arrangement,
  from: Int,
  to: Int,
) -> Bool {
  opaque

  claim if result { has(position.anchors, from) and 0 <= to < 64 and from != to }

  shape = position.block_at(puzzle.bits, from)
  room = room_for(puzzle, position, from)
  from != to and fits(puzzle, shape, room, to) and match metric {
    :steps => are_adjacent(puzzle, from, to)
    :moves => can_travel(puzzle, shape, room, from, to)
  }
}

pub spec fn slid(puzzle: Puzzle, position: Arrangement, from: Int, to: Int) -> Arrangement {
  opaque

  if not (0 <= from < 64 and 0 <= to < 64) { return position }
  position.minus(puzzle.bits, from).plus(puzzle.bits, to, position.block_at(puzzle.bits, from))
}

pub spec fn is_neighbor(
  puzzle: Puzzle,
  metric: Metric,
  position: Arrangement,
  next: Arrangement,
) -> Bool {
  opaque

  any from in 0..64 {
    any to in 0..64 {
      can_slide(puzzle, metric, position, from, to) and next == slid(puzzle, position, from, to)
    }
  }
}

// Each place in the goal has a block of the right shape.
pub spec fn meets_goal(puzzle: Puzzle, position: Arrangement) -> Bool {
  opaque

  every block in puzzle.goal { position.block_at(puzzle.bits, block.anchor) == block.shape }
}

// An arrangement, and then the one after each slide. It can be of any length.
pub spec data Route { positions: List<Arrangement> }

pub spec fn Route.length(self) -> Int { @positions.size - 1 }

pub spec fn Route.joins(
  self,
  puzzle: Puzzle,
  metric: Metric,
  start: Arrangement,
  end: Arrangement,
) -> Bool {
  @positions.size > 0
    and @positions[0] == start
    and @positions[@length()] == end
    and every i in 1..@positions.size {
      is_neighbor(puzzle, metric, @positions[i - 1], @positions[i])
    }
}

pub spec fn Route.solves(self, puzzle: Puzzle, metric: Metric, start: Arrangement) -> Bool {
  @positions.size > 0
    and @joins(puzzle, metric, start, @positions[@length()])
    and meets_goal(puzzle, @positions[@length()])
}

// A start's par is its shortest distance to any solved position.
pub spec fn has_par(puzzle: Puzzle, metric: Metric, start: Arrangement, par: Int) -> Bool {
  opaque

  (any route: Route {
    route.solves(puzzle, metric, start) and route.length() == par
  })
    and every route: Route {
      if route.solves(puzzle, metric, start) { route.length() >= par }
    }
}

// A bottleneck is on every solution, however long. The start and the solved positions don't count.
pub spec fn is_bottleneck(puzzle: Puzzle, start: Arrangement, position: Arrangement) -> Bool {
  opaque

  position != start and not meets_goal(puzzle, position) and every route: Route {
    if route.solves(puzzle, :steps, start) { route.positions.has(position) }
  }
}

pub spec fn is_unsolvable(puzzle: Puzzle, metric: Metric, start: Arrangement) -> Bool {
  opaque

  every route: Route { not route.solves(puzzle, metric, start) }
}

pub spec fn leads_to(puzzle: Puzzle, start: Arrangement, end: Arrangement) -> Bool {
  opaque

  any route: Route { route.joins(puzzle, :steps, start, end) }
}

pub spec data Group { members: List<Arrangement> }

// Says that sliding can reach more than this many arrangements from a member.
pub spec fn is_over_limit(puzzle: Puzzle, member: Arrangement, limit: Int) -> Bool {
  opaque

  any group: Group {
    group.members.size > limit
      and are_distinct(group.members)
      and every position in group.members { leads_to(puzzle, member, position) }
  }
}

// Says that a list has each arrangement that sliding can reach from a member, once.
pub spec fn is_family(puzzle: Puzzle, member: Arrangement, members: [Arrangement]) -> Bool {
  opaque

  claim if result { are_distinct(members) }

  is_legal(puzzle, member)
    and are_distinct(members)
    and every position: Arrangement { members.has(position) == leads_to(puzzle, member, position) }
}
