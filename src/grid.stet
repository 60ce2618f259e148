// Sets of cells in a rectangle of up to 64, with one bit for each cell.

pub const max_cells = 64

// Cells are numbered in reading order, so the one at a row and column is row * width + column.
pub type Cell = Int where 0 <= it < max_cells
pub type Cells = u64
pub type Side = Int where 1 <= it <= max_cells

pub type Grid {
  pub readonly width: Side,
  pub readonly height: Side,
  // The cells that aren't in the first column.
  with_left_neighbor: Cells,
}
  claim every cell in 0..64 { has(@with_left_neighbor, cell) == (cell % @width != 0) }

pub fn Grid.new(width: Side, height: Side) -> Grid {
  require width * height <= max_cells
  claim result.width == width and result.height == height

  var with_left_neighbor: Cells = 0
  for cell in 0..max_cells {
    if cell % width != 0 { with_left_neighbor |= only(cell) }
  }

  Grid { width, height, with_left_neighbor }
}

// Returns the cells that are one step from any of the given ones. Those may lie below the last row,
// so callers mask the result.
pub inline fn Grid.neighbors(self, cells: Cells) -> Cells {
  // A step goes left, right, up or down, and never from the end of one row to the start of the
  // next.
  claim every cell in 0..64 {
    has(result, cell)
      == ((cell % @width != 0 and has(cells, cell - 1))
        or ((cell + 1) % @width != 0 and has(cells, cell + 1))
        or has(cells, cell - @width)
        or has(cells, cell + @width))
  }

  sideways = ((cells <<% 1) & @with_left_neighbor) | ((cells & @with_left_neighbor) >> 1)

  // A row can have 64 cells, which is too far for one shift.
  sideways | ((cells <<% (@width - 1)) <<% 1) | ((cells >> (@width - 1)) >> 1)
}

// Returns `from`, and all that can be reached from it by steps that stay within `open`.
pub inline fn Grid.reachable(self, from: Cells, open: Cells) -> Cells {
  claim @is_flood(from, open, result)

  var reached = from
  loop {
    invariant from & ~reached == 0

    // It never leaves a set that would hold the flood.
    invariant every other: Cells {
      if @holds_flood(from, open, other) { reached & ~other == 0 }
    }

    wider = reached | (@neighbors(reached) & open)
    if wider == reached { return reached }
    prove every other: Cells {
      if @holds_flood(from, open, other) { wider & ~other == 0 }
    } by {
      flood_stays_in(self, from, open, reached, other)
    }

    reached = wider
  }
}

// A flood is the least set that has `from`, and that no step within `open` leads out of.
pub spec fn Grid.is_flood(self, from: Cells, open: Cells, cells: Cells) -> Bool {
  @holds_flood(from, open, cells) and every other: Cells {
    if @holds_flood(from, open, other) { cells & ~other == 0 }
  }
}

pub spec fn Grid.holds_flood(self, from: Cells, open: Cells, cells: Cells) -> Bool {
  from & ~cells == 0 and @neighbors(cells) & open & ~cells == 0
}

pub proof fn flood_stays_in(grid: Grid, from: Cells, open: Cells, reached: Cells, other: Cells) {
  require grid.holds_flood(from, open, other), reached & ~other == 0
  claim (reached | (grid.neighbors(reached) & open)) & ~other == 0 by bits
}

pub inline fn only(cell: Cell) -> Cells { u64(1) << cell }

pub inline fn has(cells: Cells, cell: Int) -> Bool {
  0 <= cell < max_cells and (cells >> cell) & 1 == 1
}

pub inline fn first(cells: Cells) -> Cell {
  require cells != 0

  cells.trailing_zeros()
}

// Takes the first cell out of a set, and returns it.
pub inline fn take_first(edit cells: Cells) -> Cell {
  require cells != 0
  claim has(old cells, result) by bits
  claim every cell in 0..64 {
    has(cells, cell) == (cell != result and has(old cells, cell))
  } by bits

  cell = first(cells)
  cells &= cells - 1
  cell
}

// Visits the cells in reading order.
pub inline fn each_cell(cells: Cells, visit: fn(Cell)) {
  var remaining = cells
  while remaining != 0 {
    visit(first(remaining))
    remaining &= remaining - 1
  }
}

pub spec fn cells_where(test: fn(Int) -> Bool) -> Cells {
  opaque

  claim every cell in 0..64 { has(result, cell) == test(cell) }

  var cells: Cells = 0
  for cell in 0..max_cells {
    invariant every other in 0..64 { has(cells, other) == (other < cell and test(other)) }

    if test(cell) { cells |= only(cell) }
  }

  cells
}

pub proof fn same_cells(a: Cells, b: Cells) {
  claim if every cell in 0..64 { has(a, cell) == has(b, cell) } { a == b } by bits
}

pub proof fn combining(a: Cells, b: Cells) {
  claim every cell in 0..64 { has(a | b, cell) == (has(a, cell) or has(b, cell)) } by bits
  claim every cell in 0..64 { has(a & b, cell) == (has(a, cell) and has(b, cell)) } by bits
  claim every cell in 0..64 {
    has(~a, cell) != has(a, cell) and has(~b, cell) != has(b, cell)
  } by bits
}

pub proof fn staying_apart(outside: Cells, room: Cells, inside: Cells) {
  claim if outside & room == 0 and inside & ~room == 0 {
    outside & inside == 0 and inside & outside == 0
  } by bits
}

pub proof fn shifting(cells: Cells, count: Cell) {
  claim every cell in 0..64 { has(cells <<% count, cell) == has(cells, cell - count) } by bits
  claim every cell in 0..64 { has(cells >> count, cell) == has(cells, cell + count) } by bits
}

pub proof fn joining_neighbors(grid: Grid, a: Cells, b: Cells) {
  claim grid.neighbors(a | b) == grid.neighbors(a) | grid.neighbors(b)
}

pub proof fn counting_part(whole: Cells, part: Cells) {
  require part & ~whole == 0
  decreases part
  claim (whole & ~part).count_ones() == whole.count_ones() - part.count_ones()

  if part != 0 {
    cell = first(part)
    fewer = part & ~only(cell)
    prove has(whole & ~fewer, cell) and (whole & ~fewer) & ~only(cell) == whole & ~part by bits
    counting_part(whole, fewer)
    counting_one(whole & ~fewer, cell)
  }
}

proof fn counting_one(cells: Cells, cell: Cell) {
  require has(cells, cell)
  claim (cells & ~only(cell)).count_ones() == cells.count_ones() - 1 by bits
}

pub proof fn counting_shifted(cells: Cells, count: Cell) {
  require (cells <<% count) >> count == cells
  claim (cells <<% count).count_ones() == cells.count_ones() by bits
}
