// Lists the ways to lay the blocks in the tray, whether or not sliding leads from one to another.
//
// The first undecided cell either stays empty or becomes the anchor of some shape. The choice is
// among shapes and not blocks, so each arrangement comes up once.
part proofs/packings

import ./arrangement { Arrangement, ShapeId, max_shapes }
import ./grid { Cell, Cells, first, has, only }
import ./moves { open_anchors }
import ./puzzle { Block, Puzzle }
import ./rules { cells_at }

// A dead end that leads to fewer others than this is cheaper to find again than to remember.
const worth_remembering = 1000

// What's left to do: the undecided cells, how many of them stay empty, and the blocks of each
// shape.
pub data Rest { free: Cells, gaps: Size, unplaced: [u8; max_shapes] }

// The packer keeps a stack of these in place of recursing, so that a proof can follow its visits.
type Task =
  | fill(Arrangement, Rest)
  | close(Rest, found_before: Size, met_before: Size)  // All the ways to fill it have been tried.

type Packer {
  tasks: List<Task>,
  found: Size = 0,
  costly_dead_ends: Set<Rest> = Set(),
  dead_ends_met: Size = 0,
  dead_end_limit: Size,
}

pub data TooManyDeadEnds {}

// Visits every arrangement that includes the given blocks. To stop early, make `visit` fail. A
// tight jigsaw can take any amount of time between two arrangements, which is why there's a limit.
pub fn each_packing<E>(
  puzzle: Puzzle,
  fixed: [Block],
  dead_end_limit: Size,
  visit: fn(Arrangement) fails E,
) {
  var packer = Packer {
    tasks: [:fill(arrangement_of(puzzle, fixed), Rest.around(puzzle, fixed))],
    dead_end_limit,
  }

  while packer.next(puzzle) is some(position) { visit(position) }
}

pub fn arrangement_of(puzzle: Puzzle, blocks: [Block]) -> Arrangement {
  claim if blocks.is_empty() { result.anchors == 0 }

  var placed = Arrangement {}
  for block in blocks {
    placed = placed.with_block(puzzle.bits, block.anchor, block.shape)
  }

  placed
}

pub fn Rest.around(puzzle: Puzzle, fixed: [Block]) -> Rest {
  claim if fixed.is_empty() { result.is_whole(puzzle) }

  var rest = Rest { free: puzzle.floor, gaps: puzzle.floor.count_ones(), unplaced: [0; max_shapes] }
  for id, shape in puzzle.shapes {
    invariant rest.free == puzzle.floor
      and rest.gaps == puzzle.floor.count_ones() - area_of(puzzle, rest.unplaced, id)

    rest.unplaced[id] = u8(shape.labels.size)
    rest.gaps -= shape.labels.size * shape.outline.cells.count_ones()
  }

  for block in fixed { rest = rest.after_placing(puzzle, block.anchor, block.shape) }

  rest
}

fn Packer.next(edit self, puzzle: Puzzle) -> Arrangement? {
  while @tasks.pop() is some(task) {
    match task {
      :fill(placed, rest) if rest.is_done() => {
        @found += 1
        return placed
      }
      :fill(_, rest) if rest.is_hopeless(puzzle) or @costly_dead_ends.has(rest) => @count_dead_end()
      :fill(placed, rest) => @branch(puzzle, placed, rest)
      :close(rest, found_before, met_before) => if @found == found_before {
        @count_dead_end()
        if @dead_ends_met - met_before >= worth_remembering { @costly_dead_ends.add(rest) }
      }
    }
  }

  none
}

// The shapes are tried in order and then the gap, so they go on the stack the other way around.
inline fn Packer.branch(edit self, puzzle: Puzzle, placed: Arrangement, rest: Rest) {
  cell = first(rest.free)
  @tasks.push(:close(rest, @found, @dead_ends_met))
  if rest.gaps > 0 { @tasks.push(:fill(placed, rest.after_gap(cell))) }
  for id in reverse 0..puzzle.shapes.size {
    if not rest.can_place(puzzle, cell, id) { continue }
    @tasks.push(
      :fill(placed.with_block(puzzle.bits, cell, id), rest.after_placing(puzzle, cell, id))
    )
  }
}

fn Packer.count_dead_end(edit self) {
  @dead_ends_met += 1
  if @dead_ends_met > @dead_end_limit { fail TooManyDeadEnds {} }
}

pub inline fn Rest.is_done(self) -> Bool { @free.count_ones() == @gaps }

pub inline fn Rest.can_place(self, puzzle: Puzzle, anchor: Cell, shape: ShapeId) -> Bool {
  claim result == (@unplaced[shape] > 0 and rules.fits(puzzle, shape, @free, anchor))

  @unplaced[shape] > 0
    and has(puzzle.shapes[shape].homes, anchor)
    and puzzle.cells_of(anchor, shape) & ~@free == 0
}

pub inline fn Rest.after_gap(self, cell: Cell) -> Rest {
  Rest { ..self, free: @free & ~only(cell), gaps: @gaps - 1 }
}

pub inline fn Rest.after_placing(self, puzzle: Puzzle, anchor: Cell, shape: ShapeId) -> Rest {
  claim if rules.is_home(puzzle, shape, anchor) { @leaves(puzzle, anchor, shape, result) }

  var rest = self
  rest.free &= ~puzzle.cells_of(anchor, shape)
  rest.unplaced[shape] -= 1
  rest
}

// A quick test that finds most dead ends early: a shape has nowhere to go, or more cells are out of
// every shape's reach than may stay empty.
pub inline fn Rest.is_hopeless(self, puzzle: Puzzle) -> Bool {
  // It never gives up on a tray that can be finished.
  claim if result {
    every blocks: Arrangement { not @is_finished_by(puzzle, blocks) }
  }

  var uncovered = @free
  for id, shape in puzzle.shapes {
    // No block of the shapes so far could cover any of these cells.
    invariant @leaves_bare(puzzle, uncovered, id)

    spec before = uncovered
    if @unplaced[id] != 0 {
      anchors = open_anchors(puzzle, id, @free)
      if anchors == 0 {
        proof having_nowhere_to_go(puzzle, self, id)
        return true
      }

      uncovered = out_of_reach(uncovered, anchors, shape.outline.cells)
    }

    proof ruling_out_a_shape(puzzle, self, before, id, uncovered)
  }

  proof leaving_too_much_bare(puzzle, self, uncovered)
  uncovered.count_ones() > @gaps
}

// Returns those of the cells that an outline doesn't cover from any of the anchors.
inline fn out_of_reach(cells: Cells, anchors: Cells, outline: Cells) -> Cells {
  claim result & ~cells == 0
  claim every anchor in 0..64 {
    if has(anchors, anchor) { (outline <<% anchor) & result == 0 }
  }

  var uncovered = cells, offsets = outline
  while offsets != 0 {
    invariant uncovered & ~cells == 0 and is_out_of_reach(uncovered, anchors, outline & ~offsets)

    spec left = offsets
    offset = grid.take_first(edit offsets)
    prove every other in 0..64 {
      has(outline & ~offsets, other)
        == (has(outline, other) and (other == offset or has(outline & ~left, other)))
    }

    uncovered &= ~(anchors <<% offset)
  }

  uncovered
}
