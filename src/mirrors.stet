// Finds the goals that are the same puzzle seen in a mirror.
import ./grid { Cell, Cells, Grid, each_cell, first, only }
import ./puzzle { Block, Puzzle, Shape }

pub table Flip  | reverses_rows: Bool | reverses_columns: Bool {
  left_to_right | false               | true
  top_to_bottom | true                | false
  both          | true                | true
}

// Of the additions to the goal that are mirror images of one another, keeps the first.
//
// Whole goals have to match, but a flip that turns one goal into another always leaves the drawn
// part of them as it was. So under a symmetry, it's enough to compare the added blocks.
pub fn without_mirrors(puzzle: Puzzle, additions: [Block]) -> List<Block> {
  flips = Flip.all.filter(flip => is_symmetry(puzzle, flip))
  var kept = List<Block>(), images = Set<Cells>()
  for added in additions {
    cells = cells_of(puzzle, added)
    if images.has(cells) { continue }
    kept.push(added)
    for flip in flips { images.add(flipped(puzzle.grid, flip, cells)) }
  }

  kept
}

// Says that the flip leaves the walls, the set of blocks and the drawn goal as they were. Blocks
// can't be turned over, so an L with no mirror image makes another puzzle of a flipped goal.
fn is_symmetry(puzzle: Puzzle, flip: Flip) -> Bool {
  flipped(puzzle.grid, flip, puzzle.floor) == puzzle.floor
    and puzzle.shapes.all(shape => has_counterpart(puzzle, flip, shape))
    and puzzle.goal.all(block => {
      image = flipped(puzzle.grid, flip, cells_of(puzzle, block))
      puzzle.goal.any(other => cells_of(puzzle, other) == image)
    })
}

// Says that as many blocks have this shape as its mirror image, which may be the same shape.
fn has_counterpart(puzzle: Puzzle, flip: Flip, shape: Shape) -> Bool {
  image = flipped(puzzle.grid, flip, shape.outline.cells << first(shape.homes))
  puzzle.shape_with(image)?.labels.size == shape.labels.size
}

fn cells_of(puzzle: Puzzle, block: Block) -> Cells { puzzle.cells_of(block.anchor, block.shape) }

fn flipped(grid: Grid, flip: Flip, cells: Cells) -> Cells {
  var image: Cells = 0
  each_cell(cells, cell => { image |= only(opposite(grid, flip, cell)) })
  image
}

fn opposite(grid: Grid, flip: Flip, cell: Cell) -> Cell {
  var row = cell / grid.width, column = cell % grid.width
  if flip.reverses_rows { row = grid.height - 1 - row }
  if flip.reverses_columns { column = grid.width - 1 - column }
  row * grid.width + column
}
