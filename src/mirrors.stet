// Finds the goals that are the same puzzle seen in a mirror.
part proofs/mirrors

import ./grid { Cells, Grid, first }
import ./orientation { Flip, all_flips, reflection }
import ./puzzle { Block, Puzzle, Shape }

pub spec fn cells_under(puzzle: Puzzle, block: Block) -> Cells {
  if block.shape >= puzzle.shapes.size { return 0 }
  puzzle.shapes[block.shape].outline.cells <<% block.anchor
}

// Says that one of these flips exchanges the two blocks.
pub spec fn are_mirrors(puzzle: Puzzle, flips: [Flip], a: Block, b: Block) -> Bool {
  any flip in flips {
    reflection(puzzle.grid, flip, cells_under(puzzle, a)) == cells_under(puzzle, b)
      and reflection(puzzle.grid, flip, cells_under(puzzle, b)) == cells_under(puzzle, a)
  }
}

// Says that no two are mirror images.
pub spec fn are_unmirrored(puzzle: Puzzle, flips: [Flip], blocks: [Block]) -> Bool {
  every i in 0..blocks.size {
    every j in 0..i { not are_mirrors(puzzle, flips, blocks[i], blocks[j]) }
  }
}

// Says that each addition is kept, or is a mirror image of one that is.
pub spec fn stand_for(puzzle: Puzzle, flips: [Flip], kept: [Block], additions: [Block]) -> Bool {
  every added in additions {
    kept.has(added) or any other in kept { are_mirrors(puzzle, flips, added, other) }
  }
}

// Of the additions to the goal that are mirror images of one another, keeps the first.
//
// Whole goals have to match, but a flip that turns one goal into another always leaves the drawn
// part of them as it was. So under a symmetry, it's enough to compare the added blocks, as
// `comparing_whole_goals` proves.
pub fn without_mirrors(puzzle: Puzzle, additions: [Block]) -> List<Block> {
  claim result.size <= additions.size and every added in result { additions.has(added) }
  claim are_unmirrored(puzzle, symmetries(puzzle), result)
  claim stand_for(puzzle, symmetries(puzzle), result, additions)

  flips = symmetries(puzzle)
  var kept = List<Block>()
  for done, added in additions {
    // What's kept comes from the additions so far.
    invariant kept.size <= done and every other in kept { additions.has(other) }

    // One is only kept if it mirrors none of the others.
    invariant are_unmirrored(puzzle, flips, kept)

    if not mirrors_any(puzzle, flips, added, kept) { kept.push(added) }
  }

  kept
}

fn mirrors_any(puzzle: Puzzle, flips: [Flip], added: Block, others: [Block]) -> Bool {
  claim result == any other in others { are_mirrors(puzzle, flips, added, other) }

  for done, flip in flips {
    invariant not any other in others { are_mirrors(puzzle, flips[..done], added, other) }

    image = flip.turn_cells(puzzle.grid, cells_of(puzzle, added))
    if others.any(other => cells_of(puzzle, other) == image) { return true }
  }

  false
}

pub fn symmetries(puzzle: Puzzle) -> List<Flip> {
  all_flips.filter(flip => is_symmetry(puzzle, flip))
}

// Says that the flip leaves the walls, the set of blocks and the drawn goal as they were. Blocks
// can't be turned over, so an L with no mirror image makes another puzzle of a flipped goal.
fn is_symmetry(puzzle: Puzzle, flip: Flip) -> Bool {
  flip.turn_cells(puzzle.grid, puzzle.floor) == puzzle.floor
    and puzzle.shapes.all(shape => has_counterpart(puzzle, flip, shape))
    and puzzle.goal.all(block => {
      image = flip.turn_cells(puzzle.grid, cells_of(puzzle, block))
      puzzle.goal.any(other => cells_of(puzzle, other) == image)
    })
}

// Says that as many blocks have this shape as its mirror image, which may be the same shape.
fn has_counterpart(puzzle: Puzzle, flip: Flip, shape: Shape) -> Bool {
  image = flip.turn_cells(puzzle.grid, shape.outline.cells << first(shape.homes))
  puzzle.shape_with(image)?.labels.size == shape.labels.size
}

fn cells_of(puzzle: Puzzle, block: Block) -> Cells { puzzle.cells_of(block.anchor, block.shape) }
