// Lists the goals that can be made by adding one block to a puzzle's own.
import ./grid { Cells }
import ./puzzle { Block, Puzzle, Shape }
import ./rules { footprint, is_home }

// Says that the shape was asked for and has a block to spare, and that at this anchor it's on the
// floor and clear of the goal.
pub spec fn can_add(puzzle: Puzzle, labels: [u8]?, shape: Int, anchor: Int) -> Bool {
  is_home(puzzle, shape, anchor)
    and (labels is not some(wanted)
      or any label in puzzle.shapes[shape].labels { wanted.has(label) })
    and (any label in puzzle.shapes[shape].labels { is_spare(puzzle, label) })
    and every block in puzzle.goal {
      footprint(puzzle, block.shape, block.anchor) & footprint(puzzle, shape, anchor) == 0
    }
}

pub spec fn is_spare(puzzle: Puzzle, label: u8) -> Bool {
  every block in puzzle.goal { block.label != label }
}

// Any goal that's read from a drawing lies in the tray, but that's only tested.
pub spec fn goal_lies_in_tray(puzzle: Puzzle) -> Bool {
  every block in puzzle.goal { is_home(puzzle, block.shape, block.anchor) }
}

// Says that these have each place that can be added before a shape's anchor, and no other place.
pub spec fn cover_places(
  puzzle: Puzzle,
  labels: [u8]?,
  blocks: [Block],
  end_shape: Int,
  end_anchor: Int,
) -> Bool {
  (every block in blocks { can_add(puzzle, labels, block.shape, block.anchor) })
    and every shape in 0..puzzle.shapes.size {
      every anchor in 0..64 {
        if (shape < end_shape or (shape == end_shape and anchor < end_anchor))
            and can_add(puzzle, labels, shape, anchor) {
          any block in blocks { block.shape == shape and block.anchor == anchor }
        }
      }
    }
}

// Says that no two put the same shape in the same place, whatever their labels.
pub spec fn are_different_places(blocks: [Block]) -> Bool {
  every i in 0..blocks.size {
    every j in 0..i {
      blocks[i].shape != blocks[j].shape or blocks[i].anchor != blocks[j].anchor
    }
  }
}

// Says that a picture of the new goal won't run two blocks together, or mistake a block's shape.
pub spec fn is_well_labeled(puzzle: Puzzle, block: Block) -> Bool {
  is_spare(puzzle, block.label)
    and block.shape < puzzle.shapes.size
    and puzzle.shapes[block.shape].labels.has(block.label)
}

// Returns the block that each goal adds. With `labels`, it tries only the shapes of those blocks.
// The choice is among shapes and not blocks, so identical blocks make no goal twice.
pub fn goal_additions(puzzle: Puzzle, labels: [u8]?) -> List<Block> {
  // Every goal of the kind that was asked for is here once, and no other.
  claim if goal_lies_in_tray(puzzle) { cover_places(puzzle, labels, result, puzzle.shapes.size, 0) }
  claim are_different_places(result) and every added in result { is_well_labeled(puzzle, added) }

  var additions = List<Block>()
  for id, shape in puzzle.shapes {
    invariant if goal_lies_in_tray(puzzle) { cover_places(puzzle, labels, additions, id, 0) }
    invariant are_different_places(additions)

    if labels is some(wanted) and not shape.labels.any(label => wanted.has(label)) { continue }
    label = spare_label(puzzle, shape) else continue
    for anchor in 0..grid.max_cells {
      invariant if goal_lies_in_tray(puzzle) { cover_places(puzzle, labels, additions, id, anchor) }
      invariant every added in additions {
        is_well_labeled(puzzle, added)
          and (added.shape < id or (added.shape == id and added.anchor < anchor))
      }

      if grid.has(shape.homes, anchor) and is_clear_of_goal(puzzle, puzzle.cells_of(anchor, id)) {
        additions.push(Block { anchor, shape: id, label })
      }
    }
  }

  additions
}

// Returns the first of these that no block of the tray has.
pub fn unknown_label(puzzle: Puzzle, labels: Str) -> Char? {
  labels.char_list().first_where(
    wanted => not puzzle.shapes.any(shape => shape.labels.any(label => Char(label) == wanted))
  )
}

// A shape's labels are sorted, which puts digits before capitals, and those before small letters.
fn spare_label(puzzle: Puzzle, shape: Shape) -> u8? {
  shape.labels.first_where(label => not puzzle.goal.any(block => block.label == label))
}

fn is_clear_of_goal(puzzle: Puzzle, cells: Cells) -> Bool {
  puzzle.goal.all(block => puzzle.cells_of(block.anchor, block.shape) & cells == 0)
}
