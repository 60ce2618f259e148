// Lists the goals that can be made by adding one block to a puzzle's own.
import ./grid { Cells }
import ./puzzle { Block, Puzzle, Shape }

// Returns the block that each goal adds. With `labels`, it tries only the shapes of those blocks.
// The choice is among shapes and not blocks, so identical blocks make no goal twice.
pub fn goal_additions(puzzle: Puzzle, labels: [u8]?) -> List<Block> {
  var additions = List<Block>()
  for id, shape in puzzle.shapes {
    if labels is some(wanted) and not shape.labels.any(label => wanted.has(label)) { continue }
    label = spare_label(puzzle, shape) else continue
    for anchor in 0..grid.max_cells {
      if grid.has(shape.homes, anchor) and is_clear_of_goal(puzzle, puzzle.cells_of(anchor, id)) {
        additions.push(Block { anchor, shape: id, label })
      }
    }
  }

  additions
}

// Returns the first of these that no block of the tray has.
pub fn unknown_label(puzzle: Puzzle, labels: Str) -> Char? {
  labels.char_list().first_where(
    wanted => not puzzle.shapes.any(shape => shape.labels.any(label => Char(label) == wanted))
  )
}

// A shape's labels are sorted, which puts digits before capitals, and those before small letters.
fn spare_label(puzzle: Puzzle, shape: Shape) -> u8? {
  shape.labels.first_where(label => not puzzle.goal.any(block => block.label == label))
}

fn is_clear_of_goal(puzzle: Puzzle, cells: Cells) -> Bool {
  puzzle.goal.all(block => puzzle.cells_of(block.anchor, block.shape) & cells == 0)
}
