// Which families a survey maps, which is the choice that `--all` makes.
//
// The seeds are the arrangements that a search may begin from. Each family in the scope has one.
import ./arrangement { Arrangement }
import ./puzzle { Block, Puzzle }

pub type Scope =
  | solvable      // The seeds are the solved positions.
  | every_family  // Every arrangement is a seed.

pub inline fn Scope.is_seed(self, puzzle: Puzzle, position: Arrangement) -> Bool {
  self == :every_family or puzzle.is_solved(position)
}

// Returns the blocks that every seed has.
pub fn Scope.fixed_blocks(self, puzzle: Puzzle) -> [Block] {
  match self {
    :solvable => puzzle.goal[..]
    :every_family => []
  }
}
