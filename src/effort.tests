import ./catalog { Catalog }
import ./samples { long_jigsaw, puzzle_of }

fn has_catalog(puzzle: Puzzle, max_rests: Size) -> Bool {
  Catalog.of(puzzle, puzzle.goal, (rests, _) => rests <= max_rests) is not none
}

test "an easy way up is found for a long tray, however that's drawn" {
  expect not has_catalog(long_jigsaw().puzzle(), 100_000)
  puzzle = each(long_jigsaw().every_way_up()).puzzle()
  easiest = easier_orientation(puzzle, :solvable, :as_drawn, 1.0, 1024) else :as_drawn
  expect has_catalog(puzzle.turned(easiest), 10_000)
}

test "a tray stays as it's drawn if no other way is easier" (scope: Scope) {
  puzzle = puzzle_of("A..B .CC. .CC. D..E", ".... .CC. .CC. ....")
  expect easier_orientation(puzzle, scope, :as_drawn, 1.0, 1024) is none
}

test "a tray with nothing left to lay out stays as it's drawn" {
  expect easier_orientation(puzzle_of("AAB ...", "AA. ..B"), :solvable, :as_drawn, 1.0, 1) is none
}
