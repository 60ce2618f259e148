import ./samples { long_jigsaw, puzzle_of }

test "a tray that's easy as it's drawn keeps its order, though another way up is easier" {
  puzzle = puzzle_of("aabbccde faabccde fghhii..", "aa...... .aa..... ........")
  expect easier_orientation(puzzle, :solvable, :as_drawn, 1.5, 256) is not none
  expect SeedCatalog.of(puzzle, :solvable, 100_000_000, Pace {})?.view.orientation == :as_drawn
}

test "a tray that's hard as it's drawn is turned, whatever the limit" {
  seeds = SeedCatalog.of(long_jigsaw().puzzle(), :solvable, each(500_000, 100_000_000), Pace {})
  expect seeds?.view.orientation.swaps_axes == true
}

test "the seeds have no catalog if it's too large every way up" {
  expect SeedCatalog.of(long_jigsaw().puzzle(), :solvable, 1, Pace {}) is none
}
