import ./samples { long_jigsaw, packings_of, puzzle_of, small_sample }

test "a tray that's easy as it's drawn keeps its order, though another way up is easier" {
  puzzle = puzzle_of("aabbccde faabccde fghhii..", "aa...... .aa..... ........")
  expect easier_orientation(puzzle, :solvable, :as_drawn, 1.5, 256) is not none
  expect SeedCatalog.of(puzzle, :solvable, 100_000_000, Pace {})?.orientation() == :as_drawn
}

test "a tray that's hard as it's drawn is turned, whatever the limit" {
  seeds = SeedCatalog.of(long_jigsaw().puzzle(), :solvable, each(500_000, 100_000_000), Pace {})
  expect seeds?.orientation().swaps_axes == true
}

test "the seeds have no catalog if it's too large every way up" {
  expect SeedCatalog.of(long_jigsaw().puzzle(), :solvable, 1, Pace {}) is none
}

test "seeds go in and come out as they're drawn, whichever way up they're numbered" (
  seed: u64,
  scope: Scope,
  orientation: Orientation,
) {
  puzzle = small_sample(seed).puzzle()
  view = View.new(puzzle, orientation)
  catalog = Catalog.of(view.puzzle, scope.fixed_blocks(view.puzzle), (_, _) => true)
    else panic("it's small")
  seeds = SeedCatalog { puzzle, scope, view, catalog }
  positions = packings_of(puzzle, [])
  drawn = packings_of(puzzle, scope.fixed_blocks(puzzle))
  numbers = drawn.map(position => seeds.number_of(position))
  expect seeds.size() == drawn.size and seeds.numbers_of(drawn) == numbers
  expect numbers.map(number => seeds.seed_at(number)) == drawn

  var cursor = SeedCursor.new()
  for current in numbers.first_items(5) + numbers.last_items(5) {
    var later = List<Size>()
    others = positions.filter(position => position != seeds.seed_at(current))
    _ = cursor.move_to(seeds, current)
    expect cursor.number_later_seeds(seeds, others, edit later) == (current > 0)
    expect later == numbers.filter(number => number > current)
  }
}
