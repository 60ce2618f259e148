import ./pace { Pace }
import ./plain { plain_distances }
import ./samples { klotski, small_pace, small_sample }
import ./scope { Scope }

// The survey's tests compare what scouts find with the plain survey. They never get this far.
test "a scout whose serial numbers run out starts them again" {
  puzzle = klotski()
  seeds = SeedCatalog.of(puzzle, :solvable, 1_000_000, Pace {}) else panic("it's small")
  terrain = Terrain { atlas: Atlas.new(puzzle), seeds, max_size: 30_000 }

  // A search only finishes from its family's first seed.
  numbers = samples.drawn_family(puzzle).solved.map(position => seeds.number_of(position))
  seed = numbers.min() else panic("it can be solved")
  met = Marks.new(seeds.size(), 1)
  var scout = Scout { first_serial: (1 << 31) - 1 }
  for _ in 0..2 {
    scout.go_now(terrain, met, seed)
    expect scout.journal.turn_to(seed, met) is :finishes(family) and family.size == 25_955
  }

  expect scout.first_serial < 1 << 31
}

// A family whose bound is too low could be passed over, though it's the hardest.
test "no member of a finished family is farther from the goal than its bound" (
  seed: u64,
  scope: Scope,
) {
  puzzle = small_sample(seed).puzzle()
  seeds = SeedCatalog.of(puzzle, scope, 1_000_000, Pace {}) else panic("it's small")
  atlas = Atlas.new(puzzle, small_pace(seed))
  terrain = Terrain { atlas, seeds, max_size: 1000 }
  met = Marks.new(seeds.size(), 1)
  var scout = Scout.new()
  for number in 0..seeds.size() {
    scout.go_now(terrain, met, number)
    :finishes(family) = scout.journal.turn_to(number, met) else continue
    solved = scout.members.filter(member => puzzle.is_solved(member))
    expect plain_distances(puzzle, :steps, solved).values().all(par => par <= Int(family.max_par))
  }
}
