import ./samples { drawn_family, klotski, puzzle_of, small_sample, unpacked }

fn drawn_par(puzzle: Puzzle, metric: Metric) -> Int? {
  distances = try Distances.measure(puzzle, metric, drawn_family(puzzle))
  distances.par_of(0)
}

test "Klotski has its published pars" {
  expect drawn_par(klotski(), :moves) == 81
  expect drawn_par(klotski(), :steps) == 116
}

test "so does Dad's Puzzler" {
  puzzle = puzzle_of("AABB AACC DE.. FGHH FGII", ".... .... .... AA.. AA..")
  expect drawn_par(puzzle, :moves) == 59
  expect drawn_par(puzzle, :steps) == 83
}

test "a family with no solved position has no distances" {
  expect drawn_par(puzzle_of("ABB.", "...A"), :moves) is none
}

test "the par is to the nearest block of the goal's shape, whatever its label" {
  expect drawn_par(puzzle_of("A..B.", "....A"), :steps) == 1
}

test "every par is the model's, and so are the hardest starts" (seed: u64, metric: Metric) {
  sample = small_sample(seed)
  puzzle = sample.puzzle()
  model = sample.model()
  family = drawn_family(puzzle)
  pars = family.table.arrangements.map(
    position => model.par(unpacked(puzzle, position), metric == :moves)
  )
  distances = Distances.measure(puzzle, metric, family) else {
    expect pars.all(par => par is none)
    return
  }

  for number, par in pars {
    expect par == distances.par_of(number) and distances.par_of(number) <= distances.hardest_par
    expect distances.hardest.count(each => Int(each) == number) == Int(par == distances.hardest_par)
  }

  expect not distances.hardest.is_empty()
  expect distances.solved_count == pars.count(par => par == 0)
}
