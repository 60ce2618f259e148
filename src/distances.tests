import ./samples {
  drawn_distances, drawn_family, drawn_members, klotski, puzzle_of, small_pace, small_sample,
  unpacked,
}

fn drawn_par(puzzle: Puzzle, metric: Metric) -> Int? {
  distances = try drawn_distances(puzzle, metric)
  distances.par_of(puzzle, puzzle.drawn)
}

test "Klotski has its published pars" {
  expect drawn_par(klotski(), :moves) == 81
  expect drawn_par(klotski(), :steps) == 116
}

test "Dad's Puzzler has its published pars" {
  puzzle = puzzle_of("AABB AACC DE.. FGHH FGII", ".... .... .... AA.. AA..")
  expect drawn_par(puzzle, :moves) == 59
  expect drawn_par(puzzle, :steps) == 83
}

test "a family with no solved position has no distances" {
  expect drawn_par(puzzle_of("ABB.", "...A"), :moves) is none
}

test "the par is to the nearest block of the goal's shape, whatever its label" {
  expect drawn_par(puzzle_of("A..B.", "....A"), :steps) == 1
}

test "every par is the model's, and so are the hardest starts" (seed: u64, metric: Metric) {
  sample = small_sample(seed)
  puzzle = sample.puzzle()
  model = sample.model()
  members = drawn_members(puzzle)
  pars = members.map(position => model.par(unpacked(puzzle, position), metric == :moves))
  distances = drawn_distances(puzzle, metric, small_pace(seed)) else {
    expect pars.all(par => par is none)
    return
  }

  for number, member in members {
    par = distances.par_of(puzzle, member)
    expect pars[number] == par and par <= distances.hardest_par
    expect distances.hardest.count(each => each == member) == Int(par == distances.hardest_par)
  }

  expect not distances.hardest.is_empty() and distances.hardest_count == distances.hardest.size
  expect drawn_family(puzzle).solved.size == pars.count(par => par == 0)
}
