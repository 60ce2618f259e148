import ./samples { klotski, packings_of, puzzle_of, small_sample, unpacked }

test "the packer lists each of the model's positions once" (seed: u64) {
  sample = small_sample(seed)
  puzzle = sample.puzzle()
  model = sample.model()
  expected = model.all_positions()
  expect packings_of(puzzle, []).map(position => unpacked(puzzle, position)).sorted() == expected
  expect packings_of(puzzle, puzzle.goal).map(position => unpacked(puzzle, position)).sorted()
    == expected.filter(position => model.is_solved(position))
}

test "Klotski has 65,880 arrangements, of which 6,795 are solved" {
  expect packings_of(klotski(), []).size == 65_880
  expect packings_of(klotski(), klotski().goal).size == 6795
}

// Either large block would fit, but not both, and there are tens of millions of ways to begin.
test "a hopeless goal is given up quickly" {
  puzzle = puzzle_of(
    "abcdefgh i#j#k#l# mnop.... .#.#.#.# .#.#.#.# AAAABBBB AAAABBBB AAAABBBB",
    "........ .#.#.#.# ........ .#.#.#.# .#.#.#.# ........ ........ .......a",
  )
  expect packings_of(puzzle, puzzle.goal).is_empty()
  expect packings_of(puzzle, puzzle.goal, 100) fails TooManyDeadEnds {}
}

test "one arrangement comes before another just if it's listed first" (seed: u64, choice: u16) {
  puzzle = small_sample(seed).puzzle()
  listed = packings_of(puzzle, [])
  chosen = Int(choice) % listed.size
  for index, position in listed {
    expect position.comes_before(puzzle.bits, listed[chosen]) == (index < chosen)
  }
}
