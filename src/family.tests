import ./samples { drawn_family, klotski, puzzle_of, small_sample, unpacked }

test "a family is what the model can reach" (seed: u64) {
  sample = small_sample(seed)
  puzzle = sample.puzzle()
  members = drawn_family(puzzle).table.arrangements
  expect members.map(position => unpacked(puzzle, position)).sorted()
    == sample.model().reachable(sample.model().drawn)
}

test "Klotski's family has 25,955 arrangements, and each is passed on once" {
  var passed = List<Arrangement>()
  :finished(family) = map_family(klotski(), klotski().drawn, 25_955, found => {
    passed.extend(found)
    true
  }) else panic("it should just fit")

  expect family.table.size() == 25_955 and passed == family.table.arrangements
}

test "a family with one arrangement over the limit is too large" {
  puzzle = puzzle_of("AB..", "...A")
  expect map_family(puzzle, puzzle.drawn, 6, _ => true) is :finished(_)
  expect map_family(puzzle, puzzle.drawn, 5, _ => true) is :too_large
}

test "the caller can abandon a family" {
  expect map_family(klotski(), klotski().drawn, 99_999, found => found.size < 9) is :abandoned
}
