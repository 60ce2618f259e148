import ./plain { plain_distances }
import ./samples { drawn_members, klotski, puzzle_of, small_pace, small_sample, unpacked }

test "a family is what the model can reach" (seed: u64) {
  sample = small_sample(seed)
  puzzle = sample.puzzle()
  members = drawn_members(puzzle, small_pace(seed))
  expect members.map(position => unpacked(puzzle, position)).sorted()
    == sample.model().reachable(sample.model().drawn)
}

test "Klotski's family has 25,955 arrangements, and each is passed on once" {
  var atlas = Atlas.new(klotski()), passed = List<Arrangement>()
  :finished(family) = map_family(
    edit atlas,
    klotski().drawn,
    25_955,
    :every_family,
    (found, count) => {
      passed.extend(found)
      count == found.size
    },
  ) else panic("it should just fit")

  expect family.size == 25_955
  expect passed == plain_distances(klotski(), :steps, [klotski().drawn]).keys()
  expect family.solved == passed.filter(position => atlas.puzzle.is_solved(position))
}

test "a family with one arrangement over the limit is too large" {
  puzzle = puzzle_of("AB..", "...A")
  var atlas = Atlas.new(puzzle)
  expect map_family(edit atlas, puzzle.drawn, 6, :solvable, (_, _) => true) is :finished(_)
  expect map_family(edit atlas, puzzle.drawn, 5, :solvable, (_, _) => true) is :too_large
}

test "the caller can abandon a family" {
  var atlas = Atlas.new(klotski())
  expect map_family(edit atlas, klotski().drawn, 99_999, :solvable, (_, count) => count < 9)
    is :abandoned
}
