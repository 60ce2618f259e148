import ./picture { Picture }
import ./samples { NarrowBits, crowded_sample, packings_of, small_sample }

test "the views are the puzzles that drawings would give, all eight ways up" (seed: u64) {
  sample = small_sample(seed)
  seen =
    Orientation.all.map(orientation => outward_form(View.new(sample.puzzle(), orientation).puzzle))
  expect seen.sorted() == sample.every_way_up().map(way => outward_form(way.puzzle())).sorted()
}

// A drawing numbers its shapes in its own reading order, so only the pictures can be compared.
fn outward_form(puzzle: Puzzle) -> (List<Text>, List<Text>) {
  (Picture.new(puzzle, puzzle.drawn).rows(), Picture.of_goal(puzzle).rows())
}

test "a view has the same packings, and the same solved ones" (
  seed: u64,
  orientation: Orientation,
) {
  puzzle = small_sample(seed).puzzle()
  view = View.new(puzzle, orientation)
  for (fixed, turned_fixed) in [
    (puzzle.goal[..0], puzzle.goal[..0]),
    (puzzle.goal[..], view.puzzle.goal[..]),
  ] {
    (drawn, turned) = (packings_of(puzzle, fixed), packings_of(view.puzzle, turned_fixed))
    expect turned.size == drawn.size
    expect Set.of(turned.map(position => view.turn_back(position))) == Set.of(drawn)
    expect Set.of(drawn.map(position => view.turn(position))) == Set.of(turned)
  }
}

test "a view carries narrow fields there and back" (
  seed: u64,
  bits: NarrowBits,
  orientation: Orientation,
) {
  puzzle = crowded_sample(seed, bits).puzzle()
  view = View.new(puzzle, orientation)
  expect view.turn(puzzle.drawn) == view.puzzle.drawn
  expect view.turn_back(view.puzzle.drawn) == puzzle.drawn
}
