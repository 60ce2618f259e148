import ./moves { Metric }
import ./samples { drawn_family, puzzle_of, small_sample, unpacked }
import ./solution { solve }

fn bottlenecks_from(
  puzzle: Puzzle,
  metric: Metric,
  family: Family,
  distances: Distances,
  start: Arrangement,
) -> List<Arrangement> {
  var path: List<Arrangement> = [start]
  for move in solve(puzzle, metric, family, distances, start) {
    path.extend(move.map(step => step.after))
  }

  find_bottlenecks(puzzle, family, distances, path).map(index => path[index])
}

// With a single small block, each bottleneck is one cell of a maze.
fn maze_bottlenecks(tray: Str, goal: Str) -> List<Int> {
  puzzle = puzzle_of(tray, goal)
  family = drawn_family(puzzle)
  distances = Distances.measure(puzzle, :moves, family) else panic("it can be solved")
  bottlenecks_from(puzzle, :moves, family, distances, puzzle.drawn)
    .map(position => position.anchors.trailing_zeros())
}

test maze_bottlenecks {
  "A...", "...A"                           => [1, 2]
  "A.", ".A"                               => []
  "A.", "A."                               => []
  "A. ..", ".. .A"                         => []
  "A.#.. ..... ..#..", "..#.. ..... ..#.A" => [6, 7, 8]
}

test "a longer way around means that there's no bottleneck" {
  expect maze_bottlenecks("A.. .#. ...", "..A .#. ...") == []
  expect maze_bottlenecks("A.. .#. .#.", "..A .#. .#.") == [1]
}

test "the bottlenecks are the model's" (seed: u64, metric: Metric, choice: u16) {
  sample = small_sample(seed)
  puzzle = sample.puzzle()
  family = drawn_family(puzzle)
  distances = Distances.measure(puzzle, metric, family) else return
  for number in [Int(distances.hardest[0]), Int(choice) % family.table.size()] {
    start = family.table.arrangements[number]
    found = bottlenecks_from(puzzle, metric, family, distances, start)
    expect found.map(position => unpacked(puzzle, position)).sorted()
      == sample.model().bottlenecks(unpacked(puzzle, start))
  }
}
