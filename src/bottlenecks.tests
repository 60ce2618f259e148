import ./moves { Metric }
import ./samples { drawn_distances, drawn_members, puzzle_of, small_sample, unpacked }
import ./solution { path_of, solve }

fn bottlenecks_from(puzzle: Puzzle, distances: Distances, start: Arrangement) -> List<Arrangement> {
  par = distances.par_of(puzzle, start)
  path = path_of(start, solve(puzzle, distances, start, par))
  find_bottlenecks(puzzle, distances, path, par).map(index => path[index])
}

// With a single small block, each bottleneck is one cell of a maze.
fn maze_bottlenecks(tray: Str, goal: Str) -> List<Int> {
  puzzle = puzzle_of(tray, goal)
  distances = drawn_distances(puzzle, :moves) else panic("it can be solved")
  bottlenecks_from(puzzle, distances, puzzle.drawn)
    .map(position => position.anchors.trailing_zeros())
}

test maze_bottlenecks {
  "A...", "...A"                           => [1, 2]
  "A.", ".A"                               => []
  "A.", "A."                               => []
  "A. ..", ".. .A"                         => []
  "A.#.. ..... ..#..", "..#.. ..... ..#.A" => [6, 7, 8]
}

test "a longer way around means that there's no bottleneck" {
  expect maze_bottlenecks("A.. .#. ...", "..A .#. ...") == []
  expect maze_bottlenecks("A.. .#. .#.", "..A .#. .#.") == [1]
}

test "the bottlenecks are the model's" (seed: u64, metric: Metric, choice: u16) {
  sample = small_sample(seed)
  puzzle = sample.puzzle()
  distances = drawn_distances(puzzle, metric) else return
  members = drawn_members(puzzle)
  for start in [distances.hardest[0], members[Int(choice) % members.size]] {
    found = bottlenecks_from(puzzle, distances, start)
    expect found.map(position => unpacked(puzzle, position)).sorted()
      == sample.model().bottlenecks(unpacked(puzzle, start))
  }
}
