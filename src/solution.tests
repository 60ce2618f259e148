import ./samples { drawn_distances, klotski, puzzle_of, small_sample, unpacked }

fn drawn_solution(puzzle: Puzzle, metric: Metric) -> List<Move> {
  distances = drawn_distances(puzzle, metric) else panic("it can be solved")
  solve(puzzle, distances, puzzle.drawn, distances.par_of(puzzle, puzzle.drawn))
}

fn anchors_visited(moves: [Move]) -> List<List<Int>> {
  moves.map(move => move.map(step => Int(step.to)))
}

test "a move goes around corners" {
  puzzle = puzzle_of("A#. ...", ".#A ...")
  expect anchors_visited(drawn_solution(puzzle, :moves)) == [[3, 4, 5, 2]]
  expect anchors_visited(drawn_solution(puzzle, :steps)) == [[3], [4], [5], [2]]
}

test "a solved start needs no moves" {
  expect drawn_solution(puzzle_of("A.", "A."), :moves).is_empty()
}

test "Klotski's solution has 81 moves, and ends solved" {
  moves = drawn_solution(klotski(), :moves)
  expect moves.size == 81 and klotski().is_solved(moves[80][moves[80].size - 1].after)
}

test "the model can play each step, and is first solved by the last" (seed: u64, metric: Metric) {
  sample = small_sample(seed)
  puzzle = sample.puzzle()
  model = sample.model()
  distances = drawn_distances(puzzle, metric) else return
  start = distances.hardest[0]
  moves = solve(puzzle, distances, start, distances.hardest_par)
  var position = unpacked(puzzle, start)
  expect model.par(position, metric == :moves) == moves.size

  for move in moves {
    expect model.neighbors(position, metric == :moves)
      .has(unpacked(puzzle, move[move.size - 1].after))
    for step in move {
      expect not model.is_solved(position)
      expect model.neighbors(position, false).has(unpacked(puzzle, step.after))
      position = unpacked(puzzle, step.after)
    }
  }

  expect model.is_solved(position)
}
