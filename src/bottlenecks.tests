import ./moves { Metric }
import ./samples { drawn_distances, drawn_family, drawn_members, puzzle_of, small_sample, unpacked }
import ./solution { path_of, solve }

fn bottlenecks_from(puzzle: Puzzle, distances: Distances, start: Arrangement) -> List<Arrangement> {
  par = distances.par_of(puzzle, start)
  path = path_of(start, solve(puzzle, distances, start, par))
  find_bottlenecks(puzzle, distances, drawn_family(puzzle).solved, path, par)
    .map(index => path[index])
}

// With a single small block, each bottleneck is one cell of a maze.
fn maze_bottlenecks(tray: Str, goal: Str) -> List<Int> {
  puzzle = puzzle_of(tray, goal)
  distances = drawn_distances(puzzle, :moves) else panic("it can be solved")
  bottlenecks_from(puzzle, distances, puzzle.drawn)
    .map(position => position.anchors.trailing_zeros())
}

test maze_bottlenecks {
  "A...", "...A"                           => [1, 2]
  "A.", ".A"                               => []
  "A.", "A."                               => []
  "A. ..", ".. .A"                         => []
  "A.#.. ..... ..#..", "..#.. ..... ..#.A" => [6, 7, 8]
}

test "a longer way around means that there's no bottleneck" {
  expect maze_bottlenecks("A.. .#. ...", "..A .#. ...") == []
  expect maze_bottlenecks("A.. .#. .#.", "..A .#. .#.") == [1]
}

test "the bottlenecks are the model's" (seed: u64, metric: Metric, choice: u16) {
  sample = small_sample(seed)
  puzzle = sample.puzzle()
  distances = drawn_distances(puzzle, metric) else return
  members = drawn_members(puzzle)
  for start in [distances.hardest[0], members[Int(choice) % members.size]] {
    found = bottlenecks_from(puzzle, distances, start)
    expect found.map(position => unpacked(puzzle, position)).sorted()
      == sample.model().bottlenecks(unpacked(puzzle, start))
  }
}

// A hall with a closet at each end. The blocks fill one closet, and have to fill the other. Each
// closet's wall is given from top to bottom, with a period for a door.
fn hall_with_closets(first_wall: Str, second_wall: Str) -> Puzzle {
  var tray = List<Text>(), goal = List<Text>()
  for row, blocks in ["ab", "cd", "ef"] {
    between = "{first_wall[row..row + 1]}...{second_wall[row..row + 1]}"
    tray.push("{blocks}{between}..")
    goal.push("..{between}{blocks}")
  }

  puzzle_of(tray.join(" "), goal.join(" "))
}

// The family has over 100,000 arrangements, so a pass over it each time would run out of time.
test "finding bottlenecks doesn't take a pass over the family, whichever end they're near" {
  walls = [each(".##", "#.#", "##.", ".#."), each(".##", "#.#", "##.", ".#.")]
  puzzle = hall_with_closets(walls[0], walls[1])
  distances = drawn_distances(puzzle, each(Metric.all)) else panic("it can be solved")
  par = distances.par_of(puzzle, puzzle.drawn)
  path = path_of(puzzle.drawn, solve(puzzle, distances, puzzle.drawn, par))
  (solved, lone_doors) = (drawn_family(puzzle).solved, walls.count(wall => wall != ".#."))
  for _ in 0..300 {
    expect find_bottlenecks(puzzle, distances, solved, path, par).size == lone_doors
  }
}
