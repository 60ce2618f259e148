import random
import ./moves { Metric }
import ./samples { drawn_distances, drawn_family, drawn_members, puzzle_of, small_sample, unpacked }
import ./solution { path_of, solve }

fn bottlenecks_from(puzzle: Puzzle, distances: Distances, start: Arrangement) -> List<Arrangement> {
  par = distances.par_of(puzzle, start)
  path = path_of(start, solve(puzzle, distances, start, par))
  find_bottlenecks(puzzle, distances, drawn_family(puzzle).solved, path, par)
    .map(index => path[index])
}

// With a single small block, each bottleneck is one cell of a maze.
fn maze_bottlenecks(tray: Str, goal: Str) -> List<Int> {
  puzzle = puzzle_of(tray, goal)
  distances = drawn_distances(puzzle, :moves) else panic("it can be solved")
  bottlenecks_from(puzzle, distances, puzzle.drawn)
    .map(position => position.anchors.trailing_zeros())
}

test maze_bottlenecks {
  "A...", "...A"                           => [1, 2]
  "A.", ".A"                               => []
  "A.", "A."                               => []
  "A. ..", ".. .A"                         => []
  "A.#.. ..... ..#..", "..#.. ..... ..#.A" => [6, 7, 8]
}

test "a longer way around means that there's no bottleneck" {
  expect maze_bottlenecks("A.. .#. ...", "..A .#. ...") == []
  expect maze_bottlenecks("A.. .#. .#.", "..A .#. .#.") == [1]
}

test "the bottlenecks are the model's" (seed: u64, metric: Metric, choice: u16) {
  sample = small_sample(seed)
  puzzle = sample.puzzle()
  distances = drawn_distances(puzzle, metric) else return
  members = drawn_members(puzzle)
  for start in [distances.hardest[0], members[Int(choice) % members.size]] {
    found = bottlenecks_from(puzzle, distances, start)
    expect found.map(position => unpacked(puzzle, position)).sorted()
      == sample.model().bottlenecks(unpacked(puzzle, start))
  }
}

// Makes up a hall with a closet at each end, joined to it by one door or two. The blocks fill one
// closet, and have to fill the other. Also returns how many of the closets have just one door.
fn hall_with_closets(edit rng: random.Rng) -> (Puzzle, Int) {
  hall = ".".repeat(2 + rng.below(2))
  (doors_out, doors_in) = (random_doors(edit rng), random_doors(edit rng))
  var tray = List<Text>(), goal = List<Text>()
  for row, blocks in ["ab", "cd", "ef"] {
    between = "{doors_out[row..row + 1]}{hall}{doors_in[row..row + 1]}"
    tray.push("{blocks}{between}..")
    goal.push("..{between}{blocks}")
  }

  (puzzle_of(tray.join(" "), goal.join(" ")), [doors_out, doors_in].count(doors => doors != ".#."))
}

fn random_doors(edit rng: random.Rng) -> Str { [".##", "#.#", "##.", ".#."][rng.below(4)] }

// The family has 38,760 arrangements or more, so a pass over it each time would run out of time.
test "finding bottlenecks doesn't take a pass over the family, whichever end they're near" (
  seed: u64,
  metric: Metric,
) {
  var rng = random.new(seed)
  (puzzle, lone_doors) = hall_with_closets(edit rng)
  distances = drawn_distances(puzzle, metric) else panic("it can be solved")
  par = distances.par_of(puzzle, puzzle.drawn)
  path = path_of(puzzle.drawn, solve(puzzle, distances, puzzle.drawn, par))
  solved = drawn_family(puzzle).solved
  for _ in 0..1000 {
    expect find_bottlenecks(puzzle, distances, solved, path, par).size == lone_doors
  }
}
