// Finds the positions that every solution from a start has to cross, however long it is.
//
// They all lie on any one solution. So this walks along one, and from each of its positions
// explores the detours that leave it. A position is a bottleneck if no earlier detour rejoins the
// solution beyond it, or finds another solved position. No arrangement is explored twice.
part proofs/bottlenecks

import ./arrangement { Arrangement }
import ./distances { Distances }
import ./flat_table { Table, are_distinct }
import ./moves { list_neighbors }
import ./puzzle { Puzzle }
import ./rules { Route, is_bottleneck, is_legal, is_neighbor, meets_goal }

data Waiting { par: Size, number: Size }

// The path goes in `seen` first, so its positions' numbers are their indexes.
data Detours { seen: Table, waiting: Heap<Waiting> = Heap(), farthest_rejoined: Size = 0 }

// Says that `indexes` has the place in a path of each bottleneck, in order, and no others.
pub spec fn are_bottlenecks(puzzle: Puzzle, path: [Arrangement], indexes: [Size]) -> Bool {
  opaque

  path.size > 0 and are_rising(indexes, path.size) and every position: Arrangement {
    is_bottleneck(puzzle, path[0], position) == any index in indexes { path[index] == position }
  }
}

pub spec fn are_rising(indexes: [Size], end: Int) -> Bool {
  every k in 0..indexes.size {
    indexes[k] < end and every j in 0..k { indexes[j] < indexes[k] }
  }
}

// `path` is the start and then the position after each step. It doesn't cross itself, and only its
// last position is solved. Returns the indexes of its bottlenecks, leaving out both ends.
pub fn find_bottlenecks(
  puzzle: Puzzle,
  distances: Distances,
  path: [Arrangement],
  start_par: Size,
) -> List<Size> {
  proved require path.size > 0,
    is_legal(puzzle, path[0]),
    Route { positions: path }.solves(puzzle, :steps, path[0])
  claim are_bottlenecks(puzzle, path, result)

  var detours = Detours { seen: Table.new() }
  detours.seen.add_all(path)
  if detours.seen.size() != path.size
      or path[..path.size - 1].any(position => puzzle.is_solved(position)) {
    panic("a shortest solution never crosses itself, or passes the goal")
  }

  proof beginning(puzzle, path, detours)
  var bottlenecks = List<Size>(), path_par = start_par, neighbors = List<Arrangement>()
  for index in 0..path.size - 1 {
    // All the detours from earlier positions have been explored, and those positions judged.
    invariant detours.have_reached(puzzle, path, index)
      and lists_bottlenecks(puzzle, path, index, bottlenecks)

    proof judging(puzzle, path, detours, index, bottlenecks)
    if index > 0 and detours.farthest_rejoined == index { bottlenecks.push(index) }
    path_par = distances.par_beside(path[index], path_par)
    spec before = detours
    detours.waiting.push(Waiting { par: path_par, number: index }, is_nearer)
    proof leaving_the_path(puzzle, path, before, detours, index, path_par)
    while not detours.waiting.is_empty() {
      if detours.explore_one(puzzle, distances, path, index, edit neighbors) == :finds_goal {
        // This way to the goal avoids all the rest of the path.
        proof concluding(puzzle, path, index + 1, bottlenecks)
        return bottlenecks
      }
    }

    proof moving_on(puzzle, path, detours, index)
  }

  proof concluding(puzzle, path, path.size - 1, bottlenecks)
  bottlenecks
}

type Outcome = finds_goal | goes_on

// Looks at the neighbors of the nearest position that's waiting. `_index` is where the detours have
// got to along the path.
inline fn Detours.explore_one(
  edit self,
  puzzle: Puzzle,
  distances: Distances,
  path: [Arrangement],
  _index: Size,
  edit neighbors: List<Arrangement>,
) -> Outcome {
  proved require is_path(puzzle, path), @are_exploring(puzzle, path, _index, -1)
  claim match result {
    :finds_goal => every later in _index + 1..path.size {
      not is_bottleneck(puzzle, path[0], path[later])
    }
    :goes_on => @are_exploring(puzzle, path, _index, -1)
  }

  nearest = @waiting.pop(is_nearer) else panic("something is waiting")
  proof taking_one(puzzle, path, old self, self, _index, nearest)
  position = @seen.arrangements[nearest.number]
  list_neighbors(puzzle, :steps, position, edit neighbors)
  for at, next in neighbors {
    invariant every i in 0..at { @have_met(puzzle, path, neighbors[i]) }

    if puzzle.is_solved(next) {
      proof finding_the_goal(puzzle, path, self, _index, nearest.number, next)
      return :finds_goal
    }

    spec before = self
    if @seen.number_of(next) is some(number) {
      if number < path.size { @farthest_rejoined = max(@farthest_rejoined, number) }
      proof rejoining(puzzle, path, before, self, _index, nearest.number, number)
    } else {
      added = Waiting { par: distances.par_beside(next, nearest.par), number: @seen.size() }
      @waiting.push(added, is_nearer)
      _ = @seen.add(next)
      proof straying(puzzle, path, before, self, _index, nearest.number, next, added)
    }
  }

  proof finishing_one(puzzle, path, self, _index, nearest.number)
  :goes_on
}

// Any order gives the same answer. Heading for the goal usually ends the search long before it has
// seen the whole family.
fn is_nearer(a: Waiting, b: Waiting) -> Bool { a.par < b.par }
