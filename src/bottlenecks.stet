// Finds the positions that every solution from a start has to cross, however long it is.
//
// They all lie on any one solution. So this walks along one, and from each of its positions
// explores the detours that leave it. A position is a bottleneck if no earlier detour rejoins the
// solution beyond it, or finds another solved position. No arrangement is explored twice.
import ./arrangement { Arrangement }
import ./distances { Distances }
import ./flat_table { Table }
import ./moves { list_neighbors }
import ./puzzle { Puzzle }

data Waiting { par: Size, number: Size }

// `path` is the start and then the position after each step. It doesn't cross itself, and only its
// last position is solved. Returns the indexes of its bottlenecks, leaving out both ends.
pub fn find_bottlenecks(
  puzzle: Puzzle,
  distances: Distances,
  path: [Arrangement],
  start_par: Size,
) -> List<Size> {
  // The path goes in first, so its positions' numbers are their indexes.
  var seen = Table.new()
  seen.add_all(path)

  var bottlenecks = List<Size>(), farthest_rejoined = 0, path_par = start_par
  var waiting = Heap<Waiting>(), neighbors = List<Arrangement>()
  for index in 0..path.size - 1 {
    if index > 0 and farthest_rejoined == index { bottlenecks.push(index) }
    path_par = distances.par_beside(path[index], path_par)
    waiting.push(Waiting { par: path_par, number: index }, is_nearer)
    while waiting.pop(is_nearer) is some(nearest) {
      list_neighbors(puzzle, :steps, seen.arrangements[nearest.number], edit neighbors)
      for next in neighbors {
        // This way to the goal avoids all the rest of the path.
        if puzzle.is_solved(next) { return bottlenecks }

        if seen.number_of(next) is some(number) {
          if number < path.size { farthest_rejoined = max(farthest_rejoined, number) }
        } else {
          par = distances.par_beside(next, nearest.par)
          waiting.push(Waiting { par, number: seen.size() }, is_nearer)
          _ = seen.add(next)
        }
      }
    }
  }

  bottlenecks
}

// Any order gives the same answer. Heading for the goal usually ends the search long before it has
// seen the whole family.
fn is_nearer(a: Waiting, b: Waiting) -> Bool { a.par < b.par }
