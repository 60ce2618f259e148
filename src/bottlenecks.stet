// Finds the positions that every solution from a start has to cross, however long it is.
//
// They all lie on any one solution. So this walks along one, and from each of its positions
// explores the detours that leave it. A position is a bottleneck if no earlier detour rejoins the
// solution beyond it, or finds another solved position. No arrangement is explored twice.
import ./arrangement { Arrangement }
import ./distances { Distances }
import ./family { Family }
import ./moves { each_neighbor }
import ./puzzle { Puzzle }

type Mark = unseen | on_detour | on_path

data Waiting { par: Size, number: Size }

// `path` is the start and then the position after each step. It doesn't cross itself, and only its
// last position is solved. Returns the indexes of its bottlenecks, leaving out both ends.
pub fn find_bottlenecks(
  puzzle: Puzzle,
  family: Family,
  distances: Distances,
  path: [Arrangement],
) -> List<Size> {
  var marks = List.filled(family.table.size(), Mark.unseen), path_indexes = Map<Arrangement, Size>()
  for index, position in path {
    marks[family.number_of(position)] = :on_path
    path_indexes[position] = index
  }

  var bottlenecks = List<Size>(), farthest_rejoined = 0
  var waiting = Heap<Waiting>(), neighbors = List<Arrangement>()
  for index in 0..path.size - 1 {
    if index > 0 and farthest_rejoined == index { bottlenecks.push(index) }
    var position = path[index]
    loop {
      neighbors.clear()
      each_neighbor(puzzle, :steps, position, next => neighbors.push(next))
      for next in neighbors {
        number = family.number_of(next)
        par = distances.par_of(number)

        // This way to the goal avoids all the rest of the path.
        if par == 0 { return bottlenecks }

        match marks[number] {
          :on_path => farthest_rejoined = max(farthest_rejoined, path_indexes[next])
          :on_detour => {}
          :unseen => {
            marks[number] = :on_detour
            waiting.push(Waiting { par, number }, is_nearer)
          }
        }
      }

      nearest = waiting.pop(is_nearer) else break
      position = family.table.arrangements[nearest.number]
    }
  }

  bottlenecks
}

// Any order gives the same answer. Heading for the goal usually ends the search long before it has
// seen the whole family.
fn is_nearer(a: Waiting, b: Waiting) -> Bool { a.par < b.par }
