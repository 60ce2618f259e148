// Measures how far each arrangement of a family is from the goal, by a breadth-first search that
// starts from all of the family's solved positions together. Any slide can be undone, so the
// distance out from the goal is also the distance back to it.
import ./arrangement { Arrangement }
import ./family { Family }
import ./moves { Metric, each_neighbor }
import ./puzzle { Puzzle }

const batch_size = 512
const unreached = u32.max_value()

pub type Distances {
  // This is indexed by an arrangement's number in the family's table.
  by_number: List<u32>,
  pub readonly solved_count: Size,
  // The greatest distance, and the numbers of the arrangements that are that far.
  pub readonly hardest_par: Size,
  pub readonly hardest: List<u32>,
}

// Returns none if the family has no solved position.
pub fn Distances.measure(puzzle: Puzzle, metric: Metric, family: Family) -> Distances? {
  var by_number = List.filled(family.table.size(), unreached), layer = List<u32>()
  for number, position in family.table.arrangements {
    if puzzle.is_solved(position) {
      by_number[number] = 0
      layer.push(u32(number))
    }
  }

  if layer.is_empty() { return none }
  solved_count = layer.size
  var distance: u32 = 0
  loop {
    next = next_layer(puzzle, metric, family, layer, distance + 1, edit by_number)
    if next.is_empty() { break }
    layer = next
    distance += 1
  }

  Distances { by_number, solved_count, hardest_par: distance, hardest: layer }
}

pub inline fn Distances.par_of(self, number: Size) -> Size { @by_number[number] }

// Gives `distance` to each neighbor of the layer that has none yet, and returns those.
fn next_layer(
  puzzle: Puzzle,
  metric: Metric,
  family: Family,
  layer: [u32],
  distance: u32,
  edit by_number: [u32],
) -> List<u32> {
  var next = List<u32>(), neighbors = List<Arrangement>()
  for batch in layer.chunks(batch_size) {
    neighbors.clear()
    for number in batch {
      each_neighbor(
        puzzle,
        metric,
        family.table.arrangements[number],
        found => neighbors.push(found),
      )
    }

    family.table.find_all(neighbors, (_, found) => {
      number = found else panic("a family has all of its members' neighbors")
      if by_number[number] == unreached {
        by_number[number] = distance
        next.push(u32(number))
      }
    })
  }

  next
}
