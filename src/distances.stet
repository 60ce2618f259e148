// Measures how far each arrangement of a family is from the goal, by a breadth-first search that
// starts from all of the family's solved positions together. Any slide can be undone, so the
// distance out from the goal is also the distance back to it.
import parallel
import ./arrangement { Arrangement }
import ./family { Family, batch_size, round_size }
import ./moves { Metric, each_neighbor }
import ./puzzle { Puzzle }

const unreached = u32.max_value()

pub type Distances {
  // This is indexed by an arrangement's number in the family's table.
  by_number: List<u32>,
  pub readonly solved_count: Size,
  // The greatest distance, and the numbers of the arrangements that are that far.
  pub readonly hardest_par: Size,
  pub readonly hardest: List<u32>,
}

// Returns none if the family has no solved position.
pub fn Distances.measure(puzzle: Puzzle, metric: Metric, family: Family) -> Distances? {
  var by_number = List.filled(family.table.size(), unreached), layer = List<u32>()
  for number, position in family.table.arrangements {
    if puzzle.is_solved(position) {
      by_number[number] = 0
      layer.push(u32(number))
    }
  }

  if layer.is_empty() { return none }
  solved_count = layer.size
  var distance: u32 = 0
  loop {
    next = next_layer(puzzle, metric, family, layer, distance + 1, edit by_number)
    if next.is_empty() { break }
    layer = next
    distance += 1
  }

  Distances { by_number, solved_count, hardest_par: distance, hardest: layer }
}

pub inline fn Distances.par_of(self, number: Size) -> Size { @by_number[number] }

// Gives `distance` to each neighbor of the layer that has none yet, and returns those.
fn next_layer(
  puzzle: Puzzle,
  metric: Metric,
  family: Family,
  layer: [u32],
  distance: u32,
  edit by_number: [u32],
) -> List<u32> {
  var next = List<u32>()
  for round in layer.chunks(round_size) {
    finds = parallel.map(
      round.chunks(batch_size).list(),
      batch => unreached_neighbors(puzzle, metric, family, by_number, batch),
    )
    for found in finds {
      for number in found {
        if by_number[number] != unreached { continue }
        by_number[number] = distance
        next.push(number)
      }
    }
  }

  next
}

fn unreached_neighbors(
  puzzle: Puzzle,
  metric: Metric,
  family: Family,
  by_number: [u32],
  batch: [u32],
) -> List<u32> {
  // Each read from a large list has a short loop to itself, so that the cache misses overlap.
  positions = batch.map(number => family.table.arrangements[number])
  var neighbors = List<Arrangement>(), numbers = List<u32>()
  for position in positions {
    each_neighbor(puzzle, metric, position, next => neighbors.push(next))
  }

  family.table.find_all(
    neighbors,
    (_, number) => numbers.push(u32(number else panic("sliding never leaves a family"))),
  )
  numbers.retain(number => by_number[number] == unreached)
  numbers
}
