// Guesses which way up a tray's catalog is quickest to make.
//
// Blocks are laid in reading order, so one way up can leave a hundred times as many Rests as
// another. It depends on where the walls, the goal and the awkward blocks lie, and not only on the
// tray's width. So this follows a sample of the choices, a cell at a time, each way up.
import parallel
import ./grid { first, max_cells }
import ./orientation { Orientation }
import ./packings { Rest }
import ./puzzle { Puzzle }
import ./scope { Scope }

// The Rests that have one first free cell, and how many each of them stands for.
type Layer = Map<Rest, F64>

// Returns the easiest way up for a catalog of the scope's seeds, if it seems over `min_gain` times
// as easy as the `current` one.
pub fn easier_orientation(
  puzzle: Puzzle,
  scope: Scope,
  current: Orientation,
  min_gain: F64,
  sample_size: Size,
) -> Orientation? {
  efforts = parallel.map(Orientation.all, orientation => {
    turned = puzzle.turned(orientation)
    effort(turned, Rest.around(turned, scope.fixed_blocks(turned)), sample_size)
  })

  easiest = efforts.find_min_by(guess => guess) else panic("there are eight")
  if efforts[easiest] * min_gain < efforts[Int(current)] { Orientation.all[easiest] } else { none }
}

// Guesses the number of Rests. It's only good for comparing, since a sample misses most of the
// choices that lead to the same Rest, and so the guess can be far too high.
fn effort(puzzle: Puzzle, start: Rest, sample_size: Size) -> F64 {
  var layers = List.filled(max_cells, Layer()), total = 0.0
  add_rest(edit layers, puzzle, start, 1.0)
  for cell in 0..max_cells {
    layer = replace(edit layers[cell], Layer())
    total += layer.values().sum()
    followed = min(layer.size, sample_size)
    for k in 0..followed {
      index = k * layer.size / followed
      rest = layer.key_at(index)
      weight = layer.value_at(index) * F64(layer.size) / F64(followed)
      if rest.gaps > 0 { add_rest(edit layers, puzzle, rest.after_gap(cell), weight) }
      for shape in 0..puzzle.shapes.size {
        if rest.can_place(puzzle, cell, shape) {
          add_rest(edit layers, puzzle, rest.after_placing(puzzle, cell, shape), weight)
        }
      }
    }
  }

  total
}

// A catalog goes through each Rest once, however many choices lead to it.
fn add_rest(edit layers: [Layer], puzzle: Puzzle, rest: Rest, weight: F64) {
  if rest.is_done() or rest.is_hopeless(puzzle) { return }
  edit known = layers[first(rest.free)].get_or_insert(rest, weight)
  known = max(known, weight)
}
