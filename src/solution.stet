// Finds a shortest solution, by always making a move that lowers the par by one.
import ./arrangement { Arrangement, ShapeId }
import ./distances { Distances }
import ./grid { Cell, Cells, Grid, each_cell, first, only }
import ./moves { Metric, empty_cells, open_anchors }
import ./puzzle { Puzzle }

// A block slides by one cell. `from` and `to` are its anchors.
pub data Step { from: Cell, to: Cell, after: Arrangement }

// One block makes all of a move's steps. If the par counts steps, each move has just one.
pub type Move = List<Step>

pub fn solve(puzzle: Puzzle, distances: Distances, start: Arrangement, par: Size) -> List<Move> {
  // A solution takes exactly as many moves as the stated par.
  claim result.size == par

  var moves = List<Move>(), position = start
  for par_after in reverse 0..par {
    move = shortest_move(
      puzzle,
      distances.metric,
      position,
      next => distances.par_beside(next, par_after + 1) == par_after,
    ) else panic("an arrangement gets its par from a neighbor whose par is one less")
    position = move[move.size - 1].after
    moves.push(move)
  }

  moves
}

// Of the moves to a wanted arrangement, returns one with the fewest steps.
fn shortest_move(
  puzzle: Puzzle,
  metric: Metric,
  position: Arrangement,
  is_wanted: fn(Arrangement) -> Bool,
) -> Move? {
  var candidates = List<Move>()
  empty = empty_cells(puzzle, position)
  position.each_block(puzzle.bits, (anchor, shape) => {
    open = open_anchors(puzzle, shape, empty | puzzle.cells_of(anchor, shape))
    others = position.without_block(puzzle.bits, anchor)
    rings = rings_around(puzzle.grid, anchor, open)
    for length in 1..rings.size {
      if metric == :steps and length > 1 { break }
      each_cell(rings[length], target => {
        if is_wanted(others.with_block(puzzle.bits, target, shape)) {
          candidates.push(route(puzzle, others, shape, rings[..length], target))
        }
      })
    }
  })

  candidates.min_by(move => move.size)
}

// Item n has the open cells that are n steps from the center.
fn rings_around(grid: Grid, center: Cell, open: Cells) -> List<Cells> {
  var rings = List<Cells>(), ring = only(center), outside = open
  while ring != 0 {
    rings.push(ring)
    outside &= ~ring
    ring = grid.neighbors(ring) & outside
  }

  rings
}

// Works back from the target to the center, through each of the inner rings.
fn route(
  puzzle: Puzzle,
  others: Arrangement,
  shape: ShapeId,
  inner_rings: [Cells],
  target: Cell,
) -> Move {
  var steps = List<Step>(), to = target
  for ring in reverse inner_rings {
    from = first(puzzle.grid.neighbors(only(to)) & ring)
    steps.push(Step { from, to, after: others.with_block(puzzle.bits, to, shape) })
    to = from
  }

  steps.reversed()
}
