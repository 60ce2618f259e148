// Finds a shortest solution, by always making a move that lowers the par by one.
part proofs/solution

import ./arrangement { Arrangement, ShapeId }
import ./distances as measured { Distances }
import ./grid { Cell, Cells, Grid, first, has, only }
import ./moves { Metric, empty_cells, open_anchors }
import ./puzzle { Puzzle }
import ./rules {
  Route, are_adjacent, can_slide, fits, has_par, is_legal, is_neighbor, meets_goal, room_for, slid,
}

// A block slides by one cell. `from` and `to` are its anchors.
pub data Step { from: Cell, to: Cell, after: Arrangement }

// One block makes all of a move's steps. If the par counts steps, each move has just one.
pub type Move = List<Step>

// Says that the moves can be played one after another, and that they end solved.
pub spec fn is_solution(puzzle: Puzzle, metric: Metric, start: Arrangement, moves: [Move]) -> Bool {
  are_moves(puzzle, metric, start, moves)
    and meets_goal(puzzle, after_moves(start, moves, moves.size))
}

pub spec fn are_moves(puzzle: Puzzle, metric: Metric, start: Arrangement, moves: [Move]) -> Bool {
  every i in 0..moves.size {
    is_move(puzzle, metric, after_moves(start, moves, i), moves[i])
  }
}

pub spec fn is_move(puzzle: Puzzle, metric: Metric, before: Arrangement, move: [Step]) -> Bool {
  opaque

  claim if result { move.size > 0 }

  move.size > 0 and (metric == :moves or move.size == 1) and every i in 0..move.size {
    (i == 0 or move[i].from == move[i - 1].to)
      and can_slide(puzzle, :steps, after_steps(before, move, i), move[i].from, move[i].to)
      and move[i].after == slid(puzzle, after_steps(before, move, i), move[i].from, move[i].to)
  }
}

pub spec fn after_steps(before: Arrangement, move: [Step], count: Int) -> Arrangement {
  if 0 < count <= move.size { move[count - 1].after } else { before }
}

pub spec fn after_moves(start: Arrangement, moves: [Move], count: Int) -> Arrangement {
  if 0 < count <= moves.size {
    after_steps(start, moves[count - 1], moves[count - 1].size)
  } else {
    start
  }
}

pub fn solve(puzzle: Puzzle, distances: Distances, start: Arrangement, par: Size) -> List<Move> {
  proved require identical(puzzle, distances.puzzle),
    distances.members.has(start),
    has_par(puzzle, distances.metric, start, par)

  // A solution can be played, and takes exactly as many moves as its start's par.
  claim is_solution(puzzle, distances.metric, start, result) and result.size == par

  var moves = List<Move>(), position = start
  for par_after in reverse 0..par {
    invariant moves.size == par - par_after and are_moves(puzzle, distances.metric, start, moves)
    invariant position == after_moves(start, moves, moves.size)

    // Each move lowers the true par by one, so the last ends solved.
    invariant has_par(puzzle, distances.metric, position, par_after)

    move = shortest_move(puzzle, distances, position, par_after)
      else panic("an arrangement gets its par from a neighbor whose par is one less")
    position = move[move.size - 1].after
    moves.push(move)
  }

  moves
}

// Returns the start, and then the arrangement after each step.
pub fn path_of(start: Arrangement, moves: [Move]) -> List<Arrangement> {
  claim result == positions_of(start, moves)

  var path: List<Arrangement> = [start]
  for move in moves { path.extend(move.map(step => step.after)) }

  path
}

pub spec fn positions_of(start: Arrangement, moves: [Move]) -> [Arrangement] {
  last = moves.last() else return [start]
  positions_of(start, moves[..moves.size - 1]) + last.map(step => step.after)
}

// Of the moves that lower the par to `par_after`, returns one with the fewest steps.
fn shortest_move(
  puzzle: Puzzle,
  distances: Distances,
  position: Arrangement,
  par_after: Size,
) -> Move? {
  proved require identical(puzzle, distances.puzzle),
    distances.members.has(position),
    has_par(puzzle, distances.metric, position, par_after + 1)
  claim if result is some(move) { lowers(distances, position, par_after, move) }

  var candidates = List<Move>(), rest = position
  empty = empty_cells(puzzle, position)
  while rest.anchors != 0 {
    invariant rest.is_part_of(puzzle.bits, position)
      and every move in candidates { lowers(distances, position, par_after, move) }

    (anchor, shape) = rest.take_first(puzzle.bits)
    proof rules.lifting_a_block(puzzle, position, anchor)
    others = position.without_block(puzzle.bits, anchor)
    rings = rings_around(
      puzzle.grid,
      anchor,
      open_anchors(puzzle, shape, empty | puzzle.cells_of(anchor, shape)),
    )
    prove are_rings(puzzle, position, anchor, rings)
    for length in 1..rings.size {
      invariant every move in candidates { lowers(distances, position, par_after, move) }

      if distances.metric == :steps and length > 1 { break }
      var targets = rings[length]
      while targets != 0 {
        invariant every cell in 0..64 { not has(targets, cell) or has(rings[length], cell) }

        target = grid.take_first(edit targets)
        if distances.par_beside(others.with_block(puzzle.bits, target, shape), par_after + 1)
            != par_after {
          continue
        }

        move = route(puzzle, others, shape, rings[..length], target)
        proof taking_a_route(
          distances,
          position,
          par_after + 1,
          anchor,
          rings,
          length,
          target,
          move,
        )
        candidates.push(move)
      }
    }
  }

  candidates.min_by(move => move.size)
}

// Item n has the open cells that are n steps from the center.
fn rings_around(grid: Grid, center: Cell, open: Cells) -> List<Cells> {
  proved require has(open, center)
  claim result.size > 0 and result[0] == only(center)
  claim every ring in result {
    every cell in 0..64 { not has(ring, cell) or has(open, cell) }
  }

  var rings = List<Cells>(), ring = only(center), outside = open
  while ring != 0 {
    invariant (if rings.is_empty() { ring } else { rings[0] }) == only(center)
      and outside & ~open == 0
      and ring & ~open == 0

    rings.push(ring)
    outside &= ~ring
    ring = grid.neighbors(ring) & outside
  }

  rings
}

// Works back from the target to the center, through each of the inner rings.
fn route(
  puzzle: Puzzle,
  others: Arrangement,
  shape: ShapeId,
  inner_rings: [Cells],
  target: Cell,
) -> Move {
  claim result.size == inner_rings.size
    and goes_through(puzzle, others, shape, inner_rings, target, result, 0)

  var steps = List.filled(inner_rings.size, Step { from: target, to: target, after: others })
  var to = target
  for i, ring in reverse inner_rings {
    invariant to == if i == steps.size { target } else { steps[i].from }

    from = step_back(puzzle, to, ring)
    steps[i] = Step { from, to, after: others.with_block(puzzle.bits, to, shape) }
    to = from
  }

  steps
}

inline fn step_back(puzzle: Puzzle, to: Cell, ring: Cells) -> Cell {
  claim has(ring, result) and are_adjacent(puzzle, result, to)

  around = puzzle.grid.neighbors(only(to))
  from = first(around & ring)
  from
}
