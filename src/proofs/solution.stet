// Why a route through the rings is one move of the rules.
part of solution

spec fn lowers(distances: Distances, position: Arrangement, par_after: Size, move: [Step]) -> Bool {
  after = after_steps(position, move, move.size)
  is_move(distances.puzzle, distances.metric, position, move)
    and distances.members.has(after)
    and has_par(distances.puzzle, distances.metric, after, par_after)
}

// Says that the rings begin at a block's anchor, and that it fits anywhere in them.
spec fn are_rings(puzzle: Puzzle, position: Arrangement, anchor: Cell, rings: [Cells]) -> Bool {
  rings.size > 0 and rings[0] == only(anchor) and every ring in rings {
    every cell in 0..64 {
      not has(ring, cell)
        or fits(
          puzzle,
          position.block_at(puzzle.bits, anchor),
          room_for(puzzle, position, anchor),
          cell,
        )
    }
  }
}

// Says that the steps from `start` on each leave a ring for the next, and end at the target.
spec fn goes_through(
  puzzle: Puzzle,
  others: Arrangement,
  shape: ShapeId,
  rings: [Cells],
  target: Cell,
  steps: [Step],
  start: Size,
) -> Bool {
  steps.size == rings.size and every i in start..steps.size {
    has(rings[i], steps[i].from)
      and are_adjacent(puzzle, steps[i].from, steps[i].to)
      and steps[i].to == (if i + 1 == steps.size { target } else { steps[i + 1].from })
      and steps[i].after == others.plus(puzzle.bits, steps[i].to, shape)
  }
}

proof fn taking_a_route(
  distances: Distances,
  position: Arrangement,
  par: Size,
  anchor: Cell,
  rings: [Cells],
  length: Int,
  target: Cell,
  move: [Step],
) {
  require distances.members.has(position),
    has_par(distances.puzzle, distances.metric, position, par),
    has(position.anchors, anchor)
  require are_rings(distances.puzzle, position, anchor, rings),
    0 < length < rings.size,
    has(rings[length], target),
    distances.metric == :moves or length == 1
  require goes_through(
    distances.puzzle,
    position.minus(distances.puzzle.bits, anchor),
    position.block_at(distances.puzzle.bits, anchor),
    rings[..length],
    target,
    move,
    0,
  )
  claim is_move(distances.puzzle, distances.metric, position, move)
  claim distances.is_beside(move[move.size - 1].after, par)
  claim move[move.size - 1].after == position.minus(distances.puzzle.bits, anchor)
    .plus(distances.puzzle.bits, target, position.block_at(distances.puzzle.bits, anchor))

  puzzle = distances.puzzle
  (shape, room) = (position.block_at(puzzle.bits, anchor), room_for(puzzle, position, anchor))
  rules.lifting_a_block(puzzle, position, anchor)
  prove every i in 0..length {
    has(rings[i], move[i].from) and has(rings[i + 1], move[i].to)
  }

  prove move[0].from == anchor
  prove every i in 0..length {
    fits(puzzle, shape, room, move[i].from)
      and fits(puzzle, shape, room, move[i].to)
      and move[i].after == slid(puzzle, position, anchor, move[i].to)
  }

  prove every i in 0..length {
    can_slide(puzzle, :steps, after_steps(position, move, i), move[i].from, move[i].to)
      and move[i].after == slid(puzzle, after_steps(position, move, i), move[i].from, move[i].to)
  } by {
    rules.sliding(puzzle, position, anchor, move[i].from)
  }

  following_steps(puzzle, shape, room, move, length)
  if target != anchor {
    prove can_slide(puzzle, distances.metric, position, anchor, target)
  }

  measured.being_beside(distances, position, par, move[length - 1].after)
}

// A block can travel to wherever its first few steps take it.
proof fn following_steps(puzzle: Puzzle, shape: Int, room: Cells, move: [Step], count: Int) {
  require 0 < count <= move.size, every i in 1..move.size { move[i].from == move[i - 1].to }
  require every step in move {
    are_adjacent(puzzle, step.from, step.to) and fits(puzzle, shape, room, step.to)
  }

  decreases count
  claim rules.can_travel(puzzle, shape, room, move[0].from, move[count - 1].to)

  if count > 1 { following_steps(puzzle, shape, room, move, count - 1) }
}

// So the positions of a solution are a route by steps.
pub proof fn playing(puzzle: Puzzle, metric: Metric, start: Arrangement, moves: [Move]) {
  require is_legal(puzzle, start), are_moves(puzzle, metric, start, moves)
  decreases moves.size
  claim Route { positions: positions_of(start, moves) }.joins(
    puzzle,
    :steps,
    start,
    after_moves(start, moves, moves.size),
  )

  if moves.last() is some(last) {
    earlier = moves[..moves.size - 1]

    playing(puzzle, metric, start, earlier)
    (path, before) = (positions_of(start, earlier), after_moves(start, moves, moves.size - 1))
    whole = path + last.map(step => step.after)
    prove every i in 0..last.size {
      is_neighbor(puzzle, :steps, after_steps(before, last, i), last[i].after)
    }

    prove every i in path.size..whole.size {
      whole[i - 1] == after_steps(before, last, i - path.size)
        and whole[i] == last[i - path.size].after
    }
  }
}
