// What follows from the rules about routes and families.
part of rules

// Says that no slide leads out of a list of legal arrangements.
pub spec fn is_closed(puzzle: Puzzle, metric: Metric, members: [Arrangement]) -> Bool {
  opaque

  every member in members {
    is_legal(puzzle, member) and every next: Arrangement {
      if is_neighbor(puzzle, metric, member, next) { members.has(next) }
    }
  }
}

pub proof fn staying_inside(
  puzzle: Puzzle,
  metric: Metric,
  members: [Arrangement],
  route: Route,
  start: Arrangement,
  end: Arrangement,
) {
  require is_closed(puzzle, metric, members),
    members.has(start),
    route.joins(puzzle, metric, start, end)
  claim every i in 0..route.positions.size { members.has(route.positions[i]) }
  claim members.has(end)
}

// A move is a run of steps, so it can't leave a family either.
pub proof fn closing_under_moves(puzzle: Puzzle, metric: Metric, members: [Arrangement]) {
  require is_closed(puzzle, :steps, members)
  claim is_closed(puzzle, metric, members)

  prove every member in members {
    every from in 0..64 {
      every to in 0..64 {
        if can_slide(puzzle, :moves, member, from, to) {
          members.has(slid(puzzle, member, from, to))
        }
      }
    }
  } by {
    moving_by_steps(puzzle, members, member, from, to)
  }
}

proof fn moving_by_steps(
  puzzle: Puzzle,
  members: [Arrangement],
  position: Arrangement,
  from: Cell,
  to: Cell,
) {
  require is_closed(puzzle, :steps, members),
    members.has(position),
    can_slide(puzzle, :moves, position, from, to)
  claim members.has(slid(puzzle, position, from, to))

  (shape, room) = (position.block_at(puzzle.bits, from), room_for(puzzle, position, from))
  pen = cells_where(
    cell => 0 <= cell < 64
      and fits(puzzle, shape, room, cell)
      and members.has(slid(puzzle, position, from, cell))
  )
  lifting_a_block(puzzle, position, from)
  prove every a in 0..64 {
    every b in 0..64 {
      if has(pen, a) and are_adjacent(puzzle, a, b) and fits(puzzle, shape, room, b) { has(pen, b) }
    }
  } by {
    sliding(puzzle, position, from, a)
    making_a_slide(puzzle, :steps, slid(puzzle, position, from, a), a, b)
  }

  penning(puzzle, shape, room, from, pen)
}

pub proof fn staying_put(puzzle: Puzzle, position: Arrangement) {
  claim leads_to(puzzle, position, position)

  prove Route { positions: [position] }.joins(puzzle, :steps, position, position)
}

pub proof fn going_on(
  puzzle: Puzzle,
  start: Arrangement,
  position: Arrangement,
  next: Arrangement,
) {
  require leads_to(puzzle, start, position), is_neighbor(puzzle, :steps, position, next)
  claim leads_to(puzzle, start, next)

  prove every route: Route {
    if route.joins(puzzle, :steps, start, position) { leads_to(puzzle, start, next) }
  } by {
    prove Route { positions: route.positions + [next] }.joins(puzzle, :steps, start, next)
  }
}

pub proof fn making_a_family(puzzle: Puzzle, member: Arrangement, members: [Arrangement]) {
  require are_distinct(members), is_closed(puzzle, :steps, members), members.has(member)
  require every position in members { leads_to(puzzle, member, position) }
  claim is_family(puzzle, member, members)

  prove every position: Arrangement {
    every route: Route {
      if route.joins(puzzle, :steps, member, position) { members.has(position) }
    }
  } by {
    staying_inside(puzzle, :steps, members, route, member, position)
  }
}

// Two lists with the same arrangements, and no repeats, have the same size. If they have the same
// size, it's enough that one has all of the other's.
pub proof fn comparing_sizes(part: [Arrangement], whole: [Arrangement]) {
  require are_distinct(part), every position in part { whole.has(position) }
  claim part.size <= whole.size
  claim if part.size == whole.size {
    every position in whole { part.has(position) }
  }

  pigeonhole(part, position => position, whole)
}

pub proof fn counting_members(
  members: [Arrangement],
  chosen: [Arrangement],
  test: fn(Arrangement) -> Bool,
) {
  require are_distinct(members), are_distinct(chosen)
  require every position: Arrangement {
    chosen.has(position) == (members.has(position) and test(position))
  }

  claim members.count(test) == chosen.size

  passing = members.filter(test)

  comparing_sizes(passing, chosen)
  comparing_sizes(chosen, passing)
}

pub proof fn passing_the_limit(puzzle: Puzzle, member: Arrangement, group: Group, limit: Int) {
  require group.members.size > limit,
    are_distinct(group.members),
    every position in group.members { leads_to(puzzle, member, position) }
  claim is_over_limit(puzzle, member, limit)
}

pub proof fn having_a_par(puzzle: Puzzle, metric: Metric, start: Arrangement, par: Int) {
  require has_par(puzzle, metric, start, par)
  claim par >= 0 and (par == 0) == meets_goal(puzzle, start)

  prove meets_goal(puzzle, start) == Route { positions: [start] }.solves(puzzle, metric, start)
}

// A slide lowers the par by at most one.
pub proof fn lowering_the_par(
  puzzle: Puzzle,
  metric: Metric,
  start: Arrangement,
  par: Int,
  next: Arrangement,
  next_par: Int,
) {
  require has_par(puzzle, metric, start, par),
    has_par(puzzle, metric, next, next_par),
    is_neighbor(puzzle, metric, start, next)
  claim par <= next_par + 1

  prove every rest: Route {
    if rest.solves(puzzle, metric, next) and rest.length() == next_par { par <= next_par + 1 }
  } by {
    prove Route { positions: [start] + rest.positions }.solves(puzzle, metric, start)
  }
}

pub proof fn having_no_solution(
  puzzle: Puzzle,
  metric: Metric,
  members: [Arrangement],
  start: Arrangement,
) {
  require is_closed(puzzle, :steps, members),
    members.has(start),
    every member in members { not meets_goal(puzzle, member) }
  claim is_unsolvable(puzzle, metric, start)

  closing_under_moves(puzzle, metric, members)
  prove every route: Route {
    if route.solves(puzzle, metric, start) { false }
  } by {
    staying_inside(puzzle, metric, members, route, start, route.positions[route.length()])
  }
}
