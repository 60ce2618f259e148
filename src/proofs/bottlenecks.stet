// Why a position is a bottleneck just if no earlier detour gets past it.
part of bottlenecks

// Says that a solution never crosses itself, and that only its last position is solved.
spec fn is_path(puzzle: Puzzle, path: [Arrangement]) -> Bool {
  opaque

  claim if result { path.size > 0 and are_distinct(path) }

  path.size > 0
    and are_distinct(path)
    and Route { positions: path }.solves(puzzle, :steps, path[0])
    and every i in 0..path.size {
      is_legal(puzzle, path[i]) and meets_goal(puzzle, path[i]) == (i == path.size - 1)
    }
}

spec fn gets_around(
  puzzle: Puzzle,
  start: Arrangement,
  end: Arrangement,
  avoided: Arrangement,
) -> Bool {
  opaque

  any route: Route {
    route.joins(puzzle, :steps, start, end) and not route.positions.has(avoided)
  }
}

proof fn going_on(
  puzzle: Puzzle,
  start: Arrangement,
  position: Arrangement,
  next: Arrangement,
  avoided: Arrangement,
) {
  require gets_around(puzzle, start, position, avoided),
    is_neighbor(puzzle, :steps, position, next),
    next != avoided
  claim gets_around(puzzle, start, next, avoided)

  prove every route: Route {
    if route.joins(puzzle, :steps, start, position) and not route.positions.has(avoided) {
      gets_around(puzzle, start, next, avoided)
    }
  } by {
    prove Route { positions: route.positions + [next] }.joins(puzzle, :steps, start, next)
  }
}

proof fn following_the_path(
  puzzle: Puzzle,
  path: [Arrangement],
  from: Int,
  to: Int,
  avoided: Arrangement,
) {
  require is_path(puzzle, path),
    0 <= from <= to < path.size,
    every i in from..=to { path[i] != avoided }
  require from == 0 or gets_around(puzzle, path[0], path[from], avoided)
  decreases to
  claim gets_around(puzzle, path[0], path[to], avoided)

  if to > from {
    following_the_path(puzzle, path, from, to - 1, avoided)
    going_on(puzzle, path[0], path[to - 1], path[to], avoided)
  } else if from == 0 {
    prove Route { positions: [path[0]] }.joins(puzzle, :steps, path[0], path[0])
  }
}

// Says that a number is off the path, or on it before `end`.
spec fn Detours.is_inside(self, path: [Arrangement], end: Int, number: Int) -> Bool {
  0 <= number < @seen.arrangements.size and (number < end or number >= path.size)
}

spec fn Detours.is_waiting(self, number: Int) -> Bool {
  any item in @waiting.items() { item.number == number }
}

// Says that a neighbor isn't solved, and is off the path or no farther along it than is known.
spec fn Detours.have_met(self, puzzle: Puzzle, path: [Arrangement], next: Arrangement) -> Bool {
  not meets_goal(puzzle, next) and any number in 0..@seen.arrangements.size {
    @seen.arrangements[number] == next and (number <= @farthest_rejoined or number >= path.size)
  }
}

spec fn Detours.have_explored(self, puzzle: Puzzle, path: [Arrangement], number: Int) -> Bool {
  0 <= number < @seen.arrangements.size and every next: Arrangement {
    if is_neighbor(puzzle, :steps, @seen.arrangements[number], next) {
      @have_met(puzzle, path, next)
    }
  }
}

// Says that all that's inside can be reached without the path from `end` on, and that the farthest
// place rejoined can be without those between.
spec fn Detours.get_around(self, puzzle: Puzzle, path: [Arrangement], end: Int) -> Bool {
  opaque

  claim if result {
    path.is_prefix_of(@seen.arrangements) and @farthest_rejoined < path.size
  }

  path.is_prefix_of(@seen.arrangements)
    and @farthest_rejoined < path.size
    and end >= 0
    and (every number in 0..@seen.arrangements.size {
      is_legal(puzzle, @seen.arrangements[number])
    })
    and (every number in 0..@seen.arrangements.size {
      every later in end..path.size {
        if @is_inside(path, end, number) {
          gets_around(puzzle, path[0], @seen.arrangements[number], path[later])
        }
      }
    })
    and every between in end..@farthest_rejoined {
      gets_around(puzzle, path[0], path[@farthest_rejoined], path[between])
    }
}

// Says that all the detours from the path before `index` have been explored.
spec fn Detours.have_reached(self, puzzle: Puzzle, path: [Arrangement], index: Int) -> Bool {
  opaque

  @get_around(puzzle, path, index)
    and @waiting.items().is_empty()
    and index <= @farthest_rejoined
    and every number in 0..@seen.arrangements.size {
      if @is_inside(path, index, number) { @have_explored(puzzle, path, number) }
    }
}

// Says that those from `index` too have been, apart from what's waiting and the `current` one.
spec fn Detours.are_exploring(
  self,
  puzzle: Puzzle,
  path: [Arrangement],
  index: Int,
  current: Int,
) -> Bool {
  opaque

  @get_around(puzzle, path, index + 1)
    and 0 <= index < path.size - 1
    and (current == -1 or @is_inside(path, index + 1, current))
    and (every item in @waiting.items() { @is_inside(path, index + 1, item.number) })
    and every number in 0..@seen.arrangements.size {
      if @is_inside(path, index + 1, number) and number != current and not @is_waiting(number) {
        @have_explored(puzzle, path, number)
      }
    }
}

spec fn lists_bottlenecks(puzzle: Puzzle, path: [Arrangement], end: Int, indexes: [Size]) -> Bool {
  opaque

  claim if end == 0 and indexes.is_empty() { result }

  end <= path.size and are_rising(indexes, end) and every i in 0..end {
    is_bottleneck(puzzle, path[0], path[i]) == any index in indexes { index == i }
  }
}

proof fn beginning(puzzle: Puzzle, path: [Arrangement], detours: Detours) {
  require path.size > 0,
    is_legal(puzzle, path[0]),
    Route { positions: path }.solves(puzzle, :steps, path[0])
  require every i in 0..path.size - 1 { not meets_goal(puzzle, path[i]) }
  require detours.seen.arrangements == path,
    detours.waiting.items().is_empty(),
    detours.farthest_rejoined == 0
  claim is_path(puzzle, path) and detours.have_reached(puzzle, path, 0)

  prove every i in 0..path.size { is_legal(puzzle, path[i]) } by {
    if i > 0 { rules.being_neighbors(puzzle, :steps, path[i - 1], path[i]) }
  }
}

// If no detour gets past a position, there's no other way out of what's inside.
proof fn being_the_only_way(
  puzzle: Puzzle,
  path: [Arrangement],
  detours: Detours,
  index: Int,
  route: Route,
) {
  require is_path(puzzle, path),
    detours.have_reached(puzzle, path, index),
    detours.farthest_rejoined == index,
    index > 0
  require route.solves(puzzle, :steps, path[0]), not route.positions.has(path[index])
  claim false

  seen = detours.seen.arrangements
  prove every i in 0..route.positions.size {
    not meets_goal(puzzle, route.positions[i]) and any number in 0..seen.size {
      seen[number] == route.positions[i] and detours.is_inside(path, index, number)
    }
  }
}

proof fn judging(
  puzzle: Puzzle,
  path: [Arrangement],
  detours: Detours,
  index: Size,
  indexes: [Size],
) {
  require is_path(puzzle, path),
    detours.have_reached(puzzle, path, index),
    index < path.size - 1,
    lists_bottlenecks(puzzle, path, index, indexes)
  claim lists_bottlenecks(
    puzzle,
    path,
    index + 1,
    if index > 0 and detours.farthest_rejoined == index { indexes + [index] } else { indexes },
  )

  farthest = detours.farthest_rejoined
  if index > 0 and farthest == index {
    prove every route: Route {
      if route.solves(puzzle, :steps, path[0]) and not route.positions.has(path[index]) { false }
    } by {
      being_the_only_way(puzzle, path, detours, index, route)
    }
  } else if index > 0 {
    following_the_path(puzzle, path, farthest, path.size - 1, path[index])
  }
}

proof fn leaving_the_path(
  puzzle: Puzzle,
  path: [Arrangement],
  before: Detours,
  after: Detours,
  index: Size,
  par: Size,
) {
  require is_path(puzzle, path), before.have_reached(puzzle, path, index), index < path.size - 1
  require identical(after.seen, before.seen), after.farthest_rejoined == before.farthest_rejoined
  require is_permutation(
    after.waiting.items(),
    before.waiting.items() + [Waiting { par, number: index }],
  )
  claim after.are_exploring(puzzle, path, index, -1)

  prove before.get_around(puzzle, path, index) and after.seen.arrangements[index] == path[index]
  prove every later in index + 1..path.size {
    gets_around(puzzle, path[0], path[index], path[later])
  } by {
    following_the_path(puzzle, path, 0, index, path[later])
  }

  prove after.get_around(puzzle, path, index + 1)
  prove after.waiting.items().has(Waiting { par, number: index }) and after.is_waiting(index)
}

proof fn taking_one(
  puzzle: Puzzle,
  path: [Arrangement],
  before: Detours,
  after: Detours,
  index: Size,
  nearest: Waiting,
) {
  require before.are_exploring(puzzle, path, index, -1),
    is_permutation(after.waiting.items() + [nearest], before.waiting.items())
  require identical(after.seen, before.seen), after.farthest_rejoined == before.farthest_rejoined
  claim after.are_exploring(puzzle, path, index, nearest.number)
  claim nearest.number < after.seen.arrangements.size
    and is_legal(puzzle, after.seen.arrangements[nearest.number])

  prove before.get_around(puzzle, path, index + 1) and after.get_around(puzzle, path, index + 1)
  prove every item: Waiting {
    before.waiting.items().has(item) == (item == nearest or after.waiting.items().has(item))
  }
}

proof fn stepping_out(
  puzzle: Puzzle,
  path: [Arrangement],
  detours: Detours,
  index: Size,
  current: Size,
  next: Arrangement,
) {
  require detours.are_exploring(puzzle, path, index, current),
    current < detours.seen.arrangements.size
  require is_neighbor(puzzle, :steps, detours.seen.arrangements[current], next)
  claim detours.get_around(puzzle, path, index + 1) and is_legal(puzzle, next)
  claim every later in index + 1..path.size {
    if path[later] != next { gets_around(puzzle, path[0], next, path[later]) }
  } by {
    going_on(puzzle, path[0], detours.seen.arrangements[current], next, path[later])
  }

  rules.being_neighbors(puzzle, :steps, detours.seen.arrangements[current], next)
}

proof fn finding_the_goal(
  puzzle: Puzzle,
  path: [Arrangement],
  detours: Detours,
  index: Size,
  current: Size,
  next: Arrangement,
) {
  require detours.are_exploring(puzzle, path, index, current),
    current < detours.seen.arrangements.size
  require is_neighbor(puzzle, :steps, detours.seen.arrangements[current], next),
    meets_goal(puzzle, next)
  claim every later in index + 1..path.size { not is_bottleneck(puzzle, path[0], path[later]) }

  stepping_out(puzzle, path, detours, index, current, next)
}

proof fn rejoining(
  puzzle: Puzzle,
  path: [Arrangement],
  before: Detours,
  after: Detours,
  index: Size,
  current: Size,
  number: Size,
) {
  require is_path(puzzle, path),
    before.are_exploring(puzzle, path, index, current),
    max(current, number) < before.seen.arrangements.size
  require is_neighbor(
    puzzle,
    :steps,
    before.seen.arrangements[current],
    before.seen.arrangements[number],
  )
  require identical(after.seen, before.seen), after.waiting.items() == before.waiting.items()
  require after.farthest_rejoined
    == if number < path.size {
      max(before.farthest_rejoined, number)
    } else {
      before.farthest_rejoined
    }

  claim after.are_exploring(puzzle, path, index, current)

  stepping_out(puzzle, path, before, index, current, before.seen.arrangements[number])
  prove every next: Arrangement {
    if before.have_met(puzzle, path, next) { after.have_met(puzzle, path, next) }
  }
}

proof fn straying(
  puzzle: Puzzle,
  path: [Arrangement],
  before: Detours,
  after: Detours,
  index: Size,
  current: Size,
  next: Arrangement,
  added: Waiting,
) {
  require before.are_exploring(puzzle, path, index, current),
    current < before.seen.arrangements.size
  require is_neighbor(puzzle, :steps, before.seen.arrangements[current], next),
    not before.seen.arrangements.has(next)
  require after.seen.arrangements == before.seen.arrangements + [next],
    after.farthest_rejoined == before.farthest_rejoined
  require added.number == before.seen.arrangements.size,
    is_permutation(after.waiting.items(), before.waiting.items() + [added])
  claim after.are_exploring(puzzle, path, index, current)
  claim every other: Arrangement {
    if before.have_met(puzzle, path, other) { after.have_met(puzzle, path, other) }
  }

  claim meets_goal(puzzle, next) or after.have_met(puzzle, path, next)

  stepping_out(puzzle, path, before, index, current, next)

  prove after.seen.arrangements[added.number] == next
    and every i in 0..path.size { path[i] == before.seen.arrangements[i] }
  prove after.get_around(puzzle, path, index + 1)

  prove after.is_waiting(added.number)
  prove every other: Arrangement {
    if before.have_met(puzzle, path, other) { after.have_met(puzzle, path, other) }
  }
}

proof fn finishing_one(
  puzzle: Puzzle,
  path: [Arrangement],
  detours: Detours,
  index: Size,
  current: Size,
) {
  require detours.are_exploring(puzzle, path, index, current),
    detours.have_explored(puzzle, path, current)
  claim detours.are_exploring(puzzle, path, index, -1)
}

proof fn moving_on(puzzle: Puzzle, path: [Arrangement], detours: Detours, index: Size) {
  require is_path(puzzle, path),
    detours.are_exploring(puzzle, path, index, -1),
    detours.waiting.items().is_empty()
  claim detours.have_reached(puzzle, path, index + 1)

  prove detours.get_around(puzzle, path, index + 1) and index < path.size - 1
  prove detours.seen.arrangements[index] == path[index]
    and detours.seen.arrangements[index + 1] == path[index + 1]
  prove detours.have_explored(puzzle, path, index)
    and detours.have_met(puzzle, path, path[index + 1])
}

// Nothing that's off the path is a bottleneck, since the path itself avoids it.
proof fn concluding(puzzle: Puzzle, path: [Arrangement], end: Int, indexes: [Size]) {
  require is_path(puzzle, path), lists_bottlenecks(puzzle, path, end, indexes), end >= 0
  require every later in end..path.size - 1 { not is_bottleneck(puzzle, path[0], path[later]) }
  claim are_bottlenecks(puzzle, path, indexes)

  prove every position: Arrangement {
    if is_bottleneck(puzzle, path[0], position) { path.has(position) }
  }
}
