// Why a position is a bottleneck just if no detour gets past it, from whichever end.
part of bottlenecks

// Says that a solution never crosses itself, and that only its last position is solved.
spec fn is_path(puzzle: Puzzle, path: [Arrangement]) -> Bool {
  opaque

  claim if result { path.size > 0 and are_distinct(path) }

  path.size > 0
    and are_distinct(path)
    and Route { positions: path }.solves(puzzle, :steps, path[0])
    and every i in 0..path.size {
      is_legal(puzzle, path[i]) and meets_goal(puzzle, path[i]) == (i == path.size - 1)
    }
}

spec fn gets_around(
  puzzle: Puzzle,
  start: Arrangement,
  end: Arrangement,
  avoided: Arrangement,
) -> Bool {
  opaque

  any route: Route {
    route.joins(puzzle, :steps, start, end) and not route.positions.has(avoided)
  }
}

proof fn going_on(
  puzzle: Puzzle,
  start: Arrangement,
  position: Arrangement,
  next: Arrangement,
  avoided: Arrangement,
) {
  require gets_around(puzzle, start, position, avoided),
    is_neighbor(puzzle, :steps, position, next),
    next != avoided
  claim gets_around(puzzle, start, next, avoided)

  prove every route: Route {
    if route.joins(puzzle, :steps, start, position) and not route.positions.has(avoided) {
      gets_around(puzzle, start, next, avoided)
    }
  } by {
    prove Route { positions: route.positions + [next] }.joins(puzzle, :steps, start, next)
  }
}

// Any step can be undone, so a way around something can be taken in either direction.
proof fn turning_around(
  puzzle: Puzzle,
  start: Arrangement,
  end: Arrangement,
  avoided: Arrangement,
) {
  require is_legal(puzzle, start), gets_around(puzzle, start, end, avoided)
  claim gets_around(puzzle, end, start, avoided)

  prove every route: Route {
    if route.joins(puzzle, :steps, start, end) and not route.positions.has(avoided) {
      gets_around(puzzle, end, start, avoided)
    }
  } by {
    staying_legal(puzzle, route.positions)
    prove Route { positions: route.positions.reversed() }.joins(puzzle, :steps, end, start)
  }
}

proof fn staying_legal(puzzle: Puzzle, path: [Arrangement]) {
  require path.size > 0,
    is_legal(puzzle, path[0]),
    Route { positions: path }.joins(puzzle, :steps, path[0], path[path.size - 1])
  claim every i in 0..path.size {
    is_legal(puzzle, path[i]) and (i == 0 or is_neighbor(puzzle, :steps, path[i], path[i - 1]))
  } by {
    if i > 0 { rules.being_neighbors(puzzle, :steps, path[i - 1], path[i]) }
  }
}

spec fn Course.ends_at(self, position: Arrangement) -> Bool {
  @path.last() == position or (@is_to_goal and meets_goal(@puzzle, position))
}

// Says that the path goes from a source to an end, and meets no other of either, nor itself.
spec fn Course.is_sound(self) -> Bool {
  opaque

  claim if result { @path.size > 1 and are_distinct(@path) }

  @path.size > 1
    and are_distinct(@path)
    and (every i in 1..@path.size { is_neighbor(@puzzle, :steps, @path[i - 1], @path[i]) })
    and (every source in @sources { is_legal(@puzzle, source) and not @ends_at(source) })
    and every i in 0..@path.size {
      is_legal(@puzzle, @path[i])
        and @sources.has(@path[i]) == (i == 0)
        and @ends_at(@path[i]) == (i == @path.size - 1)
    }
}

spec fn Course.reaches(self, position: Arrangement, avoided: Arrangement) -> Bool {
  opaque

  any source in @sources { gets_around(@puzzle, source, position, avoided) }
}

// Says that every way from a source to an end crosses this place on the path.
spec fn Course.is_cut_at(self, index: Int) -> Bool {
  opaque

  0 <= index < @path.size
    and every end: Arrangement { not (@ends_at(end) and @reaches(end, @path[index])) }
}

// Says that a legal position can be reached without any other on the path from `at` on.
spec fn Course.leads_to(self, at: Size, position: Arrangement) -> Bool {
  is_legal(@puzzle, position) and every later in at..@path.size {
    @path[later] == position or @reaches(position, @path[later])
  }
}

proof fn reaching_farther(
  course: Course,
  position: Arrangement,
  next: Arrangement,
  avoided: Arrangement,
) {
  require course.reaches(position, avoided),
    is_neighbor(course.puzzle, :steps, position, next),
    next != avoided
  claim course.reaches(next, avoided)

  prove every source in course.sources {
    if gets_around(course.puzzle, source, position, avoided) {
      gets_around(course.puzzle, source, next, avoided)
    }
  } by {
    going_on(course.puzzle, source, position, next, avoided)
  }
}

proof fn reaching_a_source(course: Course, source: Arrangement, avoided: Arrangement) {
  require course.sources.has(source), source != avoided
  claim course.reaches(source, avoided)

  prove Route { positions: [source] }.joins(course.puzzle, :steps, source, source)
}

proof fn following_the_path(course: Course, from: Int, to: Int, avoided: Arrangement) {
  require course.is_sound(),
    0 <= from <= to < course.path.size,
    every i in from..=to { course.path[i] != avoided }
  require from == 0 or course.reaches(course.path[from], avoided)
  decreases to
  claim course.reaches(course.path[to], avoided)

  if to > from {
    following_the_path(course, from, to - 1, avoided)
    reaching_farther(course, course.path[to - 1], course.path[to], avoided)
  } else if from == 0 {
    reaching_a_source(course, course.path[0], avoided)
  }
}

proof fn heading_for_the_goal(path: [Arrangement], course: Course) {
  require is_path(course.puzzle, path), path.size > 1
  require course.path == path, course.sources == path[..1], course.is_to_goal
  claim course.is_sound()
  claim every i in 1..path.size - 1 {
    course.is_cut_at(i) == is_bottleneck(course.puzzle, path[0], path[i])
  } by {
    avoiding(course.puzzle, path[0], path[i])
  }
}

proof fn avoiding(puzzle: Puzzle, start: Arrangement, position: Arrangement) {
  require position != start, not meets_goal(puzzle, position)
  claim is_bottleneck(puzzle, start, position) == every end: Arrangement {
    not (meets_goal(puzzle, end) and gets_around(puzzle, start, end, position))
  }
}

proof fn heading_back(members: [Arrangement], path: [Arrangement], course: Course) {
  require is_path(course.puzzle, path),
    path.size > 1,
    is_closed(course.puzzle, :steps, members),
    members.has(path[0])
  require course.path == path.reversed(),
    are_the_solved(course.puzzle, members, course.sources),
    not course.is_to_goal
  claim course.is_sound()
  claim every i in 1..path.size - 1 {
    course.is_cut_at(path.size - 1 - i) == is_bottleneck(course.puzzle, path[0], path[i])
  } by {
    // A way around a position, read backward, is a way around it from a solved one.
    avoiding(course.puzzle, path[0], path[i])
    coming_back(members, path[0], course, path[i])
  }

  staying_legal(course.puzzle, path)
  rules.staying_inside(
    course.puzzle,
    :steps,
    members,
    Route { positions: path },
    path[0],
    path[path.size - 1],
  )
  prove course.path.size == path.size
    and every i in 0..path.size { course.path[i] == path[path.size - 1 - i] }
}

// No way from the start leaves its family, so the family's solved positions are the only ends.
proof fn coming_back(
  members: [Arrangement],
  start: Arrangement,
  course: Course,
  avoided: Arrangement,
) {
  require is_closed(course.puzzle, :steps, members),
    members.has(start),
    are_the_solved(course.puzzle, members, course.sources)
  claim course.reaches(start, avoided) == any end: Arrangement {
    meets_goal(course.puzzle, end) and gets_around(course.puzzle, start, end, avoided)
  }

  prove every source in course.sources {
    if gets_around(course.puzzle, source, start, avoided) {
      gets_around(course.puzzle, start, source, avoided)
    }
  } by {
    turning_around(course.puzzle, source, start, avoided)
  }

  prove every end: Arrangement {
    if gets_around(course.puzzle, start, end, avoided) {
      members.has(end) and gets_around(course.puzzle, end, start, avoided)
    }
  } by {
    prove every route: Route {
      if route.joins(course.puzzle, :steps, start, end) { members.has(end) }
    } by {
      rules.staying_inside(course.puzzle, :steps, members, route, start, end)
    }
  }
}

// Says that a number is off the path, or on the part that's been judged.
spec fn Walk.is_inside(self, course: Course, number: Int) -> Bool {
  0 <= number < @seen.arrangements.size and (number < @at or number >= course.path.size)
}

spec fn Walk.is_waiting(self, number: Int) -> Bool {
  any item in @waiting.items() { item.number == number }
}

// Says that a position is inside or just where the walk is at, unless the walk is over.
spec fn Walk.has_met(self, course: Course, position: Arrangement) -> Bool {
  @at == course.path.size - 1 or any number in 0..@seen.arrangements.size {
    @seen.arrangements[number] == position and (number <= @at or number >= course.path.size)
  }
}

spec fn Walk.has_explored(self, course: Course, number: Int) -> Bool {
  0 <= number < @seen.arrangements.size and every next: Arrangement {
    if is_neighbor(course.puzzle, :steps, @seen.arrangements[number], next) {
      @has_met(course, next)
    }
  }
}

// Says that nothing inside is an end, and that it can all be reached without the rest of the path.
spec fn Walk.gets_around(self, course: Course) -> Bool {
  opaque

  claim if result {
    course.path.is_prefix_of(@seen.arrangements) and 0 < @at < course.path.size
  }

  course.path.is_prefix_of(@seen.arrangements)
    and 0 < @at < course.path.size
    and every number in 0..@seen.arrangements.size {
      if @is_inside(course, number) {
        course.leads_to(@at, @seen.arrangements[number])
          and not course.ends_at(@seen.arrangements[number])
      }
    }
}

// Says that all that's inside has been explored, apart from what's waiting and the `current` one.
spec fn Walk.is_exploring(self, course: Course) -> Bool {
  opaque

  claim if result { course.is_sound() and @gets_around(course) }

  course.is_sound()
    and @gets_around(course)
    and (@current == -1 or @is_inside(course, @current))
    and (every item in @waiting.items() { @is_inside(course, item.number) })
    and every number in 0..@seen.arrangements.size {
      if @is_inside(course, number) and number != @current and not @is_waiting(number) {
        @has_explored(course, number)
      }
    }
}

// Says too that every source is inside, and that the places before `at` were judged rightly.
spec fn Walk.is_sound(self, course: Course) -> Bool {
  @is_exploring(course)
    and (every source in course.sources { @has_met(course, source) })
    and lists_cuts(course, @at, @bottlenecks)
}

spec fn Walk.is_ready(self, course: Course) -> Bool { @is_sound(course) and @current == -1 }

spec fn Walk.extends(self, course: Course, before: Walk) -> Bool {
  @current == before.current
    and before.seen.arrangements.is_prefix_of(@seen.arrangements)
    and every position: Arrangement {
      if before.has_met(course, position) { @has_met(course, position) }
    }
}

spec fn lists_cuts(course: Course, end: Int, indexes: [Size]) -> Bool {
  opaque

  claim if end == 1 and indexes.is_empty() { result }

  are_rising(indexes, end) and every i in 0..end {
    (i > 0 and course.is_cut_at(i)) == any index in indexes { index == i }
  }
}

spec fn lists_bottlenecks(puzzle: Puzzle, path: [Arrangement], end: Int, indexes: [Size]) -> Bool {
  end <= path.size and are_rising(indexes, end) and every i in 0..end {
    (i > 0 and is_bottleneck(puzzle, path[0], path[i])) == any index in indexes { index == i }
  }
}

proof fn beginning(course: Course, walk: Walk) {
  require walk.current == -1, course.is_sound(), walk.seen.arrangements == course.path, walk.at == 1
  require walk.waiting.items().size == 1, walk.waiting.items()[0].number == 0
  claim walk.is_exploring(course)

  prove every later in 1..course.path.size {
    course.reaches(course.path[0], course.path[later])
  } by {
    reaching_a_source(course, course.path[0], course.path[later])
  }
}

proof fn setting_out(course: Course, walk: Walk, source: Arrangement) {
  require course.is_sound(), walk.gets_around(course), course.sources.has(source)
  claim course.leads_to(walk.at, source) and not course.ends_at(source)
  claim if walk.seen.arrangements.has(source) { walk.has_met(course, source) }

  prove every later in walk.at..course.path.size { course.reaches(source, course.path[later]) } by {
    reaching_a_source(course, source, course.path[later])
  }
}

// If no detour gets past a position, there's no other way out of what's inside.
proof fn being_the_only_way(course: Course, walk: Walk) {
  require walk.current == -1,
    walk.is_sound(course),
    walk.waiting.items().is_empty(),
    walk.at < course.path.size - 1
  claim course.is_cut_at(walk.at)

  prove every end: Arrangement {
    every source in course.sources {
      every route: Route {
        if route.joins(course.puzzle, :steps, source, end)
            and not route.positions.has(course.path[walk.at]) {
          not course.ends_at(end)
        }
      }
    }
  } by {
    staying_inside(course, walk, route, source, end)
  }
}

proof fn staying_inside(
  course: Course,
  walk: Walk,
  route: Route,
  source: Arrangement,
  end: Arrangement,
) {
  require walk.current == -1,
    walk.is_exploring(course),
    walk.gets_around(course),
    walk.waiting.items().is_empty(),
    walk.at < course.path.size - 1
  require walk.has_met(course, source),
    route.joins(course.puzzle, :steps, source, end),
    not route.positions.has(course.path[walk.at])
  claim not course.ends_at(end)

  seen = walk.seen.arrangements
  prove seen[walk.at] == course.path[walk.at]
  prove every i in 0..route.positions.size {
    any number in 0..seen.size {
      seen[number] == route.positions[i] and walk.is_inside(course, number)
    }
  }
}

proof fn taking_one(course: Course, before: Walk, after: Walk, nearest: Waiting) {
  require before.is_exploring(course),
    is_permutation(after.waiting.items() + [nearest], before.waiting.items())
  require identical(after.seen, before.seen), after.at == before.at
  require before.current == -1, after.current == nearest.number
  claim after.is_exploring(course)
  claim nearest.number < after.seen.arrangements.size
    and is_legal(course.puzzle, after.seen.arrangements[nearest.number])

  prove before.gets_around(course) and after.gets_around(course)
  prove every item: Waiting {
    before.waiting.items().has(item) == (item == nearest or after.waiting.items().has(item))
  }
}

proof fn stepping_out(course: Course, walk: Walk, next: Arrangement) {
  require walk.is_exploring(course), 0 <= walk.current < walk.seen.arrangements.size
  require is_neighbor(course.puzzle, :steps, walk.seen.arrangements[walk.current], next)
  claim course.leads_to(walk.at, next)

  position = walk.seen.arrangements[walk.current]
  rules.being_neighbors(course.puzzle, :steps, position, next)
  prove every later in walk.at..course.path.size {
    if course.path[later] != next { course.reaches(next, course.path[later]) }
  } by {
    reaching_farther(course, position, next, course.path[later])
  }
}

proof fn finding_the_goal(course: Course, at: Size, end: Arrangement) {
  require course.is_sound(), course.leads_to(at, end), course.ends_at(end)
  claim every between in at..course.path.size - 1 { not course.is_cut_at(between) }
}

proof fn rejoining(course: Course, at: Size, index: Size) {
  require course.is_sound(), index < course.path.size, course.leads_to(at, course.path[index])
  claim every between in at..index { not course.is_cut_at(between) } by {
    following_the_path(course, index, course.path.size - 1, course.path[between])
  }
}

proof fn passing(course: Course, before: Walk, after: Walk, added: Waiting) {
  require before.is_exploring(course),
    after.current == before.current,
    before.at < course.path.size - 1
  require identical(after.seen, before.seen), after.at == before.at + 1
  require added.number == before.at,
    is_permutation(after.waiting.items(), before.waiting.items() + [added])
  claim after.is_exploring(course)

  prove before.gets_around(course) and course.is_sound()
  prove every later in after.at..course.path.size {
    course.reaches(course.path[before.at], course.path[later])
  } by {
    following_the_path(course, 0, before.at, course.path[later])
  }

  prove after.gets_around(course)
  prove after.waiting.items().has(added) and after.is_waiting(before.at)
  prove every other: Arrangement {
    if before.has_met(course, other) { after.has_met(course, other) }
  }
}

proof fn straying(
  course: Course,
  before: Walk,
  after: Walk,
  position: Arrangement,
  added: Waiting,
) {
  require before.is_exploring(course), after.current == before.current
  require course.leads_to(before.at, position), not course.ends_at(position)
  require after.seen.arrangements == before.seen.arrangements + [position], after.at == before.at
  require added.number == before.seen.arrangements.size,
    is_permutation(after.waiting.items(), before.waiting.items() + [added])
  claim after.is_exploring(course) and after.has_met(course, position)
  claim every other: Arrangement {
    if before.has_met(course, other) { after.has_met(course, other) }
  }

  prove before.gets_around(course)
  prove after.seen.arrangements[added.number] == position
    and every i in 0..course.path.size { course.path[i] == before.seen.arrangements[i] }
  prove after.gets_around(course)
  prove after.is_waiting(added.number)
  prove every other: Arrangement {
    if before.has_met(course, other) { after.has_met(course, other) }
  }
}

proof fn finishing_one(course: Course, before: Walk, after: Walk) {
  require before.is_exploring(course), before.has_explored(course, before.current)
  require identical(after.seen, before.seen),
    after.at == before.at,
    after.current == -1,
    after.waiting.items() == before.waiting.items()
  claim after.is_exploring(course)
}

// Nothing that's off the path is a bottleneck, since the path itself avoids it.
proof fn concluding(puzzle: Puzzle, path: [Arrangement], indexes: [Size]) {
  require is_path(puzzle, path), lists_bottlenecks(puzzle, path, path.size - 1, indexes)
  claim are_bottlenecks(puzzle, path, indexes)

  prove every position: Arrangement {
    if is_bottleneck(puzzle, path[0], position) { path.has(position) }
  }
}
