// Finds the positions that every solution from a start has to cross, however long it is.
//
// They all lie on any one solution. So this walks along one, and explores the detours that leave
// it. A position is a bottleneck if no detour from before it gets past it.
//
// To be sure of that takes exploring all that's on one side of the bottleneck, which can be nearly
// the whole family. So a walk sets out from each end, and they take turns until they meet.
part proofs/bottlenecks

import ./arrangement { Arrangement }
import ./distances { Distances }
import ./family { are_the_solved }
import ./flat_table { Table, are_distinct }
import ./moves { list_neighbors }
import ./puzzle { Puzzle }
import ./rules { Route, is_bottleneck, is_closed, is_legal, is_neighbor, meets_goal }

// A solution's positions and their pars, from either end. A detour may begin at any of `sources`,
// and on the way to the goal it may end at any solved position.
data Course {
  puzzle: read Puzzle,
  path: [Arrangement],
  pars: [Size],
  sources: [Arrangement],
  is_to_goal: Bool,
}

data Waiting { par: Size, number: Size }

// `at` is the first place on the path that hasn't been judged. The path goes in `seen` first, so
// its positions' numbers are their indexes.
data Walk {
  seen: Table,
  waiting: Heap<Waiting> = Heap(),
  at: Size = 1,
  bottlenecks: List<Size> = [],
  // The number of the position whose neighbors are being looked at, or else -1.
  current: ProofOnly<Int> = proof_only(-1),
}

// Says that `indexes` has the place in a path of each bottleneck, in order, and no others.
pub spec fn are_bottlenecks(puzzle: Puzzle, path: [Arrangement], indexes: [Size]) -> Bool {
  opaque

  path.size > 0 and are_rising(indexes, path.size) and every position: Arrangement {
    is_bottleneck(puzzle, path[0], position) == any index in indexes { path[index] == position }
  }
}

pub spec fn are_rising(indexes: [Size], end: Int) -> Bool {
  every k in 0..indexes.size {
    indexes[k] < end and every j in 0..k { indexes[j] < indexes[k] }
  }
}

// `path` is the start and then the position after each step. It doesn't cross itself, and only its
// last position is solved. Returns the indexes of its bottlenecks, leaving out both ends.
pub fn find_bottlenecks(
  puzzle: Puzzle,
  distances: Distances,
  solved: [Arrangement],
  path: [Arrangement],
  start_par: Size,
) -> List<Size> {
  proved require identical(puzzle, distances.puzzle),
    are_the_solved(puzzle, distances.members, solved)
  proved require path.size > 0,
    distances.members.has(path[0]),
    Route { positions: path }.solves(puzzle, :steps, path[0])
  claim are_bottlenecks(puzzle, path, result)

  if not check_path(puzzle, path) {
    panic("a shortest solution never crosses itself, or passes the goal")
  }

  last = path.size - 1
  if last == 0 { return [] }

  pars = pars_along(distances, path, start_par)
  onward = Course { puzzle, path, pars, sources: path[..1], is_to_goal: true }
  proof heading_for_the_goal(path, onward)
  var from_start = Walk.new(onward), neighbors = List<Arrangement>()

  // The other walk begins by listing every solved position, so this one gets as long a lead.
  for _ in 0..solved.size {
    invariant from_start.is_ready(onward)

    if from_start.at == last {
      proof concluding(puzzle, path, from_start.bottlenecks)
      return from_start.bottlenecks
    }

    from_start.take_turn(onward, distances, edit neighbors)
  }

  (path_back, pars_back) = (path.reversed(), pars.reversed())
  back = Course { puzzle, path: path_back, pars: pars_back, sources: solved, is_to_goal: false }
  proof heading_back(distances.members, path, back)
  var from_goal = Walk.new(back)
  while from_start.at + from_goal.at <= last {
    invariant from_start.is_ready(onward) and from_goal.is_ready(back)

    from_start.take_turn(onward, distances, edit neighbors)
    from_goal.take_turn(back, distances, edit neighbors)
  }

  var bottlenecks = from_start.bottlenecks
  for index in from_start.at..last {
    invariant lists_bottlenecks(puzzle, path, index, bottlenecks)

    if from_goal.bottlenecks.has(Size(last - index)) { bottlenecks.push(index) }
  }

  // Between them, the walks have judged the whole path.
  proof concluding(puzzle, path, bottlenecks)
  bottlenecks
}

fn check_path(puzzle: Puzzle, path: [Arrangement]) -> Bool {
  proved require path.size > 0,
    is_legal(puzzle, path[0]),
    Route { positions: path }.solves(puzzle, :steps, path[0])
  claim if result { is_path(puzzle, path) }

  proof staying_legal(puzzle, path)
  var seen = Table.new()
  seen.add_all(path)
  seen.size() == path.size and not path[..path.size - 1].any(position => puzzle.is_solved(position))
}

fn pars_along(distances: Distances, path: [Arrangement], start_par: Size) -> List<Size> {
  var pars = List<Size>()
  for position in path {
    pars.push(distances.par_beside(position, pars.last() else start_par))
  }

  pars
}

fn Walk.new(course: Course) -> Walk {
  proved require course.is_sound()
  claim result.is_ready(course)

  var walk = Walk { seen: Table.new() }
  walk.seen.add_all(course.path)
  walk.waiting.push(Waiting { par: course.pars[0], number: 0 }, is_nearer)
  proof beginning(course, walk)
  for done, source in course.sources {
    // The walk has met each source so far, on the path or off it.
    invariant every i in 0..done { walk.has_met(course, course.sources[i]) }

    proof setting_out(course, walk, source)
    if not walk.seen.has(source) { walk.stray(course, source, course.pars[0]) }
  }

  walk
}

// Looks at the neighbors of the nearest position that's waiting. If there's none, no detour gets
// past where it's at.
fn Walk.take_turn(
  edit self,
  course: Course,
  distances: Distances,
  edit neighbors: List<Arrangement>,
) {
  proved require @is_ready(course), @at < course.path.size - 1
  claim @is_ready(course)

  if @waiting.is_empty() {
    proof being_the_only_way(course, self)
    @pass(course, is_cut: true)
    return
  }

  nearest = @waiting.pop(is_nearer) else panic("something is waiting")
  @current = proof_only(nearest.number)
  proof taking_one(course, old self, self, nearest)
  position = @seen.arrangements[nearest.number]
  list_neighbors(course.puzzle, :steps, position, edit neighbors)
  for done, next in neighbors {
    invariant every i in 0..done { @has_met(course, neighbors[i]) }

    proof stepping_out(course, self, next)
    @step_to(course, distances, next, nearest.par)
  }

  spec explored = self
  @current = proof_only(-1)
  proof finishing_one(course, explored, self)
}

inline fn Walk.step_to(
  edit self,
  course: Course,
  distances: Distances,
  next: Arrangement,
  par_before: Size,
) {
  proved require @is_sound(course), course.leads_to(@at, next)
  claim @is_sound(course) and @has_met(course, next) and @extends(course, old self)

  if course.is_to_goal and course.puzzle.is_solved(next) {
    proof finding_the_goal(course, @at, next)
    @skip_to(course, course.path.size - 1)
  } else if @seen.number_of(next) is some(number) {
    if @at < number < course.path.size {
      proof rejoining(course, @at, number)
      @skip_to(course, number)
    }
  } else {
    @stray(course, next, distances.par_beside(next, par_before))
  }
}

inline fn Walk.skip_to(edit self, course: Course, index: Size) {
  proved require @is_sound(course), @at <= index < course.path.size
  proved require every between in @at..index { not course.is_cut_at(between) }
  claim @is_sound(course)
    and @at == index
    and identical(@seen, old @seen)
    and @current == old @current

  while @at < index { @pass(course, is_cut: false) }
}

// Judges the place that it's at, from which detours can then begin.
inline fn Walk.pass(edit self, course: Course, is_cut: Bool) {
  proved require @is_sound(course), @at < course.path.size - 1, is_cut == course.is_cut_at(@at)
  claim @is_sound(course)
    and @at == old @at + 1
    and identical(@seen, old @seen)
    and @current == old @current

  if is_cut { @bottlenecks.push(@at) }
  added = Waiting { par: course.pars[@at], number: @at }
  @waiting.push(added, is_nearer)
  @at += 1
  proof passing(course, old self, self, added)
}

// Adds a position that's off the path.
inline fn Walk.stray(edit self, course: Course, position: Arrangement, par: Size) {
  proved require @is_exploring(course), not @seen.arrangements.has(position)
  proved require course.leads_to(@at, position), not course.ends_at(position)
  claim @is_exploring(course) and @has_met(course, position) and @extends(course, old self)

  added = Waiting { par, number: @seen.size() }
  @waiting.push(added, is_nearer)
  _ = @seen.add(position)
  proof straying(course, old self, self, position, added)
}

// Any order gives the same answer. Staying near the goal soon finds a way past most positions that
// aren't bottlenecks.
fn is_nearer(a: Waiting, b: Waiting) -> Bool { a.par < b.par }
