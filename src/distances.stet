// Measures how far each arrangement of a family is from the goal, by a breadth-first search that
// starts from all of the family's solved positions together. Any slide can be undone, so the
// distance out from the goal is also the distance back to it.
part proofs/distances

import ./arrangement { Arrangement }
import ./atlas { Atlas }
import ./family { Family, are_the_solved }
import ./flat_table { are_distinct }
import ./marks { Mark }
import ./moves { Metric, neighbors_of }
import ./puzzle { Puzzle }
import ./rules { has_par, is_closed, is_legal, is_neighbor, meets_goal }
import ./search { Findings, Plan, Search, depth_mark, mark_before }
import ./slider { Slider }
import ./trail { Trail }
import ./visited { Visited }

pub type Distances {
  pub readonly puzzle: ProofOnly<Puzzle>,
  pub readonly members: ProofOnly<List<Arrangement>>,
  pub readonly metric: Metric,
  // This keeps each distance only modulo 3.
  visited: Visited,
  // The greatest distance, how many arrangements are that far, and the first few of them.
  pub readonly hardest_par: Size,
  pub readonly hardest_count: Size,
  pub readonly hardest: List<Arrangement>,
}
  claim is_closed(@puzzle, :steps, @members) and @visited.is_for(@puzzle, 2)
  // Each member's mark is that of its true par, and none is farther than the hardest.
  claim are_marked(@puzzle, @metric, @members, @visited, @hardest_par)
  claim are_hardest(@puzzle, @metric, @members, @hardest_par, @hardest_count, @hardest)

spec fn are_marked(
  puzzle: Puzzle,
  metric: Metric,
  members: [Arrangement],
  visited: Visited,
  max_par: Size,
) -> Bool {
  opaque

  claim if result { are_within(puzzle, metric, members, max_par) }

  every member in members {
    any par in 0..=max_par {
      has_par(puzzle, metric, member, par) and visited.at(member) == 1 + par % 3
    }
  }
}

pub spec fn are_within(
  puzzle: Puzzle,
  metric: Metric,
  members: [Arrangement],
  max_par: Size,
) -> Bool {
  every member in members {
    any par in 0..=max_par { has_par(puzzle, metric, member, par) }
  }
}

// Says that `count` members have this par, and that `starts` are different ones that do.
pub spec fn are_hardest(
  puzzle: Puzzle,
  metric: Metric,
  members: [Arrangement],
  par: Size,
  count: Size,
  starts: [Arrangement],
) -> Bool {
  opaque

  claim if result {
    every start in starts { members.has(start) and has_par(puzzle, metric, start, par) }
  }

  count == members.count(member => has_par(puzzle, metric, member, par))
    and are_distinct(starts)
    and every start in starts { members.has(start) and has_par(puzzle, metric, start, par) }
}

// Returns none if the family has no solved position.
pub fn Distances.measure(
  edit atlas: Atlas,
  metric: Metric,
  family: Family,
  hardest_kept: Int,
) -> Distances? {
  proved require are_distinct(family.members), is_closed(atlas.puzzle, :steps, family.members)
  proved require are_the_solved(atlas.puzzle, family.members, family.solved)
  claim (result is none) == family.solved.is_empty()
  claim if result is some(distances) {
    identical(distances.puzzle, atlas.puzzle)
      and distances.members == family.members
      and distances.metric == metric
      and distances.hardest_count > 0
      and distances.hardest.size == min(hardest_kept, distances.hardest_count)
  }

  if family.solved.is_empty() { return none }
  prove family.members.has(family.solved[0])
  plan = Plan { metric, keeps_depths: true, deepest_kept: hardest_kept }
  var search = Search.new(edit atlas, plan, family.solved, family.size)
  while not search.is_finished() {
    // The rounds so far are the beginning of a breadth-first search from the solved positions.
    invariant search.is_sound(atlas.slider) and search.findings.trail.starts_from(family.solved)

    search.run_round(edit atlas)
  }

  findings = search.into_findings()
  if findings.size != family.size { panic("the way back from the goal covers just the family") }
  proof covering_the_family(atlas.slider, metric, findings.trail, family.members, family.solved)
  proof marking_pars(atlas.slider, plan, findings, family.members)
  proof finding_the_hardest(atlas.slider, plan, findings, family.members)
  Distances {
    puzzle: proof_only(atlas.puzzle),
    members: family.members,
    metric,
    hardest_par: findings.depth,
    hardest_count: findings.deepest_count,
    hardest: take findings.deepest,
    visited: take findings.visited,
  }
}

// Says that a member's par is within one of a known one.
pub spec fn Distances.is_beside(self, position: Arrangement, known_par: Size) -> Bool {
  @members.has(position)
    and any par in known_par - 1..=known_par + 1 { has_par(@puzzle, @metric, position, par) }
}

// Returns the par of an arrangement that's a step or a move from one whose par is known.
pub fn Distances.par_beside(self, position: Arrangement, known_par: Size) -> Size {
  claim if @is_beside(position, known_par) { has_par(@puzzle, @metric, position, result) }

  mark = @visited.mark_of(position)
  for par in max(known_par - 1, 0)..=known_par + 1 {
    if depth_mark(par) == mark {
      proof reading_a_mark(self, position, known_par, par)
      return par
    }
  }

  panic("sliding never leaves a family")
}

// Counts the moves on a way down to the goal.
pub fn Distances.par_of(self, puzzle: Puzzle, member: Arrangement) -> Size {
  proved require identical(puzzle, @puzzle), @members.has(member)
  claim has_par(puzzle, @metric, member, result)

  var position = member, par: Size = 0
  spec whole = @true_par(member)
  while not puzzle.is_solved(position) {
    invariant @members.has(position) and @true_par(position) == whole - par

    mark = @visited.mark_of(position)
    nearer = @last_marked(neighbors_of(puzzle, @metric, position), mark_before(mark))
      else panic("an arrangement gets its par from a neighbor whose par is one less")
    proof stepping_down(self, position, nearer)
    (position, par) = (nearer, par + 1)
  }

  proof having_a_mark(self, position)
  par
}

fn Distances.last_marked(self, positions: [Arrangement], mark: Mark) -> Arrangement? {
  claim if result is some(position) {
    positions.has(position) and (not is_legal(@puzzle, position) or @visited.at(position) == mark)
  }

  for position in reverse positions {
    if @visited.mark_of(position) == mark { return position }
  }

  none
}
