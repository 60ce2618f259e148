// Measures how far each arrangement of a family is from the goal, by a breadth-first search that
// starts from all of the family's solved positions together. Any slide can be undone, so the
// distance out from the goal is also the distance back to it.
import ./arrangement { Arrangement }
import ./atlas { Atlas }
import ./family { Family }
import ./moves { Metric, neighbors_of }
import ./puzzle { Puzzle }
import ./search { Plan, Search, depth_mark, mark_before }
import ./visited { Visited }

pub type Distances {
  pub readonly metric: Metric,
  // This keeps each distance only modulo 3.
  visited: Visited,
  // The greatest distance, how many arrangements are that far, and the first few of them.
  pub readonly hardest_par: Size,
  pub readonly hardest_count: Size,
  pub readonly hardest: List<Arrangement>,
}

// Returns none if the family has no solved position.
pub fn Distances.measure(
  edit atlas: Atlas,
  metric: Metric,
  family: Family,
  hardest_kept: Int,
) -> Distances? {
  if family.solved.is_empty() { return none }
  plan = Plan { metric, keeps_depths: true, deepest_kept: hardest_kept }
  var search = Search.new(edit atlas, plan, family.solved, family.size)
  while not search.is_finished() { search.run_round(edit atlas) }

  findings = search.into_findings()
  if findings.size != family.size { panic("the way back from the goal covers just the family") }
  Distances {
    metric,
    hardest_par: findings.depth,
    hardest_count: findings.deepest_count,
    hardest: take findings.deepest,
    visited: take findings.visited,
  }
}

// Returns the par of an arrangement that's a step or a move from one whose par is known.
pub fn Distances.par_beside(self, position: Arrangement, known_par: Size) -> Size {
  mark = @visited.mark_of(position)
  for par in max(known_par - 1, 0)..=known_par + 1 {
    if depth_mark(par) == mark { return par }
  }

  panic("sliding never leaves a family")
}

// Counts the moves on a way down to the goal.
pub fn Distances.par_of(self, puzzle: Puzzle, member: Arrangement) -> Size {
  var position = member, par: Size = 0
  while not puzzle.is_solved(position) {
    mark = @visited.mark_of(position)
    position = neighbors_of(puzzle, @metric, position)
        .last_where(next => @visited.mark_of(next) == mark_before(mark))
      else panic("an arrangement gets its par from a neighbor whose par is one less")
    par += 1
  }

  par
}
