// Why depths that are kept only modulo 3 give true pars.
part of distances

// The search from the goal stays in the family, so if it finds as many, it finds them all.
proof fn covering_the_family(
  slider: Slider,
  metric: Metric,
  found: Trail,
  members: [Arrangement],
  solved: [Arrangement],
) {
  require found.has_layers,
    found.is_finished(slider, metric),
    found.starts_from(solved),
    found.size() == members.size
  require is_closed(slider.puzzle, :steps, members), are_the_solved(slider.puzzle, members, solved)
  claim found.is_from_the_goal(slider, metric)
    and every position: Arrangement { members.has(position) == found.has(position) }

  rules.closing_under_moves(slider.puzzle, metric, members)
  prove every i in 0..found.size() { members.has(found.nodes[i].position()) } by {
    trail.staying_inside(found, slider, metric, solved, members, i)
  }

  rules.comparing_sizes(found.positions(), members)
}

spec fn has_measured(
  slider: Slider,
  plan: Plan,
  findings: Findings,
  members: [Arrangement],
) -> Bool {
  plan.keeps_depths
    and findings.are_true(slider, plan)
    and findings.trail.is_from_the_goal(slider, plan.metric)
    and every position: Arrangement { members.has(position) == findings.trail.has(position) }
}

proof fn marking_pars(slider: Slider, plan: Plan, findings: Findings, members: [Arrangement]) {
  require has_measured(slider, plan, findings, members)
  claim are_marked(slider.puzzle, plan.metric, members, findings.visited, findings.depth)

  found = findings.trail
  prove every i in 0..found.size() {
    has_par(slider.puzzle, plan.metric, found.nodes[i].position(), found.depths[i])
      and 0 <= found.depths[i] <= findings.depth
      and findings.visited.at(found.nodes[i].position()) == 1 + found.depths[i] % 3
  } by {
    trail.measuring(found, slider, plan.metric, i)
  }
}

proof fn finding_the_hardest(
  slider: Slider,
  plan: Plan,
  findings: Findings,
  members: [Arrangement],
) {
  require has_measured(slider, plan, findings, members), are_distinct(members), members.size > 0
  claim are_hardest(
    slider.puzzle, plan.metric, members, findings.depth, findings.deepest_count, findings.deepest,
  )
  claim findings.deepest_count > 0
    and findings.deepest.size == min(plan.deepest_kept, findings.deepest_count)

  (found, puzzle) = (findings.trail, slider.puzzle)
  prove found.has(members[0]) and findings.deepest_count <= found.size()
  first = found.size() - findings.deepest_count
  prove every i in 0..found.size() {
    has_par(puzzle, plan.metric, found.nodes[i].position(), findings.depth) == (i >= first)
  } by {
    trail.measuring(found, slider, plan.metric, i)
  }

  prove found.depths[found.size() - 1] == findings.depth and findings.deepest_count > 0
  deepest = found.positions()[first..]
  rules.counting_members(
    members,
    deepest,
    member => has_par(puzzle, plan.metric, member, findings.depth),
  )
}

spec fn Distances.true_par(self, member: Arrangement) -> Int {
  opaque

  range_list(0, @hardest_par + 1).first_where(par => has_par(@puzzle, @metric, member, par)) else -1
}

proof fn having_a_mark(distances: Distances, member: Arrangement) {
  require distances.members.has(member)
  claim is_legal(distances.puzzle, member)
    and has_par(distances.puzzle, distances.metric, member, distances.true_par(member))
  claim distances.true_par(member) >= 0
    and (distances.true_par(member) == 0) == meets_goal(distances.puzzle, member)
  claim distances.visited.at(member) == 1 + distances.true_par(member) % 3

  (puzzle, metric, own) = (distances.puzzle, distances.metric, distances.true_par(member))

  rules.having_a_par(puzzle, metric, member, own)
  prove every par in 0..=distances.hardest_par {
    if has_par(puzzle, metric, member, par) { par == own }
  }
}

proof fn sliding(distances: Distances, member: Arrangement, next: Arrangement) {
  require distances.members.has(member),
    is_neighbor(distances.puzzle, distances.metric, member, next)
  claim distances.members.has(next)
    and distances.true_par(member) - 1 <= distances.true_par(next) <= distances.true_par(member) + 1

  (puzzle, metric) = (distances.puzzle, distances.metric)
  rules.closing_under_moves(puzzle, metric, distances.members)
  having_a_mark(distances, member)
  having_a_mark(distances, next)
  rules.being_neighbors(puzzle, metric, member, next)
  rules.lowering_the_par(
    puzzle,
    metric,
    member,
    distances.true_par(member),
    next,
    distances.true_par(next),
  )
  rules.lowering_the_par(
    puzzle,
    metric,
    next,
    distances.true_par(next),
    member,
    distances.true_par(member),
  )
}

// Three pars in a row have different marks.
proof fn reading_a_mark(distances: Distances, position: Arrangement, known_par: Size, par: Int) {
  require known_par - 1 <= par <= known_par + 1, par >= 0
  claim if distances.is_beside(position, known_par) {
    is_legal(distances.puzzle, position)
      and (distances.visited.at(position) != 1 + par % 3
        or has_par(distances.puzzle, distances.metric, position, par))
  } by {
    having_a_mark(distances, position)
  }
}

pub proof fn being_beside(distances: Distances, member: Arrangement, par: Size, next: Arrangement) {
  require distances.members.has(member), has_par(distances.puzzle, distances.metric, member, par)
  require next == member or is_neighbor(distances.puzzle, distances.metric, member, next)
  claim distances.is_beside(next, par)

  having_a_mark(distances, member)
  if next != member { sliding(distances, member, next) }
  having_a_mark(distances, next)
}

proof fn stepping_down(distances: Distances, member: Arrangement, next: Arrangement) {
  require distances.members.has(member),
    is_neighbor(distances.puzzle, distances.metric, member, next)
  require not is_legal(distances.puzzle, next)
    or distances.visited.at(next) == 1 + (distances.visited.at(member) + 1) % 3
  claim distances.members.has(next) and distances.true_par(next) == distances.true_par(member) - 1

  sliding(distances, member, next)
  having_a_mark(distances, member)
  having_a_mark(distances, next)
}
