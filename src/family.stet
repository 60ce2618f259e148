// Maps a family: all the arrangements that sliding can reach from one of them.
import ./arrangement { Arrangement }
import ./atlas { Atlas }
import ./flat_table { are_distinct }
import ./moves { check_legal }
import ./puzzle { Puzzle }
import ./rules { Group, is_closed, is_family, is_over_limit, meets_goal }
import ./scope { Scope }
import ./search { Findings, Plan, Search }
import ./trail

// Only `map_family` makes one, so a Family is always whole. `solved` is in the order it was found.
pub type Family {
  pub readonly size: Size,
  pub readonly solved: List<Arrangement>,
  pub readonly members: ProofOnly<List<Arrangement>>,
}
  claim @size == @members.size

// Says that it has all that sliding can reach from a member, and that no step leads out of it.
pub spec fn Family.is_of(self, puzzle: Puzzle, member: Arrangement) -> Bool {
  is_family(puzzle, member, @members)
    and @members.has(member)
    and is_closed(puzzle, :steps, @members)
    and are_the_solved(puzzle, @members, @solved)
}

pub spec fn are_the_solved(puzzle: Puzzle, members: [Arrangement], solved: [Arrangement]) -> Bool {
  are_distinct(solved) and every position: Arrangement {
    solved.has(position) == (members.has(position) and meets_goal(puzzle, position))
  }
}

pub type Mapping = finished(Family) | too_large | abandoned

// Each member that's one of the scope's seeds is passed to `should_continue` once, as it's found,
// along with how many members that round found. If it returns false, the rest are abandoned.
pub fn map_family(
  edit atlas: Atlas,
  member: Arrangement,
  limit: Size,
  scope: Scope,
  should_continue: fn([Arrangement], Size) -> Bool,
) -> Mapping {
  // A family that's over the limit is never called finished, and no other is called too large.
  claim if result is :finished(family) {
    family.is_of(atlas.puzzle, member) and family.size <= limit
  }

  claim if result is :too_large { is_over_limit(atlas.puzzle, member, limit) }

  if not check_legal(atlas.puzzle, member) { panic("a search begins from a legal arrangement") }

  // A move is a run of steps, so steps alone reach the whole family, and there are fewer of them.
  plan = Plan { metric: :steps, wanted: if scope == :every_family { :everything } else { :solved } }
  var search = Search.new(edit atlas, plan, [member], 1), solved = List<Arrangement>()
  var size: Size = 0
  loop {
    invariant search.plan == plan
      and search.is_sound(atlas.slider)
      and search.findings.trail.starts_from([member])
    invariant size == search.findings.size_before and size <= search.findings.size
    invariant are_the_solved(atlas.puzzle, search.findings.trail.positions()[..size], solved)

    latest = search.findings.latest[..]
    if not should_continue(latest, search.findings.size - size) { return :abandoned }
    spec found = search.findings.trail
    proof trail.finding_a_family(found, atlas.slider, member)
    size = search.findings.size
    if size > limit {
      proof rules.passing_the_limit(
        atlas.puzzle,
        member,
        Group { members: found.positions() },
        limit,
      )
      return :too_large
    }

    spec before = solved
    if scope == :every_family {
      solved.append(latest.filter(position => atlas.puzzle.is_solved(position)))
    } else {
      solved.extend(latest)
    }

    proof adding_the_solved(atlas.puzzle, plan, search.findings, before, solved)
    if search.is_finished() {
      proof trail.having_no_repeats(found)
      return :finished(Family { size, solved, members: proof_only(found.positions()) })
    }

    search.run_round(edit atlas)
    proof trail.keeping_sources(found, search.findings.trail, [member])
    prove search.findings.trail.positions()[..size] == found.positions()
  }
}

proof fn adding_the_solved(
  puzzle: Puzzle,
  plan: Plan,
  findings: Findings,
  before: [Arrangement],
  solved: [Arrangement],
) {
  require findings.have_latest(puzzle, plan),
    findings.trail.is_in_order(),
    findings.size_before <= findings.trail.size()
  require are_the_solved(puzzle, findings.trail.positions()[..findings.size_before], before)
  require match plan.wanted {
    :everything =>
      solved == before + findings.latest.filter(position => meets_goal(puzzle, position))
    :solved => solved == before + findings.latest
    :nothing => false
  }

  claim are_the_solved(puzzle, findings.trail.positions(), solved)

  (all, start, added) = (findings.trail.positions(), findings.size_before, solved[before.size..])

  prove every position: Arrangement {
    added.has(position)
      == (meets_goal(puzzle, position) and any i in start..all.size { all[i] == position })
  }
}
