// Maps a family: all the arrangements that sliding can reach from one of them.
import ./arrangement { Arrangement }
import ./atlas { Atlas }
import ./moves { check_legal }
import ./search { Plan, Search }

// Only `map_family` makes one, so a Family is always whole. `solved` is in the order it was found.
pub type Family { pub readonly size: Size, pub readonly solved: List<Arrangement> }

pub type Mapping = finished(Family) | too_large | abandoned

// Each solved member, or with `passes_all` each member, is passed to `should_continue` once, as
// it's found, along with how many members that round found. If it returns false, the rest are
// abandoned.
pub fn map_family(
  edit atlas: Atlas,
  member: Arrangement,
  limit: Size,
  passes_all: Bool,
  should_continue: fn([Arrangement], Size) -> Bool,
) -> Mapping {
  // A family that's over the limit is never called finished.
  claim if result is :finished(family) { family.size <= limit }

  if not check_legal(atlas.puzzle, member) { panic("a search begins from a legal arrangement") }

  // A move is a run of steps, so steps alone reach the whole family, and there are fewer of them.
  plan = Plan { metric: :steps, wanted: if passes_all { :everything } else { :solved } }
  var search = Search.new(edit atlas, plan, [member], 1), solved = List<Arrangement>()
  var size: Size = 0
  loop {
    latest = search.findings.latest[..]
    if not should_continue(latest, search.findings.size - size) { return :abandoned }
    size = search.findings.size
    if size > limit { return :too_large }
    if passes_all {
      solved.append(latest.filter(position => atlas.puzzle.is_solved(position)))
    } else {
      solved.extend(latest)
    }

    if search.is_finished() { return :finished(Family { size, solved }) }
    search.run_round(edit atlas)
  }
}
