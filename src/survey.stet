// Goes through a puzzle's families one at a time, and keeps the hardest.
import ./arrangement { Arrangement }
import ./bottlenecks { find_bottlenecks }
import ./distances { Distances }
import ./family { Family, Mapping, map_family }
import ./flat_table { Table }
import ./moves { Metric }
import ./packings { TooManyDeadEnds, each_packing }
import ./puzzle { Puzzle }
import ./solution { Move, solve }

// A table's slots are 32 bits and at most half full, and one table may hold the sum of two limits.
pub type Limit = Int where 1 <= it <= 1_000_000_000
pub type Count = Int where it >= 1

pub data Settings {
  metric: Metric,
  includes_unsolvable: Bool,
  family_limit: Limit,
  survey_limit: Limit,
  families_kept: Count,
  starts_kept: Count,
}

// `bottlenecks` says how many of the solution's steps come before each one.
pub data Start { position: Arrangement, moves: List<Move>, bottlenecks: List<Size> }

// `start_count` arrangements are `par` from the goal, and `starts` has the first few.
pub data HardFamily {
  size: Size,
  solved_count: Size,
  par: Size,
  start_count: Size,
  starts: List<Start>,
}

pub data Tally { families: Size = 0, arrangements: Size = 0 }
pub type Verdict = par(Size) | unsolvable | incomplete

pub data Survey {
  drawn: Verdict = :incomplete,
  // These count the finished families.
  solvable: Tally = Tally {},
  unsolvable: Tally = Tally {},
  // The hardest comes first. A family in which everything is solved has no start, and isn't here.
  hardest: List<HardFamily> = [],
  // A member of each family that was too large. Two searches of one family may both give up before
  // they meet, so it can be here twice.
  incomplete: List<Arrangement> = [],
  // The survey limit was reached, so some families may be missing.
  was_cut_short: Bool = false,
}

// `looked_at` counts the arrangements of every search, whether or not it finished.
type Progress { seeds_met: Table, looked_at: Size = 0 }

type OverSurveyLimit {}

// A search begins from each seed that no earlier search has met. The seeds are the solved
// positions, or every arrangement if unsolvable families are wanted too.
pub fn run_survey(puzzle: Puzzle, settings: Settings) -> Survey {
  var survey = Survey {}, progress = Progress { seeds_met: Table.new() }
  survey.drawn = survey.explore(puzzle, settings, puzzle.drawn, edit progress)
  fixed = if settings.includes_unsolvable { [] } else { puzzle.goal[..] }
  each_packing(puzzle, fixed, settings.survey_limit, seed => {
    if progress.seeds_met.has(seed) { return }
    if progress.looked_at >= settings.survey_limit { fail OverSurveyLimit {} }
    _ = survey.explore(puzzle, settings, seed, edit progress)
  }) catch e {
    match e {
      OverSurveyLimit(_) | TooManyDeadEnds(_) => survey.was_cut_short = true
    }
  }

  survey
}

// Records the family that `member` is in, and returns what was learned about `member` itself.
fn Survey.explore(
  edit self,
  puzzle: Puzzle,
  settings: Settings,
  member: Arrangement,
  edit progress: Progress,
) -> Verdict {
  // A family that wasn't finished is given no start, and neither is one that's over the limit.
  claim if result == :incomplete { @hardest == old @hardest }
  claim if every family in old @hardest { family.size <= settings.family_limit } {
    every family in @hardest { family.size <= settings.family_limit }
  }

  match progress.map_unmet_family(puzzle, settings, member) {
    :abandoned => :incomplete
    :too_large => {
      @incomplete.push(member)
      :incomplete
    }
    :finished(family) => {
      distances = Distances.measure(puzzle, settings.metric, family) else {
        @unsolvable.add(family)
        return :unsolvable
      }

      @solvable.add(family)
      @rank(puzzle, settings, family, distances)
      :par(distances.par_of(family.number_of(member)))
    }
  }
}

// An earlier search that finished met all of its family's seeds, so this one can't be in that
// family. If it comes to a seed that's been met, it's in one that's known to be too large.
fn Progress.map_unmet_family(
  edit self,
  puzzle: Puzzle,
  settings: Settings,
  member: Arrangement,
) -> Mapping {
  map_family(puzzle, member, settings.family_limit, found => {
    @looked_at += found.size
    seeds = found.filter(position => settings.includes_unsolvable or puzzle.is_solved(position))
    size_before = @seeds_met.size()
    @seeds_met.add_all(seeds)
    @seeds_met.size() == size_before + seeds.size
  })
}

fn Tally.add(edit self, family: Family) {
  @families += 1
  @arrangements += family.table.size()
}

// A family's table is dropped before the next one is mapped, so its starts are solved now.
fn Survey.rank(
  edit self,
  puzzle: Puzzle,
  settings: Settings,
  family: Family,
  distances: Distances,
) {
  par = distances.hardest_par
  size = family.table.size()
  place = @hardest.partition_point(other => (other.par, other.size) >= (par, size))
  if par == 0 or place >= settings.families_kept { return }

  starts = distances.hardest.first_items(settings.starts_kept).map(number => {
    solved_start(puzzle, settings.metric, family, distances, family.table.arrangements[number])
  })

  @hardest.insert(place, HardFamily {
    size,
    solved_count: distances.solved_count,
    par,
    start_count: distances.hardest.size,
    starts,
  })

  @hardest.truncate(settings.families_kept)
}

fn solved_start(
  puzzle: Puzzle,
  metric: Metric,
  family: Family,
  distances: Distances,
  position: Arrangement,
) -> Start {
  moves = solve(puzzle, metric, family, distances, position)
  var path: List<Arrangement> = [position]
  for move in moves { path.extend(move.map(step => step.after)) }
  Start { position, moves, bottlenecks: find_bottlenecks(puzzle, family, distances, path) }
}
