// Goes through a puzzle's families one at a time, and keeps the hardest.
part sweep

import parallel
import ./arrangement { Arrangement }
import ./atlas { Atlas }
import ./bottlenecks { find_bottlenecks }
import ./catalog { Bookmark, Catalog }
import ./distances { Distances }
import ./family { Family, Mapping, map_family }
import ./moves { Metric }
import ./pace { Pace }
import ./packings { TooManyDeadEnds, each_packing }
import ./puzzle { Puzzle }
import ./scout { Journal, Outlook, Scout, Terrain, scout_stretch }
import ./seeds { SeedsMet }
import ./solution { Move, path_of, solve }

// A table's slots are 32 bits and at most half full, and one table may hold the sum of two limits.
pub type Limit = Int where 1 <= it <= 1_000_000_000
pub type Count = Int where it >= 1

pub data Settings {
  metric: Metric,
  includes_unsolvable: Bool,
  family_limit: Limit,
  survey_limit: Limit,
  families_kept: Count,
  starts_kept: Count,
}

// `bottlenecks` says how many of the solution's steps come before each one.
pub data Start { position: Arrangement, moves: List<Move>, bottlenecks: List<Size> }

// `start_count` arrangements are `par` from the goal, and `starts` has the first few.
pub data HardFamily {
  size: Size,
  solved_count: Size,
  par: Size,
  start_count: Size,
  starts: List<Start>,
}

pub data Tally { families: Size = 0, arrangements: Size = 0 }
pub type Verdict = par(Size) | unsolvable | incomplete

pub data Survey {
  drawn: Verdict = :incomplete,
  // These count the finished families.
  solvable: Tally = Tally {},
  unsolvable: Tally = Tally {},
  // The hardest comes first. A family in which everything is solved has no start, and isn't here.
  hardest: List<HardFamily> = [],
  // A member of each family that was too large. Two searches of one family may both give up before
  // they meet, so it can be here twice.
  incomplete: List<Arrangement> = [],
  // The survey limit was reached, so some families may be missing.
  was_cut_short: Bool = false,
}

// `looked_at` counts the arrangements of every search, whether or not it finished.
type Progress { atlas: Atlas, seeds_met: SeedsMet, looked_at: Size = 0 }

type OverSurveyLimit {}

// A survey that will soon be cut short isn't worth a large catalog of seeds.
const min_rests = 4096
const arrangements_per_rest = 200

// A search begins from each seed that no earlier search has met.
pub fn run_survey(puzzle: Puzzle, settings: Settings, pace: Pace = Pace {}) -> Survey {
  fixed = if settings.includes_unsolvable { [] } else { puzzle.goal[..] }
  max_rests = min(min_rests + settings.survey_limit / arrangements_per_rest, pace.max_rests)
  catalog = Catalog.of(puzzle, fixed, settings.survey_limit, max_rests).map(made => Frozen.of(made))
  var survey = Survey {}
  var progress = Progress { atlas: Atlas.new(puzzle, pace), seeds_met: SeedsMet.new(catalog) }
  survey.drawn = survey.explore(settings, puzzle.drawn, edit progress)
  {
    if catalog is some(seeds) {
      survey.sweep(settings, seeds, edit progress)
    } else {
      each_packing(puzzle, fixed, settings.survey_limit, seed => {
        if progress.seeds_met.has(seed) { return }
        progress.check_limit(settings)
        _ = survey.explore(settings, seed, edit progress)
      })
    }
  } catch e {
    match e {
      OverSurveyLimit(_) | TooManyDeadEnds(_) => survey.was_cut_short = true
    }
  }

  survey
}

fn Progress.check_limit(self, settings: Settings) {
  if @looked_at >= settings.survey_limit { fail OverSurveyLimit {} }
}

// Records the family that `member` is in, and returns what was learned about `member` itself.
fn Survey.explore(
  edit self,
  settings: Settings,
  member: Arrangement,
  edit progress: Progress,
) -> Verdict {
  // A family that wasn't finished is given no start, and neither is one that's over the limit.
  claim if result == :incomplete { @hardest == old @hardest }
  claim if every family in old @hardest { family.size <= settings.family_limit } {
    every family in @hardest { family.size <= settings.family_limit }
  }

  match progress.map_unmet_family(settings, member) {
    :abandoned => :incomplete
    :too_large => {
      @incomplete.push(member)
      :incomplete
    }
    :finished(family) => {
      distances = Distances.measure(
        edit progress.atlas,
        settings.metric,
        family,
        settings.starts_kept,
      ) else {
        @unsolvable.add(family.size)
        return :unsolvable
      }

      @solvable.add(family.size)
      @rank(progress.atlas.puzzle, settings, family, distances)
      :par(distances.par_of(progress.atlas.puzzle, member))
    }
  }
}

// An earlier search that finished met all of its family's seeds, so this one can't be in that
// family. If it comes to a seed that's been met, it's in one that's known to be too large.
fn Progress.map_unmet_family(edit self, settings: Settings, member: Arrangement) -> Mapping {
  map_family(
    edit @atlas,
    member,
    settings.family_limit,
    settings.includes_unsolvable,
    (seeds, found_count) => {
      @looked_at += found_count
      @seeds_met.add_all(seeds)
    },
  )
}

fn Tally.add(edit self, family_size: Size) {
  @families += 1
  @arrangements += family_size
}

// A family's table is dropped before the next one is mapped, so its starts are solved now.
fn Survey.rank(
  edit self,
  puzzle: Puzzle,
  settings: Settings,
  family: Family,
  distances: Distances,
) {
  par = distances.hardest_par
  place = @place_for(settings, par, family.size) else return
  @hardest.insert(place, HardFamily {
    size: family.size,
    solved_count: family.solved.size,
    par,
    start_count: distances.hardest_count,
    starts: parallel.map(distances.hardest, position => solved_start(puzzle, distances, position)),
  })

  @hardest.truncate(settings.families_kept)
}

// Returns where a family would come among the hardest, if it would be kept.
fn Survey.place_for(self, settings: Settings, par: Size, size: Size) -> Size? {
  place = @hardest.partition_point(other => (other.par, other.size) >= (par, size))
  if par == 0 or place >= settings.families_kept { none } else { place }
}

fn solved_start(puzzle: Puzzle, distances: Distances, position: Arrangement) -> Start {
  // A start's solution has as many moves as the par that was measured for it.
  claim result.moves.size == distances.hardest_par

  par = distances.hardest_par
  moves = solve(puzzle, distances, position, par)
  path = path_of(position, moves)
  Start { position, moves, bottlenecks: find_bottlenecks(puzzle, distances, path, par) }
}
