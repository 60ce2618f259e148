// Goes through a puzzle's families one at a time, and keeps the hardest.
part sweep

import parallel
import ./arrangement { Arrangement }
import ./atlas { Atlas }
import ./bottlenecks { are_bottlenecks, find_bottlenecks }
import ./distances { Distances, are_hardest, are_within }
import ./family { Family, Mapping, are_the_solved, map_family }
import ./moves { Metric }
import ./pace { Pace }
import ./packings { TooManyDeadEnds, each_packing }
import ./puzzle { Puzzle }
import ./rules { Group, has_par, is_family, is_over_limit, is_unsolvable, meets_goal }
import ./scope { Scope }
import ./scout { Journal, Outlook, Scout, Terrain, scout_stretch }
import ./seed_catalog { SeedCatalog }
import ./seeds { SeedsMet }
import ./solution { Move, is_solution, path_of, positions_of, solve }

// A table's slots are 32 bits and at most half full, and one table may hold the sum of two limits.
pub type Limit = Int where 1 <= it <= 1_000_000_000
pub type Count = Int where it >= 1

pub data Settings {
  metric: Metric,
  scope: Scope,
  family_limit: Limit,
  survey_limit: Limit,
  families_kept: Count,
  starts_kept: Count,
}

// `bottlenecks` says how many of the solution's steps come before each one.
pub data Start { position: Arrangement, moves: List<Move>, bottlenecks: List<Size> }

// `start_count` arrangements are `par` from the goal, and `starts` has the first few.
pub data HardFamily {
  size: Size,
  solved_count: Size,
  par: Size,
  start_count: Size,
  starts: List<Start>,
}

pub data Tally { families: Size = 0, arrangements: Size = 0 }
pub type Verdict = par(Size) | unsolvable | incomplete

pub data Survey {
  drawn: Verdict = :incomplete,
  // These count the finished families.
  solvable: Tally = Tally {},
  unsolvable: Tally = Tally {},
  // The hardest comes first. A family in which everything is solved has no start, and isn't here.
  hardest: List<HardFamily> = [],
  // A member of each family that was too large. Two searches of one family may both give up before
  // they meet, so it can be here twice.
  incomplete: List<Arrangement> = [],
  // The survey limit was reached, so some families may be missing.
  was_cut_short: Bool = false,
}

pub fn Survey.is_finished(self) -> Bool { @incomplete.is_empty() and not @was_cut_short }

// The greatest par among the finished families, if any of them has a start.
pub fn Survey.hardest_par(self) -> Size? { @hardest.first()?.par }

// Says that it can be played in par, and that its bottlenecks are all of them and no more.
pub spec fn Start.is_true(self, puzzle: Puzzle, metric: Metric, par: Size) -> Bool {
  is_solution(puzzle, metric, @position, @moves)
    and @moves.size == par
    and are_bottlenecks(puzzle, positions_of(@position, @moves), @bottlenecks)
}

pub spec fn HardFamily.is_true(self, puzzle: Puzzle, metric: Metric) -> Bool {
  opaque

  any group: Group { @describes(puzzle, metric, group.members) }
}

// Says that these are a whole family, that its counts are right, that each start has its par, and
// that no member is farther from the goal.
pub spec fn HardFamily.describes(
  self,
  puzzle: Puzzle,
  metric: Metric,
  members: [Arrangement],
) -> Bool {
  (any member in members { is_family(puzzle, member, members) })
    and @size == members.size
    and @solved_count == members.count(member => meets_goal(puzzle, member))
    and are_within(puzzle, metric, members, @par)
    and are_hardest(
      puzzle,
      metric,
      members,
      @par,
      @start_count,
      @starts.map(start => start.position),
    )
    and not @starts.is_empty()
    and every start in @starts { start.is_true(puzzle, metric, @par) }
}

pub spec fn Verdict.is_true(self, puzzle: Puzzle, metric: Metric, position: Arrangement) -> Bool {
  match self {
    :par(par) => has_par(puzzle, metric, position, par)
    :unsolvable => is_unsolvable(puzzle, metric, position)
    :incomplete => true
  }
}

// Says that only a family within the limit has starts, and only one over it is labeled incomplete.
pub spec fn Survey.is_true(self, puzzle: Puzzle, settings: Settings) -> Bool {
  (every family in @hardest {
    family.is_true(puzzle, settings.metric) and family.size <= settings.family_limit
  }) and every member in @incomplete { is_over_limit(puzzle, member, settings.family_limit) }
}

// `looked_at` counts the arrangements of every search, whether or not it finished.
type Progress { atlas: Atlas, seeds_met: SeedsMet, looked_at: Size = 0 }

type OverSurveyLimit {}

// A search begins from each seed that no earlier search has met. A catalog leads straight to each
// seed, so dead ends only count if there's none.
pub fn run_survey(puzzle: Puzzle, settings: Settings, pace: Pace = Pace {}) -> Survey {
  claim result.is_true(puzzle, settings)
    and result.drawn.is_true(puzzle, settings.metric, puzzle.drawn)

  catalog =
    SeedCatalog.of(puzzle, settings.scope, settings.survey_limit, pace).map(made => Frozen.of(made))
  var survey = Survey {}
  var progress = Progress { atlas: Atlas.new(puzzle, pace), seeds_met: SeedsMet.new(catalog) }
  survey.drawn = survey.explore(settings, puzzle.drawn, edit progress)
  {
    if catalog is some(seeds) {
      survey.sweep(settings, seeds, edit progress)
    } else {
      fixed = settings.scope.fixed_blocks(puzzle)
      each_packing(puzzle, fixed, settings.survey_limit, seed => {
        if progress.seeds_met.has(seed) { return }
        progress.check_limit(settings)
        _ = survey.explore(settings, seed, edit progress)
      })
    }
  } catch e {
    match e {
      OverSurveyLimit(_) | TooManyDeadEnds(_) => survey.was_cut_short = true
    }
  }

  survey
}

fn Progress.check_limit(self, settings: Settings) {
  if @looked_at >= settings.survey_limit { fail OverSurveyLimit {} }
}

// Records the family that `member` is in, and returns what was learned about `member` itself.
fn Survey.explore(
  edit self,
  settings: Settings,
  member: Arrangement,
  edit progress: Progress,
) -> Verdict {
  proved require @is_true(progress.atlas.puzzle, settings)
  claim @is_true(progress.atlas.puzzle, settings)
    and result.is_true(progress.atlas.puzzle, settings.metric, member)

  // A family that wasn't finished is given no start.
  claim if result == :incomplete { @hardest == old @hardest }

  match progress.map_unmet_family(settings, member) {
    :abandoned => :incomplete
    :too_large => {
      @incomplete.push(member)
      :incomplete
    }
    :finished(family) => {
      distances = Distances.measure(
        edit progress.atlas,
        settings.metric,
        family,
        settings.starts_kept,
      ) else {
        proof rules.having_no_solution(
          progress.atlas.puzzle, settings.metric, family.members, member,
        )
        @count_finished(settings, family.size, can_be_solved: false)
        return :unsolvable
      }

      @count_finished(settings, family.size, can_be_solved: true)
      @rank(progress.atlas.puzzle, settings, member, family, distances)
      :par(distances.par_of(progress.atlas.puzzle, member))
    }
  }
}

// An earlier search that finished met all of its family's seeds, so this one can't be in that
// family. If it comes to a seed that's been met, it's in one that's known to be too large.
fn Progress.map_unmet_family(edit self, settings: Settings, member: Arrangement) -> Mapping {
  claim if result is :finished(family) {
    family.is_of(@atlas.puzzle, member) and family.size <= settings.family_limit
  }

  claim if result is :too_large { is_over_limit(@atlas.puzzle, member, settings.family_limit) }

  map_family(edit @atlas, member, settings.family_limit, settings.scope, (seeds, found_count) => {
    @looked_at += found_count
    @seeds_met.add_all(seeds)
  })
}

fn Survey.count_finished(edit self, _settings: Settings, size: Size, can_be_solved: Bool) {
  // Neither the main search nor a scout counts a family that's over the limit as finished.
  proved require size <= _settings.family_limit

  edit tally = if can_be_solved { @solvable } else { @unsolvable }
  tally.families += 1
  tally.arrangements += size
}

// A family's table is dropped before the next one is mapped, so its starts are solved now.
fn Survey.rank(
  edit self,
  puzzle: Puzzle,
  settings: Settings,
  _member: Arrangement,
  family: Family,
  distances: Distances,
) {
  proved require @is_true(puzzle, settings),
    family.is_of(puzzle, _member),
    family.size <= settings.family_limit
  proved require identical(distances.puzzle, puzzle), distances.members == family.members
  proved require distances.metric == settings.metric, not distances.hardest.is_empty()
  claim @is_true(puzzle, settings)

  par = distances.hardest_par
  place = @place_for(settings, par, family.size) else return
  ranked = HardFamily {
    size: family.size,
    solved_count: family.solved.size,
    par,
    start_count: distances.hardest_count,
    starts: solved_starts(puzzle, family, distances),
  }

  proof rules.counting_members(family.members, family.solved, member => meets_goal(puzzle, member))
  @hardest.insert(place, ranked)
  @hardest.truncate(settings.families_kept)
}

// Returns where a family would come among the hardest, if it would be kept.
fn Survey.place_for(self, settings: Settings, par: Size, size: Size) -> Size? {
  place = @hardest.partition_point(other => (other.par, other.size) >= (par, size))
  if par == 0 or place >= settings.families_kept { none } else { place }
}

fn solved_starts(puzzle: Puzzle, family: Family, distances: Distances) -> List<Start> {
  proved require identical(distances.puzzle, puzzle),
    are_the_solved(puzzle, distances.members, family.solved)
  claim result.map(start => start.position) == distances.hardest
  claim every start in result {
    start.is_true(puzzle, distances.metric, distances.hardest_par)
  }

  parallel.map(distances.hardest, position => solved_start(puzzle, family, distances, position))
}

fn solved_start(
  puzzle: Puzzle,
  family: Family,
  distances: Distances,
  position: Arrangement,
) -> Start {
  proved require identical(distances.puzzle, puzzle), distances.hardest.has(position)
  proved require are_the_solved(puzzle, distances.members, family.solved)

  // A start has the family's hardest par, and its solution has as many moves.
  claim result.position == position
    and has_par(puzzle, distances.metric, result.position, distances.hardest_par)
  claim result.is_true(puzzle, distances.metric, distances.hardest_par)

  par = distances.hardest_par
  moves = solve(puzzle, distances, position, par)
  proof solution.playing(puzzle, distances.metric, position, moves)
  path = path_of(position, moves)
  bottlenecks = find_bottlenecks(puzzle, distances, family.solved, path, par)
  Start { position, moves, bottlenecks }
}
