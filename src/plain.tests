// A plain version of the survey: one search at a time, with Sets and Maps. It takes the seeds the
// same way up as the program's catalog of them does.
//
// The model says what's true of a puzzle. This also fixes what the rules leave open: which starts
// come first, how ties are ranked, and exactly where each limit takes effect.
import ./arrangement { Arrangement }
import ./moves { Metric, neighbors_of }
import ./pace { Pace }
import ./packings { each_packing }
import ./puzzle { Puzzle }
import ./seed_catalog { SeedCatalog }
import ./survey { HardFamily, Settings, Start, Survey, Verdict }
import ./view { View }

// Returns each arrangement's distance from the sources, in the order that they're found.
pub fn plain_distances(
  puzzle: Puzzle,
  metric: Metric,
  sources: [Arrangement],
) -> Map<Arrangement, Size> {
  var distances = Map.of(sources, source => (source, Size(0))), queue = copy sources, done = 0
  while done < queue.size {
    position = queue[done]
    distance = distances[position]
    done += 1
    for next in neighbors_of(puzzle, metric, position) {
      if not distances.has(next) {
        distances[next] = distance + 1
        queue.push(next)
      }
    }
  }

  distances
}

type Run { round_size: Size, survey: Survey, seeds_met: Set<Arrangement>, looked_at: Size = 0 }
type OverLimit {}

// Its starts have no solutions or bottlenecks.
pub fn plain_survey(puzzle: Puzzle, settings: Settings, pace: Pace) -> Survey {
  var run = Run { round_size: pace.round_size, survey: Survey {}, seeds_met: Set() }
  run.survey.drawn = run.explore(puzzle, settings, puzzle.drawn)

  // It only asks which way up the seeds are laid out, and whether dead ends count.
  catalog = SeedCatalog.of(puzzle, settings.scope, settings.survey_limit, pace)
  view = View.new(puzzle, catalog?.orientation() else :as_drawn)
  dead_end_limit = if catalog is none { settings.survey_limit } else { 1 << 40 }
  fixed = if settings.scope == :every_family { [] } else { view.puzzle.goal[..] }
  each_packing(view.puzzle, fixed, dead_end_limit, turned => {
    seed = view.turn_back(turned)
    if run.seeds_met.has(seed) { return }
    if run.looked_at >= settings.survey_limit { fail OverLimit {} }
    _ = run.explore(puzzle, settings, seed)
  }) catch _ {
    run.survey.was_cut_short = true
  }

  run.survey
}

pub fn without_solutions(take survey: Survey) -> Survey {
  for edit family in survey.hardest {
    family.starts = family.starts.map(start => bare_start(start.position))
  }

  survey
}

fn bare_start(position: Arrangement) -> Start { Start { position, moves: [], bottlenecks: [] } }

fn Run.explore(edit self, puzzle: Puzzle, settings: Settings, member: Arrangement) -> Verdict {
  members = @map_family(puzzle, settings, member) else return :incomplete
  solved = members.filter(position => puzzle.is_solved(position))
  edit tally = if solved.is_empty() { @survey.unsolvable } else { @survey.solvable }
  tally.families += 1
  tally.arrangements += members.size

  pars = plain_distances(puzzle, settings.metric, solved)
  par = pars.values().max() else return :unsolvable
  hardest = pars.keys().filter(position => pars[position] == par)
  if par > 0 {
    @survey.hardest.push(HardFamily {
      size: members.size,
      solved_count: solved.size,
      par,
      start_count: hardest.size,
      starts: hardest.first_items(settings.starts_kept).map(bare_start),
    })

    @survey.hardest.sort_by(family => (-family.par, -family.size))
    @survey.hardest.truncate(settings.families_kept)
  }

  :par(pars[member])
}

fn Run.map_family(
  edit self,
  puzzle: Puzzle,
  settings: Settings,
  member: Arrangement,
) -> List<Arrangement>? {
  var members: List<Arrangement> = [member], seen = Set.of(members), expanded = 0, counted = 0
  loop {
    var was_met = false
    for position in members[counted..] {
      @looked_at += 1
      is_seed = settings.scope == :every_family or puzzle.is_solved(position)
      if is_seed and not @seeds_met.add(position) { was_met = true }
    }

    counted = members.size
    if was_met { return none }
    if members.size > settings.family_limit {
      @survey.incomplete.push(member)
      return none
    }

    if expanded == members.size { return members }
    round = copy members[expanded..].first_items(@round_size)
    expanded += round.size
    for position in round {
      members.append(neighbors_of(puzzle, :steps, position).filter(next => seen.add(next)))
    }
  }
}
