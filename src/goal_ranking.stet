// Surveys a puzzle under each of several goals, and keeps the hardest goals.
import ./arrangement { Arrangement }
import ./grid { Cell, each_cell }
import ./mirrors { are_mirrors, are_unmirrored, stand_for, symmetries, without_mirrors }
import ./moves { Metric }
import ./orientation { Flip }
import ./puzzle { Block, Puzzle }
import ./rules { has_par }
import ./survey { Count, Settings, Survey, run_survey }

// If its survey wasn't finished, the goal may have a harder start than `par`.
pub data HardGoal { added: Block, par: Size, is_finished: Bool }

pub data GoalRanking {
  tried: Size,
  // These were left out, since each is a mirror image of one that was tried.
  mirrored: Size = 0,
  unfinished: Size = 0,
  // The hardest comes first. A goal whose survey has no start isn't here.
  hardest: List<HardGoal> = [],
  // The survey of the hardest goal, which saves making it again for the report.
  best_survey: Survey? = none,
}

pub spec fn HardGoal.is_from(self, survey: Survey) -> Bool {
  survey.hardest.size > 0
    and @par == survey.hardest[0].par
    and @is_finished == (survey.incomplete.size == 0 and not survey.was_cut_short)
}

pub spec fn HardGoal.has_a_start(self, puzzle: Puzzle, metric: Metric) -> Bool {
  any start: Arrangement { has_par(puzzle.with_goal_block(@added), metric, start, @par) }
}

pub spec fn are_hardest_first(goals: [HardGoal]) -> Bool {
  every i in 0..goals.size {
    every j in 0..i { goals[j].par >= goals[i].par }
  }
}

pub spec fn list_no_mirrors(puzzle: Puzzle, flips: [Flip], goals: [HardGoal]) -> Bool {
  every i in 0..goals.size {
    every j in 0..i {
      not are_mirrors(puzzle, flips, goals[i].added, goals[j].added)
    }
  }
}

// Says that the first goal is at least as hard as a survey's hardest start.
pub spec fn GoalRanking.is_at_least(self, survey: Survey) -> Bool {
  if survey.hardest.size > 0 {
    @hardest.size > 0 and survey.hardest[0].par <= @hardest[0].par
  }
}

// These are in the order for ties, so the first of each set of mirror images is the one that's
// kept.
pub fn goals_to_try(puzzle: Puzzle, additions: [Block]) -> List<Block> {
  claim result.size <= additions.size and every added in result { additions.has(added) }
  claim are_unmirrored(puzzle, symmetries(puzzle), result)
  claim stand_for(puzzle, symmetries(puzzle), result, additions)

  without_mirrors(puzzle, additions.sorted_by(block => cells_in_order(puzzle, block)))
}

// The surveys are made one at a time, since each can use all the cores and much of the memory.
pub fn rank_goals(
  puzzle: Puzzle,
  settings: Settings,
  additions: [Block],
  goals_kept: Count,
) -> GoalRanking {
  // Each listed goal has the par that an ordinary run on it finds, and some start really has it.
  claim every goal in result.hardest {
    additions.has(goal.added)
      and goal.is_from(run_survey(puzzle.with_goal_block(goal.added), settings))
  }

  claim every goal in result.hardest { goal.has_a_start(puzzle, settings.metric) }

  // No two listed goals are mirror images, and each goal is counted as tried or as mirrored.
  claim list_no_mirrors(puzzle, symmetries(puzzle), result.hardest)
  claim result.tried == goals_to_try(puzzle, additions).size
  claim result.tried + result.mirrored == additions.size

  // No run finds a harder start than the first goal's, and each unfinished one is counted.
  claim are_hardest_first(result.hardest)
  claim every added in goals_to_try(puzzle, additions) {
    result.is_at_least(run_survey(puzzle.with_goal_block(added), settings))
  }

  claim result.unfinished == goals_to_try(puzzle, additions)
    .count(added => not run_survey(puzzle.with_goal_block(added), settings).is_finished())

  claim if result.hardest.first() is some(best) {
    result.best_survey == run_survey(puzzle.with_goal_block(best.added), settings)
  }

  in_order = goals_to_try(puzzle, additions)
  var ranking = GoalRanking { tried: in_order.size, mirrored: additions.size - in_order.size }

  // Of two goals with the same par, the one that's tried first stays ahead.
  for done, added in in_order {
    invariant are_hardest_first(ranking.hardest)
    invariant every goal in ranking.hardest { in_order[..done].has(goal.added) }
    invariant list_no_mirrors(puzzle, symmetries(puzzle), ranking.hardest)
    invariant every goal in ranking.hardest {
      additions.has(goal.added)
        and goal.is_from(run_survey(puzzle.with_goal_block(goal.added), settings))
    }

    // A listed par is that of a start in the goal's own survey.
    invariant every goal in ranking.hardest { goal.has_a_start(puzzle, settings.metric) }
    invariant ranking.unfinished == in_order[..done].count(
      tried => not run_survey(puzzle.with_goal_block(tried), settings).is_finished()
    )
    invariant every tried in in_order[..done] {
      ranking.is_at_least(run_survey(puzzle.with_goal_block(tried), settings))
    }

    survey = run_survey(puzzle.with_goal_block(added), settings)
    proof having_a_start(puzzle.with_goal_block(added), settings, survey)
    ranking.record(added, survey)
  }

  ranking.hardest.truncate(goals_kept)
  ranking
}

fn GoalRanking.record(edit self, added: Block, take survey: Survey) {
  if not survey.is_finished() { @unfinished += 1 }
  par = survey.hardest_par() else return
  place = @hardest.partition_point(other => other.par >= par)
  @hardest.insert(place, HardGoal { added, par, is_finished: survey.is_finished() })
  if place == 0 { @best_survey = survey }
}

fn cells_in_order(puzzle: Puzzle, block: Block) -> List<Cell> {
  var cells = List<Cell>()
  each_cell(puzzle.cells_of(block.anchor, block.shape), cell => cells.push(cell))
  cells
}

proof fn having_a_start(puzzle: Puzzle, settings: Settings, survey: Survey) {
  require survey.is_true(puzzle, settings)
  claim if survey.hardest.size > 0 {
    any start: Arrangement {
      has_par(puzzle, settings.metric, start, survey.hardest[0].par)
    }
  }
}
