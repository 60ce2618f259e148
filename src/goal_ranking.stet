// Surveys a puzzle under each of several goals, and keeps the hardest goals.
import ./grid { Cell, each_cell }
import ./puzzle { Block, Puzzle }
import ./survey { Count, Settings, Survey, run_survey }

// If its survey wasn't finished, the goal may have a harder start than `par`.
pub data HardGoal { added: Block, par: Size, is_finished: Bool }

pub data GoalRanking {
  tried: Size,
  unfinished: Size = 0,
  // The hardest comes first. A goal whose survey has no start isn't here.
  hardest: List<HardGoal> = [],
  // The survey of the hardest goal, which saves making it again for the report.
  best_survey: Survey? = none,
}

// The surveys are made one at a time, since each can use all the cores and much of the memory.
pub fn rank_goals(
  puzzle: Puzzle,
  settings: Settings,
  additions: [Block],
  goals_kept: Count,
) -> GoalRanking {
  var ranking = GoalRanking { tried: additions.size }

  // Of two goals with the same par, the one that's tried first stays ahead.
  for added in additions.sorted_by(block => cells_in_order(puzzle, block)) {
    ranking.record(added, run_survey(puzzle.with_goal_block(added), settings))
  }

  ranking.hardest.truncate(goals_kept)
  ranking
}

fn GoalRanking.record(edit self, added: Block, take survey: Survey) {
  if not survey.is_finished() { @unfinished += 1 }
  par = survey.hardest_par() else return
  place = @hardest.partition_point(other => other.par >= par)
  @hardest.insert(place, HardGoal { added, par, is_finished: survey.is_finished() })
  if place == 0 { @best_survey = survey }
}

fn cells_in_order(puzzle: Puzzle, block: Block) -> List<Cell> {
  var cells = List<Cell>()
  each_cell(puzzle.cells_of(block.anchor, block.shape), cell => cells.push(cell))
  cells
}
