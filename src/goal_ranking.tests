import ./goals { goal_additions }
import ./model { Model, Piece }
import ./moves { Metric }
import ./samples { DraftKind, Sample, brief, draft_sample }

fn ranking_of(puzzle: Puzzle, settings: Settings = brief, goals_kept: Count = 1000) -> GoalRanking {
  rank_goals(puzzle, settings, goal_additions(puzzle, none), goals_kept)
}

fn piece_of(puzzle: Puzzle, block: Block) -> Piece {
  cells_in_order(puzzle, block).map(cell => (cell / puzzle.grid.width, cell % puzzle.grid.width))
}

test "ties go by the added block's cells, as words do in a dictionary" {
  puzzle = Sample { tray: "AAB. #..#", goal: ".... #..#" }.draft()
  ranking = ranking_of(puzzle, goals_kept: 5)
  expect ranking.tried == 6 and ranking.hardest.all(goal => goal.par == 3)
  expect ranking.hardest.map(goal => cells_in_order(puzzle, goal.added))
    == [[0], [0, 1], [1], [5], [5, 6]]
}

test "a goal with no start is tried, but isn't listed" {
  expect ranking_of(Sample { tray: "AAB", goal: "..." }.draft())
    == GoalRanking { tried: 3, mirrored: 2 }
}

test "an unfinished goal counts even if it isn't listed" {
  puzzle = Sample { tray: "A.#....", goal: "..#...." }.draft()
  ranking = ranking_of(puzzle, Settings { ..brief, family_limit: 3 }, 1)
  expect ranking.unfinished == 4 and ranking.hardest.map(goal => goal.is_finished) == [true]
}

// There are 12 arrangements, so no one goal can use up the limit, though two together would.
test "the survey limit applies to each goal afresh" {
  puzzle = Sample { tray: "ABB..", goal: "....." }.draft()
  expect ranking_of(puzzle, Settings { ..brief, survey_limit: 12 }) == ranking_of(puzzle)
  expect ranking_of(puzzle, Settings { ..brief, survey_limit: 6 }).unfinished > 0
}

test "the ranking is the model's, so no goal has a harder start than the best" (
  seed: u64,
  metric: Metric,
  kind: DraftKind,
) {
  sample = draft_sample(seed, kind)
  model = sample.model()
  positions = model.all_positions()
  var expected = List<(Int, Piece)>(), greatest_par = 0
  to_try = model.additions_to_try()
  for place in model.goal_additions() {
    par = Model { ..model, goal: model.goal + [place] }.hardest_par(positions, metric == :moves)
    greatest_par = max(greatest_par, par)
    if par > 0 and to_try.has(place) { expected.push((-par, place)) }
  }

  puzzle = sample.draft()
  ranking = ranking_of(puzzle, Settings { ..brief, metric })
  expect ranking.tried == to_try.size and ranking.unfinished == 0
  expect ranking.tried + ranking.mirrored == model.goal_additions().size
  expect ranking.hardest.map(goal => (-goal.par, piece_of(puzzle, goal.added))) == expected.sorted()

  // The goals that were mirrored count here too.
  expect (ranking.hardest.first()?.par else 0) == greatest_par
}
