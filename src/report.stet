// Writes a survey, or a ranking of goals, for the woodworker to read.
import ./goal_ranking { GoalRanking }
import ./moves { Metric }
import ./picture { Picture, columns, side_by_side }
import ./puzzle { Puzzle }
import ./solution { Move, Step }
import ./survey { HardFamily, Settings, Start, Survey, Tally }

const max_incomplete_drawn = 20

type Direction = up | down | left | right

pub fn write_report(puzzle: Puzzle, settings: Settings, survey: Survey) -> Text {
  var page = summary(puzzle, settings, survey)
  for index, family in survey.hardest {
    page.add(family_section(puzzle, settings.metric, index + 1, family))
  }

  if not survey.incomplete.is_empty() { page.add(incomplete_section(puzzle, settings, survey)) }
  "{page.trim_end()}\n"
}

pub fn write_goal_report(puzzle: Puzzle, settings: Settings, ranking: GoalRanking) -> Text {
  var page = "Goals tried:  {ranking.tried.with_commas()}\n"
  if ranking.mirrored > 0 { page.add("Mirrored:     {ranking.mirrored.with_commas()}\n") }
  if ranking.unfinished > 0 {
    page.add("Unfinished:   {ranking.unfinished.with_commas()}\n")
  }

  best = ranking.hardest.first()
  best_par = greatest_par_text(settings.metric, best?.par, ranking.unfinished == 0) else "none"
  page.add("Best goal:    {best_par}\n")
  best_goal = best else return page

  page.add("\n")
  for index, goal in ranking.hardest {
    bound = if goal.is_finished { "" } else { "at least " }
    page.add("Goal {index + 1}: {bound}{goal.par.with_noun(settings.metric.unit)}\n\n")
    page.add(side_by_side([Picture.of_goal(puzzle.with_goal_block(goal.added)).rows()], 4))
  }

  survey = ranking.best_survey else panic("the best goal's survey is kept")
  page.add("Report for goal 1:\n\n")
  page.add(write_report(puzzle.with_goal_block(best_goal.added), settings, survey))
  page
}

fn summary(puzzle: Puzzle, settings: Settings, survey: Survey) -> Text {
  blocks = puzzle.shapes.sum(shape => shape.labels.size).with_noun("block")
  shapes = puzzle.shapes.size.with_noun("shape")
  drawn = match survey.drawn {
    :par(par) => "par {par.with_noun(settings.metric.unit)}"
    :unsolvable => "can't be solved"
    :incomplete => "in an incomplete family, so its par is unknown"
  }

  var lines =
    "Tray:         {puzzle.grid.width} by {puzzle.grid.height}, with {blocks} of {shapes}\n"
  lines.add("As drawn:     {drawn}\n")
  lines.add("Solvable:     {tally_text(survey.solvable)}\n")
  if settings.scope == :every_family {
    lines.add("Unsolvable:   {tally_text(survey.unsolvable)}\n")
  }

  if not survey.incomplete.is_empty() {
    lines.add("Incomplete:   at least one family is over --family-limit, and isn't counted\n")
  }

  if survey.was_cut_short {
    lines.add("Cut short:    --survey-limit was reached, so there may be more families\n")
  }

  "{lines}Hardest par:  {hardest_par_text(settings.metric, survey)}\n\n"
}

fn tally_text(tally: Tally) -> Text {
  "{tally.arrangements.with_noun("arrangement")} in {tally.families.with_noun("family", "families")}"
}

fn hardest_par_text(metric: Metric, survey: Survey) -> Text {
  if greatest_par_text(metric, survey.hardest_par(), survey.is_finished()) is some(text) {
    text
  } else if survey.solvable.families == 0 {
    "none, since no arrangement meets the goal"
  } else {
    "none, since whatever can be solved is solved already"
  }
}

// Returns none if the search was finished and found no start.
fn greatest_par_text(metric: Metric, greatest: Size?, is_finished: Bool) -> Text? {
  found = greatest else return if is_finished { none } else { "unknown" }
  par = found.with_noun(metric.unit)
  if is_finished { par } else { "unknown, but the finished families reach {par}" }
}

fn family_section(puzzle: Puzzle, metric: Metric, rank: Int, family: HardFamily) -> Text {
  var section = "Family {rank}: {family.size.with_noun("arrangement")}, {family.solved_count.with_commas()} solved, "
    + "{family.start_count.with_noun("hardest start")}\n\n"
  for index, start in family.starts {
    section.add("  Start {rank}.{index + 1}: par {family.par.with_noun(metric.unit)}\n\n")
    section.add(start_section(puzzle, start))
  }

  section
}

fn start_section(puzzle: Puzzle, start: Start) -> Text {
  var picture = Picture.new(puzzle, start.position), steps_taken = 0
  var instructions = List<Text>(), bottlenecks = List<List<Text>>()
  first_panel = picture.captioned("start")
  for index, move in start.moves {
    number = "{index + 1}".pad_start("{start.moves.size}".size)
    instructions.push("{number}. {picture.label_of(move[0])} {route_text(puzzle, move)}")
    for step_index, step in move {
      picture.slide(step)
      steps_taken += 1
      if start.bottlenecks.has(Size(steps_taken)) {
        when = if step_index == move.size - 1 { "after" } else { "during" }
        bottlenecks.push(picture.captioned("{when} {index + 1}"))
      }
    }
  }

  heading = if bottlenecks.is_empty() {
    "No bottlenecks"
  } else {
    "Every solution crosses {bottlenecks.size.with_noun("bottleneck")}:"
  }

  side_by_side([first_panel, picture.captioned("solved")], 4)
    + columns(instructions, 4)
    + "    {heading}\n\n"
    + side_by_side(bottlenecks, 4)
}

// Describes a move's runs of steps, as in "down 2, left".
fn route_text(puzzle: Puzzle, move: Move) -> Text {
  var runs = List<Text>()
  for run in move.chunks_by(step => direction_of(puzzle, step)) {
    name = direction_of(puzzle, run[0]).name
    runs.push(if run.size == 1 { name } else { "{name} {run.size}" })
  }

  runs.join(", ")
}

// Up and down come first, since in a tray that's one cell wide they change the anchor by 1.
fn direction_of(puzzle: Puzzle, step: Step) -> Direction {
  if step.from - step.to == puzzle.grid.width { return :up }
  if step.to - step.from == puzzle.grid.width { return :down }
  if step.to < step.from { :left } else { :right }
}

fn incomplete_section(puzzle: Puzzle, settings: Settings, survey: Survey) -> Text {
  drawn = survey.incomplete.first_items(max_incomplete_drawn)
  left_out = survey.incomplete.size - drawn.size
  panels = drawn.map(member => Picture.new(puzzle, member).captioned("incomplete"))
  "Incomplete: each arrangement below is in a family of more than {settings.family_limit.with_commas()},\n"
    + "which is given no hardest start. Two of them may be in the same family.\n\n"
    + side_by_side(panels, 4)
    + if left_out > 0 { "    and {left_out.with_commas()} more\n" } else { "" }
}
