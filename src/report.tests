import random
import ./goal_ranking { rank_goals }
import ./goals { goal_additions }
import ./model { Model, Piece, Position, position_in, shifted, spots_where }
import ./samples {
  DraftKind, Sample, brief, draft_sample, goal_drawing, puzzle_of, random_sample, small_sample,
  unpacked,
}
import ./scope { Scope }
import ./survey { run_survey }

fn report_of(tray: Str, goal: Str, settings: Settings = brief) -> Text {
  puzzle = puzzle_of(tray, goal)
  write_report(puzzle, settings, run_survey(puzzle, settings))
}

test "a report has its summary, and then each start's pictures, moves and bottlenecks" {
  expect report_of("ABB..", "..A..", Settings { ..brief, scope: :every_family }) == """
    Tray:         5 by 1, with 2 blocks of 2 shapes
    As drawn:     par 2 moves
    Solvable:     12 arrangements in 2 families
    Unsolvable:   0 arrangements in 0 families
    Hardest par:  2 moves

    Family 1: 6 arrangements, 1 solved, 3 hardest starts

      Start 1.1: par 2 moves

        start    solved
        ABB..    ..ABB

        1. B right 2
        2. A right 2

        Every solution crosses 2 bottlenecks:

        during 1   during 2
        A.BB.      .A.BB

    """
}

test "a bottleneck can come between two moves" {
  expect report_of("ABB.", ".A..").ends_with("1 bottleneck:\n\n    after 1\n    A.BB\n")
}

test "an incomplete family is labeled, and has no start" {
  expect report_of("AB...", "A...B", Settings { ..brief, family_limit: 9 }) == """
    Tray:         5 by 1, with 2 blocks of 1 shape
    As drawn:     in an incomplete family, so its par is unknown
    Solvable:     0 arrangements in 0 families
    Incomplete:   at least one family is over --family-limit, and isn't counted
    Hardest par:  unknown

    Incomplete: each arrangement below is in a family of more than 9,
    which is given no hardest start. Two of them may be in the same family.

        incomplete
        AB...

    """
}

test "a finished family's par isn't called the hardest while another is unfinished" {
  expect report_of("A...#..", "....#.A", Settings { ..brief, family_limit: 3 })
    .contains("Hardest par:  unknown, but the finished families reach 1 move\n")

  cut_short = report_of("A.BCC", "A....", Settings { ..brief, survey_limit: 1 })
  expect cut_short.contains("Cut short:") and cut_short.contains("Hardest par:  unknown, but")
}

test "a report says why there's no start" {
  expect report_of("ABB", ".A.").ends_with("none, since no arrangement meets the goal\n")
  expect report_of("ABB", "A..").ends_with("none, since whatever can be solved is solved already\n")
}

test "the hardest par is the greatest of any arrangement" (seed: u64, metric: Metric) {
  sample = small_sample(seed)
  model = sample.model()
  pars = model.all_positions().map(position => model.par(position, metric == :moves) else 0)
  hardest = pars.max() else panic("the drawn arrangement is one")
  report = report_of(sample.tray, sample.goal, Settings { ..brief, metric, families_kept: 3 })
  expect report.contains(if hardest == 0 { "par:  none" } else { "Hardest par:  {hardest} " })
}

test "exchanging identical blocks changes nothing in the report" {
  expect report_of("AB. CDD EE.", "... ... ..A") == report_of("CA. BEE DD.", "... ... ..B")
}

test "shuffling identical blocks, or framing the tray, changes nothing in the report" (
  seed: u64,
  metric: Metric,
) {
  var rng = random.new(seed)
  sample = small_sample(seed)
  settings = Settings { ..brief, metric, families_kept: 3, starts_kept: 2 }
  var exchanged = copy sample.tray.bytes
  for shape in sample.puzzle().shapes {
    var labels = copy shape.labels
    rng.shuffle(edit labels)
    for i, symbol in sample.tray.bytes {
      if shape.labels.find(symbol) is some(index) { exchanged[i] = labels[index] }
    }
  }

  report = report_of(sample.tray, sample.goal, settings)
  expect report_of(exchanged.utf8_lossy(), sample.goal, settings) == report
  expect report_of(framed(sample.tray), framed(sample.goal), settings) == report
}

fn framed(drawing: Str) -> Text {
  rows = drawing.split(' ').map(row => "#{row}##")
  edge = "#".repeat(rows[0].size)
  "{edge} {rows.join(" ")} {edge}"
}

// Reads the printed start and instructions as the woodworker would, and plays them on the model.
test "the printed solution can be played in par, through the printed bottlenecks" (
  seed: u64,
  metric: Metric,
) {
  sample = small_sample(seed)
  model = sample.model()
  paragraphs =
    report_of(sample.tray, sample.goal, Settings { ..brief, metric }).split_text("\n\n").list()
  [_, _, heading, pictures, instructions, ..] = paragraphs else return
  start = picture_in(pictures, 0)
  var pieces = Map<u8, Piece>()
  for label in start.bytes.filter(symbol => symbol.is_letter()) {
    pieces[label] = spots_where(start, symbol => symbol == label)
  }

  moves = instructions.lines()
    .flat_map(line => line.split_text("   ").map(cell => cell.trim()))
    .filter(cell => not cell.is_empty())
    .sorted_by(cell => cell.cut('.').0.to_int() else panic("a move has a number"))
  var passed = List<(Text, Position)>()
  for index, move in moves {
    positions = play(model, edit pieces, move.cut_text(". ").1 else panic("a move has a number"))
    expect metric == :moves or positions.size == 1
    for step, position in positions {
      when = if step == positions.size - 1 { "after" } else { "during" }
      passed.push(("{when} {index + 1}", position))
    }
  }

  expect heading.contains(": par {moves.size} ")
  expect model.par(position_in(start), metric == :moves) == moves.size
  expect model.is_solved(pieces.values())
  expect pieces.values().sorted() == position_in(picture_in(pictures, 1))

  bottlenecks = model.bottlenecks(position_in(start))
  printed = paragraphs[6..].flat_map(band => bottlenecks_in(band))
  expect printed == passed.filter(((_, position)) => bottlenecks.has(position))
  expect printed.size == bottlenecks.size
  expect paragraphs[5].contains(if printed.is_empty() { "No " } else { " {printed.size} " })
}

fn picture_in(paragraph: Str, column: Int) -> Text {
  paragraph.lines()[1..].map(line => line.words().list()[column]).join(" ")
}

// Each has a caption of two words.
fn bottlenecks_in(band: Str) -> List<(Text, Position)> {
  var found = List<(Text, Position)>()
  for column, caption in band.lines()[0].words().list().chunks(2).list() {
    found.push((caption.join(" "), position_in(picture_in(band, column))))
  }

  found
}

// Returns the position after each step.
fn play(model: Model, edit pieces: Map<u8, Piece>, move: Str) -> List<Position> {
  label = move[0]
  others = pieces.values().filter(piece => piece != pieces[label])
  var positions = List<Position>()
  for run in move[2..].split_text(", ") {
    (direction, count) = run.cut(' ')
    for _ in 0..((count else "1").to_int() else panic("a count is a number")) {
      down = Int(direction == "down") - Int(direction == "up")
      right = Int(direction == "right") - Int(direction == "left")
      pieces[label] = shifted(pieces[label], down, right)
      expect model.fits(pieces[label], others)
      positions.push(pieces.values().sorted())
    }
  }

  positions
}

fn goal_report_of(sample: Sample, settings: Settings) -> Text {
  puzzle = sample.draft()
  ranking = rank_goals(puzzle, settings, goal_additions(puzzle, none), 1000)
  write_goal_report(puzzle, settings, ranking)
}

test "a report draws the first 20 incomplete arrangements, and counts the rest" (
  seed: u64,
  scope: Scope,
  finds_goal: Bool,
) {
  var rng = random.new(seed)
  sample = random_sample(edit rng, 5, 4, 4, 16)
  for survey_limit in [100, 200, 1000] {
    settings = Settings { ..brief, scope, family_limit: 1 + rng.below(9), survey_limit }

    var puzzle = sample.puzzle(), report = report_of(sample.tray, sample.goal, settings)
    if finds_goal {
      puzzle = sample.with_blank_goal().draft()
      ranking = rank_goals(puzzle, settings, goal_additions(puzzle, "A".bytes), 1)
      best = ranking.hardest.first() else continue
      report = write_goal_report(puzzle, settings, ranking)
      puzzle = puzzle.with_goal_block(best.added)
    }

    incomplete = run_survey(puzzle, settings).incomplete.map(member => unpacked(puzzle, member))
    section = report.cut_text("may be in the same family.\n\n").1 else ""
    (pictures, left_out) = section.cut_text("\n\n    and ")
    drawn = pictures.split_text("\n\n").list().flat_map(band => incomplete_in(band))
    expect drawn.size <= 20
    expect drawn == incomplete.first_items(20)
    expect (left_out else "")
      == if incomplete.size > 20 { "{incomplete.size - 20} more\n" } else { "" }
  }
}

fn incomplete_in(band: Str) -> List<Position> {
  List.filled_by(band.count("incomplete"), column => position_in(picture_in(band, column)))
}

test "the best goal is unknown if every goal is unfinished and has no par" {
  expect goal_report_of(Sample { tray: "A..", goal: "..." }, Settings { ..brief, family_limit: 2 })
    == "Goals tried:  2\nMirrored:     1\nUnfinished:   2\nBest goal:    unknown\n"
}

// Runs each goal as the woodworker would, from its picture, and reads the pars from the reports.
test "the goals' report is what runs by hand give, wherever the limits fall" (
  seed: u64,
  metric: Metric,
  scope: Scope,
  kind: DraftKind,
) {
  var rng = random.new(seed)
  sample = draft_sample(seed, kind)
  settings = Settings {
    metric,
    scope,
    family_limit: 1 + rng.below([30, 400][rng.below(2)]),
    survey_limit: 1 + rng.below([200, 4000][rng.below(2)]),
    families_kept: 1 + rng.below(3),
    starts_kept: 1 + rng.below(3),
  }

  puzzle = sample.draft()
  to_try = sample.model().additions_to_try()
  var runs = List<RunByHand>(), mirrored = 0
  for added in goal_additions(puzzle, none) {
    goal = goal_drawing(puzzle.with_goal_block(added))
    piece = spots_where(goal, symbol => symbol == added.label)
    if to_try.has(piece) {
      runs.push(RunByHand { goal, piece, report: report_of(sample.tray, goal, settings) })
    } else {
      mirrored += 1
    }
  }

  unfinished = runs.count(run => run.is_unfinished())
  listed = runs.filter(run => run.par() > 0).sorted_by(run => (-run.par(), run.piece[..]))
  var expected = "Goals tried:  {runs.size}\n"
  if mirrored > 0 { expected.add("Mirrored:     {mirrored}\n") }
  if unfinished > 0 { expected.add("Unfinished:   {unfinished}\n") }
  expected.add("Best goal:    ")
  if listed.first() is some(best) {
    if unfinished > 0 { expected.add("unknown, but the finished families reach ") }
    expected.add("{best.par().with_noun(metric.unit)}\n\n")
    for index, run in listed {
      expected.add("Goal {index + 1}: {if run.is_unfinished() { "at least " } else { "" }}")
      expected.add("{run.par().with_noun(metric.unit)}\n\n")
      expected.add("    {run.goal.replace(" ", "\n    ")}\n\n")
    }

    expected.add("Report for goal 1:\n\n{best.report}")
  } else {
    expected.add(if unfinished > 0 { "unknown\n" } else { "none\n" })
  }

  expect goal_report_of(sample, settings) == expected
}

data RunByHand { goal: Text, piece: Piece, report: Text }

fn RunByHand.is_unfinished(self) -> Bool {
  @report.contains("Incomplete:") or @report.contains("Cut short:")
}

// It's 0 if the report shows no start.
fn RunByHand.par(self) -> Int {
  rest = @report.cut_text("Start 1.1: par ").1 else return 0
  rest.cut(' ').0.to_int() else panic("a par is a number")
}
