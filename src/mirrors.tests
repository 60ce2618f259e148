import ./goals { goal_additions }
import ./model { Model, Position, position_in }
import ./moves { Metric }
import ./samples { Sample, goal_drawing, symmetric_sample }

fn symmetries_of(tray: Str, goal: Str? = none) -> List<Flip> {
  puzzle = Sample { tray, goal: goal else tray }
  draft = if goal is none { puzzle.with_blank_goal().draft() } else { puzzle.draft() }
  symmetries(draft)
}

fn goals_kept(sample: Sample, labels: [u8]? = none) -> List<Text> {
  puzzle = sample.draft()
  without_mirrors(puzzle, goal_additions(puzzle, labels))
    .map(added => goal_drawing(puzzle.with_goal_block(added)))
}

test "the walls may allow all the flips, one or none, wherever the blocks are drawn" {
  expect symmetries_of("AAB ...") == [:left_to_right, :top_to_bottom, :half_turn]
  expect symmetries_of("AAB. #..#") == [:left_to_right]
  expect symmetries_of("A# AB .. .#") == [:top_to_bottom]
  expect symmetries_of("#AAB ...#") == [:half_turn]
  expect symmetries_of("AAB ..#").is_empty()
}

test "an uneven frame of walls doesn't spoil a symmetry" {
  expect symmetries_of("##### ##AAB ##...") == symmetries_of("AAB ...")
}

test "each shape needs as many blocks as its mirror image has" {
  expect symmetries_of("AA.. A... ....").is_empty()
  expect symmetries_of("AABB A..B ....") == [:left_to_right]
  expect symmetries_of("AABB A..B CC.. C...").is_empty()
  expect symmetries_of("AAA. .A.. ....") == [:left_to_right]
  expect symmetries_of(".AA. AA.. ....") == [:half_turn]
}

test "the drawn goal is compared by shape and place, and not by label" {
  expect symmetries_of("ABCC ....", "B..A ....") == [:left_to_right]
  expect symmetries_of("ABCC ....", "A... ....").is_empty()

  // The same cells are covered, but by other shapes.
  expect symmetries_of("ABCC ....", "ABCC ....").is_empty()
}

test "diagonal flips and quarter turns don't count" {
  expect goals_kept(Sample { tray: "A.. ... ...", goal: "... ... ..." })
    == ["A.. ... ...", ".A. ... ...", "... A.. ...", "... .A. ..."]
}

test "a goal isn't left out for a mirror image that wasn't asked for" {
  sample = Sample { tray: "AABB A..B", goal: ".... ...." }
  expect goals_kept(sample) == ["AA.. A...", ".AA. .A..", "..AA ..A."]
  expect goals_kept(sample, "B".bytes) == ["BB.. .B..", ".BB. ..B.", "..BB ...B"]
}

test "a goal is kept unless the model finds an earlier one that it mirrors" (seed: u64) {
  sample = symmetric_sample(seed)
  model = sample.model()
  puzzle = sample.draft()
  var earlier = List<Position>(), expected = List<Text>()
  for added in goal_additions(puzzle, none) {
    drawing = goal_drawing(puzzle.with_goal_block(added))
    goal = position_in(drawing)
    if not earlier.any(other => model.are_mirrors(other, goal)) { expected.push(drawing) }
    earlier.push(goal)
  }

  expect goals_kept(sample) == expected
}

// This doesn't ask the model what a mirror is. It only solves the puzzles.
test "leaving out the mirrored goals loses no par" (seed: u64, metric: Metric) {
  sample = symmetric_sample(seed)
  model = sample.model()
  positions = model.all_positions()
  every_par = model.goal_additions().map(
    place => Model { ..model, goal: model.goal + [place] }.hardest_par(positions, metric == :moves)
  )
  kept_pars = goals_kept(sample).map(
    goal => Model { ..model, goal: position_in(goal) }.hardest_par(positions, metric == :moves)
  )
  expect Set.of(kept_pars) == Set.of(every_par)
}
