import ./model { are_alike, position_in, spots_where }
import ./samples { Sample, goal_drawing, puzzle_of, small_sample }

fn goals_of(tray: Str, goal: Str, labels: [u8]? = none) -> List<Text> {
  puzzle = Sample { tray, goal }.draft()
  goal_additions(puzzle, labels).map(added => goal_drawing(puzzle.with_goal_block(added)))
}

test "each shape is tried in each place that's on the floor and clear of the goal" {
  expect goals_of("AAB #C.", "... #.B")
    == ["AA. #.B", ".AA #.B", "C.. #.B", ".C. #.B", "..C #.B", "... #CB"]
}

test "a shape with none to spare isn't tried" {
  expect goals_of("AAB.", "..AA") == ["B.AA", ".BAA"]
  expect goals_of("AAB.", "B.AA").is_empty()
}

test "the added block takes the first label that's left: digits, capitals, then small letters" {
  expect goals_of("aZ7A", "....")[0] == "7..."
  expect goals_of("aZ7A", ".a.7")[0] == "Aa.7"
  expect goals_of("aZ7A", "..A7")[0] == "Z.A7"
  expect goals_of("aZ7A", ".ZA7") == ["aZA7"]
}

test "any label in --blocks stands for its shape, and repeats don't matter" {
  for labels in ["B", "C", "CBC"] {
    expect goals_of("AABC", "...B", labels.bytes) == ["C..B", ".C.B", "..CB"]
  }
}

test "the goals are the model's, each once" (seed: u64, is_blank: Bool, chosen: u8?) {
  sample = if is_blank { small_sample(seed).with_blank_goal() } else { small_sample(seed) }
  model = sample.model()
  var expected = model.goal_additions(), labels: List<u8>? = none
  if chosen is some(n) {
    label = 'A' + n % u8(model.drawn.size)
    labels = [label]
    expected.retain(place => are_alike(place, spots_where(sample.tray, symbol => symbol == label)))
  }

  expect goals_of(sample.tray, sample.goal, labels).map(goal => position_in(goal)).sorted()
    == expected.map(place => (model.goal + [place]).sorted()).sorted()
}

test "pasting a goal gives the very puzzle that was tried" (seed: u64, is_blank: Bool) {
  sample = if is_blank { small_sample(seed).with_blank_goal() } else { small_sample(seed) }
  for added in goal_additions(sample.draft(), none) {
    tried = sample.draft().with_goal_block(added)
    expect puzzle_of(sample.tray, goal_drawing(tried)) == tried
  }
}
