import random
import ./samples { NarrowBits, Sample, crowded_sample, klotski, puzzle_of, random_sample, unpacked }

test "Klotski opens with four steps, or eight moves" {
  expect neighbors_of(klotski(), :steps, klotski().drawn).size == 4
  expect neighbors_of(klotski(), :moves, klotski().drawn).size == 8
}

test "a block can't jump a wall, or leave by one side and come back by the other" {
  puzzle = puzzle_of(".#A .##", "A#. .##")
  expect neighbors_of(puzzle, :moves, puzzle.drawn).is_empty()
}

test "a block slides inside a ring, and the ring around it" {
  puzzle = puzzle_of("AAAA. A.BA. AAAA.", ".AAAA .A..A .AAAA")
  expect neighbors_of(puzzle, :moves, puzzle.drawn).size == 2
}

test "on a random walk, the neighbors are the model's" (seed: u64, metric: Metric) {
  var rng = random.new(seed)
  (width, height) = [(8, 8), (64, 1), (1, 64), (2, 32), (9, 7), (4, 5), (2, 4)][rng.below(7)]
  sample = random_sample(edit rng, width, height, 3, 16)
  expect_model_neighbors(edit rng, sample, metric)
}

test "the neighbors are the model's when the fields are narrow" (
  seed: u64,
  bits: NarrowBits,
  metric: Metric,
) {
  var rng = random.new(seed)
  expect_model_neighbors(edit rng, crowded_sample(seed, bits), metric)
}

fn expect_model_neighbors(edit rng: random.Rng, sample: Sample, metric: Metric) {
  puzzle = sample.puzzle()
  model = sample.model()
  expect unpacked(puzzle, puzzle.drawn) == model.drawn

  var position = puzzle.drawn
  for _ in 0..4 {
    found = neighbors_of(puzzle, metric, position)
    expect found.map(next => unpacked(puzzle, next)).sorted()
      == model.neighbors(unpacked(puzzle, position), metric == :moves).sorted()
    position = rng.choice(found) else break
  }
}

test "an arrangement is legal only if it has just the puzzle's blocks, apart and in the tray" {
  puzzle = puzzle_of("AAB. ...#", "..AA ...#")
  expect check_legal(puzzle, puzzle.drawn)

  long_block = puzzle.drawn.without_block(4, 2)
  expect check_legal(puzzle, long_block.with_block(4, 6, 1))
  expect not check_legal(puzzle, long_block)
  expect not check_legal(puzzle, long_block.with_block(4, each(1, 7, 8), 1))
  expect not check_legal(puzzle, long_block.with_block(4, 4, each(0, 2)))
  expect not check_legal(puzzle, puzzle.drawn.without_block(4, 0).with_block(4, 3, 0))
  expect not check_legal(puzzle, Arrangement { ..puzzle.drawn, shape_fields: 0x110 })
}
