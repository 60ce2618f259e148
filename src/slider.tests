import random
import ./moves { neighbors_of }
import ./packings
import ./samples { NarrowBits, crowded_sample, klotski, puzzle_of, random_sample, small_sample }

// Searches with and without sleeping slides, a layer at a time, and returns how many nodes were
// made.
fn expect_plain_layers(puzzle: Puzzle, metric: Metric, sources: [Arrangement], limit: Size) -> Int {
  slider = Slider.new(puzzle)
  var layer = sources.map(source => slider.node_of(source)), scratch = Scratch.new(), made = 0
  var seen = Set.of(sources), plainly_seen = Set.of(sources)
  while not layer.is_empty() and seen.size < limit {
    var expected = List<Arrangement>(), next = List<Node>()
    for node in layer {
      for position in neighbors_of(puzzle, metric, node.position()) {
        if plainly_seen.add(position) { expected.push(position) }
      }
    }

    slider.expand(metric, layer, edit scratch, edit next)
    made += next.size
    layer = next.filter(node => seen.add(node.position()))
    expect layer.map(node => node.position()) == expected
  }

  made
}

test "a search from several sources finds the plain layers" (seed: u64, metric: Metric) {
  puzzle = small_sample(seed).puzzle()
  var sources: List<Arrangement> = [puzzle.drawn]
  packings.each_packing(puzzle, puzzle.goal, 1_000_000, source => sources.push_unique(source))
  _ = expect_plain_layers(puzzle, metric, sources, 1000)
  _ = expect_plain_layers(puzzle, metric, sources[..1], 1000)
}

test "a search in a large tray finds the plain layers" (seed: u64, metric: Metric) {
  var rng = random.new(seed)
  (width, height) = [(8, 8), (64, 1), (1, 64), (2, 32), (9, 7), (6, 6), (4, 5)][rng.below(7)]
  puzzle = random_sample(edit rng, width, height, 4 + rng.below(5), 16).puzzle()
  _ = expect_plain_layers(puzzle, metric, [puzzle.drawn], 150)
}

test "a search with over 16 blocks, or with very large ones, finds the plain layers" {
  (tray, goal) = each(
    ("abcde fghij klmno PPq.R SS..R", "..... ..... ..... ..... ....a"),
    ("abcdefgh ijklmnop qrstuvwx yzABCDEF GHIJJ...", "a....... " + "........ ".repeat(4)),
    ("AAAA.. A.BA.. AAAA.c ...dd. ......", "B..... " + "...... ".repeat(4)),
    ("AAA... AAA.B. AAA..c ...dd. ......", "B..... " + "...... ".repeat(4)),
  )
  puzzle = puzzle_of(tray, goal)
  _ = expect_plain_layers(puzzle, each(Metric.all), [puzzle.drawn], 3000)
}

test "a search with narrow fields finds the plain layers" (
  seed: u64,
  bits: NarrowBits,
  metric: Metric,
) {
  puzzle = crowded_sample(seed, bits).puzzle()
  _ = expect_plain_layers(puzzle, metric, [puzzle.drawn], 300)
}

test "Klotski's 25,955 arrangements are seldom made twice" {
  expect expect_plain_layers(klotski(), each(Metric.all), [klotski().drawn], 99_999) < 35_000
}

test "tables that allow a wrong step, or bar a right one, are noticed" {
  puzzle = klotski()
  var tables = Tables.new(puzzle)
  expect tables.check(puzzle)

  match each(0..4) {
    0 => tables.far_sides[1] = 0
    1 => tables.far_sides[0] |= only(5)
    2 => tables.entered[2][1] = tables.entered[2][0]
    else => tables.largest_shape = 3
  }

  expect not tables.check(puzzle)
}
