import ./plain { plain_distances }
import ./samples { small_pace, small_sample }

test "each round finds what a plain queue's would" (seed: u64, metric: Metric) {
  puzzle = small_sample(seed).puzzle()
  depths = plain_distances(puzzle, metric, [puzzle.drawn])
  var atlas = Atlas.new(puzzle, small_pace(seed))
  plan = Plan { metric, wanted: :everything, keeps_depths: true, deepest_kept: 2 }
  var search = Search.new(edit atlas, plan, [puzzle.drawn], 1)
  var queue: List<Arrangement> = [puzzle.drawn], expanded = 0
  expect search.findings.latest == queue
  while expanded < queue.size {
    expect not search.is_finished()
    size_before = queue.size
    round = copy queue[expanded..].first_items(atlas.pace.round_size)
    expanded += round.size
    for position in round {
      for next in moves.neighbors_of(puzzle, metric, position) { queue.push_unique(next) }
    }

    search.run_round(edit atlas)
    expect search.findings.latest == queue[size_before..] and search.findings.size == queue.size
  }

  expect search.is_finished()
  findings = search.into_findings()
  deepest = queue.filter(position => depths[position] == findings.depth)
  expect depths.values().max() == findings.depth
  expect findings.deepest == deepest.first_items(2) and findings.deepest_count == deepest.size
  expect depths.all((position, depth) => findings.visited.mark_of(position) == depth_mark(depth))
}
