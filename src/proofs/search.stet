// Why the rounds, batches and jobs come to one breadth-first search.
part of search

spec data Span { start: Int, end: Int }

// Where the batch at an index should begin, if the first begins at `start`.
spec fn edge(batches: [Batch], start: Int, index: Int) -> Int {
  if 0 < index <= batches.size { batches[index - 1].span.end } else { start }
}

spec fn are_joined(batches: [Batch], start: Int, end: Int) -> Bool {
  edge(batches, start, batches.size) == end
    and every i in 0..batches.size { batches[i].span.start == edge(batches, start, i) }
}

spec fn numbers_all(catalog: Frozen<Catalog>?) -> Bool {
  not (catalog is some(numbering) and numbering.has_fixed_blocks())
}

// Says that a list has just the wanted ones among the first nodes, in order.
spec fn are_wanted(
  wanted: [(u32, Arrangement)],
  puzzle: Puzzle,
  plan: Plan,
  nodes: [Node],
  end: Int,
) -> Bool {
  end <= nodes.size
    and (every k in 0..wanted.size {
      Int(wanted[k].0) < end
        and wanted[k].1 == nodes[wanted[k].0].position()
        and plan.wants(puzzle, wanted[k].1)
        and every j in 0..k { wanted[j].0 < wanted[k].0 }
    })
    and every i in 0..end {
      if plan.wants(puzzle, nodes[i].position()) {
        any k in 0..wanted.size { Int(wanted[k].0) == i }
      }
    }
}

spec fn Batch.is_labeled(self, puzzle: Puzzle, plan: Plan, catalog: Frozen<Catalog>?) -> Bool {
  opaque

  are_numbers(catalog, @nodes, @numbers) and are_wanted(@wanted, puzzle, plan, @nodes, @nodes.size)
}

// Says that a batch is ready to be sifted, once those before it have been.
spec fn Batch.is_due(
  self,
  slider: Slider,
  plan: Plan,
  catalog: Frozen<Catalog>?,
  trail: Trail,
) -> Bool {
  @is_labeled(slider.puzzle, plan, catalog)
    and trail.leads_to(slider, plan.metric, @span.start, @span.end, @depth, @nodes)
}

spec fn are_due_from(
  batches: [Batch],
  slider: Slider,
  plan: Plan,
  catalog: Frozen<Catalog>?,
  trail: Trail,
  start: Int,
  end: Int,
) -> Bool {
  are_joined(batches, start, end)
    and every batch in batches { batch.is_due(slider, plan, catalog, trail) }
}

spec fn are_due(
  batches: [Batch],
  slider: Slider,
  plan: Plan,
  catalog: Frozen<Catalog>?,
  trail: Trail,
  end: Int,
) -> Bool {
  are_due_from(batches, slider, plan, catalog, trail, trail.expanded, end)
}

proof fn staying_due(
  batches: [Batch],
  slider: Slider,
  plan: Plan,
  catalog: Frozen<Catalog>?,
  before: Trail,
  after: Trail,
) {
  require every batch in batches { batch.is_due(slider, plan, catalog, before) },
    after.continues(before),
    after.depths.size == after.size()
  claim every batch in batches { batch.is_due(slider, plan, catalog, after) }
}

spec fn Batch.is_numbered_copy(self, other: Batch, catalog: Catalog) -> Bool {
  self == Batch { ..other, numbers: @numbers }
    and @numbers.size == @nodes.size
    and every i in 0..@nodes.size { @numbers[i] == catalog.number(@nodes[i].position()) }
}

proof fn numbering_late(
  before: [Batch],
  after: [Batch],
  slider: Slider,
  plan: Plan,
  catalog: Frozen<Catalog>?,
  trail: Trail,
  end: Int,
) {
  require are_due(before, slider, plan, none, trail, end), after.size == before.size
  require catalog is some(numbering)
    and every i in 0..after.size { after[i].is_numbered_copy(before[i], numbering) }
  claim are_due(after, slider, plan, catalog, trail, end)

  prove every i in 0..after.size { after[i].is_due(slider, plan, catalog, trail) }
}

spec fn Batch.is_of_sources(self, slider: Slider, plan: Plan, catalog: Frozen<Catalog>?) -> Bool {
  @depth == 0
    and @span == Span { start: 0, end: 0 }
    and @is_labeled(slider.puzzle, plan, catalog)
    and every node in @nodes { slider.starts_awake(plan.metric, node) }
}

spec fn are_sources(batches: [Batch], sources: [Arrangement]) -> Bool {
  (every source in sources {
    any batch in batches { has_node(batch.nodes, source) }
  })
    and every batch in batches {
      every node in batch.nodes { sources.has(node.position()) }
    }
}

// One of a sifted batch's new nodes.
spec fn Batch.node(self, k: Int) -> Node {
  index = if @fresh.is_empty() { k } else if 0 <= k < @fresh.size { Int(@fresh[k]) } else { -1 }
  if 0 <= index < @nodes.size { @nodes[index] } else { no_node }
}

// Says that a sifted batch has its span of the trail.
spec fn Batch.is_kept(self, trail: Trail) -> Bool {
  opaque

  claim if result {
    0 <= @span.start and @span.end == @span.start + @size and @span.end <= trail.size()
  }

  0 <= @span.start
    and @span.end == @span.start + @size
    and @span.end <= trail.size()
    and trail.depths.size == trail.size()
    and (if @fresh.is_empty() { @size <= @nodes.size } else { @size == @fresh.size })
    and every i in @span.start..@span.end {
      trail.nodes[i] == @node(i - @span.start) and trail.depths[i] == @depth
    }
}

spec fn are_kept(batches: [Batch], trail: Trail, start: Int, end: Int) -> Bool {
  are_joined(batches, start, end) and every batch in batches { batch.is_kept(trail) }
}

spec fn Batch.can_replace(self, other: Batch, trail: Trail) -> Bool {
  @is_kept(trail) and @span == other.span and @size == other.size
}

proof fn reading_a_batch(batch: Batch, trail: Trail, start: Int, end: Int) {
  require batch.is_kept(trail), 0 <= start <= end <= batch.size
  claim every k in start..end { batch.node(k) == trail.nodes[batch.span.start + k] }
  claim if batch.fresh.is_empty() {
    batch.nodes[start..end] == trail.nodes[batch.span.start + start..batch.span.start + end]
  }
}

// Where the next node to be expanded is in the trail.
spec fn Queue.cursor(self) -> Int { @end - @waiting }

spec fn Queue.round_end(self, pace: Pace) -> Int { @cursor() + min(@waiting, pace.round_size) }

spec fn Queue.holds(self, trail: Trail) -> Bool {
  are_kept(@batches.items(), trail, @cursor() - @taken, @end)
    and every batch in @batches.items() { batch.size > 0 }
}

spec fn Queue.follows(self, trail: Trail) -> Bool {
  @holds(trail) and @is_at(0, @taken, @cursor()) and @end <= trail.size()
}

// Says that a place in the queue is this place in the trail.
spec fn Queue.is_at(self, batch: Int, offset: Int, place: Int) -> Bool {
  if 0 <= batch < @batches.size {
    0 <= offset < @batches[batch].size and place == @batches[batch].span.start + offset
  } else {
    batch == @batches.size and offset == 0 and place == @end
  }
}

proof fn following_on(queue: Queue, before: Trail, after: Trail) {
  require queue.follows(before), after.continues(before), after.depths.size == after.size()
  claim queue.follows(after)
}

proof fn replacing(before: Queue, after: Queue, trail: Trail) {
  require before.follows(trail), after.batches.size == before.batches.size
  require after.end == before.end, after.waiting == before.waiting, after.taken == before.taken
  require every i in 0..after.batches.size {
    after.batches[i].can_replace(before.batches[i], trail)
  }

  claim after.follows(trail)

  prove every i in 0..after.batches.size {
    after.batches.items()[i].can_replace(before.batches.items()[i], trail)
  }
}

spec fn Queue.span_of(self, job: Job) -> Span {
  start = if job.batch < @batches.size { @batches[job.batch].span.start + job.offset } else { 0 }
  Span { start, end: start + job.count }
}

spec fn Queue.is_job(self, job: Job, trail: Trail) -> Bool {
  span = @span_of(job)
  job.batch < @batches.size
    and job.offset < @batches[job.batch].size
    and 0 <= span.start < span.end <= trail.depths.size
    and every i in span.start..span.end { trail.depths[i] == @batches[job.batch].depth }
}

spec fn Queue.job_edge(self, jobs: [Job], index: Int) -> Int {
  if 0 < index <= jobs.size { @span_of(jobs[index - 1]).end } else { @cursor() }
}

spec fn Queue.are_jobs(self, jobs: [Job], trail: Trail, end: Int) -> Bool {
  @job_edge(jobs, jobs.size) == end and every k in 0..jobs.size {
    @is_job(jobs[k], trail) and @span_of(jobs[k]).start == @job_edge(jobs, k)
  }
}

spec fn Queue.can_expand(
  self,
  slider: Slider,
  plan: Plan,
  catalog: Frozen<Catalog>?,
  trail: Trail,
) -> Bool {
  @follows(trail)
    and trail.has_layers
    and trail.is_sound(slider, plan.metric)
    and numbers_all(catalog)
}

spec fn Queue.has_done(
  self,
  job: Job,
  batch: Batch,
  slider: Slider,
  plan: Plan,
  catalog: Frozen<Catalog>?,
  trail: Trail,
) -> Bool {
  batch.depth > 0 and batch.span == @span_of(job) and batch.is_due(slider, plan, catalog, trail)
}

proof fn doing_jobs(
  queue: Queue,
  jobs: [Job],
  batches: [Batch],
  slider: Slider,
  plan: Plan,
  catalog: Frozen<Catalog>?,
  trail: Trail,
  end: Int,
) {
  require queue.are_jobs(jobs, trail, end), batches.size == jobs.size
  require every k in 0..jobs.size {
    queue.has_done(jobs[k], batches[k], slider, plan, catalog, trail)
  }

  claim are_due_from(batches, slider, plan, catalog, trail, queue.cursor(), end)
    and every batch in batches { batch.depth > 0 }
}

// Says that these batches are the children of all that's been taken from the queue.
spec fn Search.has_taken(self, slider: Slider, batches: [Batch]) -> Bool {
  @findings.are_true(slider, @plan)
    and @ahead.is_empty()
    and @queue.follows(@findings.trail)
    and @queue.end == @findings.size
    and are_due(
      batches,
      slider,
      @plan,
      @findings.visited.catalog(),
      @findings.trail,
      @queue.cursor(),
    )
    and every batch in batches { batch.depth > 0 }
}

// Says that a trail has all of the batches' arrangements, and has gained no others.
spec fn has_gained(before: Trail, after: Trail, batches: [Batch]) -> Bool {
  opaque

  claim if batches.is_empty() and after == before and after.depths.size == after.size() { result }
  claim if result {
    after.continues(before) and after.depths.size == after.size()
  }

  after.continues(before)
    and after.depths.size == after.size()
    and (every batch in batches {
      every node in batch.nodes { after.has(node.position()) }
    })
    and every i in before.size()..after.size() {
      any batch in batches {
        after.depths[i] == batch.depth and has_node(batch.nodes, after.nodes[i].position())
      }
    }
}

spec fn Findings.has_sifted(self, before: Findings, batches: [Batch], sifted: [Batch]) -> Bool {
  has_gained(before.trail, @trail, batches)
    and are_kept(sifted, @trail, before.trail.size(), @trail.size())
    and @size_before == before.size_before
}

spec fn Findings.has_sifted_one(self, before: Findings, batch: Batch, sifted: Batch) -> Bool {
  has_gained(before.trail, @trail, [batch])
    and sifted.is_kept(@trail)
    and @size_before == before.size_before
    and sifted.span == Span { start: before.trail.size(), end: @trail.size() }
}

proof fn sifting_one_more(
  first: Findings,
  before: Findings,
  after: Findings,
  batches: [Batch],
  sifted: [Batch],
  batch: Batch,
  last: Batch,
) {
  require before.has_sifted(first, batches, sifted), after.has_sifted_one(before, batch, last)
  claim after.has_sifted(first, batches + [batch], sifted + [last])
}

spec fn is_extension(before: Trail, after: Trail, depth: Int, nodes: [Node], fresh: [u32]) -> Bool {
  before.depths.size == before.size()
    and before.finds_new(nodes, fresh)
    and after == before.extended(after.expanded, depth, nodes, fresh)
}

proof fn extending(before: Trail, after: Trail, depth: Int, nodes: [Node], fresh: [u32]) {
  require is_extension(before, after, depth, nodes, fresh)
  claim every i in 0..before.size() {
    after.nodes[i] == before.nodes[i] and after.depths[i] == before.depths[i]
  }

  claim every k in 0..fresh.size { after.nodes[before.size() + k] == nodes[fresh[k]] }
  claim every i in before.size()..after.size() {
    has_node(nodes, after.nodes[i].position()) and not before.has(after.nodes[i].position())
  }

  claim every node in nodes { after.has(node.position()) }
}

proof fn keeping(before: Findings, after: Findings, batch: Batch, sifted: Batch) {
  require is_extension(before.trail, after.trail, batch.depth, batch.nodes, sifted.fresh),
    after.size_before == before.size_before
  require sifted.nodes == batch.nodes, sifted.depth == batch.depth, sifted.size == sifted.fresh.size
  require sifted.span == Span { start: before.trail.size(), end: after.trail.size() }
  claim after.has_sifted_one(before, batch, sifted)
}

proof fn renumbering(before: Visited, after: Visited, puzzle: Puzzle, plan: Plan, trail: Trail) {
  require marks_trail(before, puzzle, plan, trail), after.is_for(puzzle, plan.mark_width())
  require every position: Arrangement {
    if is_legal(puzzle, position) { after.at(position) == before.at(position) }
  }

  claim marks_trail(after, puzzle, plan, trail)
}

proof fn marking(
  unmarked: Visited,
  visited: Visited,
  puzzle: Puzzle,
  plan: Plan,
  before: Trail,
  after: Trail,
  depth: Size,
  nodes: [Node],
  fresh: [u32],
) {
  require marks_trail(unmarked, puzzle, plan, before),
    is_extension(before, after, depth, nodes, fresh),
    before.is_in_order()
  require visited.is_for(puzzle, plan.mark_width()),
    visited.has_added(unmarked, puzzle, nodes, plan.mark_for(depth))
  require every node in nodes { is_legal(puzzle, node.position()) }
  claim marks_trail(visited, puzzle, plan, after)

  extending(before, after, depth, nodes, fresh)
}

// Says that the list has gained those of the first wanted arrangements that are fresh.
spec fn has_kept(
  before: [Arrangement],
  after: [Arrangement],
  wanted: [(u32, Arrangement)],
  end: Int,
  fresh: [u32],
) -> Bool {
  0 <= end <= wanted.size
    and after == before + wanted[..end].filter(item => fresh.has(item.0)).map(item => item.1)
}

proof fn listing_latest(
  before: Trail,
  after: Trail,
  start: Size,
  earlier: [Arrangement],
  latest: [Arrangement],
  puzzle: Puzzle,
  plan: Plan,
  wanted: [(u32, Arrangement)],
  nodes: [Node],
  fresh: [u32],
) {
  require are_latest(before, start, earlier, puzzle, plan),
    are_wanted(wanted, puzzle, plan, nodes, nodes.size)
  require has_kept(earlier, latest, wanted, wanted.size, fresh)
  require any depth: Int { is_extension(before, after, depth, nodes, fresh) }
  claim are_latest(after, start, latest, puzzle, plan)

  items = wanted[..wanted.size].filter(item => fresh.has(item.0))
  added = items.map(item => item.1)
  prove after.size() == before.size() + fresh.size
    and every k in 0..fresh.size { after.nodes[before.size() + k] == nodes[fresh[k]] }

  prove every item in items {
    fresh.has(item.0) and item.1 == nodes[item.0].position() and plan.wants(puzzle, item.1)
  }

  prove every position: Arrangement {
    added.has(position)
      == (plan.wants(puzzle, position)
        and any i in before.size()..after.size() { after.nodes[i].position() == position })
  }
}

proof fn adding_sources(
  before: Trail,
  after: Trail,
  sources: [Arrangement],
  done: Size,
  round: [Arrangement],
  batches: [Batch],
) {
  require done + round.size <= sources.size,
    round == sources[done..done + round.size],
    before.starts_from(sources[..done])
  require has_gained(before, after, batches),
    are_sources(batches, round),
    every batch in batches { batch.depth == 0 }
  require before.is_in_order(), before.depth() == 0
  claim after.starts_from(sources[..done + round.size])
}
