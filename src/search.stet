// A breadth-first search on all cores, which finds arrangements in the same order as a plain one.
//
// It goes in rounds. The cores expand a round's batches without looking at what's been visited. One
// core then sifts out the repeats, in order, while the others go on to the next round if they can.
import parallel
import ./arrangement { Arrangement }
import ./atlas { Atlas }
import ./catalog { Abacus, Catalog }
import ./marks { Mark, Width }
import ./moves { Metric }
import ./pace { Pace }
import ./puzzle { Puzzle }
import ./rows { lanes }
import ./slider { Node, Scratch }
import ./visited { Visited }

// Which of the arrangements that it finds the caller wants to see.
pub type Wanted = nothing | solved | everything

// With `keeps_depths`, each arrangement's mark is the `depth_mark` of its distance from the
// sources.
pub data Plan {
  metric: Metric,
  wanted: Wanted = :nothing,
  keeps_depths: Bool = false,
  deepest_kept: Int where it >= 0 = 0,
}

inline fn Plan.mark_width(self) -> Width {
  if @keeps_depths { 2 } else { 1 }
}

// Neighbors are at most one apart in depth, so this is enough to tell which of them is nearer.
pub inline fn depth_mark(depth: Size) -> Mark { 1 + depth % 3 }

pub inline fn mark_before(mark: Mark) -> Mark { 1 + (mark + 1) % 3 }

// Nodes of one depth. Once it's been sifted, `size` of them are new, and `fresh` has their indexes.
// If it has long to wait, the others are dropped, and then `fresh` is empty.
data Batch {
  depth: Size,
  nodes: List<Node>,
  numbers: List<Size> = [],
  wanted: List<(u32, Arrangement)> = [],
  fresh: List<u32> = [],
  size: Size = 0,
}

// `count` fresh nodes of one depth, from a place in the queue.
data Job { batch: Size, offset: Size, count: Size }

// `deepest` has the first few of the `deepest_count` arrangements that are `depth` from the
// sources.
pub data Findings {
  visited: Visited = Visited.new(),
  size: Size = 0,
  depth: Size = 0,
  deepest_count: Size = 0,
  deepest: List<Arrangement> = [],
  // The wanted arrangements that the last round found.
  latest: List<Arrangement> = [],
}

pub type Search {
  plan: Plan,
  pub readonly findings: Findings = Findings {},
  // `waiting` of its fresh nodes are still to be expanded, after the first batch's first `taken`.
  queue: Deque<Batch> = Deque(),
  taken: Size = 0,
  waiting: Size = 0,
  last_enqueued: Size = 0,
  // What the next round finds, if it's been expanded ahead of its turn.
  ahead: List<Batch> = [],
}

// The sources count as the first round's finds. It's expected to find at least `min_size`.
pub fn Search.new(edit atlas: Atlas, plan: Plan, sources: [Arrangement], min_size: Size) -> Search {
  var search = Search { plan }
  search.use_catalog(edit atlas, min_size)
  catalog = search.findings.visited.catalog()
  for round in sources.chunks(atlas.pace.round_size) {
    var batches = parallel.map(round.chunks(atlas.pace.max_batch_size).list(), positions => {
      batch_of(atlas, plan, catalog, 0, positions.map(position => atlas.slider.node_of(position)))
    })

    search.findings.sift(atlas.slider.puzzle, plan, edit batches)
    search.enqueue(batches)
  }

  search
}

pub fn Search.is_finished(self) -> Bool { @waiting == 0 and @ahead.is_empty() }

pub fn Search.into_findings(take self) -> Findings { take @findings }

// Expands the first `round_size` arrangements that are waiting, or all if there are fewer.
pub fn Search.run_round(edit self, edit atlas: Atlas) {
  var batches = @ahead.take()
  if batches.is_empty() {
    @use_catalog(edit atlas, @findings.size)
    catalog = @findings.visited.catalog()
    batches =
      parallel.map(@next_jobs(atlas.pace), job => expand(atlas, @plan, catalog, @queue, job))
    @dequeue_round(atlas.pace)
  } else if @findings.visited is :listed(_, _) {
    @use_catalog(edit atlas, @findings.size)
    if @findings.visited.catalog() is some(catalog) {
      for edit batch in batches { batch.numbers = numbers_of(catalog, batch.nodes) }
    }
  }

  @findings.latest.clear()
  if @waiting < atlas.pace.round_size {
    @findings.sift(atlas.slider.puzzle, @plan, edit batches)
  } else {
    // The next round is full without these batches, so it needn't wait for them. The same cores
    // compact the last round's batches.
    jobs = @next_jobs(atlas.pace)
    catalog = @findings.visited.catalog()
    first_uncompacted = max(@queue.size - @last_enqueued, jobs[jobs.size - 1].batch + 1)
    (_, made) = parallel.both_complete(
      () => @findings.sift(atlas.slider.puzzle, @plan, edit batches),
      () => parallel.filled_by(jobs.size + @queue.size - first_uncompacted, k => {
        if k < jobs.size {
          expand(atlas, @plan, catalog, @queue, jobs[k])
        } else {
          @queue[first_uncompacted + k - jobs.size].compacted()
        }
      }),
    )

    @ahead = made
    for k, batch in take @ahead.split_off(jobs.size) { @queue[first_uncompacted + k] = batch }
    @dequeue_round(atlas.pace)
  }

  @enqueue(batches)
}

fn Search.use_catalog(edit self, edit atlas: Atlas, size: Size) {
  if @findings.visited is :listed(_, _) and atlas.catalog_for(size) is some(catalog) {
    @findings.visited.renumber(atlas.slider.puzzle, catalog, @plan.mark_width())
  }
}

fn Search.enqueue(edit self, take batches: List<Batch>) {
  batches.retain(batch => batch.size > 0)
  @last_enqueued = batches.size
  for batch in take batches {
    @waiting += batch.size
    @queue.push_back(batch)
  }
}

fn Search.dequeue_round(edit self, pace: Pace) {
  count = min(@waiting, pace.round_size)
  @waiting -= count
  @taken += count
  while @queue.first() is some(batch) and batch.size <= @taken {
    @taken -= batch.size
    _ = @queue.pop_front()
  }
}

// A small round is cut into about this many jobs, so that every core has some.
const jobs_per_round = 12

fn Search.next_jobs(self, pace: Pace) -> List<Job> {
  var jobs = List<Job>(), left = min(@waiting, pace.round_size), batch: Size = 0, offset = @taken
  batch_size = max(min(left.ceil_div(jobs_per_round), pace.max_batch_size), pace.min_batch_size)
  while left > 0 {
    var job = Job { batch, offset, count: 0 }
    goal = min(left, batch_size)
    while job.count < goal and @queue[batch].depth == @queue[job.batch].depth {
      count = min(goal - job.count, @queue[batch].size - offset)
      job.count += count
      offset += count
      if offset == @queue[batch].size { (batch, offset) = (batch + 1, 0) }
    }

    left -= job.count
    jobs.push(job)
  }

  jobs
}

simd fn expand(
  atlas: Atlas,
  plan: Plan,
  catalog: Frozen<Catalog>?,
  queue: Deque<Batch>,
  job: Job,
) -> Batch {
  var nodes = List<Node>(), scratch = Scratch.new()
  nodes.reserve_exact(2 * job.count + lanes)
  var at = job.batch, offset = job.offset, left = job.count
  while left > 0 {
    batch = queue[at]
    end = min(offset + left, batch.size)
    if batch.fresh.is_empty() {
      atlas.slider.expand(plan.metric, batch.nodes[offset..end], edit scratch, edit nodes)
    } else {
      atlas.slider.expand(plan.metric, batch.fresh_nodes(offset, end), edit scratch, edit nodes)
    }

    left -= end - offset
    (at, offset) = (at + 1, 0)
  }

  batch_of(atlas, plan, catalog, queue[job.batch].depth + 1, nodes)
}

fn Batch.compacted(self) -> Batch {
  Batch { depth: @depth, nodes: @fresh_nodes(0, @size), size: @size }
}

simd fn Batch.fresh_nodes(self, start: Size, end: Size) -> List<Node> {
  @fresh[start..end].map(index => @nodes[index])
}

simd fn batch_of(
  atlas: Atlas,
  plan: Plan,
  catalog: Frozen<Catalog>?,
  depth: Size,
  take nodes: List<Node>,
) -> Batch {
  var batch = Batch { depth, nodes }
  if catalog is some(numbering) { batch.numbers = numbers_of(numbering, batch.nodes) }
  if plan.wanted == :nothing { return batch }
  for index, node in batch.nodes {
    if plan.wanted == :everything or atlas.puzzle.is_solved(node.position()) {
      batch.wanted.push((u32(index), node.position()))
    }
  }

  batch
}

simd fn numbers_of(catalog: Catalog, nodes: [Node]) -> List<Size> {
  var numbers = List<Size>(), abacus = Abacus.new()
  numbers.reserve_exact(nodes.size + lanes)
  catalog.number_all(nodes, node => node.position(), edit abacus, edit numbers)
  numbers
}

fn Findings.sift(edit self, puzzle: ProofOnly<Puzzle>, plan: Plan, edit batches: [Batch]) {
  for edit batch in batches {
    mark = if plan.keeps_depths { depth_mark(batch.depth) } else { 1 }
    batch.fresh = @visited.add_all(
      puzzle,
      proof_only(plan.mark_width()),
      batch.nodes,
      batch.numbers.take(),
      mark,
    )
    batch.size = batch.fresh.size
    if batch.size == 0 { continue }

    if batch.depth > @depth { (@depth, @deepest_count, @deepest) = (batch.depth, 0, []) }
    @size += batch.size
    @deepest_count += batch.size
    for index in batch.fresh.first_items(plan.deepest_kept - @deepest.size) {
      @deepest.push(batch.nodes[index].position())
    }

    if not batch.wanted.is_empty() { @keep_wanted(batch.wanted.take(), batch) }
  }
}

fn Findings.keep_wanted(edit self, wanted: [(u32, Arrangement)], batch: Batch) {
  var is_fresh = List.filled(batch.nodes.size, false)
  for index in batch.fresh { is_fresh[index] = true }
  for (index, position) in wanted {
    if is_fresh[index] { @latest.push(position) }
  }
}
