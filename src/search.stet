// A breadth-first search on all cores, which finds arrangements in the same order as a plain one.
//
// It goes in rounds. The cores expand a round's batches without looking at what's been visited. One
// core then sifts out the repeats, in order, while the others go on to the next round if they can.
part search_queue, proofs/search

import parallel
import ./arrangement { Arrangement }
import ./atlas { Atlas }
import ./catalog { Abacus, Catalog }
import ./flat_table { are_distinct }
import ./marks { Mark, Width }
import ./moves { Metric }
import ./pace { Pace }
import ./puzzle { Puzzle }
import ./rows { lanes }
import ./rules { is_legal }
import ./slider { Node, Scratch, Slider, expanding_more, expanding_nothing, no_node }
import ./trail as trails { Trail }
import ./visited { Visited, are_numbers, has_node }

// Which of the arrangements that it finds the caller wants to see.
pub type Wanted = nothing | solved | everything

// With `keeps_depths`, each arrangement's mark is the `depth_mark` of its distance from the
// sources.
pub data Plan {
  metric: Metric,
  wanted: Wanted = :nothing,
  keeps_depths: Bool = false,
  deepest_kept: Int where it >= 0 = 0,
}

inline fn Plan.mark_width(self) -> Width {
  if @keeps_depths { 2 } else { 1 }
}

inline fn Plan.mark_for(self, depth: Size) -> Mark {
  if @keeps_depths { depth_mark(depth) } else { 1 }
}

pub spec fn Plan.wants(self, puzzle: Puzzle, position: Arrangement) -> Bool {
  @wanted == :everything or (@wanted == :solved and rules.meets_goal(puzzle, position))
}

// Neighbors are at most one apart in depth, so this is enough to tell which of them is nearer.
pub inline fn depth_mark(depth: Size) -> Mark { 1 + depth % 3 }

pub inline fn mark_before(mark: Mark) -> Mark { 1 + (mark + 1) % 3 }

// Nodes of one depth. Once it's been sifted, `size` of them are new, and `fresh` has their indexes.
// If it has long to wait, the others are dropped, and then `fresh` is empty.
data Batch {
  depth: Size,
  nodes: List<Node>,
  numbers: List<Size> = [],
  wanted: List<(u32, Arrangement)> = [],
  fresh: List<u32> = [],
  size: Size = 0,
  // Where its parents are in the trail, or once it's been sifted, where its own new nodes are.
  span: ProofOnly<Span>,
}

// `deepest` has the first few of the `deepest_count` arrangements that are `depth` from the
// sources.
pub data Findings {
  visited: Visited = Visited.new(),
  size: Size = 0,
  depth: Size = 0,
  deepest_count: Size = 0,
  deepest: List<Arrangement> = [],
  // The wanted arrangements that the last round found.
  latest: List<Arrangement> = [],
  // All that's been found, and how much of it had been before the last round.
  trail: ProofOnly<Trail> = proof_only(Trail.empty(has_layers: true)),
  size_before: ProofOnly<Size> = proof_only(0),
}

pub type Search {
  pub readonly plan: Plan,
  pub readonly findings: Findings = Findings {},
  queue: Queue = Queue {},
  // What the next round finds, if it's been expanded ahead of its turn.
  ahead: List<Batch> = [],
}

// Says that the findings are those of a sound trail. So the size is just how many arrangements are
// marked, and each is counted once.
pub spec fn Findings.are_true(self, slider: Slider, plan: Plan) -> Bool {
  @trail.has_layers
    and @trail.is_sound(slider, plan.metric)
    and @size == @trail.size()
    and @depth == @trail.depth()
    and @are_marked(slider.puzzle, plan)
    and @have_deepest(plan)
    and @have_latest(slider.puzzle, plan)
}

pub spec fn Findings.are_marked(self, puzzle: Puzzle, plan: Plan) -> Bool {
  marks_trail(@visited, puzzle, plan, @trail)
}

pub spec fn marks_trail(visited: Visited, puzzle: Puzzle, plan: Plan, trail: Trail) -> Bool {
  opaque

  claim if result { visited.is_for(puzzle, plan.mark_width()) }

  visited.is_for(puzzle, plan.mark_width())
    and trail.depths.size == trail.size()
    and (every position: Arrangement {
      if is_legal(puzzle, position) and not trail.has(position) { visited.at(position) == 0 }
    })
    and every i in 0..trail.size() {
      is_legal(puzzle, trail.nodes[i].position())
        and visited.at(trail.nodes[i].position())
          == if plan.keeps_depths { 1 + trail.depths[i] % 3 } else { 1 }
    }
}

pub spec fn Findings.have_deepest(self, plan: Plan) -> Bool {
  are_deepest(@trail, @deepest_count, @deepest, plan.deepest_kept)
}

pub spec fn are_deepest(trail: Trail, count: Size, deepest: [Arrangement], kept: Int) -> Bool {
  opaque

  count <= trail.size()
    and trail.depths.size == trail.size()
    and deepest.size == min(kept, count)
    and (every i in 0..trail.size() {
      (trail.depths[i] == trail.depth()) == (i >= trail.size() - count)
    })
    and every k in 0..deepest.size {
      deepest[k] == trail.nodes[trail.size() - count + k].position()
    }
}

pub spec fn Findings.have_latest(self, puzzle: Puzzle, plan: Plan) -> Bool {
  are_latest(@trail, @size_before, @latest, puzzle, plan)
}

pub spec fn are_latest(
  trail: Trail,
  start: Size,
  latest: [Arrangement],
  puzzle: Puzzle,
  plan: Plan,
) -> Bool {
  opaque

  start <= trail.size() and are_distinct(latest) and every position: Arrangement {
    latest.has(position)
      == (plan.wants(puzzle, position)
        and any i in start..trail.size() { trail.nodes[i].position() == position })
  }
}

// Says that what's still to be expanded is all in the queue, or else has been ahead of its turn.
pub spec fn Search.is_sound(self, slider: Slider) -> Bool {
  @findings.are_true(slider, @plan)
    and @queue.follows(@findings.trail)
    and @queue.end == @findings.size
    and are_due(
      @ahead,
      slider,
      @plan,
      @findings.visited.catalog(),
      @findings.trail,
      @queue.cursor(),
    )
    and every batch in @ahead { batch.depth > 0 }
}

// The sources count as the first round's finds. It's expected to find at least `min_size`.
pub fn Search.new(edit atlas: Atlas, plan: Plan, sources: [Arrangement], min_size: Size) -> Search {
  proved require every source in sources { is_legal(atlas.puzzle, source) }
  claim result.plan == plan and result.is_sound(atlas.slider)
  claim result.findings.trail.starts_from(sources) and result.findings.size_before == 0

  var search = Search { plan }
  search.findings.use_catalog(edit atlas, plan, min_size)
  var done: Size = 0
  while done < sources.size {
    invariant search.findings.are_true(atlas.slider, plan)
      and search.findings.depth == 0
      and search.findings.trail.expanded == 0
    invariant search.queue.follows(search.findings.trail)
      and search.queue.end == search.findings.size
      and search.queue.cursor() == 0

    spec before = search.findings.trail
    round = sources[done..min(done + atlas.pace.round_size, sources.size)]
    var batches = source_batches(atlas, plan, search.findings.visited.catalog(), round)
    spec made = batches
    search.findings.sift(proof_only(atlas.slider), plan, proof_only(0), edit batches)
    proof adding_sources(before, search.findings.trail, sources, done, round, made)
    search.queue.add(proof_only(search.findings.trail), batches)
    done += round.size
  }

  search
}

fn source_batches(
  atlas: Atlas,
  plan: Plan,
  catalog: Frozen<Catalog>?,
  sources: [Arrangement],
) -> List<Batch> {
  proved require numbers_all(catalog), every source in sources { is_legal(atlas.puzzle, source) }
  claim are_sources(result, sources)
    and every batch in result { batch.is_of_sources(atlas.slider, plan, catalog) }

  size = atlas.pace.max_batch_size
  batches = parallel.filled_by(sources.size.ceil_div(size), k => {
    source_batch(atlas, plan, catalog, sources, k * size, min(k * size + size, sources.size))
  })

  prove every i in 0..sources.size {
    i / size < batches.size and has_node(batches[i / size].nodes, sources[i])
  }

  batches
}

fn source_batch(
  atlas: Atlas,
  plan: Plan,
  catalog: Frozen<Catalog>?,
  sources: [Arrangement],
  start: Size,
  end: Size,
) -> Batch {
  proved require numbers_all(catalog), every source in sources { is_legal(atlas.puzzle, source) }
  claim result.is_of_sources(atlas.slider, plan, catalog)
  claim every i in start..end { has_node(result.nodes, sources[i]) }
  claim every node in result.nodes { sources.has(node.position()) }

  nodes = sources[start..end].map(source => atlas.slider.node_of(source))
  batch_of(atlas, plan, catalog, 0, proof_only(Span { start: 0, end: 0 }), nodes)
}

pub fn Search.is_finished(self) -> Bool {
  claim every slider: Slider {
    if result and @is_sound(slider) { @findings.trail.is_finished(slider, @plan.metric) }
  }

  @queue.waiting == 0 and @ahead.is_empty()
}

pub fn Search.into_findings(take self) -> Findings { take @findings }

// Expands the first `round_size` arrangements that are waiting, or all if there are fewer.
pub fn Search.run_round(edit self, edit atlas: Atlas) {
  proved require @is_sound(atlas.slider)
  claim @is_sound(atlas.slider) and @findings.size_before == old @findings.size
  claim @findings.trail.deepens(old @findings.trail)

  var batches = @next_batches(edit atlas)
  spec before = @findings.trail
  @findings.begin_round(proof_only(atlas.slider), proof_only(@plan))
  if @queue.waiting < atlas.pace.round_size {
    @findings.sift(proof_only(atlas.slider), @plan, proof_only(@queue.cursor()), edit batches)
    proof following_on(@queue, before, @findings.trail)
  } else {
    @sift_and_look_ahead(atlas, edit batches)
  }

  @queue.add(proof_only(@findings.trail), batches)
}

// Returns what this round finds, before it's sifted.
inline fn Search.next_batches(edit self, edit atlas: Atlas) -> List<Batch> {
  proved require @is_sound(atlas.slider)
  claim @has_taken(atlas.slider, result) and @findings.trail == old @findings.trail

  var batches = @ahead.take()
  if batches.is_empty() {
    @findings.use_catalog(edit atlas, @plan, @findings.size)
    batches =
      @queue.expand_round(atlas, @plan, @findings.visited.catalog(), proof_only(@findings.trail))
    @queue.drop_round(atlas.pace, proof_only(@findings.trail))
  } else if @findings.visited is :listed(_, _) {
    @findings.use_catalog(edit atlas, @plan, @findings.size)
    if @findings.visited.catalog() is some(catalog) {
      spec unnumbered = batches
      number_batches(catalog, edit batches)
      proof numbering_late(
        unnumbered,
        batches,
        atlas.slider,
        @plan,
        @findings.visited.catalog(),
        @findings.trail,
        @queue.cursor(),
      )
    }
  }

  batches
}

fn number_batches(catalog: Catalog, edit batches: [Batch]) {
  proved require not catalog.has_fixed_blocks()
  claim every i in 0..batches.size { batches[i].is_numbered_copy((old batches)[i], catalog) }

  for i in 0..batches.size { batches[i].numbers = numbers_of(catalog, batches[i].nodes) }
}

// The next round is full without these batches, so it needn't wait for them. The same cores compact
// the last round's batches.
inline fn Search.sift_and_look_ahead(edit self, atlas: Atlas, edit batches: List<Batch>) {
  proved require @has_taken(atlas.slider, batches)
  claim @findings.are_true(atlas.slider, @plan)
    and @findings.has_sifted(old @findings, old batches, batches)
  claim @queue.follows(@findings.trail) and @queue.end == old @queue.end
  claim are_due(
    @ahead,
    atlas.slider,
    @plan,
    @findings.visited.catalog(),
    @findings.trail,
    @queue.cursor(),
  )
  claim every batch in @ahead { batch.depth > 0 }

  slider: ProofOnly<Slider> = proof_only(atlas.slider)
  end: ProofOnly<Int> = proof_only(@queue.cursor())
  trail = @findings.trail
  jobs = @queue.next_jobs(atlas.pace, trail)
  catalog = @findings.visited.catalog()
  first_uncompacted = max(@queue.batches.size - @queue.last_added, jobs[jobs.size - 1].batch + 1)
  (_, made) = parallel.both_complete(
    () => @findings.sift(slider, @plan, end, edit batches),
    () => @queue.expand_and_compact(atlas, @plan, catalog, trail, jobs, first_uncompacted),
  )

  @ahead = made
  compacted = @ahead.split_off(jobs.size)
  @queue.replace_from(first_uncompacted, trail, compacted)
  @queue.drop_round(atlas.pace, trail)
  proof following_on(@queue, trail, @findings.trail)
  proof staying_due(@ahead, atlas.slider, @plan, catalog, trail, @findings.trail)
}

fn Findings.use_catalog(edit self, edit atlas: Atlas, plan: Plan, size: Size) {
  proved require @are_true(atlas.slider, plan)
  claim @are_true(atlas.slider, plan) and numbers_all(@visited.catalog())

  if @visited is :listed(_, _) and atlas.catalog_for(size) is some(catalog) {
    @visited.renumber(atlas.slider.puzzle, catalog, plan.mark_width())
    proof renumbering(old @visited, @visited, atlas.puzzle, plan, @trail)
  }
}

inline fn Findings.begin_round(edit self, _slider: ProofOnly<Slider>, _plan: ProofOnly<Plan>) {
  proved require @are_true(_slider, _plan)
  claim @are_true(_slider, _plan) and @size_before == @size

  @latest.clear()
  @size_before = proof_only(@size)
}

simd fn batch_of(
  atlas: Atlas,
  plan: Plan,
  catalog: Frozen<Catalog>?,
  depth: Size,
  span: ProofOnly<Span>,
  take nodes: List<Node>,
) -> Batch {
  proved require numbers_all(catalog)
  claim result.depth == depth and result.span == span and result.nodes == old nodes
  claim result.is_labeled(atlas.puzzle, plan, catalog)

  numbers = if catalog is some(numbering) { numbers_of(numbering, nodes) } else { List<Size>() }
  Batch { depth, wanted: wanted_among(atlas.puzzle, plan, nodes), numbers, nodes, span }
}

inline fn wanted_among(puzzle: Puzzle, plan: Plan, nodes: [Node]) -> List<(u32, Arrangement)> {
  claim are_wanted(result, puzzle, plan, nodes, nodes.size)

  var wanted = List<(u32, Arrangement)>()
  if plan.wanted == :nothing { return wanted }
  for index, node in nodes {
    if plan.wanted == :everything or puzzle.is_solved(node.position()) {
      wanted.push((u32(index), node.position()))
    }
  }

  wanted
}

simd fn numbers_of(catalog: Catalog, nodes: [Node]) -> List<Size> {
  proved require not catalog.has_fixed_blocks()
  claim result.size == nodes.size
    and every i in 0..nodes.size { result[i] == catalog.number(nodes[i].position()) }

  var numbers = List<Size>(), abacus = Abacus.new()
  numbers.reserve_exact(nodes.size + lanes)
  catalog.number_all(nodes, node => node.position(), edit abacus, edit numbers)
  numbers
}

// The batches are sources if `_end` is 0, and otherwise the children of the nodes up to there.
fn Findings.sift(
  edit self,
  slider: ProofOnly<Slider>,
  plan: Plan,
  _end: ProofOnly<Int>,
  edit batches: [Batch],
) {
  proved require @are_true(slider, plan),
    are_due(batches, slider, plan, @visited.catalog(), @trail, _end)
  proved require (every batch in batches { batch.depth > 0 })
    or (@depth == 0 and every batch in batches { batch.depth == 0 })
  claim @are_true(slider, plan)
    and @has_sifted(old self, old batches, batches)
    and @trail.expanded == _end
  claim identical(@visited.catalog(), (old @visited).catalog())
  claim if old @depth == 0 and every batch in old batches { batch.depth == 0 } { @depth == 0 }

  for i in 0..batches.size {
    invariant @has_sifted(old self, (old batches)[..i], batches[..i])
      and @trail.expanded == edge(old batches, old @trail.expanded, i)

    spec before = (self, batches)
    proof staying_due(old batches, slider, plan, @visited.catalog(), old @trail, @trail)
    @sift_batch(slider, plan, edit batches[i])
    proof sifting_one_more(
      old self,
      before.0,
      self,
      (old batches)[..i],
      before.1[..i],
      (old batches)[i],
      batches[i],
    )
  }
}

inline fn Findings.sift_batch(edit self, slider: ProofOnly<Slider>, plan: Plan, edit batch: Batch) {
  proved require @are_true(slider, plan), batch.is_due(slider, plan, @visited.catalog(), @trail)
  proved require batch.span.start == @trail.expanded, batch.depth > 0 or @depth == 0
  claim @are_true(slider, plan)
    and @has_sifted_one(old self, old batch, batch)
    and @trail.expanded == old batch.span.end
  claim identical(@visited.catalog(), (old @visited).catalog())
    and (old batch.depth > 0 or @depth == 0)

  proof trails.having_legal_children(
    @trail, slider, plan.metric, batch.span.start, batch.span.end, batch.depth, batch.nodes,
  )
  batch.fresh = @visited.add_all(
    proof_only(slider.puzzle),
    proof_only(plan.mark_width()),
    batch.nodes,
    batch.numbers.take(),
    plan.mark_for(batch.depth),
  )
  batch.size = batch.fresh.size
  proof trails.sifting(
    @trail, slider, plan.metric, batch.span.end, batch.depth, batch.nodes, batch.fresh,
  )
  @trail = proof_only(@trail.extended(batch.span.end, batch.depth, batch.nodes, batch.fresh))
  proof marking(
    old @visited,
    @visited,
    slider.puzzle,
    plan,
    old @trail,
    @trail,
    batch.depth,
    batch.nodes,
    batch.fresh,
  )
  batch.span = proof_only(Span { start: @size, end: @size + batch.size })
  @size += batch.size
  @keep_deepest(plan, proof_only(old @trail), batch)
  keep_wanted(edit @latest, batch.wanted.take(), batch.nodes, batch.fresh)
  proof listing_latest(
    old @trail,
    @trail,
    @size_before,
    old @latest,
    @latest,
    slider.puzzle,
    plan,
    (old batch).wanted,
    batch.nodes,
    batch.fresh,
  )
  proof keeping(old self, self, old batch, batch)
}

inline fn Findings.keep_deepest(edit self, plan: Plan, _before: ProofOnly<Trail>, batch: Batch) {
  proved require @depth == _before.depth(),
    @depth <= batch.depth,
    are_deepest(_before, @deepest_count, @deepest, plan.deepest_kept)
  proved require _before.is_in_order(),
    is_extension(_before, @trail, batch.depth, batch.nodes, batch.fresh)
  claim @depth == @trail.depth() and @have_deepest(plan)

  if batch.depth > @depth and not batch.fresh.is_empty() {
    (@depth, @deepest_count, @deepest) = (batch.depth, 0, [])
  }

  spec kept = @deepest
  @deepest_count += batch.fresh.size
  for k, index in batch.fresh.first_items(plan.deepest_kept - @deepest.size) {
    invariant kept.is_prefix_of(@deepest) and @deepest.size == kept.size + k

    @deepest.push(batch.nodes[index].position())
  }
}

fn keep_wanted(
  edit latest: List<Arrangement>,
  wanted: [(u32, Arrangement)],
  nodes: [Node],
  fresh: [u32],
) {
  claim has_kept(old latest, latest, wanted, wanted.size, fresh)

  if wanted.is_empty() { return }
  var is_fresh = List.filled(nodes.size, false)
  for k, index in fresh {
    invariant is_fresh.size == nodes.size and every i in 0..nodes.size {
      is_fresh[i] == any j in 0..k { Int(fresh[j]) == i }
    }

    is_fresh[index] = true
  }

  for at, (index, position) in wanted {
    invariant has_kept(old latest, latest, wanted, at, fresh)

    if is_fresh[index] { latest.push(position) }
  }
}
