// The batches that are waiting to be expanded, and how a round of them is shared among the cores.
part of search

// `waiting` of its fresh nodes are still to be expanded, after the first batch's first `taken`.
type Queue {
  batches: Deque<Batch> = Deque(),
  taken: Size = 0,
  waiting: Size = 0,
  last_added: Size = 0,
  // How many nodes it has ever had, which is where its last one ends in the trail.
  end: Size = 0,
}

// `count` fresh nodes of one depth, from a place in the queue.
data Job { batch: Size, offset: Size, count: Size }

fn Queue.add(edit self, _trail: ProofOnly<Trail>, take batches: List<Batch>) {
  proved require @follows(_trail), are_kept(batches, _trail, @end, _trail.size())
  claim @follows(_trail) and @end == _trail.size() and @cursor() == (old self).cursor()

  @last_added = 0
  for i, batch in take batches {
    invariant @follows(_trail)
      and @end == edge(old batches, old @end, i)
      and @cursor() == (old self).cursor()

    if batch.size == 0 { continue }
    @last_added += 1
    @waiting += batch.size
    @end += batch.size
    @batches.push_back(batch)
  }
}

fn Queue.drop_round(edit self, pace: Pace, _trail: ProofOnly<Trail>) {
  proved require @follows(_trail)
  claim @follows(_trail) and @cursor() == (old self).round_end(pace)

  count = min(@waiting, pace.round_size)
  @waiting -= count
  @taken += count
  while @batches.first() is some(batch) and batch.size <= @taken {
    invariant @holds(_trail)

    @taken -= batch.size
    _ = @batches.pop_front()
  }
}

fn Queue.replace_from(
  edit self,
  first: Size,
  _trail: ProofOnly<Trail>,
  take compacted: List<Batch>,
) {
  proved require @follows(_trail), first + compacted.size <= @batches.size
  proved require every k in 0..compacted.size {
    compacted[k].can_replace(@batches[first + k], _trail)
  }

  claim @follows(_trail)

  for k, batch in take compacted { @batches[first + k] = batch }

  proof replacing(old self, self, _trail)
}

// A small round is cut into about this many jobs, so that every core has some.
const jobs_per_round = 12

fn Queue.next_jobs(self, pace: Pace, _trail: ProofOnly<Trail>) -> List<Job> {
  proved require @follows(_trail)
  claim @are_jobs(result, _trail, @round_end(pace))

  var jobs = List<Job>(), left = min(@waiting, pace.round_size), batch: Size = 0, offset = @taken
  batch_size = max(min(left.ceil_div(jobs_per_round), pace.max_batch_size), pace.min_batch_size)
  while left > 0 {
    invariant left >= 0
      and @are_jobs(jobs, _trail, @round_end(pace) - left)
      and @is_at(batch, offset, @round_end(pace) - left)

    var job = Job { batch, offset, count: 0 }
    spec start = @round_end(pace) - left
    goal = min(left, batch_size)
    while job.count < goal and @batches[batch].depth == @batches[job.batch].depth {
      invariant job.count <= goal
        and @is_at(batch, offset, start + job.count)
        and (job.count > 0 or batch == job.batch)
      invariant job.count == 0 or @is_job(job, _trail)

      count = min(goal - job.count, @batches[batch].size - offset)
      job.count += count
      offset += count
      if offset == @batches[batch].size { (batch, offset) = (batch + 1, 0) }
    }

    left -= job.count
    jobs.push(job)
  }

  jobs
}

fn Queue.expand_round(
  self,
  atlas: Atlas,
  plan: Plan,
  catalog: Frozen<Catalog>?,
  trail: ProofOnly<Trail>,
) -> List<Batch> {
  proved require @can_expand(atlas.slider, plan, catalog, trail)
  claim are_due_from(result, atlas.slider, plan, catalog, trail, @cursor(), @round_end(atlas.pace))
    and every batch in result { batch.depth > 0 }

  jobs = @next_jobs(atlas.pace, trail)
  batches = parallel.map(jobs, job => @expand(atlas, plan, catalog, trail, job))
  proof doing_jobs(self, jobs, batches, atlas.slider, plan, catalog, trail, @round_end(atlas.pace))
  batches
}

// Returns a batch for each job, and then a compact copy of each batch from `first` on.
fn Queue.expand_and_compact(
  self,
  atlas: Atlas,
  plan: Plan,
  catalog: Frozen<Catalog>?,
  trail: ProofOnly<Trail>,
  jobs: [Job],
  first: Size,
) -> List<Batch> {
  proved require @can_expand(atlas.slider, plan, catalog, trail),
    first <= @batches.size,
    every job in jobs { @is_job(job, trail) }
  claim result.size == jobs.size + @batches.size - first
  claim every k in 0..jobs.size {
    @has_done(jobs[k], result[k], atlas.slider, plan, catalog, trail)
  }

  claim every k in jobs.size..result.size {
    result[k].can_replace(@batches[first + k - jobs.size], trail)
  }

  parallel.filled_by(jobs.size + @batches.size - first, k => {
    if k < jobs.size {
      @expand(atlas, plan, catalog, trail, jobs[k])
    } else {
      @batches[first + k - jobs.size].compacted(trail)
    }
  })
}

simd fn Queue.expand(
  self,
  atlas: Atlas,
  plan: Plan,
  catalog: Frozen<Catalog>?,
  _trail: ProofOnly<Trail>,
  job: Job,
) -> Batch {
  proved require @can_expand(atlas.slider, plan, catalog, _trail), @is_job(job, _trail)
  claim @has_done(job, result, atlas.slider, plan, catalog, _trail)

  var nodes = List<Node>(), scratch = Scratch.new()
  nodes.reserve_exact(2 * job.count + lanes)
  var at = job.batch, offset = job.offset, left = job.count
  spec span = @span_of(job)
  proof expanding_nothing(atlas.slider, plan.metric, _trail.nodes[span.start..span.start], nodes)
  while left > 0 {
    invariant left <= job.count and (left == 0 or @is_at(at, offset, span.end - left))

    batch = @batches[at]
    end = min(offset + left, batch.size)
    spec before = nodes
    spec parents = _trail.nodes[span.end - left..span.end - left + end - offset]
    proof reading_a_batch(batch, _trail, offset, end)
    if batch.fresh.is_empty() {
      atlas.slider.expand(plan.metric, batch.nodes[offset..end], edit scratch, edit nodes)
    } else {
      atlas.slider.expand(plan.metric, batch.fresh_nodes(offset, end), edit scratch, edit nodes)
    }

    proof expanding_more(
      atlas.slider,
      plan.metric,
      _trail.nodes[span.start..span.end - left],
      before,
      parents,
      nodes[before.size..],
    )
    left -= end - offset
    (at, offset) = (at + 1, 0)
  }

  batch_of(atlas, plan, catalog, @batches[job.batch].depth + 1, proof_only(span), nodes)
}

fn Batch.compacted(self, _trail: ProofOnly<Trail>) -> Batch {
  proved require @is_kept(_trail), @size > 0
  claim result.can_replace(self, _trail)

  Batch { depth: @depth, nodes: @fresh_nodes(0, @size), size: @size, span: @span }
}

simd fn Batch.fresh_nodes(self, start: Size, end: Size) -> List<Node> {
  claim end <= @fresh.size
    and result.size == end - start
    and every k in 0..result.size { result[k] == @node(start + k) }

  @fresh[start..end].map(index => @nodes[index])
}
