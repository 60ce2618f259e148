// Slides of any length, for any number of blocks.
//
// Here a node's `asleep` has the anchors of the sleeping blocks, and the *quiet* cells: the empty
// ones that the last slide didn't touch. A sleeping block's slide is asleep if it needs no others.
// The block that has just moved can only go where it could have gone before, so all of its moves
// are asleep. To mark that block, its anchor is left out of `filled`.
part of slider

// A block that has a slide to make.
data Mover { targets: Cells = 0, index: u8 = 0, anchor: u8 = 0 }

simd fn Slider.expand_slides(
  self,
  metric: Metric,
  nodes: [Node],
  edit scratch: Scratch,
  edit out: List<Node>,
) {
  require nodes.size <= group_size
  proved require not @is_quick(metric), every node in nodes { @holds(metric, node) }
  claim (old out).is_prefix_of(out) and @is_expansion(metric, nodes, out[old out.size..])

  mover_count = @find_movers(metric, nodes, edit scratch)
  spec movers = scratch.movers[..mover_count]
  moving = moving_anchors(scratch.movers[..mover_count])
  proof listing_the_awake(self, metric, nodes, movers, moving)
  var turn = Turn {}
  while turn.mover < mover_count {
    invariant out.size == old out.size + turn.slides.size
      and @are_slid(metric, nodes, turn.slides, out, old out.size)

    count = @pick_slides(proof_only(metric), nodes, mover_count, moving, edit turn, edit scratch)
    @make_slides(
      metric,
      scratch,
      count,
      proof_only(nodes),
      proof_only(turn.slides),
      proof_only(old out.size),
      edit out,
    )
  }

  proof making_all_slides(self, metric, nodes, movers, turn, out, old out.size)
}

// Returns the anchors of each node's movers.
inline fn moving_anchors(movers: [Mover]) -> [u64; group_size] {
  claim every mover in movers { mover.index < 64 and has(result[mover.index], mover.anchor) }

  var moving = [u64(0); group_size]
  for mover in movers { moving[mover.index] |= only(mover.anchor) }

  moving
}

// Goes through the movers' targets. `made` has those of the current mover that it's done.
data Turn { mover: Size = 0, made: Cells = 0, slides: ProofOnly<List<Slide>> = proof_only([]) }

// Picks a node for each of the next slides, and returns how many.
inline fn Slider.pick_slides(
  self,
  _metric: ProofOnly<Metric>,
  nodes: [Node],
  mover_count: Size,
  moving: [u64; group_size],
  edit turn: Turn,
  edit scratch: Scratch,
) -> Size {
  proved require mover_count <= scratch.movers.size, nodes.size <= group_size
  proved require @are_movers(_metric, nodes, scratch.movers[..mover_count])
  proved require turn.is_among(scratch.movers[..mover_count])
  proved require every i in 0..nodes.size { @has_the_awake(_metric, nodes[i], moving[i]) }
  claim scratch.movers == old scratch.movers and turn.is_among(scratch.movers[..mover_count])
  claim (old turn.slides).is_prefix_of(turn.slides)
    and turn.slides.size == old turn.slides.size + result
    and result <= group_size
  claim every i in 0..result {
    @is_set(_metric, scratch, i, nodes, turn.slides[old turn.slides.size + i])
  }

  var count: Size = 0
  while count < group_size and turn.mover < mover_count {
    spec before = turn
    mover = scratch.movers[turn.mover]
    left = mover.targets & ~turn.made
    scratch.picked[count] = nodes[mover.index]
    scratch.picked_anchors[count] = mover.anchor
    scratch.picked_left[count] = left
    scratch.picked_masks[count] = moving[mover.index]
    count += 1
    is_last = left & (left -% 1) == 0
    turn.made = (left ^ (left -% 1)) & mask_if(not is_last)
    turn.mover += Int(is_last)
    turn.slides = proof_only(turn.slides + [mover.slide_to(left.trailing_zeros())])
    proof taking_a_turn(self, _metric, nodes, scratch.movers[..mover_count], before, turn, left)
  }

  count
}

// Adds a node for each slide that was picked. They're the last of `_slides`.
inline fn Slider.make_slides(
  self,
  metric: Metric,
  scratch: Scratch,
  count: Size,
  _nodes: ProofOnly<List<Node>>,
  _slides: ProofOnly<List<Slide>>,
  _start: ProofOnly<Size>,
  edit out: List<Node>,
) {
  proved require not @is_quick(metric), every node in _nodes { @holds(metric, node) }
  proved require count <= _slides.size,
    count <= group_size,
    out.size + count == _start + _slides.size
  proved require @are_slid(metric, _nodes, _slides, out, _start)
  proved require every i in 0..count {
    @is_set(metric, scratch, i, _nodes, _slides[_slides.size - count + i])
  }

  claim (old out).is_prefix_of(out)
    and out.size == old out.size + count
    and @are_slid(metric, _nodes, _slides, out, _start)

  var at: Size = 0
  while at < count {
    invariant (old out).is_prefix_of(out) and out.size == old out.size + min(at, count)
    invariant @are_slid(metric, _nodes, _slides, out, _start)

    children = @after_slides(
      metric,
      NodeRow.at(scratch.picked, at),
      row_at(scratch.picked_anchors, at),
      lowest_bits(row_at(scratch.picked_left, at)),
      row_at(scratch.picked_masks, at),
    )
    prove every i in at..min(at + lanes, count) {
      @is_slid(metric, _nodes, _slides[_slides.size - count + i], children.node(i - at))
    } by {
      making_a_slide(
        self,
        metric,
        scratch,
        i,
        _nodes,
        _slides[_slides.size - count + i],
        children.node(i - at),
      )
    }

    children.add_to(edit out, min(count - at, lanes))
    at += lanes
  }
}

// Returns how many it wrote at the start of `scratch.movers`.
simd fn Slider.find_movers(self, metric: Metric, nodes: [Node], edit scratch: Scratch) -> Size {
  require nodes.size <= group_size
  proved require not @is_quick(metric), every node in nodes { @holds(metric, node) }
  claim result <= scratch.movers.size and @are_all_movers(metric, nodes, scratch.movers[..result])

  active = @find_loose_blocks(nodes, edit scratch)
  spec pending = scratch.pending
  prove every i in 0..nodes.size {
    @has_the_awake(metric, nodes[i], pending[i]) and pending[i] & ~nodes[i].anchors == 0
  } by {
    loosening(self, metric, nodes[i])
  }

  room = nodes.size * @block_count
  if scratch.movers.size < room { scratch.movers.grow_to(room, Mover {}) }
  var walk = PendingWalk.over(active, nodes.size, proof_only(scratch.pending))
  var mover_count: Size = 0
  while walk.active != 0 {
    invariant @lists_movers(metric, nodes, walk.picks, scratch.movers[..mover_count])

    spec done = walk.picks.size
    count = scratch.pick_blocks(nodes, edit walk)
    @find_targets(metric, count, proof_only(nodes), proof_only(walk.picks[done..]), edit scratch)
    for k in 0..count {
      invariant @lists_movers(metric, nodes, walk.picks[..done + k], scratch.movers[..mover_count])

      spec listed = scratch.movers[..mover_count]
      mover = Mover {
        targets: scratch.picked_left[k],
        index: u8(scratch.picked_masks[k]),
        anchor: u8(scratch.picked_anchors[k]),
      }

      scratch.movers[mover_count] = mover
      mover_count += Int(mover.targets != 0)
      proof listing_a_mover(
        self,
        metric,
        nodes,
        pending,
        walk.picks,
        done + k,
        listed,
        mover,
        scratch.movers[..mover_count],
      )
    }
  }

  proof listing_all_movers(self, metric, nodes, pending, walk.picks, scratch.movers[..mover_count])
  mover_count
}

// Notes the blocks of each node that can step, and haven't just moved. Returns a bit for each node
// that has any.
inline fn Slider.find_loose_blocks(self, nodes: [Node], edit scratch: Scratch) -> u64 {
  require nodes.size <= group_size
  claim every i in 0..nodes.size {
    scratch.pending[i] == @unmarked_loose(nodes[i]) and has(result, i) == (scratch.pending[i] != 0)
  }

  var active: u64 = 0, at: Size = 0
  while at < nodes.size {
    invariant every i in 0..64 { has(active, i) == (i < at and scratch.pending[i] != 0) }

    found = scratch.set_pending(at, @loose_anchors(scratch.node_row(nodes, at)))
    active |= found
    at += lanes
  }

  active
}

inline fn Slider.loose_anchors(self, marked: NodeRow) -> Row {
  claim every k in 0..8 { result[k] == @unmarked_loose(marked.node(k)) }

  row = marked.unmarked()
  var loose: Row = [0; lanes], scan = @scan(row)
  for count in 0..@block_count {
    invariant @has_scanned(scan, row, count)
      and every k in 0..8 { loose[k] == @loose_among(row.node(k), count) }

    (anchors, directions) = @next_blocks(edit scan, proof_only(row), count)
    prove every k in 0..8 {
      @loose_among(row.node(k), count + 1)
        == if directions[k] != 0 { loose[k] | bit(anchors[k]) } else { loose[k] }
    } by {
      one_more_loose(self, row.node(k), count, anchors[k], directions[k])
    }

    loose = row_of(k => if directions[k] != 0 { loose[k] | bit(anchors[k]) } else { loose[k] })
  }

  row_of(k => loose[k] & marked.filled[k])
}

// Picks a node for each of the next pending blocks, and returns how many.
inline fn Scratch.pick_blocks(edit self, nodes: [Node], edit walk: PendingWalk) -> Size {
  proved require walk.is_through(@pending, nodes.size)
  claim walk.is_through(@pending, nodes.size) and (old walk.picks).is_prefix_of(walk.picks)
  claim walk.picks.size == old walk.picks.size + result and result <= group_size
  claim every i in 0..result { @has_block(i, nodes, walk.picks[old walk.picks.size + i]) }

  var count: Size = 0
  while count < group_size and walk.active != 0 {
    (index, left) = walk.next(@pending, nodes.size)
    @picked[count] = nodes[index]
    @picked_left[count] = left
    @picked_masks[count] = u64(index)
    count += 1
  }

  count
}

// Gives each block that was picked its anchor, and the targets that it has left to slide to.
inline fn Slider.find_targets(
  self,
  metric: Metric,
  count: Size,
  _nodes: ProofOnly<List<Node>>,
  _picks: ProofOnly<List<Pick>>,
  edit scratch: Scratch,
) {
  proved require not @is_quick(metric),
    every node in _nodes { @holds(metric, node) },
    count == _picks.size,
    count <= group_size
  proved require every i in 0..count {
    scratch.has_block(i, _nodes, _picks[i]) and is_block(_nodes, _picks[i])
  }

  claim every i in 0..count { @has_targets(metric, scratch, i, _nodes, _picks[i]) }

  var at: Size = 0
  while at < count {
    invariant every i in 0..min(at, count) { @has_targets(metric, scratch, i, _nodes, _picks[i]) }
    invariant every i in at..count { scratch.has_block(i, _nodes, _picks[i]) }

    anchors = lowest_bits(row_at(scratch.picked_left, at))
    targets = @awake_targets(metric, NodeRow.at(scratch.picked, at), anchors)

    store_row(edit scratch.picked_anchors, at, anchors)
    store_row(edit scratch.picked_left, at, targets)
    at += lanes
  }
}

inline fn NodeRow.unmarked(self) -> NodeRow {
  claim every k in 0..8 { result.node(k) == @node(k).unmarked() }

  NodeRow { ..self, filled: row_of(k => @filled[k] | @anchors[k]) }
}

// Returns where the field of each lane's block is, or would be.
inline fn Slider.offsets_of(self, all_anchors: Row, anchors: Row) -> Row {
  claim every k in 0..8 { result[k] == @offset_of(all_anchors[k], anchors[k]) }

  ranks = count_ones(row_of(k => all_anchors[k] & (bit(anchors[k]) - 1)))
  times(ranks, @bits)
}

inline fn Slider.shapes_at(self, row: NodeRow, offsets: Row) -> Row {
  claim every k in 0..8 { result[k] == @shape_from(row.shape_fields[k], offsets[k]) }

  row_of(k => (row.shape_fields[k] >> shift(offsets[k])) & ((u64(1) << @bits) - 1))
}

// Floods the places where each lane's block fits, and those where it fits quietly, and returns the
// anchors that only the first flood reaches.
inline fn Slider.awake_targets(self, metric: Metric, marked: NodeRow, anchors: Row) -> Row {
  proved require not @is_quick(metric)
  claim every k in 0..8 {
    if @holds(metric, marked.node(k))
        and anchors[k] < 64
        and has(marked.anchors[k], Int(anchors[k])) {
      @are_targets(metric, marked.node(k), Int(anchors[k]), result[k])
    }
  }

  row = marked.unmarked()
  shapes = @shapes_at(row, @offsets_of(row.anchors, anchors))
  outlines = look_up(@tables.outlines, shapes)
  from = row_of(k => bit(anchors[k]))
  own = row_of(k => outlines[k] <<% shift(anchors[k]))
  free = row_of(k => own[k] | ~row.filled[k])
  quiet = row_of(k => if row.asleep[k] & from[k] != 0 {
    own[k] | (row.asleep[k] & ~row.filled[k])
  } else {
    0
  })

  (open, quietly_open) = @fitting(look_up(@tables.homes, shapes), outlines, free, quiet)
  floods = @flood(metric, from, open, quietly_open)
  prove every k in 0..8 {
    if @holds(metric, marked.node(k))
        and anchors[k] < 64
        and has(marked.anchors[k], Int(anchors[k])) {
      @are_targets(
        metric,
        marked.node(k),
        Int(anchors[k]),
        floods.reached[k] & ~floods.quietly_reached[k],
      )
    }
  } by {
    reading_a_lane(self, metric, marked.node(k), Int(anchors[k]))
    targeting(
      self,
      metric,
      marked.node(k),
      Int(anchors[k]),
      quiet[k],
      open[k],
      quietly_open[k],
      floods.reached[k],
      floods.quietly_reached[k],
    )
  }

  row_of(k => floods.reached[k] & ~floods.quietly_reached[k])
}

// Returns the homes at which each lane's outline fits in its `free` cells, and in its `quiet` ones.
inline fn Slider.fitting(self, homes: Row, outlines: Row, free: Row, quiet: Row) -> (Row, Row) {
  claim every k in 0..8 {
    result.0[k] == narrowed(homes[k], outlines[k], free[k], @tables.largest_shape)
      and result.1[k] == narrowed(homes[k], outlines[k], quiet[k], @tables.largest_shape)
  }

  var cells_left = copy outlines, open = copy homes, quietly_open = copy homes
  for count in 0..@tables.largest_shape {
    invariant every k in 0..8 {
      cells_left[k] == without_first(outlines[k], count)
        and open[k] == narrowed(homes[k], outlines[k], free[k], count)
        and quietly_open[k] == narrowed(homes[k], outlines[k], quiet[k], count)
    }

    offsets = lowest_bits(cells_left)
    open = row_of(k => open[k] & (free[k] >> shift(offsets[k])))
    quietly_open = row_of(k => quietly_open[k] & (quiet[k] >> shift(offsets[k])))
    cells_left = row_of(k => cells_left[k] & (cells_left[k] -% 1))
  }

  (open, quietly_open)
}

// `ring` has the anchors that were reached last.
data Floods { reached: Row, quietly_reached: Row, ring: Row }

// The quiet flood may stop short, which only leaves more slides awake.
inline fn Slider.flood(self, metric: Metric, from: Row, open: Row, quietly_open: Row) -> Floods {
  claim every k in 0..8 {
    is_flooded(@grid, metric, from[k], open[k], result.reached[k])
      and is_within_flood(@grid, from[k], quietly_open[k], result.quietly_reached[k])
  }

  var floods = Floods { reached: from, quietly_reached: from, ring: from }
  prove floods.are_spreading(@grid, from, open, quietly_open)

  if metric == :steps {
    floods.spread(@grid, proof_only(from), open, quietly_open)
    return floods
  }

  loop {
    for _ in 0..4 { floods.spread(@grid, proof_only(from), open, quietly_open) }

    if is_blank(floods.ring) { return floods }
  }
}

inline fn Floods.spread(
  edit self,
  grid: Grid,
  _from: ProofOnly<Row>,
  open: Row,
  quietly_open: Row,
) {
  proved require @are_spreading(grid, _from, open, quietly_open)
  claim @are_spreading(grid, _from, open, quietly_open)
  claim every k in 0..8 {
    @reached[k]
      == (old @reached)[k] | (grid.neighbors((old @ring)[k]) & open[k] & ~(old @reached)[k])
  }

  prove every k in 0..8 { spreads(grid, _from[k], open[k], @reached[k], @ring[k]) } by {
    spreading(grid, _from[k], open[k], @reached[k], @ring[k])
  }

  prove every k in 0..8 {
    is_within_flood(
      grid,
      _from[k],
      quietly_open[k],
      @quietly_reached[k] | (grid.neighbors(@quietly_reached[k]) & quietly_open[k]),
    )
  } by {
    spreading_quietly(grid, _from[k], quietly_open[k], @quietly_reached[k])
  }

  @ring = row_of(k => grid.neighbors(@ring[k]) & open[k] & ~@reached[k])
  @reached = row_of(k => @reached[k] | @ring[k])
  @quietly_reached =
    row_of(k => @quietly_reached[k] | (grid.neighbors(@quietly_reached[k]) & quietly_open[k]))
}

// Every block falls asleep but the later ones that have slides of their own to make. A slide of
// several steps leaves no cell quiet, which is simpler than finding its route.
inline fn Slider.after_slides(
  self,
  metric: Metric,
  marked: NodeRow,
  anchors: Row,
  targets: Row,
  awake: Row,
) -> NodeRow {
  claim every k in 0..8 {
    result.node(k) == @after_slide(metric, marked.node(k), anchors[k], targets[k], awake[k])
  }

  row = marked.unmarked()
  from = @offsets_of(row.anchors, anchors)
  shapes = @shapes_at(row, from)
  outlines = look_up(@tables.outlines, shapes)
  others = row_of(k => row.anchors[k] ^ bit(anchors[k]))
  to = @offsets_of(others, targets)
  cells = row_of(k => outlines[k] <<% shift(targets[k]))
  marks_mover = mask_if(metric == :moves)
  NodeRow {
    anchors: row_of(k => others[k] | bit(targets[k])),
    shape_fields: row_of(k => moved_field(row.shape_fields[k], @bits, from[k], to[k], shapes[k])),
    filled: row_of(k => {
      row.filled[k]
        ^ (outlines[k] <<% shift(anchors[k]))
        ^ cells[k]
        ^ (bit(targets[k]) & marks_mover)
    }),
    asleep: row_of(k => {
      is_one_step = @grid.neighbors(bit(anchors[k])) & bit(targets[k]) != 0
      quiet = if is_one_step { ~(row.filled[k] | cells[k]) } else { 0 }
      quiet | (others[k] & (~awake[k] | (bit(anchors[k]) - 1)))
    }),
  }
}
