// Single steps, for up to 16 blocks.
//
// A set of steps has four bits for each block, laid out like the shapes' fields. Here that's what a
// node's `asleep` is.
part of slider

// It isn't worth a pass over every block for a row with so few nodes in it.
const max_lone_nodes = 3

simd fn Slider.expand_steps(self, nodes: [Node], edit scratch: Scratch, edit out: List<Node>) {
  require @bits == 4, @block_count <= max_quick_blocks, nodes.size <= group_size
  proved require every node in nodes { @holds(:steps, node) }
  claim (old out).is_prefix_of(out) and @is_expansion(:steps, nodes, out[old out.size..])

  active = @find_steps(nodes, edit scratch)
  var walk = PendingWalk.over(active, nodes.size, proof_only(scratch.pending))
  while walk.active != 0 {
    invariant out.size == old out.size + walk.picks.size
      and @are_stepped(nodes, walk.picks, out, old out.size)

    count = @pick_steps(nodes, edit walk, edit scratch)
    @make_steps(
      scratch,
      count,
      proof_only(nodes),
      proof_only(walk.picks),
      proof_only(old out.size),
      edit out,
    )
  }

  proof making_all_steps(self, nodes, scratch, walk.picks, out, old out.size)
}

// Notes each node's open steps, and returns a bit for each node that has one that's awake.
inline fn Slider.find_steps(self, nodes: [Node], edit scratch: Scratch) -> u64 {
  require @bits == 4, @block_count <= max_quick_blocks, nodes.size <= group_size
  claim every i in 0..nodes.size {
    @has_steps(scratch, nodes[i], i) and has(result, i) == (scratch.pending[i] != 0)
  }

  var active: u64 = 0, at: Size = 0
  while at < nodes.size {
    invariant every i in 0..min(at, nodes.size) { @has_steps(scratch, nodes[i], i) }
    invariant every i in 0..64 { has(active, i) == (i < at and scratch.pending[i] != 0) }

    if nodes.size - at <= max_lone_nodes {
      found = @find_lone_steps(nodes[at], at, edit scratch)
      active |= found
      at += 1
    } else {
      found = @find_row_steps(scratch.node_row(nodes, at), at, edit scratch)
      active |= found
      at += lanes
    }
  }

  active
}

inline fn Slider.find_row_steps(self, row: NodeRow, at: Size, edit scratch: Scratch) -> u64 {
  require @bits == 4, @block_count <= max_quick_blocks, at + lanes <= group_size
  claim every i in at..at + lanes { @has_steps(scratch, row.node(i - at), i) }
  claim every i in 0..at { keeps_steps(old scratch, scratch, i) }
  claim every i in 0..64 {
    has(result, i) == (at <= i < at + lanes and scratch.pending[i] != 0)
  }

  var open: Row = [0; lanes], scan = @scan(row)
  for count in 0..@block_count {
    invariant every k in 0..8 { @has_gathered(open[k], row.node(k), count) }

    (anchors, directions) = @next_blocks(edit scan, proof_only(row), count)
    store_row(edit scratch.anchors[count], at, anchors)
    prove every k in 0..8 {
      @has_gathered((open[k] | directions[k]).rotate_right(4), row.node(k), count + 1)
    } by {
      gathering(self, open[k], directions[k], row.node(k), count)
    }

    open = row_of(k => (open[k] | directions[k]).rotate_right(4))
  }

  prove every k in 0..8 {
    open[k] >> (64 - 4 * @block_count) == @open_steps(row.node(k))
  } by {
    gathering_all(self, open[k], row.node(k))
  }

  steps = row_of(k => open[k] >> (64 - 4 * @block_count))
  store_row(edit scratch.open, at, steps)
  scratch.set_pending(at, row_of(k => steps[k] & ~row.asleep[k]))
}

// Puts one node's blocks in the lanes. Returns the node's bit if it has a step that's awake.
inline fn Slider.find_lone_steps(self, node: Node, index: Cell, edit scratch: Scratch) -> u64 {
  require @bits == 4, @block_count <= max_quick_blocks
  claim @has_steps(scratch, node, index)
    and every i in 0..index { keeps_steps(old scratch, scratch, i) }
  claim every i in 0..64 { has(result, i) == (i == index and scratch.pending[i] != 0) }

  barred = @barred([node.filled; lanes])
  var anchors_left = node.anchors
  low = @lone_directions(node, barred, index, 0, edit anchors_left, edit scratch)
  high = @lone_directions(node, barred, index, lanes, edit anchors_left, edit scratch)
  steps = row_of(k => (low[k] | (high[k] <<% 32)) <<% (4 * k))
  var open: u64 = 0
  for k in 0..lanes {
    proof joining(self, open, low[k], high[k], node, k)
    open |= steps[k]
  }

  proof joining_all(self, open, node)
  open &= u64.max_value() >> (64 - 4 * @block_count)
  scratch.open[index] = open
  scratch.pending[index] = open & ~node.asleep
  only(index) & mask_if(open & ~node.asleep != 0)
}

// Notes the anchors of the eight blocks that have `count` before them, and returns their
// directions.
inline fn Slider.lone_directions(
  self,
  node: Node,
  barred: [Row; 4],
  index: Cell,
  count: Size,
  edit anchors_left: Cells,
  edit scratch: Scratch,
) -> Row {
  require @bits == 4, count <= lanes
  proved require @are_barred(barred, [node.filled; lanes]),
    anchors_left == after_blocks(node.position(), 4, count).anchors
  claim anchors_left == after_blocks(node.position(), 4, count + lanes).anchors
  claim every k in 0..8 { @are_directions(result[k], node, count + k) }
  claim notes_anchors(old scratch, scratch, node, index, count, count + lanes)

  var packed: u64 = 0
  for k in 0..lanes {
    invariant anchors_left == after_blocks(node.position(), 4, count + k).anchors
    invariant notes_anchors(old scratch, scratch, node, index, count, count + k)
    invariant every j in 0..8 {
      byte_of(packed, j) == if j < k { nth_anchor(node.position(), 4, count + j) } else { 0 }
    }

    anchor = u64(anchors_left.trailing_zeros())
    scratch.anchors[count + k][index] = anchor
    proof packing_a_byte(packed, anchor, k)
    packed |= anchor <<% (8 * k)
    anchors_left &= anchors_left -% 1
  }

  fields = node.shape_fields >> (4 * count)
  prove every k in 0..8 {
    shift(packed >> (8 * k)) == nth_anchor(node.position(), 4, count + k) % 64
      and (fields >> (4 * k)) & 15
        == after_blocks(node.position(), 4, count + k).shape_fields & 15 & 15
  } by {
    unpacking(node.position(), packed, count, k)
  }

  @open_directions(barred, row_of(k => packed >> (8 * k)), row_of(k => fields >> (4 * k)))
}

// Picks a node for each of the next steps that are awake, and returns how many.
inline fn Slider.pick_steps(
  self,
  nodes: [Node],
  edit walk: PendingWalk,
  edit scratch: Scratch,
) -> Size {
  proved require walk.is_through(scratch.pending, nodes.size), @block_count <= max_quick_blocks
  proved require every i in 0..nodes.size { @has_steps(scratch, nodes[i], i) }
  claim walk.is_through(scratch.pending, nodes.size) and (old walk.picks).is_prefix_of(walk.picks)
  claim walk.picks.size == old walk.picks.size + result and result <= group_size
  claim every i in 0..result {
    @is_ready(scratch, i, nodes, walk.picks[old walk.picks.size + i])
  }

  claim every i in 0..nodes.size { @has_steps(scratch, nodes[i], i) }

  var count: Size = 0
  while count < group_size and walk.active != 0 {
    invariant walk.is_through(scratch.pending, nodes.size)
      and (old walk.picks).is_prefix_of(walk.picks)
    invariant walk.picks.size == old walk.picks.size + count and count <= group_size
    invariant every i in 0..count {
      @is_ready(scratch, i, nodes, walk.picks[old walk.picks.size + i])
    }

    (index, left) = walk.next(scratch.pending, nodes.size)
    prove @has_steps(scratch, nodes[index], index) and has(@open_steps(nodes[index]), first(left))
    scratch.picked[count] = nodes[index]
    scratch.picked_left[count] = left
    scratch.picked_masks[count] = scratch.open[index]
    scratch.picked_anchors[count] = scratch.anchors[first(left) / 4][index]
    count += 1
  }

  count
}

// Adds a node for each step that was picked. They're the last of `_picks`.
inline fn Slider.make_steps(
  self,
  scratch: Scratch,
  count: Size,
  _nodes: ProofOnly<List<Node>>,
  _picks: ProofOnly<List<Pick>>,
  _start: ProofOnly<Size>,
  edit out: List<Node>,
) {
  proved require count <= _picks.size,
    count <= group_size,
    out.size + count == _start + _picks.size,
    @are_stepped(_nodes, _picks, out, _start)
  proved require every i in 0..count {
    @is_ready(scratch, i, _nodes, _picks[_picks.size - count + i])
  }

  claim (old out).is_prefix_of(out)
    and out.size == old out.size + count
    and @are_stepped(_nodes, _picks, out, _start)

  var at: Size = 0
  while at < count {
    invariant (old out).is_prefix_of(out) and out.size == old out.size + min(at, count)

    children = @after_steps(
      NodeRow.at(scratch.picked, at),
      row_at(scratch.picked_anchors, at),
      row_at(scratch.picked_masks, at),
      row_at(scratch.picked_left, at),
    )

    children.add_to(edit out, min(count - at, lanes))
    at += lanes
  }
}

// Makes the first of each lane's `steps_left`. The open steps that were asleep, or have been made
// already, sleep on, and so does the step back.
inline fn Slider.after_steps(
  self,
  row: NodeRow,
  anchors: Row,
  open: Row,
  steps_left: Row,
) -> NodeRow {
  claim every k in 0..8 {
    result.node(k) == @after_step(row.node(k), anchors[k], open[k], steps_left[k])
  }

  steps = lowest_bits(steps_left)
  strides = copy @tables.strides
  targets = row_of(k => anchors[k] +% strides[Int(steps[k] & 3)])
  from = row_of(k => steps[k] & ~3)
  shapes = row_of(k => (row.shape_fields[k] >> shift(from[k])) & 15)
  outlines = look_up(@tables.outlines, shapes)
  others = row_of(k => row.anchors[k] ^ bit(anchors[k]))
  ranks = count_ones(row_of(k => others[k] & (bit(targets[k]) - 1)))
  NodeRow {
    anchors: row_of(k => others[k] | bit(targets[k])),
    shape_fields: row_of(
      k => moved_field(row.shape_fields[k], 4, from[k], ranks[k] <<% 2, shapes[k])
    ),
    filled: row_of(
      k => row.filled[k] ^ (outlines[k] <<% shift(anchors[k])) ^ (outlines[k] <<% shift(targets[k]))
    ),
    asleep: row_of(k => {
      step_back = u64(8) >> Int(steps[k] & 3)
      moved_field(open[k] ^ steps_left[k], 4, from[k], ranks[k] <<% 2, step_back)
    }),
  }
}
