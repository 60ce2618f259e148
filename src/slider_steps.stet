// Single steps, for up to 16 blocks.
//
// A set of steps has four bits for each block, laid out like the shapes' fields. Here that's what a
// node's `asleep` is.
part of slider

// It isn't worth a pass over every block for a row with so few nodes in it.
const max_lone_nodes = 3

simd fn Slider.expand_steps(self, nodes: [Node], edit scratch: Scratch, edit out: List<Node>) {
  require @bits == 4, @block_count <= max_quick_blocks, nodes.size <= group_size

  var active: u64 = 0
  for at in 0..nodes.size by lanes {
    if nodes.size - at <= max_lone_nodes {
      for index in at..nodes.size {
        active |= @find_lone_steps(nodes[index], index, edit scratch)
      }

      break
    }

    row = scratch.node_row(nodes, at)
    var open: Row = [0; lanes]
    @each_block(row, (rank, anchors, directions) => {
      for k in 0..lanes { scratch.anchors[rank][at + k] = anchors[k] }
      open = row_of(k => (open[k] | directions[k]).rotate_right(4))
    })

    open = row_of(k => open[k] >> (64 - 4 * @block_count))
    awake = row_of(k => open[k] & ~row.asleep[k])
    for k in 0..lanes { scratch.open[at + k] = open[k] }
    active |= scratch.set_pending(at, awake)
  }

  var walk = Walk.over(active, nodes.size)
  while walk.active != 0 {
    count = scratch.pick(nodes, edit walk, (edit space, at, index, left) => {
      space.picked_masks[at] = space.open[index]
      space.picked_anchors[at] = space.anchors[first(left) / 4][index]
    })

    for at in 0..count by lanes {
      @after_steps(
        NodeRow.at(scratch.picked, at),
        row_at(scratch.picked_anchors, at),
        row_at(scratch.picked_masks, at),
        row_at(scratch.picked_left, at),
      ).add_to(edit out, min(count - at, lanes))
    }
  }
}

// Puts one node's blocks in the lanes. Returns the node's bit if it has a step that's awake.
inline fn Slider.find_lone_steps(self, node: Node, index: Cell, edit scratch: Scratch) -> u64 {
  barred = @barred([node.filled; lanes])
  var anchors_left = node.anchors, steps: Row = [0; lanes]
  for first_rank in 0..max_quick_blocks by lanes {
    var packed: u64 = 0
    for k in 0..lanes {
      anchor = u64(anchors_left.trailing_zeros())
      scratch.anchors[first_rank + k][index] = anchor
      packed |= anchor <<% (8 * k)
      anchors_left &= anchors_left -% 1
    }

    fields = node.shape_fields >> (4 * first_rank)
    anchors = row_of(k => packed >> (8 * k))
    directions = @open_directions(barred, anchors, row_of(k => fields >> (4 * k)))
    for k in 0..lanes { steps[k] |= (directions[k] <<% (4 * k)) <<% (4 * first_rank) }
  }

  var open: u64 = 0
  for k in 0..lanes { open |= steps[k] }
  open &= u64.max_value() >> (64 - 4 * @block_count)
  scratch.open[index] = open
  scratch.pending[index] = open & ~node.asleep
  only(index) & mask_if(open & ~node.asleep != 0)
}

// Makes the first of each lane's `steps_left`. The open steps that were asleep, or have been made
// already, sleep on, and so does the step back.
inline fn Slider.after_steps(
  self,
  row: NodeRow,
  anchors: Row,
  open: Row,
  steps_left: Row,
) -> NodeRow {
  steps = lowest_bits(steps_left)
  strides = copy @strides
  targets = row_of(k => anchors[k] +% strides[Int(steps[k] & 3)])
  from = row_of(k => steps[k] & ~3)
  shapes = row_of(k => (row.shape_fields[k] >> shift(from[k])) & 15)
  outlines = look_up(@outlines, shapes)
  others = row_of(k => row.anchors[k] ^ bit(anchors[k]))
  ranks = count_ones(row_of(k => others[k] & (bit(targets[k]) - 1)))
  NodeRow {
    anchors: row_of(k => others[k] | bit(targets[k])),
    shape_fields: row_of(
      k => moved_field(row.shape_fields[k], 4, from[k], ranks[k] <<% 2, shapes[k])
    ),
    filled: row_of(
      k => row.filled[k] ^ (outlines[k] <<% shift(anchors[k])) ^ (outlines[k] <<% shift(targets[k]))
    ),
    asleep: row_of(k => {
      step_back = u64(8) >> Int(steps[k] & 3)
      moved_field(open[k] ^ steps_left[k], 4, from[k], ranks[k] <<% 2, step_back)
    }),
  }
}
