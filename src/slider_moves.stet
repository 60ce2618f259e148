// Slides of any length, for any number of blocks.
//
// Here a node's `asleep` has the anchors of the sleeping blocks, and the *quiet* cells: the empty
// ones that the last slide didn't touch. A sleeping block's slide is asleep if it needs no others.
// The block that has just moved can only go where it could have gone before, so all of its moves
// are asleep. To mark that block, its anchor is left out of `filled`.
part of slider

// A block that has a slide to make.
data Mover { targets: Cells = 0, index: u8 = 0, anchor: u8 = 0 }

simd fn Slider.expand_slides(
  self,
  metric: Metric,
  nodes: [Node],
  edit scratch: Scratch,
  edit out: List<Node>,
) {
  require nodes.size <= group_size

  mover_count = @find_movers(metric, nodes, edit scratch)
  movers = scratch.movers[..mover_count]
  var moving = [u64(0); group_size]
  for mover in movers { moving[mover.index] |= only(mover.anchor) }

  var at: Size = 0, made: Cells = 0
  while at < movers.size {
    var count: Size = 0
    while count < group_size and at < movers.size {
      mover = movers[at]
      left = mover.targets & ~made
      scratch.picked[count] = nodes[mover.index]
      scratch.picked_anchors[count] = mover.anchor
      scratch.picked_left[count] = left
      scratch.picked_masks[count] = moving[mover.index]
      count += 1
      is_last = left & (left -% 1) == 0
      made = (left ^ (left -% 1)) & mask_if(not is_last)
      at += Int(is_last)
    }

    for start in 0..count by lanes {
      @after_slides(
        metric,
        NodeRow.at(scratch.picked, start),
        row_at(scratch.picked_anchors, start),
        lowest_bits(row_at(scratch.picked_left, start)),
        row_at(scratch.picked_masks, start),
      ).add_to(edit out, min(count - start, lanes))
    }
  }
}

// Returns how many it wrote at the start of `scratch.movers`.
simd fn Slider.find_movers(self, metric: Metric, nodes: [Node], edit scratch: Scratch) -> Size {
  require nodes.size <= group_size

  var active: u64 = 0
  for at in 0..nodes.size by lanes {
    marked = scratch.node_row(nodes, at)
    var loose: Row = [0; lanes]
    @each_block(marked.unmarked(), (_, anchors, directions) => {
      loose = row_of(k => if directions[k] != 0 { loose[k] | bit(anchors[k]) } else { loose[k] })
    })

    active |= scratch.set_pending(at, row_of(k => loose[k] & marked.filled[k]))
  }

  room = nodes.size * @block_count
  if scratch.movers.size < room { scratch.movers.grow_to(room, Mover {}) }
  var walk = Walk.over(active, nodes.size), mover_count: Size = 0
  while walk.active != 0 {
    count = scratch.pick(nodes, edit walk, (edit space, at, index, _) => {
      space.picked_masks[at] = u64(index)
    })

    for at in 0..count by lanes {
      anchors = lowest_bits(row_at(scratch.picked_left, at))
      targets = @awake_targets(metric, NodeRow.at(scratch.picked, at).unmarked(), anchors)
      store_row(edit scratch.picked_anchors, at, anchors)
      store_row(edit scratch.picked_left, at, targets)
    }

    for k in 0..count {
      targets = scratch.picked_left[k]
      scratch.movers[mover_count] = Mover {
        targets,
        index: u8(scratch.picked_masks[k]),
        anchor: u8(scratch.picked_anchors[k]),
      }

      mover_count += Int(targets != 0)
    }
  }

  mover_count
}

inline fn NodeRow.unmarked(self) -> NodeRow {
  NodeRow { ..self, filled: row_of(k => @filled[k] | @anchors[k]) }
}

// Returns where the field of each lane's block is, or would be.
inline fn Slider.offsets_of(self, all_anchors: Row, anchors: Row) -> Row {
  ranks = count_ones(row_of(k => all_anchors[k] & (bit(anchors[k]) - 1)))
  times(ranks, @bits)
}

inline fn Slider.shapes_at(self, row: NodeRow, offsets: Row) -> Row {
  row_of(k => (row.shape_fields[k] >> shift(offsets[k])) & ((u64(1) << @bits) - 1))
}

// Floods the places where each lane's block fits, and those where it fits quietly, and returns the
// anchors that only the first flood reaches.
inline fn Slider.awake_targets(self, metric: Metric, row: NodeRow, anchors: Row) -> Row {
  shapes = @shapes_at(row, @offsets_of(row.anchors, anchors))
  var cells_left = look_up(@outlines, shapes), open = look_up(@homes, shapes)
  from = row_of(k => bit(anchors[k]))
  own = row_of(k => cells_left[k] <<% shift(anchors[k]))
  free = row_of(k => own[k] | ~row.filled[k])
  quiet = row_of(k => if row.asleep[k] & from[k] != 0 {
    own[k] | (row.asleep[k] & ~row.filled[k])
  } else {
    0
  })

  var quietly_open = copy open
  for _ in 0..@largest_shape {
    offsets = lowest_bits(cells_left)
    for k in 0..lanes {
      open[k] &= free[k] >> shift(offsets[k])
      quietly_open[k] &= quiet[k] >> shift(offsets[k])
      cells_left[k] &= cells_left[k] -% 1
    }
  }

  var reached = copy from, quietly_reached = copy from, ring = copy from
  loop {
    for _ in 0..(if metric == :steps { 1 } else { 4 }) {
      for k in 0..lanes {
        ring[k] = @grid.neighbors(ring[k]) & open[k] & ~reached[k]
        reached[k] |= ring[k]
        quietly_reached[k] |= @grid.neighbors(quietly_reached[k]) & quietly_open[k]
      }
    }

    if metric == :steps or is_blank(ring) { break }
  }

  row_of(k => reached[k] & ~quietly_reached[k])
}

// Every block falls asleep but the later ones that have slides of their own to make. A slide of
// several steps leaves no cell quiet, which is simpler than finding its route.
inline fn Slider.after_slides(
  self,
  metric: Metric,
  marked: NodeRow,
  anchors: Row,
  targets: Row,
  awake: Row,
) -> NodeRow {
  row = marked.unmarked()
  from = @offsets_of(row.anchors, anchors)
  shapes = @shapes_at(row, from)
  outlines = look_up(@outlines, shapes)
  others = row_of(k => row.anchors[k] ^ bit(anchors[k]))
  to = @offsets_of(others, targets)
  cells = row_of(k => outlines[k] <<% shift(targets[k]))
  marks_mover = mask_if(metric == :moves)
  NodeRow {
    anchors: row_of(k => others[k] | bit(targets[k])),
    shape_fields: row_of(k => moved_field(row.shape_fields[k], @bits, from[k], to[k], shapes[k])),
    filled: row_of(k => {
      row.filled[k]
        ^ (outlines[k] <<% shift(anchors[k]))
        ^ cells[k]
        ^ (bit(targets[k]) & marks_mover)
    }),
    asleep: row_of(k => {
      is_one_step = @grid.neighbors(bit(anchors[k])) & bit(targets[k]) != 0
      quiet = if is_one_step { ~(row.filled[k] | cells[k]) } else { 0 }
      quiet | (others[k] & (~awake[k] | (bit(anchors[k]) - 1)))
    }),
  }
}
