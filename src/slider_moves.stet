// Slides of any length, for any number of blocks.
//
// Here a node's `asleep` has the anchors of the sleeping blocks, and the *quiet* cells: the empty
// ones that the last slide didn't touch. A sleeping block's slide is asleep if it needs no others.
// The block that has just moved can only go where it could have gone before, so all of its moves
// are asleep. To mark that block, its anchor is left out of `filled`.
part of slider

const lanes = 8
const max_packed_offsets = 8

// `offsets` has a byte for each cell after the anchor, unless the shape is too large for that.
data Footprint { homes: Cells = 0, offsets: u64 = 0, is_large: Bool = false }

fn footprint_of(shape: Shape) -> Footprint {
  after_anchor = shape.outline.cells & ~only(0)
  if after_anchor.count_ones() > max_packed_offsets { return Footprint { is_large: true } }
  var offsets: u64 = 0
  each_cell(after_anchor, offset => { offsets = (offsets << 8) | u64(offset) })
  Footprint { homes: shape.homes, offsets }
}

// A block that can step.
data LooseBlock { node: u32 = 0, place: Place = 0 }

// Loose blocks side by side, one in each lane of a vector.
type Row = [u64; lanes]

data LooseRow {
  from: Row = [0; lanes],
  free: Row = [0; lanes],
  quiet: Row = [0; lanes],
  homes: Row = [0; lanes],
  offsets: Row = [0; lanes],
}

// A block that has a slide to make.
data Mover { block: LooseBlock = LooseBlock {}, targets: Cells = 0 }

simd fn Slider.expand_slides(
  self,
  metric: Metric,
  nodes: [Node],
  edit scratch: Scratch,
  edit out: List<Node>,
) {
  loose_count = @find_loose(nodes, edit scratch.loose)
  loose = scratch.loose[..loose_count]
  @fill_rows(nodes, loose, edit scratch.rows)
  scratch.movers.grow_to(max(scratch.movers.size, loose.size), Mover {})
  scratch.awake_anchors.clear()
  scratch.awake_anchors.grow_to(nodes.size, 0)

  var mover_count: Size = 0, slide_count: Size = 0
  for index, row in scratch.rows {
    targets = awake_targets(@grid, metric, row)
    for lane, block in loose[index * lanes..].first_items(lanes) {
      scratch.movers[mover_count] = Mover { block, targets: targets[lane] }
      scratch.awake_anchors[block.node] |= row.from[lane] & mask_if(targets[lane] != 0)
      slide_count += targets[lane].count_ones()
      mover_count += Int(targets[lane] != 0)
    }
  }

  out.reserve(slide_count)
  var at: Size = 0, made: Cells = 0
  for _ in 0..slide_count {
    block = scratch.movers[at].block
    left = scratch.movers[at].targets & ~made
    awake = scratch.awake_anchors[block.node]
    out.push(@after_slide(metric, nodes[block.node], awake, block.place, first(left)))
    is_last = left & (left - 1) == 0
    made = (left ^ (left - 1)) & mask_if(not is_last)
    at += Int(is_last)
  }
}

// Returns how many it wrote at the start of `loose`.
simd fn Slider.find_loose(self, nodes: [Node], edit loose: List<LooseBlock>) -> Size {
  loose.grow_to(max(loose.size, nodes.size * @block_count), LooseBlock {})
  var count: Size = 0
  for index, node in nodes {
    filled = node.filled | node.position.anchors
    just_moved = node.position.anchors & ~node.filled
    others = if just_moved == 0 {
      node.position
    } else {
      node.position.without_block(@bits, first(just_moved))
    }

    number = u32(index)
    others.each_block(@bits, (anchor, shape) => {
      place = place_of(anchor, shape)
      loose[count] = LooseBlock { node: number, place }
      count += Int(open_directions(@entered[place], filled) != 0)
    })
  }

  count
}

simd fn Slider.fill_rows(self, nodes: [Node], loose: [LooseBlock], edit rows: List<LooseRow>) {
  rows.clear()
  rows.grow_to(loose.size.ceil_div(lanes), LooseRow {})
  for index, block in loose {
    edit row = rows[index / lanes]
    lane = index % lanes
    node = nodes[block.node]
    footprint = @footprints[shape_of(block.place)]
    from = only(anchor_of(block.place))
    empty = ~(node.filled | node.position.anchors)
    own = @covered[block.place]
    row.from[lane] = from
    row.free[lane] = empty | own
    row.quiet[lane] = ((empty & node.asleep) | own) & mask_if(node.asleep & from != 0)
    row.homes[lane] = footprint.homes
    row.offsets[lane] = footprint.offsets
    if footprint.is_large {
      row.homes[lane] = fitting_anchors(@shapes[shape_of(block.place)], empty | own)
      row.quiet[lane] = 0
    }
  }
}

// Floods each lane's free cells and its quiet ones, and returns the anchors that need the former.
inline fn awake_targets(grid: Grid, metric: Metric, row: LooseRow) -> Row {
  var open: Row = [0; lanes], quietly_open: Row = [0; lanes], offsets = copy row.offsets
  for k in 0..lanes {
    open[k] = row.homes[k] & row.free[k]
    quietly_open[k] = row.homes[k] & row.quiet[k]
  }

  loop {
    for _ in 0..3 {
      for k in 0..lanes {
        open[k] &= row.free[k] >> Int(offsets[k] & 63)
        quietly_open[k] &= row.quiet[k] >> Int(offsets[k] & 63)
        offsets[k] >>= 8
      }
    }

    if is_blank(offsets) { break }
  }

  var reached = copy row.from, quietly_reached = copy row.from, ring = copy row.from
  loop {
    for _ in 0..(if metric == :steps { 1 } else { 4 }) {
      for k in 0..lanes {
        ring[k] = grid.neighbors(ring[k]) & open[k] & ~reached[k]
        reached[k] |= ring[k]
        quietly_reached[k] |= grid.neighbors(quietly_reached[k]) & quietly_open[k]
      }
    }

    if metric == :steps or is_blank(ring) { break }
  }

  for k in 0..lanes { reached[k] &= ~quietly_reached[k] }
  reached
}

inline fn is_blank(row: Row) -> Bool {
  var union: u64 = 0
  for k in 0..lanes { union |= row[k] }
  union == 0
}

// Every block falls asleep but the later ones that have slides of their own to make. A slide of
// several steps leaves no cell quiet, which is simpler than finding its route.
inline fn Slider.after_slide(
  self,
  metric: Metric,
  node: Node,
  awake_anchors: Cells,
  place: Place,
  target: Cell,
) -> Node {
  (anchor, shape) = (anchor_of(place), shape_of(place))
  others = node.position.without_block(@bits, anchor)
  filled = node.filled | node.position.anchors
  cells = @covered[place_of(target, shape)]
  quiet = ~(filled | cells) & mask_if(@adjacent[anchor] & only(target) != 0)
  Node {
    position: others.with_block(@bits, target, shape),
    filled: filled ^ @covered[place] ^ cells ^ (only(target) & mask_if(metric == :moves)),
    asleep: quiet | (others.anchors & ~(awake_anchors & ~(only(anchor) - 1))),
  }
}
