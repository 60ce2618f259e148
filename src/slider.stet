// Finds the neighbors of many arrangements at once, for a breadth-first search.
//
// Two slides that don't touch can be made in either order, so a plain search finds most
// arrangements several times. Here each node says which of its slides are *asleep*: they lead where
// an earlier node of the queue has already been. Leaving those out changes neither what the search
// finds nor the order in which it finds it, but about three quarters of the neighbors are never
// made.
//
// Nodes are worked on eight at a time, with no branch on which blocks are free to slide, since a
// processor can't guess that.
part slider_moves, slider_steps

import ./arrangement { Arrangement, FieldBits, max_shapes }
import ./grid { Cell, Cells, Grid, each_cell, first, has, max_cells, only }
import ./moves { Metric }
import ./puzzle { Puzzle, Shape }
import ./rows {
  Row, bit, count_ones, is_blank, lanes, lowest_bits, row_at, row_of, shift, store_row, times,
}

// A block has four directions, so up to this many blocks get a bit for each in one word.
const max_quick_blocks = 16

// One word has a bit for each node of a group.
const group_size = 64

// `filled` has the cells that aren't empty. `asleep` is 0 if no slide is, and otherwise means
// something only to the function that made the node.
pub type Node { anchors: Cells, shape_fields: u64, filled: Cells, asleep: u64 }

// The two words are fields of their own, since only a flat record is loaded into vectors whole.
pub inline fn Node.position(self) -> Arrangement {
  Arrangement { anchors: @anchors, shape_fields: @shape_fields }
}

const no_node = Node { anchors: 0, shape_fields: 0, filled: 0, asleep: 0 }

type ByShape = [u64; max_shapes]

// The tables for one puzzle. Directions are in the order of their targets: up, left, right, down.
pub type Slider {
  grid: Grid,
  floor: Cells,
  bits: FieldBits,
  block_count: Int where 1 <= it <= max_cells,
  largest_shape: Size,
  outlines: ByShape = [0; max_shapes],
  homes: ByShape = [0; max_shapes],
  // What a step adds to an anchor, modulo 2^64.
  strides: [u64; 4] = [0; 4],
  // The cells that a step enters, rotated to put the anchor at bit 0.
  entered: [ByShape; 4] = [[0; max_shapes]; 4],
  // The cells that a step could only enter by going off the other side.
  far_sides: [Cells; 4] = [0; 4],
}

// Working space for a group of nodes, which is kept from one call to the next.
pub type Scratch {
  // Each node's steps, or blocks, that are to be looked at.
  pending: [u64; group_size] = [0; group_size],
  // Each node's open steps, and the anchors of its blocks by rank.
  open: [u64; group_size] = [0; group_size],
  anchors: [[u64; group_size]; max_quick_blocks] = [[0; group_size]; max_quick_blocks],
  movers: List<Mover> = [],
  // A node for each slide that's about to be worked on, with what it has left to do, the block's
  // anchor, and one more word that the caller chooses.
  picked: [Node; group_size] = [no_node; group_size],
  picked_left: [u64; group_size] = [0; group_size],
  picked_anchors: [u64; group_size] = [0; group_size],
  picked_masks: [u64; group_size] = [0; group_size],
}

pub fn Scratch.new() -> Scratch { Scratch {} }

pub fn Slider.new(puzzle: Puzzle) -> Slider {
  (width, height) = (puzzle.grid.width, puzzle.grid.height)
  var slider = Slider {
    grid: puzzle.grid,
    floor: puzzle.floor,
    bits: puzzle.bits,
    block_count: puzzle.drawn.anchors.count_ones(),
    largest_shape: 0,
  }

  for id, shape in puzzle.shapes {
    slider.outlines[id] = shape.outline.cells
    slider.homes[id] = shape.homes
    slider.largest_shape = max(slider.largest_shape, shape.outline.cells.count_ones())
  }

  for direction, (down, right) in [(-1, 0), (0, -1), (0, 1), (1, 0)] {
    stride = down * width + right
    slider.strides[direction] = u64.wrap(stride)
    for id, shape in puzzle.shapes {
      slider.entered[direction][id] = entered_by(shape, width, down, right)
    }

    for cell in 0..width * height {
      if not (0 <= cell / width - down < height and 0 <= cell % width - right < width) {
        slider.far_sides[direction] |= only(cell)
      }
    }
  }

  slider
}

// A shape that has no room for the step anywhere needs every cell, so it never makes it.
fn entered_by(shape: Shape, width: Int, down: Int, right: Int) -> u64 {
  for anchor in 0..max_cells {
    target = anchor + down * width + right
    if has(shape.homes, anchor)
        and has(shape.homes, target)
        and 0 <= anchor % width + right < width {
      return ((shape.outline.cells << target) & ~(shape.outline.cells << anchor)).rotate_right(
        anchor
      )
    }
  }

  u64.max_value()
}

// Returns a node for a search to start from.
pub inline fn Slider.node_of(self, position: Arrangement) -> Node {
  var filled = ~@floor
  position.each_block(@bits, (anchor, shape) => { filled |= @outlines[shape].rotate_left(anchor) })
  Node { anchors: position.anchors, shape_fields: position.shape_fields, filled, asleep: 0 }
}

// Adds the nodes' neighbors that are awake to `out`, in the order of `neighbors_of`. A search has
// to keep to one metric, and expand the first node that it gets for each arrangement, in order.
pub inline fn Slider.expand(
  self,
  metric: Metric,
  nodes: [Node],
  edit scratch: Scratch,
  edit out: List<Node>,
) {
  for group in nodes.chunks(group_size) {
    if metric == :steps and @block_count <= max_quick_blocks {
      @expand_steps(group, edit scratch, edit out)
    } else {
      @expand_slides(metric, group, edit scratch, edit out)
    }
  }
}

data NodeRow { anchors: Row, shape_fields: Row, filled: Row, asleep: Row }

inline fn NodeRow.at(nodes: [Node], at: Size) -> NodeRow {
  require at + lanes <= nodes.size

  var anchors: Row = [0; lanes], shape_fields: Row = [0; lanes]
  var filled: Row = [0; lanes], asleep: Row = [0; lanes]
  for k in 0..lanes { anchors[k] = nodes[at + k].anchors }
  for k in 0..lanes { shape_fields[k] = nodes[at + k].shape_fields }
  for k in 0..lanes { filled[k] = nodes[at + k].filled }
  for k in 0..lanes { asleep[k] = nodes[at + k].asleep }
  NodeRow { anchors, shape_fields, filled, asleep }
}

// The last row may have lanes to spare, which get whatever was picked before.
inline fn Scratch.node_row(edit self, nodes: [Node], at: Size) -> NodeRow {
  is_whole = at + lanes <= nodes.size
  if not is_whole {
    for k, node in nodes[at..] { @picked[k] = node }
  }

  NodeRow.at(if is_whole { nodes[at..] } else { @picked[..] }, 0)
}

// Picks a node for each of the next pending bits, and returns how many. `visit` gets where each
// went, the node's index and what it has left.
inline fn Scratch.pick(
  edit self,
  nodes: [Node],
  edit walk: Walk,
  visit: fn(edit Scratch, Cell, Cell, u64),
) -> Size {
  var count: Size = 0
  while count < group_size and walk.active != 0 {
    (index, left) = walk.next(@pending)
    @picked[count] = nodes[index]
    @picked_left[count] = left
    visit(edit self, count, index, left)
    count += 1
  }

  count
}

inline fn NodeRow.add_to(self, edit out: List<Node>, count: Size) {
  var nodes = [no_node; lanes]
  for k in 0..lanes {
    nodes[k] = Node {
      anchors: @anchors[k],
      shape_fields: @shape_fields[k],
      filled: @filled[k],
      asleep: @asleep[k],
    }
  }

  size = out.size + count
  out.extend(nodes)
  out.truncate(size)
}

// Visits each lane's blocks in reading order, with their rank, their anchors, and a bit for each
// direction in which they can step.
inline fn Slider.each_block(self, row: NodeRow, visit: fn(Size, Row, Row)) {
  var anchors_left = copy row.anchors, fields = copy row.shape_fields
  barred = @barred(row.filled)
  for rank in 0..@block_count {
    anchors = lowest_bits(anchors_left)
    shapes = row_of(k => fields[k] & ((u64(1) << @bits) - 1))
    visit(rank, anchors, @open_directions(barred, anchors, shapes))
    for k in 0..lanes {
      anchors_left[k] &= anchors_left[k] -% 1
      fields[k] >>= @bits
    }
  }
}

// Returns the cells that a step in each direction can't enter.
inline fn Slider.barred(self, filled: Row) -> [Row; 4] {
  var barred = [[u64(0); lanes]; 4]
  for direction in 0..4 {
    barred[direction] = row_of(k => filled[k] | @far_sides[direction])
  }

  barred
}

inline fn Slider.open_directions(self, barred: [Row; 4], anchors: Row, shapes: Row) -> Row {
  var directions: Row = [0; lanes]
  for direction in 0..4 {
    entered = look_up(@entered[direction], shapes)
    for k in 0..lanes {
      is_open = entered[k].rotate_left(shift(anchors[k])) & barred[direction][k] == 0
      directions[k] = if is_open { directions[k] | (u64(1) << direction) } else { directions[k] }
    }
  }

  directions
}

inline fn look_up(by_shape: ByShape, shapes: Row) -> Row {
  table = copy by_shape
  row_of(k => table[Int(shapes[k] & 15)])
}

// Returns a bit for each of the row's nodes that has something pending.
inline fn Scratch.set_pending(edit self, at: Size, pending: Row) -> u64 {
  require at + lanes <= group_size

  for k in 0..lanes { @pending[at + k] = pending[k] }
  var active: u64 = 0
  for k in 0..lanes {
    active |= if pending[k] != 0 { u64(1) << k } else { 0 }
  }

  active << at
}

// Goes through the pending bits of each active node. `passed` has those of the first that it's
// done.
data Walk { active: u64, passed: u64 = 0 }

inline fn Walk.over(active: u64, node_count: Size) -> Walk {
  Walk { active: if node_count < group_size { active & (only(node_count) - 1) } else { active } }
}

// Returns a node's index, and its pending bits from the next one on.
inline fn Walk.next(edit self, pending: [u64; group_size]) -> (Cell, u64) {
  require @active != 0

  index = first(@active)
  left = pending[index] & ~@passed
  is_last = left & (left -% 1) == 0
  @passed = (left ^ (left -% 1)) & mask_if(not is_last)
  @active &= @active - u64(Int(is_last))
  (index, left)
}

// Takes out the field at one offset, and puts one in at another.
inline fn moved_field(word: u64, bits: FieldBits, from: u64, to: u64, value: u64) -> u64 {
  others = arrangement.remove_field(word, bits, shift(from))
  arrangement.insert_field(others, bits, shift(to), Int(value & 15))
}

inline fn mask_if(is_true: Bool) -> u64 { u64(0) -% u64(Int(is_true)) }
