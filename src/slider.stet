// Finds the neighbors of many arrangements at once, for a breadth-first search.
//
// Two slides that don't touch can be made in either order, so a plain search finds most
// arrangements several times. Here each node says which of its slides are *asleep*: they lead where
// an earlier node of the queue has already been. Leaving those out changes neither what the search
// finds nor the order in which it finds it, but about three quarters of the neighbors are never
// made.
//
// The work is done in passes whose branches don't depend on the data, since a processor can't guess
// which blocks are free to slide.
part slider_moves

import ./arrangement { Arrangement, FieldBits, ShapeId, max_shapes }
import ./grid { Cell, Cells, Grid, each_cell, first, has, max_cells, only }
import ./moves { Metric, fitting_anchors }
import ./puzzle { Puzzle, Shape }

// A block has four directions, so up to this many blocks get a bit for each in one word.
const max_quick_blocks = 16

// `filled` has the cells that aren't empty. `asleep` is 0 if no slide is, and otherwise means
// something only to the function that made the node.
pub type Node { pub readonly position: Arrangement, filled: Cells, asleep: u64 }

// A shape at an anchor, as anchor * max_shapes + shape.
const place_count = max_cells * max_shapes
type Place = u16 where it < place_count

// The tables for one puzzle. Directions are in the order of their targets: up, left, right, down.
pub type Slider {
  grid: Grid,
  floor: Cells,
  shapes: List<Shape>,
  bits: FieldBits,
  block_count: Int where 1 <= it <= max_cells,
  strides: [Int; 4],
  adjacent: [Cells; max_cells],
  // For each place and direction, the cells that have to be empty, or all of them if it's a wall.
  entered: List<[Cells; 4]> where it.size == place_count,
  covered: List<Cells> where it.size == place_count,
  footprints: [Footprint; max_shapes],
}

// Lists that are kept from one call to the next, so that they needn't be allocated again.
pub type Scratch {
  steppers: List<Stepper> = [],
  loose: List<LooseBlock> = [],
  rows: List<LooseRow> = [],
  movers: List<Mover> = [],
  awake_anchors: List<Cells> = [],
}

pub fn Scratch.new() -> Scratch { Scratch {} }

pub fn Slider.new(puzzle: Puzzle) -> Slider {
  strides = [-puzzle.grid.width, -1, 1, puzzle.grid.width]
  var entered = List.filled(place_count, [u64.max_value(); 4])
  var covered = List.filled(place_count, u64(0)), footprints = [Footprint {}; max_shapes]
  for id, shape in puzzle.shapes {
    footprints[id] = footprint_of(shape)
    each_cell(shape.homes, anchor => {
      cells = puzzle.cells_of(anchor, id)
      covered[place_of(anchor, id)] = cells
      var targets = puzzle.grid.neighbors(only(anchor)) & shape.homes
      for direction, stride in strides {
        if not has(targets, anchor + stride) { continue }
        entered[place_of(anchor, id)][direction] = puzzle.cells_of(anchor + stride, id) & ~cells

        // In a tray that's one cell wide, two strides are the same.
        targets &= ~only(anchor + stride)
      }
    })
  }

  var adjacent = [u64(0); max_cells]
  for cell in 0..max_cells { adjacent[cell] = puzzle.grid.neighbors(only(cell)) }

  Slider {
    grid: puzzle.grid,
    floor: puzzle.floor,
    shapes: puzzle.shapes,
    bits: puzzle.bits,
    block_count: puzzle.drawn.anchors.count_ones(),
    strides,
    adjacent,
    entered,
    covered,
    footprints,
  }
}

// Returns a node for a search to start from.
pub inline fn Slider.node_of(self, position: Arrangement) -> Node {
  var filled = ~@floor
  position.each_block(@bits, (anchor, shape) => { filled |= @covered[place_of(anchor, shape)] })
  Node { position, filled, asleep: 0 }
}

// Adds the nodes' neighbors that are awake to `out`, in the order of `each_neighbor`. A search has
// to keep to one metric, and expand the first node that it gets for each arrangement, in order.
pub inline fn Slider.expand(
  self,
  metric: Metric,
  nodes: [Node],
  edit scratch: Scratch,
  edit out: List<Node>,
) {
  if metric == :steps and @block_count <= max_quick_blocks {
    @expand_steps(nodes, edit scratch.steppers, edit out)
  } else {
    @expand_slides(metric, nodes, edit scratch, edit out)
  }
}

inline fn place_of(anchor: Cell, shape: ShapeId) -> Place { u16(anchor * max_shapes + shape) }
inline fn anchor_of(place: Place) -> Cell { Int(place) / max_shapes }
inline fn shape_of(place: Place) -> ShapeId { Int(place) % max_shapes }

// Returns a bit for each direction in which a block can step.
inline fn open_directions(entered: [Cells; 4], filled: Cells) -> u64 {
  var open: u64 = 0
  for direction in 0..4 {
    open |= if entered[direction] & filled == 0 { u64(1) << direction } else { 0 }
  }

  open
}

// A node that has a step to make. `open` has four bits for each block, in reading order, as the
// shapes' fields do, and so does a node's `asleep` here.
data Stepper {
  open: u64 = 0,
  awake: u64 = 0,
  anchors: [u8; max_quick_blocks] = [0; 16],
  node: u32 = 0,
}

simd fn Slider.expand_steps(
  self,
  nodes: [Node],
  edit steppers: List<Stepper>,
  edit out: List<Node>,
) {
  require @bits == 4, @block_count <= max_quick_blocks

  if steppers.size < nodes.size { steppers.grow_to(nodes.size, Stepper {}) }
  var stepper_count: Size = 0, step_count: Size = 0
  for index, node in nodes {
    edit stepper = steppers[stepper_count]
    var anchors = node.position.anchors, fields = node.position.shape_fields, open: u64 = 0
    for rank in 0..max_quick_blocks {
      if anchors == 0 { break }
      anchor = first(anchors)
      stepper.anchors[rank] = u8(anchor)
      open |= open_directions(@entered[place_of(anchor, Int(fields & 15))], node.filled)
      open = open.rotate_right(4)
      anchors &= anchors - 1
      fields >>= 4
    }

    stepper.open = open.rotate_left(4 * @block_count)
    stepper.awake = stepper.open & ~node.asleep
    stepper.node = u32(index)
    step_count += stepper.awake.count_ones()
    stepper_count += Int(stepper.awake != 0)
  }

  out.reserve(step_count)
  var at: Size = 0, made: u64 = 0
  for _ in 0..step_count {
    stepper = steppers[at]
    left = stepper.awake & ~made
    out.push(@after_step(nodes[stepper.node], stepper, first(left)))
    is_last = left & (left - 1) == 0
    made = (left ^ (left - 1)) & mask_if(not is_last)
    at += Int(is_last)
  }
}

// The steps that came before this one sleep on if they're still open, and so does the step back.
inline fn Slider.after_step(self, node: Node, stepper: Stepper, step: Cell) -> Node {
  (rank, direction) = (step / 4, step % 4)
  anchor = Int(stepper.anchors[rank])
  target = anchor + @strides[direction]
  shape = Int((node.position.shape_fields >> (4 * rank)) & 15)
  others = node.position.anchors ^ only(anchor)
  new_offset = 4 * (others & (only(target) - 1)).count_ones()
  asleep = (stepper.open ^ stepper.awake) | (stepper.open & (only(step) - 1))
  Node {
    position: Arrangement {
      anchors: others | only(target),
      shape_fields: moved_field(node.position.shape_fields, 4 * rank, new_offset, shape),
    },
    filled: node.filled ^ @covered[place_of(anchor, shape)] ^ @covered[place_of(target, shape)],
    asleep: moved_field(asleep, 4 * rank, new_offset, 8 >> direction),
  }
}

inline fn moved_field(word: u64, from: Cell, to: Cell, value: ShapeId) -> u64 {
  arrangement.insert_field(arrangement.remove_field(word, 4, from), 4, to, value)
}

inline fn mask_if(is_true: Bool) -> u64 { u64(0) -% u64(Int(is_true)) }
