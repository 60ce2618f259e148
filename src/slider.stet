// Finds the neighbors of many arrangements at once, for a breadth-first search.
//
// Two slides that don't touch can be made in either order, so a plain search finds most
// arrangements several times. Here each node says which of its slides are *asleep*: they lead where
// an earlier node of the queue has already been. Leaving those out changes neither what the search
// finds nor the order in which it finds it, but about three quarters of the neighbors are never
// made.
//
// Nodes are worked on eight at a time, with no branch on which blocks are free to slide, since a
// processor can't guess that.
part slider_moves, slider_steps, proofs/slider, proofs/slider_moves, proofs/slider_steps

import ./arrangement { Arrangement, FieldBits, ShapeId, max_shapes, rank }
import ./grid { Cell, Cells, Grid, each_cell, first, has, max_cells, only }
import ./moves { Metric }
import ./puzzle { Puzzle, Shape }
import ./rules {
  are_adjacent, can_slide, can_travel, cells_at, filled, fits, footprint, is_home, is_legal,
  is_neighbor, room_for, slid,
}
import ./rows {
  Lane, Row, bit, count_ones, is_blank, lanes, lowest_bits, row_at, row_of, shift, store_row, times,
}

// A block has four directions, so up to this many blocks get a bit for each in one word.
const max_quick_blocks = 16

// One word has a bit for each node of a group.
const group_size = 64

// `filled` has the cells that aren't empty. `asleep` is 0 if no slide is, and otherwise means
// something only to the function that made the node.
pub type Node { anchors: Cells, shape_fields: u64, filled: Cells, asleep: u64 }

// The two words are fields of their own, since only a flat record is loaded into vectors whole.
pub inline fn Node.position(self) -> Arrangement {
  Arrangement { anchors: @anchors, shape_fields: @shape_fields }
}

pub const no_node = Node { anchors: 0, shape_fields: 0, filled: 0, asleep: 0 }

type ByShape = [u64; max_shapes]

// Directions are in the order of their targets: up, left, right, down.
type Direction = Int where 0 <= it < 4

pub type Slider {
  pub readonly puzzle: ProofOnly<Puzzle>,
  grid: Grid,
  floor: Cells,
  bits: FieldBits,
  block_count: Int where 1 <= it <= max_cells,
  tables: Tables,
}
  claim @grid == @puzzle.grid and @floor == @puzzle.floor and @bits == @puzzle.bits
  claim @block_count == @puzzle.drawn.block_count() and @tables.match_up(@puzzle)

data Tables {
  largest_shape: Size = 0,
  outlines: ByShape = [0; max_shapes],
  homes: ByShape = [0; max_shapes],
  // What a step adds to an anchor, modulo 2^64.
  strides: [u64; 4] = [0; 4],
  // The cells that a step enters, rotated to put the anchor at bit 0.
  entered: [ByShape; 4] = [[0; max_shapes]; 4],
  // The cells that a step could only enter by going off the other side.
  far_sides: [Cells; 4] = [0; 4],
}

// Working space for a group of nodes, which is kept from one call to the next.
pub type Scratch {
  // Each node's steps, or blocks, that are to be looked at.
  pending: [u64; group_size] = [0; group_size],
  // Each node's open steps, and the anchors of its blocks by rank.
  open: [u64; group_size] = [0; group_size],
  anchors: [[u64; group_size]; max_quick_blocks] = [[0; group_size]; max_quick_blocks],
  movers: List<Mover> = [],
  // A node for each slide that's about to be worked on, with what it has left to do, the block's
  // anchor, and one more word that the caller chooses.
  picked: [Node; group_size] = [no_node; group_size],
  picked_left: [u64; group_size] = [0; group_size],
  picked_anchors: [u64; group_size] = [0; group_size],
  picked_masks: [u64; group_size] = [0; group_size],
}

pub fn Scratch.new() -> Scratch { Scratch {} }

pub fn Slider.new(puzzle: Puzzle) -> Slider {
  claim identical(result.puzzle, puzzle)

  tables = Tables.new(puzzle)
  if not tables.check(puzzle) {
    panic("the tables allow just the steps that stay in the tray")
  }

  Slider {
    puzzle: proof_only(puzzle),
    grid: puzzle.grid,
    floor: puzzle.floor,
    bits: puzzle.bits,
    block_count: puzzle.drawn.anchors.count_ones(),
    tables,
  }
}

fn Tables.new(puzzle: Puzzle) -> Tables {
  (width, height) = (puzzle.grid.width, puzzle.grid.height)
  var tables = Tables {}
  for id, shape in puzzle.shapes {
    tables.outlines[id] = shape.outline.cells
    tables.homes[id] = shape.homes
    tables.largest_shape = max(tables.largest_shape, shape.outline.cells.count_ones())
  }

  for direction, (down, right) in [(-1, 0), (0, -1), (0, 1), (1, 0)] {
    stride = down * width + right
    tables.strides[direction] = u64.wrap(stride)
    for id, shape in puzzle.shapes {
      tables.entered[direction][id] = entered_by(shape, width, down, right)
    }

    for cell in 0..width * height {
      if not (0 <= cell / width - down < height and 0 <= cell % width - right < width) {
        tables.far_sides[direction] |= only(cell)
      }
    }
  }

  tables
}

// Tries every step of every shape from every place, which stands in for a proof about `Tables.new`.
fn Tables.check(self, puzzle: Puzzle) -> Bool {
  claim if result { @match_up(puzzle) }

  width = puzzle.grid.width
  if @strides != [u64.wrap(-width), u64.wrap(-1), 1, u64(width)] { return false }
  for id in 0..puzzle.shapes.size {
    if not @check_shape(puzzle, id) { return false }
  }

  true
}

fn Tables.check_shape(self, puzzle: Puzzle, id: ShapeId) -> Bool {
  claim if result { @fit_shape(puzzle, id) }

  for direction in 0..4 {
    invariant every d in 0..direction {
      every a in 0..64 { @fit_step(puzzle, id, d, a) }
    }

    for anchor in 0..max_cells {
      invariant every a in 0..anchor { @fit_step(puzzle, id, direction, a) }

      if not @check_step(puzzle, id, direction, anchor) { return false }
    }
  }

  @outlines[id] == puzzle.shapes[id].outline.cells
    and @homes[id] == puzzle.shapes[id].homes
    and @outlines[id].count_ones() <= @largest_shape
}

fn Tables.check_step(
  self,
  puzzle: Puzzle,
  shape: ShapeId,
  direction: Direction,
  anchor: Cell,
) -> Bool {
  claim if result { @fit_step(puzzle, shape, direction, anchor) }

  (homes, width) = (puzzle.shapes[shape].homes, puzzle.grid.width)
  if not has(homes, anchor) { return true }
  (own, entered) = (puzzle.cells_of(anchor, shape), @entered[direction][shape].rotate_left(anchor))
  target = anchor + [-width, -1, 1, width][direction]
  is_off = (direction == 1 and anchor % width == 0) or (direction == 2 and target % width == 0)
  if is_off or not has(homes, target) {
    entered & (@far_sides[direction] | ~puzzle.floor | own) != 0
  } else {
    entered == puzzle.cells_of(target, shape) & ~own and entered & @far_sides[direction] == 0
  }
}

// A shape that has no room for the step anywhere needs every cell, so it never makes it.
fn entered_by(shape: Shape, width: Int, down: Int, right: Int) -> u64 {
  for anchor in 0..max_cells {
    target = anchor + down * width + right
    if has(shape.homes, anchor)
        and has(shape.homes, target)
        and 0 <= anchor % width + right < width {
      return ((shape.outline.cells << target) & ~(shape.outline.cells << anchor)).rotate_right(
        anchor
      )
    }
  }

  u64.max_value()
}

// Returns a node for a search to start from.
pub inline fn Slider.node_of(self, position: Arrangement) -> Node {
  proved require is_legal(@puzzle, position)
  claim result.position() == position and every metric: Metric { @starts_awake(metric, result) }

  proof rules.filling_none_or_all(@puzzle, position)
  var cells = ~@floor, rest = position
  while rest.anchors != 0 {
    invariant rest.is_part_of(@bits, position)
    invariant cells == rules.filled_apart_from(@puzzle, position, rest.anchors)

    spec waiting = rest.anchors
    (anchor, shape) = rest.take_first(@bits)
    proof rules.filling_one_more(@puzzle, position, waiting, anchor)
    cells |= @tables.outlines[shape] <<% anchor
  }

  node = Node {
    anchors: position.anchors,
    shape_fields: position.shape_fields,
    filled: cells,
    asleep: 0,
  }

  prove every metric: Metric { @starts_awake(metric, node) } by { waking(self, metric, node) }
  node
}

// Adds the nodes' neighbors that are awake to `out`, in the order of `neighbors_of`. A search has
// to keep to one metric, and expand the first node that it gets for each arrangement, in order.
pub inline fn Slider.expand(
  self,
  metric: Metric,
  nodes: [Node],
  edit scratch: Scratch,
  edit out: List<Node>,
) {
  proved require every node in nodes { @holds(metric, node) }

  // Each node that it adds is a neighbor, and it leaves out only slides that are asleep.
  claim (old out).is_prefix_of(out) and @is_expansion(metric, nodes, out[old out.size..])

  proof expanding_nothing(self, metric, nodes[..0], out[out.size..])
  var done: Size = 0
  while done < nodes.size {
    // Cutting the nodes into groups changes neither the children nor their order.
    invariant @is_expansion(metric, nodes[..done], out[old out.size..])

    spec before = out
    group = nodes[done..min(done + group_size, nodes.size)]
    if metric == :steps and @block_count <= max_quick_blocks {
      @expand_steps(group, edit scratch, edit out)
    } else {
      @expand_slides(metric, group, edit scratch, edit out)
    }

    proof expanding_more(
      self,
      metric,
      nodes[..done],
      before[old out.size..],
      group,
      out[before.size..],
    )
    done += group.size
  }
}

data NodeRow { anchors: Row, shape_fields: Row, filled: Row, asleep: Row }

inline fn NodeRow.at(nodes: [Node], at: Size) -> NodeRow {
  require at + lanes <= nodes.size
  claim every k in 0..8 { result.node(k) == nodes[at + k] }

  var anchors: Row = [0; lanes], shape_fields: Row = [0; lanes]
  var filled: Row = [0; lanes], asleep: Row = [0; lanes]
  for k in 0..lanes { anchors[k] = nodes[at + k].anchors }
  for k in 0..lanes { shape_fields[k] = nodes[at + k].shape_fields }
  for k in 0..lanes { filled[k] = nodes[at + k].filled }
  for k in 0..lanes { asleep[k] = nodes[at + k].asleep }
  NodeRow { anchors, shape_fields, filled, asleep }
}

// The last row may have lanes to spare, which get whatever was picked before.
inline fn Scratch.node_row(edit self, nodes: [Node], at: Size) -> NodeRow {
  claim every k in 0..8 { at + k >= nodes.size or result.node(k) == nodes[at + k] }

  is_whole = at + lanes <= nodes.size
  if not is_whole {
    for k, node in nodes[at..] { @picked[k] = node }
  }

  NodeRow.at(if is_whole { nodes[at..] } else { @picked[..] }, 0)
}

inline fn NodeRow.add_to(self, edit out: List<Node>, count: Size) {
  proved require count <= lanes
  claim out.size == old out.size + count and (old out).is_prefix_of(out)
  claim every i in old out.size..out.size { out[i] == @node(i - old out.size) }

  var nodes = [no_node; lanes]
  for k in 0..lanes {
    nodes[k] = Node {
      anchors: @anchors[k],
      shape_fields: @shape_fields[k],
      filled: @filled[k],
      asleep: @asleep[k],
    }
  }

  size = out.size + count
  out.extend(nodes)
  out.truncate(size)
}

// Goes through each lane's blocks in reading order.
data Scan { anchors_left: Row, fields: Row, barred: [Row; 4] }

inline fn Slider.scan(self, row: NodeRow) -> Scan {
  claim @has_scanned(result, row, 0)

  Scan { anchors_left: row.anchors, fields: row.shape_fields, barred: @barred(row.filled) }
}

// Returns the anchors of the blocks that have `_count` before them, and a bit for each direction in
// which they can step.
inline fn Slider.next_blocks(
  self,
  edit scan: Scan,
  _row: ProofOnly<NodeRow>,
  _count: Size,
) -> (Row, Row) {
  proved require @has_scanned(scan, _row, _count)
  claim @has_scanned(scan, _row, _count + 1)
  claim every k in 0..8 {
    Int(result.0[k]) == nth_anchor(_row.node(k).position(), @bits, _count)
      and @are_directions(result.1[k], _row.node(k), _count)
  }

  anchors = lowest_bits(scan.anchors_left)
  shapes = row_of(k => scan.fields[k] & ((u64(1) << @bits) - 1))
  directions = @open_directions(scan.barred, anchors, shapes)
  scan.anchors_left = row_of(k => scan.anchors_left[k] & (scan.anchors_left[k] -% 1))
  scan.fields = row_of(k => scan.fields[k] >> @bits)
  (anchors, directions)
}

// Returns the cells that a step in each direction can't enter.
inline fn Slider.barred(self, cells: Row) -> [Row; 4] {
  claim @are_barred(result, cells)

  var barred = [[u64(0); lanes]; 4]
  for direction in 0..4 {
    barred[direction] = row_of(k => cells[k] | @tables.far_sides[direction])
  }

  barred
}

inline fn Slider.open_directions(self, barred: [Row; 4], anchors: Row, shapes: Row) -> Row {
  claim every k in 0..8 {
    result[k] < 16 and every direction in 0..4 {
      has(result[k], direction)
        == @is_clear(barred[direction][k], shift(anchors[k]), Int(shapes[k] & 15), direction)
    }
  }

  var directions: Row = [0; lanes]
  for direction in 0..4 {
    invariant every k in 0..8 {
      directions[k] < 16 and every d in 0..4 {
        has(directions[k], d)
          == (d < direction and @is_clear(barred[d][k], shift(anchors[k]), Int(shapes[k] & 15), d))
      }
    }

    entered = look_up(@tables.entered[direction], shapes)
    directions = row_of(k => {
      is_open = entered[k].rotate_left(shift(anchors[k])) & barred[direction][k] == 0
      if is_open { directions[k] | (u64(1) << direction) } else { directions[k] }
    })
  }

  directions
}

inline fn look_up(by_shape: ByShape, shapes: Row) -> Row {
  claim every k in 0..8 { result[k] == by_shape[Int(shapes[k] & 15)] }

  table = copy by_shape
  row_of(k => table[Int(shapes[k] & 15)])
}

// Returns a bit for each of the row's nodes that has something pending.
inline fn Scratch.set_pending(edit self, at: Size, pending: Row) -> u64 {
  require at + lanes <= group_size
  claim every i in 0..64 {
    @pending[i] == if at <= i < at + lanes { pending[i - at] } else { (old @pending)[i] }
  }

  claim every i in 0..64 {
    has(result, i) == (at <= i < at + lanes and @pending[i] != 0)
  }

  store_row(edit @pending, at, pending)
  var active: u64 = 0
  for k in 0..lanes {
    invariant every i in 0..64 { has(active, i) == (i < k and pending[i] != 0) }

    active |= if pending[k] != 0 { u64(1) << k } else { 0 }
  }

  active <<% at
}

// Goes through the pending bits of each active node. `passed` has those of the first that it's
// done.
data PendingWalk { active: u64, passed: u64 = 0, picks: ProofOnly<List<Pick>> = proof_only([]) }

inline fn PendingWalk.over(
  active: u64,
  node_count: Size,
  _pending: ProofOnly<[u64; group_size]>,
) -> PendingWalk {
  proved require node_count <= group_size
  proved require every i in 0..node_count { has(active, i) == (_pending[i] != 0) }
  claim result.is_through(_pending, node_count) and result.picks.is_empty()

  kept = if node_count < group_size { active & (only(node_count) - 1) } else { active }
  PendingWalk { active: kept }
}

// Returns a node's index, and its pending bits from the next one on.
inline fn PendingWalk.next(
  edit self,
  pending: [u64; group_size],
  _node_count: Size,
) -> (Cell, u64) {
  require @active != 0
  proved require @is_through(pending, _node_count)
  claim @is_through(pending, _node_count)
  claim result.1 != 0 and result.1 == pending[result.0] & ~(only(first(result.1)) - 1)
  claim @picks == old @picks + [Pick { index: result.0, bit: first(result.1) }]
  claim is_pending(pending, _node_count, result.0, first(result.1))

  index = first(@active)
  left = pending[index] & ~@passed
  is_last = left & (left -% 1) == 0
  @passed = (left ^ (left -% 1)) & mask_if(not is_last)
  @active &= @active - u64(Int(is_last))
  @picks = proof_only(@picks + [Pick { index, bit: left.trailing_zeros() }])
  proof walking_on(old self, self, pending, _node_count, left)
  (index, left)
}

// Takes out the field at one offset, and puts one in at another.
inline fn moved_field(word: u64, bits: FieldBits, from: u64, to: u64, value: u64) -> u64 {
  claim result == field_moved(word, bits, from, to, value)

  others = arrangement.remove_field(word, bits, shift(from))
  arrangement.insert_field(others, bits, shift(to), Int(value & 15))
}

inline fn mask_if(is_true: Bool) -> u64 {
  claim result == if is_true { u64.max_value() } else { 0 }

  u64(0) -% u64(Int(is_true))
}
