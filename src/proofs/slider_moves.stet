// Why the lanes' slides of any length are the right ones, and why the others may sleep.
part of slider

// The cells that a block may use without waking.
spec fn Slider.quiet_room(self, node: Node, from: Int) -> Cells {
  cells_at(@puzzle, node.position(), from) | (node.asleep & ~filled(@puzzle, node.position()))
}

spec fn Slider.slide_sleeps(self, node: Node, from: Int, to: Int) -> Bool {
  (shape, room) = (node.position().block_at(@bits, from), @quiet_room(node, from))
  not has(node.filled, from)
    or (has(node.asleep, from)
      and fits(@puzzle, shape, room, to)
      and can_travel(@puzzle, shape, room, from, to))
}

spec fn Node.unmarked(self) -> Node { Node { ..self, filled: @filled | @anchors } }

// The anchors of those of a node's first blocks that can step.
spec fn Slider.loose_among(self, node: Node, count: Int) -> Cells {
  opaque

  claim if count <= 0 { result == 0 }

  if count <= 0 { return 0 }
  before = @loose_among(node, count - 1)
  anchor = nth_anchor(node.position(), @bits, count - 1) % 64
  if any direction in 0..4 { @is_open(node, count - 1, direction) } {
    before | only(anchor)
  } else {
    before
  }
}

spec fn Slider.unmarked_loose(self, node: Node) -> Cells {
  @loose_among(node.unmarked(), @block_count) & node.filled
}

proof fn one_more_loose(slider: Slider, node: Node, count: Int, anchor: u64, directions: u64) {
  require count >= 0,
    slider.are_directions(directions, node, count),
    Int(anchor) == nth_anchor(node.position(), slider.bits, count)
  claim slider.loose_among(node, count + 1)
    == if directions != 0 {
      slider.loose_among(node, count) | bit(anchor)
    } else {
      slider.loose_among(node, count)
    }

  prove (directions != 0)
    == (has(directions, 0)
      or has(directions, 1)
      or has(directions, 2)
      or has(directions, 3)) by bits
}

proof fn counting_loose(slider: Slider, node: Node, count: Int) {
  require is_legal(slider.puzzle, node.position()), 0 <= count <= slider.block_count
  claim slider.loose_among(node, count) & ~node.anchors == 0
  claim every j in 0..count {
    every direction in 0..4 {
      if slider.is_open(node, j, direction) {
        has(slider.loose_among(node, count), nth_anchor(node.position(), slider.bits, j))
      }
    }
  }

  if count > 0 {
    counting_loose(slider, node, count - 1)
    counting_off(node.position(), slider.bits, count - 1)
  }
}

// Says that a set has the anchor of each block that has a slide that's awake.
spec fn Slider.has_the_awake(self, metric: Metric, node: Node, anchors: Cells) -> Bool {
  opaque

  every from in 0..64 {
    every to in 0..64 {
      if @is_awake(metric, node, from, to) { has(anchors, from) }
    }
  }
}

proof fn loosening(slider: Slider, metric: Metric, node: Node) {
  require slider.holds(metric, node), not slider.is_quick(metric)
  claim slider.has_the_awake(metric, node, slider.unmarked_loose(node))
    and slider.unmarked_loose(node) & ~node.anchors == 0

  (puzzle, loose) = (slider.puzzle, slider.loose_among(node.unmarked(), slider.block_count))
  counting_loose(slider, node.unmarked(), slider.block_count)
  prove every from in 0..64 {
    every to in 0..64 {
      if can_slide(puzzle, :steps, node.position(), from, to) { has(loose, from) }
    }
  } by {
    direction = direction_to(puzzle, from, to)
    ranking(node.position(), slider.bits, from)
    opening(slider, node.unmarked(), rank(node.anchors, from), direction)
  }

  prove every from in 0..64 {
    if not has(loose, from) {
      every to in 0..64 { not can_slide(puzzle, metric, node.position(), from, to) }
    }
  } by {
    rules.having_no_step(puzzle, metric, node.position(), from)
  }
}

spec fn Slider.offset_of(self, anchors: Cells, anchor: u64) -> u64 {
  u64((anchors & (bit(anchor) - 1)).count_ones() * @bits)
}

spec fn Slider.shape_from(self, fields: u64, offset: u64) -> u64 {
  (fields >> shift(offset)) & ((u64(1) << @bits) - 1)
}

// What a lane reads of a block is what the rules say of it.
proof fn reading_a_lane(slider: Slider, metric: Metric, node: Node, from: Cell) {
  require slider.holds(metric, node), has(node.anchors, from)
  claim node.filled | node.anchors == filled(slider.puzzle, node.position())
  claim is_home(slider.puzzle, node.position().block_at(slider.bits, from), from)
  claim slider.tables.fit_shape(slider.puzzle, node.position().block_at(slider.bits, from))
  claim slider.offset_of(node.anchors, u64(from)) == u64(rank(node.anchors, from) * slider.bits)
  claim slider.shape_from(node.shape_fields, slider.offset_of(node.anchors, u64(from)))
    == u64(node.position().block_at(slider.bits, from))
  claim slider.tables.outlines[node.position().block_at(slider.bits, from)] <<% from
    == cells_at(slider.puzzle, node.position(), from)
  claim (node.asleep & only(from) != 0) == has(node.asleep, from) by bits

  arrangement.reading_a_block(node.position(), slider.bits, from)
}

spec fn without_first(cells: Cells, count: Int) -> Cells {
  if count <= 0 { return cells }
  before = without_first(cells, count - 1)
  before & (before -% 1)
}

// The homes at which the first cells of an outline are in the room.
spec fn narrowed(homes: Cells, outline: Cells, room: Cells, count: Int) -> Cells {
  if count <= 0 { return homes }
  offset = u64(without_first(outline, count - 1).trailing_zeros())
  narrowed(homes, outline, room, count - 1) & (room >> shift(offset))
}

proof fn dropping_a_cell(cells: Cells) {
  claim (cells & (cells -% 1)).count_ones() == max(cells.count_ones() - 1, 0) by bits
  claim cells == 0 or has(cells, cells.trailing_zeros()) by bits
  claim every cell in 0..64 {
    has(cells & (cells -% 1), cell) == (has(cells, cell) and cell != cells.trailing_zeros())
  } by bits

  claim (cells.count_ones() == 0) == (cells == 0)
    and (cells != 0 or cells.trailing_zeros() == 64) by bits
}

proof fn narrowing(homes: Cells, outline: Cells, room: Cells, count: Int, anchor: Cell) {
  require has(outline, 0), count >= 0
  claim without_first(outline, count).count_ones() == max(outline.count_ones() - count, 0)
  claim every offset in 0..64 {
    not has(without_first(outline, count), offset) or has(outline, offset)
  }

  claim has(narrowed(homes, outline, room, count), anchor)
    == (has(homes, anchor) and every offset in 0..64 {
      if has(outline, offset) and not has(without_first(outline, count), offset) {
        has(room, anchor + offset)
      }
    })

  if count > 0 {
    narrowing(homes, outline, room, count - 1, anchor)
    left = without_first(outline, count - 1)
    dropping_a_cell(left)
    offset = shift(u64(left.trailing_zeros()))
    prove has(outline, offset) and not has(without_first(outline, count), offset)
    grid.combining(narrowed(homes, outline, room, count - 1), room >> offset)
  }
}

proof fn narrowing_all(slider: Slider, shape: ShapeId, room: Cells) {
  require slider.tables.fit_shape(slider.puzzle, shape)
  claim every anchor in 0..64 {
    has(slider.places(shape, room), anchor) == fits(slider.puzzle, shape, room, anchor)
  } by {
    tables = slider.tables
    narrowing(tables.homes[shape], tables.outlines[shape], room, tables.largest_shape, anchor)
    dropping_a_cell(without_first(tables.outlines[shape], tables.largest_shape))
    moves.fitting_cell_by_cell(slider.puzzle, shape, room, anchor)
  }
}

spec fn Slider.places(self, shape: ShapeId, room: Cells) -> Cells {
  narrowed(@tables.homes[shape], @tables.outlines[shape], room, @tables.largest_shape)
}

spec fn is_within_flood(grid: Grid, from: Cells, open: Cells, cells: Cells) -> Bool {
  opaque

  claim if cells == from { result }

  from & ~cells == 0 and every other: Cells {
    if grid.holds_flood(from, open, other) { cells & ~other == 0 }
  }
}

spec fn is_flooded(grid: Grid, metric: Metric, from: Cells, open: Cells, reached: Cells) -> Bool {
  match metric {
    :steps => reached == from | (grid.neighbors(from) & open & ~from)
    :moves => is_spreading(grid, from, open, reached, 0)
  }
}

// Says that only the ring can lead a flood any farther.
spec fn is_spreading(grid: Grid, from: Cells, open: Cells, reached: Cells, ring: Cells) -> Bool {
  opaque

  is_within_flood(grid, from, open, reached)
    and ring & ~reached == 0
    and grid.neighbors(reached & ~ring) & open & ~reached == 0
}

spec fn spreads(grid: Grid, from: Cells, open: Cells, reached: Cells, ring: Cells) -> Bool {
  next = grid.neighbors(ring) & open & ~reached
  is_spreading(grid, from, open, reached | next, next)
}

spec fn Floods.are_spreading(self, grid: Grid, from: Row, open: Row, quietly_open: Row) -> Bool {
  every k in 0..8 {
    is_spreading(grid, from[k], open[k], @reached[k], @ring[k])
      and is_within_flood(grid, from[k], quietly_open[k], @quietly_reached[k])
  }
}

proof fn spreading(cells: Grid, from: Cells, open: Cells, reached: Cells, ring: Cells) {
  require is_spreading(cells, from, open, reached, ring)
  claim spreads(cells, from, open, reached, ring)

  (inner, outer, whole) =
    (cells.neighbors(reached & ~ring), cells.neighbors(ring), cells.neighbors(reached))
  prove (reached & ~ring) | ring == reached by bits
  grid.joining_neighbors(cells, reached & ~ring, ring)
  next = outer & open & ~reached
  prove whole == inner | outer and inner & open & ~reached == 0
  prove reached | next == reached | (whole & open) and (reached | next) & ~next == reached by bits
  prove next & ~(reached | next) == 0 and whole & open & ~(reached | next) == 0 by bits
  spreading_quietly(cells, from, open, reached)
}

proof fn spreading_quietly(cells: Grid, from: Cells, open: Cells, reached: Cells) {
  require is_within_flood(cells, from, open, reached)
  claim is_within_flood(cells, from, open, reached | (cells.neighbors(reached) & open))

  prove every other: Cells {
    if cells.holds_flood(from, open, other) {
      (reached | (cells.neighbors(reached) & open)) & ~other == 0
    }
  } by {
    grid.flood_stays_in(cells, from, open, reached, other)
  }
}

// Says that a block can slide to each target, and that its other slides are asleep.
spec fn Slider.are_targets(self, metric: Metric, node: Node, from: Int, targets: Cells) -> Bool {
  opaque

  0 <= from < 64 and every to in 0..64 {
    if has(targets, to) {
      can_slide(@puzzle, metric, node.position(), from, to)
    } else {
      not @is_awake(metric, node, from, to)
    }
  }
}

proof fn targeting(
  slider: Slider,
  metric: Metric,
  node: Node,
  from: Cell,
  quiet: Cells,
  open: Cells,
  quietly_open: Cells,
  reached: Cells,
  quietly_reached: Cells,
) {
  require slider.holds(metric, node), not slider.is_quick(metric), has(node.anchors, from)
  require quiet == if has(node.asleep, from) { slider.quiet_room(node, from) } else { 0 }
  require open == slider.places(
    node.position().block_at(slider.bits, from),
    room_for(slider.puzzle, node.position(), from),
  )
  require quietly_open == slider.places(node.position().block_at(slider.bits, from), quiet)
  require is_flooded(slider.grid, metric, only(from), open, reached),
    is_within_flood(slider.grid, only(from), quietly_open, quietly_reached)
  claim slider.are_targets(metric, node, from, reached & ~quietly_reached)

  (puzzle, position) = (slider.puzzle, node.position())
  (shape, room) = (position.block_at(slider.bits, from), room_for(puzzle, position, from))
  rules.lifting_a_block(puzzle, position, from)
  narrowing_all(slider, shape, room)
  narrowing_all(slider, shape, quiet)
  reaching(slider, metric, position, from, open, reached)
  moves.staying_in_range(puzzle, shape, quiet, from, quietly_open, quietly_reached)
  prove has(quietly_reached, from)
  prove every to in 0..64 {
    if has(quietly_reached, to) and to != from { slider.sleeps(metric, node, from, to) }
  }
}

proof fn reaching(
  slider: Slider,
  metric: Metric,
  position: Arrangement,
  from: Cell,
  open: Cells,
  reached: Cells,
) {
  require has(open, from), is_flooded(slider.grid, metric, only(from), open, reached)
  require every anchor in 0..64 {
    has(open, anchor) == fits(
      slider.puzzle,
      position.block_at(slider.bits, from),
      room_for(slider.puzzle, position, from),
      anchor,
    )
  }

  claim every to in 0..64 {
    to == from or has(reached, to) == can_slide(slider.puzzle, metric, position, from, to)
  }

  puzzle = slider.puzzle
  match metric {
    :steps => rules.adjacent_cells(puzzle, only(from))
    :moves => {
      prove reached & ~0 == reached
      moves.flooding(
        puzzle,
        position.block_at(slider.bits, from),
        room_for(puzzle, position, from),
        from,
        open,
        reached,
      )
    }
  }
}

spec fn Scratch.has_block(self, at: Int, nodes: [Node], pick: Pick) -> Bool {
  0 <= at < group_size
    and 0 <= pick.index < nodes.size
    and @picked[at] == nodes[pick.index]
    and Int(@picked_masks[at]) == pick.index
    and @picked_left[at].trailing_zeros() == pick.bit
}

spec fn is_block(nodes: [Node], pick: Pick) -> Bool {
  0 <= pick.index < nodes.size and 0 <= pick.bit < 64 and has(nodes[pick.index].anchors, pick.bit)
}

spec fn Slider.has_targets(
  self,
  metric: Metric,
  scratch: Scratch,
  at: Int,
  nodes: [Node],
  pick: Pick,
) -> Bool {
  0 <= at < group_size
    and is_block(nodes, pick)
    and Int(scratch.picked_masks[at]) == pick.index
    and Int(scratch.picked_anchors[at]) == pick.bit
    and @are_targets(metric, nodes[pick.index], pick.bit, scratch.picked_left[at])
}

spec fn Mover.slide_to(self, to: Int) -> Slide {
  Slide { index: Int(@index), from: Int(@anchor), to }
}

// Says that the movers are in order, and that each has a slide to make.
spec fn Slider.are_movers(self, metric: Metric, nodes: [Node], movers: [Mover]) -> Bool {
  opaque

  every j in 0..movers.size {
    Int(movers[j].index) < nodes.size
      and movers[j].anchor < 64
      and movers[j].targets != 0
      and @are_targets(metric, nodes[movers[j].index], movers[j].anchor, movers[j].targets)
      and every i in 0..j {
        (movers[i].index, movers[i].anchor) < (movers[j].index, movers[j].anchor)
      }
  }
}

spec fn has_mover(movers: [Mover], index: Int, anchor: Int) -> Bool {
  any j in 0..movers.size {
    Int(movers[j].index) == index and Int(movers[j].anchor) == anchor
  }
}

spec fn Slider.lists_movers(
  self,
  metric: Metric,
  nodes: [Node],
  picks: [Pick],
  movers: [Mover],
) -> Bool {
  opaque

  @are_movers(metric, nodes, movers)
    and (every j in 0..movers.size { is_picked(picks, movers[j].index, movers[j].anchor) })
    and every i in 0..picks.size {
      is_block(nodes, picks[i])
        and (has_mover(movers, picks[i].index, picks[i].bit)
          or @are_targets(metric, nodes[picks[i].index], picks[i].bit, 0))
    }
}

spec fn Slider.are_all_movers(self, metric: Metric, nodes: [Node], movers: [Mover]) -> Bool {
  @are_movers(metric, nodes, movers) and every index in 0..nodes.size {
    every from in 0..64 {
      every to in 0..64 {
        if @is_awake(metric, nodes[index], from, to) { has_mover(movers, index, from) }
      }
    }
  }
}

proof fn listing_a_mover(
  slider: Slider,
  metric: Metric,
  nodes: [Node],
  pending: [u64; group_size],
  picks: [Pick],
  at: Int,
  listed: [Mover],
  mover: Mover,
  longer: [Mover],
) {
  require 0 <= at < picks.size,
    are_picks(pending, nodes.size, picks),
    slider.lists_movers(metric, nodes, picks[..at], listed)
  require is_block(nodes, picks[at]),
    Int(mover.index) == picks[at].index,
    Int(mover.anchor) == picks[at].bit
  require slider.are_targets(metric, nodes[mover.index], mover.anchor, mover.targets)
  require longer == if mover.targets != 0 { listed + [mover] } else { listed }
  claim slider.lists_movers(metric, nodes, picks[..at + 1], longer)
}

proof fn listing_all_movers(
  slider: Slider,
  metric: Metric,
  nodes: [Node],
  pending: [u64; group_size],
  picks: [Pick],
  movers: [Mover],
) {
  require nodes.size <= group_size,
    are_all_picks(pending, nodes.size, picks),
    slider.lists_movers(metric, nodes, picks, movers)
  require every i in 0..nodes.size { slider.has_the_awake(metric, nodes[i], pending[i]) }
  claim slider.are_all_movers(metric, nodes, movers)

  prove every index in 0..nodes.size {
    every from in 0..64 {
      every to in 0..64 {
        if slider.is_awake(metric, nodes[index], from, to) { has_mover(movers, index, from) }
      }
    }
  } by {
    prove has(pending[index], from) and is_picked(picks, index, from)
    prove not slider.are_targets(metric, nodes[index], from, 0)
  }
}

proof fn listing_the_awake(
  slider: Slider,
  metric: Metric,
  nodes: [Node],
  movers: [Mover],
  moving: [u64; group_size],
) {
  require nodes.size <= group_size, slider.are_all_movers(metric, nodes, movers)
  require every mover in movers { mover.index < 64 and has(moving[mover.index], mover.anchor) }
  claim every i in 0..nodes.size { slider.has_the_awake(metric, nodes[i], moving[i]) }
}

spec fn has_slide(slides: [Slide], index: Int, from: Int, to: Int) -> Bool {
  any i in 0..slides.size {
    slides[i].index == index and slides[i].from == from and slides[i].to == to
  }
}

// Says that the slides so far are in order, and have every target that the turn has passed.
spec fn Turn.is_among(self, movers: [Mover]) -> Bool {
  opaque

  @mover <= movers.size
    and are_in_order(@slides)
    and @made & (@made +% 1) == 0
    and (@mover == movers.size
      or (movers[@mover].targets & ~@made != 0 and every i in 0..@slides.size {
        (@slides[i].index, @slides[i].from)
          <= (Int(movers[@mover].index), Int(movers[@mover].anchor))
      }))
    and every j in 0..movers.size {
      every to in 0..64 {
        if has(movers[j].targets, to) and (j < @mover or (j == @mover and has(@made, to))) {
          has_slide(@slides, movers[j].index, movers[j].anchor, to)
        }
      }
    }
}

proof fn taking_a_turn(
  slider: Slider,
  metric: Metric,
  nodes: [Node],
  movers: [Mover],
  before: Turn,
  after: Turn,
  left: Cells,
) {
  require slider.are_movers(metric, nodes, movers),
    before.is_among(movers),
    before.mover < movers.size
  require left == movers[before.mover].targets & ~before.made
  require after.slides == before.slides + [movers[before.mover].slide_to(left.trailing_zeros())]
  require if left & (left -% 1) == 0 {
    after.made == 0 and after.mover == before.mover + 1
  } else {
    after.made == left ^ (left -% 1) and after.mover == before.mover
  }

  claim after.is_among(movers) and after.slides[before.slides.size].is_within(nodes.size)
  claim can_slide(
    slider.puzzle,
    metric,
    nodes[movers[before.mover].index].position(),
    movers[before.mover].anchor,
    left.trailing_zeros(),
  )

  mover = movers[before.mover]
  passing_a_bit(mover.targets, before.made, left)
  prove slider.are_targets(metric, nodes[mover.index], mover.anchor, mover.targets)
    and has(mover.targets, first(left))
  prove after.slides[before.slides.size] == mover.slide_to(first(left))
  prove are_in_order(after.slides)
}

// Says that a place in the scratch space has all that's needed to make a slide.
spec fn Slider.is_set(
  self,
  metric: Metric,
  scratch: Scratch,
  at: Int,
  nodes: [Node],
  slide: Slide,
) -> Bool {
  0 <= at < group_size
    and slide.is_within(nodes.size)
    and scratch.picked[at] == nodes[slide.index]
    and Int(scratch.picked_anchors[at]) == slide.from
    and scratch.picked_left[at].trailing_zeros() == slide.to
    and can_slide(@puzzle, metric, nodes[slide.index].position(), slide.from, slide.to)
    and @has_the_awake(metric, nodes[slide.index], scratch.picked_masks[at])
}

spec fn Slider.is_slid(self, metric: Metric, nodes: [Node], slide: Slide, child: Node) -> Bool {
  slide.is_within(nodes.size) and @is_child(metric, nodes[slide.index], slide.from, slide.to, child)
}

// Says that the nodes of `out` from `start` on are what the first slides make.
spec fn Slider.are_slid(
  self,
  metric: Metric,
  nodes: [Node],
  slides: [Slide],
  out: [Node],
  start: Size,
) -> Bool {
  out.size <= start + slides.size
    and every i in start..out.size { @is_slid(metric, nodes, slides[i - start], out[i]) }
}

proof fn making_all_slides(
  slider: Slider,
  metric: Metric,
  nodes: [Node],
  movers: [Mover],
  turn: Turn,
  out: [Node],
  start: Size,
) {
  require slider.are_all_movers(metric, nodes, movers),
    turn.is_among(movers),
    turn.mover >= movers.size
  require out.size == start + turn.slides.size,
    slider.are_slid(metric, nodes, turn.slides, out, start)
  claim slider.is_expansion(metric, nodes, out[start..])

  prove every j in 0..movers.size {
    every to in 0..64 {
      if Int(movers[j].index) < nodes.size
          and slider.is_awake(metric, nodes[movers[j].index], movers[j].anchor, to) {
        has_slide(turn.slides, movers[j].index, movers[j].anchor, to)
      }
    }
  } by {
    prove slider.are_targets(metric, nodes[movers[j].index], movers[j].anchor, movers[j].targets)
      and has(movers[j].targets, to)
  }

  prove slider.covers(metric, nodes, turn.slides)
}

// One lane of `after_slides`.
spec fn Slider.after_slide(
  self,
  metric: Metric,
  marked: Node,
  anchor: u64,
  target: u64,
  awake: Cells,
) -> Node {
  opaque

  node = marked.unmarked()
  from = @offset_of(node.anchors, anchor)
  shape = @shape_from(node.shape_fields, from)
  outline = @tables.outlines[Int(shape & 15)]
  others = node.anchors ^ bit(anchor)
  cells = outline <<% shift(target)
  mark = bit(target) & mask_if(metric == :moves)
  is_one_step = @grid.neighbors(bit(anchor)) & bit(target) != 0
  Node {
    anchors: others | bit(target),
    shape_fields: field_moved(node.shape_fields, @bits, from, @offset_of(others, target), shape),
    filled: node.filled ^ (outline <<% shift(anchor)) ^ cells ^ mark,
    asleep: (if is_one_step { ~(node.filled | cells) } else { 0 })
      | (others & (~awake | (bit(anchor) - 1))),
  }
}

// The cells that are empty both before a single step and after it.
spec fn Slider.quiet_after(self, position: Arrangement, from: Cell, to: Cell) -> Cells {
  cells = footprint(@puzzle, position.block_at(@bits, from), to)
  if are_adjacent(@puzzle, from, to) { ~(filled(@puzzle, position) | cells) } else { 0 }
}

// What a lane makes is the slide of the rules.
proof fn sliding(
  slider: Slider,
  metric: Metric,
  node: Node,
  from: Cell,
  to: Cell,
  awake: Cells,
  child: Node,
) {
  require slider.holds(metric, node), can_slide(slider.puzzle, metric, node.position(), from, to)
  require child == slider.after_slide(metric, node, u64(from), u64(to), awake)
  claim child.position() == slid(slider.puzzle, node.position(), from, to)
  claim child.filled
    == filled(slider.puzzle, child.position()) ^ (if metric == :moves { only(to) } else { 0 })
  claim child.asleep
    == slider.quiet_after(node.position(), from, to)
      | ((node.anchors ^ only(from)) & (~awake | (only(from) - 1)))

  (puzzle, position) = (slider.puzzle, node.position())
  shape = position.block_at(slider.bits, from)
  reading_a_lane(slider, metric, node, from)
  rules.putting_a_block(puzzle, position, from, to)
  rules.toggling_cells(puzzle, position, from, to)
  moving_a_field(position, slider.bits, from, to, shape)
  prove bit(u64(from)) == only(from) and bit(u64(to)) == only(to) and Int(u64(shape) & 15) == shape
  prove slider.tables.outlines[shape] <<% to == footprint(puzzle, shape, to)
  prove only(to) & mask_if(metric == :moves) == if metric == :moves { only(to) } else { 0 }
  around = slider.grid.neighbors(only(from))
  prove (around & only(to) != 0) == has(around, to) by bits
  prove has(around, to) == are_adjacent(puzzle, from, to)
  prove slid(puzzle, position, from, to)
    == position.minus(slider.bits, from).plus(slider.bits, to, shape)
}

// Only a block that has just made a move is marked, and the quiet cells are empty.
proof fn marking(
  full: Cells,
  anchors: Cells,
  to: Cell,
  mark: Cells,
  quiet: Cells,
  sleepers: Cells,
) {
  require anchors & ~full == 0,
    has(anchors, to),
    mark == 0 or mark == only(to),
    quiet & full == 0,
    sleepers & ~anchors == 0
  claim (full ^ mark) | anchors == full by bits
  claim (quiet | sleepers) & ~full == quiet by bits
  claim every a in 0..64 {
    not has(anchors, a) or has(full ^ mark, a) or (a == to and mark != 0)
  } by bits

  claim every a in 0..64 {
    not has(anchors, a) or has(quiet | sleepers, a) == has(sleepers, a)
  } by bits
}

proof fn choosing_sleepers(anchors: Cells, from: Cell, awake: Cells, sleepers: Cells) {
  require has(anchors, from), sleepers == (anchors ^ only(from)) & (~awake | (only(from) - 1))
  claim sleepers & ~(anchors & ~only(from)) == 0 by bits
  claim every a in 0..64 {
    not has(sleepers, a) or (has(anchors, a) and a != from and (a < from or not has(awake, a)))
  } by bits
}

// A slide that needs only quiet cells could have been made first.
proof fn sliding_quietly(
  slider: Slider,
  metric: Metric,
  position: Arrangement,
  from: Cell,
  to: Cell,
  a: Cell,
  b: Cell,
  room: Cells,
) {
  require is_legal(slider.puzzle, position),
    can_slide(slider.puzzle, metric, position, from, to),
    has(position.anchors, a),
    a != from
  require can_slide(slider.puzzle, metric, slid(slider.puzzle, position, from, to), a, b)
  require room == cells_at(slider.puzzle, position, a) | slider.quiet_after(position, from, to)
  require fits(slider.puzzle, position.block_at(slider.bits, a), room, b),
    can_travel(slider.puzzle, position.block_at(slider.bits, a), room, a, b)
  claim can_slide(slider.puzzle, metric, position, a, b)
  claim is_neighbor(
    slider.puzzle,
    metric,
    slid(slider.puzzle, position, a, b),
    slid(slider.puzzle, slid(slider.puzzle, position, from, to), a, b),
  )

  (puzzle, shape) = (slider.puzzle, position.block_at(slider.bits, a))
  rules.lifting_a_block(puzzle, position, a)
  if not are_adjacent(puzzle, from, to) {
    prove room == footprint(puzzle, shape, a)
    rules.leaving_its_cells(puzzle, shape, a, b)
  }

  rules.having_more_room(puzzle, shape, room, room_for(puzzle, position, a), a, b)
  rules.changing_the_order(puzzle, metric, position, from, to, a, b)
}

proof fn excusing_slides(
  slider: Slider,
  metric: Metric,
  node: Node,
  from: Cell,
  to: Cell,
  awake: Cells,
  child: Node,
) {
  require not slider.is_quick(metric),
    slider.holds(metric, node),
    can_slide(slider.puzzle, metric, node.position(), from, to)
  require slider.has_the_awake(metric, node, awake),
    child == slider.after_slide(metric, node, u64(from), u64(to), awake)
  claim slider.is_child(metric, node, from, to, child)

  (puzzle, position) = (slider.puzzle, node.position())
  sliding(slider, metric, node, from, to, awake, child)
  rules.making_a_slide(puzzle, metric, position, from, to)
  rules.putting_a_block(puzzle, position, from, to)
  rules.sliding(puzzle, position, from, to)
  rules.anchors_are_filled(puzzle, child.position())
  (quiet, sleepers) = (
    slider.quiet_after(position, from, to),
    (node.anchors ^ only(from)) & (~awake | (only(from) - 1)),
  )
  choosing_sleepers(node.anchors, from, awake, sleepers)
  marking(
    filled(puzzle, child.position()),
    child.anchors,
    to,
    if metric == :moves { only(to) } else { 0 },
    quiet,
    sleepers,
  )
  prove every a in 0..64 {
    every b in 0..64 {
      if can_slide(puzzle, metric, child.position(), a, b) and slider.sleeps(metric, child, a, b) {
        slider.may_sleep(metric, node, from, a, b, slid(puzzle, child.position(), a, b))
      }
    }
  } by {
    if not has(child.filled, a) {
      prove a == to and metric == :moves
      rules.moving_again(puzzle, position, from, to, b)
      if b != from { rules.making_a_slide(puzzle, metric, position, from, b) }
    } else {
      prove has(sleepers, a)
        and a != to
        and child.position().block_at(slider.bits, a) == position.block_at(slider.bits, a)
      sliding_quietly(slider, metric, position, from, to, a, b, slider.quiet_room(child, a))
    }
  }
}

proof fn making_a_slide(
  slider: Slider,
  metric: Metric,
  scratch: Scratch,
  at: Int,
  nodes: [Node],
  slide: Slide,
  child: Node,
) {
  require not slider.is_quick(metric),
    slider.is_set(metric, scratch, at, nodes, slide),
    slider.holds(metric, nodes[slide.index])
  require child == slider.after_slide(
    metric,
    nodes[slide.index],
    u64(slide.from),
    u64(slide.to),
    scratch.picked_masks[at],
  )
  claim slider.is_slid(metric, nodes, slide, child)

  excusing_slides(
    slider,
    metric,
    nodes[slide.index],
    slide.from,
    slide.to,
    scratch.picked_masks[at],
    child,
  )
}
