// What a node means, and what the two ways of expanding one share.
part of slider

// Says that a node is of a legal arrangement, and knows which cells are filled.
pub spec fn Slider.holds(self, metric: Metric, node: Node) -> Bool {
  opaque

  claim if result { is_legal(@puzzle, node.position()) }

  is_legal(@puzzle, node.position())
    and node.filled | node.anchors == filled(@puzzle, node.position())
    and (not @is_quick(metric) or node.filled == filled(@puzzle, node.position()))
}

spec fn Slider.is_quick(self, metric: Metric) -> Bool {
  metric == :steps and @block_count <= max_quick_blocks
}

pub spec fn Slider.sleeps(self, metric: Metric, node: Node, from: Int, to: Int) -> Bool {
  opaque

  if @is_quick(metric) { @step_sleeps(node, from, to) } else { @slide_sleeps(node, from, to) }
}

pub spec fn Slider.is_awake(self, metric: Metric, node: Node, from: Int, to: Int) -> Bool {
  can_slide(@puzzle, metric, node.position(), from, to) and not @sleeps(metric, node, from, to)
}

// Says that a slide of the block at `from` makes the child, and that its sleeping slides may sleep.
pub spec fn Slider.is_child(
  self,
  metric: Metric,
  parent: Node,
  from: Int,
  to: Int,
  child: Node,
) -> Bool {
  opaque

  claim if result {
    can_slide(@puzzle, metric, parent.position(), from, to)
      and child.position() == slid(@puzzle, parent.position(), from, to)
      and @holds(metric, child)
  }

  can_slide(@puzzle, metric, parent.position(), from, to)
    and child.position() == slid(@puzzle, parent.position(), from, to)
    and @holds(metric, child)
    and every a in 0..64 {
      every b in 0..64 {
        if can_slide(@puzzle, metric, child.position(), a, b) and @sleeps(metric, child, a, b) {
          @may_sleep(metric, parent, from, a, b, slid(@puzzle, child.position(), a, b))
        }
      }
    }
}

// A child's slide from `a` to `b` may sleep if it leads back to the parent or to one of its
// neighbors. It also may if the two slides can be made in the other order, and that comes first.
pub spec fn Slider.may_sleep(
  self,
  metric: Metric,
  parent: Node,
  from: Int,
  a: Int,
  b: Int,
  next: Arrangement,
) -> Bool {
  next == parent.position()
    or is_neighbor(@puzzle, metric, parent.position(), next)
    or (can_slide(@puzzle, metric, parent.position(), a, b)
      and (a < from or @sleeps(metric, parent, a, b))
      and is_neighbor(@puzzle, metric, slid(@puzzle, parent.position(), a, b), next))
}

// A slide of one of the nodes that are being expanded.
pub spec data Slide { index: Int, from: Int, to: Int }
pub spec data Slides { list: List<Slide> }

pub spec fn Slide.is_within(self, count: Int) -> Bool {
  0 <= @index < count and 0 <= @from < 64 and 0 <= @to < 64
}

pub spec fn Slider.is_expansion(self, metric: Metric, nodes: [Node], children: [Node]) -> Bool {
  opaque

  any slides: Slides { @follows(metric, nodes, slides.list, children) }
}

// Says that there's a child for each slide, and a slide for each that's awake.
pub spec fn Slider.follows(
  self,
  metric: Metric,
  nodes: [Node],
  slides: [Slide],
  children: [Node],
) -> Bool {
  are_in_order(slides)
    and children.size == slides.size
    and (every i in 0..slides.size {
      slides[i].is_within(nodes.size)
        and @is_child(metric, nodes[slides[i].index], slides[i].from, slides[i].to, children[i])
    })
    and @covers(metric, nodes, slides)
}

pub spec fn Slider.covers(self, metric: Metric, nodes: [Node], slides: [Slide]) -> Bool {
  every index in 0..nodes.size {
    every from in 0..64 {
      every to in 0..64 {
        if @is_awake(metric, nodes[index], from, to) {
          any i in 0..slides.size {
            slides[i].index == index and slides[i].from == from and slides[i].to == to
          }
        }
      }
    }
  }
}

pub spec fn are_in_order(slides: [Slide]) -> Bool {
  every j in 0..slides.size {
    every i in 0..j {
      slides[i].index < slides[j].index
        or (slides[i].index == slides[j].index and slides[i].from <= slides[j].from)
    }
  }
}

pub proof fn following(
  slider: Slider,
  metric: Metric,
  nodes: [Node],
  slides: Slides,
  children: [Node],
) {
  require slider.follows(metric, nodes, slides.list, children)
  claim slider.is_expansion(metric, nodes, children)
}

pub proof fn expanding_nothing(slider: Slider, metric: Metric, nodes: [Node], children: [Node]) {
  require nodes.is_empty(), children.is_empty()
  claim slider.is_expansion(metric, nodes, children)

  following(slider, metric, nodes, Slides { list: [] }, children)
}

pub proof fn expanding_more(
  slider: Slider,
  metric: Metric,
  nodes: [Node],
  children: [Node],
  more: [Node],
  later: [Node],
) {
  require slider.is_expansion(metric, nodes, children), slider.is_expansion(metric, more, later)
  claim slider.is_expansion(metric, nodes + more, children + later)

  prove every a: Slides {
    every b: Slides {
      if slider.follows(metric, nodes, a.list, children)
          and slider.follows(metric, more, b.list, later) {
        slider.is_expansion(metric, nodes + more, children + later)
      }
    }
  } by {
    shifted = b.list.map(slide => Slide { ..slide, index: slide.index + nodes.size })
    both = Slides { list: a.list + shifted }
    prove every i in 0..a.list.size { both.list[i] == a.list[i] }
    prove every i in 0..b.list.size {
      both.list[a.list.size + i] == Slide { ..b.list[i], index: b.list[i].index + nodes.size }
    }

    prove slider.covers(metric, nodes + more, both.list)
  }
}

// Says that the tables are the puzzle's.
spec fn Tables.match_up(self, puzzle: Puzzle) -> Bool {
  (every direction in 0..4 {
    @strides[direction] == u64.wrap(stride_of(puzzle, direction))
  }) and every shape in 0..16 { shape >= puzzle.shapes.size or @fit_shape(puzzle, shape) }
}

spec fn Tables.fit_shape(self, puzzle: Puzzle, shape: ShapeId) -> Bool {
  shape < puzzle.shapes.size
    and @outlines[shape] == puzzle.shapes[shape].outline.cells
    and @homes[shape] == puzzle.shapes[shape].homes
    and @outlines[shape].count_ones() <= @largest_shape
    and every direction in 0..4 {
      every anchor in 0..64 { @fit_step(puzzle, shape, direction, anchor) }
    }
}

spec fn stride_of(puzzle: Puzzle, direction: Direction) -> Int {
  [-puzzle.grid.width, -1, 1, puzzle.grid.width][direction]
}

// Where a step takes an anchor, or -1 if it would go off the side.
spec fn step_target(puzzle: Puzzle, anchor: Cell, direction: Direction) -> Int {
  width = puzzle.grid.width
  is_off =
    (direction == 1 and anchor % width == 0) or (direction == 2 and (anchor + 1) % width == 0)
  if is_off { -1 } else { anchor + stride_of(puzzle, direction) }
}

// A step that stays in the tray enters just its new cells. Any other is barred by a side, a wall or
// the block itself.
spec fn Tables.fit_step(
  self,
  puzzle: Puzzle,
  shape: ShapeId,
  direction: Direction,
  anchor: Cell,
) -> Bool {
  opaque

  if not is_home(puzzle, shape, anchor) { return true }
  (own, target) = (footprint(puzzle, shape, anchor), step_target(puzzle, anchor, direction))
  entered = @entered[direction][shape].rotate_left(anchor)
  if is_home(puzzle, shape, target) {
    entered == footprint(puzzle, shape, target) & ~own and entered & @far_sides[direction] == 0
  } else {
    entered & (@far_sides[direction] | ~puzzle.floor | own) != 0
  }
}

spec fn direction_to(puzzle: Puzzle, from: Cell, to: Cell) -> Direction {
  claim if are_adjacent(puzzle, from, to) { step_target(puzzle, from, result) == to }

  if to == from - puzzle.grid.width {
    0
  } else if to == from + puzzle.grid.width {
    3
  } else if to < from {
    1
  } else {
    2
  }
}

proof fn heading(puzzle: Puzzle, from: Cell, to: Cell) {
  claim are_adjacent(puzzle, from, to)
    == any direction in 0..4 { step_target(puzzle, from, direction) == to }
  claim every direction in 0..4 {
    if step_target(puzzle, from, direction) == to { step_target(puzzle, to, 3 - direction) == from }
  }
}

spec fn Slider.is_clear(
  self,
  barred: Cells,
  anchor: Int,
  shape: Int,
  direction: Direction,
) -> Bool {
  0 <= anchor < 64
    and 0 <= shape < max_shapes
    and @tables.entered[direction][shape].rotate_left(anchor) & barred == 0
}

// Says that the tables let a block step.
spec fn Slider.lets_step(
  self,
  cells: Cells,
  anchor: Int,
  shape: Int,
  direction: Direction,
) -> Bool {
  opaque

  @is_clear(cells | @tables.far_sides[direction], anchor, shape, direction)
}

// They let it make just the steps that the rules do.
proof fn letting_step(slider: Slider, position: Arrangement, anchor: Cell, direction: Direction) {
  require is_legal(slider.puzzle, position), has(position.anchors, anchor)
  claim slider.lets_step(
    filled(slider.puzzle, position),
    anchor,
    position.block_at(slider.puzzle.bits, anchor),
    direction,
  )
    == can_slide(
      slider.puzzle,
      :steps,
      position,
      anchor,
      step_target(slider.puzzle, anchor, direction),
    )

  puzzle = slider.puzzle
  (shape, target) = (position.block_at(puzzle.bits, anchor), step_target(puzzle, anchor, direction))
  rules.lifting_a_block(puzzle, position, anchor)
  rules.being_filled(puzzle, position, anchor)
  prove slider.tables.fit_step(puzzle, shape, direction, anchor)
  (own, full, far) =
    (footprint(puzzle, shape, anchor), filled(puzzle, position), slider.tables.far_sides[direction])
  entered = slider.tables.entered[direction][shape].rotate_left(anchor)
  barring(entered, own, footprint(puzzle, shape, target), full, far, ~puzzle.floor)
  if is_home(puzzle, shape, target) { heading(puzzle, anchor, target) }
}

proof fn barring(entered: Cells, own: Cells, next: Cells, full: Cells, far: Cells, walls: Cells) {
  require own & ~full == 0, walls & ~full == 0
  claim if entered == next & ~own and entered & far == 0 {
    (entered & (full | far) == 0) == (next & ~(~full | own) == 0)
  } by bits

  claim if entered & (far | walls | own) != 0 { entered & (full | far) != 0 } by bits
}

// What's left of an arrangement once its first blocks are shifted out.
spec fn after_blocks(position: Arrangement, bits: FieldBits, count: Int) -> Arrangement {
  if count <= 0 { return position }
  before = after_blocks(position, bits, count - 1)
  Arrangement {
    anchors: before.anchors & (before.anchors -% 1),
    shape_fields: before.shape_fields >> bits,
  }
}

// The anchor of the block that has this many before it.
spec fn nth_anchor(position: Arrangement, bits: FieldBits, count: Int) -> Int {
  opaque

  claim 0 <= result <= 64

  after_blocks(position, bits, count).anchors.trailing_zeros()
}

proof fn counting_off(position: Arrangement, bits: FieldBits, count: Int) {
  require position.is_packed(bits), 0 <= count < position.block_count()
  claim has(position.anchors, nth_anchor(position, bits, count))
  claim rank(position.anchors, nth_anchor(position, bits, count)) == count
  claim after_blocks(position, bits, count).anchors
    == position.anchors & ~(only(nth_anchor(position, bits, count)) - 1)
  claim count * bits < 64
    and after_blocks(position, bits, count).shape_fields == position.shape_fields >> (count * bits)

  anchors = position.anchors
  if count == 0 {
    starting_the_count(anchors)
  } else {
    counting_off(position, bits, count - 1)
    counting_on(anchors, nth_anchor(position, bits, count - 1))
    prove count * bits < 64 and count * bits == (count - 1) * bits + bits by { cases bits }
    shifting_twice(position.shape_fields, (count - 1) * bits, bits)
  }
}

proof fn starting_the_count(anchors: Cells) {
  require anchors.count_ones() > 0
  claim anchors != 0 and has(anchors, anchors.trailing_zeros()) by bits
  claim anchors & (only(anchors.trailing_zeros()) - 1) == 0 by bits
  claim anchors == anchors & ~(only(anchors.trailing_zeros()) - 1) by bits
}

proof fn counting_on(anchors: Cells, anchor: Cell) {
  require has(anchors, anchor), rank(anchors, anchor) + 1 < anchors.count_ones()
  claim has(anchors, anchors_after(anchors, anchor).trailing_zeros())
  claim rank(anchors, anchors_after(anchors, anchor).trailing_zeros()) == rank(anchors, anchor) + 1
  claim anchors_after(anchors, anchor)
    == anchors & ~(only(anchors_after(anchors, anchor).trailing_zeros()) - 1)

  rest = anchors_after(anchors, anchor)
  prove rest != 0 by bits
  next = rest.trailing_zeros()
  prove has(anchors, next) and rest == anchors & ~(only(next) - 1) by bits
  prove anchors & (only(next) - 1) == (anchors & (only(anchor) - 1)) | only(anchor) by bits
  arrangement.counting_an_anchor(anchors & (only(anchor) - 1), anchor)
}

spec fn anchors_after(anchors: Cells, anchor: Cell) -> Cells {
  rest = anchors & ~(only(anchor) - 1)
  rest & (rest -% 1)
}

proof fn shifting_twice(word: u64, first: Cell, second: Cell) {
  require first + second < 64
  claim (word >> first) >> second == word >> (first + second) by bits
}

proof fn ranking(position: Arrangement, bits: FieldBits, anchor: Cell) {
  require position.is_packed(bits), has(position.anchors, anchor)
  claim 0 <= rank(position.anchors, anchor) < position.block_count()
  claim nth_anchor(position, bits, rank(position.anchors, anchor)) == anchor

  arrangement.ranks_differ(position.anchors, anchor, anchor)
  counting_off(position, bits, rank(position.anchors, anchor))
  other = nth_anchor(position, bits, rank(position.anchors, anchor))
  arrangement.ranks_differ(position.anchors, anchor, other)
  arrangement.ranks_differ(position.anchors, other, anchor)
}

// Says that the tables let a node's nth block step.
spec fn Slider.is_open(self, node: Node, count: Int, direction: Direction) -> Bool {
  opaque

  fields = after_blocks(node.position(), @bits, count).shape_fields
  anchor = nth_anchor(node.position(), @bits, count) % 64
  @lets_step(node.filled, anchor, Int(fields & ((u64(1) << @bits) - 1) & 15), direction)
}

proof fn opening(slider: Slider, node: Node, count: Int, direction: Direction) {
  require is_legal(slider.puzzle, node.position()),
    node.filled == filled(slider.puzzle, node.position())
  require 0 <= count < slider.block_count
  claim has(node.anchors, nth_anchor(node.position(), slider.bits, count))
  claim slider.is_open(node, count, direction) == can_slide(
    slider.puzzle,
    :steps,
    node.position(),
    nth_anchor(node.position(), slider.bits, count),
    step_target(slider.puzzle, nth_anchor(node.position(), slider.bits, count), direction),
  )

  counting_off(node.position(), slider.bits, count)
  anchor = nth_anchor(node.position(), slider.bits, count)
  letting_step(slider, node.position(), anchor, direction)
}

spec fn field_moved(word: u64, bits: FieldBits, from: u64, to: u64, value: u64) -> u64 {
  opaque

  arrangement.insert_field(
    arrangement.remove_field(word, bits, shift(from)),
    bits,
    shift(to),
    Int(value & 15),
  )
}

// The lanes pack a block again just as `without_block` and `with_block` do.
proof fn moving_a_field(
  position: Arrangement,
  bits: FieldBits,
  from: Cell,
  to: Cell,
  value: ShapeId,
) {
  require position.is_packed(bits),
    has(position.anchors, from),
    from == to or not has(position.anchors, to)
  claim 0 <= rank(position.anchors, from) * bits < 64
  claim 0 <= rank(position.anchors ^ only(from), to) * bits < 64
  claim position.minus(bits, from).plus(bits, to, value) == Arrangement {
    anchors: (position.anchors ^ only(from)) | only(to),
    shape_fields: field_moved(
      position.shape_fields,
      bits,
      u64(rank(position.anchors, from) * bits),
      u64(rank(position.anchors ^ only(from), to) * bits),
      u64(value),
    ),
  }

  others = position.anchors ^ only(from)
  prove others == position.anchors & ~only(from) and not has(others, to) by bits
  arrangement.removing_a_block(position, bits, from)
  arrangement.rank_after_adding(others, to, to)
}

spec data Pick { index: Int, bit: Int }

spec fn is_pending(pending: [u64; group_size], count: Int, index: Int, bit: Int) -> Bool {
  0 <= index < count and index < group_size and 0 <= bit < 64 and has(pending[index], bit)
}

// Says that `picks` has pending bits, in order.
spec fn are_picks(pending: [u64; group_size], count: Int, picks: [Pick]) -> Bool {
  every j in 0..picks.size {
    is_pending(pending, count, picks[j].index, picks[j].bit)
      and every i in 0..j { is_before(picks[i], picks[j].index, picks[j].bit) }
  }
}

spec fn is_before(pick: Pick, index: Int, bit: Int) -> Bool {
  pick.index < index or (pick.index == index and pick.bit < bit)
}

spec fn is_picked(picks: [Pick], index: Int, bit: Int) -> Bool {
  any i in 0..picks.size { picks[i].index == index and picks[i].bit == bit }
}

spec fn are_all_picks(pending: [u64; group_size], count: Int, picks: [Pick]) -> Bool {
  are_picks(pending, count, picks) and every index in 0..64 {
    every bit in 0..64 {
      if is_pending(pending, count, index, bit) { is_picked(picks, index, bit) }
    }
  }
}

spec fn PendingWalk.has_left(self, pending: [u64; group_size], index: Int, bit: Int) -> Bool {
  has(@active, index)
    and has(pending[index], bit)
    and not (index == first(@active) and has(@passed, bit))
}

// Says that each pending bit has been picked, or else is still to come, after all that have been.
spec fn PendingWalk.is_through(self, pending: [u64; group_size], count: Int) -> Bool {
  opaque

  claim if result { are_picks(pending, count, @picks) }
  claim if result and @active == 0 { are_all_picks(pending, count, @picks) }

  are_picks(pending, count, @picks)
    and @passed & (@passed +% 1) == 0
    and (every index in 0..64 {
      if has(@active, index) { index < count and pending[index] != 0 }
    })
    and (@active == 0 or pending[first(@active)] & ~@passed != 0)
    and every index in 0..64 {
      every bit in 0..64 {
        if @has_left(pending, index, bit) {
          every i in 0..@picks.size { is_before(@picks[i], index, bit) }
        } else {
          not is_pending(pending, count, index, bit) or is_picked(@picks, index, bit)
        }
      }
    }
}

// How the lowest of the bits that are left is passed.
proof fn passing_a_bit(word: u64, passed: u64, left: u64) {
  require left == word & ~passed, left != 0, passed & (passed +% 1) == 0
  claim has(left, first(left)) and left == word & ~(only(first(left)) - 1) by bits
  claim every bit in 0..64 { has(left, bit) == (has(word, bit) and not has(passed, bit)) } by bits
  claim every bit in 0..64 { bit >= first(left) or not has(left, bit) } by bits
  claim every bit in 0..64 { has(left, bit) == (has(word, bit) and bit >= first(left)) } by bits
  claim every bit in 0..64 { has(left ^ (left -% 1), bit) == (bit <= first(left)) } by bits
  claim (left ^ (left -% 1)) & ((left ^ (left -% 1)) +% 1) == 0 by bits
  claim (left & (left -% 1) == 0) == (word & ~(left ^ (left -% 1)) == 0) by bits
  claim every bit in 0..64 {
    left & (left -% 1) != 0 or bit == first(left) or not has(left, bit)
  } by bits
}

proof fn walking_on(
  before: PendingWalk,
  after: PendingWalk,
  pending: [u64; group_size],
  count: Int,
  left: u64,
) {
  require before.is_through(pending, count), before.active != 0
  require left == pending[first(before.active)] & ~before.passed
  require after.picks
    == before.picks + [Pick { index: first(before.active), bit: left.trailing_zeros() }]
  require if left & (left -% 1) == 0 {
    after.passed == 0 and after.active == before.active & (before.active - 1)
  } else {
    after.passed == left ^ (left -% 1) and after.active == before.active
  }

  claim after.is_through(pending, count)
  claim left != 0 and left == pending[first(before.active)] & ~(only(first(left)) - 1)

  (index, active) = (first(before.active), before.active)
  passing_a_bit(pending[index], before.passed, left)
  prove has(active, index)
    and every other in 0..64 { other >= index or not has(active, other) } by bits
  prove every other in 0..64 {
    has(active & (active - 1), other) == (other != index and has(active, other))
  } by bits

  prove before.has_left(pending, index, first(left))
  prove every other in 0..64 {
    every bit in 0..64 {
      after.has_left(pending, other, bit)
        == (before.has_left(pending, other, bit) and not (other == index and bit == first(left)))
    }
  }

  prove every other in 0..64 {
    every bit in 0..64 {
      if after.has_left(pending, other, bit) {
        other > index or (other == index and bit > first(left))
      }
    }
  }

  prove are_picks(pending, count, after.picks)
  prove after.picks[before.picks.size].index == index and is_picked(after.picks, index, first(left))
  prove every i in 0..before.picks.size { after.picks[i] == before.picks[i] }
  prove after.active == 0 or has(after.active, first(after.active))
}

pub spec fn Slider.starts_awake(self, metric: Metric, node: Node) -> Bool {
  @holds(metric, node) and every from in 0..64 {
    every to in 0..64 {
      not has(node.position().anchors, from) or not @sleeps(metric, node, from, to)
    }
  }
}

proof fn waking(slider: Slider, metric: Metric, node: Node) {
  require is_legal(slider.puzzle, node.position()), node.asleep == 0
  require node.filled == filled(slider.puzzle, node.position())
  claim slider.starts_awake(metric, node)

  rules.anchors_are_filled(slider.puzzle, node.position())
}

spec fn NodeRow.node(self, k: Lane) -> Node {
  Node {
    anchors: @anchors[k],
    shape_fields: @shape_fields[k],
    filled: @filled[k],
    asleep: @asleep[k],
  }
}

spec fn Slider.has_scanned(self, scan: Scan, row: NodeRow, count: Int) -> Bool {
  @are_barred(scan.barred, row.filled) and every k in 0..8 {
    after_blocks(row.node(k).position(), @bits, count)
      == Arrangement { anchors: scan.anchors_left[k], shape_fields: scan.fields[k] }
  }
}

spec fn Slider.are_barred(self, barred: [Row; 4], cells: Row) -> Bool {
  every direction in 0..4 {
    every k in 0..8 {
      barred[direction][k] == cells[k] | @tables.far_sides[direction]
    }
  }
}

spec fn Slider.are_directions(self, directions: u64, node: Node, count: Int) -> Bool {
  directions < 16 and every direction in 0..4 {
    has(directions, direction) == @is_open(node, count, direction)
  }
}
