// Why the lanes' single steps are the right ones, and why the others may sleep.
part of slider

spec fn Slider.step_sleeps(self, node: Node, from: Int, to: Int) -> Bool {
  0 <= from < 64 and any direction in 0..4 {
    step_target(@puzzle, from, direction) == to
      and has(node.asleep, 4 * rank(node.anchors, from) + direction)
  }
}

spec fn Slider.open_steps(self, node: Node) -> u64 {
  opaque

  claim every step in 0..64 {
    has(result, step) == (step / 4 < @block_count and @is_open(node, step / 4, step % 4))
  }

  grid.cells_where(
    step => step >= 0 and step / 4 < @block_count and @is_open(node, step / 4, step % 4)
  )
}

// Says that the scratch space has a node's steps and anchors.
spec fn Slider.has_steps(self, scratch: Scratch, node: Node, index: Int) -> Bool {
  0 <= index < group_size
    and scratch.open[index] == @open_steps(node)
    and scratch.pending[index] == @open_steps(node) & ~node.asleep
    and every j in 0..16 {
      j >= @block_count or Int(scratch.anchors[j][index]) == nth_anchor(node.position(), 4, j)
    }
}

spec fn keeps_steps(before: Scratch, after: Scratch, index: Cell) -> Bool {
  after.open[index] == before.open[index]
    and after.pending[index] == before.pending[index]
    and every j in 0..16 { after.anchors[j][index] == before.anchors[j][index] }
}

spec fn notes_anchors(
  before: Scratch,
  after: Scratch,
  node: Node,
  index: Cell,
  start: Int,
  end: Int,
) -> Bool {
  after.open == before.open and after.pending == before.pending and every j in 0..16 {
    every i in 0..64 {
      Int(after.anchors[j][i])
        == if i == index and start <= j < end {
          nth_anchor(node.position(), 4, j)
        } else {
          Int(before.anchors[j][i])
        }
    }
  }
}

// Says that the first blocks' steps are at the top of a word.
spec fn Slider.has_gathered(self, word: u64, node: Node, count: Int) -> Bool {
  opaque

  claim if count == 0 and word == 0 { result }

  every step in 0..64 {
    has(word, step) == (step / 4 + count >= 16 and @is_open(node, step / 4 + count - 16, step % 4))
  }
}

proof fn gathering(slider: Slider, word: u64, directions: u64, node: Node, count: Int) {
  require 0 <= count < 16,
    slider.has_gathered(word, node, count),
    slider.are_directions(directions, node, count)
  claim slider.has_gathered((word | directions).rotate_right(4), node, count + 1)

  prove every step in 0..64 {
    has((word | directions).rotate_right(4), step)
      == if step < 60 {
        has(word, step + 4)
      } else {
        has(word, step - 60) or has(directions, step - 60)
      }
  } by bits
}

proof fn gathering_all(slider: Slider, word: u64, node: Node) {
  require slider.block_count <= 16, slider.has_gathered(word, node, slider.block_count)
  claim word >> (64 - 4 * slider.block_count) == slider.open_steps(node)

  grid.shifting(word, 64 - 4 * slider.block_count)
  grid.same_cells(word >> (64 - 4 * slider.block_count), slider.open_steps(node))
}

// Says that a word has the steps of the blocks in the first lanes.
spec fn Slider.has_joined(self, word: u64, node: Node, count: Int) -> Bool {
  opaque

  claim if count == 0 and word == 0 { result }

  every step in 0..64 {
    has(word, step) == (step / 4 % 8 < count and @is_open(node, step / 4, step % 4))
  }
}

proof fn joining(slider: Slider, word: u64, low: u64, high: u64, node: Node, k: Lane) {
  require slider.has_joined(word, node, k),
    slider.are_directions(low, node, k),
    slider.are_directions(high, node, k + 8)
  claim slider.has_joined(word | ((low | (high <<% 32)) <<% (4 * k)), node, k + 1)

  steps = (low | (high <<% 32)) <<% (4 * k)
  prove every step in 0..64 {
    has(steps, step)
      == ((step / 4 == k and has(low, step % 4)) or (step / 4 == k + 8 and has(high, step % 4)))
  } by bits
}

proof fn joining_all(slider: Slider, word: u64, node: Node) {
  require slider.block_count <= 16, slider.has_joined(word, node, 8)
  claim word & (u64.max_value() >> (64 - 4 * slider.block_count)) == slider.open_steps(node)
}

spec fn byte_of(word: u64, k: Lane) -> Int { Int((word >> (8 * k)) & 255) }

proof fn packing_a_byte(word: u64, value: u64, k: Lane) {
  require value < 256, byte_of(word, k) == 0
  claim every j in 0..8 {
    byte_of(word | (value <<% (8 * k)), j) == if j == k { Int(value) } else { byte_of(word, j) }
  }
}

proof fn unpacking(position: Arrangement, packed: u64, count: Int, k: Lane) {
  require 0 <= count <= 8
  claim shift(packed >> (8 * k)) == byte_of(packed, k) % 64 by bits
  claim (position.shape_fields >> (4 * count)) >> (4 * k)
    == after_blocks(position, 4, count + k).shape_fields

  shifting_fields(position, count + k)
}

proof fn shifting_fields(position: Arrangement, count: Int) {
  require 0 <= count < 16
  claim after_blocks(position, 4, count).shape_fields == position.shape_fields >> (4 * count)

  if count > 0 { shifting_fields(position, count - 1) }
}

// The steps that are awake, from a given one on.
spec fn Slider.steps_from(self, node: Node, step: Cell) -> u64 {
  @open_steps(node) & ~node.asleep & ~(only(step) - 1)
}

// Says that a place in the scratch space has all that's needed to make a step.
spec fn Slider.is_ready(self, scratch: Scratch, at: Int, nodes: [Node], pick: Pick) -> Bool {
  0 <= at < group_size
    and 0 <= pick.index < nodes.size
    and 0 <= pick.bit < 64
    and scratch.picked[at] == nodes[pick.index]
    and Int(scratch.picked_anchors[at]) == nth_anchor(nodes[pick.index].position(), 4, pick.bit / 4)
    and scratch.picked_masks[at] == @open_steps(nodes[pick.index])
    and scratch.picked_left[at] == @steps_from(nodes[pick.index], pick.bit)
}

spec fn Slider.is_stepped(self, nodes: [Node], pick: Pick, child: Node) -> Bool {
  opaque

  if not (0 <= pick.index < nodes.size and 0 <= pick.bit < 64) { return false }
  node = nodes[pick.index]
  anchor = u64(nth_anchor(node.position(), 4, pick.bit / 4))
  child == @after_step(node, anchor, @open_steps(node), @steps_from(node, pick.bit))
}

// Says that the nodes of `out` from `start` on are what the first picks make.
spec fn Slider.are_stepped(self, nodes: [Node], picks: [Pick], out: [Node], start: Size) -> Bool {
  out.size <= start + picks.size
    and every i in start..out.size { @is_stepped(nodes, picks[i - start], out[i]) }
}

// One lane of `after_steps`.
spec fn Slider.after_step(self, node: Node, anchor: u64, open: u64, steps_left: u64) -> Node {
  opaque

  step = u64(steps_left.trailing_zeros())
  target = anchor +% @tables.strides[Int(step & 3)]
  from = step & ~3
  shape = (node.shape_fields >> shift(from)) & 15
  outline = @tables.outlines[Int(shape & 15)]
  others = node.anchors ^ bit(anchor)
  to = u64((others & (bit(target) - 1)).count_ones()) <<% 2
  Node {
    anchors: others | bit(target),
    shape_fields: field_moved(node.shape_fields, 4, from, to, shape),
    filled: node.filled ^ (outline <<% shift(anchor)) ^ (outline <<% shift(target)),
    asleep: field_moved(open ^ steps_left, 4, from, to, u64(8) >> Int(step & 3)),
  }
}

// A set of steps, read as if its fields were the blocks' shapes.
spec fn step_fields(anchors: Cells, steps: u64) -> Arrangement {
  Arrangement { anchors, shape_fields: steps }
}

proof fn reading_steps(anchors: Cells, steps: u64, anchor: Cell) {
  require step_fields(anchors, steps).is_packed(4), has(anchors, anchor)
  claim every direction in 0..4 {
    has(steps, 4 * rank(anchors, anchor) + direction)
      == has(u64(step_fields(anchors, steps).block_at(4, anchor)), direction)
  }
}

// The open steps that are asleep, or come before a given one.
spec fn Slider.steps_passed(self, node: Node, step: Cell) -> u64 {
  @open_steps(node) ^ @steps_from(node, step)
}

proof fn passing_steps(slider: Slider, node: Node, step: Cell) {
  require slider.block_count <= 16, node.anchors.count_ones() == slider.block_count
  require has(slider.open_steps(node) & ~node.asleep, step)
  claim slider.steps_from(node, step).trailing_zeros() == step
  claim step_fields(node.anchors, slider.steps_passed(node, step)).is_packed(4)
  claim every other in 0..64 {
    has(slider.steps_passed(node, step), other)
      == (has(slider.open_steps(node), other) and (other < step or has(node.asleep, other)))
  }

  splitting_steps(slider.open_steps(node), node.asleep, step)
  ending_steps(slider.steps_passed(node, step), slider.block_count)
}

proof fn splitting_steps(open: u64, asleep: u64, step: Cell) {
  claim if has(open & ~asleep, step) {
    (open & ~asleep & ~(only(step) - 1)).trailing_zeros() == step
  } by bits

  claim every other in 0..64 {
    has(open ^ (open & ~asleep & ~(only(step) - 1)), other)
      == (has(open, other) and (other < step or has(asleep, other)))
  } by bits
}

proof fn ending_steps(steps: u64, count: Int) {
  require 0 <= count <= 16, every step in 0..64 { step < 4 * count or not has(steps, step) }
  claim count == 16 or steps >> (4 * count) == 0 by bits
}

// Says that a step is open and awake, and takes the block at `from` to `to`.
spec fn Slider.is_step(self, node: Node, step: Cell, from: Int, to: Int) -> Bool {
  @bits == 4
    and @block_count <= 16
    and @holds(:steps, node)
    and has(@open_steps(node) & ~node.asleep, step)
    and from == nth_anchor(node.position(), 4, step / 4)
    and from < 64
    and to == step_target(@puzzle, from, step % 4)
}

// What a lane makes is the slide of the rules.
proof fn stepping(slider: Slider, node: Node, step: Cell, from: Cell, to: Cell, child: Node) {
  require slider.is_step(node, step, from, to),
    can_slide(slider.puzzle, :steps, node.position(), from, to)
  require child
    == slider.after_step(node, u64(from), slider.open_steps(node), slider.steps_from(node, step))
  claim child.position() == slid(slider.puzzle, node.position(), from, to)
  claim child.filled == filled(slider.puzzle, child.position())
  claim step_fields(child.anchors, child.asleep)
    == step_fields(node.anchors, slider.steps_passed(node, step))
      .minus(4, from)
      .plus(4, to, 8 >> (step % 4))

  (puzzle, position) = (slider.puzzle, node.position())
  shape = position.block_at(4, from)
  counting_off(position, 4, step / 4)
  passing_steps(slider, node, step)
  rules.putting_a_block(puzzle, position, from, to)
  rules.toggling_cells(puzzle, position, from, to)
  prove Int(u64(step) & 3) == step % 4 and Int(u64(step) & ~3) == 4 * (step / 4) by bits
  prove u64(from) +% slider.tables.strides[step % 4] == u64(to)
  count = rank(node.anchors ^ only(from), to)
  moving_a_field(position, 4, from, to, shape)
  moving_a_field(
    step_fields(node.anchors, slider.steps_passed(node, step)),
    4,
    from,
    to,
    8 >> (step % 4),
  )
  prove rank(node.anchors, from) * 4 == 4 * (step / 4)
  prove u64(shape) == (node.shape_fields >> (4 * (step / 4))) & 15
  prove bit(u64(from)) == only(from) and bit(u64(to)) == only(to)
  prove child == Node {
    anchors: (node.anchors ^ only(from)) | only(to),
    shape_fields: field_moved(
      node.shape_fields,
      4,
      u64(rank(node.anchors, from) * 4),
      u64(count * 4),
      u64(shape),
    ),
    filled: node.filled
      ^ (slider.tables.outlines[shape] <<% from)
      ^ (slider.tables.outlines[shape] <<% to),
    asleep: field_moved(
      slider.steps_passed(node, step),
      4,
      u64(rank(node.anchors, from) * 4),
      u64(count * 4),
      u64(8 >> (step % 4)),
    ),
  }
}

// The child's step back sleeps, and so do the other blocks' steps that its parent has passed.
proof fn sleeping_steps(
  anchors: Cells,
  passed: u64,
  from: Cell,
  to: Cell,
  direction: Direction,
  child: Node,
  a: Cell,
  d: Direction,
) {
  require step_fields(anchors, passed).is_packed(4), has(anchors, from), not has(anchors, to)
  require step_fields(child.anchors, child.asleep)
    == step_fields(anchors, passed).minus(4, from).plus(4, to, 8 >> direction)
  require has(child.anchors, a), has(child.asleep, 4 * rank(child.anchors, a) + d)
  claim if a == to {
    d == 3 - direction
  } else {
    a != from and has(anchors, a) and has(passed, 4 * rank(anchors, a) + d)
  }

  steps = step_fields(anchors, passed)
  arrangement.removing_a_block(steps, 4, from)
  arrangement.adding_a_block(steps.minus(4, from), 4, to, 8 >> direction)
  reading_steps(child.anchors, child.asleep, a)
  prove has(u64(8 >> direction), d) == (d == 3 - direction) by bits
  if a != to { reading_steps(anchors, passed, a) }
}

proof fn excusing_a_step(
  slider: Slider,
  node: Node,
  step: Cell,
  from: Cell,
  to: Cell,
  child: Node,
  a: Cell,
  d: Direction,
  b: Cell,
) {
  require slider.is_step(node, step, from, to),
    can_slide(slider.puzzle, :steps, node.position(), from, to)
  require child
    == slider.after_step(node, u64(from), slider.open_steps(node), slider.steps_from(node, step))
  require can_slide(slider.puzzle, :steps, child.position(), a, b),
    b == step_target(slider.puzzle, a, d)
  require has(child.asleep, 4 * rank(child.anchors, a) + d)
  claim slider.may_sleep(:steps, node, from, a, b, slid(slider.puzzle, child.position(), a, b))

  (puzzle, position) = (slider.puzzle, node.position())
  stepping(slider, node, step, from, to, child)
  passing_steps(slider, node, step)
  rules.making_a_slide(puzzle, :steps, position, from, to)
  rules.putting_a_block(puzzle, position, from, to)
  sleeping_steps(node.anchors, slider.steps_passed(node, step), from, to, step % 4, child, a, d)
  if a != to {
    ranking(position, 4, a)
    counting_off(position, 4, step / 4)
    other = 4 * rank(node.anchors, a) + d
    prove other / 4 == rank(node.anchors, a)
      and other % 4 == d
      and has(slider.open_steps(node), other)
    opening(slider, node, rank(node.anchors, a), d)
    arrangement.ranks_differ(node.anchors, from, a)
    rules.changing_the_order(puzzle, :steps, position, from, to, a, b)
  }
}

proof fn making_a_step(slider: Slider, node: Node, step: Cell, child: Node) {
  require slider.bits == 4,
    slider.block_count <= 16,
    slider.holds(:steps, node),
    has(slider.open_steps(node) & ~node.asleep, step)
  require child == slider.after_step(
    node,
    u64(nth_anchor(node.position(), 4, step / 4)),
    slider.open_steps(node),
    slider.steps_from(node, step),
  )
  claim slider.is_child(
    :steps,
    node,
    nth_anchor(node.position(), 4, step / 4),
    slider.target_of(node, step),
    child,
  )

  (puzzle, position) = (slider.puzzle, node.position())
  opening(slider, node, step / 4, step % 4)
  (from, to) = (nth_anchor(position, 4, step / 4), slider.target_of(node, step))
  stepping(slider, node, step, from, to, child)
  rules.making_a_slide(puzzle, :steps, position, from, to)
  rules.anchors_are_filled(puzzle, child.position())
  prove every a in 0..64 {
    every b in 0..64 {
      every d in 0..4 {
        if can_slide(puzzle, :steps, child.position(), a, b)
            and b == step_target(puzzle, a, d)
            and has(child.asleep, 4 * rank(child.anchors, a) + d) {
          slider.may_sleep(:steps, node, from, a, b, slid(puzzle, child.position(), a, b))
        }
      }
    }
  } by {
    excusing_a_step(slider, node, step, from, to, child, a, d, b)
  }
}

spec fn Slider.target_of(self, node: Node, step: Int) -> Int {
  anchor = nth_anchor(node.position(), 4, step / 4)
  if step >= 0 and anchor < 64 { step_target(@puzzle, anchor, step % 4) } else { -1 }
}

spec fn Slider.slide_of(self, nodes: [Node], pick: Pick) -> Slide {
  node = nodes.get(pick.index) else no_node
  Slide {
    index: pick.index,
    from: nth_anchor(node.position(), 4, pick.bit / 4),
    to: @target_of(node, pick.bit),
  }
}

// Each slide that's awake is one of the steps that are.
proof fn finding_a_step(slider: Slider, node: Node, from: Cell, to: Cell) {
  require slider.bits == 4,
    slider.block_count <= 16,
    slider.holds(:steps, node),
    slider.is_awake(:steps, node, from, to)
  claim any step in 0..64 {
    has(slider.open_steps(node) & ~node.asleep, step)
      and nth_anchor(node.position(), 4, step / 4) == from
      and slider.target_of(node, step) == to
  }

  prove are_adjacent(slider.puzzle, from, to)

  direction = direction_to(slider.puzzle, from, to)
  ranking(node.position(), 4, from)
  opening(slider, node, rank(node.anchors, from), direction)
  step = 4 * rank(node.anchors, from) + direction
  prove step / 4 == rank(node.anchors, from) and step % 4 == direction
  prove has(slider.open_steps(node), step) and not has(node.asleep, step)
}

proof fn ordering_steps(slider: Slider, node: Node, a: Cell, b: Cell) {
  require slider.bits == 4,
    slider.holds(:steps, node),
    a < b,
    has(slider.open_steps(node) & ~node.asleep, b)
  claim nth_anchor(node.position(), 4, a / 4) <= nth_anchor(node.position(), 4, b / 4)

  prove has(slider.open_steps(node), b)

  counting_off(node.position(), 4, a / 4)
  counting_off(node.position(), 4, b / 4)
  arrangement.ranks_differ(
    node.anchors,
    nth_anchor(node.position(), 4, b / 4),
    nth_anchor(node.position(), 4, a / 4),
  )
}

proof fn making_all_steps(
  slider: Slider,
  nodes: [Node],
  scratch: Scratch,
  picks: [Pick],
  out: [Node],
  start: Size,
) {
  require slider.bits == 4,
    slider.block_count <= 16,
    nodes.size <= 64,
    every node in nodes { slider.holds(:steps, node) }
  require every i in 0..nodes.size {
    scratch.pending[i] == slider.open_steps(nodes[i]) & ~nodes[i].asleep
  }

  require are_all_picks(scratch.pending, nodes.size, picks)
  require out.size == start + picks.size, slider.are_stepped(nodes, picks, out, start)
  claim slider.is_expansion(:steps, nodes, out[start..])

  slides = picks.map(pick => slider.slide_of(nodes, pick))
  prove every i in 0..picks.size { slides[i] == slider.slide_of(nodes, picks[i]) }
  prove every i in 0..picks.size {
    0 <= slides[i].index < nodes.size
      and slider.is_child(
        :steps,
        nodes[slides[i].index],
        slides[i].from,
        slides[i].to,
        out[start + i],
      )
  } by {
    prove slider.is_stepped(nodes, picks[i], out[start + i])
    making_a_step(slider, nodes[picks[i].index], picks[i].bit, out[start + i])
  }

  prove every j in 0..picks.size {
    every i in 0..j {
      if picks[i].index == picks[j].index { slides[i].from <= slides[j].from }
    }
  } by {
    ordering_steps(slider, nodes[picks[j].index], picks[i].bit, picks[j].bit)
  }

  prove are_in_order(slides)
  prove every index in 0..nodes.size {
    every from in 0..64 {
      every to in 0..64 {
        if slider.is_awake(:steps, nodes[index], from, to) {
          any i in 0..slides.size {
            slides[i].index == index and slides[i].from == from and slides[i].to == to
          }
        }
      }
    }
  } by {
    finding_a_step(slider, nodes[index], from, to)
    prove every step in 0..64 {
      if has(slider.open_steps(nodes[index]) & ~nodes[index].asleep, step) {
        is_picked(picks, index, step)
      }
    }
  }

  following(slider, :steps, nodes, Slides { list: slides }, out[start..])
}
