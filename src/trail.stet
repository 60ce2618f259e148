// A breadth-first search as the proofs see it: the nodes that it has found, in order, with their
// depths. None of this is built into the program.
part proofs/trail

import ./arrangement { Arrangement }
import ./flat_table { are_distinct }
import ./moves { Metric }
import ./rules { Route, can_slide, is_legal, is_neighbor, slid }
import ./slider { Node, Slide, Slider, Slides }
import ./visited { are_apart, is_among }

// The children of the first `expanded` nodes have been sifted. A scout doesn't tell its layers
// apart, so in its trail all but the sources have a depth of 1.
pub spec data Trail { nodes: List<Node>, depths: List<Int>, expanded: Int, has_layers: Bool }

// The depth of a node's children.
pub spec fn Trail.below(self, depth: Int) -> Int {
  if @has_layers { depth + 1 } else { 1 }
}

pub spec fn Trail.empty(has_layers: Bool) -> Trail {
  Trail { nodes: [], depths: [], expanded: 0, has_layers }
}

pub spec fn Trail.size(self) -> Int { @nodes.size }

pub spec fn Trail.positions(self) -> [Arrangement] {
  opaque

  claim result.size == @size() and every i in 0..@size() { result[i] == @nodes[i].position() }

  @nodes.map(node => node.position())
}

pub spec fn Trail.has(self, position: Arrangement) -> Bool {
  any i in 0..@size() { @nodes[i].position() == position }
}

// The greatest depth.
pub spec fn Trail.depth(self) -> Int { @depths.last() else 0 }

pub spec fn Trail.is_sound(self, slider: Slider, metric: Metric) -> Bool {
  opaque

  claim if result {
    @is_in_order() and every node in @nodes { slider.holds(metric, node) }
  }

  @is_in_order() and every i in 0..@size() {
    slider.holds(metric, @nodes[i])
      and @has_parent(slider, metric, i)
      and @excuses(slider, metric, i)
      and (i >= @expanded or @has_neighbors(slider, metric, i))
  }
}

// Says that no arrangement is found twice, and that the nearer ones come first.
pub spec fn Trail.is_in_order(self) -> Bool {
  @depths.size == @size()
    and 0 <= @expanded <= @size()
    and (@expanded == @size() or @depth() <= @below(@depths[@expanded]))
    and every j in 0..@size() {
      @depths[j] >= 0 and every i in 0..j {
        @depths[i] <= @depths[j] and @nodes[i].position() != @nodes[j].position()
      }
    }
}

spec fn Trail.has_index(self, i: Int) -> Bool { 0 <= i < @size() and @depths.size == @size() }

// Says that a node is a source, or a neighbor of an earlier one that's one nearer.
spec fn Trail.has_parent(self, slider: Slider, metric: Metric, i: Int) -> Bool {
  opaque

  @has_index(i)
    and (@depths[i] == 0 or any j in 0..i {
      @below(@depths[j]) == @depths[i]
        and is_neighbor(slider.puzzle, metric, @nodes[j].position(), @nodes[i].position())
    })
}

// Says that each of a node's neighbors has been found, and is at most one deeper.
spec fn Trail.has_neighbors(self, slider: Slider, metric: Metric, i: Int) -> Bool {
  opaque

  @has_index(i) and every next: Arrangement {
    if is_neighbor(slider.puzzle, metric, @nodes[i].position(), next) {
      any j in 0..@size() {
        @nodes[j].position() == next and @depths[j] <= @below(@depths[i])
      }
    }
  }
}

// Says that each of a node's sleeping slides leads to an earlier node, or to a neighbor of one.
spec fn Trail.excuses(self, slider: Slider, metric: Metric, i: Int) -> Bool {
  opaque

  @has_index(i) and every from in 0..64 {
    every to in 0..64 {
      if can_slide(slider.puzzle, metric, @nodes[i].position(), from, to)
          and slider.sleeps(metric, @nodes[i], from, to) {
        @is_near(slider, metric, i, slid(slider.puzzle, @nodes[i].position(), from, to))
      }
    }
  }
}

spec fn Trail.is_near(
  self,
  slider: Slider,
  metric: Metric,
  end: Int,
  position: Arrangement,
) -> Bool {
  end <= @size() and any j in 0..end {
    @nodes[j].position() == position
      or is_neighbor(slider.puzzle, metric, @nodes[j].position(), position)
  }
}

// Says that `children` are sources, or else what the nodes from `start` to `end` expand to.
pub spec fn Trail.leads_to(
  self,
  slider: Slider,
  metric: Metric,
  start: Int,
  end: Int,
  depth: Int,
  children: [Node],
) -> Bool {
  if depth == 0 {
    return start == 0
      and end == 0
      and every child in children { slider.starts_awake(metric, child) }
  }

  0 <= start < end <= @size()
    and @depths.size == @size()
    and (every i in start..end { @below(@depths[i]) == depth })
    and slider.is_expansion(metric, @nodes[start..end], children)
}

// Says that `fresh` has, in order, the first node for each arrangement that hasn't been found.
pub spec fn Trail.finds_new(self, children: [Node], fresh: [u32]) -> Bool {
  are_apart(children, children.size, fresh)
    and (every k in 0..fresh.size { not @has(children[fresh[k]].position()) })
    and every i in 0..children.size { @has(children[i].position()) or is_among(children, fresh, i) }
}

// The trail once the nodes up to `end` have been expanded, and their fresh children added.
pub spec fn Trail.extended(self, end: Int, depth: Int, children: [Node], fresh: [u32]) -> Trail {
  opaque

  claim result.expanded == end and result.continues(self)
  claim result.size() == @size() + fresh.size and result.depths.size == @depths.size + fresh.size
  claim every i in @depths.size..result.depths.size { result.depths[i] == depth }
  claim every i in @size()..result.size() {
    result.nodes[i] == (children.get(Int(fresh[i - @size()])) else slider.no_node)
  }

  Trail {
    nodes: @nodes + fresh.map(index => children.get(Int(index)) else slider.no_node),
    depths: @depths + fresh.map(_ => depth),
    expanded: end,
    has_layers: @has_layers,
  }
}

pub spec fn Trail.continues(self, before: Trail) -> Bool {
  @has_layers == before.has_layers
    and before.nodes.is_prefix_of(@nodes)
    and before.depths.is_prefix_of(@depths)
}

// Says that a trail has gone on from another, with no new sources.
pub spec fn Trail.deepens(self, before: Trail) -> Bool {
  @continues(before) and every i in before.size()..@depths.size { @depths[i] > 0 }
}
