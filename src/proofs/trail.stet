// Why a search that leaves out the sleeping slides still finds each arrangement at its true depth.
part of trail

pub proof fn beginning(slider: Slider, metric: Metric, has_layers: Bool) {
  claim Trail.empty(has_layers).is_sound(slider, metric)
}

// Says that the next nodes of a sound trail make these children, by these slides.
spec fn Trail.makes(
  self,
  slider: Slider,
  metric: Metric,
  end: Int,
  slides: [Slide],
  children: [Node],
) -> Bool {
  @is_sound(slider, metric)
    and @expanded <= end <= @size()
    and slider.follows(metric, @nodes[@expanded..end], slides, children)
}

// Says that an arrangement has been found, or is one of the first children.
spec fn Trail.knows(self, children: [Node], count: Int, position: Arrangement) -> Bool {
  @has(position) or any m in 0..children.size { m < count and children[m].position() == position }
}

// Once a node's children have been made, all of its neighbors are known, even the sleeping ones.
proof fn waking_nothing(
  trail: Trail,
  slider: Slider,
  metric: Metric,
  end: Int,
  slides: [Slide],
  children: [Node],
  count: Int,
  i: Int,
  next: Arrangement,
) {
  require trail.makes(slider, metric, end, slides, children), 0 <= i < end
  require every m in 0..slides.size { m < count or trail.expanded + slides[m].index > i }
  require is_neighbor(slider.puzzle, metric, trail.nodes[i].position(), next)
  decreases i
  claim trail.knows(children, count, next)

  if i < trail.expanded {
    prove trail.has_neighbors(slider, metric, i)
  } else {
    prove every j in 0..i {
      if is_neighbor(slider.puzzle, metric, trail.nodes[j].position(), next) {
        trail.knows(children, count, next)
      }
    } by {
      waking_nothing(trail, slider, metric, end, slides, children, count, j, next)
    }

    prove every from in 0..64 {
      every to in 0..64 {
        if can_slide(slider.puzzle, metric, trail.nodes[i].position(), from, to)
            and next == slid(slider.puzzle, trail.nodes[i].position(), from, to) {
          trail.knows(children, count, next)
        }
      }
    } by {
      if slider.sleeps(metric, trail.nodes[i], from, to) {
        prove trail.excuses(slider, metric, i) and trail.is_near(slider, metric, i, next)
      }
    }
  }
}

// So a child's sleeping slide leads to a neighbor of something that was known before the child.
proof fn excusing(
  trail: Trail,
  after: Trail,
  slider: Slider,
  metric: Metric,
  end: Int,
  slides: [Slide],
  children: [Node],
  m: Int,
  at: Int,
  a: Int,
  b: Int,
) {
  require trail.makes(slider, metric, end, slides, children),
    0 <= m < children.size,
    0 <= a < 64,
    0 <= b < 64
  require after.continues(trail), trail.size() <= at <= after.size()
  require every position: Arrangement {
    if trail.knows(children, m, position) {
      any j in 0..at { after.nodes[j].position() == position }
    }
  }

  require can_slide(slider.puzzle, metric, children[m].position(), a, b),
    slider.sleeps(metric, children[m], a, b)
  claim after.is_near(slider, metric, at, slid(slider.puzzle, children[m].position(), a, b))

  (puzzle, slide) = (slider.puzzle, slides[m])
  i = trail.expanded + slide.index
  (parent, next) = (trail.nodes[i], slid(puzzle, children[m].position(), a, b))
  prove slider.may_sleep(metric, parent, slide.from, a, b, next)
  if next != parent.position() and not is_neighbor(puzzle, metric, parent.position(), next) {
    other = slid(puzzle, parent.position(), a, b)
    if slider.sleeps(metric, parent, a, b) {
      prove trail.excuses(slider, metric, i) and trail.is_near(slider, metric, i, other)
      prove every j in 0..i {
        if is_neighbor(puzzle, metric, trail.nodes[j].position(), other) {
          trail.knows(children, m, other)
        }
      } by {
        waking_nothing(trail, slider, metric, end, slides, children, m, j, other)
      }
    } else {
      prove any n in 0..slides.size {
        slides[n].index == slide.index and slides[n].from == a and slides[n].to == b
      }
    }

    prove trail.knows(children, m, other)
  }
}

// What was known before a fresh child comes before it in the longer trail.
proof fn placing(
  trail: Trail,
  after: Trail,
  end: Int,
  depth: Int,
  children: [Node],
  fresh: [u32],
  count: Int,
  at: Int,
) {
  require trail.finds_new(children, fresh),
    after == trail.extended(end, depth, children, fresh),
    trail.size() <= at <= after.size()
  require every k in 0..fresh.size { Int(fresh[k]) >= count or trail.size() + k < at }
  claim every position: Arrangement {
    if trail.knows(children, count, position) {
      any j in 0..at { after.nodes[j].position() == position }
    }
  }
}

proof fn continuing(trail: Trail, after: Trail, slider: Slider, metric: Metric, i: Int) {
  require trail.is_sound(slider, metric),
    after.continues(trail),
    after.depths.size == after.size(),
    0 <= i < trail.size()
  claim after.has_parent(slider, metric, i) and after.excuses(slider, metric, i)
  claim i >= trail.expanded or after.has_neighbors(slider, metric, i)

  prove every j in 0..trail.size() {
    after.nodes[j] == trail.nodes[j] and after.depths[j] == trail.depths[j]
  }

  prove trail.has_parent(slider, metric, i) and trail.excuses(slider, metric, i)
  prove i >= trail.expanded or trail.has_neighbors(slider, metric, i)
}

proof fn ordering(
  trail: Trail,
  after: Trail,
  end: Int,
  depth: Int,
  children: [Node],
  fresh: [u32],
) {
  require trail.is_in_order(),
    trail.finds_new(children, fresh),
    after == trail.extended(end, depth, children, fresh)
  require trail.depth() <= depth,
    0 <= end <= trail.size(),
    end == trail.size() or depth <= trail.below(trail.depths[end])
  require trail.has_layers or depth <= 1
  claim after.is_in_order() and after.depth() <= depth
}

proof fn expanding(
  trail: Trail,
  after: Trail,
  slider: Slider,
  metric: Metric,
  end: Int,
  depth: Int,
  slides: [Slide],
  children: [Node],
  fresh: [u32],
) {
  require trail.makes(slider, metric, end, slides, children),
    trail.expanded < end,
    every i in trail.expanded..end { trail.below(trail.depths[i]) == depth }
  require trail.finds_new(children, fresh), after == trail.extended(end, depth, children, fresh)
  claim after.is_sound(slider, metric) and trail.depth() <= depth

  prove trail.below(trail.depths[trail.expanded]) == depth

  ordering(trail, after, end, depth, children, fresh)
  prove every j in 0..trail.size() {
    after.nodes[j] == trail.nodes[j] and after.depths[j] == trail.depths[j]
  }

  prove every i in 0..trail.size() {
    after.has_parent(slider, metric, i)
      and after.excuses(slider, metric, i)
      and (i >= trail.expanded or after.has_neighbors(slider, metric, i))
  } by {
    continuing(trail, after, slider, metric, i)
  }

  prove every i in trail.expanded..end { after.has_neighbors(slider, metric, i) } by {
    placing(trail, after, end, depth, children, fresh, children.size, after.size())
    prove every next: Arrangement {
      if is_neighbor(slider.puzzle, metric, trail.nodes[i].position(), next) {
        trail.knows(children, children.size, next)
      }
    } by {
      waking_nothing(trail, slider, metric, end, slides, children, children.size, i, next)
    }
  }

  prove every i in trail.size()..after.size() {
    slider.holds(metric, after.nodes[i])
      and after.has_parent(slider, metric, i)
      and after.excuses(slider, metric, i)
  } by {
    adding_a_child(trail, after, slider, metric, end, depth, slides, children, fresh, i)
  }
}

proof fn adding_a_child(
  trail: Trail,
  after: Trail,
  slider: Slider,
  metric: Metric,
  end: Int,
  depth: Int,
  slides: [Slide],
  children: [Node],
  fresh: [u32],
  i: Int,
) {
  require trail.makes(slider, metric, end, slides, children),
    every j in trail.expanded..end { trail.below(trail.depths[j]) == depth }
  require trail.finds_new(children, fresh),
    after == trail.extended(end, depth, children, fresh),
    trail.size() <= i < after.size()
  claim slider.holds(metric, after.nodes[i])
    and after.has_parent(slider, metric, i)
    and after.excuses(slider, metric, i)

  m = Int(fresh[i - trail.size()])
  (slide, parent) = (slides[m], trail.expanded + slides[m].index)
  prove after.nodes[i] == children[m]
    and after.nodes[parent] == trail.nodes[parent]
    and after.depths[parent] == trail.depths[parent]
  prove every a in 0..64 {
    every b in 0..64 {
      if can_slide(slider.puzzle, metric, children[m].position(), a, b)
          and slider.sleeps(metric, children[m], a, b) {
        after.is_near(slider, metric, i, slid(slider.puzzle, children[m].position(), a, b))
      }
    }
  } by {
    excusing(trail, after, slider, metric, end, slides, children, m, i, a, b)
  }
}

// Sifting the next batch keeps a trail sound.
pub proof fn sifting(
  trail: Trail,
  slider: Slider,
  metric: Metric,
  end: Int,
  depth: Int,
  children: [Node],
  fresh: [u32],
) {
  require trail.is_sound(slider, metric),
    trail.leads_to(slider, metric, trail.expanded, end, depth, children)
  require trail.finds_new(children, fresh), depth > 0 or trail.depth() == 0
  claim trail.extended(end, depth, children, fresh).is_sound(slider, metric)
    and trail.depth() <= depth

  after = trail.extended(end, depth, children, fresh)
  if depth == 0 {
    prove every i in 0..after.size() {
      slider.holds(metric, after.nodes[i])
        and after.has_parent(slider, metric, i)
        and after.excuses(slider, metric, i)
    } by {
      if i < trail.size() {
        continuing(trail, after, slider, metric, i)
      } else {
        prove slider.starts_awake(metric, after.nodes[i])
      }
    }
  } else {
    prove every slides: Slides {
      if slider.follows(metric, trail.nodes[trail.expanded..end], slides.list, children) {
        after.is_sound(slider, metric) and trail.depth() <= depth
      }
    } by {
      expanding(trail, after, slider, metric, end, depth, slides.list, children, fresh)
    }
  }
}

pub proof fn having_legal_children(
  trail: Trail,
  slider: Slider,
  metric: Metric,
  start: Int,
  end: Int,
  depth: Int,
  children: [Node],
) {
  require trail.leads_to(slider, metric, start, end, depth, children)
  claim every child in children { is_legal(slider.puzzle, child.position()) }

  if depth != 0 {
    prove every slides: Slides {
      if slider.follows(metric, trail.nodes[start..end], slides.list, children) {
        every child in children { slider.holds(metric, child) }
      }
    }
  }
}

// Says that the arrangements at depth 0 are just the given ones.
pub spec fn Trail.starts_from(self, sources: [Arrangement]) -> Bool {
  @depths.size == @size()
    and (every source in sources { @has(source) })
    and every i in 0..@size() { (@depths[i] == 0) == sources.has(@nodes[i].position()) }
}

pub spec fn Trail.is_finished(self, slider: Slider, metric: Metric) -> Bool {
  @is_sound(slider, metric) and @expanded == @size()
}

pub proof fn having_no_repeats(trail: Trail) {
  require trail.is_in_order()
  claim are_distinct(trail.positions())
  claim every position: Arrangement { trail.positions().has(position) == trail.has(position) }
}

// Whatever a search by steps finds can be reached from its source.
pub proof fn reaching(trail: Trail, slider: Slider, source: Arrangement, i: Int) {
  require trail.is_sound(slider, :steps), trail.starts_from([source]), 0 <= i < trail.size()
  decreases i
  claim rules.leads_to(slider.puzzle, source, trail.nodes[i].position())

  rules.staying_put(slider.puzzle, source)
  prove trail.has_parent(slider, :steps, i)
  prove every j in 0..i {
    if is_neighbor(slider.puzzle, :steps, trail.nodes[j].position(), trail.nodes[i].position()) {
      rules.leads_to(slider.puzzle, source, trail.nodes[i].position())
    }
  } by {
    reaching(trail, slider, source, j)
    rules.going_on(slider.puzzle, source, trail.nodes[j].position(), trail.nodes[i].position())
  }
}

// No slide leads out of what a finished search has found.
pub proof fn closing(trail: Trail, slider: Slider, metric: Metric) {
  require trail.is_finished(slider, metric)
  claim rules.is_closed(slider.puzzle, metric, trail.positions())

  having_no_repeats(trail)

  // Each node has been expanded, so its neighbors are there, even those of its sleeping slides.
  prove every i in 0..trail.size() { trail.has_neighbors(slider, metric, i) }
}

pub proof fn finding_a_family(trail: Trail, slider: Slider, source: Arrangement) {
  require trail.is_sound(slider, :steps), trail.starts_from([source])
  claim are_distinct(trail.positions())
  claim every position in trail.positions() { rules.leads_to(slider.puzzle, source, position) }
  claim if trail.expanded == trail.size() {
    rules.is_closed(slider.puzzle, :steps, trail.positions())
      and rules.is_family(slider.puzzle, source, trail.positions())
  }

  prove every i in 0..trail.size() {
    rules.leads_to(slider.puzzle, source, trail.nodes[i].position())
  } by {
    reaching(trail, slider, source, i)
  }

  if trail.expanded == trail.size() {
    closing(trail, slider, :steps)
    rules.making_a_family(slider.puzzle, source, trail.positions())
  }
}

// A search never leaves a closed list that has its sources.
pub proof fn staying_inside(
  trail: Trail,
  slider: Slider,
  metric: Metric,
  sources: [Arrangement],
  members: [Arrangement],
  i: Int,
) {
  require trail.is_sound(slider, metric),
    trail.starts_from(sources),
    rules.is_closed(slider.puzzle, metric, members)
  require every source in sources { members.has(source) }, 0 <= i < trail.size()
  decreases i
  claim members.has(trail.nodes[i].position())

  prove trail.has_parent(slider, metric, i)
  prove every j in 0..i { members.has(trail.nodes[j].position()) } by {
    staying_inside(trail, slider, metric, sources, members, j)
  }
}

// Says that a finished search began from all the solved positions that it found.
pub spec fn Trail.is_from_the_goal(self, slider: Slider, metric: Metric) -> Bool {
  @has_layers and @is_finished(slider, metric) and every i in 0..@size() {
    (@depths[i] == 0) == rules.meets_goal(slider.puzzle, @nodes[i].position())
  }
}

proof fn descending(trail: Trail, slider: Slider, metric: Metric, i: Int) {
  require trail.is_from_the_goal(slider, metric), 0 <= i < trail.size()
  decreases i
  claim any route: Route {
    route.solves(slider.puzzle, metric, trail.nodes[i].position())
      and route.length() == trail.depths[i]
  }

  (puzzle, position) = (slider.puzzle, trail.nodes[i].position())
  prove trail.has_parent(slider, metric, i)
  if trail.depths[i] == 0 {
    prove Route { positions: [position] }.solves(puzzle, metric, position)
  } else {
    j = range_list(0, i).first_where(
      j => trail.depths[j] + 1 == trail.depths[i]
        and is_neighbor(puzzle, metric, trail.nodes[j].position(), position)
    ) else 0
    prove 0 <= j < i
      and trail.depths[j] + 1 == trail.depths[i]
      and is_neighbor(puzzle, metric, trail.nodes[j].position(), position)
    descending(trail, slider, metric, j)
    rules.being_neighbors(puzzle, metric, trail.nodes[j].position(), position)
    prove every rest: Route {
      if rest.solves(puzzle, metric, trail.nodes[j].position())
          and rest.length() == trail.depths[j] {
        any route: Route {
          route.solves(puzzle, metric, position) and route.length() == trail.depths[i]
        }
      }
    } by {
      prove Route { positions: [position] + rest.positions }.solves(puzzle, metric, position)
    }
  }
}

// A slide changes the depth by at most one.
proof fn sliding(trail: Trail, slider: Slider, metric: Metric, i: Int, next: Arrangement) {
  require trail.is_finished(slider, metric),
    0 <= i < trail.size(),
    is_neighbor(slider.puzzle, metric, trail.nodes[i].position(), next)
  claim any j in 0..trail.size() {
    trail.nodes[j].position() == next
      and trail.depths[i] - 1 <= trail.depths[j] <= trail.depths[i] + 1
  }

  rules.being_neighbors(slider.puzzle, metric, trail.nodes[i].position(), next)
  prove trail.has_neighbors(slider, metric, i)
  prove every j in 0..trail.size() {
    if trail.nodes[j].position() == next { trail.depths[i] <= trail.depths[j] + 1 }
  } by {
    prove trail.has_neighbors(slider, metric, j)
  }
}

proof fn taking_no_shortcut(
  trail: Trail,
  slider: Slider,
  metric: Metric,
  i: Int,
  route: Route,
  at: Int,
) {
  require trail.is_from_the_goal(slider, metric),
    0 <= i < trail.size(),
    0 <= at < route.positions.size
  require route.solves(slider.puzzle, metric, route.positions[0]),
    route.positions[at] == trail.nodes[i].position()
  decreases route.length() - at
  claim route.length() - at >= trail.depths[i]

  if at < route.length() {
    sliding(trail, slider, metric, i, route.positions[at + 1])
    prove every j in 0..trail.size() {
      if trail.nodes[j].position() == route.positions[at + 1] {
        route.length() - at - 1 >= trail.depths[j]
      }
    } by {
      taking_no_shortcut(trail, slider, metric, j, route, at + 1)
    }
  }
}

// Each depth of a search from the goal is a true par.
pub proof fn measuring(trail: Trail, slider: Slider, metric: Metric, i: Int) {
  require trail.is_from_the_goal(slider, metric), 0 <= i < trail.size()
  claim rules.has_par(slider.puzzle, metric, trail.nodes[i].position(), trail.depths[i])

  descending(trail, slider, metric, i)
  prove every route: Route {
    if route.solves(slider.puzzle, metric, trail.nodes[i].position()) {
      route.length() >= trail.depths[i]
    }
  } by {
    taking_no_shortcut(trail, slider, metric, i, route, 0)
  }
}

pub proof fn keeping_sources(before: Trail, after: Trail, sources: [Arrangement]) {
  require before.starts_from(sources), after.deepens(before), after.is_in_order()
  claim after.starts_from(sources)
}
