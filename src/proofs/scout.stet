// Why a scout's own table and queue make a sound search.
part of scout

spec fn are_below(slots: [u32], serial: Int) -> Bool {
  every slot in 0..slots.size { Int(slots[slot]) < serial }
}

spec fn home_of(slot_count: Int, position: Arrangement) -> Int {
  if 0 <= slot_count < 1 << 64 { Int(hash(position).mul_high(u64(slot_count))) } else { 0 }
}

spec fn is_unbroken(slots: [u32], first_serial: Size, position: Arrangement, end: Int) -> Bool {
  every slot in 0..slots.size {
    if is_passed(home_of(slots.size, position), slot, end) { Int(slots[slot]) >= first_serial }
  }
}

// Says that each member has a slot, with no vacant one on the way there.
spec fn can_find(slots: [u32], first_serial: Size, members: [Arrangement]) -> Bool {
  every i in 0..members.size {
    any slot in 0..slots.size {
      Int(slots[slot]) == first_serial + i and is_unbroken(slots, first_serial, members[i], slot)
    }
  }
}

spec fn Scout.can_find_members(self) -> Bool {
  @slot_count <= @slots.size and can_find(@slots[..@slot_count], @first_serial, @members)
}

spec fn passes_others(
  slots: [u32],
  first_serial: Size,
  members: [Arrangement],
  position: Arrangement,
  end: Int,
) -> Bool {
  every slot in 0..slots.size {
    if is_passed(home_of(slots.size, position), slot, end) {
      Int(slots[slot]) >= first_serial and members.get(Int(slots[slot]) - first_serial) != position
    }
  }
}

spec fn is_slot_for(
  slots: [u32],
  first_serial: Size,
  members: [Arrangement],
  position: Arrangement,
  slot: Int,
) -> Bool {
  0 <= slot < slots.size
    and passes_others(slots, first_serial, members, position, slot)
    and (Int(slots[slot]) < first_serial
      or members.get(Int(slots[slot]) - first_serial) == position)
}

proof fn filling_a_slot(
  slots: [u32],
  first_serial: Size,
  members: [Arrangement],
  position: Arrangement,
  slot: Int,
) {
  require can_find(slots, first_serial, members),
    0 <= slot < slots.size,
    Int(slots[slot]) < first_serial
  require is_unbroken(slots, first_serial, position, slot)
  claim every serial: u32 {
    if Int(serial) == first_serial + members.size {
      can_find(slots.with_item_at(slot, serial), first_serial, members + [position])
    }
  }
}

spec fn has_queued(before: [Node], after: [Node], neighbors: [Node], fresh: [u32]) -> Bool {
  before.is_prefix_of(after)
    and after.size == before.size + fresh.size
    and every i in before.size..after.size {
      neighbors.get(Int(fresh[i - before.size])) == after[i]
    }
}

spec fn is_search(
  trail: Trail,
  slider: Slider,
  source: Arrangement,
  members: [Arrangement],
  queue: [Node],
) -> Bool {
  trail.is_sound(slider, :steps)
    and not trail.has_layers
    and trail.starts_from([source])
    and members == trail.positions()
    and members.first() == source
    and queue == trail.nodes[trail.expanded..]
}

spec fn Scout.is_searching(self, slider: Slider, source: Arrangement) -> Bool {
  is_search(@trail, slider, source, @members, @queue) and @can_find_members()
}

spec fn first_trail(node: Node) -> Trail {
  Trail.empty(has_layers: false).extended(0, 0, [node], [0])
}

proof fn setting_out(slider: Slider, node: Node) {
  require slider.starts_awake(:steps, node)
  claim is_search(first_trail(node), slider, node.position(), [node.position()], [node])

  trails.sifting(Trail.empty(has_layers: false), slider, :steps, 0, 0, [node], [0])
}

proof fn going_on(
  trail: Trail,
  slider: Slider,
  source: Arrangement,
  count: Size,
  neighbors: [Node],
  fresh: [u32],
  members: [Arrangement],
  queue: [Node],
) {
  require trail.is_sound(slider, :steps),
    is_search(trail, slider, source, trail.positions(), trail.nodes[trail.expanded..]),
    0 < count <= trail.size() - trail.expanded
  require slider.is_expansion(
    :steps,
    trail.nodes[trail.expanded..trail.expanded + count],
    neighbors,
  )
  require has_listed(trail.positions(), members, neighbors, neighbors.size, fresh)
  require has_queued(trail.nodes[trail.expanded + count..], queue, neighbors, fresh)
  claim is_search(
    trail.extended(trail.expanded + count, 1, neighbors, fresh),
    slider,
    source,
    members,
    queue,
  )

  trails.sifting(trail, slider, :steps, trail.expanded + count, 1, neighbors, fresh)
}
