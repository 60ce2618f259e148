// Why a search of the slots finds every arrangement that has been added.
part of flat_table

// Says that each arrangement has a slot, with no vacant one on the way there.
spec fn can_find(slots: [u32], positions: [Arrangement]) -> Bool {
  every number in 0..positions.size {
    any slot in 0..slots.size {
      points_to(slots.size, slots[slot], positions[number], number)
        and is_unbroken(slots, positions[number], slot)
    }
  }
}

spec fn is_unbroken(slots: [u32], position: Arrangement, end: Int) -> Bool {
  every slot in 0..slots.size {
    if is_passed(home_of(slots.size, position), slot, end) { slots[slot] != vacant }
  }
}

spec fn is_opening(slots: [u32], position: Arrangement, slot: Int) -> Bool {
  0 <= slot < slots.size and slots[slot] == vacant and is_unbroken(slots, position, slot)
}

spec fn mask_of(slot_count: Int) -> u32 {
  if 0 < slot_count <= 1 << 32 { u32(slot_count - 1) } else { 0 }
}

spec fn home_of(slot_count: Int, position: Arrangement) -> Int {
  Int(u32.wrap(hash(position)) & mask_of(slot_count))
}

spec fn points_to(slot_count: Int, value: u32, position: Arrangement, number: Int) -> Bool {
  mask = mask_of(slot_count)
  Int(value & mask) == number + 1 and value & ~mask == u32(hash(position) >> 32) & ~mask
}

proof fn filling_a_slot(slots: [u32], positions: [Arrangement], position: Arrangement, slot: Int) {
  require can_find(slots, positions), is_opening(slots, position, slot)
  claim every value: u32 {
    if points_to(slots.size, value, position, positions.size) {
      can_find(slots.with_item_at(slot, value), positions + [position])
    }
  }
}
