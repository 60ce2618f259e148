// What the hash tables share. Each looks for an item from its home slot onward, going around from
// the last slot to the first, until it finds the item or a vacant slot.

// The number of slots is a power of two, so this needs no division.
pub inline fn next_slot(slot: Int, slot_count: Size) -> Int {
  claim if is_power_of_two(slot_count) and 0 <= slot < slot_count {
    result == if slot + 1 == slot_count { 0 } else { slot + 1 }
  } by bits

  (slot + 1) & (slot_count - 1)
}

pub spec fn is_power_of_two(count: Size) -> Bool { count > 0 and count & (count - 1) == 0 }

// Says that a search from `home` passes over `slot` on its way to `end`.
pub spec fn is_passed(home: Int, slot: Int, end: Int) -> Bool {
  if home <= end { home <= slot < end } else { slot >= home or slot < end }
}
