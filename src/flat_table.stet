// A set of arrangements that numbers them in the order they're added, so it's also a search's
// queue.
//
// The arrangements are in one flat list. They're found through 32-bit slots with open addressing. A
// slot's low bits hold one more than an arrangement's number, and the rest hold part of its hash,
// so a search seldom reads an arrangement that isn't the one it wants.
import ./arrangement { Arrangement }

const vacant: u32 = 0
const initial_slots = 16
pub const prefetch_distance = 16

// The number of slots is a power of two, and at least half are vacant, so a search soon ends.
pub type Table { pub readonly arrangements: List<Arrangement> = [], slots: List<u32> }
  where slots.size > 0

pub fn Table.new() -> Table { Table { slots: List.filled(initial_slots, vacant) } }

pub inline fn Table.size(self) -> Size { @arrangements.size }

pub inline fn Table.has(self, position: Arrangement) -> Bool { @number_of(position) is not none }

pub inline fn Table.number_of(self, position: Arrangement) -> Size? {
  // One arrangement is never mistaken for another.
  claim if result is some(number) { @arrangements.get(number) == position }

  if @search(position) is :found(number) { number } else { none }
}

// Returns false if it was there already.
pub inline fn Table.add(edit self, position: Arrangement) -> Bool {
  // No arrangement is lost or renumbered.
  claim @arrangements == if result { old @arrangements + [position] } else { old @arrangements }
  claim @arrangements.has(position)

  :belongs_at(slot) = @search(position) else return false
  @slots[slot] = slot_value(@slots, position, @arrangements.size)
  @arrangements.push(position)
  if @arrangements.size > @slots.size / 2 { @slots = slots_for(@arrangements, 2 * @slots.size) }
  true
}

pub fn Table.add_all(edit self, positions: [Arrangement]) {
  for i, position in positions {
    if positions.get(i + prefetch_distance) is some(later) { prefetch(@slots, later) }
    _ = @add(position)
  }
}

pub inline fn Table.prefetch(self, position: Arrangement) { prefetch(@slots, position) }

type Search = found(Size) | belongs_at(Size)

inline fn Table.search(self, position: Arrangement) -> Search {
  claim if result is :found(number) { @arrangements.get(number) == position }

  mask = number_mask(@slots)
  var slot = home_slot(@slots, position)
  while @slots[slot] != vacant {
    if @slots[slot] & ~mask == tag(@slots, position) {
      number = Int(@slots[slot] & mask) - 1
      if @arrangements[number] == position { return :found(number) }
    }

    slot = (slot + 1) & Int(mask)
  }

  :belongs_at(slot)
}

fn slots_for(positions: [Arrangement], slot_count: Size) -> List<u32> {
  claim result.size == slot_count

  var slots = List.filled(slot_count, vacant)
  for number, position in positions {
    if positions.get(number + prefetch_distance) is some(later) { prefetch(slots, later) }
    var slot = home_slot(slots, position)
    while slots[slot] != vacant { slot = (slot + 1) & (slot_count - 1) }
    slots[slot] = slot_value(slots, position, number)
  }

  slots
}

// A large table isn't in the cache, so this starts to fetch a slot that will be needed soon.
inline fn prefetch(slots: [u32], position: Arrangement) {
  slots.prefetch(home_slot(slots, position))
}

inline fn slot_value(slots: [u32], position: Arrangement, number: Size) -> u32 {
  tag(slots, position) | u32(number + 1)
}

inline fn home_slot(slots: [u32], position: Arrangement) -> Size {
  Int(u32.wrap(hash(position)) & number_mask(slots))
}

inline fn tag(slots: [u32], position: Arrangement) -> u32 {
  u32(hash(position) >> 32) & ~number_mask(slots)
}

inline fn number_mask(slots: [u32]) -> u32 { u32(slots.size - 1) }

inline fn hash(position: Arrangement) -> u64 { mix(mix(position.anchors) ^ position.shape_fields) }

// 2^64 over the golden ratio.
pub const golden_factor: u64 = 0x9e37_79b9_7f4a_7c15

// Lets each bit affect both ends of the result.
pub inline fn mix(word: u64) -> u64 { (word *% golden_factor) ^ word.mul_high(golden_factor) }
