// A set of arrangements that numbers them in the order they're added.
//
// The arrangements are in one flat list. They're found through 32-bit slots with open addressing. A
// slot's low bits hold one more than an arrangement's number, and the rest hold part of its hash,
// so a search seldom reads an arrangement that isn't the one it wants.
part proofs/flat_table

import ./arrangement { Arrangement }
import ./probing { is_passed, is_power_of_two, next_slot }

const vacant: u32 = 0
const initial_slots = 16
pub const prefetch_distance = 16

// The number of slots is a power of two, and at least half are vacant, so a search soon ends.
pub type Table { pub readonly arrangements: List<Arrangement> = [], slots: List<u32> }
  where slots.size > 0
  // No arrangement is stored twice.
  claim are_distinct(@arrangements)
  claim is_power_of_two(@slots.size)
    and @slots.size >= initial_slots
    and @arrangements.size <= @slots.size / 2
  claim can_find(@slots, @arrangements)

pub spec fn are_distinct(positions: [Arrangement]) -> Bool {
  every j in 0..positions.size {
    every i in 0..j { positions[i] != positions[j] }
  }
}

pub fn Table.new() -> Table {
  claim result.arrangements.is_empty()

  Table { slots: List.filled(initial_slots, vacant) }
}

pub inline fn Table.size(self) -> Size { @arrangements.size }

pub inline fn Table.has(self, position: Arrangement) -> Bool { @number_of(position) is not none }

pub inline fn Table.number_of(self, position: Arrangement) -> Size? {
  // One arrangement is never mistaken for another, and none is overlooked.
  claim if result is some(number) { @arrangements.get(number) == position }
  claim (result is not none) == @arrangements.has(position)

  if @search(position) is :found(number) { number } else { none }
}

// Returns false if it was there already.
pub inline fn Table.add(edit self, position: Arrangement) -> Bool {
  // No arrangement is lost or renumbered.
  claim @arrangements == if result { old @arrangements + [position] } else { old @arrangements }
  claim @arrangements.has(position)
  claim result == not (old @arrangements).has(position)

  :belongs_at(slot) = @search(position) else return false
  proof filling_a_slot(@slots, @arrangements, position, slot)
  @slots[slot] = slot_value(@slots, position, @arrangements.size)
  @arrangements.push(position)
  if @arrangements.size > @slots.size / 2 {
    slot_count = 2 * @slots.size
    @slots = slots_for(@arrangements, slot_count)
  }

  true
}

pub fn Table.add_all(edit self, positions: [Arrangement]) {
  claim (@arrangements.size == old @arrangements.size + positions.size)
    == (@arrangements == old @arrangements + positions)
  claim if are_distinct(old @arrangements + positions) {
    @arrangements == old @arrangements + positions
  }

  claim every position: Arrangement {
    @arrangements.has(position) == ((old @arrangements).has(position) or positions.has(position))
  }

  for i, position in positions {
    invariant @arrangements.size < old @arrangements.size + i
      or @arrangements == old @arrangements + positions[..i]

    if positions.get(i + prefetch_distance) is some(later) { prefetch(@slots, later) }
    _ = @add(position)
  }
}

pub inline fn Table.prefetch(self, position: Arrangement) { prefetch(@slots, position) }

type Lookup = found(Size) | belongs_at(Size)

inline fn Table.search(self, position: Arrangement) -> Lookup {
  claim if result is :found(number) { @arrangements.get(number) == position }
  claim if result is :belongs_at(slot) {
    not @arrangements.has(position) and is_opening(@slots, position, slot)
  }

  mask = number_mask(@slots)
  var slot = home_slot(@slots, position)
  while @slots[slot] != vacant {
    invariant every passed in 0..@slots.size {
      if is_passed(home_of(@slots.size, position), passed, slot) {
        @slots[passed] != vacant and every number in 0..@arrangements.size {
          if @arrangements[number] == position {
            not points_to(@slots.size, @slots[passed], position, number)
          }
        }
      }
    }

    if @slots[slot] & ~mask == tag(@slots, position) {
      number = Int(@slots[slot] & mask) - 1
      if @arrangements[number] == position { return :found(number) }
    }

    slot = next_slot(slot, @slots.size)
  }

  :belongs_at(slot)
}

fn slots_for(positions: [Arrangement], slot_count: Size) -> List<u32> {
  proved require is_power_of_two(slot_count), positions.size < slot_count
  claim result.size == slot_count and can_find(result, positions)

  var slots = List.filled(slot_count, vacant)
  for number, position in positions {
    if positions.get(number + prefetch_distance) is some(later) { prefetch(slots, later) }
    var slot = home_slot(slots, position)
    while slots[slot] != vacant {
      invariant 0 <= slot < slots.size and is_unbroken(slots, position, slot)

      slot = next_slot(slot, slot_count)
    }

    proof filling_a_slot(slots, positions[..number], position, slot)
    slots[slot] = slot_value(slots, position, number)
  }

  slots
}

// A large table isn't in the cache, so this starts to fetch a slot that will be needed soon.
inline fn prefetch(slots: [u32], position: Arrangement) {
  slots.prefetch(home_slot(slots, position))
}

inline fn slot_value(slots: [u32], position: Arrangement, number: Size) -> u32 {
  claim if is_power_of_two(slots.size) and number + 1 < slots.size {
    points_to(slots.size, result, position, number)
  }

  tag(slots, position) | u32(number + 1)
}

inline fn home_slot(slots: [u32], position: Arrangement) -> Size {
  claim result == home_of(slots.size, position) and result < slots.size

  Int(u32.wrap(hash(position)) & number_mask(slots))
}

inline fn tag(slots: [u32], position: Arrangement) -> u32 {
  u32(hash(position) >> 32) & ~number_mask(slots)
}

inline fn number_mask(slots: [u32]) -> u32 { u32(slots.size - 1) }

inline fn hash(position: Arrangement) -> u64 { mix(mix(position.anchors) ^ position.shape_fields) }

// 2^64 over the golden ratio.
pub const golden_factor: u64 = 0x9e37_79b9_7f4a_7c15

// Lets each bit affect both ends of the result.
pub inline fn mix(word: u64) -> u64 { (word *% golden_factor) ^ word.mul_high(golden_factor) }
