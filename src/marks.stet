// A flat table with one or two bits for each number of a catalog.
//
// While few of its words are in use they're hashed, so its memory follows what's been marked,
// however large the catalog is. Once that saves nothing, each word moves to its own index.
import ./flat_table

const word_bits = 32

// With two bits for each number, every word's index still fits in a slot.
pub const max_size = (1 << 36) - 1

const initial_slots = 1024
const prefetch_distance = 24

pub type Width = Int where 1 <= it <= 2

// A number that hasn't been marked has 0.
pub type Mark = Int where 0 <= it <= 3

// A slot is vacant if its word is 0.
data Slot { index: u32 = 0, word: u32 = 0 }

// One of the lists is empty. The number of slots is a power of two, and at least half are vacant.
pub type Marks {
  pub readonly width: Width,
  word_count: Size,
  words: List<u32> = [],
  slots: List<Slot> = [],
  slots_used: Size = 0,
}

// Has room for the numbers below `size`.
pub fn Marks.new(size: Size, width: Width) -> Marks {
  require size <= max_size

  var marks = Marks { width, word_count: size * width / word_bits + 1 }
  marks.rehash(initial_slots)
  marks
}

pub fn Marks.words_held(self) -> Int { @words.size + 2 * @slots.size }

pub inline fn Marks.get(self, number: Size) -> Mark {
  bit = number * @width
  Int((@word_at(bit / word_bits) >> (bit % word_bits)) & field_mask(@width))
}

// Returns the first number in `from..end` that has no mark.
pub inline fn Marks.first_unmarked(self, from: Size, end: Size) -> Size? {
  require @width == 1

  var number = from
  while number < end {
    unmarked = ~@word_at(number / word_bits) >> (number % word_bits)
    if unmarked != 0 {
      number += unmarked.trailing_zeros()
      break
    }

    number += word_bits - number % word_bits
  }

  if number < end { number } else { none }
}

inline fn Marks.word_at(self, index: Size) -> u32 {
  if @slots.is_empty() { @words[index] } else { @slots[slot_for(@slots, index)].word }
}

// Returns false, and changes nothing, if the number has a mark already.
pub inline fn Marks.add(edit self, number: Size, mark: Mark) -> Bool {
  bit = number * @width
  if @slots.is_empty() {
    return add_to_word(edit @words[bit / word_bits], bit % word_bits, @width, mark)
  }

  edit slot = @slots[slot_for(@slots, bit / word_bits)]
  @slots_used += Int(slot.word == 0)
  slot.index = u32(bit / word_bits)
  is_new = add_to_word(edit slot.word, bit % word_bits, @width, mark)
  if @slots_used > @slots.size / 2 { @rehash(2 * @slots.size) }
  is_new
}

// Returns the indexes of the numbers that had no mark.
pub simd fn Marks.add_all(edit self, numbers: [Size], mark: Mark) -> List<u32> {
  require 0 < mark < 1 << @width, numbers.size < 1 << 32

  var fresh = List.filled(numbers.size, u32(0)), count: Size = 0
  width = @width
  if @slots.is_empty() {
    edit words = @words[..]
    for number in numbers.first_items(prefetch_distance) {
      words.prefetch(number * width / word_bits)
    }

    for i, number in numbers {
      if numbers.get(i + prefetch_distance) is some(later) {
        words.prefetch(later * width / word_bits)
      }

      bit = number * width
      fresh[count] = u32(i)
      count += Int(add_to_word(edit words[bit / word_bits], bit % word_bits, width, mark))
    }
  } else {
    for i, number in numbers {
      if numbers.get(i + prefetch_distance) is some(later) {
        @slots.prefetch(home_slot(@slots, later * width / word_bits))
      }

      fresh[count] = u32(i)
      count += Int(@add(number, mark))
    }
  }

  fresh.truncate(count)
  fresh
}

fn Marks.rehash(edit self, slot_count: Size) {
  old_slots = @slots.take()
  if @word_count <= 2 * slot_count {
    @words = List.filled(@word_count, u32(0))
    for slot in old_slots { @words[slot.index] |= slot.word }
  } else {
    @slots = List.filled(slot_count, Slot {})
    for slot in old_slots {
      if slot.word != 0 { @slots[slot_for(@slots, slot.index)] = slot }
    }
  }
}

inline fn add_to_word(edit word: u32, offset: Int, width: Width, mark: Mark) -> Bool {
  is_new = (word >> offset) & field_mask(width) == 0
  word |= u32(mark * Int(is_new)) <<% offset
  is_new
}

inline fn field_mask(width: Width) -> u32 { u32(2 * width - 1) }

// Returns the slot that has a word, or the one where it belongs.
inline fn slot_for(slots: [Slot], index: Size) -> Int {
  var at = home_slot(slots, index)
  while (slots[at].word != 0) & (Int(slots[at].index) != index) { at = (at + 1) & (slots.size - 1) }
  at
}

// This goes by the hash's high bits, so that the slots keep their order as the table grows.
inline fn home_slot(slots: [Slot], index: Size) -> Int {
  Int(flat_table.mix(u64(index)).mul_high(u64(slots.size)))
}
