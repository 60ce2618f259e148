// A flat table with one or two bits for each number of a catalog.
//
// While few of its words are in use they're hashed, so its memory follows what's been marked,
// however large the catalog is. Once that saves nothing, each word moves to its own index.
part proofs/marks

import ./flat_table
import ./probing { is_passed, is_power_of_two, next_slot }

const word_bits = 32

// With two bits for each number, every word's index still fits in a slot.
pub const max_size = (1 << 36) - 1

const initial_slots = 1024
const prefetch_distance = 24

pub type Width = Int where 1 <= it <= 2

// A number that hasn't been marked has 0.
pub type Mark = Int where 0 <= it <= 3

// A slot is vacant if its word is 0.
data Slot { index: u32 = 0, word: u32 = 0 }

// One of the lists is empty. The number of slots is a power of two, and at least half are vacant.
pub type Marks {
  pub readonly width: Width,
  word_count: Size,
  words: List<u32> = [],
  slots: List<Slot> = [],
  slots_used: Size = 0,
}
  claim @slots.is_empty() or is_power_of_two(@slots.size)
  claim can_find(@slots)

// A number's mark, wherever its word is kept.
pub spec fn Marks.at(self, number: Size) -> Int {
  field_of(@word(number * @width / word_bits), number * @width % word_bits, @width)
}

spec fn Marks.word(self, index: Int) -> u32 {
  if @slots.is_empty() { @words.get(index) else 0 } else { word_in(@slots, index) }
}

// Has room for the numbers below `size`.
pub fn Marks.new(size: Size, width: Width) -> Marks {
  require size <= max_size
  claim result.width == width and every number: Size { result.at(number) == 0 }

  var marks = Marks { width, word_count: size * width / word_bits + 1 }
  marks.rehash(initial_slots)
  marks
}

pub fn Marks.words_held(self) -> Int { @words.size + 2 * @slots.size }

pub inline fn Marks.get(self, number: Size) -> Mark {
  claim result == @at(number)

  bit = number * @width
  Int((@word_at(bit / word_bits) >> (bit % word_bits)) & field_mask(@width))
}

// Returns the first number in `from..end` that has no mark.
pub inline fn Marks.first_unmarked(self, from: Size, end: Size) -> Size? {
  require @width == 1
  claim if result is some(found) { from <= found < end and @at(found) == 0 }
  claim every number in from..(result else end) { @at(number) != 0 }

  var number = from
  while number < end {
    unmarked = ~@word_at(number / word_bits) >> (number % word_bits)
    proof ones_are_passed(@word(number / word_bits), number % word_bits)
    if unmarked != 0 {
      number += unmarked.trailing_zeros()
      break
    }

    number += word_bits - number % word_bits
  }

  if number < end { number } else { none }
}

inline fn Marks.word_at(self, index: Size) -> u32 {
  claim result == @word(index)

  if @slots.is_empty() { @words[index] } else { @slots[slot_for(@slots, index)].word }
}

// Returns false, and changes nothing, if the number has a mark already.
pub inline fn Marks.add(edit self, number: Size, mark: Mark) -> Bool {
  // The number keeps its first mark, and no other number's changes.
  claim result == ((old self).at(number) == 0) and @width == old @width
  claim if mark < 1 << @width {
    every other: Size {
      @at(other) == if other == number and result { mark } else { (old self).at(other) }
    }
  }

  if @slots.is_empty() { return add_to_words(edit @words, number, @width, mark) }

  bit = number * @width

  at = slot_for(@slots, bit / word_bits)
  var slot = Slot { index: u32(bit / word_bits), word: @slots[at].word }
  @slots_used += Int(slot.word == 0)
  is_new = add_to_word(edit slot.word, bit % word_bits, @width, mark)
  proof writing_a_slot(@slots, at, slot)
  @slots[at] = slot
  if @slots_used > @slots.size / 2 {
    slot_count = 2 * @slots.size
    @rehash(slot_count)
  }

  is_new
}

// Returns the indexes of the numbers that had no mark.
pub simd fn Marks.add_all(edit self, numbers: [Size], mark: Mark) -> List<u32> {
  require 0 < mark < 1 << @width, numbers.size < 1 << 32
  claim are_firsts(old self, numbers, numbers.size, result)
  claim is_marked_with(old self, self, numbers, numbers.size, mark)

  var fresh = List.filled(numbers.size, u32(0)), count: Size = 0
  width = @width
  if @slots.is_empty() {
    edit words = @words[..]
    for number in numbers.first_items(prefetch_distance) {
      words.prefetch(number * width / word_bits)
    }

    for i, number in numbers {
      invariant count <= i
        and fresh.size == numbers.size
        and are_firsts(old self, numbers, i, fresh[..count])
      invariant every other: Size {
        mark_in(words, other, width) == mark_after(old self, numbers, i, mark, other)
      }

      if numbers.get(i + prefetch_distance) is some(later) {
        words.prefetch(later * width / word_bits)
      }

      fresh[count] = u32(i)
      count += Int(add_to_words(edit words, number, width, mark))
    }
  } else {
    for i, number in numbers {
      invariant is_marked_with(old self, self, numbers, i, mark)

      if numbers.get(i + prefetch_distance) is some(later) {
        @slots.prefetch(home_slot(@slots, later * width / word_bits))
      }

      spec listed = fresh[..count]
      fresh[count] = u32(i)
      count += Int(@add(number, mark))
      proof one_more_first(old self, numbers, i, mark, listed, fresh[..count])
    }
  }

  fresh.truncate(count)
  fresh
}

// Says that `indexes` lists, in order, each of the first `end` numbers that had no mark and isn't a
// repeat.
pub spec fn are_firsts(before: Marks, numbers: [Size], end: Int, indexes: [u32]) -> Bool {
  end <= numbers.size
    and (every b in 0..indexes.size {
      Int(indexes[b]) < end
        and is_first(before, numbers, Int(indexes[b]))
        and every a in 0..b { indexes[a] < indexes[b] }
    })
    and every i in 0..end {
      if is_first(before, numbers, i) {
        any b in 0..indexes.size { Int(indexes[b]) == i }
      }
    }
}

pub spec fn is_first(before: Marks, numbers: [Size], i: Int) -> Bool {
  0 <= i < numbers.size and before.at(numbers[i]) == 0 and not numbers[..i].has(numbers[i])
}

// Says that those numbers now have the mark, and that nothing else has changed.
pub spec fn is_marked_with(
  before: Marks,
  after: Marks,
  numbers: [Size],
  end: Int,
  mark: Mark,
) -> Bool {
  after.width == before.width and every number: Size {
    after.at(number) == mark_after(before, numbers, end, mark, number)
  }
}

pub spec fn mark_after(before: Marks, numbers: [Size], end: Int, mark: Mark, number: Size) -> Int {
  is_new = before.at(number) == 0 and 0 <= end <= numbers.size and numbers[..end].has(number)
  if is_new { mark } else { before.at(number) }
}

fn Marks.rehash(edit self, slot_count: Size) {
  proved require is_power_of_two(slot_count)
  claim every index: Int { @word(index) == word_in(old @slots, index) }
  claim @width == old @width

  old_slots = @slots.take()
  proof every_word_is_found(old_slots)
  if @word_count <= 2 * slot_count {
    @words = List.filled(@word_count, u32(0))
    for at, slot in old_slots {
      invariant every index: Int {
        (@words.get(index) else 0) == word_before(old_slots, at, index)
      }

      proof one_more_word(old_slots, at)
      @words[slot.index] |= slot.word
    }
  } else {
    @slots = List.filled(slot_count, Slot {})
    for slot in old_slots {
      if slot.word == 0 { continue }
      place = slot_for(@slots, slot.index)
      @slots[place] = slot
    }
  }
}

inline fn add_to_words(edit words: [u32], number: Size, width: Width, mark: Mark) -> Bool {
  claim result == (mark_in(old words, number, width) == 0)
  claim if mark < 1 << width {
    every other: Size {
      mark_in(words, other, width)
        == if other == number and result { mark } else { mark_in(old words, other, width) }
    }
  }

  bit = number * width

  add_to_word(edit words[bit / word_bits], bit % word_bits, width, mark)
}

inline fn add_to_word(edit word: u32, offset: Int, width: Width, mark: Mark) -> Bool {
  claim if 0 <= offset < word_bits { result == (field_of(old word, offset, width) == 0) } by bits
  claim if old word != 0 { word != 0 } by bits
  claim if is_field(offset, width) and mark < 1 << width {
    differ_only_at(old word, word, offset, width)
      and field_of(word, offset, width)
        == if result { mark } else { field_of(old word, offset, width) }
  } by bits

  is_new = (word >> offset) & field_mask(width) == 0
  word |= u32(mark * Int(is_new)) <<% offset
  is_new
}

inline fn field_mask(width: Width) -> u32 { u32(2 * width - 1) }

// Returns the slot that has a word, or the one where it belongs.
inline fn slot_for(slots: [Slot], index: Size) -> Int {
  proved require is_power_of_two(slots.size), can_find(slots)
  claim is_slot_for(slots, index, result) and slots[result].word == word_in(slots, index)

  var at = home_slot(slots, index)
  while (slots[at].word != 0) & (Int(slots[at].index) != index) {
    invariant 0 <= at < slots.size and leads_to(slots, index, at)

    at = next_slot(at, slots.size)
  }

  at
}

// This goes by the hash's high bits, so that the slots keep their order as the table grows.
inline fn home_slot(slots: [Slot], index: Size) -> Int {
  claim result == home_of(slots.size, index) and (slots.is_empty() or 0 <= result < slots.size)

  Int(flat_table.mix(u64(index)).mul_high(u64(slots.size)))
}
