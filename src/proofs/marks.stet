// Why the hashed words behave as if each were at its own index.
part of marks

spec fn holds_word(slots: [Slot], at: Int, index: Int) -> Bool {
  0 <= at < slots.size and slots[at].word != 0 and Int(slots[at].index) == index
}

spec fn word_in(slots: [Slot], index: Int) -> u32 {
  claim result == 0
    or any at in 0..slots.size { holds_word(slots, at, index) and slots[at].word == result }
  claim result != 0 or every at in 0..slots.size { not holds_word(slots, at, index) }

  at = slots.find_where(slot => slot.word != 0 and Int(slot.index) == index) else return 0
  slots[at].word
}

// Says that a search for the word passes only other words on its way to `end`.
spec fn leads_to(slots: [Slot], index: Int, end: Int) -> Bool {
  every at in 0..slots.size {
    if is_passed(home_of(slots.size, index), at, end) {
      slots[at].word != 0 and Int(slots[at].index) != index
    }
  }
}

spec fn can_find(slots: [Slot]) -> Bool {
  every at in 0..slots.size {
    if slots[at].word != 0 { leads_to(slots, Int(slots[at].index), at) }
  }
}

spec fn is_slot_for(slots: [Slot], index: Int, at: Int) -> Bool {
  0 <= at < slots.size
    and leads_to(slots, index, at)
    and (slots[at].word == 0 or Int(slots[at].index) == index)
}

spec fn home_of(slot_count: Int, index: Int) -> Int {
  if 0 <= index < 1 << 64 and 0 <= slot_count < 1 << 64 {
    Int(flat_table.mix(u64(index)).mul_high(u64(slot_count)))
  } else {
    0
  }
}

proof fn writing_a_slot(slots: [Slot], at: Int, slot: Slot) {
  require can_find(slots), is_slot_for(slots, Int(slot.index), at)
  require slot.word != 0 or slots[at].word == 0
  claim can_find(slots.with_item_at(at, slot))
  claim every index: Int {
    word_in(slots.with_item_at(at, slot), index)
      == if index == Int(slot.index) { slot.word } else { word_in(slots, index) }
  }
}

proof fn every_word_is_found(slots: [Slot]) {
  require can_find(slots)
  claim every at in 0..slots.size {
    if slots[at].word != 0 { word_in(slots, Int(slots[at].index)) == slots[at].word }
  }
}

spec fn field_of(word: u32, offset: Int, width: Width) -> Int {
  if 0 <= offset < word_bits { Int((word >> offset) & field_mask(width)) } else { 0 }
}

spec fn mark_in(words: [u32], number: Size, width: Width) -> Int {
  field_of(words.get(number * width / word_bits) else 0, number * width % word_bits, width)
}

spec fn is_field(offset: Int, width: Width) -> Bool {
  0 <= offset < word_bits and (width == 1 or offset % 2 == 0)
}

// Says that a word's other fields are as they were.
spec fn differ_only_at(before: u32, after: u32, offset: Int, width: Width) -> Bool {
  every other in 0..32 {
    if other != offset and is_field(other, width) {
      field_of(after, other, width) == field_of(before, other, width)
    }
  }
}

proof fn ones_are_passed(word: u32, from: Int) {
  require 0 <= from < word_bits
  claim if ~word >> from != 0 {
    from + (~word >> from).trailing_zeros() < word_bits
      and field_of(word, from + (~word >> from).trailing_zeros(), 1) == 0
  } by bits

  claim every offset in 0..32 {
    if from <= offset < from + (~word >> from).trailing_zeros() { field_of(word, offset, 1) != 0 }
  } by bits

  claim ~word >> from != 0 or (~word >> from).trailing_zeros() == word_bits by bits
}

// The word, if it's in one of the slots before `end`.
spec fn word_before(slots: [Slot], end: Int, index: Int) -> u32 {
  if any at in 0..end { holds_word(slots, at, index) } { word_in(slots, index) } else { 0 }
}

proof fn one_more_word(slots: [Slot], at: Int) {
  require can_find(slots), 0 <= at < slots.size
  claim every index: Int {
    word_before(slots, at + 1, index)
      == if holds_word(slots, at, index) { slots[at].word } else { word_before(slots, at, index) }
  }

  claim if slots[at].word != 0 { word_before(slots, at, Int(slots[at].index)) == 0 }
}

proof fn one_more_first(
  before: Marks,
  numbers: [Size],
  i: Int,
  mark: Mark,
  listed: [u32],
  longer: [u32],
) {
  require 0 <= i < numbers.size, i < 1 << 32, mark > 0, are_firsts(before, numbers, i, listed)
  require longer
    == if mark_after(before, numbers, i, mark, numbers[i]) == 0 {
      listed + [u32(i)]
    } else {
      listed
    }

  claim are_firsts(before, numbers, i + 1, longer)
}
