// Eight words side by side. In a `simd` function, a loop over a row becomes vector instructions.

pub const lanes = 8

pub type Row = [u64; lanes]

pub inline fn row_of(value: fn(Lane) -> u64) -> Row {
  claim every k in 0..8 { result[k] == value(k) }

  var row: Row = [0; lanes]
  for k in 0..lanes { row[k] = value(k) }
  row
}

pub inline fn row_at(words: [u64], at: Size) -> Row {
  require at + lanes <= words.size
  claim every k in 0..8 { result[k] == words[at + k] }

  row_of(k => words[at + k])
}

pub inline fn store_row(edit words: [u64], at: Size, row: Row) {
  require at + lanes <= words.size
  claim every i in 0..words.size {
    words[i] == if at <= i < at + lanes { row[i - at] } else { (old words)[i] }
  }

  for k in 0..lanes { words[at + k] = row[k] }
}

pub type Lane = Int where 0 <= it < lanes

// Returns the index of each lane's lowest bit, or 64 if it has none. Vectors can count ones, but
// not trailing zeros. Older ones can't do either, so the counting has a loop to itself.
pub inline fn lowest_bits(row: Row) -> Row {
  claim every k in 0..8 { Int(result[k]) == row[k].trailing_zeros() }

  prove every k in 0..8 {
    ((row[k] -% 1) & ~row[k]).count_ones() == row[k].trailing_zeros()
  } by {
    counting_zeros(row[k])
  }

  count_ones(row_of(k => (row[k] -% 1) & ~row[k]))
}

proof fn counting_zeros(word: u64) {
  claim ((word -% 1) & ~word).count_ones() == word.trailing_zeros() by bits
}

pub inline fn count_ones(row: Row) -> Row {
  claim every k in 0..8 { Int(result[k]) == row[k].count_ones() }

  row_of(k => u64(row[k].count_ones()))
}

pub inline fn is_blank(row: Row) -> Bool {
  claim result == every k in 0..8 { row[k] == 0 }

  var union: u64 = 0
  for k in 0..lanes { union |= row[k] }
  union == 0
}

// Turns a lane into a shift's count. A lane that isn't in use can hold anything, so this wraps.
pub inline fn shift(count: u64) -> Int { Int(count & 63) }

pub inline fn bit(index: u64) -> u64 { u64(1) << shift(index) }

// Multiplies each lane's low half, which is all that older vectors can do in one instruction.
pub inline fn times(row: Row, factor: Int) -> Row {
  require 0 <= factor <= 64
  claim every k in 0..8 { row[k] > 64 or Int(result[k]) == Int(row[k]) * factor }

  row_of(k => u64(u32.wrap(row[k])) * u64(factor))
}
