// An arrangement of blocks, packed into two words.
//
// A block's anchor is the first of its cells in reading order. One word has a bit for each anchor,
// and the other has a field for each anchor's shape, in the same order. Neither says which block is
// which, so exchanging identical blocks leaves both words as they were, with nothing to sort.
part proofs/arrangement

import ./grid { Cell, Cells, has, only }

pub const max_shapes = 16
pub const word_bits = 64

pub type ShapeId = Int where 0 <= it < max_shapes

// The width of a shape's field. It's the same for all the arrangements of one puzzle.
pub type FieldBits = Int where 1 <= it <= 4

pub type Offset = Int where 0 <= it < word_bits

pub data Arrangement { anchors: Cells = 0, shape_fields: u64 = 0 }

pub const no_block = -1

// The shape of the block that's anchored at a cell, if there is one.
pub spec fn Arrangement.block_at(self, bits: FieldBits, cell: Int) -> Int {
  opaque

  claim no_block <= result < 1 << bits and result < max_shapes
  claim (result != no_block) == has(@anchors, cell)

  if has(@anchors, cell) {
    field_at(@shape_fields, bits, rank(@anchors, cell) * bits)
  } else {
    no_block
  }
}

pub spec fn Arrangement.block_count(self) -> Int { @anchors.count_ones() }

pub spec fn Arrangement.count_of(self, bits: FieldBits, shape: Int) -> Int {
  range_list(0, 64).count(cell => @block_at(bits, cell) == shape)
}

// Says that every block has a field, and that the rest of the word is clear.
pub spec fn Arrangement.is_packed(self, bits: FieldBits) -> Bool {
  ends_by(@shape_fields, @block_count() * bits)
}

pub spec fn Arrangement.is_part_of(self, bits: FieldBits, whole: Arrangement) -> Bool {
  @is_packed(bits) and every cell in 0..64 {
    if has(@anchors, cell) { @block_at(bits, cell) == whole.block_at(bits, cell) }
  }
}

// These are `with_block` and `without_block`, with an answer for any arguments.
pub spec fn Arrangement.plus(self, bits: FieldBits, anchor: Cell, shape: Int) -> Arrangement {
  opaque

  offset = rank(@anchors, anchor) * bits
  if offset >= word_bits or not (0 <= shape < max_shapes) { return self }
  Arrangement {
    anchors: @anchors | only(anchor),
    shape_fields: insert_field(@shape_fields, bits, offset, shape),
  }
}

pub spec fn Arrangement.minus(self, bits: FieldBits, anchor: Cell) -> Arrangement {
  opaque

  offset = rank(@anchors, anchor) * bits
  if offset >= word_bits { return self }
  Arrangement {
    anchors: @anchors & ~only(anchor),
    shape_fields: remove_field(@shape_fields, bits, offset),
  }
}

// Returns none if that many blocks, of that many different shapes, don't fit in two words.
// The fields are as wide as can be, since the slider is fastest with four bits.
pub fn field_bits_for(block_count: Size, shape_count: Size) -> FieldBits? {
  claim if result is some(bits) { shape_count <= 1 << bits and block_count * bits <= word_bits }

  for bits in reverse 1..=4 {
    if shape_count <= 1 << bits and block_count * bits <= word_bits { return bits }
  }

  none
}

pub fn Arrangement.has_clear_end(self, bits: FieldBits) -> Bool {
  claim result == @is_packed(bits)

  end = @anchors.count_ones() * bits
  end == word_bits or (end < word_bits and @shape_fields >> end == 0)
}

pub inline fn Arrangement.shape_at(self, bits: FieldBits, anchor: Cell) -> ShapeId {
  claim if has(@anchors, anchor) { result == @block_at(bits, anchor) }

  read_field(@shape_fields, bits, rank(@anchors, anchor) * bits)
}

pub inline fn Arrangement.with_block(
  self,
  bits: FieldBits,
  anchor: Cell,
  shape: ShapeId,
) -> Arrangement {
  require rank(@anchors, anchor) * bits < word_bits
  claim never panics
  claim result == @plus(bits, anchor, shape)

  Arrangement {
    anchors: @anchors | only(anchor),
    shape_fields: insert_field(@shape_fields, bits, rank(@anchors, anchor) * bits, shape),
  }
}

pub inline fn Arrangement.without_block(self, bits: FieldBits, anchor: Cell) -> Arrangement {
  claim result == @minus(bits, anchor)

  Arrangement {
    anchors: @anchors & ~only(anchor),
    shape_fields: remove_field(@shape_fields, bits, rank(@anchors, anchor) * bits),
  }
}

// Visits each block's anchor and shape, in reading order.
pub inline fn Arrangement.each_block(self, bits: FieldBits, visit: fn(Cell, ShapeId)) {
  var rest = self
  while rest.anchors != 0 {
    (anchor, shape) = rest.take_first(bits)
    visit(anchor, shape)
  }
}

// Takes out the first block in reading order, and returns its anchor and shape.
pub inline fn Arrangement.take_first(edit self, bits: FieldBits) -> (Cell, ShapeId) {
  require @anchors != 0
  claim result.0 == grid.first(old @anchors) and @anchors == old @anchors & ~only(result.0) by bits
  claim @anchors == old @anchors & (old @anchors - 1) and @shape_fields == old @shape_fields >> bits
  claim u64(result.1) == old @shape_fields & (only(bits) - 1)
  claim if (old self).is_packed(bits) {
    result.1 == (old self).block_at(bits, result.0)
      and self == (old self).minus(bits, result.0)
      and @is_part_of(bits, old self)
  }

  proof shifting_a_block_out(self, bits)
  block = (grid.first(@anchors), ShapeId(Int(@shape_fields & low_bits(bits))))
  @anchors &= @anchors - 1
  @shape_fields >>= bits
  block
}

// Compares the blocks in reading order, by anchor and then by shape, which is the order in which
// packings are listed.
pub inline fn Arrangement.comes_before(self, bits: FieldBits, other: Arrangement) -> Bool {
  moved = @anchors ^ other.anchors
  same_cells = (moved -% 1) & ~moved
  changed_bit = (@shape_fields ^ other.shape_fields).trailing_zeros()
  anchor_differs_first = (@anchors & same_cells).count_ones() * bits <= changed_bit
  has_earlier_anchor = @anchors & (same_cells +% 1) != 0

  // If no field differs, any offset will do. This avoids a division, and a branch on the data.
  offset = (if bits == 3 { changed_bit / 3 * 3 } else { changed_bit & -bits }) % word_bits
  has_earlier_shape =
    read_field(@shape_fields, bits, offset) < read_field(other.shape_fields, bits, offset)
  (anchor_differs_first & has_earlier_anchor) | ((not anchor_differs_first) & has_earlier_shape)
}

// Returns how many anchors come before a cell.
pub inline fn rank(anchors: Cells, cell: Cell) -> Int {
  claim 0 <= result <= cell by bits

  (anchors & low_bits(cell)).count_ones()
}

inline fn read_field(word: u64, bits: FieldBits, offset: Offset) -> ShapeId {
  Int((word >> offset) & low_bits(bits))
}

pub inline fn insert_field(word: u64, bits: FieldBits, offset: Offset, shape: ShapeId) -> u64 {
  earlier = low_bits(offset)
  (word & earlier) | (u64(shape) <<% offset) | ((word & ~earlier) <<% bits)
}

pub inline fn remove_field(word: u64, bits: FieldBits, offset: Offset) -> u64 {
  earlier = low_bits(offset)
  (word & earlier) | ((word >> bits) & ~earlier)
}

inline fn low_bits(count: Offset) -> u64 { (u64(1) << count) - 1 }
