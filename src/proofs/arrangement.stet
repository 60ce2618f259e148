// Why the two words behave as a map from each block's anchor to its shape.
part of arrangement

spec fn field_at(word: u64, bits: FieldBits, offset: Int) -> Int {
  claim 0 <= result < 1 << bits and result < max_shapes

  if 0 <= offset < word_bits { read_field(word, bits, offset) } else { 0 }
}

// Says that the word has nothing from this bit on.
spec fn ends_by(word: u64, end: Int) -> Bool {
  end == word_bits or (0 <= end < word_bits and word >> end == 0)
}

proof fn inserting_a_field(word: u64, bits: FieldBits, at: Offset, shape: ShapeId, other: Offset) {
  require shape < 1 << bits, at + bits <= word_bits
  claim read_field(insert_field(word, bits, at, shape), bits, at) == shape by bits
  claim if other + bits <= at {
    read_field(insert_field(word, bits, at, shape), bits, other) == read_field(word, bits, other)
  } by bits

  claim if at <= other and other + 2 * bits <= word_bits {
    read_field(insert_field(word, bits, at, shape), bits, other + bits)
      == read_field(word, bits, other)
  } by bits

  claim if at <= other and other + bits <= word_bits and ends_by(word, other) {
    ends_by(insert_field(word, bits, at, shape), other + bits)
  } by bits
}

proof fn removing_a_field(word: u64, bits: FieldBits, at: Offset, end: Int) {
  require at + bits <= end <= word_bits, ends_by(word, end)
  claim ends_by(remove_field(word, bits, at), end - bits) by bits
  claim insert_field(remove_field(word, bits, at), bits, at, read_field(word, bits, at))
    == word by bits
}

pub proof fn counting_an_anchor(anchors: Cells, added: Cell) {
  require not has(anchors, added)
  claim (anchors | only(added)).count_ones() == anchors.count_ones() + 1 by bits
}

pub proof fn ranks_differ(anchors: Cells, a: Cell, b: Cell) {
  require has(anchors, a)
  claim rank(anchors, a) < anchors.count_ones() by bits
  claim if a < b { rank(anchors, a) < rank(anchors, b) } by bits
}

pub proof fn rank_after_adding(anchors: Cells, added: Cell, cell: Cell) {
  require not has(anchors, added)
  claim rank(anchors | only(added), cell) == rank(anchors, cell) + Int(added < cell) by bits
  claim rank(anchors, cell) <= anchors.count_ones() by bits
}

proof fn ranks_rise(anchors: Cells, a: Cell, b: Cell) {
  require a < b
  claim rank(anchors, a) <= rank(anchors, b) by bits
}

// Putting a block in changes no other.
pub proof fn adding_a_block(rest: Arrangement, bits: FieldBits, anchor: Cell, shape: ShapeId) {
  require rest.is_packed(bits), not has(rest.anchors, anchor), shape < 1 << bits
  require (rest.block_count() + 1) * bits <= word_bits
  claim rest.plus(bits, anchor, shape).is_packed(bits)
  claim rest.plus(bits, anchor, shape).anchors == rest.anchors | only(anchor)
  claim rest.plus(bits, anchor, shape).block_count() == rest.block_count() + 1
  claim every cell in 0..64 {
    rest.plus(bits, anchor, shape).block_at(bits, cell)
      == if cell == anchor { shape } else { rest.block_at(bits, cell) }
  } by {
    adding_beside(rest, bits, anchor, shape, cell)
  }

  counting_an_anchor(rest.anchors, anchor)
  rank_after_adding(rest.anchors, anchor, anchor)
  inserting_a_field(
    rest.shape_fields,
    bits,
    rank(rest.anchors, anchor) * bits,
    shape,
    rest.block_count() * bits,
  )
}

proof fn adding_beside(
  rest: Arrangement,
  bits: FieldBits,
  anchor: Cell,
  shape: ShapeId,
  cell: Cell,
) {
  require not has(rest.anchors, anchor), shape < 1 << bits
  require (rest.block_count() + 1) * bits <= word_bits
  claim rest.plus(bits, anchor, shape).block_at(bits, cell)
    == if cell == anchor { shape } else { rest.block_at(bits, cell) }

  rank_after_adding(rest.anchors, anchor, anchor)
  rank_after_adding(rest.anchors, anchor, cell)
  if has(rest.anchors, cell) { ranks_differ(rest.anchors, cell, anchor) }
  if anchor < cell { ranks_rise(rest.anchors, anchor, cell) }
  inserting_a_field(
    rest.shape_fields,
    bits,
    rank(rest.anchors, anchor) * bits,
    shape,
    rank(rest.anchors, cell) * bits,
  )
}

// Nor does taking one out.
pub proof fn removing_a_block(whole: Arrangement, bits: FieldBits, anchor: Cell) {
  require whole.is_packed(bits), has(whole.anchors, anchor)
  claim whole.minus(bits, anchor).is_packed(bits)
  claim whole.minus(bits, anchor).anchors == whole.anchors & ~only(anchor)
  claim whole.minus(bits, anchor).block_count() == whole.block_count() - 1
  claim whole.minus(bits, anchor).plus(bits, anchor, whole.block_at(bits, anchor)) == whole
  claim every cell in 0..64 {
    whole.minus(bits, anchor).block_at(bits, cell)
      == if cell == anchor { no_block } else { whole.block_at(bits, cell) }
  }

  others = whole.anchors & ~only(anchor)
  prove others | only(anchor) == whole.anchors and not has(others, anchor) by bits
  counting_an_anchor(others, anchor)
  rank_after_adding(others, anchor, anchor)
  removing_a_field(
    whole.shape_fields,
    bits,
    rank(whole.anchors, anchor) * bits,
    whole.block_count() * bits,
  )
  adding_a_block(whole.minus(bits, anchor), bits, anchor, whole.block_at(bits, anchor))
}

// The words depend only on which shape lies where. So exchanging any number of identical blocks, in
// any way, gives the same arrangement.
pub proof fn same_blocks_same_words(a: Arrangement, b: Arrangement, bits: FieldBits) {
  require a.is_packed(bits), b.is_packed(bits)
  require every cell in 0..64 { a.block_at(bits, cell) == b.block_at(bits, cell) }
  decreases a.block_count()
  claim a == b

  prove every cell in 0..64 { has(a.anchors, cell) == (a.block_at(bits, cell) != no_block) }

  grid.same_cells(a.anchors, b.anchors)
  if a.anchors != 0 {
    anchor = grid.first(a.anchors)
    removing_a_block(a, bits, anchor)
    removing_a_block(b, bits, anchor)
    same_blocks_same_words(a.minus(bits, anchor), b.minus(bits, anchor), bits)
  }
}

// The first block's shape is in the lowest field, and shifting that out takes the block away.
pub proof fn shifting_a_block_out(whole: Arrangement, bits: FieldBits) {
  require whole.anchors != 0
  claim has(whole.anchors, grid.first(whole.anchors))
  claim whole.block_at(bits, grid.first(whole.anchors))
    == Int(whole.shape_fields & ((u64(1) << bits) - 1))
  claim whole.minus(bits, grid.first(whole.anchors)) == Arrangement {
    anchors: whole.anchors & (whole.anchors - 1),
    shape_fields: whole.shape_fields >> bits,
  }

  claim if whole.is_packed(bits) {
    whole.minus(bits, grid.first(whole.anchors)).is_part_of(bits, whole)
      and whole.minus(bits, grid.first(whole.anchors)).block_count() == whole.block_count() - 1
  }

  anchor = grid.first(whole.anchors)
  prove whole.anchors & low_bits(anchor) == 0 by bits
  prove whole.anchors & (whole.anchors - 1) == whole.anchors & ~only(anchor) by bits
  prove remove_field(whole.shape_fields, bits, 0) == whole.shape_fields >> bits by bits
  if whole.is_packed(bits) { removing_a_block(whole, bits, anchor) }
}

// Two arrangements that differ at one cell differ by that one block in their counts.
pub proof fn counting_shapes(a: Arrangement, b: Arrangement, bits: FieldBits, anchor: Cell) {
  require every cell in 0..64 {
    cell == anchor or a.block_at(bits, cell) == b.block_at(bits, cell)
  }

  claim every shape in 0..16 {
    a.count_of(bits, shape) - Int(a.block_at(bits, anchor) == shape)
      == b.count_of(bits, shape) - Int(b.block_at(bits, anchor) == shape)
  } by {
    count_differs_at(
      range_list(0, 64),
      anchor,
      cell => a.block_at(bits, cell) == shape,
      cell => b.block_at(bits, cell) == shape,
    )
  }
}

pub proof fn reading_a_block(whole: Arrangement, bits: FieldBits, anchor: Cell) {
  require whole.is_packed(bits), has(whole.anchors, anchor)
  claim 0 <= rank(whole.anchors, anchor) * bits < word_bits
  claim whole.block_at(bits, anchor)
    == Int((whole.shape_fields >> (rank(whole.anchors, anchor) * bits)) & ((u64(1) << bits) - 1))

  ranks_differ(whole.anchors, anchor, anchor)
}

// Says that a block can be added: its anchor is free, and its shape fits in a field that's unused.
spec fn has_room(rest: Arrangement, bits: FieldBits, anchor: Cell, shape: ShapeId) -> Bool {
  not has(rest.anchors, anchor)
    and shape < 1 << bits
    and (rest.anchors.count_ones() + 1) * bits <= word_bits
    and rest.shape_fields >> (word_bits - bits) == 0
}

// A block that's put in can be read back, and taking it out leaves the others as they were. Unlike
// `adding_a_block`, `removing_a_block` and `same_blocks_same_words`, this and `order_is_forgotten`
// don't need `is_packed`, so they hold even with stray bits after the last field.
pub proof fn packing_loses_nothing(
  rest: Arrangement,
  bits: FieldBits,
  anchor: Cell,
  shape: ShapeId,
) {
  require has_room(rest, bits, anchor, shape)
  claim rest.with_block(bits, anchor, shape).shape_at(bits, anchor) == shape
  claim rest.with_block(bits, anchor, shape).without_block(bits, anchor) == rest

  rank_after_adding(rest.anchors, anchor, anchor)
  prove (rest.anchors | only(anchor)) & ~only(anchor) == rest.anchors by bits
  field_reads_back(rest.shape_fields, bits, rank(rest.anchors, anchor) * bits, shape)
}

// The words don't depend on the order in which two blocks are put in. In particular, two identical
// blocks that change places give the same words.
pub proof fn order_is_forgotten(
  rest: Arrangement,
  bits: FieldBits,
  a: Cell,
  a_shape: ShapeId,
  b: Cell,
  b_shape: ShapeId,
) {
  require has_room(rest, bits, a, a_shape), has_room(rest, bits, b, b_shape), a < b
  require (rest.anchors.count_ones() + 2) * bits <= word_bits
  claim rest.with_block(bits, a, a_shape).with_block(bits, b, b_shape)
    == rest.with_block(bits, b, b_shape).with_block(bits, a, a_shape)

  rank_after_adding(rest.anchors, a, b)
  rank_after_adding(rest.anchors, b, a)
  ranks_rise(rest.anchors, a, b)
  fields_commute(
    rest.shape_fields,
    bits,
    rank(rest.anchors, a) * bits,
    a_shape,
    rank(rest.anchors, b) * bits,
    b_shape,
  )
}

proof fn field_reads_back(word: u64, bits: FieldBits, offset: Offset, shape: ShapeId) {
  require shape < 1 << bits, offset + bits <= word_bits, word >> (word_bits - bits) == 0
  claim read_field(insert_field(word, bits, offset, shape), bits, offset) == shape by bits
  claim remove_field(insert_field(word, bits, offset, shape), bits, offset) == word by bits
}

proof fn fields_commute(
  word: u64,
  bits: FieldBits,
  a: Offset,
  a_shape: ShapeId,
  b: Offset,
  b_shape: ShapeId,
) {
  require a_shape < 1 << bits, b_shape < 1 << bits, a <= b, b + 2 * bits <= word_bits
  claim insert_field(insert_field(word, bits, a, a_shape), bits, b + bits, b_shape)
    == insert_field(insert_field(word, bits, b, b_shape), bits, a, a_shape) by bits
}
