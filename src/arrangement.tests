test field_bits_for {
  62, 1  => 1
  62, 2  => 1
  32, 4  => 2
  33, 3  => none
  21, 8  => 3
  22, 5  => none
  16, 16 => 4
  17, 9  => none
}

type Placings = List<(Cell, ShapeId)> where it.size <= 40

test "the words hold the same blocks as a plain Map" (bits: FieldBits, placings: Placings) {
  var packed = Arrangement {}, model = Map<Int, Int>()
  for (anchor, any_shape) in placings {
    shape = any_shape % (1 << bits)
    if model.has(anchor) {
      packed = packed.without_block(bits, anchor)
      _ = model.swap_remove(anchor)
    } else if (model.size + 1) * bits <= word_bits {
      packed = packed.with_block(bits, anchor, shape)
      model[anchor] = shape
    }

    var blocks = List<(Int, Int)>()
    packed.each_block(bits, (at, id) => blocks.push((at, id)))
    expect blocks == model.map((at, id) => (at, id)).sorted()
  }
}

test "the last field of a full word is kept" {
  var packed = Arrangement {}
  for shape in reverse 0..16 { packed = packed.with_block(4, 4 * shape, shape) }
  expect packed.shape_fields == 0xfedc_ba98_7654_3210
  expect packed.shape_at(4, 60) == 15
  expect packed.without_block(4, 60).with_block(4, 63, 15).shape_at(4, 63) == 15
}
