// Why no two arrangements have the same number.
part of catalog

proof fn numbering(catalog: Catalog, puzzle: Puzzle, rest: Rest, linker: Linker, whole: Finishes) {
  require rest.is_whole(puzzle),
    whole.are_of(catalog.choices, puzzle, rest, 0),
    linker.follows(catalog.choices)
  require whole.count <= max_packings,
    linker.has_links(catalog.choices, u32.wrap(catalog.first_row), whole.first_choice, 0)
  require catalog.first_row < 1 << row_bits,
    catalog.links == linker.links,
    catalog.shape_bits == linker.shape_bits
  require catalog.bits == puzzle.bits,
    catalog.fixed.anchors == 0,
    catalog.loose_count == puzzle.drawn.block_count()
  claim catalog.is_exact(puzzle)

  prove every a: Arrangement {
    if rules.is_legal(puzzle, a) {
      is_way(puzzle, rest, 0, a)
        and catalog.number(a) == place_of(catalog.choices, puzzle.bits, whole.first_choice, a)
    }
  } by {
    packings.beginning(puzzle, rest, a)
    following_links(
      linker,
      catalog.choices,
      puzzle.bits,
      u32.wrap(catalog.first_row),
      whole.first_choice,
      0,
      0,
      catalog.first_row,
      a,
    )
  }
}

// Says that a lane will come to an arrangement's number after so many more blocks.
spec fn Catalog.is_counting(
  self,
  abacus: Abacus,
  i: Int,
  position: Arrangement,
  left: Int,
) -> Bool {
  0 <= i < group_size
    and link_after(@links, @bits, @shape_bits, abacus.links[i], abacus.position(i), left)
      == link_after(@links, @bits, @shape_bits, @first_row, position, @loose_count)
}

spec fn Abacus.position(self, i: Cell) -> Arrangement {
  Arrangement { anchors: @anchors[i], shape_fields: @fields[i] }
}

spec fn Abacus.has_taken(
  self,
  before: Abacus,
  i: Cell,
  bits: FieldBits,
  shape_bits: ShapeBits,
) -> Bool {
  @position(i) == tail_of(before.position(i), bits)
    and @columns[i] == first_column(bits, shape_bits, before.position(i))
}
