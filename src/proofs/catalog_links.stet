// Why following the links adds up a packing's place.
part of catalog

// Says that the links of a row lead where these choices do, having passed over so many packings.
spec fn Linker.has_links(self, choices: [Choice], row: u32, id: Int, passed_over: Int) -> Bool {
  decreases max(id, 0)

  id == 0
    or (is_choice(choices, id)
      and @has_link(choices[id], row, passed_over)
      and @has_links(choices, row, choices[id].otherwise, passed_over + choices[id].count))
}

spec fn Linker.has_link(self, choice: Choice, row: u32, passed_over: Int) -> Bool {
  opaque

  if choice.anchor >= 64 or Int(choice.then) >= @rows.size { return false }
  at = Int(row) + Int(column_of(@shape_bits, u64(choice.anchor), u64(choice.shape)))
  next = @rows[choice.then]
  at < min(@links.size, 1 << row_bits)
    and (next == 0) == (choice.then == no_choice)
    and next < 1 << row_bits
    and Int(@links[at] +% u64(row)) == passed_over * (1 << row_bits) + Int(next)
}

spec fn Linker.follows(self, choices: [Choice]) -> Bool {
  every id in 0..@rows.size { @rows[id] == 0 or @has_links(choices, @rows[id], id, 0) }
}

// Where a link leads after so many blocks.
spec fn link_after(
  links: [u64],
  bits: FieldBits,
  shape_bits: ShapeBits,
  link: u64,
  blocks: Arrangement,
  count: Int,
) -> u64 {
  decreases max(count, 0)

  if count <= 0 { return link }
  link_after(
    links,
    bits,
    shape_bits,
    next_link(links, link, first_column(bits, shape_bits, blocks)),
    tail_of(blocks, bits),
    count - 1,
  )
}

spec fn first_column(bits: FieldBits, shape_bits: ShapeBits, blocks: Arrangement) -> u64 {
  column_of(
    shape_bits,
    u64(blocks.anchors.trailing_zeros()),
    blocks.shape_fields & (only(bits) - 1),
  )
}

spec fn next_link(links: [u64], link: u64, column: u64) -> u64 {
  opaque

  link +% (links.get(Int((link +% column) & row_mask)) else 0)
}

proof fn following_a_link(
  linker: Linker,
  choice: Choice,
  row: u32,
  passed_over: Int,
  base: Int,
  link: u64,
) {
  require linker.has_link(choice, row, passed_over),
    base >= 0,
    passed_over >= 0,
    base + passed_over <= max_packings
  require Int(link) == base * (1 << row_bits) + Int(row)
  claim Int(choice.then) < linker.rows.size and linker.rows[choice.then] < 1 << row_bits
  claim (linker.rows[choice.then] == 0) == (choice.then == no_choice)
  claim Int(
    next_link(
      linker.links,
      link,
      column_of(linker.shape_bits, u64(choice.anchor), u64(choice.shape)),
    )
  ) == (base + passed_over) * (1 << row_bits) + Int(linker.rows[choice.then])
}

// So following the links adds up an arrangement's place.
proof fn following_links(
  linker: Linker,
  choices: [Choice],
  bits: FieldBits,
  row: u32,
  id: Int,
  passed_over: Int,
  base: Int,
  link: u64,
  blocks: Arrangement,
) {
  require linker.follows(choices),
    linker.has_links(choices, row, id, passed_over),
    base >= 0,
    passed_over >= 0,
    id >= 0
  require 0 <= place_of(choices, bits, id, blocks) <= max_packings - base - passed_over
  require Int(link) == base * (1 << row_bits) + Int(row),
    row < 1 << row_bits,
    id > 0 or passed_over == 0
  decreases id
  claim Int(
    link_after(linker.links, bits, linker.shape_bits, link, blocks, blocks.block_count())
      >> row_bits
  ) == base + passed_over + place_of(choices, bits, id, blocks)

  anchors = blocks.anchors
  prove (anchors & (anchors -% 1)).count_ones() == max(anchors.count_ones() - 1, 0) by bits
  if id > 0 {
    choice = choices[id]
    prove anchors != 0
    if choice.is_first_of(blocks, bits) {
      following_a_link(linker, choice, row, passed_over, base, link)
      next = next_link(linker.links, link, first_column(bits, linker.shape_bits, blocks))
      following_links(
        linker,
        choices,
        bits,
        linker.rows[choice.then],
        choice.then,
        0,
        base + passed_over,
        next,
        tail_of(blocks, bits),
      )
    } else {
      prove place_of(choices, bits, choice.otherwise, blocks) >= 0 and choice.otherwise > 0
      following_links(
        linker,
        choices,
        bits,
        row,
        choice.otherwise,
        passed_over + choice.count,
        base,
        link,
        blocks,
      )
    }
  }
}
