// Why no two arrangements have the same number.
part of catalog

spec fn tail_of(blocks: Arrangement, bits: FieldBits) -> Arrangement {
  Arrangement {
    anchors: blocks.anchors & (blocks.anchors -% 1),
    shape_fields: blocks.shape_fields >> bits,
  }
}

spec fn Choice.is_first_of(self, blocks: Arrangement, bits: FieldBits) -> Bool {
  Int(@anchor) == blocks.anchors.trailing_zeros()
    and u64(@shape) == blocks.shape_fields & (only(bits) - 1)
}

// Says that a choice leads only to those that were made before it.
spec fn is_choice(choices: [Choice], id: Int) -> Bool {
  0 < id < choices.size and Int(choices[id].then) < id and Int(choices[id].otherwise) < id
}

// How many packings come before these blocks, or -1 if the choices don't lead to them.
spec fn place_of(choices: [Choice], bits: FieldBits, id: Int, blocks: Arrangement) -> Int {
  opaque

  decreases max(id, 0)

  if id == 0 and blocks.anchors == 0 { return 0 }
  if not is_choice(choices, id) { return -1 }
  choice = choices[id]
  if blocks.anchors != 0 and choice.is_first_of(blocks, bits) {
    return place_of(choices, bits, choice.then, tail_of(blocks, bits))
  }

  later = place_of(choices, bits, choice.otherwise, blocks)
  if later < 0 or blocks.anchors == 0 { -1 } else { choice.count + later }
}

proof fn keeping_a_place(
  choices: [Choice],
  more: [Choice],
  bits: FieldBits,
  id: Int,
  blocks: Arrangement,
) {
  require choices.is_prefix_of(more), 0 <= id < choices.size
  decreases id
  claim place_of(more, bits, id, blocks) == place_of(choices, bits, id, blocks)

  if is_choice(choices, id) {
    keeping_a_place(choices, more, bits, choices[id].then, tail_of(blocks, bits))
    keeping_a_place(choices, more, bits, choices[id].otherwise, blocks)
  }
}

// Says that the blocks finish a Rest, and put none of the first shapes on its first cell.
spec fn is_way(puzzle: Puzzle, rest: Rest, first_shape: Int, blocks: Arrangement) -> Bool {
  shape = blocks.block_at(puzzle.bits, rest.free.trailing_zeros())
  rest.is_finished_by(puzzle, blocks) and (shape == arrangement.no_block or shape >= first_shape)
}

// Says that each of those ways has a place of its own, below the count.
spec fn gives_places(
  choices: [Choice],
  puzzle: Puzzle,
  rest: Rest,
  first_shape: Int,
  id: ChoiceId,
  count: Int,
) -> Bool {
  opaque

  claim if result { Int(id) < choices.size }

  Int(id) < choices.size
    and (every a: Arrangement {
      if is_way(puzzle, rest, first_shape, a) { 0 <= place_of(choices, puzzle.bits, id, a) < count }
    })
    and every a: Arrangement {
      every b: Arrangement {
        if is_way(puzzle, rest, first_shape, a)
            and is_way(puzzle, rest, first_shape, b)
            and place_of(choices, puzzle.bits, id, a) == place_of(choices, puzzle.bits, id, b) {
          a == b
        }
      }
    }
}

spec fn Finishes.are_of(
  self,
  choices: [Choice],
  puzzle: Puzzle,
  rest: Rest,
  first_shape: Int,
) -> Bool {
  gives_places(choices, puzzle, rest, first_shape, @first_choice, @count)
}

spec fn Counter.is_sound(self, puzzle: Puzzle) -> Bool {
  @choices.size > 0 and are_known(@known, @choices, puzzle)
}

spec fn are_known(known: Map<Rest, Finishes>, choices: [Choice], puzzle: Puzzle) -> Bool {
  every rest, finishes in known { finishes.are_of(choices, puzzle, rest, 0) }
}

proof fn keeping_places(
  choices: [Choice],
  more: [Choice],
  puzzle: Puzzle,
  rest: Rest,
  first_shape: Int,
  finishes: Finishes,
) {
  require choices.is_prefix_of(more), finishes.are_of(choices, puzzle, rest, first_shape)
  claim finishes.are_of(more, puzzle, rest, first_shape)

  prove every a: Arrangement {
    place_of(more, puzzle.bits, finishes.first_choice, a)
      == place_of(choices, puzzle.bits, finishes.first_choice, a)
  } by {
    keeping_a_place(choices, more, puzzle.bits, finishes.first_choice, a)
  }
}

proof fn keeping_the_known(
  known: Map<Rest, Finishes>,
  choices: [Choice],
  more: [Choice],
  puzzle: Puzzle,
) {
  require choices.is_prefix_of(more), are_known(known, choices, puzzle)
  claim are_known(known, more, puzzle)

  prove every rest, finishes in known { finishes.are_of(more, puzzle, rest, 0) } by {
    keeping_places(choices, more, puzzle, rest, 0, finishes)
  }
}

proof fn finishing(choices: [Choice], puzzle: Puzzle, rest: Rest) {
  require choices.size > 0, rest.is_done()
  claim gives_places(choices, puzzle, rest, 0, no_choice, 1)

  prove every a: Arrangement {
    if rest.is_finished_by(puzzle, a) { a == Arrangement {} }
  } by {
    packings.being_done(puzzle, rest, a)
  }
}

// Says that no way to finish puts one of these shapes on the first cell.
spec fn skips(puzzle: Puzzle, rest: Rest, start: Int, end: Int) -> Bool {
  opaque

  claim if start == end { result }

  every a: Arrangement {
    is_way(puzzle, rest, start, a) == is_way(puzzle, rest, end, a)
  }
}

proof fn skipping_a_shape(puzzle: Puzzle, rest: Rest, start: Int, shape: ShapeId) {
  require rest.free != 0, skips(puzzle, rest, start, shape)
  require rest.unplaced[shape] == 0 or not rules.fits(puzzle, shape, rest.free, first(rest.free))
  claim skips(puzzle, rest, start, shape + 1)

  prove every a: Arrangement {
    if rest.is_finished_by(puzzle, a) and a.block_at(puzzle.bits, first(rest.free)) == shape {
      false
    }
  } by {
    packings.placing(puzzle, rest, a, shape, rest)
  }
}

proof fn having_skipped(
  choices: [Choice],
  puzzle: Puzzle,
  rest: Rest,
  start: Int,
  end: Int,
  finishes: Finishes,
) {
  require skips(puzzle, rest, start, end), finishes.are_of(choices, puzzle, rest, end)
  claim finishes.are_of(choices, puzzle, rest, start)
}

// Once every shape has been tried, the first cell is a gap.
proof fn choosing_a_gap(choices: [Choice], puzzle: Puzzle, rest: Rest, finishes: Finishes) {
  require choices.size > 0, rest.free != 0
  require if rest.gaps > 0 {
    finishes.are_of(
      choices,
      puzzle,
      Rest { ..rest, free: rest.free & ~only(first(rest.free)), gaps: rest.gaps - 1 },
      0,
    )
  } else {
    finishes.count == 0 and finishes.first_choice == no_choice
  }

  claim finishes.are_of(choices, puzzle, rest, puzzle.shapes.size)

  prove every a: Arrangement {
    if is_way(puzzle, rest, puzzle.shapes.size, a) {
      rest.gaps > 0
        and is_way(
          puzzle,
          Rest { ..rest, free: rest.free & ~only(first(rest.free)), gaps: rest.gaps - 1 },
          0,
          a,
        )
    }
  } by {
    if has(a.anchors, first(rest.free)) {
      packings.placing(puzzle, rest, a, a.block_at(puzzle.bits, first(rest.free)), rest)
    }

    packings.leaving_a_gap(puzzle, rest, a)
  }
}

proof fn splitting_a_way(
  puzzle: Puzzle,
  rest: Rest,
  shape: ShapeId,
  left: Rest,
  choice: Choice,
  a: Arrangement,
) {
  require rest.free != 0,
    not rest.is_done(),
    rest.leaves(puzzle, first(rest.free), shape, left),
    is_way(puzzle, rest, shape, a)
  require Int(choice.anchor) == first(rest.free), Int(choice.shape) == shape
  claim a.anchors != 0
  claim if choice.is_first_of(a, puzzle.bits) {
    is_way(puzzle, left, 0, tail_of(a, puzzle.bits))
      and a == tail_of(a, puzzle.bits).plus(puzzle.bits, first(rest.free), shape)
  } else {
    is_way(puzzle, rest, shape + 1, a)
  }

  packings.being_done(puzzle, rest, a)
  arrangement.shifting_a_block_out(a, puzzle.bits)
  arrangement.removing_a_block(a, puzzle.bits, first(a.anchors))
  if a.block_at(puzzle.bits, first(rest.free)) == shape {
    packings.placing(puzzle, rest, a, shape, left)
  }
}

// The ways that put this shape on the first cell come before those that don't.
proof fn choosing_a_shape(
  choices: [Choice],
  more: [Choice],
  puzzle: Puzzle,
  rest: Rest,
  shape: ShapeId,
  left: Rest,
  after: Finishes,
  later: Finishes,
  total: Finishes,
) {
  require rest.free != 0, not rest.is_done(), rest.leaves(puzzle, first(rest.free), shape, left)
  require after.are_of(choices, puzzle, left, 0), later.are_of(choices, puzzle, rest, shape + 1)
  require total.count == after.count + later.count
  require if after.count == 0 {
    more == choices and total.first_choice == later.first_choice
  } else {
    more == choices + [Choice.between(first(rest.free), shape, after, later)]
      and Int(total.first_choice) == choices.size
  }

  claim total.are_of(more, puzzle, rest, shape)

  (bits, choice) = (puzzle.bits, Choice.between(first(rest.free), shape, after, later))
  keeping_places(choices, more, puzzle, left, 0, after)
  keeping_places(choices, more, puzzle, rest, shape + 1, later)
  prove after.count == 0 or (more[choices.size] == choice and is_choice(more, choices.size))
  prove every a: Arrangement {
    if is_way(puzzle, rest, shape, a) {
      if choice.is_first_of(a, bits) {
        is_way(puzzle, left, 0, tail_of(a, bits))
          and a == tail_of(a, bits).plus(bits, first(rest.free), shape)
          and place_of(more, bits, total.first_choice, a)
            == place_of(more, bits, after.first_choice, tail_of(a, bits))
          and 0 <= place_of(more, bits, total.first_choice, a) < after.count
      } else {
        is_way(puzzle, rest, shape + 1, a)
          and place_of(more, bits, total.first_choice, a)
            == after.count + place_of(more, bits, later.first_choice, a)
          and after.count <= place_of(more, bits, total.first_choice, a) < total.count
      }
    }
  } by {
    splitting_a_way(puzzle, rest, shape, left, choice, a)
    if choice.is_first_of(a, bits) {
      prove 0 <= place_of(more, bits, after.first_choice, tail_of(a, bits)) < after.count
    } else {
      prove 0 <= place_of(more, bits, later.first_choice, a) < later.count
    }
  }
}

// Says that the links of a row lead where these choices do, having passed over so many packings.
spec fn Linker.has_links(self, choices: [Choice], row: u32, id: Int, passed_over: Int) -> Bool {
  decreases max(id, 0)

  id == 0
    or (is_choice(choices, id)
      and @has_link(choices[id], row, passed_over)
      and @has_links(choices, row, choices[id].otherwise, passed_over + choices[id].count))
}

spec fn Linker.has_link(self, choice: Choice, row: u32, passed_over: Int) -> Bool {
  opaque

  if choice.anchor >= 64 or Int(choice.then) >= @rows.size { return false }
  at = Int(row) + Int(column_of(@shape_bits, u64(choice.anchor), u64(choice.shape)))
  next = @rows[choice.then]
  at < min(@links.size, 1 << row_bits)
    and (next == 0) == (choice.then == no_choice)
    and next < 1 << row_bits
    and Int(@links[at] +% u64(row)) == passed_over * (1 << row_bits) + Int(next)
}

spec fn Linker.follows(self, choices: [Choice]) -> Bool {
  every id in 0..@rows.size { @rows[id] == 0 or @has_links(choices, @rows[id], id, 0) }
}

// Where a link leads after so many blocks.
spec fn link_after(
  links: [u64],
  bits: FieldBits,
  shape_bits: ShapeBits,
  link: u64,
  blocks: Arrangement,
  count: Int,
) -> u64 {
  decreases max(count, 0)

  if count <= 0 { return link }
  link_after(
    links,
    bits,
    shape_bits,
    next_link(links, link, first_column(bits, shape_bits, blocks)),
    tail_of(blocks, bits),
    count - 1,
  )
}

spec fn first_column(bits: FieldBits, shape_bits: ShapeBits, blocks: Arrangement) -> u64 {
  column_of(
    shape_bits,
    u64(blocks.anchors.trailing_zeros()),
    blocks.shape_fields & (only(bits) - 1),
  )
}

spec fn next_link(links: [u64], link: u64, column: u64) -> u64 {
  opaque

  link +% (links.get(Int((link +% column) & row_mask)) else 0)
}

proof fn following_a_link(
  linker: Linker,
  choice: Choice,
  row: u32,
  passed_over: Int,
  base: Int,
  link: u64,
) {
  require linker.has_link(choice, row, passed_over),
    base >= 0,
    passed_over >= 0,
    base + passed_over <= max_packings
  require Int(link) == base * (1 << row_bits) + Int(row)
  claim Int(choice.then) < linker.rows.size and linker.rows[choice.then] < 1 << row_bits
  claim (linker.rows[choice.then] == 0) == (choice.then == no_choice)
  claim Int(
    next_link(
      linker.links,
      link,
      column_of(linker.shape_bits, u64(choice.anchor), u64(choice.shape)),
    )
  ) == (base + passed_over) * (1 << row_bits) + Int(linker.rows[choice.then])
}

// So following the links adds up an arrangement's place.
proof fn following_links(
  linker: Linker,
  choices: [Choice],
  bits: FieldBits,
  row: u32,
  id: Int,
  passed_over: Int,
  base: Int,
  link: u64,
  blocks: Arrangement,
) {
  require linker.follows(choices),
    linker.has_links(choices, row, id, passed_over),
    base >= 0,
    passed_over >= 0,
    id >= 0
  require 0 <= place_of(choices, bits, id, blocks) <= max_packings - base - passed_over
  require Int(link) == base * (1 << row_bits) + Int(row),
    row < 1 << row_bits,
    id > 0 or passed_over == 0
  decreases id
  claim Int(
    link_after(linker.links, bits, linker.shape_bits, link, blocks, blocks.block_count())
      >> row_bits
  ) == base + passed_over + place_of(choices, bits, id, blocks)

  anchors = blocks.anchors
  prove (anchors & (anchors -% 1)).count_ones() == max(anchors.count_ones() - 1, 0) by bits
  if id > 0 {
    choice = choices[id]
    prove anchors != 0
    if choice.is_first_of(blocks, bits) {
      following_a_link(linker, choice, row, passed_over, base, link)
      next = next_link(linker.links, link, first_column(bits, linker.shape_bits, blocks))
      following_links(
        linker,
        choices,
        bits,
        linker.rows[choice.then],
        choice.then,
        0,
        base + passed_over,
        next,
        tail_of(blocks, bits),
      )
    } else {
      prove place_of(choices, bits, choice.otherwise, blocks) >= 0 and choice.otherwise > 0
      following_links(
        linker,
        choices,
        bits,
        row,
        choice.otherwise,
        passed_over + choice.count,
        base,
        link,
        blocks,
      )
    }
  }
}

proof fn numbering(catalog: Catalog, puzzle: Puzzle, rest: Rest, linker: Linker, whole: Finishes) {
  require rest.is_whole(puzzle),
    whole.are_of(catalog.choices, puzzle, rest, 0),
    linker.follows(catalog.choices)
  require whole.count <= max_packings,
    linker.has_links(catalog.choices, u32.wrap(catalog.first_row), whole.first_choice, 0)
  require catalog.first_row < 1 << row_bits,
    catalog.links == linker.links,
    catalog.shape_bits == linker.shape_bits
  require catalog.bits == puzzle.bits,
    catalog.fixed.anchors == 0,
    catalog.loose_count == puzzle.drawn.block_count()
  claim catalog.is_exact(puzzle)

  prove every a: Arrangement {
    if rules.is_legal(puzzle, a) {
      is_way(puzzle, rest, 0, a)
        and catalog.number(a) == place_of(catalog.choices, puzzle.bits, whole.first_choice, a)
    }
  } by {
    packings.beginning(puzzle, rest, a)
    following_links(
      linker,
      catalog.choices,
      puzzle.bits,
      u32.wrap(catalog.first_row),
      whole.first_choice,
      0,
      0,
      catalog.first_row,
      a,
    )
  }
}

// Says that a lane will come to an arrangement's number after so many more blocks.
spec fn Catalog.is_counting(
  self,
  abacus: Abacus,
  i: Int,
  position: Arrangement,
  left: Int,
) -> Bool {
  0 <= i < group_size
    and link_after(@links, @bits, @shape_bits, abacus.links[i], abacus.position(i), left)
      == link_after(@links, @bits, @shape_bits, @first_row, position, @loose_count)
}

spec fn Abacus.position(self, i: Cell) -> Arrangement {
  Arrangement { anchors: @anchors[i], shape_fields: @fields[i] }
}

spec fn Abacus.has_taken(
  self,
  before: Abacus,
  i: Cell,
  bits: FieldBits,
  shape_bits: ShapeBits,
) -> Bool {
  @position(i) == tail_of(before.position(i), bits)
    and @columns[i] == first_column(bits, shape_bits, before.position(i))
}
