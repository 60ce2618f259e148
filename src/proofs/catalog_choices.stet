// Why the choices give each packing a place of its own.
part of catalog

spec fn tail_of(blocks: Arrangement, bits: FieldBits) -> Arrangement {
  Arrangement {
    anchors: blocks.anchors & (blocks.anchors -% 1),
    shape_fields: blocks.shape_fields >> bits,
  }
}

spec fn Choice.is_first_of(self, blocks: Arrangement, bits: FieldBits) -> Bool {
  Int(@anchor) == blocks.anchors.trailing_zeros()
    and u64(@shape) == blocks.shape_fields & (only(bits) - 1)
}

// Says that a choice leads only to those that were made before it.
spec fn is_choice(choices: [Choice], id: Int) -> Bool {
  0 < id < choices.size and Int(choices[id].then) < id and Int(choices[id].otherwise) < id
}

// How many packings come before these blocks, or -1 if the choices don't lead to them.
spec fn place_of(choices: [Choice], bits: FieldBits, id: Int, blocks: Arrangement) -> Int {
  opaque

  decreases max(id, 0)

  if id == 0 and blocks.anchors == 0 { return 0 }
  if not is_choice(choices, id) { return -1 }
  choice = choices[id]
  if blocks.anchors != 0 and choice.is_first_of(blocks, bits) {
    return place_of(choices, bits, choice.then, tail_of(blocks, bits))
  }

  later = place_of(choices, bits, choice.otherwise, blocks)
  if later < 0 or blocks.anchors == 0 { -1 } else { choice.count + later }
}

proof fn keeping_a_place(
  choices: [Choice],
  more: [Choice],
  bits: FieldBits,
  id: Int,
  blocks: Arrangement,
) {
  require choices.is_prefix_of(more), 0 <= id < choices.size
  decreases id
  claim place_of(more, bits, id, blocks) == place_of(choices, bits, id, blocks)

  if is_choice(choices, id) {
    keeping_a_place(choices, more, bits, choices[id].then, tail_of(blocks, bits))
    keeping_a_place(choices, more, bits, choices[id].otherwise, blocks)
  }
}

// Says that the blocks finish a Rest, and put none of the first shapes on its first cell.
spec fn is_way(puzzle: Puzzle, rest: Rest, first_shape: Int, blocks: Arrangement) -> Bool {
  shape = blocks.block_at(puzzle.bits, rest.free.trailing_zeros())
  rest.is_finished_by(puzzle, blocks) and (shape == arrangement.no_block or shape >= first_shape)
}

// Says that each of those ways has a place of its own, below the count.
spec fn gives_places(
  choices: [Choice],
  puzzle: Puzzle,
  rest: Rest,
  first_shape: Int,
  id: ChoiceId,
  count: Int,
) -> Bool {
  opaque

  claim if result { Int(id) < choices.size }

  Int(id) < choices.size
    and (every a: Arrangement {
      if is_way(puzzle, rest, first_shape, a) { 0 <= place_of(choices, puzzle.bits, id, a) < count }
    })
    and every a: Arrangement {
      every b: Arrangement {
        if is_way(puzzle, rest, first_shape, a)
            and is_way(puzzle, rest, first_shape, b)
            and place_of(choices, puzzle.bits, id, a) == place_of(choices, puzzle.bits, id, b) {
          a == b
        }
      }
    }
}

spec fn Finishes.are_of(
  self,
  choices: [Choice],
  puzzle: Puzzle,
  rest: Rest,
  first_shape: Int,
) -> Bool {
  gives_places(choices, puzzle, rest, first_shape, @first_choice, @count)
}

spec fn Counter.is_sound(self, puzzle: Puzzle) -> Bool {
  @choices.size > 0 and are_known(@known, @choices, puzzle)
}

spec fn are_known(known: Map<Rest, Finishes>, choices: [Choice], puzzle: Puzzle) -> Bool {
  every rest, finishes in known { finishes.are_of(choices, puzzle, rest, 0) }
}

proof fn keeping_places(
  choices: [Choice],
  more: [Choice],
  puzzle: Puzzle,
  rest: Rest,
  first_shape: Int,
  finishes: Finishes,
) {
  require choices.is_prefix_of(more), finishes.are_of(choices, puzzle, rest, first_shape)
  claim finishes.are_of(more, puzzle, rest, first_shape)

  prove every a: Arrangement {
    place_of(more, puzzle.bits, finishes.first_choice, a)
      == place_of(choices, puzzle.bits, finishes.first_choice, a)
  } by {
    keeping_a_place(choices, more, puzzle.bits, finishes.first_choice, a)
  }
}

proof fn keeping_the_known(
  known: Map<Rest, Finishes>,
  choices: [Choice],
  more: [Choice],
  puzzle: Puzzle,
) {
  require choices.is_prefix_of(more), are_known(known, choices, puzzle)
  claim are_known(known, more, puzzle)

  prove every rest, finishes in known { finishes.are_of(more, puzzle, rest, 0) } by {
    keeping_places(choices, more, puzzle, rest, 0, finishes)
  }
}

proof fn finishing(choices: [Choice], puzzle: Puzzle, rest: Rest) {
  require choices.size > 0, rest.is_done()
  claim gives_places(choices, puzzle, rest, 0, no_choice, 1)

  prove every a: Arrangement {
    if rest.is_finished_by(puzzle, a) { a == Arrangement {} }
  } by {
    packings.being_done(puzzle, rest, a)
  }
}

// Says that no way to finish puts one of these shapes on the first cell.
spec fn skips(puzzle: Puzzle, rest: Rest, start: Int, end: Int) -> Bool {
  opaque

  claim if start == end { result }

  every a: Arrangement {
    is_way(puzzle, rest, start, a) == is_way(puzzle, rest, end, a)
  }
}

proof fn skipping_a_shape(puzzle: Puzzle, rest: Rest, start: Int, shape: ShapeId) {
  require rest.free != 0, skips(puzzle, rest, start, shape)
  require rest.unplaced[shape] == 0 or not rules.fits(puzzle, shape, rest.free, first(rest.free))
  claim skips(puzzle, rest, start, shape + 1)

  prove every a: Arrangement {
    if rest.is_finished_by(puzzle, a) and a.block_at(puzzle.bits, first(rest.free)) == shape {
      false
    }
  } by {
    packings.placing(puzzle, rest, a, shape, rest)
  }
}

proof fn having_skipped(
  choices: [Choice],
  puzzle: Puzzle,
  rest: Rest,
  start: Int,
  end: Int,
  finishes: Finishes,
) {
  require skips(puzzle, rest, start, end), finishes.are_of(choices, puzzle, rest, end)
  claim finishes.are_of(choices, puzzle, rest, start)
}

// Once every shape has been tried, the first cell is a gap.
proof fn choosing_a_gap(choices: [Choice], puzzle: Puzzle, rest: Rest, finishes: Finishes) {
  require choices.size > 0, rest.free != 0
  require if rest.gaps > 0 {
    finishes.are_of(
      choices,
      puzzle,
      Rest { ..rest, free: rest.free & ~only(first(rest.free)), gaps: rest.gaps - 1 },
      0,
    )
  } else {
    finishes.count == 0 and finishes.first_choice == no_choice
  }

  claim finishes.are_of(choices, puzzle, rest, puzzle.shapes.size)

  prove every a: Arrangement {
    if is_way(puzzle, rest, puzzle.shapes.size, a) {
      rest.gaps > 0
        and is_way(
          puzzle,
          Rest { ..rest, free: rest.free & ~only(first(rest.free)), gaps: rest.gaps - 1 },
          0,
          a,
        )
    }
  } by {
    if has(a.anchors, first(rest.free)) {
      packings.placing(puzzle, rest, a, a.block_at(puzzle.bits, first(rest.free)), rest)
    }

    packings.leaving_a_gap(puzzle, rest, a)
  }
}

proof fn splitting_a_way(
  puzzle: Puzzle,
  rest: Rest,
  shape: ShapeId,
  left: Rest,
  choice: Choice,
  a: Arrangement,
) {
  require rest.free != 0,
    not rest.is_done(),
    rest.leaves(puzzle, first(rest.free), shape, left),
    is_way(puzzle, rest, shape, a)
  require Int(choice.anchor) == first(rest.free), Int(choice.shape) == shape
  claim a.anchors != 0
  claim if choice.is_first_of(a, puzzle.bits) {
    is_way(puzzle, left, 0, tail_of(a, puzzle.bits))
      and a == tail_of(a, puzzle.bits).plus(puzzle.bits, first(rest.free), shape)
  } else {
    is_way(puzzle, rest, shape + 1, a)
  }

  packings.being_done(puzzle, rest, a)
  arrangement.shifting_a_block_out(a, puzzle.bits)
  arrangement.removing_a_block(a, puzzle.bits, first(a.anchors))
  if a.block_at(puzzle.bits, first(rest.free)) == shape {
    packings.placing(puzzle, rest, a, shape, left)
  }
}

// The ways that put this shape on the first cell come before those that don't.
proof fn choosing_a_shape(
  choices: [Choice],
  more: [Choice],
  puzzle: Puzzle,
  rest: Rest,
  shape: ShapeId,
  left: Rest,
  after: Finishes,
  later: Finishes,
  total: Finishes,
) {
  require rest.free != 0, not rest.is_done(), rest.leaves(puzzle, first(rest.free), shape, left)
  require after.are_of(choices, puzzle, left, 0), later.are_of(choices, puzzle, rest, shape + 1)
  require total.count == after.count + later.count
  require if after.count == 0 {
    more == choices and total.first_choice == later.first_choice
  } else {
    more == choices + [Choice.between(first(rest.free), shape, after, later)]
      and Int(total.first_choice) == choices.size
  }

  claim total.are_of(more, puzzle, rest, shape)

  (bits, choice) = (puzzle.bits, Choice.between(first(rest.free), shape, after, later))
  keeping_places(choices, more, puzzle, left, 0, after)
  keeping_places(choices, more, puzzle, rest, shape + 1, later)
  prove after.count == 0 or (more[choices.size] == choice and is_choice(more, choices.size))
  prove every a: Arrangement {
    if is_way(puzzle, rest, shape, a) {
      if choice.is_first_of(a, bits) {
        is_way(puzzle, left, 0, tail_of(a, bits))
          and a == tail_of(a, bits).plus(bits, first(rest.free), shape)
          and place_of(more, bits, total.first_choice, a)
            == place_of(more, bits, after.first_choice, tail_of(a, bits))
          and 0 <= place_of(more, bits, total.first_choice, a) < after.count
      } else {
        is_way(puzzle, rest, shape + 1, a)
          and place_of(more, bits, total.first_choice, a)
            == after.count + place_of(more, bits, later.first_choice, a)
          and after.count <= place_of(more, bits, total.first_choice, a) < total.count
      }
    }
  } by {
    splitting_a_way(puzzle, rest, shape, left, choice, a)
    if choice.is_first_of(a, bits) {
      prove 0 <= place_of(more, bits, after.first_choice, tail_of(a, bits)) < after.count
    } else {
      prove 0 <= place_of(more, bits, later.first_choice, a) < later.count
    }
  }
}
