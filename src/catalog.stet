// Numbers the packings in the order of `each_packing`, without going through them.
//
// Many ways to begin leave the same cells and blocks, so the choices form a graph that's far
// smaller than the list: 240 million arrangements take some 100,000 choices. An arrangement's
// number is the count of packings under the choices that it passes over.
part catalog_choices, catalog_links, catalog_abacus, catalog_bookmark
part proofs/catalog, proofs/catalog_choices, proofs/catalog_links

import ./arrangement { Arrangement, FieldBits, ShapeId, max_shapes, remove_field }
import ./grid { Cell, first, has, max_cells, only }
import ./marks
import ./packings { Rest, arrangement_of }
import ./puzzle { Block, Puzzle }
import ./rules
import ./rows { Row, count_ones, lanes, lowest_bits, row_at, row_of, shift, store_row, times }

type TooLarge {}

pub type Catalog {
  pub readonly size: Size,
  bits: FieldBits,
  shape_bits: ShapeBits,
  fixed: Arrangement,
  loose_count: Int where 0 <= it <= max_cells,
  choices: List<Choice>,
  first_choice: ChoiceId,
  // The same choices, laid out so that a block's anchor and shape pick one from its row.
  links: List<u64>,
  first_row: u64,
}

// The number that the links give an arrangement, if no block is fixed.
pub spec fn Catalog.number(self, position: Arrangement) -> Size {
  opaque

  Int(link_after(@links, @bits, @shape_bits, @first_row, position, @loose_count) >> row_bits)
}

// Says that no two of a puzzle's arrangements have the same number.
pub spec fn Catalog.is_exact(self, puzzle: Puzzle) -> Bool {
  opaque

  claim if result { @fixes_nothing(puzzle.drawn.block_count()) }

  @fixes_nothing(puzzle.drawn.block_count()) and every a: Arrangement {
    every b: Arrangement {
      if rules.is_legal(puzzle, a) and rules.is_legal(puzzle, b) and @number(a) == @number(b) {
        a == b
      }
    }
  }
}

pub spec fn Catalog.fixes_nothing(self, block_count: Int) -> Bool {
  @fixed.anchors == 0 and @loose_count == block_count
}

// Returns none if there are too many packings to number, or if `should_continue` returns false.
// That's asked after each Rest, and is told how many Rests and how many packings have been counted.
// If it fails, so does this.
pub fn Catalog.of<E>(
  puzzle: Puzzle,
  fixed: [Block],
  should_continue: fn(Size, Size) -> Bool fails E,
) -> Catalog? {
  claim if succeeds and fixed.is_empty() and result is some(catalog) { catalog.is_exact(puzzle) }

  var counter = Counter {}
  rest = Rest.around(puzzle, fixed)
  whole = counter.count(puzzle, rest, should_continue) catch TooLarge(_) { return none }
  Counter { choices, .. } = take counter
  shape_bits = u64(puzzle.shapes.size - 1).bit_width()
  var linker = Linker { shape_bits, rows: List.filled(choices.size, u32(0)) }
  first_row = linker.row_of(choices, whole.first_choice) catch _ { return none }
  if not linker.check(choices, whole, first_row) { panic("the links lead where the choices do") }

  spec linked = linker
  catalog = Catalog {
    size: whole.count,
    bits: puzzle.bits,
    shape_bits: linker.shape_bits,
    fixed: arrangement_of(puzzle, fixed),
    loose_count: puzzle.drawn.anchors.count_ones() - fixed.size,
    choices,
    first_choice: whole.first_choice,
    links: take linker.links,
    first_row,
  }

  prove if fixed.is_empty() { catalog.is_exact(puzzle) } by {
    numbering(catalog, puzzle, rest, linked, whole)
  }

  catalog
}

// The arrangement has to be one of the catalog's.
pub inline fn Catalog.number_of(self, position: Arrangement) -> Size {
  claim if @fixes_nothing(position.block_count()) { result == @number(position) }

  @number_from(@first_row, @without_fixed(position))
}

inline fn Catalog.without_fixed(self, position: Arrangement) -> Arrangement {
  claim if @fixed.anchors == 0 { result == position }

  var others = position, anchors = @fixed.anchors
  while anchors != 0 {
    invariant @fixed.anchors != 0 or (anchors == 0 and others == position)

    others = others.without_block(@bits, grid.take_first(edit anchors))
  }

  others
}

inline fn Catalog.number_from(self, first_link: u64, blocks: Arrangement) -> Size {
  claim result == Int(
    link_after(@links, @bits, @shape_bits, first_link, blocks, blocks.block_count()) >> row_bits
  )

  links = @links[..]
  var link = first_link, rest = blocks
  while rest.anchors != 0 {
    invariant link_after(links, @bits, @shape_bits, link, rest, rest.block_count())
      == link_after(links, @bits, @shape_bits, first_link, blocks, blocks.block_count())

    spec before = rest
    prove (before.anchors & (before.anchors - 1)).count_ones()
      == before.anchors.count_ones() - 1 by bits
    (anchor, shape) = rest.take_first(@bits)
    prove rest == tail_of(before, @bits)
      and column_of(@shape_bits, u64(anchor), u64(shape))
        == first_column(@bits, @shape_bits, before)
    link = follow(links, link, column_of(@shape_bits, u64(anchor), u64(shape)))
  }

  Int(link >> row_bits)
}
