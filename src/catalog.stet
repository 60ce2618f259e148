// Numbers the packings in the order of `each_packing`, without going through them.
//
// Many ways to begin leave the same cells and blocks, so the choices form a graph that's far
// smaller than the list: 240 million arrangements take some 100,000 choices. An arrangement's
// number is the count of packings under the choices that it passes over.
part proofs/catalog

import ./arrangement { Arrangement, FieldBits, ShapeId, max_shapes, remove_field }
import ./grid { Cell, first, has, max_cells, only }
import ./marks
import ./packings { Rest, arrangement_of }
import ./puzzle { Block, Puzzle }
import ./rules
import ./rows { Row, count_ones, lanes, lowest_bits, row_at, row_of, shift, store_row, times }

// A link holds a row of links in its low bits, and a count of packings in the rest. What's
// stored is the change from one link to the next, so following it is one addition.
const row_bits = 24
const row_mask: u64 = (1 << row_bits) - 1
const max_packings = min((1 << (64 - row_bits)) - 1, marks.max_size)

// A row has a column for each anchor and shape, with the shape in this many low bits.
type ShapeBits = Int where 0 <= it <= 4

type ChoiceId = u32
const no_choice: ChoiceId = 0

// One place for the next block in reading order, from which there are `count` ways to finish.
// `then` is the first choice for the block after it, and `otherwise` the next one for this block.
data Choice {
  count: Size = 0,
  then: ChoiceId = no_choice,
  otherwise: ChoiceId = no_choice,
  anchor: u8 = 0,
  shape: u8 = 0,
}

fn Choice.between(anchor: Cell, shape: ShapeId, after: Finishes, later: Finishes) -> Choice {
  Choice {
    count: after.count,
    then: after.first_choice,
    otherwise: later.first_choice,
    anchor: u8(anchor),
    shape: u8(shape),
  }
}

pub type Catalog {
  pub readonly size: Size,
  bits: FieldBits,
  shape_bits: ShapeBits,
  fixed: Arrangement,
  loose_count: Int where 0 <= it <= max_cells,
  choices: List<Choice>,
  first_choice: ChoiceId,
  // The same choices, laid out so that a block's anchor and shape pick one from its row.
  links: List<u64>,
  first_row: u64,
}

// The number that the links give an arrangement, if no block is fixed.
pub spec fn Catalog.number(self, position: Arrangement) -> Size {
  opaque

  Int(link_after(@links, @bits, @shape_bits, @first_row, position, @loose_count) >> row_bits)
}

// Says that no two of a puzzle's arrangements have the same number.
pub spec fn Catalog.is_exact(self, puzzle: Puzzle) -> Bool {
  opaque

  claim if result { @fixes_nothing(puzzle.drawn.block_count()) }

  @fixes_nothing(puzzle.drawn.block_count()) and every a: Arrangement {
    every b: Arrangement {
      if rules.is_legal(puzzle, a) and rules.is_legal(puzzle, b) and @number(a) == @number(b) {
        a == b
      }
    }
  }
}

pub spec fn Catalog.fixes_nothing(self, block_count: Int) -> Bool {
  @fixed.anchors == 0 and @loose_count == block_count
}

// Returns none if there are too many packings to number, or if `should_continue` returns false.
// That's asked after each Rest, and is told how many Rests and how many packings have been counted.
// If it fails, so does this.
pub fn Catalog.of<E>(
  puzzle: Puzzle,
  fixed: [Block],
  should_continue: fn(Size, Size) -> Bool fails E,
) -> Catalog? {
  claim if succeeds and fixed.is_empty() and result is some(catalog) { catalog.is_exact(puzzle) }

  var counter = Counter {}
  rest = Rest.around(puzzle, fixed)
  whole = counter.count(puzzle, rest, should_continue) catch TooLarge(_) { return none }
  Counter { choices, .. } = take counter
  shape_bits = u64(puzzle.shapes.size - 1).bit_width()
  var linker = Linker { shape_bits, rows: List.filled(choices.size, u32(0)) }
  first_row = linker.row_of(choices, whole.first_choice) catch _ { return none }
  if not linker.check(choices, whole, first_row) { panic("the links lead where the choices do") }

  spec linked = linker
  catalog = Catalog {
    size: whole.count,
    bits: puzzle.bits,
    shape_bits: linker.shape_bits,
    fixed: arrangement_of(puzzle, fixed),
    loose_count: puzzle.drawn.anchors.count_ones() - fixed.size,
    choices,
    first_choice: whole.first_choice,
    links: take linker.links,
    first_row,
  }

  prove if fixed.is_empty() { catalog.is_exact(puzzle) } by {
    numbering(catalog, puzzle, rest, linked, whole)
  }

  catalog
}

// The arrangement has to be one of the catalog's.
pub inline fn Catalog.number_of(self, position: Arrangement) -> Size {
  claim if @fixes_nothing(position.block_count()) { result == @number(position) }

  @number_from(@first_row, @without_fixed(position))
}

// The same, but it skips the blocks that are as they were in the bookmark's last arrangement.
pub inline fn Catalog.number_near(self, bookmark: Bookmark, position: Arrangement) -> Size {
  others = @without_fixed(position)
  moved = others.anchors ^ bookmark.last.anchors
  same_cells = (moved -% 1) & ~moved
  same_count = (others.anchors & same_cells).count_ones()
  same_bits = same_count * @bits
  if same_count >= bookmark.path.size
      or (others.shape_fields ^ bookmark.last.shape_fields).trailing_zeros() < same_bits {
    return @number_from(@first_row, others)
  }

  rest = Arrangement {
    anchors: others.anchors & ~same_cells,
    shape_fields: others.shape_fields >> same_bits,
  }

  @number_from(bookmark.path[same_count].link, rest)
}

inline fn Catalog.without_fixed(self, position: Arrangement) -> Arrangement {
  claim if @fixed.anchors == 0 { result == position }

  var others = position, anchors = @fixed.anchors
  while anchors != 0 {
    invariant @fixed.anchors != 0 or (anchors == 0 and others == position)

    others = others.without_block(@bits, grid.take_first(edit anchors))
  }

  others
}

inline fn Catalog.number_from(self, first_link: u64, blocks: Arrangement) -> Size {
  claim result == Int(
    link_after(@links, @bits, @shape_bits, first_link, blocks, blocks.block_count()) >> row_bits
  )

  links = @links[..]
  var link = first_link, rest = blocks
  while rest.anchors != 0 {
    invariant link_after(links, @bits, @shape_bits, link, rest, rest.block_count())
      == link_after(links, @bits, @shape_bits, first_link, blocks, blocks.block_count())

    spec before = rest
    prove (before.anchors & (before.anchors - 1)).count_ones()
      == before.anchors.count_ones() - 1 by bits
    (anchor, shape) = rest.take_first(@bits)
    prove rest == tail_of(before, @bits)
      and column_of(@shape_bits, u64(anchor), u64(shape))
        == first_column(@bits, @shape_bits, before)
    link = follow(links, link, column_of(@shape_bits, u64(anchor), u64(shape)))
  }

  Int(link >> row_bits)
}

inline fn column_of(shape_bits: ShapeBits, anchor: u64, shape: u64) -> u64 {
  (anchor <<% shape_bits) | shape
}

inline fn follow(links: [u64], link: u64, column: u64) -> u64 {
  claim result == next_link(links, link, column)

  link +% links[Int((link +% column) & row_mask)]
}

const group_size = 64

// Working space for `number_all`.
pub type Abacus {
  anchors: [u64; group_size] = [0; group_size],
  fields: [u64; group_size] = [0; group_size],
  columns: [u64; group_size] = [0; group_size],
  links: [u64; group_size] = [0; group_size],
}

pub fn Abacus.new() -> Abacus { Abacus {} }

// Adds the items' numbers to `out`. That's several times faster than `number_of`, since it follows
// many chains of links at once.
pub inline fn Catalog.number_all<T>(
  self,
  items: [T],
  position_of: fn(T) -> Arrangement,
  edit abacus: Abacus,
  edit out: List<Size>,
) {
  claim out.size == old out.size + items.size and (old out).is_prefix_of(out)
  claim if not @has_fixed_blocks() {
    every i in 0..items.size { out[old out.size + i] == @number(position_of(items[i])) }
  }

  var done: Size = 0
  while done < items.size {
    invariant done <= items.size and out.size == old out.size + done and (old out).is_prefix_of(out)
    invariant if not @has_fixed_blocks() {
      every i in 0..done { out[old out.size + i] == @number(position_of(items[i])) }
    }

    count = min(items.size - done, group_size)
    for i, item in items[done..done + count] {
      position = position_of(item)
      (abacus.anchors[i], abacus.fields[i]) = (position.anchors, position.shape_fields)
    }

    @number_group(count, edit abacus, edit out)

    done += count
  }
}

pub spec fn Catalog.has_fixed_blocks(self) -> Bool { @fixed.anchors != 0 }

simd fn Catalog.number_group(self, count: Size, edit abacus: Abacus, edit out: List<Size>) {
  require 0 < count <= group_size
  claim out.size == old out.size + count and (old out).is_prefix_of(out)
  claim if not @has_fixed_blocks() {
    every i in 0..count { out[old out.size + i] == @number((old abacus).position(i)) }
  }

  if @fixed.anchors != 0 { @take_out_fixed(count, edit abacus) }

  spec loose = abacus
  abacus.start(count, @first_row)
  for taken in 0..@loose_count {
    invariant every i in 0..count {
      @is_counting(abacus, i, loose.position(i), @loose_count - taken)
    }

    abacus.take_columns(count, @bits, @shape_bits)
    abacus.follow_columns(count, @links)
  }

  for i in 0..count {
    invariant out.size == old out.size + i and (old out).is_prefix_of(out)
    invariant every j in 0..i { out[old out.size + j] == @number(loose.position(j)) }

    out.push(Int(abacus.links[i] >> row_bits))
  }
}

inline fn Catalog.take_out_fixed(self, count: Size, edit abacus: Abacus) {
  require count <= group_size

  grid.each_cell(@fixed.anchors, anchor => {
    for at in 0..count by lanes {
      (anchors, fields) = (row_at(abacus.anchors, at), row_at(abacus.fields, at))
      offsets = times(count_ones(row_of(k => anchors[k] & (only(anchor) - 1))), @bits)
      store_row(edit abacus.anchors, at, row_of(k => anchors[k] & ~only(anchor)))
      store_row(
        edit abacus.fields,
        at,
        row_of(k => remove_field(fields[k], @bits, shift(offsets[k]))),
      )
    }
  })
}

inline fn Abacus.start(edit self, count: Size, link: u64) {
  require count <= group_size
  claim every i in 0..count { @links[i] == link }

  for at in 0..count by lanes { store_row(edit @links, at, [link; lanes]) }
}

// Takes the first block out of each arrangement, and notes its column.
inline fn Abacus.take_columns(edit self, count: Size, bits: FieldBits, shape_bits: ShapeBits) {
  require count <= group_size
  claim every i in 0..count { @has_taken(old self, i, bits, shape_bits) }

  for at in 0..count by lanes {
    invariant every i in 0..at { @has_taken(old self, i, bits, shape_bits) }
    invariant every i in at..64 { @position(i) == (old self).position(i) }

    (anchors, fields) = (row_at(@anchors, at), row_at(@fields, at))
    cells = lowest_bits(anchors)
    store_row(
      edit @columns,
      at,
      row_of(k => column_of(shape_bits, cells[k], fields[k] & (only(bits) - 1))),
    )
    store_row(edit @anchors, at, row_of(k => anchors[k] & (anchors[k] -% 1)))
    store_row(edit @fields, at, row_of(k => fields[k] >> bits))
  }
}

inline fn Abacus.follow_columns(edit self, count: Size, links: [u64]) {
  require count <= group_size
  claim every i in 0..count { @links[i] == next_link(links, (old @links)[i], @columns[i]) }

  for i in 0..count { @links[i] = follow(links, @links[i], @columns[i]) }
}

// Finds arrangements by number. It remembers its way to the last one, so a near one is quick.
pub type Bookmark {
  path: List<Turn> = [],
  // This leaves out the fixed blocks.
  last: Arrangement = Arrangement {},
}

// `placed` is what lay in the tray before this choice, whose first packing has number `start`.
// `link` is where those blocks lead.
data Turn { choice: ChoiceId, start: Size, placed: Arrangement, link: u64 }

pub fn Bookmark.new() -> Bookmark { Bookmark {} }

pub inline fn Catalog.arrangement_at(self, edit bookmark: Bookmark, number: Size) -> Arrangement {
  require number < @size

  var turn = Turn { choice: @first_choice, start: 0, placed: @fixed, link: @first_row }
  while bookmark.path.pop() is some(last) {
    earlier = bookmark.path.last() else break
    if last.start <= number < earlier.start + @choices[earlier.choice].count {
      turn = last
      break
    }
  }

  while turn.choice != no_choice {
    choice = @choices[turn.choice]
    if number < turn.start + choice.count {
      bookmark.path.push(turn)
      turn.placed = turn.placed.with_block(@bits, choice.anchor, choice.shape)
      turn.link = follow(@links, turn.link, column_of(@shape_bits, choice.anchor, choice.shape))
      turn.choice = choice.then
    } else {
      turn.start += choice.count
      turn.choice = choice.otherwise
    }
  }

  bookmark.last = @without_fixed(turn.placed)
  turn.placed
}

type TooLarge {}

data Finishes { count: Size = 0, first_choice: ChoiceId = no_choice }

// Follows `each_packing`, but skips over what it has been through before.
type Counter {
  known: Map<Rest, Finishes> = Map(),
  choices: List<Choice> = [Choice {}],
  packings_passed: Size = 0,
}

fn Counter.count<E>(
  edit self,
  puzzle: Puzzle,
  rest: Rest,
  should_continue: fn(Size, Size) -> Bool fails E,
) -> Finishes {
  proved require @is_sound(puzzle)
  claim if succeeds {
    @is_sound(puzzle)
      and (old @choices).is_prefix_of(@choices)
      and result.are_of(@choices, puzzle, rest, 0)
  }

  if rest.is_done() {
    proof finishing(@choices, puzzle, rest)
    return @pass(Finishes { count: 1 })
  }

  if @known.get(rest) is some(known) { return @pass(known) }
  if rest.is_hopeless(puzzle) { return Finishes {} }

  finishes = @count_choices(puzzle, rest, 0, should_continue)
  @known[rest] = finishes
  if @packings_passed > max_packings or not should_continue(@known.size, @packings_passed) {
    fail TooLarge {}
  }

  finishes
}

// Counts the ways that leave the first cell empty, or put `first_shape` or a later one there. A
// choice is only made once those that it leads to have been, so it never has to be changed.
fn Counter.count_choices<E>(
  edit self,
  puzzle: Puzzle,
  rest: Rest,
  first_shape: Size,
  should_continue: fn(Size, Size) -> Bool fails E,
) -> Finishes {
  proved require @is_sound(puzzle), not rest.is_done(), first_shape <= puzzle.shapes.size
  claim if succeeds {
    @is_sound(puzzle)
      and (old @choices).is_prefix_of(@choices)
      and result.are_of(@choices, puzzle, rest, first_shape)
  }

  cell = first(rest.free)
  for shape in first_shape..puzzle.shapes.size {
    if not rest.can_place(puzzle, cell, shape) {
      proof skipping_a_shape(puzzle, rest, first_shape, shape)
      continue
    }

    left = rest.after_placing(puzzle, cell, shape)
    after = @count(puzzle, left, should_continue)
    spec counted = @choices
    later = @count_choices(puzzle, rest, shape + 1, should_continue)
    spec earlier = @choices
    proof keeping_places(counted, earlier, puzzle, left, 0, after)
    total = @choose(cell, shape, after, later)
    proof choosing_a_shape(earlier, @choices, puzzle, rest, shape, left, after, later, total)
    proof having_skipped(@choices, puzzle, rest, first_shape, shape, total)
    proof keeping_the_known(@known, earlier, @choices, puzzle)
    return total
  }

  total = if rest.gaps > 0 {
    @count(puzzle, rest.after_gap(cell), should_continue)
  } else {
    Finishes {}
  }

  proof choosing_a_gap(@choices, puzzle, rest, total)
  proof having_skipped(@choices, puzzle, rest, first_shape, puzzle.shapes.size, total)
  total
}

// A place from which there's no way to finish gets no choice.
inline fn Counter.choose(
  edit self,
  anchor: Cell,
  shape: ShapeId,
  after: Finishes,
  later: Finishes,
) -> Finishes {
  var total = Finishes { ..later, count: after.count + later.count }
  if after.count > 0 {
    total.first_choice = u32(@choices.size)
    @choices.push(Choice.between(anchor, shape, after, later))
  }

  total
}

fn Counter.pass(edit self, finishes: Finishes) -> Finishes {
  @packings_passed += finishes.count
  finishes
}

// How far from the end of the links a new row may begin.
const overlap = 256

// A row uses few of its places, so rows are laid over each other. The first links are left unused,
// so that no row has to begin at or before 0.
type Linker {
  shape_bits: ShapeBits,
  rows: List<u32>,
  links: List<u64> = List.filled(max_cells * max_shapes + overlap, u64(0)),
  // A bit for each link that's in use.
  taken: List<u64> = [],
}

// Returns the row for a choice and those that follow it for the same block.
fn Linker.row_of(edit self, choices: [Choice], first_choice: ChoiceId) -> u32 {
  if first_choice == no_choice or @rows[first_choice] != 0 { return @rows[first_choice] }
  each_choice(choices, first_choice, choice => { _ = @row_of(choices, choice.then) })

  row = @room_for(choices, first_choice)
  var passed_over: u64 = 0
  if row + max_cells * max_shapes > Int(row_mask) { fail TooLarge {} }
  each_choice(choices, first_choice, choice => {
    at = row + @column_of(choice)
    while @links.size <= at { @links.push(0) }
    while @taken.size <= at / 64 { @taken.push(0) }
    @links[at] = ((passed_over << row_bits) | u64(@rows[choice.then])) -% u64(row)
    @taken[at / 64] |= only(at % 64)
    passed_over += u64(choice.count)
  })

  @rows[first_choice] = u32(row)
  u32(row)
}

// Returns the first row in which none of the choices' links is taken. It tries 64 at a time.
inline fn Linker.room_for(self, choices: [Choice], first_choice: ChoiceId) -> Size {
  var row = @links.size - overlap - @column_of(choices[first_choice])
  loop {
    var clashes: u64 = 0
    each_choice(choices, first_choice, choice => {
      clashes |= @taken_from(row + @column_of(choice))
    })

    if ~clashes != 0 { return row + first(~clashes) }
    row += 64
  }
}

// Returns the bits of 64 links. Those past the end aren't taken.
inline fn Linker.taken_from(self, at: Size) -> u64 {
  (low, high) = (@taken.get(at / 64) else 0, @taken.get(at / 64 + 1) else 0)
  (low >> (at % 64)) | ((high <<% 1) <<% (63 - at % 64))
}

inline fn Linker.column_of(self, choice: Choice) -> Int {
  Int(column_of(@shape_bits, choice.anchor, choice.shape))
}

// Follows every link, which stands in for a proof that no row was laid over another's.
fn Linker.check(self, choices: [Choice], whole: Finishes, first_row: u32) -> Bool {
  claim if result {
    @follows(choices)
      and @has_links(choices, first_row, whole.first_choice, 0)
      and first_row < 1 << row_bits
      and whole.count <= max_packings
  }

  for id, row in @rows {
    if row != 0 and not @check_row(choices, row, id) { return false }
  }

  whole.count <= max_packings
    and u64(first_row) <= row_mask
    and @check_row(choices, first_row, whole.first_choice)
}

inline fn Linker.check_row(self, choices: [Choice], row: u32, first_choice: Size) -> Bool {
  claim if result { @has_links(choices, row, first_choice, 0) }

  var id = first_choice, passed_over: Size = 0
  while id != 0 {
    choice = choices[id]
    if max(choice.then, choice.otherwise) >= id or not @check_link(choice, row, passed_over) {
      return false
    }

    (id, passed_over) = (choice.otherwise, passed_over + choice.count)
  }

  true
}

inline fn Linker.check_link(self, choice: Choice, row: u32, passed_over: Size) -> Bool {
  claim if result { @has_link(choice, row, passed_over) }

  (at, next) = (row + @column_of(choice), @rows[choice.then])
  link = @links[at] +% u64(row)
  choice.anchor < max_cells
    and u64(at) <= row_mask
    and (next == 0) == (choice.then == no_choice)
    and Int(link >> row_bits) == passed_over
    and link & row_mask == u64(next)
}

inline fn each_choice<E>(choices: [Choice], first_choice: ChoiceId, visit: fn(Choice) fails E) {
  var id = first_choice
  while id != no_choice {
    visit(choices[id])
    id = choices[id].otherwise
  }
}
