// Numbers the packings in the order of `each_packing`, without going through them.
//
// Many ways to begin leave the same cells and blocks, so the choices form a graph that's far
// smaller than the list: 240 million arrangements take some 100,000 choices. An arrangement's
// number is the count of packings under the choices that it passes over.
import ./arrangement { Arrangement, FieldBits, ShapeId, max_shapes, remove_field }
import ./grid { Cell, first, max_cells, only }
import ./marks
import ./packings { Rest, arrangement_of, worth_remembering }
import ./puzzle { Block, Puzzle }
import ./rows { Row, count_ones, lanes, lowest_bits, row_at, row_of, shift, store_row, times }

// A link holds a row of links in its low bits, and a count of packings in the rest. What's
// stored is the change from one link to the next, so following it is one addition.
const row_bits = 24
const row_mask: u64 = (1 << row_bits) - 1
const max_packings = min((1 << (64 - row_bits)) - 1, marks.max_size)

// A row has a column for each anchor and shape, with the shape in this many low bits.
type ShapeBits = Int where 0 <= it <= 4

type ChoiceId = u32
const no_choice: ChoiceId = 0

// One place for the next block in reading order, from which there are `count` ways to finish.
// `then` is the first choice for the block after it, and `otherwise` the next one for this block.
data Choice {
  count: Size = 0,
  then: ChoiceId = no_choice,
  otherwise: ChoiceId = no_choice,
  anchor: u8 = 0,
  shape: u8 = 0,
}

pub type Catalog {
  pub readonly size: Size,
  // How many packings `each_packing` visits before it meets too many dead ends, if it does.
  pub readonly cut_short_at: Size?,
  bits: FieldBits,
  shape_bits: ShapeBits,
  fixed: Arrangement,
  loose_count: Int where 0 <= it <= max_cells,
  choices: List<Choice>,
  first_choice: ChoiceId,
  // The same choices, laid out so that a block's anchor and shape pick one from its row.
  links: List<u64>,
  first_row: u64,
}

// Returns none if there are too many packings to number, or over `max_rests` ways to be left.
pub fn Catalog.of(
  puzzle: Puzzle,
  fixed: [Block],
  dead_end_limit: Size,
  max_rests: Size,
) -> Catalog? {
  var counter = Counter { dead_end_limit, max_rests }
  whole = counter.count(puzzle, Rest.around(puzzle, fixed)) catch _ { return none }
  Counter { choices, cut_short_at, .. } = take counter
  shape_bits = u64(puzzle.shapes.size - 1).bit_width()
  var linker = Linker { shape_bits, rows: List.filled(choices.size, u32(0)) }
  first_row = linker.row_of(choices, whole.first_choice) catch _ { return none }
  Catalog {
    size: whole.count,
    cut_short_at,
    bits: puzzle.bits,
    shape_bits,
    fixed: arrangement_of(puzzle, fixed),
    loose_count: puzzle.drawn.anchors.count_ones() - fixed.size,
    choices,
    first_choice: whole.first_choice,
    links: take linker.links,
    first_row,
  }
}

// The arrangement has to be one of the catalog's.
pub inline fn Catalog.number_of(self, position: Arrangement) -> Size {
  @number_from(@first_row, @without_fixed(position))
}

// The same, but it skips the blocks that are as they were in the bookmark's last arrangement.
pub inline fn Catalog.number_near(self, bookmark: Bookmark, position: Arrangement) -> Size {
  others = @without_fixed(position)
  moved = others.anchors ^ bookmark.last.anchors
  same_cells = (moved -% 1) & ~moved
  same_count = (others.anchors & same_cells).count_ones()
  same_bits = same_count * @bits
  if same_count >= bookmark.path.size
      or (others.shape_fields ^ bookmark.last.shape_fields).trailing_zeros() < same_bits {
    return @number_from(@first_row, others)
  }

  rest = Arrangement {
    anchors: others.anchors & ~same_cells,
    shape_fields: others.shape_fields >> same_bits,
  }

  @number_from(bookmark.path[same_count].link, rest)
}

inline fn Catalog.without_fixed(self, position: Arrangement) -> Arrangement {
  var others = position
  grid.each_cell(@fixed.anchors, anchor => { others = others.without_block(@bits, anchor) })
  others
}

inline fn Catalog.number_from(self, first_link: u64, blocks: Arrangement) -> Size {
  links = @links[..]
  var link = first_link
  blocks.each_block(@bits, (anchor, shape) => {
    link = follow(links, link, @column_of(anchor, shape))
  })

  Int(link >> row_bits)
}

inline fn Catalog.column_of(self, anchor: Cell, shape: ShapeId) -> u64 {
  u64((anchor << @shape_bits) + shape)
}

inline fn follow(links: [u64], link: u64, column: u64) -> u64 {
  link +% links[Int((link +% column) & row_mask)]
}

const group_size = 64

// Working space for `number_all`.
pub type Abacus {
  anchors: [u64; group_size] = [0; group_size],
  fields: [u64; group_size] = [0; group_size],
  columns: [u64; group_size] = [0; group_size],
  links: [u64; group_size] = [0; group_size],
}

pub fn Abacus.new() -> Abacus { Abacus {} }

// Adds the items' numbers to `out`. That's several times faster than `number_of`, since it follows
// many chains of links at once.
pub inline fn Catalog.number_all<T>(
  self,
  items: [T],
  position_of: fn(T) -> Arrangement,
  edit abacus: Abacus,
  edit out: List<Size>,
) {
  for group in items.chunks(group_size) {
    for i, item in group {
      position = position_of(item)
      (abacus.anchors[i], abacus.fields[i]) = (position.anchors, position.shape_fields)
    }

    @number_group(group.size, edit abacus, edit out)
  }
}

simd fn Catalog.number_group(self, count: Size, edit abacus: Abacus, edit out: List<Size>) {
  require 0 < count <= group_size

  grid.each_cell(@fixed.anchors, anchor => {
    for at in 0..count by lanes {
      (anchors, fields) = (row_at(abacus.anchors, at), row_at(abacus.fields, at))
      offsets = times(count_ones(row_of(k => anchors[k] & (only(anchor) - 1))), @bits)
      store_row(edit abacus.anchors, at, row_of(k => anchors[k] & ~only(anchor)))
      store_row(
        edit abacus.fields,
        at,
        row_of(k => remove_field(fields[k], @bits, shift(offsets[k]))),
      )
    }
  })

  for at in 0..count by lanes { store_row(edit abacus.links, at, [@first_row; lanes]) }
  (links, bits, shape_bits) = (@links[..], @bits, @shape_bits)
  for _ in 0..@loose_count {
    for at in 0..count by lanes {
      (anchors, fields) = (row_at(abacus.anchors, at), row_at(abacus.fields, at))
      cells = lowest_bits(anchors)
      store_row(
        edit abacus.columns,
        at,
        row_of(k => (cells[k] <<% shape_bits) | (fields[k] & (only(bits) - 1))),
      )
      store_row(edit abacus.anchors, at, row_of(k => anchors[k] & (anchors[k] -% 1)))
      store_row(edit abacus.fields, at, row_of(k => fields[k] >> bits))
    }

    for i in 0..count {
      abacus.links[i] = follow(links, abacus.links[i], abacus.columns[i])
    }
  }

  for link in abacus.links[..count] { out.push(Int(link >> row_bits)) }
}

// Finds arrangements by number. It remembers its way to the last one, so a near one is quick.
pub type Bookmark {
  path: List<Turn> = [],
  // This leaves out the fixed blocks.
  last: Arrangement = Arrangement {},
}

// `placed` is what lay in the tray before this choice, whose first packing has number `start`.
// `link` is where those blocks lead.
data Turn { choice: ChoiceId, start: Size, placed: Arrangement, link: u64 }

pub fn Bookmark.new() -> Bookmark { Bookmark {} }

pub inline fn Catalog.arrangement_at(self, edit bookmark: Bookmark, number: Size) -> Arrangement {
  require number < @size

  var turn = Turn { choice: @first_choice, start: 0, placed: @fixed, link: @first_row }
  while bookmark.path.pop() is some(last) {
    earlier = bookmark.path.last() else break
    if last.start <= number < earlier.start + @choices[earlier.choice].count {
      turn = last
      break
    }
  }

  while turn.choice != no_choice {
    choice = @choices[turn.choice]
    if number < turn.start + choice.count {
      bookmark.path.push(turn)
      turn.placed = turn.placed.with_block(@bits, choice.anchor, choice.shape)
      turn.link = follow(@links, turn.link, @column_of(choice.anchor, choice.shape))
      turn.choice = choice.then
    } else {
      turn.start += choice.count
      turn.choice = choice.otherwise
    }
  }

  bookmark.last = @without_fixed(turn.placed)
  turn.placed
}

type TooLarge {}

// `dead_ends` is how many `each_packing` would meet if it came to the same Rest again.
data Finishes { count: Size = 0, dead_ends: Size = 0, first_choice: ChoiceId = no_choice }

// Follows `each_packing`, but skips over what it has been through before.
type Counter {
  dead_end_limit: Size,
  max_rests: Size,
  known: Map<Rest, Finishes> = Map(),
  choices: List<Choice> = [Choice {}],
  packings_passed: Size = 0,
  dead_ends_passed: Size = 0,
  cut_short_at: Size? = none,
}

fn Counter.count(edit self, puzzle: Puzzle, rest: Rest) -> Finishes {
  if rest.is_done() { return @pass(Finishes { count: 1 }) }

  // If the limit falls inside, it has to go through again to find where.
  if @known.get(rest) is some(known) and not @reaches_limit(known) { return @pass(known) }
  if rest.is_hopeless(puzzle) { return @pass(Finishes { dead_ends: 1 }) }

  passed_before = @dead_ends_passed
  var finishes = @count_choices(puzzle, rest)
  if finishes.count == 0 {
    finishes.dead_ends += @pass(Finishes { dead_ends: 1 }).dead_ends
    if @dead_ends_passed - passed_before >= worth_remembering { finishes.dead_ends = 1 }
  }

  // Past the limit they no longer matter, and there could be more than a word can count.
  if @cut_short_at is not none { finishes.dead_ends = 0 }
  @known[rest] = finishes
  if @known.size > @max_rests or @packings_passed > max_packings { fail TooLarge {} }
  finishes
}

fn Counter.count_choices(edit self, puzzle: Puzzle, rest: Rest) -> Finishes {
  cell = first(rest.free)
  var total = Finishes {}, last = no_choice
  for shape in 0..puzzle.shapes.size {
    if not rest.can_place(puzzle, cell, shape) { continue }
    after = @count(puzzle, rest.after_placing(puzzle, cell, shape))
    total.dead_ends += after.dead_ends
    if after.count == 0 { continue }

    id = u32(@choices.size)
    @choices.push(Choice {
      count: after.count,
      then: after.first_choice,
      anchor: u8(cell),
      shape: u8(shape),
    })

    total.count += after.count
    @chain(edit total, last, id)
    last = id
  }

  if rest.gaps > 0 {
    after = @count(puzzle, rest.after_gap(cell))
    total.dead_ends += after.dead_ends
    total.count += after.count
    @chain(edit total, last, after.first_choice)
  }

  total
}

fn Counter.chain(edit self, edit total: Finishes, last: ChoiceId, next: ChoiceId) {
  if last == no_choice { total.first_choice = next } else { @choices[last].otherwise = next }
}

fn Counter.reaches_limit(self, finishes: Finishes) -> Bool {
  @cut_short_at is none and @dead_ends_passed + finishes.dead_ends > @dead_end_limit
}

fn Counter.pass(edit self, finishes: Finishes) -> Finishes {
  if @reaches_limit(finishes) { @cut_short_at = @packings_passed }
  if @cut_short_at is none { @dead_ends_passed += finishes.dead_ends }
  @packings_passed += finishes.count
  finishes
}

// How far from the end of the links a new row may begin.
const overlap = 256

// A row uses few of its places, so rows are laid over each other. The first links are left unused,
// so that no row has to begin at or before 0.
type Linker {
  shape_bits: ShapeBits,
  rows: List<u32>,
  links: List<u64> = List.filled(max_cells * max_shapes + overlap, u64(0)),
  // A bit for each link that's in use.
  taken: List<u64> = [],
}

// Returns the row for a choice and those that follow it for the same block.
fn Linker.row_of(edit self, choices: [Choice], first_choice: ChoiceId) -> u32 {
  if first_choice == no_choice or @rows[first_choice] != 0 { return @rows[first_choice] }
  each_choice(choices, first_choice, choice => { _ = @row_of(choices, choice.then) })

  row = @room_for(choices, first_choice)
  var passed_over: u64 = 0
  if row + max_cells * max_shapes > Int(row_mask) { fail TooLarge {} }
  each_choice(choices, first_choice, choice => {
    at = row + @column_of(choice)
    while @links.size <= at { @links.push(0) }
    while @taken.size <= at / 64 { @taken.push(0) }
    @links[at] = ((passed_over << row_bits) | u64(@rows[choice.then])) -% u64(row)
    @taken[at / 64] |= only(at % 64)
    passed_over += u64(choice.count)
  })

  @rows[first_choice] = u32(row)
  u32(row)
}

// Returns the first row in which none of the choices' links is taken. It tries 64 at a time.
inline fn Linker.room_for(self, choices: [Choice], first_choice: ChoiceId) -> Size {
  var row = @links.size - overlap - @column_of(choices[first_choice])
  loop {
    var clashes: u64 = 0
    each_choice(choices, first_choice, choice => {
      clashes |= @taken_from(row + @column_of(choice))
    })

    if ~clashes != 0 { return row + first(~clashes) }
    row += 64
  }
}

// Returns the bits of 64 links. Those past the end aren't taken.
inline fn Linker.taken_from(self, at: Size) -> u64 {
  (low, high) = (@taken.get(at / 64) else 0, @taken.get(at / 64 + 1) else 0)
  (low >> (at % 64)) | ((high <<% 1) <<% (63 - at % 64))
}

inline fn Linker.column_of(self, choice: Choice) -> Int {
  (Int(choice.anchor) << @shape_bits) + Int(choice.shape)
}

inline fn each_choice<E>(choices: [Choice], first_choice: ChoiceId, visit: fn(Choice) fails E) {
  var id = first_choice
  while id != no_choice {
    visit(choices[id])
    id = choices[id].otherwise
  }
}
