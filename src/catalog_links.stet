// Lays the choices out as links, so that a block's anchor and shape lead straight to its choice.
part of catalog

// A link holds a row of links in its low bits, and a count of packings in the rest. What's
// stored is the change from one link to the next, so following it is one addition.
const row_bits = 24
const row_mask: u64 = (1 << row_bits) - 1
const max_packings = min((1 << (64 - row_bits)) - 1, marks.max_size)

// A row has a column for each anchor and shape, with the shape in this many low bits.
type ShapeBits = Int where 0 <= it <= 4

inline fn column_of(shape_bits: ShapeBits, anchor: u64, shape: u64) -> u64 {
  (anchor <<% shape_bits) | shape
}

inline fn follow(links: [u64], link: u64, column: u64) -> u64 {
  claim result == next_link(links, link, column)

  link +% links[Int((link +% column) & row_mask)]
}

// How far from the end of the links a new row may begin.
const overlap = 256

// A row uses few of its places, so rows are laid over each other. The first links are left unused,
// so that no row has to begin at or before 0.
type Linker {
  shape_bits: ShapeBits,
  rows: List<u32>,
  links: List<u64> = List.filled(max_cells * max_shapes + overlap, u64(0)),
  // A bit for each link that's in use.
  taken: List<u64> = [],
}

// Returns the row for a choice and those that follow it for the same block.
fn Linker.row_of(edit self, choices: [Choice], first_choice: ChoiceId) -> u32 {
  if first_choice == no_choice or @rows[first_choice] != 0 { return @rows[first_choice] }
  each_choice(choices, first_choice, choice => { _ = @row_of(choices, choice.then) })

  row = @room_for(choices, first_choice)
  var passed_over: u64 = 0
  if row + max_cells * max_shapes > Int(row_mask) { fail TooLarge {} }
  each_choice(choices, first_choice, choice => {
    at = row + @column_of(choice)
    while @links.size <= at { @links.push(0) }
    while @taken.size <= at / 64 { @taken.push(0) }
    @links[at] = ((passed_over << row_bits) | u64(@rows[choice.then])) -% u64(row)
    @taken[at / 64] |= only(at % 64)
    passed_over += u64(choice.count)
  })

  @rows[first_choice] = u32(row)
  u32(row)
}

// Returns the first row in which none of the choices' links is taken. It tries 64 at a time.
inline fn Linker.room_for(self, choices: [Choice], first_choice: ChoiceId) -> Size {
  var row = @links.size - overlap - @column_of(choices[first_choice])
  loop {
    var clashes: u64 = 0
    each_choice(choices, first_choice, choice => {
      clashes |= @taken_from(row + @column_of(choice))
    })

    if ~clashes != 0 { return row + first(~clashes) }
    row += 64
  }
}

// Returns the bits of 64 links. Those past the end aren't taken.
inline fn Linker.taken_from(self, at: Size) -> u64 {
  (low, high) = (@taken.get(at / 64) else 0, @taken.get(at / 64 + 1) else 0)
  (low >> (at % 64)) | ((high <<% 1) <<% (63 - at % 64))
}

inline fn Linker.column_of(self, choice: Choice) -> Int {
  Int(column_of(@shape_bits, choice.anchor, choice.shape))
}

// Follows every link, which stands in for a proof that no row was laid over another's.
fn Linker.check(self, choices: [Choice], whole: Finishes, first_row: u32) -> Bool {
  claim if result {
    @follows(choices)
      and @has_links(choices, first_row, whole.first_choice, 0)
      and first_row < 1 << row_bits
      and whole.count <= max_packings
  }

  for id, row in @rows {
    if row != 0 and not @check_row(choices, row, id) { return false }
  }

  whole.count <= max_packings
    and u64(first_row) <= row_mask
    and @check_row(choices, first_row, whole.first_choice)
}

inline fn Linker.check_row(self, choices: [Choice], row: u32, first_choice: Size) -> Bool {
  claim if result { @has_links(choices, row, first_choice, 0) }

  var id = first_choice, passed_over: Size = 0
  while id != 0 {
    choice = choices[id]
    if max(choice.then, choice.otherwise) >= id or not @check_link(choice, row, passed_over) {
      return false
    }

    (id, passed_over) = (choice.otherwise, passed_over + choice.count)
  }

  true
}

inline fn Linker.check_link(self, choice: Choice, row: u32, passed_over: Size) -> Bool {
  claim if result { @has_link(choice, row, passed_over) }

  (at, next) = (row + @column_of(choice), @rows[choice.then])
  link = @links[at] +% u64(row)
  choice.anchor < max_cells
    and u64(at) <= row_mask
    and (next == 0) == (choice.then == no_choice)
    and Int(link >> row_bits) == passed_over
    and link & row_mask == u64(next)
}
