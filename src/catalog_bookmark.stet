// Finds arrangements by number, and numbers those that are near the last one found.
part of catalog

// Remembers the way to the last arrangement that was found, so a near one is quick.
pub type Bookmark {
  path: List<Fork> = [],
  // This leaves out the fixed blocks.
  last: Arrangement = Arrangement {},
}

// `placed` is what lay in the tray before this choice, whose first packing has number `start`.
// `link` is where those blocks lead.
data Fork { choice: ChoiceId, start: Size, placed: Arrangement, link: u64 }

pub fn Bookmark.new() -> Bookmark { Bookmark {} }

pub inline fn Catalog.arrangement_at(self, edit bookmark: Bookmark, number: Size) -> Arrangement {
  require number < @size

  var fork = Fork { choice: @first_choice, start: 0, placed: @fixed, link: @first_row }
  while bookmark.path.pop() is some(last) {
    earlier = bookmark.path.last() else break
    if last.start <= number < earlier.start + @choices[earlier.choice].count {
      fork = last
      break
    }
  }

  while fork.choice != no_choice {
    choice = @choices[fork.choice]
    if number < fork.start + choice.count {
      bookmark.path.push(fork)
      fork.placed = fork.placed.with_block(@bits, choice.anchor, choice.shape)
      fork.link = follow(@links, fork.link, column_of(@shape_bits, choice.anchor, choice.shape))
      fork.choice = choice.then
    } else {
      fork.start += choice.count
      fork.choice = choice.otherwise
    }
  }

  bookmark.last = @without_fixed(fork.placed)
  fork.placed
}

// The same as `number_of`, but it skips the blocks that are as they were in the bookmark's last
// arrangement.
pub inline fn Catalog.number_near(self, bookmark: Bookmark, position: Arrangement) -> Size {
  others = @without_fixed(position)
  moved = others.anchors ^ bookmark.last.anchors
  same_cells = (moved -% 1) & ~moved
  same_count = (others.anchors & same_cells).count_ones()
  same_bits = same_count * @bits
  if same_count >= bookmark.path.size
      or (others.shape_fields ^ bookmark.last.shape_fields).trailing_zeros() < same_bits {
    return @number_from(@first_row, others)
  }

  rest = Arrangement {
    anchors: others.anchors & ~same_cells,
    shape_fields: others.shape_fields >> same_bits,
  }

  @number_from(bookmark.path[same_count].link, rest)
}
