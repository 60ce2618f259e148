// Numbers arrangements in groups.
part of catalog

const group_size = 64

// Working space for `number_all`.
pub type Abacus {
  anchors: [u64; group_size] = [0; group_size],
  fields: [u64; group_size] = [0; group_size],
  columns: [u64; group_size] = [0; group_size],
  links: [u64; group_size] = [0; group_size],
}

pub fn Abacus.new() -> Abacus { Abacus {} }

// Adds the items' numbers to `out`. That's several times faster than `number_of`, since it follows
// many chains of links at once.
pub inline fn Catalog.number_all<T>(
  self,
  items: [T],
  position_of: fn(T) -> Arrangement,
  edit abacus: Abacus,
  edit out: List<Size>,
) {
  claim out.size == old out.size + items.size and (old out).is_prefix_of(out)
  claim if not @has_fixed_blocks() {
    every i in 0..items.size { out[old out.size + i] == @number(position_of(items[i])) }
  }

  var done: Size = 0
  while done < items.size {
    invariant done <= items.size and out.size == old out.size + done and (old out).is_prefix_of(out)
    invariant if not @has_fixed_blocks() {
      every i in 0..done { out[old out.size + i] == @number(position_of(items[i])) }
    }

    count = min(items.size - done, group_size)
    for i, item in items[done..done + count] {
      position = position_of(item)
      (abacus.anchors[i], abacus.fields[i]) = (position.anchors, position.shape_fields)
    }

    @number_group(count, edit abacus, edit out)

    done += count
  }
}

pub spec fn Catalog.has_fixed_blocks(self) -> Bool { @fixed.anchors != 0 }

simd fn Catalog.number_group(self, count: Size, edit abacus: Abacus, edit out: List<Size>) {
  require 0 < count <= group_size
  claim out.size == old out.size + count and (old out).is_prefix_of(out)
  claim if not @has_fixed_blocks() {
    every i in 0..count { out[old out.size + i] == @number((old abacus).position(i)) }
  }

  if @fixed.anchors != 0 { @take_out_fixed(count, edit abacus) }

  spec loose = abacus
  abacus.start(count, @first_row)
  for taken in 0..@loose_count {
    invariant every i in 0..count {
      @is_counting(abacus, i, loose.position(i), @loose_count - taken)
    }

    abacus.take_columns(count, @bits, @shape_bits)
    abacus.follow_columns(count, @links)
  }

  for i in 0..count {
    invariant out.size == old out.size + i and (old out).is_prefix_of(out)

    // With no block left, each lane's link holds its arrangement's number.
    invariant every j in 0..i { out[old out.size + j] == @number(loose.position(j)) }

    out.push(Int(abacus.links[i] >> row_bits))
  }
}

inline fn Catalog.take_out_fixed(self, count: Size, edit abacus: Abacus) {
  require count <= group_size

  grid.each_cell(@fixed.anchors, anchor => {
    for at in 0..count by lanes {
      (anchors, fields) = (row_at(abacus.anchors, at), row_at(abacus.fields, at))
      offsets = times(count_ones(row_of(k => anchors[k] & (only(anchor) - 1))), @bits)
      store_row(edit abacus.anchors, at, row_of(k => anchors[k] & ~only(anchor)))
      store_row(
        edit abacus.fields,
        at,
        row_of(k => remove_field(fields[k], @bits, shift(offsets[k]))),
      )
    }
  })
}

inline fn Abacus.start(edit self, count: Size, link: u64) {
  require count <= group_size
  claim every i in 0..count { @links[i] == link }

  for at in 0..count by lanes { store_row(edit @links, at, [link; lanes]) }
}

// Takes the first block out of each arrangement, and notes its column.
inline fn Abacus.take_columns(edit self, count: Size, bits: FieldBits, shape_bits: ShapeBits) {
  require count <= group_size
  claim every i in 0..count { @has_taken(old self, i, bits, shape_bits) }

  for at in 0..count by lanes {
    invariant every i in 0..at { @has_taken(old self, i, bits, shape_bits) }
    invariant every i in at..64 { @position(i) == (old self).position(i) }

    (anchors, fields) = (row_at(@anchors, at), row_at(@fields, at))
    cells = lowest_bits(anchors)
    store_row(
      edit @columns,
      at,
      row_of(k => column_of(shape_bits, cells[k], fields[k] & (only(bits) - 1))),
    )
    store_row(edit @anchors, at, row_of(k => anchors[k] & (anchors[k] -% 1)))
    store_row(edit @fields, at, row_of(k => fields[k] >> bits))
  }
}

inline fn Abacus.follow_columns(edit self, count: Size, links: [u64]) {
  require count <= group_size
  claim every i in 0..count { @links[i] == next_link(links, (old @links)[i], @columns[i]) }

  for i in 0..count { @links[i] = follow(links, @links[i], @columns[i]) }
}
