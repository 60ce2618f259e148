// A puzzle as it's seen another way up, and the way to carry its arrangements there and back.
import ./arrangement { Arrangement, FieldBits, max_shapes, rank }
import ./grid { each_cell, max_cells, only }
import ./orientation { Orientation }
import ./puzzle { Puzzle }

// Where each shape's anchor goes, from each of its homes.
type AnchorMap = [[u8; max_cells]; max_shapes]

pub type View {
  pub readonly orientation: Orientation,
  pub readonly puzzle: Puzzle,
  there: AnchorMap,
  back: AnchorMap,
}

pub fn View.new(puzzle: Puzzle, orientation: Orientation) -> View {
  var there: AnchorMap = [[0; max_cells]; max_shapes], back = there
  for id, shape in puzzle.shapes {
    each_cell(shape.homes, anchor => {
      turned = puzzle.turned_anchor(orientation, anchor, id)
      (there[id][anchor], back[id][turned]) = (u8(turned), u8(anchor))
    })
  }

  View { orientation, puzzle: puzzle.turned(orientation), there, back }
}

pub inline fn View.turn(self, drawn: Arrangement) -> Arrangement {
  if @orientation == :as_drawn { drawn } else { moved(drawn, @puzzle.bits, @there) }
}

pub inline fn View.turn_back(self, turned: Arrangement) -> Arrangement {
  if @orientation == :as_drawn { turned } else { moved(turned, @puzzle.bits, @back) }
}

// With the anchors known first, each field goes straight to its place, which is quicker than adding
// the blocks one by one.
inline fn moved(position: Arrangement, bits: FieldBits, map: AnchorMap) -> Arrangement {
  var anchors: u64 = 0, shape_fields: u64 = 0
  position.each_block(bits, (anchor, shape) => { anchors |= only(map[shape][anchor]) })
  position.each_block(bits, (anchor, shape) => {
    shape_fields |= u64(shape) << (rank(anchors, map[shape][anchor]) * bits)
  })

  Arrangement { anchors, shape_fields }
}
