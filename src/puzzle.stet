// A puzzle: the tray, the shapes of its blocks, and the goal.
import ./arrangement { Arrangement, FieldBits, ShapeId }
import ./drawing { BadPuzzle, Drawing, DrawnRow }
import ./orientation { Orientation }
import ./rules
import ./grid { Cell, Cells, Grid, each_cell, first, has, max_cells, only }

// `cells` is shifted to put the anchor at bit 0. That alone can be the same for two shapes in a
// narrow tray, so `overhang` says how many columns the shape reaches to the left of its anchor.
pub data Outline { cells: Cells, overhang: Int }

pub data Shape {
  outline: Outline,
  // The anchors at which it lies in the empty tray.
  homes: Cells,
  // The label of each block that has this shape, in alphabetical order.
  labels: List<u8>,
}

// Says that the shape covers its anchor, and that at each of its homes it's wholly on the floor.
pub spec fn Shape.lies_on(self, floor: Cells) -> Bool {
  has(@outline.cells, 0) and every anchor in 0..64 {
    if has(@homes, anchor) { is_on_floor(@outline.cells, anchor, floor) }
  }
}

pub spec fn is_on_floor(cells: Cells, anchor: Cell, floor: Cells) -> Bool {
  (cells <<% anchor) >> anchor == cells and (cells <<% anchor) & ~floor == 0
}

// A block of the goal. Its label is only for drawing it.
pub data Block { anchor: Cell, shape: ShapeId, label: u8 }

pub type Puzzle {
  pub readonly grid: Grid,
  pub readonly floor: Cells,
  pub readonly shapes: List<Shape>,
  pub readonly bits: FieldBits,
  // The arrangement in the drawing of the tray.
  pub readonly drawn: Arrangement,
  pub readonly goal: List<Block>,
}
  claim @shapes.size <= 1 << @bits
  claim every shape in @shapes { shape.lies_on(@floor) }

// Reads a drawing under the heading `tray:`, and another under `goal:`. Unless it `needs_goal`, the
// second may have no block, or be left out, with or without its heading.
pub fn Puzzle.parse(text: Str, needs_goal: Bool = true) -> Puzzle {
  sections = split_sections(text)
  if needs_goal and sections.goal is none {
    fail BadPuzzle { message: "expected the headings tray: and goal:" }
  }

  tray_rows = sections.tray else fail BadPuzzle { message: "expected the heading tray:" }
  tray = Drawing.parse("tray", tray_rows)
  shapes = group_by_shape(tray)
  bits = arrangement.field_bits_for(tray.blocks.size, shapes.size) else fail BadPuzzle {
    message: "{tray.blocks.size} blocks of {shapes.size} different shapes don't fit in two words"
      + " (the most is 16 blocks of any shapes, 21 of 8 shapes, 32 of 4, or any number of 2)",
  }

  var drawn = Arrangement {}
  for block in tray.blocks {
    shape = shape_labeled(shapes, block.label) else panic("every block was given a shape")
    drawn = drawn.with_block(bits, first(block.cells), shape)
  }

  goal_rows = sections.goal else []
  is_left_out = goal_rows.is_empty() and not needs_goal
  goal = if is_left_out { [] } else { goal_blocks(tray, shapes, Drawing.parse("goal", goal_rows)) }
  if needs_goal and goal.is_empty() { fail BadPuzzle { message: "the goal has no block" } }
  Puzzle { grid: tray.grid, floor: tray.floor, shapes, bits, drawn, goal }
}

// The goal stays in reading order, so this is the puzzle that a drawing of the new goal would give.
pub fn Puzzle.with_goal_block(self, added: Block) -> Puzzle {
  claim identical(result, Puzzle { ..self, goal: result.goal })
  claim every block: Block {
    result.goal.has(block) == (block == added or @goal.has(block))
  }

  var goal = copy @goal
  goal.insert(goal.partition_point(block => block.anchor < added.anchor), added)
  Puzzle { ..self, goal }
}

// Returns the same puzzle another way up. Each shape keeps its number.
pub fn Puzzle.turned(self, orientation: Orientation) -> Puzzle {
  (grid, floor) = (orientation.turn_grid(@grid), orientation.turn_cells(@grid, @floor))
  var shapes = List<Shape>()
  for id, shape in @shapes {
    cells = orientation.turn_cells(@grid, @cells_of(first(shape.homes), id))
    outline = outline_of(grid, cells)
    shapes.push(Shape { outline, homes: homes_of(grid, floor, outline), labels: shape.labels })
  }

  var drawn = Arrangement {}
  @drawn.each_block(@bits, (anchor, shape) => {
    drawn = drawn.with_block(@bits, @turned_anchor(orientation, anchor, shape), shape)
  })

  goal = @goal.map(block => Block {
    ..block,
    anchor: @turned_anchor(orientation, block.anchor, block.shape),
  })

  Puzzle { grid, floor, shapes, bits: @bits, drawn, goal: goal.sorted_by(block => block.anchor) }
}

// Another of the block's cells may come first once it's turned.
pub fn Puzzle.turned_anchor(self, orientation: Orientation, anchor: Cell, shape: ShapeId) -> Cell {
  first(orientation.turn_cells(@grid, @cells_of(anchor, shape)))
}

// Any block of the right shape will do for each place in the goal.
pub inline fn Puzzle.is_solved(self, position: Arrangement) -> Bool {
  claim result == rules.meets_goal(self, position)

  @goal.all(
    block => grid.has(position.anchors, block.anchor)
      and position.shape_at(@bits, block.anchor) == block.shape
  )
}

pub inline fn Puzzle.cells_of(self, anchor: Cell, shape: ShapeId) -> Cells {
  claim if rules.is_home(self, shape, anchor) { result == rules.footprint(self, shape, anchor) }

  @shapes[shape].outline.cells << anchor
}

// Returns the shape of a block that would cover just these cells, if the tray has such a block.
pub fn Puzzle.shape_with(self, cells: Cells) -> read Shape? {
  outline = outline_of(@grid, cells)
  @shapes.first_where(shape => shape.outline == outline)
}

// The rows under each heading, or none if the file doesn't have that heading.
data Sections { tray: List<DrawnRow>? = none, goal: List<DrawnRow>? = none }

fn split_sections(text: Str) -> Sections {
  var sections = Sections {}
  for index, raw_line in text.trim_prefix("\u{feff}").lines() {
    (uncommented, _) = raw_line.cut_text("//")
    indent = uncommented.first_bytes(uncommented.size - uncommented.trim_start().size)
    row = DrawnRow { line_number: index + 1, indent, symbols: uncommented.trim() }
    if row.symbols.is_empty() { continue }
    if edit sections.goal is some(rows) {
      rows.push(row)
    } else if edit sections.tray is some(rows) {
      if row.symbols == "goal:" { sections.goal = List<DrawnRow>() } else { rows.push(row) }
    } else if row.symbols == "tray:" {
      sections.tray = List<DrawnRow>()
    } else {
      fail BadPuzzle { message: "line {row.line_number}: expected the heading tray:" }
    }
  }

  sections
}

// Shapes are numbered as they're met in reading order, so the labels have no effect on the search.
fn group_by_shape(tray: Drawing) -> List<Shape> {
  claim every shape in result { shape.lies_on(tray.floor) }

  var shapes = List<Shape>()
  for block in tray.blocks {
    outline = outline_of(tray.grid, block.cells)
    if edit shapes.first_where(shape => shape.outline == outline) is some(shape) {
      shape.labels.push(block.label)
      shape.labels.sort()
    } else {
      shapes.push(Shape {
        outline,
        homes: homes_of(tray.grid, tray.floor, outline),
        labels: [block.label],
      })
    }
  }

  shapes
}

fn outline_of(grid: Grid, cells: Cells) -> Outline {
  claim cells != 0 and result.cells == cells >> first(cells) and has(result.cells, 0)

  anchor = first(cells)
  var overhang = 0
  each_cell(cells, cell => {
    overhang = max(overhang, anchor % grid.width - cell % grid.width)
  })

  Outline { cells: cells >> anchor, overhang }
}

fn homes_of(grid: Grid, floor: Cells, outline: Outline) -> Cells {
  proved require has(outline.cells, 0)
  claim every anchor in 0..64 {
    if has(result, anchor) { is_on_floor(outline.cells, anchor, floor) }
  }

  var homes: Cells = 0
  for anchor in 0..max_cells {
    // A shape that wraps around a side, or falls off the end of the word, gets another outline.
    cells = outline.cells <<% anchor
    if cells & ~floor == 0 and outline_of(grid, cells) == outline { homes |= only(anchor) }
  }

  homes
}

fn shape_labeled(shapes: [Shape], label: u8) -> ShapeId? {
  try shapes.find_where(shape => shape.labels.has(label))
}

fn goal_blocks(tray: Drawing, shapes: [Shape], goal: Drawing) -> List<Block> {
  if goal.grid != tray.grid or goal.floor != tray.floor {
    fail BadPuzzle { message: "the goal has to have the tray's size and walls" }
  }

  goal.blocks.map(block => {
    shape = shape_labeled(shapes, block.label)
      else fail BadPuzzle { message: "block {Char(block.label)} of the goal isn't in the tray" }

    if outline_of(goal.grid, block.cells) != shapes[shape].outline {
      fail BadPuzzle {
        message: "block {Char(block.label)} of the goal has another shape in the tray",
      }
    }

    Block { anchor: first(block.cells), shape, label: block.label }
  })
}
