// Puzzles, settings and helpers for the tests to share.
import random
import ./arrangement { Arrangement }
import ./atlas { Atlas }
import ./distances { Distances }
import ./family { Family, map_family }
import ./moves { Metric }
import ./grid
import ./model { Model, Piece, Position, Spot }
import ./pace { Pace }
import ./packings { each_packing }
import ./picture { Picture }
import ./puzzle { Block, Puzzle }
import ./survey { Settings }

// No small sample reaches these limits.
pub const roomy = Settings {
  metric: :moves,
  scope: :solvable,
  family_limit: 100_000,
  survey_limit: 1_000_000,
  families_kept: 1000,
  starts_kept: 1000,
}

// The same, but it keeps just one start of the hardest family.
pub const brief = Settings { ..roomy, families_kept: 1, starts_kept: 1 }

// Returns the text of a puzzle file, given two drawings with a space between their rows.
pub fn file_of(tray: Str, goal: Str) -> Text {
  "tray:\n{tray.replace(" ", "\n")}\ngoal:\n{goal.replace(" ", "\n")}\n"
}

pub fn puzzle_of(tray: Str, goal: Str) -> Puzzle { Puzzle.parse(file_of(tray, goal)) }

// Draws a puzzle's goal as `puzzle_of` reads it.
pub fn goal_drawing(puzzle: Puzzle) -> Text { Picture.of_goal(puzzle).rows().join(" ") }

pub fn klotski() -> Puzzle {
  puzzle_of("ABBC ABBC DEEF DGHF I..J", ".... .... .... .BB. .BB.")
}

// Its catalog takes a million Rests as drawn, and under 10,000 only two ways up, both on its side.
pub fn long_jigsaw() -> Sample {
  Sample {
    tray: "ccaaaalddg.b.eeekkmhj ccciillddggbbffekkmhh cciinnldggbbbbfffmmmh",
    goal: "....l................ ...ll................ ....l................",
  }
}

pub fn packings_of(
  puzzle: Puzzle,
  fixed: [Block],
  dead_end_limit: Size = 1_000_000,
) -> List<Arrangement> {
  var found = List<Arrangement>()
  each_packing(puzzle, fixed, dead_end_limit, position => found.push(position))
  found
}

pub fn drawn_family(puzzle: Puzzle, pace: Pace = Pace {}) -> Family {
  var atlas = Atlas.new(puzzle, pace)
  :finished(family) = map_family(edit atlas, puzzle.drawn, 1_000_000, :solvable, (_, _) => true)
    else panic("the sample is too large")
  family
}

pub fn drawn_members(puzzle: Puzzle, pace: Pace = Pace {}) -> List<Arrangement> {
  var atlas = Atlas.new(puzzle, pace), members = List<Arrangement>()
  _ = map_family(edit atlas, puzzle.drawn, 1_000_000, :every_family, (found, _) => {
    members.extend(found)
    true
  })

  members
}

pub fn drawn_distances(puzzle: Puzzle, metric: Metric, pace: Pace = Pace {}) -> Distances? {
  var atlas = Atlas.new(puzzle, pace)
  Distances.measure(edit atlas, metric, drawn_family(puzzle, pace), 1_000_000)
}

// Returns an arrangement in the model's form.
pub fn unpacked(puzzle: Puzzle, packed: Arrangement) -> Position {
  var position = List<Piece>()
  packed.each_block(puzzle.bits, (anchor, shape) => {
    var piece = List<Spot>()
    grid.each_cell(
      puzzle.cells_of(anchor, shape),
      cell => piece.push((cell / puzzle.grid.width, cell % puzzle.grid.width)),
    )
    position.push(piece)
  })

  position
}

pub data Sample { tray: Text, goal: Text }

pub fn Sample.puzzle(self) -> Puzzle { puzzle_of(@tray, @goal) }
pub fn Sample.model(self) -> Model { Model.new(@tray, @goal) }

// Its goal may have no block.
pub fn Sample.draft(self) -> Puzzle { Puzzle.parse(file_of(@tray, @goal), needs_goal: false) }

pub fn Sample.with_blank_goal(self) -> Sample {
  blank = @goal.bytes.map(symbol => if symbol.is_letter() { '.' } else { symbol })
  Sample { tray: @tray, goal: blank.utf8_lossy() }
}

// Draws it all eight ways up, beginning with the way that it is.
pub fn Sample.every_way_up(self) -> List<Sample> {
  var ways: List<Sample> = [self, Sample { tray: upside_down(@tray), goal: upside_down(@goal) }]
  for i in 0..6 {
    ways.push(Sample { tray: turned(ways[i].tray), goal: turned(ways[i].goal) })
  }

  ways
}

fn upside_down(drawing: Str) -> Text { drawing.split(' ').list().reversed().join(" ") }

// Gives a drawing a quarter turn.
pub fn turned(drawing: Str) -> Text {
  rows = drawing.split(' ').list().reversed()
  List.filled_by(rows[0].size, column => rows.map(row => row[column]).utf8_lossy()).join(" ")
}

// Cuts the work so finely that a small sample has many rounds and batches, with or without
// catalogs.
pub fn small_pace(seed: u64) -> Pace {
  var rng = random.new(~seed)
  Pace {
    round_size: 1 + rng.below([3, 10, 100][rng.below(3)]),
    max_batch_size: 1 + rng.below(9),
    min_batch_size: 1 + rng.below(4),
    catalog_threshold: 1 + rng.below([2, 30, 300][rng.below(3)]),
    max_atlas_rests: [0, 20, 10_000, 10_000][rng.below(4)],
    max_seed_rests: [0, 20, 10_000, 10_000][rng.below(4)],
    easy_rests: [0, 0, 10, 10_000][rng.below(4)],
    min_sample_size: 1 + rng.below(4),
    stretch_size: 1 + rng.below([3, 30][rng.below(2)]),
    scouts_per_wave: 1 + rng.below(5),
    max_scouted: 1 + rng.below([5, 30, 300][rng.below(3)]),
  }
}

const max_small_arrangements = 300
const all_labels = "ABCDEFGHIJKLMNOPQRSTUVWXYZabcdefghijklmnopqrstuvwxyz0123456789"

pub type NarrowBits = Int where 1 <= it <= 3

type TooMany {}

// Makes up a crowded tray of at most 4 by 4, with one or two of its blocks in the goal. The model's
// time grows with the square of the number of arrangements, so that's kept small.
pub fn small_sample(seed: u64) -> Sample {
  var rng = random.new(seed)
  sizes = [(1, 6), (6, 1), (2, 4), (5, 2), (3, 3), (3, 3), (3, 4), (4, 3), (4, 3), (4, 4), (4, 4)]

  // Most random trays are jammed, so only some of those are kept.
  may_be_dull = rng.below(4) == 0
  loop {
    (width, height) = sizes[rng.below(sizes.size)]
    sample = random_sample(edit rng, width, height, 2 + rng.below(5), 8)
    puzzle = sample.puzzle()
    if is_small(puzzle) and (may_be_dull or is_lively(puzzle)) { return sample }
  }
}

fn is_lively(puzzle: Puzzle) -> Bool {
  members = drawn_members(puzzle)
  members.size >= 20 and members.any(position => puzzle.is_solved(position))
}

fn is_small(puzzle: Puzzle) -> Bool {
  var count = 0
  each_packing(puzzle, [], 1_000_000, _ => {
    count += 1
    if count > max_small_arrangements { fail TooMany {} }
  }) catch _ {
    return false
  }

  true
}

// Blocks are added until there are `max_blocks`, or only `gaps` cells are left. By default small
// ones are likeliest, so that there are often identical ones.
pub fn random_sample(
  edit rng: random.Rng,
  width: Int,
  height: Int,
  gaps: Int,
  max_blocks: Int,
  sizes: [Int] = [1, 1, 2, 2, 2, 3, 3, 4],
) -> Sample {
  var walls = List.filled(height, List.filled(width, u8('.')))

  // One wall can't fill an edge, which the program would then trim.
  if width > 1 and height > 1 and rng.below(3) == 0 {
    walls[rng.below(height)][rng.below(width)] = '#'
  }

  var tray = copy walls, goal = copy walls
  for label in all_labels.bytes[..max_blocks] {
    if label != 'A' and empty_spots(tray).size <= gaps { break }
    piece = random_piece(edit rng, empty_spots(tray), sizes[rng.below(sizes.size)])
    paint(edit tray, piece, label)
    if label == 'A' or (label == 'B' and rng.below(3) == 0) {
      paint_anywhere(edit rng, edit goal, piece, label)
    }
  }

  Sample { tray: joined(tray), goal: joined(goal) }
}

// Makes up a nearly full tray with so many blocks that their shapes' fields are `bits` wide. The
// other samples have at most 16 blocks, so their fields always have four bits.
pub fn crowded_sample(seed: u64, bits: NarrowBits) -> Sample {
  var rng = random.new(seed)
  sizes = [[(6, 6), (8, 8), (8, 5)], [(6, 5), (4, 8), (3, 10)], [(4, 6), (8, 3), (5, 5)]]
  (width, height) = sizes[bits - 1][rng.below(3)]
  loop {
    var tray = List.filled(height, List.filled(width, u8('.'))), goal = copy tray
    gaps = 2 + rng.below(2)
    for index, label in all_labels.bytes {
      if empty_spots(tray).size <= gaps { break }
      piece =
        random_piece(edit rng, empty_spots(tray), if index < bits { 2 + index / 2 } else { 1 })
      paint(edit tray, piece, label)
      if index == 0 or (index == bits and rng.below(2) == 0) {
        paint_anywhere(edit rng, edit goal, piece, label)
      }
    }

    sample = Sample { tray: joined(tray), goal: joined(goal) }
    puzzle = Puzzle.parse(file_of(sample.tray, sample.goal)) catch _ { continue }
    if puzzle.bits == bits { return sample }
  }
}

pub type DraftKind = with_goal | blank | symmetric

// Makes up a puzzle to find a goal for.
pub fn draft_sample(seed: u64, kind: DraftKind) -> Sample {
  match kind {
    :with_goal => small_sample(seed)
    :blank => small_sample(seed).with_blank_goal()
    :symmetric => symmetric_sample(seed)
  }
}

// Makes up a small tray whose walls, blocks and goal come in mirrored pairs, though now and then
// one of a pair is missing. Its goal may have no block.
pub fn symmetric_sample(seed: u64) -> Sample {
  var rng = random.new(seed)
  sizes = [(1, 6), (5, 1), (2, 4), (5, 2), (3, 3), (3, 4), (4, 3), (4, 3), (4, 4)]
  loop {
    (width, height) = sizes[rng.below(sizes.size)]
    sample = paired_sample(edit rng, width, height)
    puzzle = Puzzle.parse(file_of(sample.tray, sample.goal), needs_goal: false) catch _ { continue }

    // The model doesn't trim an edge that's all walls.
    is_whole = puzzle.grid.width == width and puzzle.grid.height == height
    if is_whole and is_small(puzzle) { return sample }
  }
}

fn paired_sample(edit rng: random.Rng, width: Int, height: Int) -> Sample {
  flip = model.flips[rng.below(3)]
  var tray = List.filled(height, List.filled(width, u8('.'))), goal = copy tray
  var labels_used = 0
  gaps = 3 + rng.below(4)
  while labels_used == 0 or empty_spots(tray).size > gaps {
    if empty_spots(tray).is_empty() { break }
    is_wall = rng.below(6) == 0
    is_in_goal = is_wall or rng.below(5) == 0
    size = if is_wall { 1 } else { [1, 1, 2, 2, 3, 3, 3, 4][rng.below(8)] }
    piece = random_piece(edit rng, empty_spots(tray), size)
    for half in [piece, model.reflected(piece, flip, (height - 1, width - 1))] {
      free = empty_spots(tray)
      if rng.below(10) == 0 or not half.all(spot => free.has(spot)) { continue }
      symbol = if is_wall { '#' } else { all_labels[labels_used] }
      if not is_wall { labels_used += 1 }
      paint(edit tray, half, symbol)
      if is_in_goal { paint(edit goal, half, symbol) }
    }
  }

  Sample { tray: joined(tray), goal: joined(goal) }
}

fn paint_anywhere(edit rng: random.Rng, edit rows: [List<u8>], piece: Piece, label: u8) {
  free = empty_spots(rows)
  places = free
    .map(((row, column)) => model.shifted(piece, row - piece[0].0, column - piece[0].1))
    .filter(place => place.all(spot => free.has(spot)))
  if rng.choice(places) is some(place) { paint(edit rows, place, label) }
}

fn random_piece(edit rng: random.Rng, free: [Spot], size: Int) -> Piece {
  var piece: Piece = [free[rng.below(free.size)]]
  while piece.size < size {
    beside = free.filter(
      spot => not piece.has(spot)
        and piece.any(own => (own.0 - spot.0).abs() + (own.1 - spot.1).abs() == 1)
    )
    piece.push(rng.choice(beside) else break)
  }

  piece
}

fn empty_spots(rows: [List<u8>]) -> List<Spot> {
  model.spots_where(joined(rows), symbol => symbol == '.')
}

fn paint(edit rows: [List<u8>], piece: Piece, label: u8) {
  for (row, column) in piece { rows[row][column] = label }
}

fn joined(rows: [List<u8>]) -> Text { rows.map(row => row.utf8_lossy()).join(" ") }
