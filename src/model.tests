// A slow, plain version of the rules, for the tests to compare with. It calls none of the program.

// A piece is its (row, column) pairs, sorted, and a position is its pieces, sorted. So a position
// can't tell identical blocks apart.
pub type Spot = (Int, Int)
pub type Piece = List<Spot>
pub type Position = List<Piece>

pub data Model { floor: List<Spot>, drawn: Position, goal: Position }

// The drawings have a space between their rows.
pub fn Model.new(tray: Str, goal: Str) -> Model {
  Model {
    floor: spots_where(tray, symbol => symbol != '#'),
    drawn: position_in(tray),
    goal: position_in(goal),
  }
}

pub fn position_in(drawing: Str) -> Position {
  labels = Set.of(drawing.bytes.filter(symbol => symbol.is_letter() or symbol.is_digit()))
  labels.map(label => spots_where(drawing, symbol => symbol == label)).sorted()
}

pub fn spots_where(drawing: Str, is_wanted: fn(u8) -> Bool) -> List<Spot> {
  var spots = List<Spot>()
  for row, symbols in drawing.split(' ').list() {
    for column, symbol in symbols.bytes {
      if is_wanted(symbol) { spots.push((row, column)) }
    }
  }

  spots
}

pub fn shifted(piece: Piece, down: Int, right: Int) -> Piece {
  piece.map(((row, column)) => (row + down, column + right))
}

pub fn Model.fits(self, piece: Piece, others: Position) -> Bool {
  piece.all(spot => @floor.has(spot) and not others.any(other => other.has(spot)))
}

// Returns the positions that sliding one block leads to, by one cell or by any number.
pub fn Model.neighbors(self, position: Position, slides_far: Bool) -> List<Position> {
  var found = List<Position>()
  for piece in position {
    others = position.filter(other => other != piece)
    var places: List<Piece> = [piece], done = 0
    while done < places.size and (slides_far or done == 0) {
      for (down, right) in [(-1, 0), (1, 0), (0, -1), (0, 1)] {
        next = shifted(places[done], down, right)
        if @fits(next, others) { places.push_unique(next) }
      }

      done += 1
    }

    for place in places[1..] { found.push(with_piece(others, place)) }
  }

  found
}

fn with_piece(others: Position, piece: Piece) -> Position {
  var position = copy others
  position.push(piece)
  position.sorted()
}

pub fn Model.is_solved(self, position: Position) -> Bool { @goal.all(piece => position.has(piece)) }

// Tries each piece in every place.
pub fn Model.all_positions(self) -> List<Position> {
  var positions: List<Position> = [[]]
  for piece in @drawn {
    var longer = Set<Position>()
    for others in positions {
      for (row, column) in @floor {
        place = shifted(piece, row - piece[0].0, column - piece[0].1)
        if @fits(place, others) { longer.add(with_piece(others, place)) }
      }
    }

    positions = longer.keys()
  }

  positions.sorted()
}

// Returns each place where a block that the goal has to spare could be added to it.
pub fn Model.goal_additions(self) -> List<Piece> {
  var places = Set<Piece>()
  for piece in @drawn {
    owned = @drawn.count(other => are_alike(piece, other))
    if @goal.count(other => are_alike(piece, other)) == owned { continue }
    for (row, column) in @floor {
      place = shifted(piece, row - piece[0].0, column - piece[0].1)
      if @fits(place, @goal) { places.add(place) }
    }
  }

  places.keys().sorted()
}

pub fn are_alike(a: Piece, b: Piece) -> Bool { shifted(a, b[0].0 - a[0].0, b[0].1 - a[0].1) == b }

// Leaves out each addition whose goal is a mirror image of an earlier one's.
pub fn Model.additions_to_try(self) -> List<Piece> {
  places = @goal_additions()
  places.filter(
    place => not places.any(
      other => other < place and @are_mirrors(@goal + [other], @goal + [place])
    )
  )
}

// Says that a flip turns one whole goal into the other, in the same tray and with the same blocks.
pub fn Model.are_mirrors(self, a: Position, b: Position) -> Bool {
  corner = (@floor.map(spot => spot.0).max() else 0, @floor.map(spot => spot.1).max() else 0)
  flips.any(flip => {
    reflected(@floor, flip, corner) == @floor
      and shapes_in(@drawn.map(piece => reflected(piece, flip, corner))) == shapes_in(@drawn)
      and a.map(piece => reflected(piece, flip, corner)).sorted() == b.sorted()
  })
}

// Each says whether it reverses the rows, and whether the columns.
pub const flips = [(false, true), (true, false), (true, true)]

// `corner` is at the bottom right of the tray.
pub fn reflected(spots: [Spot], flip: (Bool, Bool), corner: Spot) -> List<Spot> {
  spots
    .map(
      ((row, column)) => (
        if flip.0 { corner.0 - row } else { row },
        if flip.1 { corner.1 - column } else { column },
      )
    )
    .sorted()
}

fn shapes_in(pieces: [Piece]) -> List<Piece> {
  pieces.map(piece => shifted(piece, -piece[0].0, -piece[0].1)).sorted()
}

// Returns the positions that steps can reach from `start` without passing through `avoided`.
pub fn Model.reachable(self, start: Position, avoided: Position? = none) -> List<Position> {
  var found: List<Position> = [start], seen = Set.of(found), done = 0
  while done < found.size {
    for next in @neighbors(found[done], false) {
      if next != avoided and seen.add(next) { found.push(next) }
    }

    done += 1
  }

  found.sorted()
}

// Searches forward from one start, which is the opposite way to the program.
pub fn Model.par(self, start: Position, slides_far: Bool) -> Int? {
  var layer: List<Position> = [start], seen = Set.of(layer), par = 0
  while not layer.is_empty() {
    if layer.any(position => @is_solved(position)) { return par }
    var next_layer = List<Position>()
    for position in layer {
      for next in @neighbors(position, slides_far) {
        if seen.add(next) { next_layer.push(next) }
      }
    }

    layer = next_layer
    par += 1
  }

  none
}

// Counts the layers around the solved ones among `positions`. It's 0 if there's no start.
pub fn Model.hardest_par(self, positions: [Position], slides_far: Bool) -> Int {
  var layer = positions.filter(position => @is_solved(position)), seen = Set.of(layer), par = 0
  loop {
    layer = layer.flat_map(position => @neighbors(position, slides_far))
    layer.retain(next => seen.add(next))
    if layer.is_empty() { return par }
    par += 1
  }
}

// Takes out each position in turn, and sees whether the start can still be solved.
pub fn Model.bottlenecks(self, start: Position) -> List<Position> {
  @reachable(start).filter(avoided => {
    avoided != start
      and not @is_solved(avoided)
      and not @reachable(start, avoided).any(position => @is_solved(position))
  })
}

pub fn Model.families(self) -> List<List<Position>> {
  var families = List<List<Position>>()
  for position in @all_positions() {
    if not families.any(family => family.has(position)) { families.push(@reachable(position)) }
  }

  families
}
