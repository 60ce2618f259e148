// Maps a family: all the arrangements that sliding can reach from one of them.
import parallel
import ./arrangement { Arrangement }
import ./flat_table { Table }
import ./moves { each_neighbor }
import ./puzzle { Puzzle }

// The arrangements in a batch are expanded together, so that the table can fetch its slots ahead.
// The batches of a round are expanded on all cores, which only read the table. What they find is
// then added in order, so the result doesn't depend on the number of cores.
pub const batch_size = 256
pub const round_size = 64 * batch_size

// Only `map_family` makes one, so a Family is always whole.
pub type Family { pub readonly table: Table }

pub inline fn Family.number_of(self, member: Arrangement) -> Size {
  @table.number_of(member) else panic("sliding never leaves a family")
}

pub type Mapping = finished(Family) | too_large | abandoned

// Each member is passed to `should_continue` once, as it's found. If that returns false, the rest
// are abandoned.
pub fn map_family(
  puzzle: Puzzle,
  member: Arrangement,
  limit: Size,
  should_continue: fn([Arrangement]) -> Bool,
) -> Mapping {
  // A family that's over the limit is never called finished.
  claim if result is :finished(family) { family.table.size() <= limit }

  var table = Table.new(), expanded = 0, passed_on = 0
  _ = table.add(member)
  loop {
    if not should_continue(table.arrangements[passed_on..]) { return :abandoned }
    passed_on = table.size()
    if table.size() > limit { return :too_large }
    if expanded == table.size() { return :finished(Family { table }) }

    round = table.arrangements[expanded..].first_items(round_size)
    expanded += round.size
    finds =
      parallel.map(round.chunks(batch_size).list(), batch => new_neighbors(puzzle, table, batch))
    for found in finds { table.add_all(found) }
  }
}

fn new_neighbors(puzzle: Puzzle, table: Table, batch: [Arrangement]) -> List<Arrangement> {
  var neighbors = List<Arrangement>(), found = List<Arrangement>()

  // A move is a run of steps, so steps alone reach the whole family, and there are fewer of them.
  for position in batch {
    each_neighbor(puzzle, :steps, position, next => neighbors.push(next))
  }

  table.find_all(neighbors, (next, number) => if number is none { found.push(next) })
  found
}
