// Makes the searches from a stretch of seeds ahead of their turn, so that all cores can share them.
//
// A search stops at the first round that finds a seed that's been met, so it depends on all those
// before it. But its rounds don't. A scout logs the rounds, up to where the search seems to stop,
// and the survey replays the log in order against the seeds that really have been met.
import ./arrangement { Arrangement }
import ./atlas { Atlas }
import ./catalog { Abacus, Bookmark, Catalog }
import ./flat_table { golden_factor, prefetch_distance }
import ./marks { Marks }
import ./slider { Node, Scratch }

const initial_slots = 32_768
const slots_per_member = 4
const max_numbered_singly = 8

// What a scout reads. It gives up on a family of more than `max_size`.
pub data Terrain { atlas: Atlas, seeds: read Catalog, seeds_are_all: Bool, max_size: Size }

// No member is more than `max_par` from the goal.
pub data SmallFamily { size: u32, solved_count: u32, max_par: u32 }

type Ending =
  | finished(SmallFamily)
  | met_seed       // It found one that's sure to have been met by its turn.
  | expects(Size)  // It found this one, which an earlier search of the scout's own would meet.
  | gave_up

// The search from one seed.
data Trip { seed: Size, first_round: u32, round_count: u32, first_number: Size, ending: Ending }
data Round { found_count: u32, number_count: u32 }

// `numbers` has the seeds that each round found, apart from those that are sure to have been met.
pub type Journal {
  pub readonly start: Size = 0,
  pub readonly end: Size = 0,
  trips: List<Trip> = [],
  rounds: List<Round> = [],
  numbers: List<Size> = [],
  next_trip: Size = 0,
}

pub type Scout {
  pub journal: Journal = Journal {},
  bookmark: Bookmark = Bookmark.new(),
  scratch: Scratch = Scratch.new(),
  abacus: Abacus = Abacus.new(),
  neighbors: List<Node> = [],
  later_seeds: List<Arrangement> = [],
  members: List<Arrangement> = [],
  // The last of the members, which are still to be expanded.
  queue: List<Node> = [],
  // A slot holds `first_serial` plus a member's index. Anything less is left from an earlier
  // search, and counts as vacant, so that a search of three arrangements needn't clear the table.
  slots: List<u32> = List.filled(initial_slots, u32(0)),
  slot_count: Size = initial_slots,
  first_serial: Size = 1,
}

pub fn Scout.new() -> Scout { Scout {} }

// Logs a search from each seed in `start..end` that it expects to be unmet when its turn comes. It
// begins no more once it has looked at `budget` arrangements.
pub simd fn scout_stretch(
  terrain: Terrain,
  met: Marks,
  start: Size,
  end: Size,
  budget: Int,
) -> Journal {
  var scout = Scout.new(), expected = Marks.new(end - start, 1), next = start
  scout.journal = Journal { start, end }
  var looked_at = 0
  while looked_at < budget and expected.first_unmarked(next - start, end - start) is some(offset) {
    seed = start + offset
    next = seed + 1
    if met.get(seed) != 0 {
      next = met.first_unmarked(next, end) else break
      continue
    }

    scout.travel(terrain, met, seed, number => number < end and not expected.add(number - start, 1))
    looked_at += scout.members.size
  }

  take scout.journal
}

// Logs just the search from the seed whose turn it is.
pub simd fn Scout.go_now(edit self, terrain: Terrain, met: Marks, seed: Size) {
  @journal.trips.clear()
  @journal.rounds.clear()
  @journal.numbers.clear()
  @journal.next_trip = 0
  @travel(terrain, met, seed, _ => false)
}

inline fn Scout.travel(
  edit self,
  terrain: Terrain,
  met: Marks,
  seed: Size,
  is_expected: fn(Size) -> Bool,
) {
  position = terrain.seeds.arrangement_at(edit @bookmark, seed)
  @begin(terrain.atlas.slider.node_of(position))
  var trip = Trip {
    seed,
    first_round: u32(@journal.rounds.size),
    round_count: 0,
    first_number: @journal.numbers.size,
    ending: :gave_up,
  }

  while trip.ending is :gave_up and @members.size <= terrain.max_size {
    if @queue.is_empty() {
      trip.ending = :finished(@family(terrain, trip.round_count - 1))
      break
    }

    (size_before, logged_before) = (@members.size, @journal.numbers.size)
    @run_round(terrain.atlas)
    if @log_seeds(terrain, met, size_before) { trip.ending = :met_seed }
    for number in @journal.numbers[logged_before..] {
      if is_expected(number) & (trip.ending is :gave_up) { trip.ending = :expects(number) }
    }

    trip.round_count += 1
    @journal.rounds.push(Round {
      found_count: u32(@members.size - size_before),
      number_count: u32(@journal.numbers.size - logged_before),
    })
  }

  @journal.trips.push(trip)
}

inline fn Scout.begin(edit self, seed: Node) {
  @first_serial += @members.size
  if @first_serial >= 1 << 31 {
    @slots.fill(0)
    @first_serial = 1
  }

  @slot_count = initial_slots
  @members.clear()
  @members.push(seed.position())
  @queue.clear()
  @queue.push(seed)
  @fill_slots()
}

inline fn Scout.run_round(edit self, atlas: Atlas) {
  count = min(@queue.size, atlas.pace.round_size)
  @neighbors.clear()
  atlas.slider.expand(:steps, @queue[..count], edit @scratch, edit @neighbors)
  if count == @queue.size { @queue.clear() } else { @queue.remove_range(0, count) }
  while (@members.size + @neighbors.size) * slots_per_member > @slot_count { @grow() }
  @add_neighbors()
}

simd fn Scout.add_neighbors(edit self) {
  (first_serial, neighbors) = (@first_serial, @neighbors[..])
  edit slots = @slots[..@slot_count]
  for node in neighbors.first_items(prefetch_distance) {
    slots.prefetch(home_slot(slots, node.position()))
  }

  for i, node in neighbors {
    if neighbors.get(i + prefetch_distance) is some(later) {
      slots.prefetch(home_slot(slots, later.position()))
    }

    slot = slot_for(slots, first_serial, @members, node.position())
    if Int(slots[slot]) < first_serial {
      slots[slot] = u32(first_serial + @members.size)
      @members.push(node.position())
      @queue.push(node)
    }
  }
}

// Returns the slot that has an arrangement, or the one where it belongs.
inline fn slot_for(
  slots: [u32],
  first_serial: Size,
  members: [Arrangement],
  position: Arrangement,
) -> Int {
  var slot = home_slot(slots, position)
  while Int(slots[slot]) >= first_serial {
    if members[Int(slots[slot]) - first_serial] == position { break }
    slot = (slot + 1) & (slots.size - 1)
  }

  slot
}

// This is cheaper than the flat table's hash, since it only needs the high bits to be well mixed.
inline fn home_slot(slots: [u32], position: Arrangement) -> Int {
  mixed = ((position.anchors *% golden_factor) ^ position.shape_fields) *% golden_factor
  Int(mixed.mul_high(u64(slots.size)))
}

// Gives every member a slot, in a table that's vacant.
inline fn Scout.fill_slots(edit self) {
  edit slots = @slots[..@slot_count]
  for index, member in @members {
    slots[slot_for(slots, @first_serial, @members, member)] = u32(@first_serial + index)
  }
}

fn Scout.grow(edit self) {
  @slot_count *= 4
  if @slots.size < @slot_count { @slots.grow_to(@slot_count, 0) }
  @first_serial += @members.size
  @fill_slots()
}

// Logs the seeds among the members from `from` on. Returns whether any is sure to have been met, as
// all that come before the first member are.
inline fn Scout.log_seeds(edit self, terrain: Terrain, met: Marks, from: Size) -> Bool {
  edit numbers = @journal.numbers
  var kept = numbers.size, has_earlier = false, later_count: Size = 0
  puzzle = terrain.atlas.puzzle
  seed = @members[0]
  if @later_seeds.size < @members.size - from { @later_seeds.grow_to(@members.size - from, seed) }
  for member in @members[from..] {
    if not terrain.seeds_are_all and not puzzle.is_solved(member) { continue }
    is_earlier = member.comes_before(puzzle.bits, seed)
    has_earlier |= is_earlier
    @later_seeds[later_count] = member
    later_count += Int(not is_earlier)
  }

  later_seeds = @later_seeds[..later_count]
  if later_count <= max_numbered_singly {
    for later in later_seeds { numbers.push(terrain.seeds.number_near(@bookmark, later)) }
  } else {
    terrain.seeds.number_all(later_seeds, later => later, edit @abacus, edit numbers)
  }

  first = kept
  for i in first..numbers.size {
    number = numbers[i]
    numbers[kept] = number
    kept += Int(met.get(number) == 0)
  }

  has_met = kept < numbers.size
  numbers.truncate(kept)
  has_earlier or has_met
}

// No member is more than `depth` steps from the seed, so none is more than twice that from another.
inline fn Scout.family(self, terrain: Terrain, depth: Size) -> SmallFamily {
  solved_count = @members.count(member => terrain.atlas.puzzle.is_solved(member))
  reach = if terrain.atlas.puzzle.is_solved(@members[0]) { depth } else { 2 * depth }
  SmallFamily {
    size: u32(@members.size),
    solved_count: u32(solved_count),
    max_par: u32(min(reach, @members.size - solved_count)),
  }
}

pub type Outlook = finishes(SmallFamily) | is_abandoned | is_large | is_unknown

// Turns to the seed whose turn it is, and says how its search would end.
pub inline fn Journal.turn_to(edit self, seed: Size, met: Marks) -> Outlook {
  while @next_trip < @trips.size and @trips[@next_trip].seed < seed { @next_trip += 1 }
  trip = @trips.get(@next_trip) else return :is_unknown
  if trip.seed != seed { return :is_unknown }
  match trip.ending {
    :finished(family) => :finishes(family)
    :met_seed => :is_abandoned
    :expects(number) if met.get(number) != 0 => :is_abandoned
    _ if @meets_a_seed(trip, met) => :is_abandoned
    :expects(_) => :is_unknown
    :gave_up => :is_large
  }
}

fn Journal.meets_a_seed(self, trip: Trip, met: Marks) -> Bool {
  count = @rounds_of(trip).sum(round => Int(round.number_count))
  @numbers[trip.first_number..][..count].any(number => met.get(number) != 0)
}

inline fn Journal.rounds_of(self, trip: Trip) -> [Round] {
  @rounds[trip.first_round..][..trip.round_count]
}

// Plays the search that it has turned to, which has to finish or be abandoned. Marks the seeds that
// it meets, and returns how many arrangements it looks at.
pub inline fn Journal.replay(self, edit met: Marks) -> Size {
  trip = @trips[@next_trip]
  _ = met.add(trip.seed, 1)
  var looked_at: Size = 1, at = trip.first_number
  for round in @rounds_of(trip) {
    looked_at += round.found_count
    var are_new = true
    for number in @numbers[at..][..round.number_count] { are_new &= met.add(number, 1) }
    if not are_new { break }
    at += round.number_count
  }

  looked_at
}
