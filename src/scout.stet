// Makes the searches from a stretch of seeds ahead of their turn, so that all cores can share them.
//
// A search stops at the first round that finds a seed that's been met, so it depends on all those
// before it. But its rounds don't. A scout logs the rounds, up to where the search seems to stop,
// and the survey replays the log in order against the seeds that really have been met. A `seed`
// here is always its number in the SeedCatalog.
part proofs/scout

import ./arrangement { Arrangement }
import ./atlas { Atlas }
import ./flat_table { golden_factor, prefetch_distance }
import ./marks { Marks }
import ./moves { check_legal }
import ./probing { is_passed, is_power_of_two, next_slot }
import ./puzzle { Puzzle }
import ./rules { is_closed, is_family, meets_goal }
import ./seed_catalog { SeedCatalog, SeedCursor }
import ./slider { Node, Scratch, Slider }
import ./trail as trails { Trail }
import ./visited { has_listed, listing_one_more }

const initial_slots = 32_768
const slots_per_member = 4

// What a scout reads. It gives up on a family of more than `max_size`.
pub data Terrain { atlas: Atlas, seeds: read SeedCatalog, max_size: Size }

// No member is more than `max_par` from the goal.
pub data SmallFamily { size: u32, solved_count: u32, max_par: u32 }

// Says that these are a whole family, and that the counts are theirs.
spec fn SmallFamily.counts(self, puzzle: Puzzle, members: [Arrangement]) -> Bool {
  members.size > 0
    and is_family(puzzle, members[0], members)
    and is_closed(puzzle, :steps, members)
    and Int(@size) == members.size
    and Int(@solved_count) == members.count(member => meets_goal(puzzle, member))
}

type Ending =
  | finished(SmallFamily)
  | met_seed       // It found one that's sure to have been met by its turn.
  | expects(Size)  // It found this one, which an earlier search of the scout's own would meet.
  | gave_up

// The search from one seed.
data Trip { seed: Size, first_round: u32, round_count: u32, first_number: Size, ending: Ending }
data Round { found_count: u32, number_count: u32 }

// `numbers` has the seeds that each round found, apart from those that are sure to have been met.
pub type Journal {
  pub readonly start: Size = 0,
  pub readonly end: Size = 0,
  pub readonly max_size: Size = 0,
  trips: List<Trip> = [],
  rounds: List<Round> = [],
  numbers: List<Size> = [],
  next_trip: Size = 0,
}
  // A scout never calls a family finished if it's over the limit.
  claim every trip in @trips {
    not (trip.ending is :finished(family) and Int(family.size) > @max_size)
  }

pub type Scout {
  pub journal: Journal = Journal {},
  cursor: SeedCursor = SeedCursor.new(),
  scratch: Scratch = Scratch.new(),
  neighbors: List<Node> = [],
  members: List<Arrangement> = [],
  // The last of the members, which are still to be expanded.
  queue: List<Node> = [],
  // A slot holds `first_serial` plus a member's index. Anything less is left from an earlier
  // search, and counts as vacant, so that a search of three arrangements needn't clear the table.
  slots: List<u32> = List.filled(initial_slots, u32(0)),
  slot_count: Size = initial_slots,
  first_serial: Size = 1,
  trail: ProofOnly<Trail> = proof_only(Trail.empty(has_layers: false)),
}
  claim is_power_of_two(@slot_count) and initial_slots <= @slot_count <= @slots.size
  claim @first_serial > 0 and are_below(@slots, @first_serial + @members.size)

pub fn Scout.new() -> Scout { Scout {} }

// Logs a search from each seed in `start..end` that it expects to be unmet when its turn comes. It
// begins no more once it has looked at `budget` arrangements.
pub simd fn scout_stretch(
  terrain: Terrain,
  met: Marks,
  start: Size,
  end: Size,
  budget: Int,
) -> Journal {
  claim result.max_size == terrain.max_size

  var scout = Scout.new(), expected = Marks.new(end - start, 1), next = start
  scout.journal = Journal { start, end, max_size: terrain.max_size }
  var looked_at = 0
  while looked_at < budget and expected.first_unmarked(next - start, end - start) is some(offset) {
    seed = start + offset
    next = seed + 1
    if met.get(seed) != 0 {
      next = met.first_unmarked(next, end) else break
      continue
    }

    scout.travel(terrain, met, seed, number => number < end and not expected.add(number - start, 1))
    looked_at += scout.members.size
  }

  take scout.journal
}

// Logs just the search from the seed whose turn it is.
pub simd fn Scout.go_now(edit self, terrain: Terrain, met: Marks, seed: Size) {
  claim @journal.max_size == terrain.max_size

  @journal.trips.clear()
  @journal.max_size = terrain.max_size
  @journal.rounds.clear()
  @journal.numbers.clear()
  @journal.next_trip = 0
  @travel(terrain, met, seed, _ => false)
}

inline fn Scout.travel(
  edit self,
  terrain: Terrain,
  met: Marks,
  seed: Size,
  is_expected: fn(Size) -> Bool,
) {
  proved require @journal.max_size == terrain.max_size
  claim @journal.max_size == old @journal.max_size

  // A finished search has found all of the seed's family, and each member once.
  claim if @journal.trips.last() is some(trip) and trip.ending is :finished(family) {
    family.counts(terrain.atlas.puzzle, @members)
  }

  position = @cursor.move_to(terrain.seeds, seed)
  if not check_legal(terrain.atlas.puzzle, position) {
    panic("a search begins from a legal arrangement")
  }

  @begin(terrain.atlas.slider, position)
  var trip = Trip {
    seed,
    first_round: u32(@journal.rounds.size),
    round_count: 0,
    first_number: @journal.numbers.size,
    ending: :gave_up,
  }

  while trip.ending is :gave_up and @members.size <= terrain.max_size {
    invariant @is_searching(terrain.atlas.slider, position)
      and @journal.max_size == terrain.max_size
    invariant trip.ending is not :finished(_)

    if @queue.is_empty() {
      proof trails.finding_a_family(@trail, terrain.atlas.slider, position)
      trip.ending = :finished(@family(terrain, trip.round_count - 1))
      break
    }

    (size_before, logged_before) = (@members.size, @journal.numbers.size)
    @run_round(terrain.atlas, position)
    if @log_seeds(terrain.seeds, met, size_before) { trip.ending = :met_seed }
    for number in @journal.numbers[logged_before..] {
      if is_expected(number) & (trip.ending is :gave_up) { trip.ending = :expects(number) }
    }

    trip.round_count += 1
    @journal.rounds.push(Round {
      found_count: u32(@members.size - size_before),
      number_count: u32(@journal.numbers.size - logged_before),
    })
  }

  @journal.trips.push(trip)
}

inline fn Scout.begin(edit self, slider: Slider, position: Arrangement) {
  proved require rules.is_legal(slider.puzzle, position)
  claim @is_searching(slider, position)

  @first_serial += @members.size
  if @first_serial >= 1 << 31 {
    @slots.fill(0)
    @first_serial = 1
  }

  node = slider.node_of(position)
  @slot_count = initial_slots
  @members.clear()
  @members.push(position)
  @queue.clear()
  @queue.push(node)
  @trail = proof_only(first_trail(node))
  proof setting_out(slider, node)
  @fill_slots()
}

inline fn Scout.run_round(edit self, atlas: Atlas, _source: Arrangement) {
  proved require @is_searching(atlas.slider, _source), not @queue.is_empty()
  claim @is_searching(atlas.slider, _source)

  count = min(@queue.size, atlas.pace.round_size)
  @neighbors.clear()
  atlas.slider.expand(:steps, @queue[..count], edit @scratch, edit @neighbors)
  if count == @queue.size { @queue.clear() } else { @queue.remove_range(0, count) }
  while (@members.size + @neighbors.size) * slots_per_member > @slot_count { @grow() }

  fresh = @add_neighbors()
  proof going_on(@trail, atlas.slider, _source, count, @neighbors, fresh, @members, @queue)
  @trail = proof_only(@trail.extended(@trail.expanded + count, 1, @neighbors, fresh))
}

// Returns the indexes of those that were new.
simd fn Scout.add_neighbors(edit self) -> ProofOnly<List<u32>> {
  require @neighbors.size < 1 << 32
  proved require @can_find_members()

  // No arrangement is taken for another, and none is added twice.
  claim @can_find_members()
    and has_listed(old @members, @members, @neighbors, @neighbors.size, result)
  claim has_queued(old @queue, @queue, @neighbors, result)

  (first_serial, neighbors) = (@first_serial, @neighbors[..])
  spec var fresh = List<u32>()
  edit slots = @slots[..@slot_count]
  for node in neighbors.first_items(prefetch_distance) {
    slots.prefetch(home_slot(slots, node.position()))
  }

  for i, node in neighbors {
    invariant has_listed(old @members, @members, neighbors, i, fresh)
      and has_queued(old @queue, @queue, neighbors, fresh)

    if neighbors.get(i + prefetch_distance) is some(later) {
      slots.prefetch(home_slot(slots, later.position()))
    }

    slot = slot_for(slots, first_serial, @members, node.position())
    if Int(slots[slot]) < first_serial {
      proof filling_a_slot(slots, first_serial, @members, node.position(), slot)
      slots[slot] = u32(first_serial + @members.size)
      @members.push(node.position())
      @queue.push(node)
      spec fresh += [u32(i)]
    }
  }

  proof_only(fresh)
}

// Returns the slot that has an arrangement, or the one where it belongs.
inline fn slot_for(
  slots: [u32],
  first_serial: Size,
  members: [Arrangement],
  position: Arrangement,
) -> Int {
  proved require is_power_of_two(slots.size)
  claim is_slot_for(slots, first_serial, members, position, result)

  var slot = home_slot(slots, position)
  while Int(slots[slot]) >= first_serial {
    if members[Int(slots[slot]) - first_serial] == position { break }
    slot = next_slot(slot, slots.size)
  }

  slot
}

// This is cheaper than the flat table's hash, since it only needs the high bits to be well mixed.
inline fn home_slot(slots: [u32], position: Arrangement) -> Int {
  claim result == home_of(slots.size, position) and (slots.is_empty() or 0 <= result < slots.size)

  Int(hash(position).mul_high(u64(slots.size)))
}

inline fn hash(position: Arrangement) -> u64 {
  ((position.anchors *% golden_factor) ^ position.shape_fields) *% golden_factor
}

// Gives every member a slot, in a table that's vacant.
inline fn Scout.fill_slots(edit self) {
  proved require are_below(@slots, @first_serial), flat_table.are_distinct(@members)
  claim @can_find_members()

  edit slots = @slots[..@slot_count]
  for index, member in @members {
    slot = slot_for(slots, @first_serial, @members, member)
    slots[slot] = u32(@first_serial + index)
  }
}

fn Scout.grow(edit self) {
  proved require flat_table.are_distinct(@members)
  claim @can_find_members()

  @slot_count *= 4
  if @slots.size < @slot_count { @slots.grow_to(@slot_count, 0) }
  @first_serial += @members.size
  @fill_slots()
}

// Logs the seeds among the members from `from` on. Returns whether any is sure to have been met, as
// all that come before the trip's own are.
inline fn Scout.log_seeds(edit self, seeds: SeedCatalog, met: Marks, from: Size) -> Bool {
  logged_before = @journal.numbers.size
  has_earlier = @cursor.number_later_seeds(seeds, @members[from..], edit @journal.numbers)
  has_met = drop_met(edit @journal.numbers, logged_before, met)
  has_earlier or has_met
}

// Of the numbers from `from` on, takes out those that have been met. Returns whether there were
// any.
inline fn drop_met(edit numbers: List<Size>, from: Size, met: Marks) -> Bool {
  var kept = from
  for i in from..numbers.size {
    number = numbers[i]
    numbers[kept] = number
    kept += Int(met.get(number) == 0)
  }

  has_met = kept < numbers.size
  numbers.truncate(kept)
  has_met
}

// No member is more than `depth` steps from the seed, so none is more than twice that from another.
inline fn Scout.family(self, terrain: Terrain, depth: Size) -> SmallFamily {
  claim Int(result.size) == @members.size
  claim Int(result.solved_count)
    == @members.count(member => meets_goal(terrain.atlas.puzzle, member))

  solved_count = @members.count(member => terrain.atlas.puzzle.is_solved(member))
  reach = if terrain.atlas.puzzle.is_solved(@members[0]) { depth } else { 2 * depth }
  SmallFamily {
    size: u32(@members.size),
    solved_count: u32(solved_count),
    max_par: u32(min(reach, @members.size - solved_count)),
  }
}

pub type Outlook = finishes(SmallFamily) | is_abandoned | is_large | is_unknown

// Turns to the seed whose turn it is, and says how its search would end.
pub inline fn Journal.turn_to(edit self, seed: Size, met: Marks) -> Outlook {
  claim if result is :finishes(family) { Int(family.size) <= @max_size }

  while @next_trip < @trips.size and @trips[@next_trip].seed < seed { @next_trip += 1 }
  trip = @trips.get(@next_trip) else return :is_unknown
  if trip.seed != seed { return :is_unknown }
  match trip.ending {
    :finished(family) => :finishes(family)
    :met_seed => :is_abandoned
    :expects(number) if met.get(number) != 0 => :is_abandoned
    _ if @meets_a_seed(trip, met) => :is_abandoned
    :expects(_) => :is_unknown
    :gave_up => :is_large
  }
}

fn Journal.meets_a_seed(self, trip: Trip, met: Marks) -> Bool {
  count = @rounds_of(trip).sum(round => Int(round.number_count))
  @numbers[trip.first_number..][..count].any(number => met.get(number) != 0)
}

inline fn Journal.rounds_of(self, trip: Trip) -> [Round] {
  @rounds[trip.first_round..][..trip.round_count]
}

// Plays the search that it has turned to, which has to finish or be abandoned. Marks the seeds that
// it meets, and returns how many arrangements it looks at.
pub inline fn Journal.replay(self, edit met: Marks) -> Size {
  trip = @trips[@next_trip]
  _ = met.add(trip.seed, 1)
  var looked_at: Size = 1, at = trip.first_number
  for round in @rounds_of(trip) {
    looked_at += round.found_count
    var are_new = true
    for number in @numbers[at..][..round.number_count] { are_new &= met.add(number, 1) }
    if not are_new { break }
    at += round.number_count
  }

  looked_at
}
