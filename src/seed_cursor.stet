// Moves from seed to seed, and numbers the seeds that a search from the current one finds.
part of seed_catalog

const max_numbered_singly = 8

pub type SeedCursor {
  bookmark: Bookmark = Bookmark.new(),
  turned_seed: Arrangement = Arrangement {},
  // Working space. The first `later_count` are the seeds that were last picked.
  turned_later: List<Arrangement> = [],
  later_count: Size = 0,
  abacus: Abacus = Abacus.new(),
}

pub fn SeedCursor.new() -> SeedCursor { SeedCursor {} }

// Returns the seed with this number. That's quickest if it's near the last one.
pub inline fn SeedCursor.move_to(edit self, seeds: SeedCatalog, number: Size) -> Arrangement {
  @turned_seed = seeds.catalog.arrangement_at(edit @bookmark, number)
  seeds.view.turn_back(@turned_seed)
}

// Of the seeds among these positions, adds the numbers of those that come after the current one.
// Returns whether any comes before it.
pub inline fn SeedCursor.number_later_seeds(
  edit self,
  seeds: SeedCatalog,
  positions: [Arrangement],
  edit numbers: List<Size>,
) -> Bool {
  has_earlier = @pick_later(seeds, positions)
  @number_picked(seeds, edit numbers)
  has_earlier
}

// Returns whether it passed over an earlier seed. Comparing two is cheaper than numbering one.
inline fn SeedCursor.pick_later(edit self, seeds: SeedCatalog, positions: [Arrangement]) -> Bool {
  turned_seed = @turned_seed
  if @turned_later.size < positions.size { @turned_later.grow_to(positions.size, turned_seed) }
  var has_earlier = false, count: Size = 0
  for position in positions {
    if not seeds.scope.is_seed(seeds.puzzle, position) { continue }
    turned = seeds.view.turn(position)
    is_earlier = turned.comes_before(seeds.puzzle.bits, turned_seed)
    has_earlier |= is_earlier
    @turned_later[count] = turned
    count += Int(not is_earlier)
  }

  @later_count = count
  has_earlier
}

inline fn SeedCursor.number_picked(edit self, seeds: SeedCatalog, edit numbers: List<Size>) {
  turned_later = @turned_later[..@later_count]
  if turned_later.size <= max_numbered_singly {
    for turned in turned_later { numbers.push(seeds.catalog.number_near(@bookmark, turned)) }
  } else {
    seeds.catalog.number_all(turned_later, turned => turned, edit @abacus, edit numbers)
  }
}
