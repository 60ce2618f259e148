// What all the searches of one puzzle share.
import ./catalog { Catalog }
import ./pace { Pace }
import ./puzzle { Puzzle }
import ./slider { Slider }

// The first try is enough for most trays of 6 by 6. Later ones wait until they cost little beside
// the search itself.
const first_rests_per_arrangement = 40
const retry_factor = 3

pub type Atlas {
  pub readonly puzzle: Puzzle,
  pub readonly slider: Slider,
  pub readonly pace: Pace,
  catalog: Frozen<Catalog>? = none,
  rests_tried: Size = 0,
}
  claim identical(@slider.puzzle, @puzzle)
  claim if @catalog is some(catalog) { catalog.is_exact(@puzzle) }

pub fn Atlas.new(puzzle: Puzzle, pace: Pace = Pace {}) -> Atlas {
  claim identical(result.puzzle, puzzle)

  Atlas { puzzle, slider: Slider.new(puzzle), pace }
}

// Returns the catalog of every arrangement, if it's worth having for a search of this size. A
// jigsaw's could take far longer than the search, so the effort is limited.
pub fn Atlas.catalog_for(edit self, size: Size) -> Frozen<Catalog>? {
  claim if result is some(catalog) { catalog.is_exact(@puzzle) }

  if size < @pace.catalog_threshold { return none }
  rests = @pace.catalog_threshold * first_rests_per_arrangement + size
  if @catalog is none
      and @rests_tried < @pace.max_atlas_rests
      and rests >= retry_factor * @rests_tried {
    @rests_tried = min(rests, @pace.max_atlas_rests)
    if Catalog.of(@puzzle, [], (counted, _) => counted <= @rests_tried) is some(made) {
      @catalog = Frozen.of(made)
    }
  }

  @catalog
}
