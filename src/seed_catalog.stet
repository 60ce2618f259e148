// Numbers the seeds, in the order that they're laid out whichever way up is easiest.
//
// Only the numbers come from the turned tray. Every arrangement that goes into this module or comes
// out of it is as the tray is drawn, and in here, any that isn't has `turned` in its name.
part seed_cursor

import ./arrangement { Arrangement }
import ./catalog { Abacus, Bookmark, Catalog }
import ./effort { easier_orientation }
import ./orientation { Orientation }
import ./pace { Pace }
import ./puzzle { Puzzle }
import ./scope { Scope }
import ./view { View }

// A survey that will soon be cut short isn't worth a large catalog.
const min_rests = 4096
const arrangements_per_rest = 50

// Turning this many seeds there and back takes about as long as one Rest.
const seeds_per_rest = 10

// The guesses take a small part of the time that a catalog has taken so far.
const rests_per_sample = 250

// Most catalogs are soon finished. One that isn't is reviewed, after so many times `easy_rests`,
// and is begun again if another way up seems `min_gain` times as easy. An early guess is rough, and
// the catalog may be nearly done, so that one has to promise much more.
table Review | delay: Int | min_gain: F64 {
  early      | 1          | 8.0
  late       | 8          | 1.5
}

// `puzzle` is as it's drawn, and `catalog` is of the view's turned one.
pub type SeedCatalog { puzzle: Puzzle, scope: Scope, view: View, catalog: Catalog }

pub inline fn SeedCatalog.size(self) -> Size { @catalog.size }

// The way up that decides the order of the seeds.
pub fn SeedCatalog.orientation(self) -> Orientation { @view.orientation }

pub fn SeedCatalog.seed_at(self, number: Size) -> Arrangement {
  var cursor = SeedCursor.new()
  cursor.move_to(self, number)
}

pub inline fn SeedCatalog.number_of(self, seed: Arrangement) -> Size {
  @catalog.number_of(@view.turn(seed))
}

pub simd fn SeedCatalog.numbers_of(self, seeds: [Arrangement]) -> List<Size> {
  var numbers = List<Size>(), abacus = Abacus.new()
  @catalog.number_all(seeds, seed => @view.turn(seed), edit abacus, edit numbers)
  numbers
}

type BeginAgain { orientation: Orientation }

// Returns none if it would be too large.
pub fn SeedCatalog.of(
  puzzle: Puzzle,
  scope: Scope,
  survey_limit: Size,
  pace: Pace,
) -> SeedCatalog? {
  max_rests = min(min_rests + survey_limit / arrangements_per_rest, pace.max_seed_rests)
  var reviewer = Reviewer { puzzle, scope, pace, max_rests }, orientation = Orientation.as_drawn
  loop {
    view = View.new(puzzle, orientation)
    made = Catalog.of(view.puzzle, scope.fixed_blocks(view.puzzle), (rests, seeds) => {
      if reviewer.easier_way(view.orientation, rests, seeds) is some(easier) {
        fail BeginAgain { orientation: easier }
      }

      rests <= max_rests
    }) catch BeginAgain(again) {
      orientation = again.orientation
      continue
    }

    return SeedCatalog { puzzle, scope, view, catalog: try made }
  }
}

// Each review is made just once, even if the catalog is begun again.
type Reviewer {
  puzzle: read Puzzle,
  scope: Scope,
  pace: Pace,
  max_rests: Size,
  reviews_made: Size = 0,
}

// Makes the reviews that are due after so many Rests and seeds, until one finds an easier way up.
// All of them are due before the catalog is given up.
inline fn Reviewer.easier_way(
  edit self,
  current: Orientation,
  rests: Size,
  seeds: Size,
) -> Orientation? {
  while Review.all.get(@reviews_made) is some(review)
      and rests > min(review.delay * @pace.easy_rests + seeds / seeds_per_rest, @max_rests) {
    @reviews_made += 1
    sample_size = max(rests / rests_per_sample, @pace.min_sample_size)
    easier = easier_orientation(@puzzle, @scope, current, review.min_gain, sample_size)
    if easier is not none { return easier }
  }

  none
}
