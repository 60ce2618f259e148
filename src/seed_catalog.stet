// Numbers the seeds, in the order that they're laid out whichever way up is easiest.
//
// Only the numbers come from the turned tray. Every search is made in the tray as it's drawn.
import ./catalog { Catalog }
import ./effort { easier_orientation }
import ./orientation { Orientation }
import ./pace { Pace }
import ./puzzle { Puzzle }
import ./scope { Scope }
import ./view { View }

// A survey that will soon be cut short isn't worth a large catalog.
const min_rests = 4096
const arrangements_per_rest = 50

// Turning this many seeds there and back takes about as long as one Rest.
const seeds_per_rest = 10

// The guesses take a small part of the time that a catalog has taken so far.
const rests_per_sample = 250

// Most catalogs are soon finished. One that isn't is reviewed, after so many times `easy_rests`,
// and is begun again if another way up seems `min_gain` times as easy. An early guess is rough, and
// the catalog may be nearly done, so that one has to promise much more.
table Review | delay: Int | min_gain: F64 {
  early      | 1          | 8.0
  late       | 8          | 1.5
}

// The catalog's arrangements are those of the view's puzzle.
pub data SeedCatalog { view: View, catalog: Catalog }

// Returns none if it would be too large.
pub fn SeedCatalog.of(
  puzzle: Puzzle,
  scope: Scope,
  survey_limit: Size,
  pace: Pace,
) -> SeedCatalog? {
  max_rests = min(min_rests + survey_limit / arrangements_per_rest, pace.max_seed_rests)

  var orientation = Orientation.as_drawn, reviews_made: Size = 0
  loop {
    view = View.new(puzzle, orientation)
    made = Catalog.of(view.puzzle, scope.fixed_blocks(view.puzzle), (rests, seeds) => {
      while Review.all.get(reviews_made) is some(review)
          and rests > min(review.delay * pace.easy_rests + seeds / seeds_per_rest, max_rests) {
        reviews_made += 1
        sample_size = max(rests / rests_per_sample, pace.min_sample_size)
        orientation =
          easier_orientation(puzzle, scope, orientation, review.min_gain, sample_size) else continue
        return false
      }

      rests <= max_rests
    })

    if made is some(catalog) { return SeedCatalog { view, catalog } }
    if orientation == view.orientation { return none }
  }
}
