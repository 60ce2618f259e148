// How the work is cut into pieces. Tests make them small, so that small puzzles take every path.
pub data Pace {
  // A search expands this many arrangements between looks at its limits. It decides how far past a
  // limit a search goes, so it can change a report.
  round_size: Amount = 16_384,
  // The most and the fewest arrangements that a core is given to expand at once.
  max_batch_size: Amount = 512,
  min_batch_size: Amount = 96,
  // A search that finds this many arrangements is worth the atlas's catalog of them all.
  catalog_threshold: Amount = 4096,
  // That catalog isn't made if it would need more Rests than this.
  max_atlas_rests: Size = 1_000_000,
  // The same for the catalog of seeds, which may be made another way up if it needs more than
  // `easy_rests`. Each way is judged by a sample of its Rests. These three decide the order of the
  // seeds, and whether dead ends count, so they can change a report too.
  max_seed_rests: Size = 2_000_000,
  easy_rests: Size = 64_000,
  min_sample_size: Amount = 256,
  // Each scout takes a stretch of this many seeds, and a wave of scouts goes out together.
  stretch_size: Amount = 4096,
  scouts_per_wave: Amount = 24,
  // A scout leaves a larger search to be made in its turn, on all cores.
  max_scouted: Amount = 60_000,
}

pub type Amount = Int where 1 <= it <= 1 << 30
