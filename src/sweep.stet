// Goes through the seeds by number, a wave of scouts at a time.
part of survey

fn Survey.sweep(edit self, settings: Settings, seeds: SeedCatalog, edit progress: Progress) {
  proved require @is_true(progress.atlas.puzzle, settings)
  claim @is_true(progress.atlas.puzzle, settings)

  end = seeds.size()
  pace = progress.atlas.pace
  terrain = Terrain {
    atlas: progress.atlas,
    seeds,
    max_size: min(settings.family_limit, pace.max_scouted),
  }

  // One wave goes out while the last one's journals are followed, so the scouts read a copy of the
  // marks. An old copy only makes them search farther than they need to.
  var known = copy progress.seeds_met.marks(), known_at = progress.looked_at
  var next: Size = 0, journals = List<Journal>(), spare = Scout.new()
  while next < end or not journals.is_empty() {
    invariant every journal in journals { journal.max_size == terrain.max_size }

    if progress.looked_at - known_at >= known.words_held() / 4 {
      (known, known_at) = (progress.seeds_met.marks(), progress.looked_at)
    }

    start = known.first_unmarked(next, end) else end
    if journals.is_empty() and start < end { progress.check_limit(settings) }
    next = min(start + pace.scouts_per_wave * pace.stretch_size, end)

    // The scouts share what's left of the limit, so that it bounds their work too.
    budget = (settings.survey_limit - progress.looked_at) / pace.scouts_per_wave
    (_, scouted) = parallel.both_complete(
      () => for edit journal in journals {
        @follow(settings, terrain, edit journal, edit spare, edit progress)
      },
      () => parallel.filled_by((next - start).ceil_div(pace.stretch_size), k => {
        first = start + k * pace.stretch_size
        scout_stretch(terrain, known, first, min(first + pace.stretch_size, next), budget)
      }),
    )

    journals = scouted
  }
}

// Gives each unmet seed of a stretch its turn. The spare scout makes up for the journal's gaps.
simd fn Survey.follow(
  edit self,
  settings: Settings,
  terrain: Terrain,
  edit journal: Journal,
  edit spare: Scout,
  edit progress: Progress,
) {
  proved require @is_true(progress.atlas.puzzle, settings)
  proved require journal.max_size == terrain.max_size, terrain.max_size <= settings.family_limit
  claim @is_true(progress.atlas.puzzle, settings)

  var next = journal.start
  while progress.seeds_met.marks().first_unmarked(next, journal.end) is some(seed) {
    progress.check_limit(settings)
    next = seed + 1
    var outlook = journal.turn_to(seed, progress.seeds_met.marks())
    has_gap = outlook is :is_unknown
    if has_gap {
      spare.go_now(terrain, progress.seeds_met.marks(), seed)
      outlook = spare.journal.turn_to(seed, progress.seeds_met.marks())
    }

    if @needs_full_search(settings, outlook) {
      _ = @explore(settings, terrain.seeds.seed_at(seed), edit progress)
      continue
    }

    source = if has_gap { spare.journal } else { journal }
    progress.looked_at += source.replay(edit progress.seeds_met.marks())
    if outlook is :finishes(family) {
      @count_finished(settings, family.size, can_be_solved: family.solved_count > 0)
    }
  }
}

// Most families are too shallow to be among the hardest, so their pars are never measured.
inline fn Survey.needs_full_search(self, settings: Settings, outlook: Outlook) -> Bool {
  match outlook {
    :finishes(family) =>
      family.solved_count > 0 and @place_for(settings, family.max_par, family.size) is not none
    :is_abandoned => false
    :is_large | :is_unknown => true
  }
}
