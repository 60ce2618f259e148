// Goes through the seeds by number, a wave of scouts at a time.
part of survey

// It stops where `each_packing` would.
fn Survey.sweep(edit self, settings: Settings, seeds: Catalog, edit progress: Progress) {
  end = seeds.cut_short_at else seeds.size
  stretch_size = progress.atlas.pace.stretch_size
  var next: Size = 0, spare_scout = Scout.new()
  while progress.seeds_met.marks().first_unmarked(next, end) is some(start) {
    progress.check_limit(settings)
    terrain = progress.terrain(settings, seeds)
    met = progress.seeds_met.marks()
    scout_count = min(progress.atlas.pace.scouts_per_wave, (end - start).ceil_div(stretch_size))
    var journals = parallel.filled_by(scout_count, k => {
      scout_stretch(
        terrain,
        met,
        start + k * stretch_size,
        min(start + (k + 1) * stretch_size, end),
      )
    })

    next = start
    for edit journal in journals {
      stretch_end = min(next + stretch_size, end)
      @follow(settings, seeds, next, stretch_end, edit journal, edit spare_scout, edit progress)
      next = stretch_end
    }
  }

  if seeds.cut_short_at is not none { fail TooManyDeadEnds {} }
}

// Gives each unmet seed of a stretch its turn. The spare scout makes up for the journal's gaps.
simd fn Survey.follow(
  edit self,
  settings: Settings,
  seeds: Catalog,
  start: Size,
  end: Size,
  edit journal: Journal,
  edit spare: Scout,
  edit progress: Progress,
) {
  var next = start
  while progress.seeds_met.marks().first_unmarked(next, end) is some(seed) {
    progress.check_limit(settings)
    next = seed + 1
    var outlook = journal.turn_to(seed, progress.seeds_met.marks())
    has_gap = outlook is :is_unknown
    if has_gap {
      spare.go_now(progress.terrain(settings, seeds), progress.seeds_met.marks(), seed)
      outlook = spare.journal.turn_to(seed, progress.seeds_met.marks())
    }

    if @needs_full_search(settings, outlook) {
      var bookmark = Bookmark.new()
      _ = @explore(settings, seeds.arrangement_at(edit bookmark, seed), edit progress)
      continue
    }

    source = if has_gap { spare.journal } else { journal }
    progress.looked_at += source.replay(edit progress.seeds_met.marks())
    if outlook is :finishes(family) {
      edit tally = if family.solved_count > 0 { @solvable } else { @unsolvable }
      tally.add(family.size)
    }
  }
}

// Most families are too shallow to be among the hardest, so their pars are never measured.
inline fn Survey.needs_full_search(self, settings: Settings, outlook: Outlook) -> Bool {
  match outlook {
    :finishes(family) =>
      family.solved_count > 0 and @place_for(settings, family.max_par, family.size) is not none
    :is_abandoned => false
    :is_large | :is_unknown => true
  }
}

inline fn Progress.terrain(self, settings: Settings, seeds: Catalog) -> Terrain {
  Terrain {
    atlas: @atlas,
    seeds,
    seeds_are_all: settings.includes_unsolvable,
    max_size: min(settings.family_limit, @atlas.pace.max_scouted),
  }
}
