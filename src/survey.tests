import random
import ./model { Position }
import ./plain { plain_survey, without_solutions }
import ./samples {
  NarrowBits, crowded_sample, klotski, puzzle_of, random_sample, roomy, small_pace, small_sample,
  turned, unpacked,
}

fn tally_of(families: [List<Position>]) -> Tally {
  Tally { families: families.size, arrangements: families.sum(family => family.size) }
}

test "Klotski's blocks have 898 families" {
  survey = run_survey(klotski(), Settings {
    ..roomy,
    scope: :every_family,
    families_kept: 2,
    starts_kept: 1,
  })

  expect survey.solvable.families + survey.unsolvable.families == 898
  expect survey.solvable.arrangements + survey.unsolvable.arrangements == 65_880
  expect survey.drawn == :par(81) and survey.hardest.size == 2
  expect survey.hardest.all(family => family.size == 25_955 and family.starts.size == 1)
}

test "small families are finished beside ones that are too large" {
  survey = run_survey(klotski(), Settings { ..roomy, family_limit: 1000, starts_kept: 1 })
  whole = run_survey(klotski(), Settings { ..roomy, starts_kept: 1 })
  expect survey.drawn == :incomplete and not survey.incomplete.is_empty()
  expect survey.hardest == whole.hardest.filter(family => family.size <= 1000)
  expect survey.solvable.arrangements == whole.solvable.arrangements - 2 * 25_955
}

// The families have 12 arrangements between them, and the drawn one has 6.
test "the survey is cut short only if a family is left" {
  puzzle = puzzle_of("ABB..", "..A..")
  expect run_survey(puzzle, Settings { ..roomy, survey_limit: 6 }).was_cut_short
  expect run_survey(puzzle, Settings { ..roomy, survey_limit: 7 }) == run_survey(puzzle, roomy)
}

test "searches that give up count toward the survey limit" {
  puzzle = puzzle_of("ABB..", "..A..")
  survey = run_survey(puzzle, Settings { ..roomy, family_limit: 3, survey_limit: 4 })
  expect survey == Survey { incomplete: [puzzle.drawn], was_cut_short: true }
}

test "a jigsaw's dead ends count toward the survey limit if its seeds have no catalog" {
  puzzle = puzzle_of(
    "aaccbbbf aeccbdff aeegiddf leggidhh ljjjikh. lmpjkkkk mmmnnnoo ..mn.noo",
    "........ ".repeat(5) + "..p..... ........ ........",
  )

  expect run_survey(puzzle, Settings { ..roomy, survey_limit: 10_000 }).was_cut_short
}

test "dead ends don't count toward the survey limit if the seeds have a catalog" {
  puzzle = puzzle_of("aabbc adbcc eddff eegg.", "aa... a.... ..... .....")
  whole = run_survey(puzzle, roomy)
  survey_limit = whole.solvable.arrangements + whole.unsolvable.arrangements
  expect run_survey(puzzle, Settings { ..roomy, survey_limit }) == whole
  expect run_survey(
    puzzle,
    Settings { ..roomy, survey_limit },
    Pace { max_seed_rests: 0 },
  ).was_cut_short
}

test "a goal that the blocks can't be packed around has no families" {
  expect run_survey(puzzle_of("ABB", ".A."), roomy)
    == Survey { drawn: :unsolvable, unsolvable: Tally { families: 1, arrangements: 1 } }
}

test "the survey is the model's, under any limit" (
  seed: u64,
  metric: Metric,
  scope: Scope,
  limit: u8?,
) {
  sample = small_sample(seed)
  puzzle = sample.puzzle()
  model = sample.model()
  family_limit = if limit is some(n) { 1 + Int(n) % 60 } else { roomy.family_limit }
  survey = run_survey(puzzle, Settings { ..roomy, metric, scope, family_limit })

  var solvable = List<List<Position>>()
  var unsolvable = List<List<Position>>()
  var too_large = List<List<Position>>()
  for family in model.families() {
    can_be_solved = family.any(position => model.is_solved(position))
    if not (can_be_solved or scope == :every_family or family.has(model.drawn)) { continue }
    edit group = if family.size > family_limit {
      too_large
    } else if can_be_solved {
      solvable
    } else {
      unsolvable
    }

    group.push(family)
  }

  expect survey.solvable == tally_of(solvable) and survey.unsolvable == tally_of(unsolvable)
  expect not survey.was_cut_short

  // The families that are labeled incomplete are exactly those over the limit.
  labeled = survey.incomplete.map(member => unpacked(puzzle, member))
  expect labeled.all(member => too_large.any(family => family.has(member)))
  expect too_large.all(family => labeled.any(member => family.has(member)))

  expect survey.drawn
    == if too_large.any(family => family.has(model.drawn)) {
      Verdict.incomplete
    } else if model.par(model.drawn, metric == :moves) is some(par) {
      :par(par)
    } else {
      :unsolvable
    }

  var expected = List<(Int, Int, Int, Int, List<Position>)>()
  for family in solvable {
    pars = family.map(position => model.par(position, metric == :moves) else panic("it's solvable"))
    par = pars.max() else panic("a family isn't empty")
    var starts = List<Position>()
    for i, position in family {
      if pars[i] == par { starts.push(position) }
    }

    if par > 0 {
      expected.push((par, family.size, pars.count(each => each == 0), starts.size, starts))
    }
  }

  found = survey.hardest.map(family => {
    starts = family.starts.map(start => unpacked(puzzle, start.position)).sorted()
    (Int(family.par), Int(family.size), Int(family.solved_count), Int(family.start_count), starts)
  })

  expect found.sorted() == expected.sorted()
  expect found.map(family => (-family.0, -family.1)).is_sorted()
}

test "keeping fewer families and starts keeps the first of them" (seed: u64) {
  puzzle = small_sample(seed).puzzle()
  expect run_survey(puzzle, Settings { ..roomy, families_kept: 2, starts_kept: 1 }).hardest
    == run_survey(puzzle, roomy).hardest
      .first_items(2)
      .map(family => HardFamily { ..family, starts: family.starts[..1] })
}

test "the survey is the plain one, wherever the limits fall" (
  seed: u64,
  metric: Metric,
  scope: Scope,
) {
  var rng = random.new(seed)
  puzzle = small_sample(seed).puzzle()
  for _ in 0..8 {
    settings = Settings {
      metric,
      scope,
      family_limit: 1 + rng.below([8, 40, 400][rng.below(3)]),
      survey_limit: 1 + rng.below([40, 400, 4000][rng.below(3)]),
      families_kept: 1 + rng.below(4),
      starts_kept: 1 + rng.below(4),
    }

    pace = small_pace(u64(rng.below(1 << 32)))
    expect without_solutions(run_survey(puzzle, settings, pace))
      == plain_survey(puzzle, settings, pace)
  }
}

test "the survey is the plain one in a tray with many families and long rounds" (
  seed: u64,
  scope: Scope,
) {
  var rng = random.new(seed)
  (width, height) = [(5, 4), (4, 5), (5, 5)][rng.below(3)]
  puzzle = random_sample(edit rng, width, height, 4 + rng.below(3), 16).puzzle()
  settings = Settings {
    ..roomy,
    scope,
    family_limit: 1 + rng.below(600),
    survey_limit: 1 + rng.below(3000),
    families_kept: 2,
    starts_kept: 1,
  }

  pace = Pace { ..small_pace(seed), max_batch_size: 70, stretch_size: 50 }
  expect without_solutions(run_survey(puzzle, settings, pace))
    == plain_survey(puzzle, settings, pace)
}

test "the survey is the plain one when the fields are narrow" (
  seed: u64,
  bits: NarrowBits,
  metric: Metric,
  scope: Scope,
) {
  var rng = random.new(seed)
  puzzle = crowded_sample(seed, bits).puzzle()
  settings = Settings {
    metric,
    scope,
    family_limit: 1 + rng.below(600),
    survey_limit: 1 + rng.below(2000),
    families_kept: 2,
    starts_kept: 1,
  }

  pace = Pace { ..small_pace(seed), max_batch_size: 70, stretch_size: 50 }
  expect without_solutions(run_survey(puzzle, settings, pace))
    == plain_survey(puzzle, settings, pace)
}

// The plain survey takes its seeds from the same packer. Turning a tray puts them in another order,
// so a family that's missed or counted twice shows up here, in trays too large for the model.
test "a tray has the same families when it's turned, or when all are mapped" (seed: u64) {
  var rng = random.new(seed)
  (width, height) = [(4, 4), (5, 3), (4, 5)][rng.below(3)]
  sample = random_sample(edit rng, width, height, 2 + rng.below(3), 16)
  settings = Settings { ..roomy, survey_limit: 20_000, families_kept: 2, starts_kept: 1 }
  all = run_survey(sample.puzzle(), Settings { ..settings, scope: :every_family })
  if all.was_cut_short or all.solvable.arrangements > 20_000 { return }

  var count = 0
  each_packing(sample.puzzle(), [], 1_000_000_000, _ => { count += 1 })
  expect all.solvable.arrangements + all.unsolvable.arrangements == count

  pace = Pace { ..small_pace(seed), round_size: 100, max_batch_size: 70, stretch_size: 50 }
  puzzle = puzzle_of(turned(sample.tray), turned(sample.goal))
  survey = run_survey(puzzle, Settings { ..settings, survey_limit: roomy.survey_limit }, pace)
  expect survey.drawn == all.drawn and survey.solvable == all.solvable
  expect survey.hardest.map(family => (family.par, family.size))
    == all.hardest.map(family => (family.par, family.size))
}

// The limits are a small part of the default, so that smaller jigsaws than a user's can reach them.
test "a jigsaw that's quick one way up is finished every way up, with the same figures" (
  seed: u64,
) {
  set_time_limit(120s)
  var rng = random.new(seed)
  quick = Settings { ..roomy, survey_limit: 20_000, families_kept: 2, starts_kept: 1 }
  loop {
    (width, height) = [(3, 21), (3, 18), (4, 16), (5, 11), (7, 7)][rng.below(5)]
    sample = random_sample(edit rng, width, height, 2 + rng.below(3), 16, [3, 4, 4, 5, 6])
    expected = run_survey(sample.puzzle(), quick)
    if not expected.is_finished() or expected.solvable.families == 0 { continue }
    for way in sample.every_way_up() {
      survey = run_survey(way.puzzle(), Settings { ..quick, survey_limit: 400_000 })
      expect survey.is_finished()
      expect figures_of(survey) == figures_of(expected)
    }

    return
  }
}

test "seeds that are laid out another way up miss no family, unless the survey says so" (
  seed: u64,
  metric: Metric,
  scope: Scope,
) {
  var rng = random.new(seed)
  settings = Settings { ..roomy, metric, scope, starts_kept: 1 }
  loop {
    puzzle = random_sample(edit rng, 7, 3, 2 + rng.below(2), 16, [1, 2, 3, 3, 4]).puzzle()
    pace = Pace { ..small_pace(u64(rng.below(1 << 32))), max_seed_rests: 10_000, easy_rests: 0 }
    seeds = SeedCatalog.of(puzzle, scope, roomy.survey_limit, pace) else continue
    if seeds.orientation() == :as_drawn or not (10 <= seeds.size() <= 1000) { continue }

    whole = run_survey(puzzle, settings, Pace { max_seed_rests: 0 })
    turned = run_survey(puzzle, settings, pace)
    expect whole.is_finished() and turned.is_finished() and figures_of(turned) == figures_of(whole)

    total = whole.solvable.arrangements + whole.unsolvable.arrangements
    limited = Settings { ..settings, survey_limit: 1 + rng.below(total + 1) }
    survey = run_survey(puzzle, limited, pace)
    expect survey.was_cut_short == (figures_of(survey) != figures_of(whole))
    expect without_solutions(survey) == plain_survey(puzzle, limited, pace)
    return
  }
}

fn figures_of(survey: Survey) -> (Verdict, Tally, Tally, List<(Size, Size)>) {
  pars = survey.hardest.map(family => (family.par, family.size))
  (survey.drawn, survey.solvable, survey.unsolvable, pars)
}
