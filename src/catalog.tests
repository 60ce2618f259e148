import random
import ./packings { each_packing }
import ./samples { NarrowBits, crowded_sample, klotski, packings_of, puzzle_of, small_sample }

fn expect_same_as_each_packing(puzzle: Puzzle, fixed: [Block]) {
  catalog = Catalog.of(puzzle, fixed, (_, _) => true) else panic("it's small")
  var number: Size = 0, bookmark = Bookmark.new()
  each_packing(puzzle, fixed, 100_000_000, position => {
    expect catalog.number_of(position) == number
    expect catalog.number_near(bookmark, position) == number
    expect catalog.arrangement_at(edit bookmark, number) == position
    expect catalog.number_near(bookmark, position) == number
    number += 1
  })

  expect catalog.size == number
}

test "a catalog numbers the packings in order" (seed: u64) {
  puzzle = small_sample(seed).puzzle()
  expect_same_as_each_packing(puzzle, [])
  expect_same_as_each_packing(puzzle, puzzle.goal)
}

test "a catalog numbers a jigsaw's packings in order, though the packer skips costly dead ends" {
  puzzle = puzzle_of(
    "aaccbbb aeccbdd aeegidd leggihh ljjjik. lmmjkkk",
    "aa..... a...... a...... " + "....... ".repeat(3),
  )
  expect_same_as_each_packing(puzzle, [])
}

test "a bookmark can go back and forth" (numbers: List<u16>) {
  catalog = Catalog.of(klotski(), [], (_, _) => true) else panic("it's small")
  expect catalog.size == 65_880
  var bookmark = Bookmark.new()
  for number in numbers {
    expect catalog.number_of(catalog.arrangement_at(edit bookmark, number)) == Int(number)
  }
}

test "there's no catalog if it would be too large" {
  expect Catalog.of(klotski(), [], (rests, _) => rests <= 10) is none
  roomy =
    puzzle_of("abcdefgh ijklmnop " + "........ ".repeat(6), "a....... " + "........ ".repeat(7))
  expect Catalog.of(roomy, [], (rests, _) => rests <= 1_000_000) is none
}

test "any number of arrangements can be numbered together" (seed: u64, count: u8) {
  puzzle = small_sample(seed).puzzle()
  for fixed in [puzzle.goal[..], puzzle.goal[..0]] {
    catalog = Catalog.of(puzzle, fixed, (_, _) => true) else panic("it's small")
    var positions = packings_of(puzzle, fixed), numbers = List<Size>(), abacus = Abacus.new()
    positions.truncate(count)
    catalog.number_all(positions, position => position, edit abacus, edit numbers)
    expect numbers == List.filled_by(positions.size, number => Size(number))
  }
}

test "each way of numbering keeps the order when the fields are narrow" (
  seed: u64,
  bits: NarrowBits,
) {
  var rng = random.new(seed)
  puzzle = crowded_sample(seed, bits).puzzle()
  for fixed in [puzzle.goal[..], puzzle.goal[..0]] {
    catalog = Catalog.of(puzzle, fixed, (_, _) => true) else panic("it's small")
    if catalog.size == 0 { continue }

    // Every other number follows the one before it, so that the two differ only near their ends.
    var numbers = List<Size>(), bookmark = Bookmark.new(), positions = List<Arrangement>()
    for _ in 0..20 {
      number = rng.below(catalog.size)
      numbers.extend([number, (number + 1) % catalog.size])
    }

    for number in numbers {
      positions.push(catalog.arrangement_at(edit bookmark, number))
    }

    var together = List<Size>(), abacus = Abacus.new()
    catalog.number_all(positions, position => position, edit abacus, edit together)
    expect together == numbers
    for i, position in positions {
      expect catalog.number_of(position) == numbers[i]
      expect catalog.number_near(bookmark, position) == numbers[i]
      for j, other in positions {
        expect position.comes_before(bits, other) == (numbers[i] < numbers[j])
      }
    }
  }
}

test "a link that's been written over is noticed" {
  var counter = Counter {}
  whole = counter.count(klotski(), Rest.around(klotski(), []), (_, _) => true)
  var linker = Linker { shape_bits: 2, rows: List.filled(counter.choices.size, u32(0)) }
  first_row = linker.row_of(counter.choices, whole.first_choice)
  expect linker.check(counter.choices, whole, first_row)

  used = linker.links.find_where(link => link != 0) else panic("there are links")
  linker.links[used] +%= each(1, 1 << row_bits)
  expect not linker.check(counter.choices, whole, first_row)
}
