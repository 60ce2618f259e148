import random

// The sizes stay at their own indexes, move there on the way, and stay hashed.
test "each number keeps its first mark, as in a Map" (seed: u64, width: Width) {
  var rng = random.new(seed)
  size = [70, 300_000, max_size][rng.below(3)]
  var marks = Marks.new(size, width), model = Map<Size, Mark>()
  for _ in 0..4 {
    mark = 1 + rng.below((1 << width) - 1)
    var numbers = List.filled_by(300, _ => Size(rng.below(size))), fresh = List<u32>()
    numbers.extend([0, size - 1, numbers[0], numbers[1] / 2 * 2])
    for i, number in numbers {
      if not model.has(number) {
        model[number] = mark
        fresh.push(u32(i))
      }
    }

    expect marks.add_all(numbers, mark) == fresh
  }

  for number, mark in model {
    expect marks.get(number) == mark and not marks.add(number, 1)
    expect marks.get(number / 2) == (model.get(number / 2) else 0)
  }
}

test "the first unmarked number of a range is found" (marked: List<u8>, from: u8, count: u8) {
  var marks = Marks.new(each(1000, max_size), 1)
  for number in 60..140 { _ = marks.add(number, 1) }
  for number in marked { _ = marks.add(number, 1) }
  end = Int(from) + Int(count)
  range = List.filled_by(count, i => Size(Int(from) + i))
  expect marks.first_unmarked(from, end) == range.first_where(number => marks.get(number) == 0)
}
