// Few values are possible, so that many are repeated.
fn arrangement_of(seed: u8) -> Arrangement {
  Arrangement { anchors: u64(seed % 16) << 60, shape_fields: u64(seed / 16) }
}

test "a table numbers arrangements as a plain list does" (
  batches: List<List<u8>>,
  wanted: List<u8>,
) {
  var table = Table.new(), model = List<Arrangement>()
  for batch in batches {
    table.add_all(batch.map(arrangement_of))
    for seed in batch { model.push_unique(arrangement_of(seed)) }
    expect table.arrangements == model
  }

  numbers = wanted.map(seed => table.number_of(arrangement_of(seed)))
  expect numbers == wanted.map(seed => Size.of(model.find(arrangement_of(seed)) else -1))
}

test "two arrangements with the same hash are kept apart" {
  first = Arrangement { anchors: 1, shape_fields: mix(1) ^ 7 }
  second = Arrangement { anchors: 2, shape_fields: mix(2) ^ 7 }
  expect hash(first) == hash(second)

  var table = Table.new()
  expect table.add(first) and not table.has(second)
  expect table.add(second) and not table.add(first) and not table.add(second)
}

test "nothing is lost as a table grows" {
  positions = List.filled_by(5000, i => Arrangement { anchors: u64(i) })
  var table = Table.new()
  table.add_all(positions)
  table.add_all(positions)
  expect table.size() == 5000
  for number, position in positions { expect table.number_of(position) == number }
}
