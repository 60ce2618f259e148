test "a flip reaches the far corner of the largest trays" {
  expect all_flips.map(flip => flip.turn_cells(Grid.new(8, 8), 1)) == [only(7), only(56), only(63)]
  expect all_flips.map(flip => flip.turn_cells(Grid.new(64, 1), 1)) == [only(63), 1, only(63)]
  expect all_flips.map(flip => flip.turn_cells(Grid.new(1, 64), 1)) == [1, only(63), only(63)]
}
