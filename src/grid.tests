test "a step doesn't wrap around to another row" {
  grid = Grid.new(3, 3)
  expect grid.neighbors(0b000_000_100) == 0b000_100_010
  expect grid.neighbors(0b000_001_000) == 0b001_010_001
}

test "a grid can be a single row or a single column of 64 cells" {
  expect Grid.new(64, 1).neighbors(only(63)) == only(62)
  expect Grid.new(1, 64).neighbors(only(5)) == only(4) | only(6)
}

test "what's reachable goes around corners, but not across a gap" {
  expect Grid.new(3, 3).reachable(1, 0b100_001_011) == 0b000_001_011
  expect Grid.new(3, 3).reachable(1, 0b111_001_001) == 0b111_001_001
}

test "cells are visited in reading order" (cells: Cells) {
  var visited = List<Int>()
  each_cell(cells, cell => visited.push(cell))
  expect visited == List.filled_by(64, cell => cell).filter(cell => has(cells, cell))
}
