fn read_rows(rows: Str) -> Drawing {
  var numbered = List<DrawnRow>()
  for index, symbols in rows.lines() { numbered.push(DrawnRow { line_number: index + 1, symbols }) }
  Drawing.parse("tray", numbered)
}

fn complaint(rows: Str) -> Text {
  _ = read_rows(rows) catch problem { return problem.message }
  "none"
}

test "blocks are listed in reading order, and walls aren't floor" {
  drawing = read_rows("b1.\nbb#")
  expect (drawing.grid.width, drawing.grid.height, drawing.floor) == (3, 2, 0b011_111)
  expect drawing.blocks
    == [DrawnBlock { label: 'b', cells: 0b011_001 }, DrawnBlock { label: '1', cells: 0b000_010 }]
}

test "a frame of walls doesn't count toward the size" {
  drawing = read_rows("##########\n" + "#.......A#\n".repeat(7) + "#.......B#\n##########")
  expect (drawing.grid.width, drawing.grid.height, drawing.floor) == (8, 8, u64.max_value())
  expect drawing.blocks[1].cells == only(63)
}

test complaint {
  ""                   => "the tray has no cells"
  "##\n##"             => "the tray has no cells"
  "A.\n..."            => "line 2: this row isn't as wide as the first one"
  "A .\n..."           => "line 1: a row can only have letters, digits, . and #"
  "é"                  => "line 1: a row can only have letters, digits, . and #"
  "A.A"                => "block A of the tray isn't in one piece"
  ".A\nA."             => "block A of the tray isn't in one piece"
  ".".repeat(64)       => "none"
  ".".repeat(65)       => "the tray is 65 by 1, and can have at most 64 cells"
  ".....\n".repeat(13) => "the tray is 5 by 13, and can have at most 64 cells"
}
