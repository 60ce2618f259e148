import ./samples { puzzle_of }

fn drawn_picture(tray: Str, goal: Str) -> Picture {
  puzzle = puzzle_of(tray, goal)
  Picture.new(puzzle, puzzle.drawn)
}

test "identical blocks are labeled in reading order" {
  expect drawn_picture("Z#B .AB", ".#. Z..").captioned("start") == ["start", "A#B", ".ZB"]
}

test "a goal's blocks keep the labels that they were drawn with" {
  expect Picture.of_goal(puzzle_of("Z#B .AB", "Z#. ..A")).rows() == ["Z#.", "..A"]
}

test "a block keeps its label as it slides" {
  var picture = drawn_picture("AA.. ..BB", "..AA ....")
  picture.slide(Step { from: 0, to: 4, after: Arrangement {} })
  picture.slide(Step { from: 6, to: 2, after: Arrangement {} })
  picture.slide(Step { from: 4, to: 5, after: Arrangement {} })
  expect picture.captioned("") == ["", "..BB", ".AA."]
}

test "panels wrap at the edge of the page" {
  expect side_by_side([["one", "A."], ["2", ".A"]], 2) == "  one   2\n  A.    .A\n\n"
  expect side_by_side([], 2) == ""

  wide = "x".repeat(38)
  expect side_by_side([[wide], [wide], [wide]], 1) == " {wide}   {wide}\n\n {wide}\n\n"
  expect side_by_side([[wide], [wide]], 50).lines().size == 4
}

test "columns are read downward" {
  expect columns(["a", "b"], 0) == "a\nb\n\n"
  expect columns(["a", "b", "c", "d", "e", "f", "g"], 0) == "a   f\nb   g\nc\nd\ne\n\n"
}
