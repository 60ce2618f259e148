import random
import ./samples { file_of, klotski, puzzle_of, small_sample }

fn complaint(text: Str, needs_goal: Bool = true) -> Text {
  _ = Puzzle.parse(text, needs_goal) catch problem { return problem.message }
  "none"
}

test "blocks of the same shape are grouped" {
  expect klotski().shapes.map(shape => shape.labels.utf8_lossy()) == ["ACDF", "B", "E", "GHIJ"]
}

test "exchanging identical blocks gives the same puzzle" {
  expect puzzle_of("FBBD FBBD CEEA CJIA H..G", ".... .... .... .BB. .BB.") == klotski()
}

test "two shapes with the same bits are told apart" {
  expect puzzle_of("AA A. .B BB", "AA A. .. ..").shapes.size == 2
}

test "a shape's homes avoid the walls and don't wrap around" {
  expect puzzle_of("AA. ... .#.", "AA. ... .#.").shapes[0].homes == 0b000_011_011
  expect puzzle_of(".A. AA. ...", ".A. AA. ...").shapes[0].homes == 0b000_110_110
  expect puzzle_of("AA A. .. ..", "AA A. .. ..").shapes[0].homes == 0b00_01_01_01
}

test "any block of the right shape meets the goal" {
  for (tray, is_solved) in [("A.BCC", true), ("B.ACC", true), (".ABCC", false), ("CCAB.", false)] {
    puzzle = puzzle_of(tray, "A....")
    expect puzzle.is_solved(puzzle.drawn) == is_solved
  }
}

test "comments, equal indents, CR LF and a byte-order mark are ignored" {
  expect Puzzle.parse("\u{feff}// Mine\r\ntray:\r\n  A. // A is oak\r\n\r\ngoal:\r\n\t.A")
    == puzzle_of("A.", ".A")
}

const blanks: List<Text> = ["", " ", "  ", "\t", " \t", "\t ", "        "]

// Only the indents of a drawing's own rows matter, so all other space is drawn at random too.
test "a file is read as drawn, or refused at its first row that's out of line" (
  seed: u64,
  needs_goal: Bool,
) {
  var rng = random.new(seed), lines = List<Text>(), out_of_line = List<Int>()
  sample = small_sample(seed)
  for (heading, drawing) in [("tray:", sample.tray[..]), ("goal:", sample.goal[..])] {
    lines.push("{any_blank(edit rng)}{heading}")
    first_indent = any_blank(edit rng)
    for index, row in drawing.split(' ').list() {
      if rng.below(3) == 0 { lines.push("{any_blank(edit rng)}{any_comment(edit rng)}") }
      indent = if index > 0 and rng.below(5) == 0 { any_blank(edit rng) } else { first_indent }
      lines.push("{indent}{row}{any_blank(edit rng)}{any_comment(edit rng)}")
      if indent != first_indent { out_of_line.push(lines.size) }
    }
  }

  file = lines.join(if rng.below(2) == 0 { "\n" } else { "\r\n" })
  if out_of_line.first() is some(line) {
    expect complaint(file, needs_goal).starts_with("line {line}: this row isn't indented")
  } else {
    expect Puzzle.parse(file, needs_goal) == sample.puzzle()
  }
}

fn any_blank(edit rng: random.Rng) -> Text { blanks[rng.below(blanks.size)] }

fn any_comment(edit rng: random.Rng) -> Str {
  if rng.below(2) == 0 { "" } else { "// A.#" }
}

test complaint {
  ""                        => "expected the headings tray: and goal:"
  "tray:\nA."               => "expected the headings tray: and goal:"
  "\ngoal:\nA."             => "line 2: expected the heading tray:"
  file_of("A.", "")         => "the goal has no cells"
  file_of("A.", "..")       => "the goal has no block"
  file_of("A.", "..A")      => "the goal has to have the tray's size and walls"
  file_of("A#.", "..A")     => "the goal has to have the tray's size and walls"
  file_of("A.", ".B")       => "block B of the goal isn't in the tray"
  file_of("AA ..", "A. A.") => "block A of the goal has another shape in the tray"
}

test "an unequal indent is named before an unequal width, and in a frame too" {
  expect complaint("tray:\n A.\n ...\n....\ngoal:\n.A")
    .starts_with("line 4: this row isn't indented")
  expect complaint("tray:\n ##\nA.\ngoal:\n.A").starts_with("line 3: this row isn't indented")
}

test "a goal that isn't needed may have no block, or be left out" {
  blank = Puzzle.parse(file_of("A.", ".."), needs_goal: false)
  expect blank.goal.is_empty() and Puzzle.parse("tray:\nA.", needs_goal: false) == blank
  expect Puzzle.parse("tray:\nA.\ngoal:", needs_goal: false) == blank
  expect Puzzle.parse("tray:\nA.\ngoal:\n\n// To be found\n", needs_goal: false) == blank
  expect Puzzle.parse(file_of("A.", ".A"), needs_goal: false) == puzzle_of("A.", ".A")
}

test "a missing tray or a bad goal is refused, even if no goal is needed" {
  expect complaint("", false) == "expected the heading tray:"
  expect complaint(file_of("A.", "##"), false) == "the goal has no cells"
  expect complaint(file_of("A#.", "..."), false) == "the goal has to have the tray's size and walls"
}

test "blocks that don't fit in two words are refused" {
  tray = "abcdefgh ijklmnop qrstuvwx yzABCDEF GG.HHH.."
  expect complaint(file_of(tray, "a....... " + "........ ".repeat(4)))
    .starts_with("34 blocks of 3 different shapes don't fit in two words")
}

test "a file with one byte changed is read or refused, without a panic" (
  at: u8,
  byte: u8,
  needs_goal: Bool,
) {
  var file = copy file_of("AB#C ABBC D..C", "..#. .... D...").bytes
  file[Int(at) % file.size] = byte
  expect not complaint(file.utf8_lossy(), needs_goal).is_empty()
}
