// Puzzles for the tests to share.
import ./puzzle { Puzzle }

// Returns the text of a puzzle file, given two drawings with a space between their rows.
pub fn file_of(tray: Str, goal: Str) -> Text {
  "tray:\n{tray.replace(" ", "\n")}\ngoal:\n{goal.replace(" ", "\n")}\n"
}

pub fn puzzle_of(tray: Str, goal: Str) -> Puzzle { Puzzle.parse(file_of(tray, goal)) }

pub fn klotski() -> Puzzle {
  puzzle_of("ABBC ABBC DEEF DGHF I..J", ".... .... .... .BB. .BB.")
}
