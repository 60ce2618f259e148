// hardest-start [FILE]
//
// Reads a sliding-block puzzle, and reports the starts that are farthest from its goal.
import cli
import io
import system
import ./moves { Metric }
import ./puzzle { Puzzle }
import ./report { write_report }
import ./survey { Count, Limit, Settings, run_survey }

// Finds the hardest starts for a tray of sliding blocks. FILE, or standard input, has a drawing
// under the heading tray: and another under goal:. Draw each block with its own letter or digit, an
// empty cell with a period, and a wall with #.
data Options {
  file: cli.File?,
  count: Metric = :moves,             // a move slides a block any distance, and a step one cell
  families: Count = 3,                // show the N hardest families
  starts: Count = 2,                  // show N of each family's hardest starts
  all: Bool,                          // also map the families that can't be solved
  family_limit: Limit = 20_000_000,   // give up on a family of more than N arrangements
  survey_limit: Limit = 100_000_000,  // begin no more families after looking at N arrangements
}

Options is cli.Cli { file as "FILE", count as "--count" }

fn Options.settings(self) -> Settings {
  Settings {
    metric: @count,
    includes_unsolvable: @all,
    family_limit: @family_limit,
    survey_limit: @survey_limit,
    families_kept: @families,
    starts_kept: @starts,
  }
}

fn read_input(file: cli.File?) -> Text {
  input = io.reader_or_stdin(file?.path())
  input.read_all().utf8_lossy()
}

fn complain(exit_code: u8, message: Str) -> u8 {
  io.report(exit_code, "hardest-start: {system.unquoted_line(message)}")
}

fn main() -> u8 {
  options = cli.read<Options>("hardest-start") catch e { return cli.report(e) }
  text = read_input(options.file) catch e { return complain(2, "{e}") }
  puzzle = Puzzle.parse(text) catch e { return complain(1, e.message) }
  settings = options.settings()
  page = write_report(puzzle, settings, run_survey(puzzle, settings))
  io.with_stdout(print => print(page)) catch e { return complain(3, "the report was lost: {e}") }

  0
}
