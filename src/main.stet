// hardest-start [FILE]
//
// Reads a sliding-block puzzle, and reports the starts that are farthest from its goal, or the
// goals that make it hardest.
import cli
import io
import system
import ./goal_ranking { rank_goals }
import ./goals { goal_additions, unknown_label }
import ./moves { Metric }
import ./puzzle { Puzzle }
import ./report { write_goal_report, write_report }
import ./survey { Count, Limit, Settings, run_survey }

const default_goals = 5

type Labels = Text where not it.is_empty(), "needs at least one label"

// Finds the hardest starts for a tray of sliding blocks. FILE, or standard input, has a drawing
// under the heading tray: and another under goal:. Draw each block with its own letter or digit, an
// empty cell with a period, and a wall with #.
data Options {
  file: cli.File?,
  count: Metric = :moves,             // a move slides a block any distance, and a step one cell
  families: Count = 3,                // show the N hardest families
  starts: Count = 2,                  // show N of each family's hardest starts
  all: Bool,                          // also map the families that can't be solved
  family_limit: Limit = 20_000_000,   // give up on a family of more than N arrangements
  survey_limit: Limit = 100_000_000,  // begin no more families after looking at N arrangements
  find_goal: Bool,                    // add one block to the goal, wherever it's hardest to reach
  blocks: Labels?,                    // with --find-goal, try only the shapes of these blocks
  goals: Count?,                      // with --find-goal, list the N hardest goals (default: 5)
} where find_goal or (blocks is none and goals is none), "--blocks and --goals need --find-goal"

Options is cli.Cli {
  file as "FILE", count as "--count", blocks as "--blocks LABELS"
}

fn Options.settings(self) -> Settings {
  Settings {
    metric: @count,
    scope: if @all { :every_family } else { :solvable },
    family_limit: @family_limit,
    survey_limit: @survey_limit,
    families_kept: @families,
    starts_kept: @starts,
  }
}

fn read_input(file: cli.File?) -> Text {
  input = io.reader_or_stdin(file?.path())
  input.read_all().utf8_lossy()
}

fn complain(exit_code: u8, message: Str) -> u8 {
  io.report(exit_code, "hardest-start: {system.unquoted_line(message)}")
}

fn print_page(page: Str) -> u8 {
  io.with_stdout(print => print(page)) catch e { return complain(3, "the report was lost: {e}") }

  0
}

fn find_goal(puzzle: Puzzle, options: Options) -> u8 {
  if options.blocks is some(labels) and unknown_label(puzzle, labels) is some(label) {
    return complain(2, "block {label} of --blocks isn't in the tray")
  }

  additions = goal_additions(puzzle, options.blocks?.bytes)
  if additions.is_empty() { return complain(1, "no goal to try") }
  settings = options.settings()
  ranking = rank_goals(puzzle, settings, additions, options.goals else default_goals)
  print_page(write_goal_report(puzzle, settings, ranking))
}

fn main() -> u8 {
  options = cli.read<Options>("hardest-start") catch e { return cli.report(e) }
  text = read_input(options.file) catch e { return complain(2, "{e}") }
  puzzle = Puzzle.parse(text, needs_goal: not options.find_goal) catch e {
    return complain(1, e.message)
  }

  if options.find_goal { return find_goal(puzzle, options) }
  settings = options.settings()
  print_page(write_report(puzzle, settings, run_survey(puzzle, settings)))
}
