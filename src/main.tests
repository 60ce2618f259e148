// These tests run the real main on a simulated machine. The ones here are about its input and
// options, and the other main_*.tests files each have a topic of their own.
import server/scenarios { run_command, start_command }
import ./samples { file_of }

// The machine has one puzzle, in the file "row".
pub fn with_tool(scene: fn()) {
  scenarios.run(main, autostart: false, files: [("row", file_of("ABB..", "...BB"))], scene)
}

fn prints(arguments: Str, text: Str) -> Bool {
  result = run_command(arguments)
  result.exit_code == 0 and result.stdout.contains(text)
}

test "the command reads a file or standard input" with scenarios {
  with_tool(() => {
    expect prints("row", "Hardest par:  1 move\n")
    expect run_command("", input: file_of("ABB..", "...BB")) == run_command("row")
  })
}

test "each option has its effect" with scenarios {
  with_tool(() => {
    expect prints("row --count steps", "Hardest par:  2 steps\n")
    expect prints("row --all", "Unsolvable:   6 arrangements in 1 family\n")
    expect prints("row --starts 3", "Start 1.3") and not prints("row", "Start 1.3")
    expect prints("row --family-limit 5", "Hardest par:  unknown\n")
    expect prints("row --all --survey-limit 1", "Cut short:")
    expect prints("--help", "--family-limit")

    two_families = file_of("ABB..", "..A..")
    expect run_command("", input: two_families).stdout.contains("Family 2")
    expect not run_command("--families 1", input: two_families).stdout.contains("Family 2")
  })
}

test "a reader that goes away ends the tool with 141" with scenarios {
  with_tool(() => {
    process = start_command("row")
    process.close_output()
    expect process.wait_for_exit(1m) == 141
  })
}
