// What the command refuses, with which message and exit code.
import server/scenarios { CommandResult, run_command }
import ./main { with_tool }
import ./samples { file_of }

fn refusal(exit_code: u8, message: Str) -> CommandResult {
  CommandResult { exit_code, stderr: "hardest-start: {message}\n" }
}

test "a bad puzzle exits with 1, and a bad command line with 2" with scenarios {
  with_tool(() => {
    expect run_command("", input: file_of("A.", "..")) == refusal(1, "the goal has no block")
    expect run_command("x") == refusal(2, "\"x\": no such file or folder")
    expect run_command("missing.txt") == refusal(2, "\"missing.txt\": no such file or folder")
    for option in ["--starts 0", "--family-limit 1000000001", "--count leaps"] {
      expect run_command("row {option}").exit_code == 2
    }
  })
}

test "a tray whose blocks don't fit in two words is refused" with scenarios {
  with_tool(() => {
    tray = "abcdefgh ijklmnop qrstuvwx yzABCDEF GG.HHH.."
    expect run_command("", input: file_of(tray, "a....... " + "........ ".repeat(4))) == refusal(
      1,
      "34 blocks of 3 different shapes don't fit in two words"
        + " (the most is 16 blocks of any shapes, 21 of 8 shapes, 32 of 4, or any number of 2)",
    )
  })
}

test "a drawing whose rows are indented unequally is refused" with scenarios {
  with_tool(() => {
    advice = "this row isn't indented like the first one (draw walls with #)"
    expect run_command("", input: "tray:\n  AAB.\nC...\ngoal:\n  ....\nAA..\n")
      == refusal(1, "line 3: {advice}")
    expect run_command("--find-goal", input: "tray:\nAAB\nC..\ngoal:\n ...\n\t..B\n")
      == refusal(1, "line 6: {advice}")
  })
}

test "without --find-goal, a goal is required, and --blocks and --goals are refused"
    with scenarios {
  with_tool(() => {
    expect run_command("", input: "tray:\nA.\n")
      == refusal(1, "expected the headings tray: and goal:")
    expect run_command("", input: "tray:\nAAB.\n#..#\n")
      == refusal(1, "expected the headings tray: and goal:")
    expect run_command("", input: "tray:\nA.\ngoal:\n") == refusal(1, "the goal has no cells")
    for options in ["--blocks A", "--goals 5", "--find-goal --goals 0", "--find-goal --blocks ''"] {
      result = run_command("row {options}")
      expect result.exit_code == 2 and result.stdout.is_empty()
    }
  })
}

test "--blocks has to name blocks of the tray" with scenarios {
  with_tool(() => {
    for label in ["Q", "a", ".", "#", "é"] {
      expect run_command("--find-goal --blocks 'A{label}'", input: "tray:\nAAB.\n#..#\n")
        == refusal(2, "block {label} of --blocks isn't in the tray")
    }
  })
}

test "--find-goal is refused if there's no goal to try" with scenarios {
  with_tool(() => {
    expect run_command("--find-goal --blocks A", input: file_of("AAB. #..#", "..AA #..#"))
      == refusal(1, "no goal to try")
  })
}
