// These tests run the real main on a simulated machine.
import server/scenarios { CommandResult, run_command, start_command }
import ./samples { file_of }

fn with_tool(scene: fn()) {
  scenarios.run(main, autostart: false, files: [("row", file_of("ABB..", "...BB"))], scene)
}

fn prints(arguments: Str, text: Str) -> Bool {
  result = run_command(arguments)
  result.exit_code == 0 and result.stdout.contains(text)
}

test "it reads a file or standard input" with scenarios {
  with_tool(() => {
    expect prints("row", "Hardest par:  1 move\n")
    expect run_command("", input: file_of("ABB..", "...BB")) == run_command("row")
  })
}

test "each option has its effect" with scenarios {
  with_tool(() => {
    expect prints("row --count steps", "Hardest par:  2 steps\n")
    expect prints("row --all", "Unsolvable:   6 arrangements in 1 family\n")
    expect prints("row --starts 3", "Start 1.3") and not prints("row", "Start 1.3")
    expect prints("row --family-limit 5", "Hardest par:  unknown\n")
    expect prints("row --all --survey-limit 1", "Cut short:")
    expect prints("--help", "--family-limit")

    two_families = file_of("ABB..", "..A..")
    expect run_command("", input: two_families).stdout.contains("Family 2")
    expect not run_command("--families 1", input: two_families).stdout.contains("Family 2")
  })
}

test "a bad puzzle exits with 1, and a bad command line with 2" with scenarios {
  with_tool(() => {
    expect run_command("", input: file_of("A.", ".."))
      == CommandResult { exit_code: 1, stderr: "hardest-start: the goal has no block\n" }
    expect run_command("x")
      == CommandResult { exit_code: 2, stderr: "hardest-start: \"x\": no such file or folder\n" }
    for option in ["--starts 0", "--family-limit 1000000001", "--count leaps"] {
      expect run_command("row {option}").exit_code == 2
    }
  })
}

test "a reader that goes away ends the tool with 141" with scenarios {
  with_tool(() => {
    process = start_command("row")
    process.close_output()
    expect process.wait_for_exit(1m) == 141
  })
}

fn goal_report(options: Str, input: Str) -> Text {
  result = run_command("--find-goal {options}", input)
  expect result.exit_code == 0 and result.stderr.is_empty()
  result.stdout
}

fn refusal(exit_code: u8, message: Str) -> CommandResult {
  CommandResult { exit_code, stderr: "hardest-start: {message}\n" }
}

test "--find-goal lists five goals, and reports on the best" with scenarios {
  with_tool(() => {
    input = "tray:\nAAB.\n#..#\n"
    expect goal_report("--starts 1", input) == """
      Goals tried:  6
      Mirrored:     4
      Best goal:    3 moves

      Goal 1: 3 moves

          B...
          #..#

      Goal 2: 3 moves

          AA..
          #..#

      Goal 3: 3 moves

          .B..
          #..#

      Goal 4: 3 moves

          ....
          #B.#

      Goal 5: 3 moves

          ....
          #AA#

      Report for goal 1:

      Tray:         4 by 2, with 2 blocks of 2 shapes
      As drawn:     par 3 moves
      Solvable:     16 arrangements in 1 family
      Hardest par:  3 moves

      Family 1: 16 arrangements, 3 solved, 1 hardest start

        Start 1.1: par 3 moves

          start    solved
          AAB.     B...
          #..#     #AA#

          1. B right
          2. A right, down
          3. B left 3

          No bottlenecks

      """
  })
}

test "there may be no best goal, or none to try" with scenarios {
  with_tool(() => {
    expect goal_report("", "tray:\nAAB\n")
      == "Goals tried:  3\nMirrored:     2\nBest goal:    none\n"
    expect run_command("--find-goal --blocks A", input: file_of("AAB. #..#", "..AA #..#"))
      == refusal(1, "no goal to try")
  })
}

test "--blocks has to name blocks of the tray" with scenarios {
  with_tool(() => {
    for label in ["Q", "a", ".", "#", "é"] {
      expect run_command("--find-goal --blocks 'A{label}'", input: "tray:\nAAB.\n#..#\n")
        == refusal(2, "block {label} of --blocks isn't in the tray")
    }
  })
}

test "a goal is still required without --find-goal, and its options are refused" with scenarios {
  with_tool(() => {
    expect run_command("", input: "tray:\nA.\n")
      == refusal(1, "expected the headings tray: and goal:")
    expect run_command("", input: "tray:\nA.\ngoal:\n") == refusal(1, "the goal has no cells")
    for options in ["--blocks A", "--goals 5", "--find-goal --goals 0", "--find-goal --blocks ''"] {
      result = run_command("row {options}")
      expect result.exit_code == 2 and result.stdout.is_empty()
    }
  })
}

test "--blocks chooses the shapes, and --goals how many are listed" with scenarios {
  with_tool(() => {
    input = "tray:\nAAB\nC..\ngoal:\n...\n...\n"
    expect goal_report("--blocks CC --goals 2 --count steps --families 1 --starts 1", input) == """
      Goals tried:  2
      Mirrored:     4
      Best goal:    5 steps

      Goal 1: 5 steps

          .B.
          ...

      Goal 2: 4 steps

          B..
          ...

      Report for goal 1:

      Tray:         3 by 2, with 3 blocks of 2 shapes
      As drawn:     par 4 steps
      Solvable:     24 arrangements in 1 family
      Hardest par:  5 steps

      Family 1: 24 arrangements, 6 solved, 4 hardest starts

        Start 1.1: par 5 steps

          start    solved
          .AA      .C.
          .BC      AAB

          1. A left
          2. C up
          3. B right
          4. A down
          5. C left

          No bottlenecks

      """
  })
}

test "the drawn goal's blocks stay in every goal" with scenarios {
  with_tool(() => {
    input = "tray:\nAAB\nC..\ngoal:\n...\n..B\n"
    expect goal_report("--goals 9 --families 1 --starts 1", input) == """
      Goals tried:  8
      Best goal:    6 moves

      Goal 1: 6 moves

          .C.
          ..B

      Goal 2: 5 moves

          AA.
          ..B

      Goal 3: 5 moves

          .AA
          ..B

      Goal 4: 5 moves

          ..C
          ..B

      Goal 5: 5 moves

          ...
          C.B

      Goal 6: 5 moves

          ...
          AAB

      Goal 7: 5 moves

          ...
          .CB

      Goal 8: 3 moves

          C..
          ..B

      Report for goal 1:

      Tray:         3 by 2, with 3 blocks of 2 shapes
      As drawn:     par 3 moves
      Solvable:     24 arrangements in 1 family
      Hardest par:  6 moves

      Family 1: 24 arrangements, 1 solved, 2 hardest starts

        Start 1.1: par 6 moves

          start    solved
          BAA      .C.
          .C.      AAB

          1. B down        6. C left
          2. A left
          3. C right, up
          4. B right 2
          5. A down

          No bottlenecks

      """
  })
}

test "the best goal is unknown if one that isn't listed is unfinished" with scenarios {
  with_tool(() => {
    input = "tray:\nA.#....\n"
    expect goal_report("--family-limit 3 --goals 9 --starts 1", input) == """
      Goals tried:  6
      Unfinished:   4
      Best goal:    unknown, but the finished families reach 1 move

      Goal 1: 1 move

          A.#....

      Goal 2: 1 move

          .A#....

      Report for goal 1:

      Tray:         7 by 1, with 1 block of 1 shape
      As drawn:     par 0 moves
      Solvable:     2 arrangements in 1 family
      Hardest par:  1 move

      Family 1: 2 arrangements, 1 solved, 1 hardest start

        Start 1.1: par 1 move

          start     solved
          .A#....   A.#....

          1. A left

          No bottlenecks

      """
  })
}

test "an unfinished goal is listed with the par that it reaches at least" with scenarios {
  with_tool(() => {
    input = "tray:\nAA.#B...\n"
    expect goal_report("--family-limit 4 --goals 9 --starts 1 --families 1", input) == """
      Goals tried:  12
      Unfinished:   12
      Best goal:    unknown, but the finished families reach 2 moves

      Goal 1: at least 2 moves

          ...#.B..

      Goal 2: at least 2 moves

          ...#.AA.

      Goal 3: at least 2 moves

          ...#..B.

      Goal 4: at least 1 move

          ...#B...

      Goal 5: at least 1 move

          ...#AA..

      Goal 6: at least 1 move

          ...#..AA

      Goal 7: at least 1 move

          ...#...B

      Report for goal 1:

      Tray:         8 by 1, with 2 blocks of 2 shapes
      As drawn:     in an incomplete family, so its par is unknown
      Solvable:     3 arrangements in 1 family
      Incomplete:   at least one family is over --family-limit, and isn't counted
      Hardest par:  unknown, but the finished families reach 2 moves

      Family 1: 3 arrangements, 1 solved, 1 hardest start

        Start 1.1: par 2 moves

          start      solved
          ...#BAA.   ...#.BAA

          1. A right
          2. B right

          Every solution crosses 1 bottleneck:

          after 1
          ...#B.AA

      Incomplete: each arrangement below is in a family of more than 4,
      which is given no hardest start. Two of them may be in the same family.

          incomplete
          AA.#B...

      """
  })
}

test "walls may allow just the flip from top to bottom" with scenarios {
  with_tool(() => {
    input = "tray:\nA#\nAB\n..\n.#\n"
    expect goal_report("--families 1 --starts 1 --goals 9", input) == """
      Goals tried:  6
      Mirrored:     4
      Best goal:    3 moves

      Goal 1: 3 moves

          B#
          ..
          ..
          .#

      Goal 2: 3 moves

          A#
          A.
          ..
          .#

      Goal 3: 3 moves

          .#
          B.
          ..
          .#

      Goal 4: 3 moves

          .#
          .B
          ..
          .#

      Goal 5: 3 moves

          .#
          .A
          .A
          .#

      Goal 6: 2 moves

          .#
          A.
          A.
          .#

      Report for goal 1:

      Tray:         2 by 4, with 2 blocks of 2 shapes
      As drawn:     par 2 moves
      Solvable:     16 arrangements in 1 family
      Hardest par:  3 moves

      Family 1: 16 arrangements, 3 solved, 1 hardest start

        Start 1.1: par 3 moves

          start    solved
          A#       B#
          A.       ..
          B.       A.
          .#       A#

          1. B right
          2. A down 2
          3. B up, left, up

          No bottlenecks

      """
  })
}

test "walls may allow just both flips at once" with scenarios {
  with_tool(() => {
    input = "tray:\n#AAB\n...#\n"
    expect goal_report("--families 1 --starts 1 --goals 9", input) == """
      Goals tried:  5
      Mirrored:     5
      Best goal:    2 moves

      Goal 1: 2 moves

          #B..
          ...#

      Goal 2: 2 moves

          #AA.
          ...#

      Goal 3: 2 moves

          #.B.
          ...#

      Goal 4: 1 move

          #.AA
          ...#

      Goal 5: 1 move

          #..B
          ...#

      Report for goal 1:

      Tray:         4 by 2, with 2 blocks of 2 shapes
      As drawn:     par 2 moves
      Solvable:     16 arrangements in 2 families
      Hardest par:  2 moves

      Family 1: 8 arrangements, 2 solved, 1 hardest start

        Start 1.1: par 2 moves

          start    solved
          #AAB     #B..
          ...#     .AA#

          1. A down
          2. B left 2

          Every solution crosses 1 bottleneck:

          after 1
          #..B
          .AA#

      """
  })
}

test "whole goals are compared, with the blocks that were drawn" with scenarios {
  with_tool(() => {
    input = "tray:\nAAB\nC..\ngoal:\n.B.\n...\n"
    expect goal_report("--families 1 --starts 1 --goals 9", input) == """
      Goals tried:  4
      Mirrored:     3
      Best goal:    6 moves

      Goal 1: 6 moves

          .B.
          C..

      Goal 2: 5 moves

          CB.
          ...

      Goal 3: 5 moves

          .B.
          AA.

      Report for goal 1:

      Tray:         3 by 2, with 3 blocks of 2 shapes
      As drawn:     par 6 moves
      Solvable:     24 arrangements in 1 family
      Hardest par:  6 moves

      Family 1: 24 arrangements, 1 solved, 2 hardest starts

        Start 1.1: par 6 moves

          start    solved
          AAB      .C.
          C..      BAA

          1. B down     6. C right
          2. A right
          3. C up
          4. B left 2
          5. A down

          No bottlenecks

      """
  })
}

test "diagonal flips and quarter turns make other goals" with scenarios {
  with_tool(() => {
    input = "tray:\nAB.\nC..\n...\n"
    expect goal_report("--families 1 --starts 1 --goals 9", input) == """
      Goals tried:  4
      Mirrored:     5
      Best goal:    1 move

      Goal 1: 1 move

          A..
          ...
          ...

      Goal 2: 1 move

          .A.
          ...
          ...

      Goal 3: 1 move

          ...
          A..
          ...

      Goal 4: 1 move

          ...
          .A.
          ...

      Report for goal 1:

      Tray:         3 by 3, with 3 blocks of 1 shape
      As drawn:     par 0 moves
      Solvable:     84 arrangements in 1 family
      Hardest par:  1 move

      Family 1: 84 arrangements, 28 solved, 56 hardest starts

        Start 1.1: par 1 move

          start    solved
          .AB      A.B
          C..      C..
          ...      ...

          1. A left

          No bottlenecks

      """
  })
}

test "there's no line for mirrored goals if none was left out" with scenarios {
  with_tool(() => {
    input = "tray:\nAAB\n..#\n"
    expect goal_report("--families 1 --starts 1 --goals 2", input) == """
      Goals tried:  8
      Best goal:    2 moves

      Goal 1: 2 moves

          B..
          ..#

      Goal 2: 2 moves

          AA.
          ..#

      Report for goal 1:

      Tray:         3 by 2, with 2 blocks of 2 shapes
      As drawn:     par 2 moves
      Solvable:     9 arrangements in 2 families
      Hardest par:  2 moves

      Family 1: 5 arrangements, 1 solved, 2 hardest starts

        Start 1.1: par 2 moves

          start    solved
          AA.      BAA
          B.#      ..#

          1. A right
          2. B up

          Every solution crosses 1 bottleneck:

          after 1
          .AA
          B.#

      """
  })
}

test "a mirrored goal isn't counted as unfinished" with scenarios {
  with_tool(() => {
    input = "tray:\nA.#...#..\n"
    expect goal_report("--families 1 --starts 1 --family-limit 2", input) == """
      Goals tried:  4
      Mirrored:     3
      Unfinished:   2
      Best goal:    unknown, but the finished families reach 1 move

      Goal 1: 1 move

          A.#...#..

      Goal 2: 1 move

          .A#...#..

      Report for goal 1:

      Tray:         9 by 1, with 1 block of 1 shape
      As drawn:     par 0 moves
      Solvable:     2 arrangements in 1 family
      Hardest par:  1 move

      Family 1: 2 arrangements, 1 solved, 1 hardest start

        Start 1.1: par 1 move

          start       solved
          .A#...#..   A.#...#..

          1. A left

          No bottlenecks

      """
  })
}

test "a goal heading with nothing under it is a goal with no block" with scenarios {
  with_tool(() => {
    input = "tray:\nAAB.\n#..#\ngoal:\n"
    expect goal_report("--families 1 --starts 1 --goals 1", input) == """
      Goals tried:  6
      Mirrored:     4
      Best goal:    3 moves

      Goal 1: 3 moves

          B...
          #..#

      Report for goal 1:

      Tray:         4 by 2, with 2 blocks of 2 shapes
      As drawn:     par 3 moves
      Solvable:     16 arrangements in 1 family
      Hardest par:  3 moves

      Family 1: 16 arrangements, 3 solved, 1 hardest start

        Start 1.1: par 3 moves

          start    solved
          AAB.     B...
          #..#     #AA#

          1. B right
          2. A right, down
          3. B left 3

          No bottlenecks

      """
  })
}

// The L has no mirror image, so the same block is harder to bring to one corner than to the others.
test "goals that only look like mirror images are all tried" with scenarios {
  with_tool(() => {
    expect goal_report("--blocks C", "tray:\nAAB\nACC\n...\n").starts_with("""
      Goals tried:  6
      Best goal:    5 moves

      Goal 1: 5 moves

          ...
          ...
          CC.
      """)
  })
}

test "a drawing whose rows are indented unequally is refused" with scenarios {
  with_tool(() => {
    advice = "this row isn't indented like the first one (draw walls with #)"
    expect run_command("", input: "tray:\n  AAB.\nC...\ngoal:\n  ....\nAA..\n")
      == refusal(1, "line 3: {advice}")
    expect run_command("--find-goal", input: "tray:\nAAB\nC..\ngoal:\n ...\n\t..B\n")
      == refusal(1, "line 6: {advice}")
  })
}

test "each drawing may have an indent of its own" with scenarios {
  with_tool(() => {
    input = "  tray:\n\tAAB.   // the top row\n      // a note\n  \n\t#..#  \n"
      + "goal:\n    ..AA\n    #..#\n"
    expect run_command("", input) == CommandResult {
      exit_code: 0,
      stdout: """
        Tray:         4 by 2, with 2 blocks of 2 shapes
        As drawn:     par 2 moves
        Solvable:     16 arrangements in 1 family
        Hardest par:  3 moves

        Family 1: 16 arrangements, 4 solved, 1 hardest start

          Start 1.1: par 3 moves

            start    solved
            .AAB     ..AA
            #..#     #.B#

            1. A left
            2. B left, down
            3. A right 2

            No bottlenecks

        """,
    }
  })
}

test "only the first 20 incomplete arrangements are drawn" with scenarios {
  with_tool(() => {
    input = file_of("AB#..#..#..#..#..#..", "A.#..#..#..#..#..#..")
    expect run_command("--all --family-limit 3", input).stdout == """
      Tray:         20 by 1, with 2 blocks of 1 shape
      As drawn:     par 0 moves
      Solvable:     1 arrangement in 1 family
      Unsolvable:   6 arrangements in 6 families
      Incomplete:   at least one family is over --family-limit, and isn't counted
      Hardest par:  unknown

      Incomplete: each arrangement below is in a family of more than 3,
      which is given no hardest start. Two of them may be in the same family.

          incomplete             incomplete             incomplete
          A.#B.#..#..#..#..#..   A.#..#B.#..#..#..#..   A.#..#..#B.#..#..#..

          incomplete             incomplete             incomplete
          A.#..#..#..#B.#..#..   A.#..#..#..#..#B.#..   A.#..#..#..#..#..#B.

          incomplete             incomplete             incomplete
          ..#A.#B.#..#..#..#..   ..#A.#..#B.#..#..#..   ..#A.#..#..#B.#..#..

          incomplete             incomplete             incomplete
          ..#A.#..#..#..#B.#..   ..#A.#..#..#..#..#B.   ..#..#A.#B.#..#..#..

          incomplete             incomplete             incomplete
          ..#..#A.#..#B.#..#..   ..#..#A.#..#..#B.#..   ..#..#A.#..#..#..#B.

          incomplete             incomplete             incomplete
          ..#..#..#A.#B.#..#..   ..#..#..#A.#..#B.#..   ..#..#..#A.#..#..#B.

          incomplete             incomplete
          ..#..#..#..#A.#B.#..   ..#..#..#..#A.#..#B.

          and 1 more

      """
  })
}

test "if there are just 20, none is left out" with scenarios {
  with_tool(() => {
    input = file_of("AAB#...#...#...#...", "AA.#...#...#...#...")
    expect run_command("--all --family-limit 5", input).stdout == """
      Tray:         19 by 1, with 2 blocks of 2 shapes
      As drawn:     par 0 moves
      Solvable:     1 arrangement in 1 family
      Unsolvable:   9 arrangements in 9 families
      Incomplete:   at least one family is over --family-limit, and isn't counted
      Hardest par:  unknown

      Incomplete: each arrangement below is in a family of more than 5,
      which is given no hardest start. Two of them may be in the same family.

          incomplete            incomplete            incomplete
          AA.#B..#...#...#...   AA.#...#B..#...#...   AA.#...#...#B..#...

          incomplete            incomplete            incomplete
          AA.#...#...#...#B..   B..#AA.#...#...#...   B..#...#AA.#...#...

          incomplete            incomplete            incomplete
          B..#...#...#AA.#...   B..#...#...#...#AA.   ...#AA.#B..#...#...

          incomplete            incomplete            incomplete
          ...#AA.#...#B..#...   ...#AA.#...#...#B..   ...#B..#AA.#...#...

          incomplete            incomplete            incomplete
          ...#B..#...#AA.#...   ...#B..#...#...#AA.   ...#...#AA.#B..#...

          incomplete            incomplete            incomplete
          ...#...#AA.#...#B..   ...#...#B..#AA.#...   ...#...#B..#...#AA.

          incomplete            incomplete
          ...#...#...#AA.#B..   ...#...#...#B..#AA.

      """
  })
}
