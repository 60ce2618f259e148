// What --find-goal tries and lists.
import server/scenarios { run_command }
import ./main { with_tool }

pub fn goal_report(options: Str, input: Str) -> Text {
  result = run_command("--find-goal {options}", input)
  expect result.exit_code == 0 and result.stderr.is_empty()
  result.stdout
}

test "--find-goal lists five goals, and reports on the best" with scenarios {
  with_tool(() => {
    input = "tray:\nAAB.\n#..#\n"
    expect goal_report("--starts 1", input) == """
      Goals tried:  6
      Mirrored:     4
      Best goal:    3 moves

      Goal 1: 3 moves

          B...
          #..#

      Goal 2: 3 moves

          AA..
          #..#

      Goal 3: 3 moves

          .B..
          #..#

      Goal 4: 3 moves

          ....
          #B.#

      Goal 5: 3 moves

          ....
          #AA#

      Report for goal 1:

      Tray:         4 by 2, with 2 blocks of 2 shapes
      As drawn:     par 3 moves
      Solvable:     16 arrangements in 1 family
      Hardest par:  3 moves

      Family 1: 16 arrangements, 3 solved, 1 hardest start

        Start 1.1: par 3 moves

          start    solved
          AAB.     B...
          #..#     #AA#

          1. B right
          2. A right, down
          3. B left 3

          No bottlenecks

      """
  })
}

test "a goal heading with nothing under it is a goal with no block" with scenarios {
  with_tool(() => {
    input = "tray:\nAAB.\n#..#\ngoal:\n"
    expect goal_report("--families 1 --starts 1 --goals 1", input) == """
      Goals tried:  6
      Mirrored:     4
      Best goal:    3 moves

      Goal 1: 3 moves

          B...
          #..#

      Report for goal 1:

      Tray:         4 by 2, with 2 blocks of 2 shapes
      As drawn:     par 3 moves
      Solvable:     16 arrangements in 1 family
      Hardest par:  3 moves

      Family 1: 16 arrangements, 3 solved, 1 hardest start

        Start 1.1: par 3 moves

          start    solved
          AAB.     B...
          #..#     #AA#

          1. B right
          2. A right, down
          3. B left 3

          No bottlenecks

      """
  })
}

test "--blocks chooses the shapes, and --goals how many are listed" with scenarios {
  with_tool(() => {
    input = "tray:\nAAB\nC..\ngoal:\n...\n...\n"
    expect goal_report("--blocks CC --goals 2 --count steps --families 1 --starts 1", input) == """
      Goals tried:  2
      Mirrored:     4
      Best goal:    5 steps

      Goal 1: 5 steps

          .B.
          ...

      Goal 2: 4 steps

          B..
          ...

      Report for goal 1:

      Tray:         3 by 2, with 3 blocks of 2 shapes
      As drawn:     par 4 steps
      Solvable:     24 arrangements in 1 family
      Hardest par:  5 steps

      Family 1: 24 arrangements, 6 solved, 4 hardest starts

        Start 1.1: par 5 steps

          start    solved
          .AA      .C.
          .BC      AAB

          1. A left
          2. C up
          3. B right
          4. A down
          5. C left

          No bottlenecks

      """
  })
}

test "the drawn goal's blocks stay in every goal" with scenarios {
  with_tool(() => {
    input = "tray:\nAAB\nC..\ngoal:\n...\n..B\n"
    expect goal_report("--goals 9 --families 1 --starts 1", input) == """
      Goals tried:  8
      Best goal:    6 moves

      Goal 1: 6 moves

          .C.
          ..B

      Goal 2: 5 moves

          AA.
          ..B

      Goal 3: 5 moves

          .AA
          ..B

      Goal 4: 5 moves

          ..C
          ..B

      Goal 5: 5 moves

          ...
          C.B

      Goal 6: 5 moves

          ...
          AAB

      Goal 7: 5 moves

          ...
          .CB

      Goal 8: 3 moves

          C..
          ..B

      Report for goal 1:

      Tray:         3 by 2, with 3 blocks of 2 shapes
      As drawn:     par 3 moves
      Solvable:     24 arrangements in 1 family
      Hardest par:  6 moves

      Family 1: 24 arrangements, 1 solved, 2 hardest starts

        Start 1.1: par 6 moves

          start    solved
          BAA      .C.
          .C.      AAB

          1. B down        6. C left
          2. A left
          3. C right, up
          4. B right 2
          5. A down

          No bottlenecks

      """
  })
}

test "there's no best goal if no goal has a start" with scenarios {
  with_tool(() => {
    expect goal_report("", "tray:\nAAB\n")
      == "Goals tried:  3\nMirrored:     2\nBest goal:    none\n"
  })
}

test "the best goal is unknown if one that isn't listed is unfinished" with scenarios {
  with_tool(() => {
    input = "tray:\nA.#....\n"
    expect goal_report("--family-limit 3 --goals 9 --starts 1", input) == """
      Goals tried:  6
      Unfinished:   4
      Best goal:    unknown, but the finished families reach 1 move

      Goal 1: 1 move

          A.#....

      Goal 2: 1 move

          .A#....

      Report for goal 1:

      Tray:         7 by 1, with 1 block of 1 shape
      As drawn:     par 0 moves
      Solvable:     2 arrangements in 1 family
      Hardest par:  1 move

      Family 1: 2 arrangements, 1 solved, 1 hardest start

        Start 1.1: par 1 move

          start     solved
          .A#....   A.#....

          1. A left

          No bottlenecks

      """
  })
}

test "an unfinished goal is listed with the par that it reaches at least" with scenarios {
  with_tool(() => {
    input = "tray:\nAA.#B...\n"
    expect goal_report("--family-limit 4 --goals 9 --starts 1 --families 1", input) == """
      Goals tried:  12
      Unfinished:   12
      Best goal:    unknown, but the finished families reach 2 moves

      Goal 1: at least 2 moves

          ...#.B..

      Goal 2: at least 2 moves

          ...#.AA.

      Goal 3: at least 2 moves

          ...#..B.

      Goal 4: at least 1 move

          ...#B...

      Goal 5: at least 1 move

          ...#AA..

      Goal 6: at least 1 move

          ...#..AA

      Goal 7: at least 1 move

          ...#...B

      Report for goal 1:

      Tray:         8 by 1, with 2 blocks of 2 shapes
      As drawn:     in an incomplete family, so its par is unknown
      Solvable:     3 arrangements in 1 family
      Incomplete:   at least one family is over --family-limit, and isn't counted
      Hardest par:  unknown, but the finished families reach 2 moves

      Family 1: 3 arrangements, 1 solved, 1 hardest start

        Start 1.1: par 2 moves

          start      solved
          ...#BAA.   ...#.BAA

          1. A right
          2. B right

          Every solution crosses 1 bottleneck:

          after 1
          ...#B.AA

      Incomplete: each arrangement below is in a family of more than 4,
      which is given no hardest start. Two of them may be in the same family.

          incomplete
          AA.#B...

      """
  })
}
