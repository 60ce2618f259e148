// Which goals --find-goal leaves out as mirror images.
import server/scenarios
import ./main { with_tool }
import ./main_goals { goal_report }

test "walls may allow just the flip from top to bottom" with scenarios {
  with_tool(() => {
    input = "tray:\nA#\nAB\n..\n.#\n"
    expect goal_report("--families 1 --starts 1 --goals 9", input) == """
      Goals tried:  6
      Mirrored:     4
      Best goal:    3 moves

      Goal 1: 3 moves

          B#
          ..
          ..
          .#

      Goal 2: 3 moves

          A#
          A.
          ..
          .#

      Goal 3: 3 moves

          .#
          B.
          ..
          .#

      Goal 4: 3 moves

          .#
          .B
          ..
          .#

      Goal 5: 3 moves

          .#
          .A
          .A
          .#

      Goal 6: 2 moves

          .#
          A.
          A.
          .#

      Report for goal 1:

      Tray:         2 by 4, with 2 blocks of 2 shapes
      As drawn:     par 2 moves
      Solvable:     16 arrangements in 1 family
      Hardest par:  3 moves

      Family 1: 16 arrangements, 3 solved, 1 hardest start

        Start 1.1: par 3 moves

          start    solved
          A#       B#
          A.       ..
          B.       A.
          .#       A#

          1. B right
          2. A down 2
          3. B up, left, up

          No bottlenecks

      """
  })
}

test "walls may allow just both flips at once" with scenarios {
  with_tool(() => {
    input = "tray:\n#AAB\n...#\n"
    expect goal_report("--families 1 --starts 1 --goals 9", input) == """
      Goals tried:  5
      Mirrored:     5
      Best goal:    2 moves

      Goal 1: 2 moves

          #B..
          ...#

      Goal 2: 2 moves

          #AA.
          ...#

      Goal 3: 2 moves

          #.B.
          ...#

      Goal 4: 1 move

          #.AA
          ...#

      Goal 5: 1 move

          #..B
          ...#

      Report for goal 1:

      Tray:         4 by 2, with 2 blocks of 2 shapes
      As drawn:     par 2 moves
      Solvable:     16 arrangements in 2 families
      Hardest par:  2 moves

      Family 1: 8 arrangements, 2 solved, 1 hardest start

        Start 1.1: par 2 moves

          start    solved
          #AAB     #B..
          ...#     .AA#

          1. A down
          2. B left 2

          Every solution crosses 1 bottleneck:

          after 1
          #..B
          .AA#

      """
  })
}

test "whole goals are compared, with the blocks that were drawn" with scenarios {
  with_tool(() => {
    input = "tray:\nAAB\nC..\ngoal:\n.B.\n...\n"
    expect goal_report("--families 1 --starts 1 --goals 9", input) == """
      Goals tried:  4
      Mirrored:     3
      Best goal:    6 moves

      Goal 1: 6 moves

          .B.
          C..

      Goal 2: 5 moves

          CB.
          ...

      Goal 3: 5 moves

          .B.
          AA.

      Report for goal 1:

      Tray:         3 by 2, with 3 blocks of 2 shapes
      As drawn:     par 6 moves
      Solvable:     24 arrangements in 1 family
      Hardest par:  6 moves

      Family 1: 24 arrangements, 1 solved, 2 hardest starts

        Start 1.1: par 6 moves

          start    solved
          AAB      .C.
          C..      BAA

          1. B down     6. C right
          2. A right
          3. C up
          4. B left 2
          5. A down

          No bottlenecks

      """
  })
}

test "diagonal flips and quarter turns make other goals" with scenarios {
  with_tool(() => {
    input = "tray:\nAB.\nC..\n...\n"
    expect goal_report("--families 1 --starts 1 --goals 9", input) == """
      Goals tried:  4
      Mirrored:     5
      Best goal:    1 move

      Goal 1: 1 move

          A..
          ...
          ...

      Goal 2: 1 move

          .A.
          ...
          ...

      Goal 3: 1 move

          ...
          A..
          ...

      Goal 4: 1 move

          ...
          .A.
          ...

      Report for goal 1:

      Tray:         3 by 3, with 3 blocks of 1 shape
      As drawn:     par 0 moves
      Solvable:     84 arrangements in 1 family
      Hardest par:  1 move

      Family 1: 84 arrangements, 28 solved, 56 hardest starts

        Start 1.1: par 1 move

          start    solved
          .AB      A.B
          C..      C..
          ...      ...

          1. A left

          No bottlenecks

      """
  })
}

// The L has no mirror image, so the same block is harder to bring to one corner than to the others.
test "goals that only look like mirror images are all tried" with scenarios {
  with_tool(() => {
    expect goal_report("--blocks C", "tray:\nAAB\nACC\n...\n").starts_with("""
      Goals tried:  6
      Best goal:    5 moves

      Goal 1: 5 moves

          ...
          ...
          CC.
      """)
  })
}

test "there's no line for mirrored goals if none was left out" with scenarios {
  with_tool(() => {
    input = "tray:\nAAB\n..#\n"
    expect goal_report("--families 1 --starts 1 --goals 2", input) == """
      Goals tried:  8
      Best goal:    2 moves

      Goal 1: 2 moves

          B..
          ..#

      Goal 2: 2 moves

          AA.
          ..#

      Report for goal 1:

      Tray:         3 by 2, with 2 blocks of 2 shapes
      As drawn:     par 2 moves
      Solvable:     9 arrangements in 2 families
      Hardest par:  2 moves

      Family 1: 5 arrangements, 1 solved, 2 hardest starts

        Start 1.1: par 2 moves

          start    solved
          AA.      BAA
          B.#      ..#

          1. A right
          2. B up

          Every solution crosses 1 bottleneck:

          after 1
          .AA
          B.#

      """
  })
}

test "a mirrored goal isn't counted as unfinished" with scenarios {
  with_tool(() => {
    input = "tray:\nA.#...#..\n"
    expect goal_report("--families 1 --starts 1 --family-limit 2", input) == """
      Goals tried:  4
      Mirrored:     3
      Unfinished:   2
      Best goal:    unknown, but the finished families reach 1 move

      Goal 1: 1 move

          A.#...#..

      Goal 2: 1 move

          .A#...#..

      Report for goal 1:

      Tray:         9 by 1, with 1 block of 1 shape
      As drawn:     par 0 moves
      Solvable:     2 arrangements in 1 family
      Hardest par:  1 move

      Family 1: 2 arrangements, 1 solved, 1 hardest start

        Start 1.1: par 1 move

          start       solved
          .A#...#..   A.#...#..

          1. A left

          No bottlenecks

      """
  })
}
