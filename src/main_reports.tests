// Whole reports of ordinary runs.
import server/scenarios { CommandResult, run_command }
import ./main { with_tool }
import ./samples { file_of }

test "each drawing may have an indent of its own" with scenarios {
  with_tool(() => {
    input = "  tray:\n\tAAB.   // the top row\n      // a note\n  \n\t#..#  \n"
      + "goal:\n    ..AA\n    #..#\n"
    expect run_command("", input) == CommandResult {
      exit_code: 0,
      stdout: """
        Tray:         4 by 2, with 2 blocks of 2 shapes
        As drawn:     par 2 moves
        Solvable:     16 arrangements in 1 family
        Hardest par:  3 moves

        Family 1: 16 arrangements, 4 solved, 1 hardest start

          Start 1.1: par 3 moves

            start    solved
            .AAB     ..AA
            #..#     #.B#

            1. A left
            2. B left, down
            3. A right 2

            No bottlenecks

        """,
    }
  })
}

test "only the first 20 incomplete arrangements are drawn" with scenarios {
  with_tool(() => {
    input = file_of("AB#..#..#..#..#..#..", "A.#..#..#..#..#..#..")
    expect run_command("--all --family-limit 3", input).stdout == """
      Tray:         20 by 1, with 2 blocks of 1 shape
      As drawn:     par 0 moves
      Solvable:     1 arrangement in 1 family
      Unsolvable:   6 arrangements in 6 families
      Incomplete:   at least one family is over --family-limit, and isn't counted
      Hardest par:  unknown

      Incomplete: each arrangement below is in a family of more than 3,
      which is given no hardest start. Two of them may be in the same family.

          incomplete             incomplete             incomplete
          A.#B.#..#..#..#..#..   A.#..#B.#..#..#..#..   A.#..#..#B.#..#..#..

          incomplete             incomplete             incomplete
          A.#..#..#..#B.#..#..   A.#..#..#..#..#B.#..   A.#..#..#..#..#..#B.

          incomplete             incomplete             incomplete
          ..#A.#B.#..#..#..#..   ..#A.#..#B.#..#..#..   ..#A.#..#..#B.#..#..

          incomplete             incomplete             incomplete
          ..#A.#..#..#..#B.#..   ..#A.#..#..#..#..#B.   ..#..#A.#B.#..#..#..

          incomplete             incomplete             incomplete
          ..#..#A.#..#B.#..#..   ..#..#A.#..#..#B.#..   ..#..#A.#..#..#..#B.

          incomplete             incomplete             incomplete
          ..#..#..#A.#B.#..#..   ..#..#..#A.#..#B.#..   ..#..#..#A.#..#..#B.

          incomplete             incomplete
          ..#..#..#..#A.#B.#..   ..#..#..#..#A.#..#B.

          and 1 more

      """
  })
}

test "if there are just 20, none is left out" with scenarios {
  with_tool(() => {
    input = file_of("AAB#...#...#...#...", "AA.#...#...#...#...")
    expect run_command("--all --family-limit 5", input).stdout == """
      Tray:         19 by 1, with 2 blocks of 2 shapes
      As drawn:     par 0 moves
      Solvable:     1 arrangement in 1 family
      Unsolvable:   9 arrangements in 9 families
      Incomplete:   at least one family is over --family-limit, and isn't counted
      Hardest par:  unknown

      Incomplete: each arrangement below is in a family of more than 5,
      which is given no hardest start. Two of them may be in the same family.

          incomplete            incomplete            incomplete
          AA.#B..#...#...#...   AA.#...#B..#...#...   AA.#...#...#B..#...

          incomplete            incomplete            incomplete
          AA.#...#...#...#B..   B..#AA.#...#...#...   B..#...#AA.#...#...

          incomplete            incomplete            incomplete
          B..#...#...#AA.#...   B..#...#...#...#AA.   ...#AA.#B..#...#...

          incomplete            incomplete            incomplete
          ...#AA.#...#B..#...   ...#AA.#...#...#B..   ...#B..#AA.#...#...

          incomplete            incomplete            incomplete
          ...#B..#...#AA.#...   ...#B..#...#...#AA.   ...#...#AA.#B..#...

          incomplete            incomplete            incomplete
          ...#...#AA.#...#B..   ...#...#B..#AA.#...   ...#...#B..#...#AA.

          incomplete            incomplete
          ...#...#...#AA.#B..   ...#...#...#B..#AA.

      """
  })
}
