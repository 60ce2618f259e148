// Whole reports of ordinary runs.
import server/scenarios { CommandResult, run_command, write_file }
import ./main { with_tool }
import ./samples { file_of }

fn success(report: Str) -> CommandResult { CommandResult { exit_code: 0, stdout: report } }

test "a file may have a byte-order mark, CR LF, a comment and a frame" with scenarios {
  with_tool(() => {
    write_file(
      "mine/row.txt",
      "\u{feff}// A row in a frame\r\ntray:\r\n#######\r\n#ABB..#\r\n#######\r\n"
        + "goal:\r\n#######\r\n#..A..#\r\n#######\r\n",
    )
    expect run_command("mine/row.txt") == success("""
      Tray:         5 by 1, with 2 blocks of 2 shapes
      As drawn:     par 2 moves
      Solvable:     12 arrangements in 2 families
      Hardest par:  2 moves

      Family 1: 6 arrangements, 1 solved, 3 hardest starts

        Start 1.1: par 2 moves

          start    solved
          ABB..    ..ABB

          1. B right 2
          2. A right 2

          Every solution crosses 2 bottlenecks:

          during 1   during 2
          A.BB.      .A.BB

        Start 1.2: par 2 moves

          start    solved
          A.BB.    ..ABB

          1. B right
          2. A right 2

          Every solution crosses 1 bottleneck:

          during 2
          .A.BB

      Family 2: 6 arrangements, 1 solved, 3 hardest starts

        Start 2.1: par 2 moves

          start    solved
          .BBA.    BBA..

          1. B left
          2. A left

          Every solution crosses 1 bottleneck:

          after 1
          BB.A.

        Start 2.2: par 2 moves

          start    solved
          .BB.A    BBA..

          1. B left
          2. A left 2

          Every solution crosses 1 bottleneck:

          during 2
          BB.A.

      """)
  })
}

test "each drawing may have an indent of its own" with scenarios {
  with_tool(() => {
    input = "  tray:\n\tAAB.   // the top row\n      // a note\n  \n\t#..#  \n"
      + "goal:\n    ..AA\n    #..#\n"
    expect run_command("", input) == success("""
      Tray:         4 by 2, with 2 blocks of 2 shapes
      As drawn:     par 2 moves
      Solvable:     16 arrangements in 1 family
      Hardest par:  3 moves

      Family 1: 16 arrangements, 4 solved, 1 hardest start

        Start 1.1: par 3 moves

          start    solved
          .AAB     ..AA
          #..#     #.B#

          1. A left
          2. B left, down
          3. A right 2

          No bottlenecks

      """)
  })
}

test "a tray of over 16 blocks is solved, and its steps are printed in columns" with scenarios {
  with_tool(() => {
    input = file_of("abcde fghij klmno pZZ..", "ZZ... ..... ..... .....")
    expect run_command("--count steps --families 1 --starts 1", input) == success("""
      Tray:         5 by 4, with 17 blocks of 2 shapes
      As drawn:     par 26 steps
      Solvable:     2,448 arrangements in 1 family
      Hardest par:  32 steps

      Family 1: 2,448 arrangements, 153 solved, 3 hardest starts

        Start 1.1: par 32 steps

          start    solved
          ..abc    ZZebc
          defgh    ..fkh
          ijklm    adigl
          nopZZ    njopm

           1. a left     8. p left    15. j down    22. Z up      29. Z left
           2. a left     9. Z left    16. p right   23. i right   30. f down
           3. e up      10. m down    17. o right   24. d down    31. e right
           4. f up      11. l right   18. j down    25. a down    32. Z up
           5. j up      12. Z up      19. Z left    26. i right
           6. k up      13. p right   20. g down    27. d right
           7. o up      14. o down    21. k right   28. a down

          No bottlenecks

      """)
  })
}

test "a goal that no arrangement meets has no hardest par" with scenarios {
  with_tool(() => {
    expect run_command("", input: file_of("ABB", ".A.")) == success("""
      Tray:         3 by 1, with 2 blocks of 2 shapes
      As drawn:     can't be solved
      Solvable:     0 arrangements in 0 families
      Hardest par:  none, since no arrangement meets the goal

      """)
  })
}

test "a puzzle whose solvable arrangements are all solved has no hardest par" with scenarios {
  with_tool(() => {
    expect run_command("--all", input: file_of("ABB", "A..")) == success("""
      Tray:         3 by 1, with 2 blocks of 2 shapes
      As drawn:     par 0 moves
      Solvable:     1 arrangement in 1 family
      Unsolvable:   1 arrangement in 1 family
      Hardest par:  none, since whatever can be solved is solved already

      """)
  })
}

test "a run that's cut short says so, and shows the families that it finished" with scenarios {
  with_tool(() => {
    input = file_of("ABB..", "..A..")
    expect run_command("--survey-limit 6 --starts 1", input) == success("""
      Tray:         5 by 1, with 2 blocks of 2 shapes
      As drawn:     par 2 moves
      Solvable:     6 arrangements in 1 family
      Cut short:    --survey-limit was reached, so there may be more families
      Hardest par:  unknown, but the finished families reach 2 moves

      Family 1: 6 arrangements, 1 solved, 3 hardest starts

        Start 1.1: par 2 moves

          start    solved
          ABB..    ..ABB

          1. B right 2
          2. A right 2

          Every solution crosses 2 bottlenecks:

          during 1   during 2
          A.BB.      .A.BB

      """)
  })
}

test "only the first 20 incomplete arrangements are drawn" with scenarios {
  with_tool(() => {
    input = file_of("AB#..#..#..#..#..#..", "A.#..#..#..#..#..#..")
    expect run_command("--all --family-limit 3", input).stdout == """
      Tray:         20 by 1, with 2 blocks of 1 shape
      As drawn:     par 0 moves
      Solvable:     1 arrangement in 1 family
      Unsolvable:   6 arrangements in 6 families
      Incomplete:   at least one family is over --family-limit, and isn't counted
      Hardest par:  unknown

      Incomplete: each arrangement below is in a family of more than 3,
      which is given no hardest start. Two of them may be in the same family.

          incomplete             incomplete             incomplete
          A.#B.#..#..#..#..#..   A.#..#B.#..#..#..#..   A.#..#..#B.#..#..#..

          incomplete             incomplete             incomplete
          A.#..#..#..#B.#..#..   A.#..#..#..#..#B.#..   A.#..#..#..#..#..#B.

          incomplete             incomplete             incomplete
          ..#A.#B.#..#..#..#..   ..#A.#..#B.#..#..#..   ..#A.#..#..#B.#..#..

          incomplete             incomplete             incomplete
          ..#A.#..#..#..#B.#..   ..#A.#..#..#..#..#B.   ..#..#A.#B.#..#..#..

          incomplete             incomplete             incomplete
          ..#..#A.#..#B.#..#..   ..#..#A.#..#..#B.#..   ..#..#A.#..#..#..#B.

          incomplete             incomplete             incomplete
          ..#..#..#A.#B.#..#..   ..#..#..#A.#..#B.#..   ..#..#..#A.#..#..#B.

          incomplete             incomplete
          ..#..#..#..#A.#B.#..   ..#..#..#..#A.#..#B.

          and 1 more

      """
  })
}

test "if just 20 arrangements are incomplete, none is left out" with scenarios {
  with_tool(() => {
    input = file_of("AAB#...#...#...#...", "AA.#...#...#...#...")
    expect run_command("--all --family-limit 5", input).stdout == """
      Tray:         19 by 1, with 2 blocks of 2 shapes
      As drawn:     par 0 moves
      Solvable:     1 arrangement in 1 family
      Unsolvable:   9 arrangements in 9 families
      Incomplete:   at least one family is over --family-limit, and isn't counted
      Hardest par:  unknown

      Incomplete: each arrangement below is in a family of more than 5,
      which is given no hardest start. Two of them may be in the same family.

          incomplete            incomplete            incomplete
          AA.#B..#...#...#...   AA.#...#B..#...#...   AA.#...#...#B..#...

          incomplete            incomplete            incomplete
          AA.#...#...#...#B..   B..#AA.#...#...#...   B..#...#AA.#...#...

          incomplete            incomplete            incomplete
          B..#...#...#AA.#...   B..#...#...#...#AA.   ...#AA.#B..#...#...

          incomplete            incomplete            incomplete
          ...#AA.#...#B..#...   ...#AA.#...#...#B..   ...#B..#AA.#...#...

          incomplete            incomplete            incomplete
          ...#B..#...#AA.#...   ...#B..#...#...#AA.   ...#...#AA.#B..#...

          incomplete            incomplete            incomplete
          ...#...#AA.#...#B..   ...#...#B..#AA.#...   ...#...#B..#...#AA.

          incomplete            incomplete
          ...#...#...#AA.#B..   ...#...#...#B..#AA.

      """
  })
}
