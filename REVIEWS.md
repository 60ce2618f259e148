# Reviews

## 2027-01-07, at 37b4e89
One bug: a crowded tray that's wider than it's tall is very slow, and often isn't finished. I saw no
wrong par, count, solution or bottleneck, and no panic. Times are for four cores with AVX-512.

### What I tried
- About 5,800 random trays of up to 400,000 arrangements, from 1 by 1 to 8 by 8 and 64 by 1, against
  a brute-force solver of my own. They had walls, frames, symmetries, both counts, `--all` and random
  limits. I compared totals, rankings and labels, played the printed solutions, and checked the
  bottlenecks of the small families. About 2,000 used `--find-goal`, where I also solved the mirrored
  goals and pasted goal 1 back in. All agreed, but for six crowded, wide trays that were cut short
  or took over 100 s.
- 122 trays of up to the largest size with the default options, and some 500 wide ones both ways up.
- Odd files (empty, cut short, doubled, CRLF, not UTF-8, a link, the program's own report), each
  option's edges, a full disk, and one core against four.

### Bug 1: a wide, crowded tray takes 22 minutes, where the same tray turned takes 13 seconds
Run this 12 by 5 tray with `--find-goal`:

    tray:
    11OO8eeduuBB
    11O22geTTuBB
    1CO2YgelTuaB
    .C.2YgelT.a.
    .CC2YYllTaa.

It took 1,309 s, and gave no answer:

    Goals tried:  338
    Unfinished:   150
    Best goal:    unknown, but the finished families reach 12 moves

The right answer is `Best goal:    12 moves`, with none unfinished, in seconds. The program prints
that in 13 s if the rows are written as columns (5 by 12, beginning `111..`), which is the same
puzzle. For a shorter run, add `--blocks u`: 89 s with 6 of 33 unfinished, against 0.6 s with none.

An ordinary run has it too:

    tray:
    666DDs555ppjlhhh
    W6DDusYYppjjlllh
    WWWUusYY.eejxxGG
    bbuuusY.ee.xxGG.
    goal:
    ................
    ................
    ..xx............
    .xx.............

After 7.5 s it's `Cut short`, and the hardest start that it offers has par 12. The right answer is
`Hardest par:  24 moves`, of just 273,310 solvable arrangements. It gives that in 0.16 s for the tray
turned, and in 16 s with `--survey-limit 1000000000`.

The report does say that it's unfinished, and README.md allows for dead ends. But a tray may well be
drawn on its long side, and nothing says that turning it would help. Of the 500 or so crowded trays
from 9 by 6 to 16 by 4 that took under 1.5 s turned, 50 took 3 to 11 s as drawn.

### For the owner to decide
README.md or NOTES.md names each of these gaps, so I don't count them as bugs.
- **A huge family can leave no start at all.** `puzzles/vast.txt --survey-limit 20000000` finishes no
  family. With `--family-limit 100000` as well, it finds a start of 77 moves. Should some of the
  survey limit be kept for the small families?
- **A low family limit floods the report.** `puzzles/vast.txt --family-limit 10` draws about 506,000
  incomplete arrangements, in 45 MB, and a limit of 1 prints 122 MB. NOTES.md says "thousands".
  Should only the first few be drawn?
- **Listed goals can look like mirror images,** if the set of blocks isn't symmetric. The tray
  `AAB / ACC / ...` with `--find-goal --blocks C` lists CC in both bottom corners, at 5 and 2 moves.
  They're different puzzles, so I'd keep the answer that NOTES.md gives to its open question.
- **The limits don't bound the time as tightly as README.md's 40 s suggests.** With the defaults, a
  7 by 7 tray with no empty cell took 59 s, and a 64 by 1 tray of 32 blocks took 131 s.
- **Neither limit counts the search for bottlenecks.** 50 starts with a bottleneck each, in a family
  of 17 million, took 13 s in all. I found no tray with millions on both sides of a bottleneck, so
  that case is untried.
