# Reviews

## 2027-01-07, at 37b4e89
One bug: a crowded tray that's wider than it's tall is very slow, and often isn't finished. I saw no
wrong par, count, solution or bottleneck, and no panic. Times are for four cores with AVX-512.

### What I tried
- About 5,800 random trays of up to 400,000 arrangements, from 1 by 1 to 8 by 8 and 64 by 1, against
  a brute-force solver of my own. They had walls, frames, symmetries, both counts, `--all` and random
  limits. I compared totals, rankings and labels, played the printed solutions, and checked the
  bottlenecks of the small families. About 2,000 used `--find-goal`, where I also solved the mirrored
  goals and pasted goal 1 back in. All agreed, but for six crowded, wide trays that were cut short
  or took over 100 s.
- 122 trays of up to the largest size with the default options, and some 500 wide ones both ways up.
- Odd files (empty, cut short, doubled, CRLF, not UTF-8, a link, the program's own report), each
  option's edges, a full disk, and one core against four.

### Bug 1: a wide, crowded tray takes 22 minutes, where the same tray turned takes 13 seconds
Run this 12 by 5 tray with `--find-goal`:

    tray:
    11OO8eeduuBB
    11O22geTTuBB
    1CO2YgelTuaB
    .C.2YgelT.a.
    .CC2YYllTaa.

It took 1,309 s, and gave no answer:

    Goals tried:  338
    Unfinished:   150
    Best goal:    unknown, but the finished families reach 12 moves

The right answer is `Best goal:    12 moves`, with none unfinished, in seconds. The program prints
that in 13 s if the rows are written as columns (5 by 12, beginning `111..`), which is the same
puzzle. For a shorter run, add `--blocks u`: 89 s with 6 of 33 unfinished, against 0.6 s with none.

An ordinary run has it too:

    tray:
    666DDs555ppjlhhh
    W6DDusYYppjjlllh
    WWWUusYY.eejxxGG
    bbuuusY.ee.xxGG.
    goal:
    ................
    ................
    ..xx............
    .xx.............

After 7.5 s it's `Cut short`, and the hardest start that it offers has par 12. The right answer is
`Hardest par:  24 moves`, of just 273,310 solvable arrangements. It gives that in 0.16 s for the tray
turned, and in 16 s with `--survey-limit 1000000000`.

The report does say that it's unfinished, and README.md allows for dead ends. But a tray may well be
drawn on its long side, and nothing says that turning it would help. Of the 500 or so crowded trays
from 9 by 6 to 16 by 4 that took under 1.5 s turned, 50 took 3 to 11 s as drawn.

### For the owner to decide
README.md or NOTES.md names each of these gaps, so I don't count them as bugs.
- **A huge family can leave no start at all.** `puzzles/vast.txt --survey-limit 20000000` finishes no
  family. With `--family-limit 100000` as well, it finds a start of 77 moves. Should some of the
  survey limit be kept for the small families?
- **A low family limit floods the report.** `puzzles/vast.txt --family-limit 10` draws about 506,000
  incomplete arrangements, in 45 MB, and a limit of 1 prints 122 MB. NOTES.md says "thousands".
  Should only the first few be drawn?
- **Listed goals can look like mirror images,** if the set of blocks isn't symmetric. The tray
  `AAB / ACC / ...` with `--find-goal --blocks C` lists CC in both bottom corners, at 5 and 2 moves.
  They're different puzzles, so I'd keep the answer that NOTES.md gives to its open question.
- **The limits don't bound the time as tightly as README.md's 40 s suggests.** With the defaults, a
  7 by 7 tray with no empty cell took 59 s, and a 64 by 1 tray of 32 blocks took 131 s.
- **Neither limit counts the search for bottlenecks.** 50 starts with a bottleneck each, in a family
  of 17 million, took 13 s in all. I found no tray with millions on both sides of a bottleneck, so
  that case is untried.

## 2027-01-07, a second review, at aca4f26
No new kind of bug, but the first review's bug 1 is wider than it says: square and tall trays have it
too, so drawing a tray tall doesn't avoid it. I saw no wrong par or count, and no panic. The code is
the same as at 37b4e89. Times are for four cores with AVX-512.

### What I tried
- About 3,000 random trays against a new brute-force solver: trays of 17 to 62 blocks, rings and
  snakes of up to 24 cells, and jigsaws, with goals of one block up to all of them. About 100 had a
  family of over 60,000. `--family-limit` was often the largest family's size, or one less. The
  totals, the drawn par, the rankings and the incomplete labels all agreed. I didn't replay solutions.
- About 500 square or tall trays of up to 64 cells, each also turned upside down. Wherever both runs
  finished, their totals and pars agreed.
- Quzzle, and Super-Century's blocks, which give their published pars of 84 and 138.
- The largest options. With both limits at 1,000,000,000, `puzzles/vast.txt` finishes in 10 s, with
  a family of 167 million and par 209. With `--families 1000000` it takes 10 s and prints 56 MB.
- A bottleneck with millions of arrangements on both sides, which the first review left untried.

### Bug 1, again: a crowded square tray is cut short, where upside down it takes 0.1 s

    tray:
    aabbbcdd
    aabcccde
    faaghcde
    ffgghhie
    jkghhlee
    jkmmhlne
    kkmmhlll
    ..mm....
    goal:
    ........
    ........
    ........
    ......h.
    ......hh
    .....hh.
    ......h.
    ......h.

After 6.6 s it's `Cut short`, and `Hardest par` is unknown. The right answer is `Hardest par:  6
moves`, of just 36,647 solvable arrangements. It prints that in 0.1 s if both drawings are given a
half turn (so the tray begins `....mm..`), which is the same puzzle.

With no goal, and `--find-goal --blocks h`, the same tray took 157 s and gave no answer:

    Goals tried:  24
    Unfinished:   16
    Best goal:    unknown, but the finished families reach 32 moves

The right answer is `Best goal:    32 moves`, with none unfinished. It gives that in 221 s with
`--survey-limit 1000000000`. Here a half turn doesn't help (160 s, 15 unfinished), since the quick way
round differs from goal to goal. Run singly, 17 of the 24 goals took under 0.2 s each when the tray was
flipped or turned to suit them.

Of 305 random jigsaws of up to 16 blocks, from 7 by 7 to 8 by 8 and 6 by 10, 17 were cut short one way
up and finished the other way, and 33 more were cut short both ways. So try a fix on square trays too.

### For the owner to decide
- **Spaces at the ends of a row are dropped without a word,** so a tray that's drawn with indented
  rows is read as another tray. The rows `  AAB.` and `C...`, with the goal `  ....` and `AA..`, are
  read as a 4 by 2 rectangle, and give par 3. With `#` for each space, and `##` to fill the short
  rows, it's 6 by 2 and gives par 1. README.md does say to draw walls with `#`, and rows of unequal
  width are refused. Should rows that are indented unequally be refused too?
- **A bottleneck with millions on both sides is slow, as README.md warns.** This tray has a family of
  12.7 million, and 7 bottlenecks for each start. It took 17 s and 0.9 GB, or 59 s and 1.8 GB with
  `--starts 20`. Should a limit count that search?

      tray:          goal:
      KKKKK......    ......KKKKK
      KKKKK......    ......KKKKK
      KKKKK......    ......KKKKK
      #####i#####    #####.#####
      #abcdefgh##    #........##

- **A nearly empty tray is slow too.** Just four blocks in an 8 by 8 tray (`AAB`, `AACC`, `DD` and
  `D` at the left of its first four rows) make one family of 5.3 million. One goal takes 4.6 s, and
  `--find-goal --blocks A` hadn't ended when I stopped it at 150 s. That's within README.md's "as long
  as they would by hand", but nothing is printed meanwhile. Should it show its progress?
