# hardest-start

This program is for a woodworker who has a tray and some sliding blocks, and wants the hardest
puzzle that they can make. You draw the tray and the goal in a text file. It tells you which
starting positions are farthest from the goal, gives a shortest solution for each, and shows the
positions that every solution has to cross. It can also find the goal that makes the hardest puzzle.

## Finding the hardest start
Run these two commands from this folder. The first builds the program, as `tmp/main`.

    stet build
    tmp/main puzzles/siding.txt

That file draws a small tray and a goal, which is to bring the long block to the right:

    tray:
    AAB.
    #..#
    goal:
    ..AA
    #..#

The program prints this report:

    Tray:         4 by 2, with 2 blocks of 2 shapes
    As drawn:     par 2 moves
    Solvable:     16 arrangements in 1 family
    Hardest par:  3 moves

    Family 1: 16 arrangements, 4 solved, 1 hardest start

      Start 1.1: par 3 moves

        start    solved
        .AAB     ..AA
        #..#     #.B#

        1. A left
        2. B left, down
        3. A right 2

        No bottlenecks

So the hardest puzzle begins with the blocks as they are under `start`, and takes three moves.

- An **arrangement** is one way to lay all the blocks in the tray.
- A **family** is all the arrangements that sliding can turn into one another. To get to another
  family, you would have to lift blocks out.
- A **move** slides one block any distance, even around corners. A **step** slides it by one cell.
- An arrangement's **par** is the fewest moves that solve it.
- A **bottleneck** is an arrangement that every solution passes through, however long. It's drawn
  with the number of the move that it comes `during` or `after`.

For a real puzzle, try Klotski. The second command counts steps, and also counts the arrangements
that can't be solved.

    tmp/main puzzles/klotski.txt
    tmp/main puzzles/klotski.txt --count steps --all

## Drawing your own puzzle
Under `tray:`, draw the tray with all its blocks anywhere in it. Under `goal:`, draw it again, with
the same walls and just the blocks that matter. If you name no file, the program reads standard
input.

Each block has its own letter or digit, and its cells have to be joined by their sides. A `.` is an
empty cell, a `#` is a wall, and `//` begins a comment. Blocks are never turned or flipped. Blocks
of the same shape are interchangeable, so any of them will do for a place in the goal.

A space isn't a wall, so a drawing is refused unless all of its rows begin with exactly the same
spaces and tabs, or none. The tray and the goal may be indented differently from each other.

## Finding the hardest goal
With `--find-goal`, the program adds one block to your goal in every way that it can, and ranks the
results. It tries each shape that has a block to spare, in each place where it fits. Your goal may
have no block, or be left out, with or without its heading. This file has just Klotski's tray:

    tmp/main puzzles/klotski_tray.txt --find-goal

The report begins like this:

    Goals tried:  20
    Mirrored:     43
    Best goal:    120 moves

    Goal 1: 120 moves

        ....
        .EE.
        ....
        ....
        ....

You can paste any of the pictures under `goal:`. Each goal's par is the hardest that an ordinary run
on it finds, and the ordinary report for goal 1 follows the list.

Some goals are the same puzzle flipped left to right, top to bottom or both. Only the one whose
added block comes first in reading order is tried, and the rest are counted as `Mirrored`. Blocks
can't be turned over, so an L needs its mirror image among the blocks, or the flipped goal is
another puzzle and is tried too.

## Options
| Option | Default | What it does |
|-|-|-|
| `--count moves` or `--count steps` | moves | Chooses what a par counts |
| `--families N` | 3 | Shows the N hardest families |
| `--starts N` | 2 | Shows N of each family's hardest starts |
| `--all` | | Also counts the families that can't be solved |
| `--family-limit N` | 20000000 | Gives up on a family of more than N arrangements |
| `--survey-limit N` | 100000000 | Begins no more families after looking at N arrangements |
| `--find-goal` | | Adds one block to the goal in every way, and ranks those goals |
| `--blocks LABELS` | all | With `--find-goal`, tries only the shapes of these blocks, as in `BE` |
| `--goals N` | 5 | With `--find-goal`, lists the N hardest goals |

The program exits with 0 after any report, even an unfinished one. It exits with 1 for a mistake in
the puzzle or if there's no goal to try, with 2 for a wrong option or a file that can't be read, and
with 3 if the report can't be written.

## Limits
A tray's width times its height can be at most 64, not counting a frame of walls. It can hold 16
blocks of any shapes, 21 of up to 8 shapes, 32 of up to 4, or all 62 labels if there are only 2
shapes.

A family that's over `--family-limit` is labeled `Incomplete`, and is given no start. The report
then ends with arrangements from such families. Only the first 20 are drawn, and a last line counts
the rest, as in `and 506,495 more`.

A run that stops at `--survey-limit` says `Cut short`, since there may be more families. That can
also happen to a jigsaw, by which we mean a tray so crowded with odd shapes that it's hard to fit
them in at all. The program may then stop after that many dead ends in trying to fit them.

With `--find-goal`, both limits apply to each goal afresh. A goal whose run is incomplete or cut
short is counted as `Unfinished`, and its par is listed as `at least` so much. The best goal's par
is then unknown.

## How long it takes
| Puzzle | What it has | Time | Memory |
|-|-|-|-|
| puzzles/deep.txt | a family of a million among 20,000 small ones | 0.2 s | 30 MB |
| puzzles/crowded.txt | a family of 12 million | 1.1 s | 90 MB |
| puzzles/vast.txt | a family over the limit among 472,000 small ones | 3.5 s | 110 MB |

Those times are for four cores with AVX-512, and they about double with only AVX2. Trays that ran
into both default limits took up to 20 s and 1.1 GB at 6 by 6. At larger sizes they took up to 3.5
GB and usually under 40 s, but a 64 by 1 tray of 32 blocks has taken over two minutes. A crowded
tray takes about as long whichever way up it's drawn.

`--find-goal` makes its runs one after another, and a mirrored goal costs next to nothing. So it
takes about as long as those runs would by hand, or a little less, and about the memory of the
largest. With no block in the goal, Klotski's 20 goals take 0.3 s, crowded.txt's 25 take 28 s, and
deep.txt's 139 take 22 s.

These cases remain slow:

- **A jigsaw that's hard every way up** takes 10 to 25 s, and is usually cut short. That's likeliest
  with a dozen or more different shapes in a large tray, or with `--all`. A higher `--survey-limit`
  lets it go on for longer.
- **A family of millions in a wide, crowded tray** has taken twice as long as in the same tray drawn
  tall.
- **A bottleneck with millions of arrangements on both sides** takes seconds or more for each start
  that's shown. Neither limit counts the search for bottlenecks.

## What's proved
The proofs are about the code that really runs, on any number of cores. They begin with the puzzle
as it was read, and end with the results that are handed to the printer. These rules hold for every
report, even one that is incomplete or cut short:

- **A start's par is its true shortest distance** to any solved position. So is the par of the drawn
  arrangement, and if that's called unsolvable, it is.
- **No arrangement of a family that's shown is farther from the goal than its starts.** Its counts
  of arrangements, of solved ones and of hardest starts are right, and no start is shown twice in
  it.
- **A finished family is whole.** It has just what sliding can reach, and each arrangement once.
- **A family over the limit gets no start,** and no count over the limit goes into the totals. Each
  arrangement that's pictured under `Incomplete` really is in a family over the limit.
- **A solution can be played.** Each move slides one block, a cell at a time, and never onto a wall
  or another block. It ends solved, in par.
- **The bottlenecks are exact.** Every solution crosses each of them, and none is left out.
- **Exchanging blocks of one shape gives the same arrangement.**
- **A drawing is refused if the indents that were found for its rows differ.**

These hold with `--find-goal`:

- **The goals tried and mirrored add up** to all the goals of the kind that you asked for, and
  identical blocks add none to that number. Each of those goals is tried, or is a mirror image of
  one that is.
- **No two listed goals are mirror images,** under the flips that were found to count.
- **A listed goal has the par that an ordinary run on it gives,** and some start really is that far
  from it.
- **Higher pars come first,** and no goal that's tried gives a higher par than goal 1. The report
  after the list is goal 1's.
- **`Unfinished` counts every run that says it's incomplete or cut short.**

The proofs lean on a few checks that are made as the program runs. If one failed, it would stop with
no report. It checks that its tables of steps and of arrangements' numbers are right, that each
search begins from a legal arrangement, and that the search from the goal finds as many arrangements
as the family has. It also checks that there's always a move that lowers the par, and that a
solution never crosses itself or passes the goal.

## What's only tested
- **It's only tested that every family is found, once, and that the hardest are the ones shown.** So
  the puzzle's `Hardest par`, its totals and `Best goal` aren't proved. Nor is it proved that the
  totals are the same whichever way up a tray is drawn.
- **It's only tested that an unfinished run says so.** That covers `--survey-limit`, and that each
  family over `--family-limit` gets its label. It also covers that the `As drawn` line says
  "incomplete" just when that family is over the limit.
- **Reading the puzzle and the options is only tested,** though the proved rules rely on it. That
  covers each row's indent, the line that a message names, which blocks have the same shape, and the
  goal and that it lies in the tray. It's proved that the places found for a shape are on the floor,
  but not that they're all there, or that none wraps around a side.
- **Parts of `--find-goal` are only tested.** They are which flips count, which of a set of mirror
  images is kept, that a mirrored goal is no harder than the one tried, and that no goal is tried or
  listed twice. So are which goals follow the first, the order of ties, the added block's label, and
  that a goal's picture reads back as the same goal.
- **Printing is only tested.** That covers the figures, the pictures, the blocks' labels, the words
  for each move, and the count of incomplete arrangements that aren't drawn.
- **It's only tested that the program finishes,** how long it takes, and that none of its own checks
  ever fails.

The tests compare random small trays and their goals with a slow model of the rules, and play the
printed solutions on it. They compare larger trays with a plain version of the search under random
limits, and run random jigsaws all eight ways up. Klotski and Dad's Puzzler give their published
pars. The scripts in test/ run the built program on puzzles with millions of arrangements.

## How it works
This section is for programmers. NOTES.md has the finer rules, and these commands check everything:

    stet prove --thorough
    stet test --thorough --scripts

- An arrangement is packed into **two words** that say only which shape lies where
  (src/arrangement.stet).
- The **survey** (src/survey.stet) maps one family at a time, and then searches outward from all of
  its solved positions together. The **slider** (src/slider.stet) expands eight arrangements at once
  for those searches, and leaves out slides that are sure to lead somewhere that's been found.
- A **catalog** (src/catalog.stet) turns the two words into a number, so the flat table needs only a
  bit or two for each arrangement. A tray with more than 2^36 arrangements, or too intricate a
  jigsaw, has no catalog. The table then holds the two words, which is slower.
- The **seeds** are the arrangements that a search may begin from (src/scope.stet). They have a
  catalog of their own (src/seed_catalog.stet), which is made whichever way up seems easiest. That's
  a guess, which can cost time or leave a run cut short. If it would need over two million
  part-filled trays, or fewer under a low `--survey-limit`, the seeds are laid out one at a time.
- **Scouts** (src/scout.stet) search the small families on all cores, and their journals are
  replayed in order. So the report doesn't depend on the number of cores.
- **Bottlenecks** (src/bottlenecks.stet) are looked for from both ends of a solution, so the work
  follows the smaller side of each.

The rules of sliding are stated in src/rules.stet, apart from the code that searches. The main
claims are on `run_survey` and `rank_goals`, and the longer proofs are in src/proofs/. The tests'
model is src/model.tests, and their plain search is src/plain.tests.
