# hardest-start

Finds the hardest puzzle that a tray of sliding blocks can make. It maps each family of
arrangements that sliding connects, searches outward from all of the family's solved positions, and
reports the starts that are farthest from the goal. Each comes with a shortest solution, and the
bottlenecks that every solution crosses.

    stet build
    tmp/main puzzles/klotski.txt
    tmp/main puzzles/klotski.txt --count steps --all

## A puzzle file
Draw the tray with its blocks anywhere in it, and then the goal with just the blocks that matter.
Each block has its own letter or digit, `.` is empty, `#` is a wall, and `//` begins a comment.
Blocks of the same shape are interchangeable, so any of them will do for a place in the goal.

    tray:
    AAB.
    #..#
    goal:
    ..AA
    #..#

`tmp/main puzzles/siding.txt` reads that one, and prints:

    Tray:         4 by 2, with 2 blocks of 2 shapes
    As drawn:     par 2 moves
    Solvable:     16 arrangements in 1 family
    Hardest par:  3 moves

    Family 1: 16 arrangements, 4 solved, 1 hardest start

      Start 1.1: par 3 moves

        start    solved
        .AAB     ..AA
        #..#     #.B#

        1. A left
        2. B left, down
        3. A right 2

        No bottlenecks

A bottleneck is drawn with the move of the solution that it comes `during` or `after`.

An arrangement has to fit in two words. So a tray's width times its height is at most 64, not
counting a frame of walls. It can hold 16 blocks of any shapes, 21 of up to 8 shapes, 32 of up to 4,
or all 62 labels if there are only 2 shapes.

## Options
| Option | Default | What it does |
|-|-|-|
| `--count moves` or `steps` | moves | A move slides one block any distance, and a step by one cell |
| `--families N` | 3 | Shows the N hardest families |
| `--starts N` | 2 | Shows N of each family's hardest starts |
| `--all` | | Also maps the families that can't be solved |
| `--family-limit N` | 20000000 | Labels a larger family incomplete, and gives it no start |
| `--survey-limit N` | 100000000 | Begins no more families after looking at N arrangements, or N dead ends |

It exits with 0 after any report, even an incomplete one, with 1 for a mistake in the puzzle, with 2
for a wrong option or a file that can't be read, and with 3 if the report can't be written.

## Speed
| Puzzle | What it has | Time | Memory |
|-|-|-|-|
| puzzles/deep.txt | a family of a million among 20,000 small ones | 0.2 s | 30 MB |
| puzzles/crowded.txt | a family of 12 million | 1.1 s | 90 MB |
| puzzles/vast.txt | a family over the limit among 472,000 small ones | 3.5 s | 110 MB |

Those are for four cores with AVX-512. With only AVX2, it takes about twice as long. Trays of 6 by 6
that ran into both default limits took about 6 s and 500 MB.

- A **catalog** (src/catalog.stet) turns an arrangement's two words into a number, so the flat table
  needs only a bit or two for each. If there's no catalog, because the tray has more than 2^36
  arrangements or is too intricate a jigsaw, the table holds the two words, which is slower. A
  roomy tray of 8 by 8 took 15 s and 1.1 GB to reach the default limits.
- The **slider** (src/slider.stet) expands eight arrangements at once, and leaves out slides that are
  sure to lead somewhere that's been found already.
- **Scouts** (src/scout.stet) search the small families on all cores, and their journals are replayed
  in order. So the report doesn't depend on the number of cores.

## What's proved
- A step goes left, right, up or down, and never wraps around to another row.
- Of the places where a shape lies in the empty tray, it fits in exactly those whose cells are free.
  Finding those places, and putting steps together into moves, are only tested. So is the vector
  code with which the searches slide blocks, and pack them again.
- A block that's packed into the two words can be read back and taken out again, and two blocks give
  the same words in either order, so two identical ones can change places.
- The table of two-word arrangements never mistakes one for another, and never drops or renumbers
  one. That it never stores one twice is only tested. Most searches use the catalog's numbers or a
  scout's own table in its place, and those are only tested.
- A family for which the main search counts more arrangements than the limit is never called
  finished, and no family with a count over the limit gets a start. The counting, the scouts' limit
  and the label in the report are only tested.
- A solution has exactly as many moves as the par that was measured for its start.

## What's only tested
That a par is the true shortest distance isn't proved. The pars, the families, the hardest starts and
the bottlenecks are compared with a slow, plain model (src/model.tests) on random small trays, and
the printed solutions are played on it. Klotski and Dad's Puzzler give their published pars, and a
script checks a family of 2.7 million.

The survey is also compared with a plain version of itself (src/plain.tests) under random limits, and
a script checks that the large puzzles' reports are the same, byte for byte, as before the program
was tuned. As it runs, the program checks that the search from the goal finds as many arrangements as
the family has, and that each move of a solution lowers the par by one.
