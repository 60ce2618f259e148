# hardest-start

Finds the hardest puzzle that a tray of sliding blocks can make. It maps each family of
arrangements that sliding connects, searches outward from all of the family's solved positions, and
reports the starts that are farthest from the goal. Each comes with a shortest solution, and the
bottlenecks that every solution crosses. It can also find the goal that makes the hardest puzzle.

    stet build
    tmp/main puzzles/klotski.txt
    tmp/main puzzles/klotski.txt --count steps --all

## A puzzle file
Draw the tray with its blocks anywhere in it, and then the goal with just the blocks that matter.
Each block has its own letter or digit, `.` is empty, `#` is a wall, and `//` begins a comment.
Blocks of the same shape are interchangeable, so any of them will do for a place in the goal.
A space isn't a wall, so a drawing is refused unless all of its rows begin with exactly the same
spaces and tabs, or none. The tray and the goal may be indented differently from each other.

    tray:
    AAB.
    #..#
    goal:
    ..AA
    #..#

`tmp/main puzzles/siding.txt` reads that one, and prints:

    Tray:         4 by 2, with 2 blocks of 2 shapes
    As drawn:     par 2 moves
    Solvable:     16 arrangements in 1 family
    Hardest par:  3 moves

    Family 1: 16 arrangements, 4 solved, 1 hardest start

      Start 1.1: par 3 moves

        start    solved
        .AAB     ..AA
        #..#     #.B#

        1. A left
        2. B left, down
        3. A right 2

        No bottlenecks

A bottleneck is drawn with the move of the solution that it comes `during` or `after`.

If any family is over `--family-limit`, the report ends with arrangements from such families. Only
the first 20 are drawn, and a last line counts the rest, as in `and 506,495 more`.

An arrangement has to fit in two words. So a tray's width times its height is at most 64, not
counting a frame of walls. It can hold 16 blocks of any shapes, 21 of up to 8 shapes, 32 of up to 4,
or all 62 labels if there are only 2 shapes.

## Finding a goal
With `--find-goal`, the goal drawing may have no block, or be left out, with or without its heading.
The command adds one block to it, of each shape that has one to spare and in each place where it
fits, and makes an ordinary run on each of those goals, leaving out mirror images. Given just
Klotski's tray, it begins:

    Goals tried:  20
    Mirrored:     43
    Best goal:    120 moves

    Goal 1: 120 moves

        ....
        .EE.
        ....
        ....
        ....

Each picture can be pasted under `goal:`. After the list comes the ordinary report for goal 1.

Of the goals that are the same puzzle flipped left to right, top to bottom or both, only the one
whose added block comes first in reading order is tried. The rest are counted as `Mirrored`. A flip
has to leave the walls and the set of blocks as they were. Blocks can't be turned over, so an L
needs its mirror image among the blocks, or the flipped goal is another puzzle and is tried too.

Both limits apply to each goal afresh. A goal whose run is incomplete or cut short is counted as
`Unfinished`, and its par is listed as `at least` so much. The best goal's par is then unknown.

## Options
| Option | Default | What it does |
|-|-|-|
| `--count moves` or `steps` | moves | A move slides one block any distance, and a step by one cell |
| `--families N` | 3 | Shows the N hardest families |
| `--starts N` | 2 | Shows N of each family's hardest starts |
| `--all` | | Also maps the families that can't be solved |
| `--family-limit N` | 20000000 | Labels a larger family incomplete, and gives it no start |
| `--survey-limit N` | 100000000 | Begins no more families after looking at N arrangements, or N dead ends in a jigsaw with no catalog |
| `--find-goal` | | Adds one block to the goal in every way, and ranks those goals |
| `--blocks LABELS` | all | With `--find-goal`, tries only the shapes of these blocks, as in `BE` |
| `--goals N` | 5 | With `--find-goal`, lists the N hardest goals |

It exits with 0 after any report, even an incomplete one, with 1 for a mistake in the puzzle or if
there's no goal to try, with 2 for a wrong option or a file that can't be read, and with 3 if the
report can't be written.

## Speed
| Puzzle | What it has | Time | Memory |
|-|-|-|-|
| puzzles/deep.txt | a family of a million among 20,000 small ones | 0.2 s | 30 MB |
| puzzles/crowded.txt | a family of 12 million | 1.1 s | 90 MB |
| puzzles/vast.txt | a family over the limit among 472,000 small ones | 3.5 s | 110 MB |

Those are for four cores with AVX-512. With only AVX2, it takes about twice as long. Trays that ran
into both default limits took up to 20 s and 1.1 GB at 6 by 6, and 40 s and 3.5 GB at larger sizes.

A crowded tray takes about as long whichever way up it's drawn, since its blocks are laid out in
whichever of the eight ways seems easiest. Random jigsaws of up to 64 cells that took under a second
their best way up took under a second more any other way. What remains slow:

- **A jigsaw that's hard every way up.** If its catalog would need over two million part-filled
  trays, its blocks are laid out one arrangement at a time, as drawn. That takes 10 to 25 s, and is
  usually cut short. It's likeliest with a dozen or more different shapes in a large tray, or with
  `--all`. A higher `--survey-limit` lets it go on for longer.
- **A family of millions in a wide, crowded tray,** which is searched as it's drawn. That has taken
  twice as long as in the same tray drawn tall.

`--find-goal` makes its runs one after another, so it takes about as long as they would by hand, or
a little less, and the memory of the largest, plus up to 50 MB in the trays that were measured. With
no block in the goal, Klotski's 20 goals take 0.3 s, and crowded.txt's 25 take 28 s. deep.txt's
blocks allow no flip, and its 139 take 22 s. A mirrored goal costs next to nothing.

- A **catalog** (src/catalog.stet) turns an arrangement's two words into a number, so the flat table
  needs only a bit or two for each. If there's no catalog, because the tray has more than 2^36
  arrangements or is too intricate a jigsaw, the table holds the two words, which is slower.
- The **seeds** that searches begin from have a catalog of their own (src/seed_catalog.stet). If it
  drags on, a sample of each way up is tried (src/effort.stet), and it may be begun again in an
  easier one. The searches, and so the pictures and moves, stay the way up that was drawn.
- The **slider** (src/slider.stet) expands eight arrangements at once, and leaves out slides that are
  sure to lead somewhere that's been found already.
- **Scouts** (src/scout.stet) search the small families on all cores, and their journals are replayed
  in order. So the report doesn't depend on the number of cores.
- **Bottlenecks** (src/bottlenecks.stet) are looked for from both ends of a solution, so the work
  follows the smaller side of each. If both sides have millions of arrangements, each start that's
  shown takes seconds or more, and neither limit counts that.

## What's proved
The rules of sliding are stated in src/rules.stet, apart from the code that searches. The proofs
begin with the puzzle as it was read, and end with the survey that's handed to the printer
(`run_survey` in src/survey.stet). They're about the code that really runs, on any number of cores.
For every report, even one that is incomplete or cut short:

- **A start's par is its true shortest distance** to any solved position. So is the par of the drawn
  arrangement, and if that's called unsolvable, it is.
- **No arrangement of a ranked family is farther from the goal than its starts.** Its counts of
  arrangements, of solved ones and of hardest starts are right, and no start is shown twice in it.
- **A finished family is whole,** whether the main search or a scout mapped it. It has just what
  sliding can reach, and each arrangement once.
- **A family over the limit gets no start,** and no count over the limit goes into the totals. Each
  arrangement that's pictured under `Incomplete` really is in a family over the limit. That isn't
  proved of the `As drawn` line, when it says that the family is incomplete.
- **A solution can be played.** Each move slides one block, a cell at a time, and never onto a wall
  or another block. It ends solved, in par.
- **The bottlenecks are exact.** Every solution, however long, crosses each of them, and none is
  left out.
- **The two words depend only on which shape lies where,** so exchanging blocks of one shape gives
  the same arrangement.

Those rules are about the families that are shown. It's only tested that every family is found, that
the hardest are the ones shown, and that a run says so when it's unfinished. So the puzzle's
`Hardest par` and its totals aren't proved, and neither is `Best goal` below.

With `--find-goal` (src/goals.stet, src/mirrors.stet and src/goal_ranking.stet):

- **The goals tried and mirrored add up** to all the goals of the kind that was asked for, and
  identical blocks add none to that number. Each of those goals is tried, or is a mirror image of
  one that is. That none is tried or listed twice is only tested.
- **No two listed goals are mirror images,** under the flips that count for this puzzle. Finding
  which flips count is only tested, and so is that a mirrored goal is no harder than the one tried.
- **A listed goal has the par that an ordinary run on it gives,** and some start really is that far
  from it. That its picture reads back as the same goal is only tested.
- **Higher pars come first,** and no goal that's tried gives a higher par than goal 1. The report
  after the list is goal 1's.
- **`Unfinished` counts every run that says it's incomplete or cut short.**

**A drawing is refused if its rows' indents differ** (`Drawing.parse` in src/drawing.stet). Finding
each row's indent, and naming the right line, are only tested.

The longer proofs are in src/proofs/. The one that sleeping slides can be left out is about
src/trail.stet, a record of a search that exists only in proofs.

## What's checked as it runs
The proofs lean on these checks. If one failed, the program would stop with no report. That none
ever fails, that every search ends, and how long it takes, are only tested.

- The slider's tables allow just the right steps, for every shape in every place.
- A catalog's links lead where its choices do.
- A search begins from a legal arrangement.
- The search from the goal finds as many arrangements as the family has. It's proved from this that
  it finds the very same ones.
- There's always a move that lowers the par, and a solution never crosses itself or passes the goal.

## What's only tested
- **Reading a puzzle and the options:** which blocks have the same shape, the goal and that it lies
  in the tray, and the places where a shape can lie. It's proved that those places are on the floor,
  but not that they're all there, or that none wraps around a side. The proved rules rely on these.
- **Meeting each family exactly once:** listing the seeds that searches begin from, turning them, the
  catalog of solved positions, replaying the scouts' journals, and giving up on a family that's been
  met. So it's only tested that each family over the limit gets its label, that the drawn
  arrangement's par is given whenever its family is within the limit, and that the totals are the
  same whichever way up a tray is drawn.
- **Choosing an easy way up.** That's a guess, which can cost time or leave a run cut short.
- **Ranking the families,** and passing over those that a scout says are too shallow to be ranked.
- **The list of goals:** which ones follow the first, the order of ties, which of a set of mirror
  images is kept, and which of its shape's spare labels the added block takes.
- **The survey limit,** and the line that says it was reached.
- **Printing:** the figures, the pictures, the blocks' labels, the words for each move, and the count
  of incomplete arrangements that aren't drawn.

Surveys of random small trays are compared with a slow, plain model (src/model.tests), and the
printed solutions are played on it, through the printed bottlenecks. Larger and more crowded trays
are compared with a plain version of the survey (src/plain.tests) under random limits. A tray has to
give the same report when identical blocks are exchanged, and the same families when it's turned.
Klotski and Dad's Puzzler give their published pars. Scripts check a family of 2.7 million, that a
bottleneck beside the goal is found quickly, and that the large puzzles' reports are the same, byte
for byte, as before the program was tuned.

A random jigsaw that finishes one way up under a low limit has to finish all eight ways up under a
higher one, with the same figures. A script does the same for six large puzzles under the default
limits. Files with random space around their rows have to be read as drawn, or refused at the right
line.

The goals of random small trays, and their ranking, are compared with the model too. Some of the
trays are symmetric, or nearly so, and the model solves the mirrored goals as well, to check that no
par is lost. The report is compared with runs on each goal's picture under random limits, and a
script does the same for Klotski's 20 goals and their 43 mirror images.
