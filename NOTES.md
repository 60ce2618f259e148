# Notes

## Open questions
None.

## Rules that must always hold
1. A start's stated par is its true shortest distance to any solved position.
2. No arrangement of a family is farther from the goal than its hardest starts.
3. Exchanging identical blocks never makes a new puzzle, or a new goal.
4. A family too large to finish is labeled incomplete and given no hardest start.
5. I can play a printed solution in my tray: no block crosses a wall or another block, and it ends
   solved, in par.
6. Every solution crosses each listed bottleneck, and no such position is left out.
7. When the best goal's par is stated as known, no goal of the kind that I asked for has a harder
   start, whether it was tried or mirrored.
8. If I paste a listed goal into my puzzle and run it with the same options (less `--find-goal`,
   `--blocks` and `--goals`), I get the par that was listed.
9. No two listed goals are the same puzzle seen in a mirror.
10. The goals tried and the goals mirrored add up to all the goals of the kind that I asked for.
11. A drawing whose rows are indented unequally is never read as a puzzle.
12. A finished run gives the same totals and pars, however I flip or turn my drawings.
13. A run that may have missed a family says so.

## Other rules
- A move is one block slid any distance, around corners too, as published pars count it.
- One block moves at a time, so blocks that could only slide together are stuck.
- Blocks are never turned or flipped. Two have the same shape only if they lie the same way, and a
  mirror image of an arrangement is another arrangement.
- A block's cells have to be joined by their sides, and the goal has to repeat the tray's walls.
- Of a drawing's mistakes, an unequal indent is named first, at the first row that differs from the
  top one. A row of walls counts. Headings, blank lines, comments and space after a row don't.
- "Every solution" means all of them, however long. A bottleneck may fall in the middle of a move.
  The start and the solved position aren't listed as bottlenecks.
- Families are ranked by par, then by size. One in which everything is solved has no start to show.
- Of the families that can't be solved, only the drawn arrangement's is mapped, unless `--all` is
  given.
- In each start, identical blocks take their labels in reading order, and keep them through its
  solution. So a block with another label than the goal's may end up in the goal's place.
- A family is too large to finish if it has more arrangements than `--family-limit`. Each family has
  the table to itself, and the search goes outward from all of its solved positions together.
- The flat table needn't hold the two words themselves. The search's queue holds them, and where it
  can, the table has just a bit or two at an index that's worked out from them.
- A run begins no more families once it has looked at `--survey-limit` arrangements, or met that
  many dead ends in laying out the blocks, and says that it was cut short. Dead ends count only if
  the tray has no catalog of the arrangements that searches begin from.
- A crowded tray's families may be met in the order of the tray flipped or turned. That order
  decides ties between families and between starts, and which families a run has reached when it's
  cut short. So a `--survey-limit` that's within one family of the total can be enough one way up
  and not another. The same file and options always give the same report.
- Searches that give up count toward `--survey-limit`, so one huge family can use it all before any
  small one is begun. A lower `--family-limit` doesn't always help, since each new search of the
  huge family counts too.
- Neither limit counts the search for bottlenecks.
- If any family is incomplete, or the survey is cut short, the puzzle's hardest par is reported as
  unknown, even if that family couldn't be solved. The finished families still get their starts.
- One huge family may be listed as incomplete more than once, if it was entered at places too far
  apart for the searches to meet. So `and 506,495 more` counts arrangements, and not families.

With `--find-goal`:
- A `goal:` heading with nothing under it is a goal with no block. Comments count as nothing, but a
  drawing that's all walls is refused.
- Each goal is the drawn one and one more block, of a shape that has one to spare, on the floor and
  clear of the drawn goal's blocks. Each such shape in each such place is one goal, even where the
  other blocks can't be packed around it.
- Two goals repeat each other if a flip turns one into the other, and leaves the walls and the set
  of blocks as they were. The flips are left to right, top to bottom, and both at once. Whole goals
  are compared, by shape and place. Labels, a frame of walls and where the tray's blocks are drawn
  don't matter.
- A flip counts only if each shape has as many blocks as its mirror image has. So with an L and no
  mirror image of it, two goals that look like mirror images are different puzzles, and both are
  tried.
- Of the goals that repeat one another, only the first in the order for ties is run, even if its run
  is unfinished. The others count as mirrored, and not as tried or unfinished.
- A goal is never left out for a mirror image that `--blocks` didn't ask for.
- The drawn goal's blocks keep their labels. The added one takes its shape's first label that the
  drawn goal doesn't use: digits, then capitals, then small letters.
- In `--blocks`, any label of a shape stands for it, and repeats don't matter. A shape with none to
  spare adds no goal. Of several labels that aren't in the tray, the first is named.
- A goal's par is the hardest that an ordinary run on it finds, with both limits afresh. It's
  unfinished if that run is incomplete or cut short. If the run shows no start, the goal has no par
  and isn't listed, but it still counts as tried, and as unfinished if it is.
- Higher pars come first, finished or not. Ties go by the added block's cells, listed in reading
  order and compared as words are in a dictionary.
- If any goal that's tried is unfinished, listed or not, the best goal's par is reported as unknown.
- The search takes no longer than a run by hand for each goal that's tried, and about the memory of
  the largest.
