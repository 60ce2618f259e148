# Notes

## Open questions
None.

## Rules that must always hold
1. A start's stated par is its true shortest distance to any solved position.
2. No arrangement of a family is farther from the goal than its hardest starts.
3. Exchanging identical blocks never makes a new puzzle, or a new goal.
4. A family too large to finish is labeled incomplete and given no hardest start.
5. I can play a printed solution in my tray: no block crosses a wall or another block, and it ends
   solved, in par.
6. Every solution crosses each listed bottleneck, and no such position is left out.
7. When the best goal's par is stated as known, no goal of the kind that I asked for has a harder
   start, whether it was tried or mirrored.
8. If I paste a listed goal into my puzzle and run it with the same options (less `--find-goal`,
   `--blocks` and `--goals`), I get the par that was listed.
9. No two listed goals are the same puzzle seen in a mirror.
10. The goals tried and the goals mirrored add up to all the goals of the kind that I asked for.
11. A drawing whose rows are indented unequally is never read as a puzzle.
12. A finished run gives the same totals and pars, however I flip or turn my drawings.
13. A run that may have missed a family says so.

## Other rules
These are the ones that neither SPEC.md nor README.md gives.

### Blocks and drawings
- One block moves at a time, so blocks that could only slide together are stuck.
- Two blocks have the same shape only if they lie the same way, and a mirror image of an arrangement
  is another arrangement.
- Of a drawing's mistakes, an unequal indent is named first, at the first row that differs from the
  top one. A row of walls counts. Headings, blank lines, comments and space after a row don't.

### The report
- Families are ranked by par, then by size. One in which everything is solved has no start to show.
- Of the families that can't be solved, only the drawn arrangement's is mapped, unless `--all` is
  given.
- In each start, identical blocks take their labels in reading order, and keep them through its
  solution. So a block with another label than the goal's may end up in the goal's place.
- The start and the solved position aren't listed as bottlenecks.
- A crowded tray's families may be met in the order of the tray flipped or turned. That order
  decides ties between families and between starts, and which families a run has reached when it's
  cut short. So a `--survey-limit` that's within one family of the total can be enough one way up
  and not another. The same file and options always give the same report.

### The limits
- `--survey-limit` counts the arrangements of every search, even one that gives up, and each new
  search of the same family. So one huge family can use it all before any small one is begun, and a
  lower `--family-limit` doesn't always help. Dead ends in laying out the blocks are counted apart
  from those arrangements, and only if the seeds have no catalog.
- If any family is incomplete, even one that couldn't be solved, or the run is cut short, the
  puzzle's hardest par is reported as unknown. The finished families still get their starts.
- One huge family may be listed as incomplete more than once, if it was entered at places too far
  apart for the searches to meet. So `and 506,495 more` counts arrangements, and not families.

### Finding a goal
- Comments under `goal:` count as nothing, but a drawing there that's all walls is refused.
- A shape is tried in each place that's on the floor and clear of the drawn goal's blocks, even
  where the other blocks can't be packed around it.
- A flip counts only if it leaves the walls as they were, and each shape has as many blocks as its
  mirror image has. Whole goals are then compared, by shape and place. Labels, a frame of walls and
  where the tray's blocks are drawn don't matter.
- Of the goals that mirror one another and that `--blocks` asked for, only the first in the order
  for ties is run, even if its run is unfinished. The others count as mirrored, and not as tried or
  unfinished.
- The drawn goal's blocks keep their labels. The added one takes its shape's first label that the
  drawn goal doesn't use: digits, then capitals, then small letters.
- In `--blocks`, any label of a shape stands for it, and repeats don't matter. Of several labels
  that aren't in the tray, the first is named.
- A goal whose run shows no start has no par and isn't listed. It still counts as tried, and if its
  run is unfinished, it counts as unfinished and makes the best goal's par unknown.
- Higher pars come first, finished or not. Ties go by the added block's cells, listed in reading
  order and compared as words are in a dictionary.
