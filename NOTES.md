# Notes

## Open questions
SPEC.md leaves these open. Each has the answer that the program gives today.
- **What is one move?** One block slid any distance, around corners too, as published pars count
  it. `--count steps` counts each cell of travel instead.
- **Does "every solution" mean the shortest ones, or all?** All, however long. A bottleneck may
  fall in the middle of a move. The start and the solved position aren't listed as bottlenecks.
- **What is "too large to finish"?** More arrangements than `--family-limit`. Each family has the
  table to itself, and the search goes outward from all of that family's solved positions together.
- **May a huge family crowd out the small ones?** Yes. Searches that give up count toward
  `--survey-limit`, so one huge family can use it all before any small one is begun. The report then
  says that it was cut short. A lower `--family-limit` doesn't always help, since each new search of
  the huge family counts too.
- **Does the flat table have to hold the two words themselves?** No. The search's queue holds them,
  and where it can, the table has just a bit or two at an index that's worked out from them.
- **May a run go on forever?** No. It begins no more families once it has looked at `--survey-limit`
  arrangements, or met that many dead ends in laying out the blocks, and says that it was cut short.
- **Are families that can't be solved mapped too?** Only the drawn arrangement's, unless `--all` is
  given, since they have no start to offer.
- **May blocks be turned or flipped?** No. Two blocks have the same shape only if they lie the same
  way, and a mirror image of an arrangement is another arrangement.

## Rules that must always hold
1. A start's stated par is its true shortest distance to any solved position.
2. No arrangement of a family is farther from the goal than its hardest starts.
3. Exchanging identical blocks never makes a new puzzle.
4. A family too large to finish is labeled incomplete and given no hardest start.
5. I can play a printed solution in my tray: no block crosses a wall or another block, and it ends
   solved, in par.
6. Every solution crosses each listed bottleneck, and no such position is left out.

## Other rules
- One block moves at a time, so blocks that could only slide together are stuck.
- A block's cells have to be joined by their sides, and the goal has to repeat the tray's walls.
- Families are ranked by par, then by size. One in which everything is solved has no start to show.
- In each start, identical blocks take their labels in reading order, and keep them through its
  solution. So a block with another label than the goal's may end up in the goal's place.
- If any family is incomplete, or the survey is cut short, the puzzle's hardest par is reported as
  unknown, even if that family couldn't be solved. The finished families still get their starts.
- One huge family may be listed as incomplete more than once, if it was entered at places too far
  apart for the searches to meet. Each is drawn, so a very low `--family-limit` can print thousands.
