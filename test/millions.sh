#!/bin/sh
# Runs the built program, $PROGRAM, on a family of millions.
#
# Twelve small blocks in 24 cells have 24-choose-12 arrangements, which are all one family. The goal
# is the bottom half. The top half is 36 steps from it, but a start that's heaped in a top corner
# takes more, since its blocks go sideways too. The pars were confirmed by a separate, plain search.
set -eu
. "$(dirname "$0")/helpers.sh"
printf '%s\n' tray: a.b. .c.d e.f. .g.h i.j. .k.l goal: .... .... .... abcd efgh ijkl > puzzle

"$PROGRAM" puzzle --count steps --family-limit 2704156 > out
expect_line out 'Family 1: 2,704,156 arrangements, 1 solved, 12 hardest starts'
expect_line out 'As drawn:     par 18 steps'
expect_line out 'Hardest par:  38 steps'
expect_line out '  Start 1.1: par 38 steps'
expect_line out '    No bottlenecks'

"$PROGRAM" puzzle --count steps --family-limit 2704155 > out
expect_line out 'Hardest par:  unknown'
expect_line out '    incomplete'
if grep -q 'Start ' out; then echo "an incomplete family was given a start"; exit 1; fi
