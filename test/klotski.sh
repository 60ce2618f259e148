#!/bin/sh
# Runs the built program, $PROGRAM, on Klotski, whose figures have been published.
set -eu
. "$(dirname "$0")/helpers.sh"
klotski="$(dirname "$0")/../puzzles/klotski.txt"

"$PROGRAM" "$klotski" > out
expect_line out 'As drawn:     par 81 moves'
expect_line out 'Hardest par:  93 moves'

"$PROGRAM" --count steps < "$klotski" > out
expect_line out 'As drawn:     par 116 steps'
expect_line out 'Hardest par:  126 steps'

code=0
"$PROGRAM" "$klotski" > /dev/full 2> err || code=$?
[ "$code" = 3 ] || { echo "a lost report should exit with 3, not $code"; exit 1; }
