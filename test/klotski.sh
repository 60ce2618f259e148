#!/bin/sh
# Runs the built program, $PROGRAM, on Klotski, whose figures have been published.
set -eu
klotski="$(dirname "$0")/../puzzles/klotski.txt"

expect_line() {
  grep -qxF -- "$1" out || { echo "expected '$1', but got:"; head -n 12 out; exit 1; }
}

"$PROGRAM" "$klotski" > out
expect_line 'As drawn:     par 81 moves'
expect_line 'Hardest par:  93 moves'

"$PROGRAM" --count steps < "$klotski" > out
expect_line 'As drawn:     par 116 steps'
expect_line 'Hardest par:  126 steps'

code=0
"$PROGRAM" "$klotski" > /dev/full 2> err || code=$?
[ "$code" = 3 ] || { echo "a lost report should exit with 3, not $code"; exit 1; }
