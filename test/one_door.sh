#!/bin/sh
# Runs the built program, $PROGRAM, on a family of five million with a bottleneck beside the goal.
#
# Twelve small blocks have to fill a room that has one door, so the last step is always the same.
# The report takes seconds. Going through the family again for each start would take minutes.
set -eu
printf '%s\n' tray: 'abcd#....' 'efgh.....' 'ijkl#....' \
  goal: '....#abcd' '.....efgh' '....#ijkl' > puzzle

timeout 60 "$PROGRAM" puzzle --starts 90 > out || { echo "no report within a minute"; exit 1; }

expect_lines() {
  [ "$(grep -cxF -- "$2" out)" = "$1" ] || { echo "expected '$2' $1 times"; exit 1; }
}

# One start fills the other room, so its first step is forced too.
expect_lines 89 '    during 12'
expect_lines 1 '    during 1    during 12'
