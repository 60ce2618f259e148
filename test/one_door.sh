#!/bin/sh
# Runs the built program, $PROGRAM, on a family of a million with a bottleneck beside the goal.
#
# Ten small blocks have to fill a room that has one door, so the last step is always the same. The
# report takes seconds. Going through the family again for each start would take minutes.
set -eu
room='abcde#...... fghij.......'
printf '%s\n' tray: $room goal: $room > puzzle

timeout 60 "$PROGRAM" puzzle --starts 300 > out || { echo "no report within a minute"; exit 1; }

count=$(grep -cxF '    during 10' out || true)
[ "$count" = 300 ] || { echo "$count of 300 starts have the door as their bottleneck"; exit 1; }
