#!/bin/sh
# Runs the built program, $PROGRAM, to find Klotski's hardest goal, and pastes each listed goal back,
# as it's listed and in each mirror.
set -eu
. "$(dirname "$0")/helpers.sh"
cp "$(dirname "$0")/../puzzles/klotski_tray.txt" tray

"$PROGRAM" tray --find-goal --goals 63 > found
expect_line found 'Goals tried:  20'
expect_line found 'Mirrored:     43'
expect_line found 'Best goal:    120 moves'

as_listed() { cat; }
left_to_right() { sed -E 's/(.)(.)(.)(.)$/\4\3\2\1/'; }
top_to_bottom() { tac; }
both() { left_to_right | top_to_bottom; }

for rank in $(seq 20); do
  for flip in as_listed left_to_right top_to_bottom both; do
    grep -A 6 "^Goal $rank: " found | tail -n 5 | "$flip" > goal
    { cat tray; echo goal:; cat goal; } | "$PROGRAM" > "$flip.$rank"
    expect_line "$flip.$rank" "Hardest par:  $(sed -n "s/^Goal $rank: //p" found)"
    paste -s goal >> pasted
  done
done

[ "$(sort -u pasted | wc -l)" = 63 ] || { echo "the goals and their images should be all 63"; exit 1; }
sed '1,/^Report for goal 1:$/d' found | tail -n +2 | cmp - as_listed.1

code=0
"$PROGRAM" tray --find-goal > /dev/full 2> err || code=$?
[ "$code" = 3 ] || { echo "a lost report should exit with 3, not $code"; exit 1; }
