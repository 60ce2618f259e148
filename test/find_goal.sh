#!/bin/sh
# Runs the built program, $PROGRAM, to find Klotski's hardest goal, and pastes each listed goal back.
set -eu
sed '/^goal:/,$d' "$(dirname "$0")/../puzzles/klotski.txt" > tray

expect_line() {
  grep -qxF -- "$2" "$1" || { echo "expected '$2', but got:"; head -n 12 "$1"; exit 1; }
}

"$PROGRAM" tray --find-goal --goals 63 > found
expect_line found 'Goals tried:  63'
expect_line found 'Best goal:    120 moves'

for rank in $(seq 63); do
  { cat tray; echo goal:; grep -A 6 "^Goal $rank: " found | tail -n 5; } > puzzle
  "$PROGRAM" puzzle > "by_hand.$rank"
  expect_line "by_hand.$rank" "Hardest par:  $(sed -n "s/^Goal $rank: //p" found)"
done

sed '1,/^Report for goal 1:$/d' found | tail -n +2 | cmp - by_hand.1

code=0
"$PROGRAM" tray --find-goal > /dev/full 2> err || code=$?
[ "$code" = 3 ] || { echo "a lost report should exit with 3, not $code"; exit 1; }
