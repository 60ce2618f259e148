#!/bin/sh
# Runs the built program, $PROGRAM, on the trays that it was tuned for. Each checksum is of the whole
# report that the program wrote before it was tuned.
set -eu
puzzles="$(dirname "$0")/../puzzles"

expect_report() {
  checksum=$1 puzzle=$2
  shift 2
  "$PROGRAM" "$puzzles/$puzzle" "$@" > out
  [ "$(cksum < out)" = "$checksum" ] || { echo "$puzzle $* has another report:"; head out; exit 1; }
}

expect_report '2515874629 2165' crowded.txt
expect_report '2991900934 25120' deep.txt
expect_report '148638127 14574' deep.txt --all --count steps
expect_report '2580653676 14966' deep.txt --family-limit 50000 --survey-limit 900000
expect_report '1195854211 19346' vast.txt

# A low family limit leaves 506,515 arrangements incomplete.
"$PROGRAM" "$puzzles/vast.txt" --family-limit 10 | tail -n 2 > out
printf '\n    and 506,495 more\n' | cmp - out
