#!/bin/sh
# Runs the built program, $PROGRAM, on the sample plan.
set -e

sample="$(dirname "$0")/../examples/tobago-cays.plan"

"$PROGRAM" --text "$sample" > cards.txt
test "$(grep -c '^Outbound' cards.txt)" = 4
test "$(grep -c '^Return' cards.txt)" = 4
test "$(grep -c 'WARNING' cards.txt)" = 2
test "$(grep -c 'WARNING: Newlands Reef' cards.txt)" = 2

"$PROGRAM" -o cards.html "$sample"
test "$(grep -c '<svg' cards.html)" = 8
test "$(grep -c 'WARNING: Newlands Reef' cards.html)" = 2

code=0
"$PROGRAM" missing 2> error || code=$?
test "$code" = 2
grep -q 'no such file' error
