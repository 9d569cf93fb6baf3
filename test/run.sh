#!/bin/sh
# Runs the built program, $PROGRAM, on the sample plan.
set -e

sample="$(dirname "$0")/../examples/tobago-cays.plan"

"$PROGRAM" "$sample" > cards.txt
test "$(grep -c '^Outbound' cards.txt)" = 4
test "$(grep -c '^Return' cards.txt)" = 4
test "$(grep -c 'WARNING' cards.txt)" = 2
test "$(grep -c 'WARNING: Newlands Reef' cards.txt)" = 2

"$PROGRAM" -o saved.txt "$sample"
cmp cards.txt saved.txt

code=0
"$PROGRAM" missing 2> error || code=$?
test "$code" = 2
grep -q 'no such file' error
