#!/bin/sh
# Plays a whole career through the built program, $PROGRAM, in an empty folder.
set -eu

for season in 1 2 3 4 5; do printf 'play 7\nplay 7\nnext\n'; done > orders
"$PROGRAM" --seed 1 < orders > out
test "$(grep -c '^Final table' out)" = 5
grep -q 'Your five seasons are up' out
