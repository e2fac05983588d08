#!/bin/sh
# Plays a whole career through the built program, $PROGRAM, a season at a sitting. Then works out
# each final table again from the results that were printed.
set -eu

for season in 1 2 3 4 5; do
  printf 'coach\nplay 7\nplay 7\nnext\n' | "$PROGRAM" --seed 1 --save game > out
  awk -F '  +' '
    function count(club, ours, theirs) {
      scored[club] += ours; conceded[club] += theirs
      if (ours > theirs) won[club]++; else if (ours == theirs) drawn[club]++; else lost[club]++
    }
    /^$/ { block = "" }
    block == "results" {
      split($3, goals, "-")
      count($2, goals[1] + 0, goals[2] + 0); count($4, goals[2] + 0, goals[1] + 0)
      if (met[$2, $4]++ == 0) fixtures++
    }
    block == "table" && $2 != "Club" {
      club = $3
      if ($4 == 14 && $5 == won[club] + 0 && $6 == drawn[club] + 0 && $7 == lost[club] + 0 &&
        $8 == scored[club] && $9 == conceded[club] && $10 + 0 == $8 - $9 && $11 == 3 * $5 + $6) rows++
    }
    /^Results, week/ { block = "results" }
    /^Final table/ { block = "table" }
    END { if (fixtures != 56 || rows != 8) { print fixtures " fixtures, " rows " right rows"; exit 1 } }
  ' out
done

grep -q 'Your five seasons are up' out

# A very long line, and bytes that aren't text, are just mistakes.
{ head -c 1000000 /dev/zero | tr '\0' x; printf '\n\377\376\ntable\n'; } | "$PROGRAM" > out
test "$(grep -c "no command" out)" = 2
grep -q 'Nether Wallop  *0  0  0' out

# A link may lead to where the save will be.
ln -s kept link
"$PROGRAM" --save link < /dev/null > out
test -s kept
