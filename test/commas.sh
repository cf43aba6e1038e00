#!/bin/sh
# Prints far more than a page of work with --commas, and types the printed answers back in.
set -eu
pupil=$(cat "$(dirname "$0")/pupil.awk")

# This pupil takes the smaller digit from the larger in half of the problems.
awk "$pupil"'
BEGIN {
  srand(5)
  for (line = 0; line < 10000; line++) {
    a = 5000000 + int(rand() * 5000000); b = 10 + int(rand() * 10 ^ (2 + line % 5))
    printf "%d - %d = %d\n", a, b, (line % 2 ? smaller_from_larger(a, b) : a - b)
  }
}' > page

squeezed() { tr -d , < "$1" | tr -s ' '; }

for command in diagnose habits; do
  "$PROGRAM" "$command" --all page > plain
  "$PROGRAM" "$command" --all --commas page > grouped
  squeezed plain > expected
  squeezed grouped | cmp - expected

  awk '/^  line / { print $3, $4, $5, $6, $7 }' grouped > typed
  number='[1-9][0-9]{0,2}(,[0-9]{3})*'
  test "$(grep -cE "^$number - $number = $number\$" typed)" -eq 10000
  "$PROGRAM" "$command" --all typed | cmp - plain
done

# A number may have any length.
nines=$(awk 'BEGIN { for (group = 0; group < 10000; group++) printf ",999" }')
"$PROGRAM" work "9$nines" + 1 --commas > out
test "$(head -n 1 out)" = "9$nines + 1 = 10$(echo "$nines" | tr 9 0)"
