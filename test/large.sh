#!/bin/sh
# Diagnoses far more than a page of work, by a pupil whom awk plays without the program's help.
set -eu
pupil=$(cat "$(dirname "$0")/pupil.awk")

# This pupil takes the smaller digit from the larger, and forgets to shift the rows of a product.
awk "$pupil"'
BEGIN {
  srand(1)
  for (line = 0; line < 5000; line++) {
    a = 5000 + int(rand() * 5000); b = 10 + int(rand() * 4000)
    printf "%d - %d = %d\n%d x %d = %d\n", a, b, smaller_from_larger(a, b), a, b, forgets_shift(a, b)
  }
}' > page
"$PROGRAM" diagnose page > out
head -n 1 out | grep -q '^2 faults explain .*, and 10,000 of 10,000 in all\.$'
grep -qx '  smaller-from-larger' out
grep -qx '  forgets-shift' out

# A long division is the slowest kind of problem, since most of the faults can act in it.
awk 'BEGIN {
  srand(2)
  for (column = 0; column < 90; column++) printf "%s%d", (column == 60 ? " / " : ""), 1 + int(rand() * 9)
  print " = 1"
}' > page
"$PROGRAM" diagnose --all page > out
grep -q '^Line 1: ' out

# This pupil works in minutes and seconds, and writes each column's whole sum or product.
awk 'BEGIN {
  srand(3)
  print "base 60"
  for (line = 0; line < 5000; line++) {
    a = 1 + int(rand() * 59); b = int(rand() * 60); c = 1 + int(rand() * 59); d = int(rand() * 60)
    printf "%d:%02d + %d:%02d = %d:%02d\n", a, b, c, d, a + c, b + d
    printf "%d:%02d x %d = %d:%02d\n", a, b, c, a * c, b * c
  }
}' > page
"$PROGRAM" diagnose page > out
head -n 1 out | grep -q '^2 faults explain .*, and 10,000 of 10,000 in all\.$'
grep -qx '  writes-whole-sum' out
grep -qx '  times-writes-whole' out
