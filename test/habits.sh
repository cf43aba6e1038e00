#!/bin/sh
# Finds the habits in far more than a page of work, by a pupil whom awk plays without the program's
# help.
set -eu
pupil=$(cat "$(dirname "$0")/pupil.awk")

# Each habit is on for a third of the problems, so right answers outvote it.
awk "$pupil"'
BEGIN {
  srand(4)
  for (line = 0; line < 5000; line++) {
    a = 5000 + int(rand() * 5000); b = 10 + int(rand() * 4000)
    difference = rand() * 3 < 1 ? smaller_from_larger(a, b) : a - b
    product = rand() * 3 < 1 ? forgets_shift(a, b) : a * b
    wrong += (difference != a - b) + (product != a * b)
    printf "%d - %d = %d\n%d x %d = %d\n", a, b, difference, a, b, product
  }
  printf "%d,%03d", wrong / 1000, wrong % 1000 > "wrong"
}' > page
headline="2 habits explain $(cat wrong) of $(cat wrong) wrong answers."
"$PROGRAM" habits --all --confirm 10 page > out
test "$(head -n 1 out)" = "$headline"
grep -qx '  smaller-from-larger' out
grep -qx '  forgets-shift' out
test "$(sed -n '/^To confirm/,$p' out | wc -l)" -eq 22
"$PROGRAM" diagnose page > out
test "$(tail -n 1 out)" = "Try \`misstep habits\`: $headline"

# Each of these has a fault of its own, 21 of subtracting or dividing and 19 of adding or
# multiplying. With each answer given twice, every choice of three of each kind ties.
sed p > page <<'END'
9900 - 251 = 7649
3916 - 621 = 2395
1865 - 884 = 1001
9213 - 6593 = 3720
9565 - 492 = 73
8101 - 189 = 8088
9554 - 778 = 1774
5091 - 206 = 5085
3762 - 307 = 3405
8530 - 7984 = 554
4103 - 988 = 3215
5902 - 2979 = 2833
9703 - 905 = 87108
8621 x 686 = 8341506
6193 x 678 = 49544
6332 x 247 = 2564004
7100 x 718 = 113600
9902 x 464 = 4241428
3610 x 319 = 1780690
7135 x 591 = 35775
9006 x 210 = 270180
3050 x 497 = 14934850
2848 x 324 = 8111116152
6996 x 236 = 1539956
2779 x 545 = 1612115
8127 x 450 = 365715
1082 x 953 = 31146
4781 x 207 = 1037477
1602 x 287 = 459664
4635 / 11 = 124 r 4
8984 / 55 = 163
3574 / 94 = 30 r 4
8577 / 66 = 12963
5916 + 743 = 13346
8050 / 79 = 11 r 71
5960 / 59 = 100
6955 / 69 = 10 r 55
base 8
216375 / 32 = 5372 r 51
base 60
25:27:29 x 17:53 = 4:43:44:19:37
57:15:15 + 47:59:48 = 1:04:74:63
END
"$PROGRAM" habits page > out
test "$(head -n 1 out)" = '6 habits explain 12 of 80 wrong answers.'
grep -q "^  and $((1330 * 969 - 5)) more," out
