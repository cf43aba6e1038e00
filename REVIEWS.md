# Reviews
The owner has since decided gaps 1, 2, 6, 7 and 8. README.md and NOTES.md give the rules that now hold.

## 2027-01-07, after `--commas`
**No bug was found.**

### What was tried
- 8,000 drawn pages of all four operations, in 21 bases from 2 to 1,000,000, with up to four faults on always or only at times. Their answers came from `work`, half of them with commas, and went through `diagnose` and `habits`, with and without `--commas`. Every answer was read back, and every pupil who kept to one method was fully explained. The option changed only commas and spaces. The correct answers agreed with separate arithmetic, and no confirming problem was on the page or had the correct answer as its suspected one.
- Odd text: comments that aren't UTF-8, two files joined, UTF-16, misplaced commas, Unicode spaces and digits, X and R as digits, zeros, and a report piped back in. Each was read rightly or pointed out.
- A folder or a missing file as the page, closed input, full or closed output, and bad options. Each gave a message.
- Sixteen workings read by eye, with zeros, lost leftovers, whole sums and large bases.
- Sizes: 3,000 answers with mixed faults took under 0.1 s, 10,000 long divisions 2 s, 1,000 digits times 1,000 digits 3 s, and 1,000 digits divided by 7 took 5 s.

### For the owner to decide
Each of these keeps to NOTES.md, but could mislead a teacher.

1. **A habit's confirming problems may all fit another of the pupil's habits.** `habits` finds smaller-from-larger and zero-minus-n-is-n on this page:

       81 - 38 = 57
       92 - 45 = 53
       530 - 257 = 287
       620 - 154 = 474

   For zero-minus-n-is-n it proposes 50 - 12, 90 - 38, 70 - 69 and 80 - 9. But smaller-from-larger gives all four suspected answers too, so they confirm nothing about the second habit. Add them to the page, and `habits` itself puts all four down to smaller-from-larger. Should a habit's problem be one that the other habits can't match, as 530 - 257 is?
2. **A line that's numbered with # is dropped without a word,** since it's a comment. The page `#1 503 - 127 = 476`, `62 - 44 = 18` gets "Every answer is right." Should a comment that reads as an answer get a warning?
3. **A line that's typed twice counts as two answers.** `81 - 38 = 57` twice over makes a habit, though one answer is never enough for one. Should a repeat be pointed out?
4. **A decimal comma with three digits after it is read as thousands.** `25 / 8 = 3,125` is listed as the wrong answer 3125, with no warning, even without `--commas`. And `1,503 - 1,427 = 0,076` is refused, though 0076 would be read as 76.
5. **Some faults and rivals get no confirming problem.** The report always says so. `27:34 + 1:12 = 28:46` in base 37 gets none for its rival, since no sum of two digits there reaches 100. `1840020 - 2100 = 8628920` gets none for borrow-stops-at-zero, or for two rivals. In the drawn pages it happened in base 2, in bases 37, 101 and 1,001, and a few times elsewhere, with a pupil who had several faults in subtracting.

## 2027-01-07, a second look
**No bug was found.** This review looked where the one above didn't, and its five gaps still stand.

### What was tried
- 47,000 drawn pages in 8 bases, with the confirming problems checked by a copy of the arithmetic in another language. It was written from the code, so it checks the reports and not the faults. Every suspected answer and every rival's mark agreed, and no problem ran out of digits to borrow from. No fault or habit got fewer problems than it should without the report saying so.
- Following a diagnosis through. With the suspected answers added to the page, the diagnosis always stayed, and each rival that had been tested was gone.
- 7,800 more pages, some of mixed bases, run shuffled, with `--all`, on one core, and for `diagnose` twice over. The faults and rivals never changed. The order of ties, the number of lines that a fault rests on or is passed up on, and the suggestion to try `habits` all agreed with that copy.
- 4,400 pages of up to 1,000 answers that were guesses, slips, zeros, copies of the top number or all right. None failed, and the slowest took 3 s.
- Typing at a terminal, with Ctrl-D in the middle of a line too. A page through a link, a slow pipe, `-`, and a name that starts with a dash or isn't UTF-8. Repeated options, and the examples in `misstep faults` read by eye.
- Sizes: 200,000 answers, and a sum and a difference of 100,000 digits, took about a second or less. Dividing 1,000 digits by 500 digits took 55 s, and README.md warns of such divisions.

### For the owner to decide
The likeliest to mislead a teacher come first.

6. **"By itself it fits" names one fault where several fit, and not the one that `diagnose` would.** Smaller-from-larger gives all three wrong answers here:

       52 - 17 = 45
       60 - 27 = 47
       81 - 38 = 57
       62 - 44 = 18
       93 - 47 = 46
       75 - 29 = 46

   But `diagnose` names a different fault for each: forgets-borrow, zero-minus-n-is-n and smaller-from-larger. It does suggest `habits`. Given line 1 alone, it shows smaller-from-larger, with forgets-borrow as the rival. NOTES.md has no rule for this tie. Should it go by the order of `misstep faults`, as other ties do, or name them all?
7. **The number that's typed first always goes on top.** A pupil who's set 3 x 24 will usually write 24 above 3. The page `3 x 24 = 62`, `4 x 23 = 82`, `6 x 17 = 62` gets "No faults explain more of the answers than the correct method does." With each pair swapped, times-drops-carry explains all three. Neither README.md nor NOTES.md says to type the top number first. Should they, or should both ways be tried?
8. **Lining up on the left never acts within a division.** With subtracts-left-aligned, 12 - 9 is 22, but 124 / 9, whose first step is 12 - 9, comes out right. Nor does adds-left-aligned act on a long multiplication's rows. NOTES.md says that a pupil does both "in their own way". Should it name these two exceptions?
9. **A subtraction may stand in where a long division would do.** The page `503 / 7 = 79`, `900 / 4 = 220` gets 94 - 3 for rival 1, though 669860 / 45 would rule it out too. NOTES.md allows that only "where no division will do". The subtraction is the better problem to set, so should it say "where none is found"?
