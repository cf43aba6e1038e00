# Reviews

## 2027-01-07, after `--commas`
**No bug was found.**

### What was tried
- 8,000 drawn pages of all four operations, in 21 bases from 2 to 1,000,000, with up to four faults on always or only at times. Their answers came from `work`, half of them with commas, and went through `diagnose` and `habits`, with and without `--commas`. Every answer was read back, and every pupil who kept to one method was fully explained. The option changed only commas and spaces. The correct answers agreed with separate arithmetic, and no confirming problem was on the page or had the correct answer as its suspected one.
- Odd text: comments that aren't UTF-8, two files joined, UTF-16, misplaced commas, Unicode spaces and digits, X and R as digits, zeros, and a report piped back in. Each was read rightly or pointed out.
- A folder or a missing file as the page, closed input, full or closed output, and bad options. Each gave a message.
- Sixteen workings read by eye, with zeros, lost leftovers, whole sums and large bases.
- Sizes: 3,000 answers with mixed faults took under 0.1 s, 10,000 long divisions 2 s, 1,000 digits times 1,000 digits 3 s, and 1,000 digits divided by 7 took 5 s.

### For the owner to decide
Each of these keeps to NOTES.md, but could mislead a teacher.

1. **A habit's confirming problems may all fit another of the pupil's habits.** `habits` finds smaller-from-larger and zero-minus-n-is-n on this page:

       81 - 38 = 57
       92 - 45 = 53
       530 - 257 = 287
       620 - 154 = 474

   For zero-minus-n-is-n it proposes 50 - 12, 90 - 38, 70 - 69 and 80 - 9. But smaller-from-larger gives all four suspected answers too, so they confirm nothing about the second habit. Add them to the page, and `habits` itself puts all four down to smaller-from-larger. Should a habit's problem be one that the other habits can't match, as 530 - 257 is?
2. **A line that's numbered with # is dropped without a word,** since it's a comment. The page `#1 503 - 127 = 476`, `62 - 44 = 18` gets "Every answer is right." Should a comment that reads as an answer get a warning?
3. **A line that's typed twice counts as two answers.** `81 - 38 = 57` twice over makes a habit, though one answer is never enough for one. Should a repeat be pointed out?
4. **A decimal comma with three digits after it is read as thousands.** `25 / 8 = 3,125` is listed as the wrong answer 3125, with no warning, even without `--commas`. And `1,503 - 1,427 = 0,076` is refused, though 0076 would be read as 76.
5. **Some faults and rivals get no confirming problem.** The report always says so. `27:34 + 1:12 = 28:46` in base 37 gets none for its rival, since no sum of two digits there reaches 100. `1840020 - 2100 = 8628920` gets none for borrow-stops-at-zero, or for two rivals. In the drawn pages it happened in base 2, in bases 37, 101 and 1,001, and a few times elsewhere, with a pupil who had several faults in subtracting.
