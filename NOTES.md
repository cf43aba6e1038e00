# Notes

## Rules that must always hold
1. With no faults switched on, every working gives the exact answer.
2. An answer counts as explained only if the diagnosis reproduces every column of it.
3. No other set of faults explains more answers than the diagnosis, and none explains as many with fewer faults.
4. Each confirming problem, of a diagnosis or of a habit, gives different results under the correct and the suspected method.
5. The columns that I'm shown are the working that gave the answer below them.
6. A line that I mistyped is pointed out, and is never skipped or guessed at.
7. Any answer that the program prints for a faulty method can be typed back in, and is read as that same answer.
8. No allowed set of habits scores higher than the one shown, or as high with fewer habits.
9. An answer is put down to habits only if together they reproduce every column of it.
10. `--commas` changes nothing in a report but its commas and the spaces that line it up.
11. A number that's printed with commas has the same digits in the same order, and exactly three after each comma.
12. What an answer fits by itself is just what `diagnose` would find for that line alone, with its rivals.
13. The other habits shown can never give the suspected answer of a habit's problem, alone or together.

## Other rules
- Bases go from 2 to 1,000,000.
- A problem is two whole numbers, of any length. A subtraction that goes below zero is refused, and so is a division by zero.
- The number that's typed first is on top, even in a sum or a product whose second number is longer. The other way round is never tried.
- In `diagnose`, right answers count as evidence, even where they're all that a fault rests on. So a fault loses a point for each right answer that it would have spoiled, and gains one for undoing another fault.
- Zeros in front of an answer aren't among its digits, and `3 r 0` is the answer 3.
- In `diagnose`, a pupil follows one rule for each step, all through the page. Two faults that replace the same step can't be on together.
- A pupil adds a long multiplication's rows, and subtracts within a long division, in their own way. But adds-left-aligned and subtracts-left-aligned don't act there, since the working places those numbers. In a division they choose each digit and multiply by it correctly.
- Subtraction is by borrowing from the top number. A digit pays every borrow that's asked of it, unless a fault says otherwise. A borrow that a fault leaves unpaid is dropped.
- All of the last amount of a sum or a row is written, unless drops-last-carry cuts a sum's. And discards-small-part spares the parts before the quotient's first digit, and the remainder.
- An answer may have a decimal digit that's too large for its base, such as 29 in base 8. Above base 36, any column of an answer or its remainder may hold a number up to 999,999, and a line with a larger one is refused. A problem's digits have to be below the base.
- Above base 36, writes-whole-sum keeps each sum in its own column, and times-writes-whole each product, the last one too. A long multiplication's rows are added as they stand, column by column, and writes-whole-sum acts there too. An amount of a million or more is spread over columns, as any amount is in bases up to 36.
- Above base 36, the faults that carry or borrow "ten" use the next power of ten, such as 100 in base 60.
- A pupil who carries at ten marks the carry in decimal too.
- Of diagnoses that tie, the one whose faults come first in `misstep faults` is shown. Four rivals are named, and the rest are counted. Rivals that differ both in adding or multiplying and in subtracting or dividing come last.
- In `diagnose`, a fault that rests on one answer is still reported, with a warning that it may be a slip.
- A fault's example is the first wrong answer that needs it, or a right one if no wrong one does.
- A wrong answer that the diagnosis or the habits don't explain is shown with every method that gives it with the fewest faults, with ` or ` between methods and ` + ` within one. They're in the order of that line's own diagnosis and rivals. Five are named, and the rest are counted.
- Each fault gets two confirming problems of up to 8 digits, which aren't on the page. None has a subtraction, even within a division, in which the pupil would borrow from beyond the leftmost digit. Each has the operation and base of an answer on the page, except that a subtraction stands in where no division will do. If none is found for a fault or a named rival, the report says so.
- A habit is a fault that's on or off for each whole problem. Two habits may replace the same step, but are never used on the same problem. A set of habits explains a wrong answer if some of them together reproduce it, and right answers need no explaining.
- A set has at most three habits of adding and multiplying, and three of subtracting and dividing. Its score is the wrong answers that it explains, less its number of habits. The highest score wins, and then the fewest habits.
- A habit is passed up on each right answer that it alone would have spoiled. Sets that tie are ordered by fewest times passed up, summed over their habits, and then by whose habits come first in `misstep faults`. The first is shown, the next four are named as rivals, and the rest are counted. That order holds even for a rival that differs in both kinds of habit.
- An answer is put down to the fewest of the shown habits that give it, and then to those that come first in `misstep faults`. A habit's example is the first line that it's used on.
- Each habit gets four confirming problems, or from 0 to 10 by `--confirm`, under the rules for a fault's. The suspected answer is worked with the habits of that habit's example. A problem tests its one habit, and each named rival whose habits can't give the suspected answer.
- A named rival that no habit's problem tests gets one more, which is also for one habit, under rule 13: one that the rival lacks, if such a problem is found. With `--confirm 0` there are no problems for rivals either.
- `diagnose` ends by suggesting `misstep habits` exactly when that would explain more of the wrong answers.
- With `--commas`, `diagnose`, `habits` and `work` print each number of a problem, answer or remainder in base 10 in groups of three, counted from the right. The columns of a working get none, and nor do line numbers or the name of a base. `faults` doesn't take the option.
- So that rule 7 holds, a number in base 10 may be typed with commas, in a problem or an answer, with or without `--commas`. They have to be just where that option would print them. So 12,50 and 1234,567 are refused, as is 0,125, and any comma in another base.
- The same page always gets the same report.
- A line, and any comment on it, ends at a line feed, a carriage return, the two together, or any other line break in Unicode, such as a form feed.
- The spaces before the `#` of a numbered answer may be any that a blank line can have, such as tabs, or Unicode's wide and zero-width spaces.
- If any line can't be read, nothing is diagnosed. Every such line is listed, as far as a bad `base` line.
- Where x or r is a digit of the base, it's a sign only if it has spaces around it and stands between two numbers.
