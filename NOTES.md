# Notes

## Rules that must always hold
1. With no faults switched on, every working gives the exact answer.
2. An answer counts as explained, by a diagnosis or by habits, only if the faults that it's put down to reproduce every column of it.
3. Nothing does better than what's shown, or as well with fewer faults. A diagnosis goes by the answers that it explains, and an allowed set of habits by its score.
4. Each confirming problem gives different results under the correct and the suspected method. If it's for a habit, the other habits shown can never give its suspected answer, alone or together.
5. The columns that I'm shown are the working that gave the answer below them.
6. A line that I mistyped is pointed out, and is never skipped or guessed at.
7. Any answer that the program prints for a faulty method can be typed back in, and is read as that same answer.
8. `--commas` changes nothing in a report but its commas and the spaces that line it up. A number keeps the same digits in the same order, with exactly three after each comma.
9. What an answer fits by itself is just what `diagnose` would find for that line alone, with its rivals.

## Other rules
These are the rules that neither SPEC.md nor README.md gives.

### Reading a page
- A line, and any comment on it, ends at a line feed, a carriage return, the two together, or any other line break in Unicode, such as a form feed.
- If any line can't be read, nothing is diagnosed. Every such line is listed, as far as a bad `base` line.
- The spaces before the `#` of a numbered answer may be any that a blank line can have, such as tabs, or Unicode's wide and zero-width spaces.
- Where x or r is a digit of the base, it's a sign only if it has spaces around it and stands between two numbers.
- An answer may have a decimal digit that's too large for its base, such as 29 in base 8.

### How a pupil works
- Subtraction is by borrowing from the top number. A digit pays every borrow that's asked of it, unless a fault says otherwise. A borrow that a fault leaves unpaid is dropped.
- A pupil adds a long multiplication's rows, and subtracts within a long division, in their own way. But adds-left-aligned and subtracts-left-aligned don't act there, since the working places those numbers. In a division they choose each digit and multiply by it correctly.
- All of the last amount of a sum or a row is written, unless drops-last-carry cuts a sum's.
- The fault discards-small-part spares the parts before the quotient's first digit, and the remainder.
- Above base 36, writes-whole-sum keeps each sum in its own column, and times-writes-whole each product, the last one too. A long multiplication's rows are added as they stand, column by column, and writes-whole-sum acts there too. An amount of a million or more is spread over columns.
- Above base 36, the faults that carry or borrow "ten" use the next power of ten, such as 100 in base 60.
- A pupil who carries at ten marks the carry in decimal too.

### What a report shows
- The same page always gets the same report.
- In `diagnose`, a fault that rests on one answer is still reported, with a warning that it may be a slip.
- Two habits may replace the same step, but are never used on the same problem.
- An answer is put down to the fewest of the shown habits that give it, and then to those that come first in `misstep faults`.
- Of diagnoses that tie, the one whose faults come first in `misstep faults` is shown. Sets of habits that tie are ordered by the fewest times passed up, summed over their habits, and then by that list.
- Four rivals are named, and the rest are counted. In `diagnose` alone, those that differ both in adding or multiplying and in subtracting or dividing come last.
- The methods that an answer fits by itself are in the order of that line's own diagnosis and rivals, with ` + ` between the faults of one method.
- A fault's example is the first wrong answer that needs it, or a right one if no wrong one does. A habit's is the first line that it's used on.

### Confirming problems, for faults and habits alike
- A problem has up to 8 digits in each number. None has a subtraction, even within a division, in which the pupil would borrow from beyond the leftmost digit.
- Each has the operation and base of an answer on the page, except that a subtraction stands in where no division is found.
- A fault of a diagnosis gets two problems. A habit's problem tests that one habit, and its suspected answer is worked with the habits of that habit's example.
- A problem tests each named rival that can't give its suspected answer. A named rival that none tests gets one more, and the report says so if none is found. In `habits` that problem is also for one habit, which is one that the rival lacks if such a problem is found. With `--confirm 0`, rivals get none either.
