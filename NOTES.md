# Notes

## Open questions
- **Do right answers count as evidence?** I took "the most answers" to mean all that were entered. So a fault loses a point for each right answer that it would have spoiled.
- **Is a zero in front of an answer one of its digits?** I took it not to be: 076 is the answer 76. Likewise `3 r 0` is the answer 3. Every other digit has to match, in its place.
- **How far does "any base" go?** I took it as 2 to 1,000,000, where the work of any one column still fits in 64 bits.
- **Which problems are meant?** I took two whole numbers, of any length. A subtraction that goes below zero is refused, and so is a division by zero.

## Rules that must always hold
1. With no faults switched on, every working gives the exact answer.
2. An answer counts as explained only if the diagnosis reproduces every digit of it.
3. No other set of faults explains more answers than the diagnosis, and none explains as many with fewer faults.
4. Each confirming problem gives different results under the correct and the suspected method.
5. The columns that I'm shown are the working that gave the answer below them.
6. A line that I mistyped is pointed out, and is never skipped or guessed at.
