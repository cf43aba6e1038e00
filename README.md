# misstep
Finds the misunderstanding behind a pupil's wrong answers in column arithmetic. It replays each addition, subtraction, multiplication and division digit by digit, with any mix of 41 faulty steps. Then it shows the fewest faults that explain the most answers, both workings in columns, and problems that would confirm the diagnosis. It also finds faults that a pupil uses only some of the time. It needs no network.

## Using it
`stet build -o tmp/misstep` builds it. Put that file on your PATH, and write a line for each answer, right or wrong, as in samples/ana.txt:

    $ misstep diagnose samples/ana.txt
    1 fault explains 3 of 4 wrong answers, and 5 of 6 in all.

      forgets-borrow-across-zero
        The pupil turns a 0 into the highest digit to borrow, but takes nothing from beyond it.
        This rests on lines 3, 5, 6.

    Answers
      line 2  62 - 44 = 18     right
      line 3  503 - 127 = 476  should be 376: explained
      line 4  741 - 356 = 385  right
      line 5  800 - 253 = 647  should be 547: explained
      line 6  602 - 38 = 664   should be 564: explained
      line 7  915 - 472 = 453  should be 443: not explained

    Line 3: 503 - 127
        Correct                    The pupil's way
            4  9 13  borrowed             9 13  borrowed
            5  0  3                    5  0  3
         -  1  2  7                 -  1  2  7
        -----------                -----------
            3  7  6                    4  7  6

    To confirm it, set these problems
      problem   correct  suspected  tests
      400 - 21  379      479        forgets-borrow-across-zero
      304 - 45  259      359        forgets-borrow-across-zero

With no file, it reads what you type, up to Ctrl-D. It lays out one example of each fault, and `--all` lays out every wrong answer. If other faults would explain as much, it names them as rivals, and looks for problems that tell them apart. Add the pupil's new answers to the page, and run it again.

A page can mix operations and bases. Bases up to 36 use letters, and larger ones put colons between digits, as a clock does:

    27 x 5 = 255        # or * or ×
    17 / 5 = 3 r 2      # or ÷
    base 16             # from here on. Until then it's 10, or what --base says
    A0 - 1F = 9F
    base 60
    2:15 - 1:45 = 70
    1:50 + 2:55 = 3:105

Above base 36, a column of an answer or its remainder may hold any number up to 999,999, which is how writes-whole-sum and times-writes-whole leave it. Answers are compared column by column, and never by what they're worth. So 3:105 is wrong there, and is neither 4:45 nor 3:01:45.

A pupil who's still learning may borrow properly on one problem, and fall back on an old mistake on the next. Right answers then outvote the fault, so `diagnose` ends by suggesting `misstep habits` if that would explain more wrong answers. A habit is a fault that's on or off for each whole problem:

    $ misstep habits
    81 - 38 = 57
    62 - 44 = 18
    92 - 45 = 53
    1 habit explains 2 of 2 wrong answers.

      smaller-from-larger
        The pupil takes the smaller digit from the larger, and never borrows.
        Used on lines 1, 3.
        Passed up on line 2.

    Answers
      line 1  81 - 38 = 57  should be 43: smaller-from-larger
      line 2  62 - 44 = 18  right
      line 3  92 - 45 = 53  should be 47: smaller-from-larger

It goes on to lay out the first line that each habit is used on, and to propose problems. It reads a page as `diagnose` does, with the same options. A set of habits scores a point for each wrong answer that some of them give together, and loses one for each habit. The highest score wins, then the fewest habits, and then those that were passed up least, on right answers that they'd have spoiled. Each habit gets four confirming problems, or from 0 to 10 with `--confirm N`.

To see the faults with an example of each, or to work one problem with some switched on:

    misstep faults
    misstep work 904 - 237 --fault borrow-skips-zero
    misstep work 52 - 17 --base 8 --fault borrows-ten

With `--commas`, `diagnose`, `habits` and `work` print long numbers in base 10 in groups of three. The columns of a working get none, and nor do line numbers or numbers in other bases:

    $ misstep work 12503 - 4127 --fault forgets-borrow-across-zero --commas
    12,503 - 4,127 = 8,376, and with forgets-borrow-across-zero it's 8,476

You can type a number in base 10 that way too, with or without the option. A comma anywhere else, as in 12,50 or 0,125, is pointed out as a mistake.

It exits with 2 if it can't read the command or a line of the page, and with 3 if its output was lost.

A page takes about a hundredth of a second, and 10,000 answers a quarter of a second, or 2 seconds if they're long divisions. `habits` takes about as long, or up to a second more if a million sets tie. Very long divisions are slow: dividing 1,000 digits by 7 takes half a minute.

## Limits
- Bases go from 2 to 1,000,000.
- A problem is two whole numbers, of any length, whose digits are below the base. There are no fractions or negative numbers, so a subtraction can't go below zero. Nothing can be divided by zero.
- Zeros in front of an answer aren't among its digits, so 076 is the answer 76. And `3 r 0` is the answer 3. Writing such a zero is never taken as evidence.
- In `diagnose`, right answers count as evidence. One counts against a fault that would have spoiled it, and a fault that undoes another may rest on right answers alone.
- A set of habits has at most three from the adding and multiplying faults, and three from the subtracting and dividing ones. One answer is never enough for a habit.

## What's proved
**The arithmetic**
- With no faults switched on, all four operations give the exact answer, for numbers of any length in any base that it takes.
- A problem is refused as impossible only if it has a digit that's too large for its base, goes below zero or divides by zero.
- With any faults, the answer is the one that src/rulebook.stet defines. That restates the faults, so it doesn't show that they're what pupils really do.
- Unless a fault is about lending, a digit that lends gives one for each borrow, and gets a ten for each that it passes on.
- Above base 36, writes-whole-sum leaves each column's sum in that column, and times-writes-whole each product of a row, if none of them reaches a million. That leaves out drops-last-carry for a sum, and times-zero-is-n and multiplies-down-columns for a row, which only the rulebook covers.

**The diagnosis**
- An answer is counted as explained exactly when the diagnosed method reproduces every column of it, and of its remainder. It's counted as right exactly when it's exact.
- No other method explains more of a page's answers, or as many with fewer faults. A method is any set of the faults in which no two replace the same step.
- The rivals are all the other methods that are just as good, each once.
- Each diagnosed fault has an answer that wouldn't be explained without it.
- The faults that would fit an answer alone do give it, and no fewer would. If there are none, no method gives it.

**The habits**
- The set that's found keeps to the limit of three and three. No other such set scores higher, or as high with fewer habits. The rivals are all the others that are just as good, each once.
- An answer is put down to habits only if together they reproduce every column of it, and no two of them replace the same step. Every wrong answer that the set explains is put down to the fewest of its habits that give it, and no right answer is.
- Each habit is used on at least two answers.
- The habits that `diagnose` counts for its suggestion are a best set too, and it counts the wrong answers that they explain correctly.
- What's said above of right answers, and of the faults that would fit an answer alone, holds here too.

**The confirming problems**
- Each gives different results under the correct and the suspected method, and the suspected result is never the exact one. None is on the page, and none is proposed twice.
- In a diagnosis, each fault gets two that test it, and each named rival one that rules it out, unless the search gives up. It does that only after 2,800 tries in a row for each operation and base concerned, of which none would do. That the tries are good ones is only tested, and so is passing over those in which the pupil would run out of digits to borrow from.
- A habit's problem is worked with the habits of its example, and its suspected answer differs from what they give without that habit. It's taken to test a rival exactly when none of the rival's habits, alone or together, give that answer. That each habit and named rival gets its problems is only tested.

**Reading and printing**
- If a page is accepted, every line that isn't blank, a comment or a `base` line becomes one answer, in order, in the base that was last set. Otherwise every line that can't be read is listed, as far as a bad `base` line, and no other is. Where a line or a comment ends is only tested, and so is that a well-typed line can be read.
- Each number in a line is read with just the digits that were typed, in their columns, apart from zeros in front, and each of +, -, x and / as its own operation. Splitting the line into numbers and signs is only tested, and so are the other ways to type a sign.
- A problem or an answer is spelled with just its own digits, in order. Putting it in the right place in the report is only tested.
- A number that's printed with commas has the same digits in the same order, with one to three before the first comma and exactly three after each. No number in another base gets any. That a report asks for commas in just the right places is only tested.
- A typed number's commas are accepted exactly when it's in base 10, they split it in that way, and it doesn't start with 0.
- Above base 36, a number that's printed is read back as the same columns, and an answer's number is refused only for a stray character, an empty column or a column of a million or more. Up to base 36 it's read back, with or without commas, if each digit is decimal or below the base. That the faults write no others there is only tested, and so is typing a whole line back in.

The proofs take on trust what counts as "ten" in each base, which is only tested. They're about runs that finish. That nothing overflows or panics is checked at run time.

## What's only tested
- That the columns are the working that gave the answer. A separate reader follows every printed carry, borrow mark, row and stage, for drawn problems and methods in small and large bases.
- That each fault does what its description says, by that reader and on examples worked by hand.
- That the report says what was found. Drawn reports are read back, with their counts, verdicts, rivals and problems, and each fault or habit has its example. So are the lines that a habit is used and passed up on, and the suggestion to try `habits`.
- That `--commas` changes nothing in a report but its commas and the spaces that line it up. Drawn reports are compared with plain ones that have had the commas put in afterward.
- That confirming problems are found. On drawn pages, one is missing only if no problem in a list of short ones would do. That happens to some rivals in base 2, and in any base to a fault that only shows once the pupil has run out of digits to borrow from.
- Which of the methods or sets of habits that tie is shown, which rivals are named, and which habits an answer is put down to when as few others would give it. For habits, that's compared with a plain version that works every answer by every set.
- Line ends, comments, spaces and signs, and that a stray character makes a line unreadable.
- The command line, the wording and the exit codes.
