# misstep
Finds the misunderstanding behind a pupil's wrong answers in column arithmetic. It replays each addition, subtraction, multiplication and division digit by digit, with any mix of 41 faulty steps. Then it shows the fewest faults that explain the most answers, both workings in columns, and problems that would confirm the diagnosis. It also finds faults that a pupil uses only some of the time. It needs no network.

## Using it
`stet build -o tmp/misstep` builds it. Put that file on your PATH, and write a line for each answer, right or wrong, as in samples/ana.txt:

    $ misstep diagnose samples/ana.txt
    1 fault explains 3 of 4 wrong answers, and 5 of 6 in all.

      forgets-borrow-across-zero
        The pupil turns a 0 into the highest digit to borrow, but takes nothing from beyond it.
        This rests on lines 3, 5, 6.

    Answers
      line 2  62 - 44 = 18     right
      line 3  503 - 127 = 476  should be 376: explained
      line 4  741 - 356 = 385  right
      line 5  800 - 253 = 647  should be 547: explained
      line 6  602 - 38 = 664   should be 564: explained
      line 7  915 - 472 = 453  should be 443: not explained

    Line 3: 503 - 127
        Correct                    The pupil's way
            4  9 13  borrowed             9 13  borrowed
            5  0  3                    5  0  3
         -  1  2  7                 -  1  2  7
        -----------                -----------
            3  7  6                    4  7  6

    To confirm it, set these problems
      problem   correct  suspected  tests
      400 - 21  379      479        forgets-borrow-across-zero
      304 - 45  259      359        forgets-borrow-across-zero

With no file, it reads what you type, up to Ctrl-D. It lays out one example of each fault, and `--all` lays out every wrong answer. If other faults would explain as much, it names them as rivals, and looks for problems that tell them apart. Add the pupil's new answers to the page, and run it again.

A wrong answer that's left unexplained is shown with what it would fit if it were the only line, as in `by itself it fits smaller-from-larger or forgets-borrow`. Five methods are named at most, and any others are counted.

Type a sum or a product as the pupil set it out, since the number that you type first is on top. If you set 3 x 24 and they wrote 24 above 3, type `24 x 3 = 62`.

A `#` starts a comment, but don't number your answers with it. A line can't be read if, after any spaces, it starts with `#` and then at once a digit from 0 to 9, and it has an `=` anywhere, as in `#1 503 - 127 = 476`. Take the number off, or put a space after the `#` for a comment. `# 503 - 127 = 476`, `#1 Ana` and any comment after an answer are still comments.

A page can mix operations and bases. Bases up to 36 use letters, and larger ones put colons between digits, as a clock does:

    27 x 5 = 255        # or * or ×
    17 / 5 = 3 r 2      # or ÷
    base 16             # from here on. Until then it's 10, or what --base says
    A0 - 1F = 9F
    base 60
    2:15 - 1:45 = 70
    1:50 + 2:55 = 3:105

Above base 36, a column of an answer or its remainder may hold any number up to 999,999, which is how writes-whole-sum and times-writes-whole leave it. Answers are compared column by column, and never by what they're worth. So 3:105 is wrong there, and is neither 4:45 nor 3:01:45.

A pupil who's still learning may borrow properly on one problem, and fall back on an old mistake on the next. Right answers then outvote the fault, so `diagnose` ends by suggesting `misstep habits` if that would explain more wrong answers. A habit is a fault that's on or off for each whole problem:

    $ misstep habits
    81 - 38 = 57
    62 - 44 = 18
    92 - 45 = 53
    1 habit explains 2 of 2 wrong answers.

      smaller-from-larger
        The pupil takes the smaller digit from the larger, and never borrows.
        Used on lines 1, 3.
        Passed up on line 2.

    Answers
      line 1  81 - 38 = 57  should be 43: smaller-from-larger
      line 2  62 - 44 = 18  right
      line 3  92 - 45 = 53  should be 47: smaller-from-larger

It goes on to lay out the first line that each habit is used on, and to propose problems. It reads a page as `diagnose` does, with the same options. A set of habits scores a point for each wrong answer that some of them give together, and loses one for each habit. The highest score wins, then the fewest habits, and then those that were passed up least, on right answers that they'd have spoiled. Each habit gets four confirming problems, or from 0 to 10 with `--confirm N`, whose suspected answers the other habits can't give.

To see the faults with an example of each, or to work one problem with some switched on:

    misstep faults
    misstep work 904 - 237 --fault borrow-skips-zero
    misstep work 52 - 17 --base 8 --fault borrows-ten

With `--commas`, `diagnose`, `habits` and `work` print long numbers in base 10 in groups of three. The columns of a working get none, and nor do line numbers or numbers in other bases:

    $ misstep work 12503 - 4127 --fault forgets-borrow-across-zero --commas
    12,503 - 4,127 = 8,376, and with forgets-borrow-across-zero it's 8,476

You can type a number in base 10 that way too, with or without the option. A comma anywhere else, as in 12,50 or 0,125, is pointed out as a mistake.

It exits with 2 if it can't read the command or a line of the page, and with 3 if its output was lost.

A page takes about a hundredth of a second, and 10,000 answers a quarter of a second, or 2 seconds if they're long divisions. `habits` takes about as long, or up to a second more if a million sets tie. Very long divisions are slow: dividing 1,000 digits by 7 takes half a minute.

## Limits
- Bases go from 2 to 1,000,000.
- A problem is two whole numbers, of any length, whose digits are below the base. There are no fractions or negative numbers, so a subtraction can't go below zero. Nothing can be divided by zero.
- Zeros in front of an answer aren't among its digits, so 076 is the answer 76. And `3 r 0` is the answer 3. Writing such a zero is never taken as evidence.
- In `diagnose`, right answers count as evidence. One counts against a fault that would have spoiled it, and a fault that undoes another may rest on right answers alone.
- A set of habits has at most three from the adding and multiplying faults, and three from the subtracting and dividing ones. One answer is never enough for a habit.

## What's proved
These rules are about what the program works out. That a report then says it, in the right place, is only tested. They hold for runs that finish, and that nothing overflows or panics is checked at run time.

**The arithmetic**
- With no faults switched on, all four operations give the exact answer, for numbers of any length in any base that it takes.
- A problem is refused as impossible only if it has a digit that's too large for its base, goes below zero or divides by zero.
- With any faults, the answer is the one that src/rulebook.stet defines. That file restates the faults, so it doesn't show that they're what pupils really do. What a pupil takes for "ten" in each base is only tested.
- A digit that's borrowed from pays every borrow, and borrows in turn if it has to, unless a fault changes how it lends.
- Above base 36, writes-whole-sum leaves each sum in its own column, and times-writes-whole each product, if all are below a million. This rule doesn't cover a pupil who also has drops-last-carry, times-zero-is-n or multiplies-down-columns.

**The diagnosis**

A method is any set of faults in which no two replace the same step.
- An answer is counted as right exactly when it's the exact answer.
- It's counted as explained exactly when the diagnosed method reproduces every column of it, and of its remainder.
- No other method explains more of a page's answers, or as many with fewer faults.
- The rivals are all the other methods that are just as good, each once.
- Each diagnosed fault has an answer, right or wrong, that wouldn't be explained without it.
- The methods that an answer fits by itself are all those that give it with the fewest faults, each once. They're the diagnosis and the rivals of a page with only that line. Where none are found, no method gives it.

**The habits**
- The set that's found has at most three habits of adding and multiplying, and three of subtracting and dividing. No other such set scores higher, or as high with fewer habits.
- The rivals are all the other such sets that are just as good, each once.
- An answer is put down to habits only if together they reproduce every column of it, and no two of them replace the same step.
- Every wrong answer that the set explains is put down to the fewest of its habits that give it. No right answer is put down to any.
- Each habit is used on at least two lines of the page, though one may repeat the other.
- When `diagnose` suggests `habits`, its counts are those of a best set of habits.
- The rules above on right answers, and on the methods that an answer fits by itself, hold here too.

**The confirming problems**
- Each gives different results under the correct and the suspected method, and the suspected result is never the exact one.
- None is on the page, and none is proposed twice.
- In a diagnosis, each fault gets two problems that test it, and each named rival one that rules it out, unless the search gives up. For habits and their rivals, getting enough problems is only tested.
- That search gives up only after 2,800 tries in a row have failed, for each operation and base that it could use. Choosing good tries is only tested, and so is skipping those in which the pupil would run out of digits to borrow from.
- A habit's problem is worked with all the habits that were used on that habit's first line. The other habits that are shown can't give its suspected answer, alone or together. That goes for a rival's extra problem too.
- A habit's problem counts as testing a rival exactly when the rival's habits can't give the suspected answer, alone or together.

**Reading and printing**

Splitting a page into lines, comments, numbers and signs is only tested. So is telling a comment from an answer that's numbered with `#`, and that a well-typed line is accepted. These rules start from that split.
- If a page is accepted, every line that isn't blank, a comment or a `base` line becomes one answer, in order, in the base that was last set.
- A page with an answer that's numbered with `#` is never accepted.
- If it's refused, just the lines that can't be read are listed. The list stops at a bad `base` line.
- Each number is read with just the digits that were typed, in their columns, apart from zeros in front. Each of +, -, x and / is read as its own operation. The other ways to type a sign are only tested.
- A problem or an answer is printed with just its own digits, in order.
- A number that's printed with commas has the same digits in the same order, with one to three before the first comma and exactly three after each. No number in another base gets any.
- A typed number may have commas exactly when it's in base 10, they group it in that way, and it doesn't start with 0.
- Above base 36, a number in an answer is refused only for a stray character, an empty column or a column of a million or more.
- A printed number can be typed back in, with or without commas, and is read as the same columns. Up to base 36 that needs each digit to be 0 to 9 or a digit of the base, and it's only tested that the faults write no others.

## What's only tested
- That the columns are the working that gave the answer. A separate reader follows every printed carry, borrow mark, row and stage, for drawn problems and methods in small and large bases.
- That each fault does what its description says, by that reader and on examples worked by hand.
- That the report says what was found. Drawn reports are read back, with their counts, verdicts, rivals and problems, and each fault or habit has its example. So are the lines that a habit is used and passed up on, and the suggestion to try `habits`.
- The order of the methods that an answer fits by itself, and which are named or counted. Both reports are compared with a diagnosis of that line alone.
- That `--commas` puts commas in just the right places, and changes nothing else in a report but the spaces that line it up. Drawn reports are compared with plain ones that have had the commas put in afterward.
- That confirming problems are found. On drawn pages, one is missing only if no problem in a list of short ones would do. That happens to a rival that gives the same answers on short problems, mostly in base 2 or in a base such as 37 or 101. It also happens to a fault that only shows once the pupil has run out of digits to borrow from.
- Which of the methods or sets of habits that tie is shown, which rivals are named, and which habits an answer is put down to when as few others would give it. For habits, that's compared with a plain version that works every answer by every set.
- Line ends, comments, spaces and signs, that a stray character makes a line unreadable, and typing a whole printed answer back in.
- The command line, the wording and the exit codes.
