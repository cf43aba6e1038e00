# misstep
This command helps a teacher to find the misunderstanding behind a pupil's wrong answers in column arithmetic. You type in the problems and the pupil's answers. It works each addition, subtraction, multiplication and division again, digit by digit, with any mix of 41 faulty steps, such as forgetting a borrow. Then it shows the fewest faults that explain the most answers, lays out the correct working beside the pupil's, and proposes problems that would confirm the diagnosis. It works in any base, and needs no network.

## Diagnosing a page
Write a line for each answer, right or wrong, such as `503 - 127 = 476`. The file samples/ana.txt has six. To build the program and diagnose them, run these commands in this folder:

    stet build -o tmp/misstep
    export PATH="$PWD/tmp:$PATH"
    misstep diagnose samples/ana.txt

The last one prints this report:

    1 fault explains 3 of 4 wrong answers, and 5 of 6 in all.

      forgets-borrow-across-zero
        The pupil turns a 0 into the highest digit to borrow, but takes nothing from beyond it.
        This rests on lines 3, 5, 6.

    Answers
      line 2  62 - 44 = 18     right
      line 3  503 - 127 = 476  should be 376: explained
      line 4  741 - 356 = 385  right
      line 5  800 - 253 = 647  should be 547: explained
      line 6  602 - 38 = 664   should be 564: explained
      line 7  915 - 472 = 453  should be 443: not explained

    Line 3: 503 - 127
        Correct                    The pupil's way
            4  9 13  borrowed             9 13  borrowed
            5  0  3                    5  0  3
         -  1  2  7                 -  1  2  7
        -----------                -----------
            3  7  6                    4  7  6

    To confirm it, set these problems
      problem   correct  suspected  tests
      400 - 21  379      479        forgets-borrow-across-zero
      304 - 45  259      359        forgets-borrow-across-zero

Set the pupil those problems, add the new answers to the page, and run it again. If you name no file, it reads what you type, up to Ctrl-D.

The diagnosis is a *method*, which is a set of faults that the pupil follows all through the page. No two faults of a method replace the same step. If other methods would explain as much, the report names them as *rivals*, and looks for problems that tell them apart. It lays out one example of each fault, and `--all` makes it lay out every wrong answer.

A wrong answer that's left unexplained is shown with what it would fit if it were the only line, as in `by itself it fits smaller-from-larger or forgets-borrow`. Five methods are named at most, and any others are counted.

The program exits with 2 if it can't read the command or a line of the page, and with 3 if its output was lost.

## Typing a page
A page can mix operations and bases. Bases up to 36 use letters, and larger ones put colons between digits, as a clock does:

    27 x 5 = 255        # or * or ×
    17 / 5 = 3 r 2      # or ÷
    base 16             # from here on. Until then it's 10, or what --base says
    A0 - 1F = 9F
    base 60
    2:15 - 1:45 = 70
    1:50 + 2:55 = 3:105

Type a sum or a product as the pupil set it out, since the number that you type first is always on top. If you set 3 x 24 and they wrote 24 above 3, type `24 x 3 = 62`.

A `#` starts a comment, but don't number your answers with it. A line is refused if, after any spaces, it starts with `#` and then at once a digit from 0 to 9, and it has an `=` anywhere, as in `#1 503 - 127 = 476`. Take the number off, or put a space after the `#` to make a comment.

You may type any number in base 10 with commas between its thousands, as in 12,503. Any other comma is pointed out as a mistake, as in 12,50, 1234,567 or 0,125, or in a number in another base.

Above base 36, a column of an answer or its remainder may hold any number up to 999,999, as it does for a pupil who writes each column's whole sum. A larger one is refused. Answers are compared column by column, and never by what they're worth. So 3:105 is wrong on the page above, and is neither 4:45 nor 3:01:45.

## Finding habits
A pupil who's still learning may borrow properly on one problem, and fall back on an old mistake on the next. Such a fault, which is on or off for each whole problem, is a *habit*. Right answers outvote it in `diagnose`, which ends by suggesting `misstep habits` whenever that would explain more of the wrong answers. That command reads a page in the same way, and takes the same options:

    printf '81 - 38 = 57\n62 - 44 = 18\n92 - 45 = 53\n' | misstep habits

This is only the start of its report, which goes on to lay out an example and to propose problems:

    1 habit explains 2 of 2 wrong answers.

      smaller-from-larger
        The pupil takes the smaller digit from the larger, and never borrows.
        Used on lines 1, 3.
        Passed up on line 2.

    Answers
      line 1  81 - 38 = 57  should be 43: smaller-from-larger
      line 2  62 - 44 = 18  right
      line 3  92 - 45 = 53  should be 47: smaller-from-larger

A set of habits scores a point for each wrong answer that some of them give together, and loses one for each habit. The highest score wins, then the fewest habits, and then those that were passed up least. A habit is *passed up* on each right answer that it alone would have spoiled. Each habit gets four confirming problems, or from 0 to 10 with `--confirm N`.

## Looking at the faults
The first of these commands lists the faults, with an example of each. The others work one problem with a fault switched on.

    misstep faults
    misstep work 904 - 237 --fault borrow-skips-zero
    misstep work 52 - 17 --base 8 --fault borrows-ten

With `--commas`, the commands `diagnose`, `habits` and `work` print each problem, answer and remainder in base 10 in groups of three. The columns of a working get no commas, and nor do line numbers, numbers in other bases or the name of a base.

    misstep work 12503 - 4127 --fault forgets-borrow-across-zero --commas

This is only the first line of what that prints:

    12,503 - 4,127 = 8,376, and with forgets-borrow-across-zero it's 8,476

## Limits
- Bases go from 2 to 1,000,000.
- A problem is two whole numbers, of any length, whose digits are below the base. There are no fractions or negative numbers, so a subtraction that goes below zero is refused. So is a division by zero.
- Zeros in front of an answer aren't among its digits, so 076 is the answer 76. Likewise, `3 r 0` is the answer 3. Writing such a zero is never taken as evidence.
- A comma before three digits always marks thousands, so `25 / 8 = 3,125` is read as the answer 3125.
- A line that's typed twice counts as two answers.
- In `diagnose`, right answers count as evidence. One counts against a fault that would have spoiled it, and a fault that undoes another may rest on right answers alone.
- A set of habits has at most three from the adding and multiplying faults, and three from the subtracting and dividing ones. One answer is never enough for a habit.
- A fault or a habit may get fewer confirming problems than it should. The report speaks up only if none tests it.
- A page takes about a hundredth of a second, and 10,000 answers take a quarter of a second, or 2 to 3 seconds if they're long divisions. `habits` takes up to a second more if a million sets tie. Very long divisions are slow: one of 1,000 digits can take a minute.

## What's proved
The compiler proves these rules about what the program works out, for every run that finishes. That nothing overflows is checked as it runs.

- **The arithmetic.** With no faults switched on, all four operations give the exact answer, for numbers of any length. With faults, they give the answer that src/rulebook.stet defines.
- **The verdicts.** An answer is counted as right exactly when it's the exact answer. It's counted as explained only if the faults that it's put down to reproduce every column of it, and of its remainder.
- **The diagnosis.** No other method explains more answers, or as many with fewer faults. The rivals are all the other methods that are just as good. What an answer fits by itself is all the methods that give it with the fewest faults.
- **The habits.** No other set within the limits scores higher, or as high with fewer habits. The rivals are all the other such sets that are just as good. Each habit is used on at least two lines.
- **The confirming problems.** Each gives different results under the correct and the suspected method. None is on the page, and none is proposed twice. The other habits that are shown can't give the suspected answer of a habit's problem, alone or together.
- **Reading and printing.** Once a page is split into lines, comments, numbers and signs, each line that should hold an answer is either read or makes the page be refused. Each number is read, and printed, with just its own digits in their order. A printed number reads back as the same columns, with or without commas, so long as its digits are ones that may be typed in its base.

## What's only tested
- **What the faults mean.** The rulebook restates the faults, so it doesn't show that each does what its description says, or what a pupil takes for "ten" in each base. Examples that were worked by hand test that. Nothing shows that these are the faults that real pupils have.
- **The columns.** A separate reader follows each printed carry, borrow, row and stage to the answer, for random problems and methods.
- **The reports.** Random reports are read back, to test that they say what was found, that their counts and line numbers are right, and that `--commas` changes nothing else.
- **Ties.** Tests cover which of the methods or habits that tie is shown, and the order of the rest.
- **Finding enough confirming problems.** The search gives up after 2,800 tries for each operation and base. On random pages, a problem is missing only if none in a list of short ones would do. That happens to some rivals, mostly in base 2 or a base such as 37, and to a fault that only shows once the pupil runs out of digits to borrow from. Avoiding problems in which they'd run out is only tested too.
- **Splitting a page.** Tests cover line ends, comments, spaces and signs, telling a comment from a numbered answer, and accepting a well-typed line. They also type whole printed answers back in, which checks that the faults write only digits that may be typed.
- **The command.** Tests cover its options, its wording and its exit codes.

## Finding your way in the code
The command is in src/main.stet, and these modules are beside it. Their longer proofs are in src/proofs/.

| Job | Modules |
|-|-|
| Reading a page | page, numerals |
| The faults | faults, fault_sets, pupils |
| The arithmetic | problems, addition, subtraction, multiplication, division, carrying, place_value |
| What the arithmetic is proved to follow | rulebook |
| Finding the faults that explain a page | diagnosis, habits, search, pairings, findings |
| Proposing problems | goals, confirm, habits_confirm |
| Printing | diagnosis_report, habits_report, work_report, faults_report, report, layout |

A module's tests are beside it, the tests of the whole command are in src/end_to_end/, and the scripts in test/ run the built program. A change has to pass `stet prove --thorough` and `stet test --thorough --scripts`. NOTES.md has the rules that must always hold, and the finer ones that this page leaves out.
