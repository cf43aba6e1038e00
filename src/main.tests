// These tests run the real main on a simulated machine.
import server/scenarios { CommandResult, run_command, start_command, write_file }

const sample: [u8] = embed "../samples/ana.txt"

fn with_tool(scene: fn()) { scenarios.run(main, autostart: false, scene) }

fn refused(message: Str) -> CommandResult {
  CommandResult { exit_code: 2, stderr: "misstep: {message}\n" }
}

test "diagnose names the fault, shows both workings and proposes problems" with scenarios {
  with_tool(() => {
    write_file("ana.txt", sample)
    expect run_command("diagnose ana.txt").stdout == """
      1 fault explains 3 of 4 wrong answers, and 5 of 6 in all.

        forgets-borrow-across-zero
          The pupil turns a 0 into the highest digit to borrow, but takes nothing from beyond it.
          This rests on lines 3, 5, 6.

      Answers
        line 2  62 - 44 = 18     right
        line 3  503 - 127 = 476  should be 376: explained
        line 4  741 - 356 = 385  right
        line 5  800 - 253 = 647  should be 547: explained
        line 6  602 - 38 = 664   should be 564: explained
        line 7  915 - 472 = 453  should be 443: not explained

      Line 3: 503 - 127
          Correct                    The pupil's way
              4  9 13  borrowed             9 13  borrowed
              5  0  3                    5  0  3
           -  1  2  7                 -  1  2  7
          -----------                -----------
              3  7  6                    4  7  6

      To confirm it, set these problems
        problem   correct  suspected  tests
        400 - 21  379      479        forgets-borrow-across-zero
        304 - 45  259      359        forgets-borrow-across-zero

      """
  })
}

test "the problems that are proposed depend on the page" with scenarios {
  with_tool(() => {
    write_file("ana.txt", "62 - 44 = 18\n503 - 127 = 476\n800 - 253 = 647\n915 - 472 = 453\n")
    expect run_command("diagnose ana.txt").stdout == """
      1 fault explains 2 of 3 wrong answers, and 3 of 4 in all.

        forgets-borrow-across-zero
          The pupil turns a 0 into the highest digit to borrow, but takes nothing from beyond it.
          This rests on lines 2, 3.

      Answers
        line 1  62 - 44 = 18     right
        line 2  503 - 127 = 476  should be 376: explained
        line 3  800 - 253 = 647  should be 547: explained
        line 4  915 - 472 = 453  should be 443: not explained

      Line 2: 503 - 127
          Correct                    The pupil's way
              4  9 13  borrowed             9 13  borrowed
              5  0  3                    5  0  3
           -  1  2  7                 -  1  2  7
          -----------                -----------
              3  7  6                    4  7  6

      To confirm it, set these problems
        problem   correct  suspected  tests
        600 - 49  551      651        forgets-borrow-across-zero
        100 - 78  22       122        forgets-borrow-across-zero

      """
  })
}

test "--all shows each wrong answer, but the pupil's way only if it's explained" with scenarios {
  with_tool(() => {
    write_file("ana.txt", sample)
    shown = run_command("diagnose --all ana.txt").stdout
    expect shown.count("Correct") == 4 and shown.count("The pupil's way") == 3
    expect shown.contains("Line 7: 915 - 472\n    Correct\n")
  })
}

fn diagnosis_of(input: Str, options: Str = "") -> Text {
  run_command("diagnose {options}", input: input).stdout
}

test "thin evidence and rivals are pointed out" with scenarios {
  with_tool(() => {
    shown = diagnosis_of("904 - 237 = 677")
    expect shown.contains("This rests on line 1 alone, so it may just be a slip.")
    expect shown.contains("rival 1: zero-becomes-ten in place of borrow-stops-at-zero")
    expect shown.contains("borrow-stops-at-zero, rival 1\n")
  })
}

test "a rival that no problem tells apart is owned up to" with scenarios {
  with_tool(() => {
    // In base 2, the only column that needs a borrow is 0 - 1.
    shown = diagnosis_of("base 2\n110 - 11 = 101")
    expect shown.contains("rival 2: zero-minus-n-is-n in place of smaller-from-larger")
    expect shown.contains("No short problem was found that tests rival 2.")

    expect diagnosis_of("110 - 11 = 101\n", "--base 2") == """
      1 fault explains 1 of 1 wrong answer, and 1 of 1 in all.

        smaller-from-larger
          The pupil takes the smaller digit from the larger, and never borrows.
          This rests on line 1 alone, so it may just be a slip.

      Rivals, which explain as many answers with as few faults
        rival 1: forgets-borrow in place of smaller-from-larger
        rival 2: zero-minus-n-is-n in place of smaller-from-larger

      Answers
        line 1  110 - 11 = 101 (base 2)  should be 11: explained

      Line 1: 110 - 11 (base 2)
          Correct                    The pupil's way
              0 10 10  borrowed
              1  1  0                  1 1 0
           -     1  1                -   1 1
          -----------                -------
                 1  1                  1 0 1

      To confirm it, set these problems
        problem            correct  suspected  tests
        101 - 10 (base 2)  11       111        smaller-from-larger
        101 - 11 (base 2)  10       110        smaller-from-larger
        No short problem was found that tests rival 1.
        No short problem was found that tests rival 2.

      """
  })
}

test "a long list of rivals is cut short" with scenarios {
  with_tool(() => {
    // There are two ways to get the subtraction, two for the product and three for the division.
    page_text = "904 - 237 = 677\n23 x 10 = 23\n92 / 3 = 3 r 2\n"
    expect diagnosis_of(page_text) == """
      3 faults explain 3 of 3 wrong answers, and 3 of 3 in all.

        borrow-stops-at-zero
          The pupil gives up on a borrow from a 0, and changes no digit.
          This rests on line 1 alone, so it may just be a slip.

        forgets-shift
          The pupil doesn't move the rows to the left.
          This rests on line 2 alone, so it may just be a slip.

        skips-quotient-zeros
          The pupil writes nothing in the quotient when the divisor doesn't go.
          This rests on line 3 alone, so it may just be a slip.

      Rivals, which explain as many answers with as few faults
        rival 1: zero-row-not-shifted in place of forgets-shift
        rival 2: drops-last-zero in place of skips-quotient-zeros
        rival 3: quotient-backwards in place of skips-quotient-zeros
        rival 4: zero-becomes-ten in place of borrow-stops-at-zero
        and 7 more, which more answers would narrow down

      Answers
        line 1  904 - 237 = 677  should be 667: explained
        line 2  23 x 10 = 23     should be 230: explained
        line 3  92 / 3 = 3 r 2   should be 30 r 2: explained

      Line 1: 904 - 237
          Correct                    The pupil's way
              8  9 14  borrowed          8 10 14  borrowed
              9  0  4                    9  0  4
           -  2  3  7                 -  2  3  7
          -----------                -----------
              6  6  7                    6  7  7

      Line 2: 23 x 10
          Correct      The pupil's way
              2 3        2 3
            x 1 0      x 1 0
            -----      -----
              0 0        0 0
          + 2 3        + 2 3
          -------      -----
            2 3 0        2 3

      Line 3: 92 / 3
          Correct          The pupil's way
              3 0 r 2          3 r 2
            -----            -----
          3 ) 9 2          3 ) 9 2
            - 9              - 9
              -                -
                2                2

      To confirm it, set these problems
        problem   correct  suspected  tests
        604 - 9   595      605        borrow-stops-at-zero, rival 4
        600 - 49  551      561        borrow-stops-at-zero
        56 x 94   5264     728        forgets-shift, rival 1
        39 x 12   468      117        forgets-shift, rival 1
        98 / 9    10 r 8   1 r 8      skips-quotient-zeros
        95 / 9    10 r 5   1 r 5      skips-quotient-zeros
        740 / 7   105 r 5  15 r 5     skips-quotient-zeros, rival 2, rival 3

      """
  })
}

test "answers that go against the diagnosis are pointed out" with scenarios {
  with_tool(() => {
    shown = diagnosis_of("52 - 17 = 45\n61 - 18 = 57\n72 - 19 = 67\n43 - 19 = 24\n43 - 19 = 30")
    expect shown.starts_with("1 fault explains 3 of 4 wrong answers, and 3 of 5 in all.")
    expect shown.contains("43 - 19 = 24  right, but the faults would give 36\n")
    expect shown.contains("not explained, though by itself it fits zero-instead-of-borrow\n")
  })
}

test "--all doesn't lay out a right answer that goes against the diagnosis" with scenarios {
  with_tool(() => {
    page_text = "52 - 17 = 45\n61 - 18 = 57\n72 - 19 = 67\n43 - 19 = 24\n43 - 19 = 30\n"
    expect diagnosis_of(page_text, "--all") == """
      1 fault explains 3 of 4 wrong answers, and 3 of 5 in all.

        smaller-from-larger
          The pupil takes the smaller digit from the larger, and never borrows.
          This rests on lines 1, 2, 3.

      Answers
        line 1  52 - 17 = 45  should be 35: explained
        line 2  61 - 18 = 57  should be 43: explained
        line 3  72 - 19 = 67  should be 53: explained
        line 4  43 - 19 = 24  right, but the faults would give 36
        line 5  43 - 19 = 30  should be 24: not explained, though by itself it fits zero-instead-of-borrow

      Line 1: 52 - 17
          Correct                 The pupil's way
              4 12  borrowed
              5  2                  5 2
           -  1  7                - 1 7
          --------                -----
              3  5                  4 5

      Line 2: 61 - 18
          Correct                 The pupil's way
              5 11  borrowed
              6  1                  6 1
           -  1  8                - 1 8
          --------                -----
              4  3                  5 7

      Line 3: 72 - 19
          Correct                 The pupil's way
              6 12  borrowed
              7  2                  7 2
           -  1  9                - 1 9
          --------                -----
              5  3                  6 7

      Line 5: 43 - 19
          Correct
              3 13  borrowed
              4  3
           -  1  9
          --------
              2  4

      To confirm it, set these problems
        problem  correct  suspected  tests
        51 - 19  32       48         smaller-from-larger
        96 - 7   89       91         smaller-from-larger

      """
  })
}

test "an answer that several methods fit by itself names them all" with scenarios {
  with_tool(() => {
    page_text = "52 - 17 = 45\n81 - 38 = 57\n62 - 44 = 18\n93 - 47 = 46\n75 - 29 = 46\n"
    expect diagnosis_of(page_text) == """
      No faults explain more of the answers than the correct method does.

      Answers
        line 1  52 - 17 = 45  should be 35: not explained, though by itself it fits smaller-from-larger or forgets-borrow
        line 2  81 - 38 = 57  should be 43: not explained, though by itself it fits smaller-from-larger
        line 3  62 - 44 = 18  right
        line 4  93 - 47 = 46  right
        line 5  75 - 29 = 46  right

      Try `misstep habits`: 1 habit explains 2 of 2 wrong answers.

      """

    expect habits_of("100 - 5 = 105\n92 / 3 = 3\n60 - 27 = 40\n915 - 472 = 453\n", "--confirm 0")
      == """
        No habit explains enough of the wrong answers.

        Answers
          line 1  100 - 5 = 105    should be 95: not explained, though by itself it fits smaller-from-larger or forgets-borrow or borrow-stops-at-zero or zero-becomes-ten or zero-minus-n-is-n
          line 2  92 / 3 = 3       should be 30 r 2: not explained, though by itself it fits skips-quotient-zeros + drops-remainder or drops-last-zero + drops-remainder or quotient-backwards + drops-remainder
          line 3  60 - 27 = 40     should be 33: not explained, though by itself it fits zero-instead-of-borrow or zero-minus-n-is-zero
          line 4  915 - 472 = 453  should be 443: not explained

        """
  })
}

test "five methods that fit an answer are named, and the rest are counted" with scenarios {
  with_tool(() => {
    expect diagnosis_of("470 / 8 = 5\n470 / 8 = 58 r 6\n") == """
      No faults explain more of the answers than the correct method does.

      Answers
        line 1  470 / 8 = 5       should be 58 r 6: not explained, though by itself it fits n-minus-zero-is-zero + skips-quotient-zeros or n-minus-zero-is-zero + drops-last-zero or n-minus-zero-is-zero + quotient-backwards or skips-quotient-zeros + forgets-leftover or drops-last-zero + forgets-leftover or 1 more
        line 2  470 / 8 = 58 r 6  right

      """
  })
}

test "a fault that rests only on a right answer is laid out too" with scenarios {
  with_tool(() => {
    // Taking the 1 from the tens as well makes up for the forgotten borrow.
    shown = diagnosis_of("52 - 17 = 45\n61 - 18 = 53\n50 - 1 = 49")
    expect shown.contains("\n  repeats-bottom-digit\n")
    expect shown.contains("\nLine 3: 50 - 1\n") and shown.count("The pupil's way") == 2
  })
}

test "a page may need no diagnosis, or have none" with scenarios {
  with_tool(() => {
    expect diagnosis_of("2 + 2 = 4")
      == "Every answer is right.\n\nAnswers\n  line 1  2 + 2 = 4  right\n"
    expect diagnosis_of("2 + 2 = 5", "-") == """
      No faults explain more of the answers than the correct method does.

      Answers
        line 1  2 + 2 = 5  should be 4: not explained

      """
  })
}

test "a page in another base" with scenarios {
  with_tool(() => {
    shown = diagnosis_of("2:15 - 1:45 = 70\n5:10 - 2:20 = 2:90\nbase 8\n52 - 17 = 35", "--base 60")
    expect shown.starts_with(
      "1 fault explains 3 of 3 wrong answers, and 3 of 3 in all.\n\n  borrows-ten\n"
    )
    expect shown.contains("52 - 17 = 35 (base 8)")
  })
}

test "above base 36, a column of an answer may be far larger than the base" with scenarios {
  with_tool(() => {
    shown = diagnosis_of("base 60\n1:50 + 2:55 = 3:105\n7:00 / 2:00 = 3 r 999999:100")
    expect shown.contains("line 2  1:50 + 2:55 = 3:105 (base 60) ")
    expect shown.contains("line 3  7:00 / 2:00 = 3 r 999999:100 (base 60) ")
  })
}

test "a column of a million is refused, and so is a problem's that reaches the base"
    with scenarios {
  with_tool(() => {
    start = "base 60\n1:50 + 2:55 = 3:105\n"
    expect run_command("diagnose", input: "{start}1:55 + 1:55 = 2:1000000\n")
      == refused("line 3: \"2:1000000\" isn't a whole number in base 60")
    expect run_command("diagnose", input: "{start}1:105 + 2:55 = 5:40\n")
      == refused("line 3: a digit of the problem is too large for the base")
  })
}

test "a pupil who writes whole sums of minutes and seconds has one fault, and no rival"
    with scenarios {
  with_tool(() => {
    shown = diagnosis_of("base 60\n1:50 + 2:55 = 3:105\n2:40 + 1:35 = 3:75\n35:50 + 40:55 = 75:105")
    expect shown.starts_with(
      "1 fault explains 3 of 3 wrong answers, and 3 of 3 in all.\n\n  writes-whole-sum\n"
    )
    expect not shown.contains("Rivals")
  })
}

test "an answer is judged by its columns, and never by what it's worth" with scenarios {
  with_tool(() => {
    page_text = "base 60\n1:50 + 2:55 = 3:105\n2:40 + 1:35 = 4:15\n3:45 + 1:30 = 5:15\n1:55 + 1:55 = 2:999999\n"
    expect diagnosis_of(page_text) == """
      No faults explain more of the answers than the correct method does.

      Answers
        line 2  1:50 + 2:55 = 3:105 (base 60)     should be 4:45: not explained, though by itself it fits writes-whole-sum
        line 3  2:40 + 1:35 = 4:15 (base 60)      right
        line 4  3:45 + 1:30 = 5:15 (base 60)      right
        line 5  1:55 + 1:55 = 2:999999 (base 60)  should be 3:50: not explained

      """

    shown = diagnosis_of("1:50 + 2:55 = 3:105\n2:40 + 1:35 = 3:75\n1:50 + 2:55 = 3:01:45", "-b 60")
    expect shown.contains("= 3:105 (base 60)    should be 4:45: explained\n")
    expect shown.contains("= 3:01:45 (base 60)  should be 4:45: not explained\n")
  })
}

test "--commas groups only the numbers in base 10, on a page that mixes bases" with scenarios {
  with_tool(() => {
    page_text = """
      12000 - 3456 = 8544
      4500 + 2750 = 7251
      250 x 4000 = 1000000
      base 8
      17000 - 1 = 16777
      base 1000
      1:500 + 2:600 = 4:100
      base 10
      0999 + 0 = 00999

      """

    expect diagnosis_of(page_text, "--all --commas") == """
      No faults explain more of the answers than the correct method does.

      Answers
        line 1  12,000 - 3,456 = 8,544             right
        line 2  4,500 + 2,750 = 7,251              should be 7,250: not explained
        line 3  250 x 4,000 = 1,000,000            right
        line 5  17000 - 1 = 16777 (base 8)         right
        line 7  1:500 + 2:600 = 4:100 (base 1000)  right
        line 9  999 + 0 = 999                      right

      Line 2: 4,500 + 2,750
          Correct
            1        carried
            4 5 0 0
          + 2 7 5 0
          ---------
            7 2 5 0

      """
  })
}

test "confirming problems line up with commas, and can be typed back in" with scenarios {
  with_tool(() => {
    page_text = "5,678 + 6,789 = 11,131,517\n987 + 654 = 151,311\n"
    expect diagnosis_of(page_text, "--commas").cut_text("set these problems\n").1 == """
        problem  correct  suspected  tests
        62 + 8   70       610        writes-whole-sum
        69 + 92  161      1,511      writes-whole-sum

      """

    shown = diagnosis_of("{page_text}69 + 92 = 1,511\n69 + 92 = 161\n", "--commas")
    expect shown.contains("This rests on lines 1, 2, 3.")
    expect shown.contains("right, but the faults would give 1,511\n")
  })
}

test "without --commas there are none, even if they were typed" with scenarios {
  with_tool(() => {
    page_text = """
      12000 - 3456 = 8544
      4500 + 2750 = 7251

      """

    expect diagnosis_of(page_text) == """
      No faults explain more of the answers than the correct method does.

      Answers
        line 1  12000 - 3456 = 8544  right
        line 2  4500 + 2750 = 7251   should be 7250: not explained

      """

    expect diagnosis_of("12,000 - 3,456 = 8,544\n4,500 + 2,750 = 7,251") == diagnosis_of(page_text)
  })
}

test "a comma before three digits marks thousands, and answers are printed in one way"
    with scenarios {
  with_tool(() => {
    page_text = "25 / 8 = 3,125\n12,503 - 4,127 = 8,376\n6÷2=3R0\n7×8=056\nbase 16\nff+1=100\n"
    expect diagnosis_of(page_text) == """
      No faults explain more of the answers than the correct method does.

      Answers
        line 1  25 / 8 = 3125           should be 3 r 1: not explained
        line 2  12503 - 4127 = 8376     right
        line 3  6 / 2 = 3               right
        line 4  7 x 8 = 56              right
        line 6  FF + 1 = 100 (base 16)  right

      """
  })
}

test "diagnose refuses a page that it can't read" with scenarios {
  with_tool(() => {
    expect run_command("diagnose missing") == refused("\"missing\": no such file or folder")
    expect run_command("diagnose", input: "# Ana\n") == refused("there are no answers to diagnose")
    expect run_command("diagnose", input: "1 + 1 = 2\n5o3 - 1 = 2\n1 / 0 = 0") == refused(
      "line 2: \"5o3\" isn't a whole number in base 10\nmisstep: line 3: nothing can be divided by zero"
    )
  })
}

test "an answer that's numbered with # is pointed out, with any other bad lines" with scenarios {
  with_tool(() => {
    command = each("diagnose", "habits")
    advice = "take the number off, or put a space after the # for a comment"
    numbered = "an answer can't be numbered with #: {advice}"
    expect run_command(command, input: "#1 503 - 127 = 476\n62 - 44 = 18\n")
      == refused("line 1: {numbered}")
    expect run_command(command, input: "81 - 38 = 57\n92 - 45 = 53\n  #73 - 26 = 53\n")
      == refused("line 3: {numbered}")
    expect run_command(command, input: "1 / 0 = 0\n#2 1 + 1 = 2\n")
      == refused("line 1: nothing can be divided by zero\nmisstep: line 2: {numbered}")
  })
}

test "every other comment stays a comment" with scenarios {
  with_tool(() => {
    expect diagnosis_of("#1 Ana, week 2\n# 503 - 127 = 476\n62 - 44 = 18 #2 = second try\n")
      == "Every answer is right.\n\nAnswers\n  line 3  62 - 44 = 18  right\n"
  })
}

test "each kind of bad line has its own message" with scenarios {
  with_tool(() => {
    expect run_command(
      "diagnose",
      input: "1 ? 1 = 2\n1 + 1\n1 + 1 = 2 2\n1 + 1 = 1 r 1\nbase 1",
    ).stderr == """
      misstep: line 1: expected two whole numbers with +, -, x or / between them
      misstep: line 2: expected = and the pupil's answer after the problem
      misstep: line 3: expected an answer such as 376, or 3 r 2 for a division
      misstep: line 4: only a division can have a remainder
      misstep: line 5: expected a base from 2 to 1000000, in decimal

      """
  })
}

fn habits_of(input: Str, options: Str = "") -> Text {
  run_command("habits {options}", input: input).stdout
}

test "habits finds a fault that right answers outvote" with scenarios {
  with_tool(() => {
    page_text = """
      52 - 17 = 45
      62 - 44 = 18
      81 - 38 = 57
      741 - 356 = 385
      400 - 123 = 323
      93 - 47 = 46
      58 - 23 = 35

      """

    expect habits_of(page_text, "--confirm 0") == """
      1 habit explains 3 of 3 wrong answers.

        smaller-from-larger
          The pupil takes the smaller digit from the larger, and never borrows.
          Used on lines 1, 3, 5.
          Passed up on lines 2, 4, 6.

      Answers
        line 1  52 - 17 = 45     should be 35: smaller-from-larger
        line 2  62 - 44 = 18     right
        line 3  81 - 38 = 57     should be 43: smaller-from-larger
        line 4  741 - 356 = 385  right
        line 5  400 - 123 = 323  should be 277: smaller-from-larger
        line 6  93 - 47 = 46     right
        line 7  58 - 23 = 35     right

      Line 1: 52 - 17
          Correct                 The pupil's way
              4 12  borrowed
              5  2                  5 2
           -  1  7                - 1 7
          --------                -----
              3  5                  4 5

      """
  })
}

test "a habit that's never passed up is shown before its rival" with scenarios {
  with_tool(() => {
    page_text = "60 - 27 = 47\n52 - 17 = 35\n400 - 123 = 323\n"
    expect habits_of(page_text, "--confirm 0") == """
      1 habit explains 2 of 2 wrong answers.

        zero-minus-n-is-n
          The pupil writes the bottom digit where the top one is 0.
          Used on lines 1, 3.
          Never passed up.

      Rivals, which explain as many answers with as few faults
        rival 1: smaller-from-larger in place of zero-minus-n-is-n

      Answers
        line 1  60 - 27 = 47     should be 33: zero-minus-n-is-n
        line 2  52 - 17 = 35     right
        line 3  400 - 123 = 323  should be 277: zero-minus-n-is-n

      Line 1: 60 - 27
          Correct                 The pupil's way
              5 10  borrowed
              6  0                  6 0
           -  2  7                - 2 7
          --------                -----
              3  3                  4 7

      """
  })
}

test "two habits may replace one step, and --all lays out every wrong answer" with scenarios {
  with_tool(() => {
    page_text = """
      81 - 38 = 57
      73 - 26 = 50
      92 - 45 = 53
      64 - 29 = 40
      47 + 38 = 75
      915 - 472 = 453

      """

    expect habits_of(page_text, "--confirm 0 --all") == """
      2 habits explain 4 of 6 wrong answers.

        smaller-from-larger
          The pupil takes the smaller digit from the larger, and never borrows.
          Used on lines 1, 3.
          Never passed up.

        zero-instead-of-borrow
          The pupil writes 0 where a column needs a borrow.
          Used on lines 2, 4.
          Never passed up.

      Answers
        line 1  81 - 38 = 57     should be 43: smaller-from-larger
        line 2  73 - 26 = 50     should be 47: zero-instead-of-borrow
        line 3  92 - 45 = 53     should be 47: smaller-from-larger
        line 4  64 - 29 = 40     should be 35: zero-instead-of-borrow
        line 5  47 + 38 = 75     should be 85: not explained, though by itself it fits drops-carry
        line 6  915 - 472 = 453  should be 443: not explained

      Line 1: 81 - 38
          Correct                 The pupil's way
              7 11  borrowed
              8  1                  8 1
           -  3  8                - 3 8
          --------                -----
              4  3                  5 7

      Line 2: 73 - 26
          Correct                 The pupil's way
              6 13  borrowed
              7  3                  7 3
           -  2  6                - 2 6
          --------                -----
              4  7                  5 0

      Line 3: 92 - 45
          Correct                 The pupil's way
              8 12  borrowed
              9  2                  9 2
           -  4  5                - 4 5
          --------                -----
              4  7                  5 3

      Line 4: 64 - 29
          Correct                 The pupil's way
              5 14  borrowed
              6  4                  6 4
           -  2  9                - 2 9
          --------                -----
              3  5                  4 0

      Line 5: 47 + 38
          Correct
            1    carried
            4 7
          + 3 8
          -----
            8 5

      Line 6: 915 - 472
          Correct
              8 11     borrowed
              9  1  5
           -  4  7  2
          -----------
              4  4  3

      """
  })
}

test "habits may be used together, and each example is laid out once" with scenarios {
  with_tool(() => {
    write_file(
      "ben.txt",
      """
        27 x 5 = 105
        48 x 3 = 124
        36 x 24 = 186
        21 x 13 = 84
        19 x 4 = 76
        base 60
        1:50 + 2:55 = 3:105
        2:40 + 1:35 = 4:15
        35:50 + 40:55 = 75:105

        """,
    )

    expect run_command("habits ben.txt --confirm 0").stdout == """
      3 habits explain 6 of 6 wrong answers.

        writes-whole-sum
          The pupil writes the whole of a column's sum in the answer.
          Used on lines 7, 9.
          Passed up on line 8.

        times-drops-carry
          The pupil writes the units of a digit's product, and forgets the carry.
          Used on lines 1, 2, 3.
          Passed up on line 5.

        forgets-shift
          The pupil doesn't move the rows to the left.
          Used on lines 3, 4.
          Never passed up.

      Answers
        line 1  27 x 5 = 105                      should be 135: times-drops-carry
        line 2  48 x 3 = 124                      should be 144: times-drops-carry
        line 3  36 x 24 = 186                     should be 864: times-drops-carry + forgets-shift
        line 4  21 x 13 = 84                      should be 273: forgets-shift
        line 5  19 x 4 = 76                       right
        line 7  1:50 + 2:55 = 3:105 (base 60)     should be 4:45: writes-whole-sum
        line 8  2:40 + 1:35 = 4:15 (base 60)      right
        line 9  35:50 + 40:55 = 75:105 (base 60)  should be 1:16:45: writes-whole-sum

      Line 1: 27 x 5
          Correct             The pupil's way
            2 7                 2 7
          x   5               x   5
          -----               -----
            3    carried      1 0 5
          1 3 5

      Line 3: 36 x 24
          Correct               The pupil's way
              3 6                   3 6
            x 2 4                 x 2 4
            -----                 -----
              2    carried        1 2 4
            1 4 4               +   6 2
            1      carried      -------
          + 7 2                   1 8 6
          -------
            8 6 4

      Line 7: 1:50 + 2:55 (base 60)
          Correct                The pupil's way
              1     carried
             01 50                    01  50
           + 02 55                 +  02  55
          --------               -----------
             04 45                    03 105

      """
  })
}

test "two answers aren't enough for two habits" with scenarios {
  with_tool(() => {
    page_text = "36 x 24 = 186\n47 x 35 = 326\n19 x 4 = 76\n"
    expect habits_of(page_text) == """
      No habit explains enough of the wrong answers.

      Answers
        line 1  36 x 24 = 186  should be 864: not explained, though by itself it fits times-drops-carry + forgets-shift
        line 2  47 x 35 = 326  should be 1645: not explained, though by itself it fits times-drops-carry + forgets-shift
        line 3  19 x 4 = 76    right

      """
  })
}

test "a fourth habit of one family is left to the rivals" with scenarios {
  with_tool(() => {
    page_text = """
      81 - 38 = 57
      92 - 45 = 53
      73 - 26 = 50
      64 - 29 = 40
      358 - 23 = 35
      769 - 41 = 28
      85 / 4 = 21
      97 / 3 = 32
      69 / 2 = 34

      """

    expect habits_of(page_text, "--confirm 0") == """
      3 habits explain 7 of 9 wrong answers.

        smaller-from-larger
          The pupil takes the smaller digit from the larger, and never borrows.
          Used on lines 1, 2.
          Never passed up.

        zero-instead-of-borrow
          The pupil writes 0 where a column needs a borrow.
          Used on lines 3, 4.
          Never passed up.

        drops-remainder
          The pupil leaves out the remainder.
          Used on lines 7, 8, 9.
          Never passed up.

      Rivals, which explain as many answers with as few faults
        rival 1: stops-at-blank in place of zero-instead-of-borrow
        rival 2: stops-at-blank in place of smaller-from-larger

      Answers
        line 1  81 - 38 = 57   should be 43: smaller-from-larger
        line 2  92 - 45 = 53   should be 47: smaller-from-larger
        line 3  73 - 26 = 50   should be 47: zero-instead-of-borrow
        line 4  64 - 29 = 40   should be 35: zero-instead-of-borrow
        line 5  358 - 23 = 35  should be 335: not explained, though by itself it fits stops-at-blank
        line 6  769 - 41 = 28  should be 728: not explained, though by itself it fits stops-at-blank
        line 7  85 / 4 = 21    should be 21 r 1: drops-remainder
        line 8  97 / 3 = 32    should be 32 r 1: drops-remainder
        line 9  69 / 2 = 34    should be 34 r 1: drops-remainder

      Line 1: 81 - 38
          Correct                 The pupil's way
              7 11  borrowed
              8  1                  8 1
           -  3  8                - 3 8
          --------                -----
              4  3                  5 7

      Line 3: 73 - 26
          Correct                 The pupil's way
              6 13  borrowed
              7  3                  7 3
           -  2  6                - 2 6
          --------                -----
              4  7                  5 0

      Line 7: 85 / 4
          Correct          The pupil's way
              2 1 r 1          2 1
            -----            -----
          4 ) 8 5          4 ) 8 5
            - 8              - 8
              -                -
                5                5
              - 4              - 4
                -                -
                1                1

      """
  })
}

test "each habit gets four problems, and an untested rival one more" with scenarios {
  with_tool(() => {
    page_text = "60 - 27 = 47\n52 - 17 = 35\n400 - 123 = 323"
    expect habits_of(page_text).trim_prefix(habits_of(page_text, "--confirm 0")) == """

      To confirm it, set these problems
        problem    correct  suspected  tests
        70 - 8     62       78         zero-minus-n-is-n
        80 - 31    49       51         zero-minus-n-is-n
        20 - 5     15       25         zero-minus-n-is-n
        90 - 19    71       89         zero-minus-n-is-n
        714 - 247  467      547        zero-minus-n-is-n, rival 1

      """
  })
}

test "a rival gets its problem even if each habit gets just one" with scenarios {
  with_tool(() => {
    page_text = "60 - 27 = 47\n52 - 17 = 35\n400 - 123 = 323\n"
    expect habits_of(page_text, "--confirm 1") == """
      1 habit explains 2 of 2 wrong answers.

        zero-minus-n-is-n
          The pupil writes the bottom digit where the top one is 0.
          Used on lines 1, 3.
          Never passed up.

      Rivals, which explain as many answers with as few faults
        rival 1: smaller-from-larger in place of zero-minus-n-is-n

      Answers
        line 1  60 - 27 = 47     should be 33: zero-minus-n-is-n
        line 2  52 - 17 = 35     right
        line 3  400 - 123 = 323  should be 277: zero-minus-n-is-n

      Line 1: 60 - 27
          Correct                 The pupil's way
              5 10  borrowed
              6  0                  6 0
           -  2  7                - 2 7
          --------                -----
              3  3                  4 7

      To confirm it, set these problems
        problem   correct  suspected  tests
        70 - 8    62       78         zero-minus-n-is-n
        250 - 94  156      164        zero-minus-n-is-n, rival 1

      """
  })
}

test "no problem for a habit has an answer that the other habit gives too" with scenarios {
  with_tool(() => {
    shown = habits_of("81 - 38 = 57\n92 - 45 = 53\n530 - 257 = 287\n620 - 154 = 474")
    rows = (shown.cut_text("tests\n").1 else "").lines()
    (habit, other) = each(
      (Fault.zero_minus_n_is_n, Fault.smaller_from_larger),
      (Fault.smaller_from_larger, Fault.zero_minus_n_is_n),
    )

    own = rows.filter(row => row.ends_with(habit.label()))
    expect (rows.size, own.size) == (8, 4)
    for row in own {
      [top, "-", bottom, _, suspected, _] = row.words().list() else panic("not a problem")
      entry = page.parse("{top} - {bottom} = {suspected}", 10)[0]
      expect entry.problem.answer(Faults.of([habit])) == entry.written
      expect (row, entry.problem.answer(Faults.of([other])) == entry.written) == (row, false)
    }
  })
}

test "each of two habits gets its own problems, in turn" with scenarios {
  with_tool(() => {
    page_text = "81 - 38 = 57\n92 - 45 = 53\n530 - 257 = 287\n620 - 154 = 474\n"
    expect habits_of(page_text, "--confirm 2") == """
      2 habits explain 4 of 4 wrong answers.

        smaller-from-larger
          The pupil takes the smaller digit from the larger, and never borrows.
          Used on lines 1, 2.
          Never passed up.

        zero-minus-n-is-n
          The pupil writes the bottom digit where the top one is 0.
          Used on lines 3, 4.
          Never passed up.

      Answers
        line 1  81 - 38 = 57     should be 43: smaller-from-larger
        line 2  92 - 45 = 53     should be 47: smaller-from-larger
        line 3  530 - 257 = 287  should be 273: zero-minus-n-is-n
        line 4  620 - 154 = 474  should be 466: zero-minus-n-is-n

      Line 1: 81 - 38
          Correct                 The pupil's way
              7 11  borrowed
              8  1                  8 1
           -  3  8                - 3 8
          --------                -----
              4  3                  5 7

      Line 3: 530 - 257
          Correct                    The pupil's way
              4 12 10  borrowed          4 13     borrowed
              5  3  0                    5  3  0
           -  2  5  7                 -  2  5  7
          -----------                -----------
              2  7  3                    2  8  7

      To confirm it, set these problems
        problem    correct  suspected  tests
        51 - 19    32       48         smaller-from-larger
        96 - 7     89       91         smaller-from-larger
        911 - 545  366      446        zero-minus-n-is-n
        714 - 247  467      547        zero-minus-n-is-n

      """
  })
}

test "--confirm sets the number of problems, from 0 to 10" with scenarios {
  with_tool(() => {
    page_text = "81 - 38 = 57\n92 - 45 = 53"
    count = each(0, 1, 10)
    shown = habits_of(page_text, "--confirm {count}")
    expect shown.count("To confirm") == min(count, 1)
    expect (shown.cut_text("tests\n").1 else "").count("  smaller-from-larger\n") == count
  })
}

test "any other number of problems is refused" with scenarios {
  with_tool(() => {
    ran = run_command("habits --confirm {each("-1", "11", "2.5", "four", "")}", input: "1 + 1 = 2")
    expect (ran.exit_code, ran.stdout) == (2, "") and ran.stderr.contains("--confirm")
  })
}

test "a habit or a rival that no problem tests is owned up to" with scenarios {
  with_tool(() => {
    // In base 2, the only column that needs a borrow is 0 - 1.
    shown = habits_of("110 - 11 = 101\n".repeat(2), "--base 2")
    expect shown.contains("rival 2: zero-minus-n-is-n in place of smaller-from-larger")
    expect shown.ends_with("\n  No short problem was found that tests rival 2.\n")

    // With the leftmost digit taking every borrow, this only acts once that has run out.
    expect habits_of("2000 - 112 = 10221\n".repeat(3), "--base 3")
      .contains("\n  No short problem was found that tests zero-becomes-ten.\n")
  })
}

test "diagnose suggests habits if they would explain more wrong answers" with scenarios {
  with_tool(() => {
    page_text = "81 - 38 = 57\n62 - 44 = 18\n92 - 45 = 53\n741 - 356 = 385\n93 - 47 = 46\n"
    expect diagnosis_of(page_text) == """
      No faults explain more of the answers than the correct method does.

      Answers
        line 1  81 - 38 = 57     should be 43: not explained, though by itself it fits smaller-from-larger
        line 2  62 - 44 = 18     right
        line 3  92 - 45 = 53     should be 47: not explained, though by itself it fits smaller-from-larger
        line 4  741 - 356 = 385  right
        line 5  93 - 47 = 46     right

      Try `misstep habits`: 1 habit explains 2 of 2 wrong answers.

      """

    // The diagnosis explains one wrong answer, then as many as the habit does.
    sum = "47 + 38 = 75\n"
    expect diagnosis_of(page_text + sum)
      .ends_with("drops-carry\n\nTry `misstep habits`: 1 habit explains 2 of 3 wrong answers.\n")
    expect not diagnosis_of("{page_text}{sum}27 x 5 = 105").contains("habits")
  })
}

test "habits takes --commas too" with scenarios {
  with_tool(() => {
    page_text = """
      8123 - 3856 = 5733
      6204 - 4417 = 1787
      92150 - 45273 = 53123
      5678 + 6789 = 11131517
      987 + 654 = 151311

      """

    expect habits_of(page_text, "--confirm 0 --commas") == """
      2 habits explain 4 of 4 wrong answers.

        writes-whole-sum
          The pupil writes the whole of a column's sum in the answer.
          Used on lines 4, 5.
          Never passed up.

        smaller-from-larger
          The pupil takes the smaller digit from the larger, and never borrows.
          Used on lines 1, 3.
          Passed up on line 2.

      Answers
        line 1  8,123 - 3,856 = 5,733       should be 4,267: smaller-from-larger
        line 2  6,204 - 4,417 = 1,787       right
        line 3  92,150 - 45,273 = 53,123    should be 46,877: smaller-from-larger
        line 4  5,678 + 6,789 = 11,131,517  should be 12,467: writes-whole-sum
        line 5  987 + 654 = 151,311         should be 1,641: writes-whole-sum

      Line 1: 8,123 - 3,856
          Correct                       The pupil's way
              7 10 11 13  borrowed
              8  1  2  3                  8 1 2 3
           -  3  8  5  6                - 3 8 5 6
          --------------                ---------
              4  2  6  7                  5 7 3 3

      Line 4: 5,678 + 6,789
          Correct                 The pupil's way
            1 1 1    carried
            5 6 7 8                       5 6 7 8
          + 6 7 8 9                     + 6 7 8 9
          ---------                     ---------
          1 2 4 6 7               1 1 1 3 1 5 1 7

      """
  })
}

test "habits reads and refuses a page as diagnose does" with scenarios {
  with_tool(() => {
    expect habits_of("7 + 1 = 10", "- --base 8")
      == "Every answer is right.\n\nAnswers\n  line 1  7 + 1 = 10 (base 8)  right\n"
    expect run_command("habits missing") == refused("\"missing\": no such file or folder")
    expect run_command("habits", input: "# Ana\n") == refused("there are no answers to diagnose")
    expect run_command("habits", input: "81 - 38 = 57\n92 - 45 = 53\n73 - 26 = 5O\n")
      == refused("line 3: \"5o\" isn't a whole number in base 10")
  })
}

test "work shows the correct working" with scenarios {
  with_tool(() => {
    expect run_command("work 17 + 5 --base 8").stdout == """
      17 + 5 = 24

            1    carried
            1 7
          +   5
          -----
            2 4

      """
  })
}

test "work shows a faulty working beside it" with scenarios {
  with_tool(() => {
    expect run_command("work 42 - 16 --fault smaller-from-larger").stdout == """
      42 - 16 = 26, and with smaller-from-larger it's 34

          Correct                 With faults
              3 12  borrowed
              4  2                  4 2
           -  1  6                - 1 6
          --------                -----
              2  6                  3 4

      """
  })
}

test "the number that's typed first is on top" with scenarios {
  with_tool(() => {
    expect run_command("work 3 x 24 --fault times-drops-carry").stdout == """
      3 x 24 = 72, and with times-drops-carry it's 72

          Correct      With faults
              3            3
          x 2 4        x 2 4
          -----        -----
            1 2          1 2
          + 6          + 6
          -----        -----
            7 2          7 2

      """

    expect diagnosis_of("3 x 24 = 62\n4 x 23 = 82").starts_with("No faults explain more")
    expect diagnosis_of("24 x 3 = 62\n23 x 4 = 82").starts_with(
      "1 fault explains 2 of 2 wrong answers, and 2 of 2 in all.\n\n  times-drops-carry\n"
    )
  })
}

test "lining up on the left doesn't act within a division, or on a product's rows" with scenarios {
  with_tool(() => {
    expect run_command("work 12 - 9 --fault subtracts-left-aligned").stdout
      .starts_with("12 - 9 = 3, and with subtracts-left-aligned it's 22\n")
    expect run_command("work 124 / 9 --fault subtracts-left-aligned").stdout == """
      124 / 9 = 13 r 7, and with subtracts-left-aligned it's 13 r 7

          Correct                       With faults
                    1  3  r  7                    1  3  r  7
             -----------                   -----------
                 0 12     borrowed             0 12     borrowed
           9  )  1  2  4                 9  )  1  2  4
              -     9                       -     9
                -----                         -----
                    2 14  borrowed                2 14  borrowed
                    3  4                          3  4
                 -  2  7                       -  2  7
                   -----                         -----
                       7                             7

      """

    // The rows are 45 and 135.
    expect run_command("work 45 x 31 --fault adds-left-aligned").stdout
      .starts_with("45 x 31 = 1395, and with adds-left-aligned it's 1395\n")
  })
}

test "above base 36, a whole sum stays in its column, unless the last is cut" with scenarios {
  with_tool(() => {
    expect run_command("work 1:50 + 2:55 --base 60 --fault writes-whole-sum").stdout == """
      1:50 + 2:55 = 4:45, and with writes-whole-sum it's 3:105

          Correct                With faults
              1     carried
             01 50                    01  50
           + 02 55                 +  02  55
          --------               -----------
             04 45                    03 105

      """

    expect run_command("work 35:40 + 40:35 --base 60 --fault writes-whole-sum").stdout == """
      35:40 + 40:35 = 1:16:15, and with writes-whole-sum it's 75:75

          Correct                With faults
              1     carried
             35 40                  35 40
           + 40 35                + 40 35
          --------               --------
          01 16 15                  75 75

      """

    expect run_command(
      "work 35:50 + 40:55 --base 60 --fault writes-whole-sum --fault drops-last-carry"
    ).stdout == """
      35:50 + 40:55 = 1:16:45, and with writes-whole-sum + drops-last-carry it's 15:105

          Correct                With faults
              1     carried
             35 50                    35  50
           + 40 55                 +  40  55
          --------               -----------
          01 16 45                    15 105

      """
  })
}

test "above base 36, a whole product stays in its column, and rows are added as they stand"
    with scenarios {
  with_tool(() => {
    expect run_command("work 12:25 x 5 --base 60 --fault times-writes-whole").stdout == """
      12:25 x 5 = 1:02:05, and with times-writes-whole it's 60:125

          Correct                With faults
             12 25                    12  25
           x    05                 x      05
          --------               -----------
              2     carried           60 125
          01 02 05

      """

    expect run_command("work 1:25 x 2:05 --base 60 --fault times-writes-whole").stdout == """
      1:25 x 2:05 = 2:57:05, and with times-writes-whole it's 2:57:05

          Correct                   With faults
                01 25                        01  25
              x 02 05                     x  02  05
             --------                   -----------
                 2     carried               05 125
                07 05                 +  02  50
           + 02 50                  ---------------
          -----------                         2      carried
             02 57 05                    02  57  05

      """
  })
}

test "workings side by side fit a screen of 80 columns" with scenarios {
  with_tool(() => {
    shown = run_command("work 52345671 - 17891234 --fault forgets-borrow").stdout
    expect shown.lines().all(line => line.size <= 80)
  })
}

test "--commas groups the numbers in work's first line, and not its columns" with scenarios {
  with_tool(() => {
    expect run_command("work 12503 - 4127 --fault forgets-borrow-across-zero --commas").stdout
      == """
        12,503 - 4,127 = 8,376, and with forgets-borrow-across-zero it's 8,476

            Correct                          With faults
                0 12  4  9 13  borrowed          0 12     9 13  borrowed
                1  2  5  0  3                    1  2  5  0  3
             -     4  1  2  7                 -     4  1  2  7
            -----------------                -----------------
                   8  3  7  6                       8  4  7  6

        """

    expect run_command("work 999 + 1 --commas").stdout == """
      999 + 1 = 1,000

            1 1    carried
            9 9 9
          +     1
          -------
          1 0 0 0

      """
  })
}

test "--commas groups a remainder too" with scenarios {
  with_tool(() => {
    expect run_command("work 9876543 / 4321 --fault remainder-as-digits --commas").stdout == """
      9,876,543 / 4,321 = 2,285 r 3,058, and with remainder-as-digits it's 22,853,058

          Correct
                                   2  2  8  5  r  3  0  5  8
                      -----------------------
           4  3  2  1  )  9  8  7  6  5  4  3
                       -  8  6  4  2
                         -----------
                          0 11 13              borrowed
                          1  2  3  4  5
                       -     8  6  4  2
                         --------------
                                6  9 12 14     borrowed
                             3  7  0  3  4
                          -  3  4  5  6  8
                            --------------
                                         5 13  borrowed
                                2  4  6  6  3
                             -  2  1  6  0  5
                               --------------
                                   3  0  5  8

          With faults
                                   2  2  8  5  3  0  5  8
                      -----------------------
           4  3  2  1  )  9  8  7  6  5  4  3
                       -  8  6  4  2
                         -----------
                          0 11 13              borrowed
                          1  2  3  4  5
                       -     8  6  4  2
                         --------------
                                6  9 12 14     borrowed
                             3  7  0  3  4
                          -  3  4  5  6  8
                            --------------
                                         5 13  borrowed
                                2  4  6  6  3
                             -  2  1  6  0  5
                               --------------
                                   3  0  5  8

      """
  })
}

test "--commas leaves another base alone" with scenarios {
  with_tool(() => {
    expect run_command("work 10110 - 1011 --base 2 --commas").stdout == """
      10110 - 1011 = 1011

              0 10  0 10 10  borrowed
              1  0  1  1  0
           -     1  0  1  1
          -----------------
                 1  0  1  1

      """
  })
}

test "work refuses what it can't do" with scenarios {
  with_tool(() => {
    expect run_command("work 1 - 2") == refused("the subtraction goes below zero")
    expect run_command("work 1 + 2 -f oops")
      == refused("there's no fault named \"oops\": `misstep faults` lists them")
    expect run_command("work 1 + 2 -f drops-carry -f swaps-carry")
      == refused("drops-carry and swaps-carry replace the same step, so choose one")
    expect run_command("work '1 + 2' --fault drops-carry --fault swaps-carry")
      == refused("drops-carry and swaps-carry replace the same step, so choose one")
    expect run_command("work 1 + 1 --base 1").exit_code == 2
  })
}

test "faults lists every fault, with an example that it explains" with scenarios {
  with_tool(() => {
    listed = run_command("faults").stdout
    lines = listed.lines()
    expect lines.size == 3 * Fault.all.size
    for at, fault in Fault.all {
      expect lines[3 * at] == fault.label()
      (example, note) = lines[3 * at + 2].cut(',').0.cut('(')
      entry = page.parse(example, if note is none { 10 } else { 8 })[0]
      expect entry.written == entry.problem.answer(Faults.of([fault]))
      expect entry.written != entry.problem.answer(no_faults)
    }
  })
}

test "a reader that goes away ends the tool with 141" with scenarios {
  with_tool(() => {
    process = start_command("faults")
    process.close_output()
    expect process.wait_for_exit(1m) == 141
  })
}
