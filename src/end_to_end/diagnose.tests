// Tests `misstep diagnose`.
import server/scenarios { run_command, write_file }
import ../main { diagnosis_of, habits_of, with_tool }

const sample: [u8] = embed "../../samples/ana.txt"

test "diagnose names the fault, shows both workings and proposes problems" with scenarios {
  with_tool(() => {
    write_file("ana.txt", sample)
    expect run_command("diagnose ana.txt").stdout == """
      1 fault explains 3 of 4 wrong answers, and 5 of 6 in all.

        forgets-borrow-across-zero
          The pupil turns a 0 into the highest digit to borrow, but takes nothing from beyond it.
          This rests on lines 3, 5, 6.

      Answers
        line 2  62 - 44 = 18     right
        line 3  503 - 127 = 476  should be 376: explained
        line 4  741 - 356 = 385  right
        line 5  800 - 253 = 647  should be 547: explained
        line 6  602 - 38 = 664   should be 564: explained
        line 7  915 - 472 = 453  should be 443: not explained

      Line 3: 503 - 127
          Correct                    The pupil's way
              4  9 13  borrowed             9 13  borrowed
              5  0  3                    5  0  3
           -  1  2  7                 -  1  2  7
          -----------                -----------
              3  7  6                    4  7  6

      To confirm it, set these problems
        problem   correct  suspected  tests
        400 - 21  379      479        forgets-borrow-across-zero
        304 - 45  259      359        forgets-borrow-across-zero

      """
  })
}

test "the problems that are proposed depend on the page" with scenarios {
  with_tool(() => {
    write_file("ana.txt", "62 - 44 = 18\n503 - 127 = 476\n800 - 253 = 647\n915 - 472 = 453\n")
    expect run_command("diagnose ana.txt").stdout == """
      1 fault explains 2 of 3 wrong answers, and 3 of 4 in all.

        forgets-borrow-across-zero
          The pupil turns a 0 into the highest digit to borrow, but takes nothing from beyond it.
          This rests on lines 2, 3.

      Answers
        line 1  62 - 44 = 18     right
        line 2  503 - 127 = 476  should be 376: explained
        line 3  800 - 253 = 647  should be 547: explained
        line 4  915 - 472 = 453  should be 443: not explained

      Line 2: 503 - 127
          Correct                    The pupil's way
              4  9 13  borrowed             9 13  borrowed
              5  0  3                    5  0  3
           -  1  2  7                 -  1  2  7
          -----------                -----------
              3  7  6                    4  7  6

      To confirm it, set these problems
        problem   correct  suspected  tests
        600 - 49  551      651        forgets-borrow-across-zero
        100 - 78  22       122        forgets-borrow-across-zero

      """
  })
}

test "--all shows each wrong answer, but the pupil's way only if it's explained" with scenarios {
  with_tool(() => {
    write_file("ana.txt", sample)
    shown = run_command("diagnose --all ana.txt").stdout
    expect shown.count("Correct") == 4 and shown.count("The pupil's way") == 3
    expect shown.contains("Line 7: 915 - 472\n    Correct\n")
  })
}

test "--all doesn't lay out a right answer that goes against the diagnosis" with scenarios {
  with_tool(() => {
    page_text = "52 - 17 = 45\n61 - 18 = 57\n72 - 19 = 67\n43 - 19 = 24\n43 - 19 = 30\n"
    expect diagnosis_of(page_text, "--all") == """
      1 fault explains 3 of 4 wrong answers, and 3 of 5 in all.

        smaller-from-larger
          The pupil takes the smaller digit from the larger, and never borrows.
          This rests on lines 1, 2, 3.

      Answers
        line 1  52 - 17 = 45  should be 35: explained
        line 2  61 - 18 = 57  should be 43: explained
        line 3  72 - 19 = 67  should be 53: explained
        line 4  43 - 19 = 24  right, but the faults would give 36
        line 5  43 - 19 = 30  should be 24: not explained, though by itself it fits zero-instead-of-borrow

      Line 1: 52 - 17
          Correct                 The pupil's way
              4 12  borrowed
              5  2                  5 2
           -  1  7                - 1 7
          --------                -----
              3  5                  4 5

      Line 2: 61 - 18
          Correct                 The pupil's way
              5 11  borrowed
              6  1                  6 1
           -  1  8                - 1 8
          --------                -----
              4  3                  5 7

      Line 3: 72 - 19
          Correct                 The pupil's way
              6 12  borrowed
              7  2                  7 2
           -  1  9                - 1 9
          --------                -----
              5  3                  6 7

      Line 5: 43 - 19
          Correct
              3 13  borrowed
              4  3
           -  1  9
          --------
              2  4

      To confirm it, set these problems
        problem  correct  suspected  tests
        51 - 19  32       48         smaller-from-larger
        96 - 7   89       91         smaller-from-larger

      """
  })
}

test "thin evidence and rivals are pointed out" with scenarios {
  with_tool(() => {
    shown = diagnosis_of("904 - 237 = 677")
    expect shown.contains("This rests on line 1 alone, so it may just be a slip.")
    expect shown.contains("rival 1: zero-becomes-ten in place of borrow-stops-at-zero")
    expect shown.contains("borrow-stops-at-zero, rival 1\n")
  })
}

test "a rival that no problem tells apart is owned up to" with scenarios {
  with_tool(() => {
    // In base 2, the only column that needs a borrow is 0 - 1.
    shown = diagnosis_of("base 2\n110 - 11 = 101")
    expect shown.contains("rival 2: zero-minus-n-is-n in place of smaller-from-larger")
    expect shown.contains("No short problem was found that tests rival 2.")

    expect diagnosis_of("110 - 11 = 101\n", "--base 2") == """
      1 fault explains 1 of 1 wrong answer, and 1 of 1 in all.

        smaller-from-larger
          The pupil takes the smaller digit from the larger, and never borrows.
          This rests on line 1 alone, so it may just be a slip.

      Rivals, which explain as many answers with as few faults
        rival 1: forgets-borrow in place of smaller-from-larger
        rival 2: zero-minus-n-is-n in place of smaller-from-larger

      Answers
        line 1  110 - 11 = 101 (base 2)  should be 11: explained

      Line 1: 110 - 11 (base 2)
          Correct                    The pupil's way
              0 10 10  borrowed
              1  1  0                  1 1 0
           -     1  1                -   1 1
          -----------                -------
                 1  1                  1 0 1

      To confirm it, set these problems
        problem            correct  suspected  tests
        101 - 10 (base 2)  11       111        smaller-from-larger
        101 - 11 (base 2)  10       110        smaller-from-larger
        No short problem was found that tests rival 1.
        No short problem was found that tests rival 2.

      """
  })
}

test "a long list of rivals is cut short" with scenarios {
  with_tool(() => {
    // There are two ways to get the subtraction, two for the product and three for the division.
    page_text = "904 - 237 = 677\n23 x 10 = 23\n92 / 3 = 3 r 2\n"
    expect diagnosis_of(page_text) == """
      3 faults explain 3 of 3 wrong answers, and 3 of 3 in all.

        borrow-stops-at-zero
          The pupil gives up on a borrow from a 0, and changes no digit.
          This rests on line 1 alone, so it may just be a slip.

        forgets-shift
          The pupil doesn't move the rows to the left.
          This rests on line 2 alone, so it may just be a slip.

        skips-quotient-zeros
          The pupil writes nothing in the quotient when the divisor doesn't go.
          This rests on line 3 alone, so it may just be a slip.

      Rivals, which explain as many answers with as few faults
        rival 1: zero-row-not-shifted in place of forgets-shift
        rival 2: drops-last-zero in place of skips-quotient-zeros
        rival 3: quotient-backwards in place of skips-quotient-zeros
        rival 4: zero-becomes-ten in place of borrow-stops-at-zero
        and 7 more, which more answers would narrow down

      Answers
        line 1  904 - 237 = 677  should be 667: explained
        line 2  23 x 10 = 23     should be 230: explained
        line 3  92 / 3 = 3 r 2   should be 30 r 2: explained

      Line 1: 904 - 237
          Correct                    The pupil's way
              8  9 14  borrowed          8 10 14  borrowed
              9  0  4                    9  0  4
           -  2  3  7                 -  2  3  7
          -----------                -----------
              6  6  7                    6  7  7

      Line 2: 23 x 10
          Correct      The pupil's way
              2 3        2 3
            x 1 0      x 1 0
            -----      -----
              0 0        0 0
          + 2 3        + 2 3
          -------      -----
            2 3 0        2 3

      Line 3: 92 / 3
          Correct          The pupil's way
              3 0 r 2          3 r 2
            -----            -----
          3 ) 9 2          3 ) 9 2
            - 9              - 9
              -                -
                2                2

      To confirm it, set these problems
        problem   correct  suspected  tests
        604 - 9   595      605        borrow-stops-at-zero, rival 4
        600 - 49  551      561        borrow-stops-at-zero
        56 x 94   5264     728        forgets-shift, rival 1
        39 x 12   468      117        forgets-shift, rival 1
        98 / 9    10 r 8   1 r 8      skips-quotient-zeros
        95 / 9    10 r 5   1 r 5      skips-quotient-zeros
        740 / 7   105 r 5  15 r 5     skips-quotient-zeros, rival 2, rival 3

      """
  })
}

test "answers that go against the diagnosis are pointed out" with scenarios {
  with_tool(() => {
    shown = diagnosis_of("52 - 17 = 45\n61 - 18 = 57\n72 - 19 = 67\n43 - 19 = 24\n43 - 19 = 30")
    expect shown.starts_with("1 fault explains 3 of 4 wrong answers, and 3 of 5 in all.")
    expect shown.contains("43 - 19 = 24  right, but the faults would give 36\n")
    expect shown.contains("not explained, though by itself it fits zero-instead-of-borrow\n")
  })
}

test "an answer that several methods fit by itself names them all" with scenarios {
  with_tool(() => {
    page_text = "52 - 17 = 45\n81 - 38 = 57\n62 - 44 = 18\n93 - 47 = 46\n75 - 29 = 46\n"
    expect diagnosis_of(page_text) == """
      No faults explain more of the answers than the correct method does.

      Answers
        line 1  52 - 17 = 45  should be 35: not explained, though by itself it fits smaller-from-larger or forgets-borrow
        line 2  81 - 38 = 57  should be 43: not explained, though by itself it fits smaller-from-larger
        line 3  62 - 44 = 18  right
        line 4  93 - 47 = 46  right
        line 5  75 - 29 = 46  right

      Try `misstep habits`: 1 habit explains 2 of 2 wrong answers.

      """

    expect habits_of("100 - 5 = 105\n92 / 3 = 3\n60 - 27 = 40\n915 - 472 = 453\n", "--confirm 0")
      == """
        No habit explains enough of the wrong answers.

        Answers
          line 1  100 - 5 = 105    should be 95: not explained, though by itself it fits smaller-from-larger or forgets-borrow or borrow-stops-at-zero or zero-becomes-ten or zero-minus-n-is-n
          line 2  92 / 3 = 3       should be 30 r 2: not explained, though by itself it fits skips-quotient-zeros + drops-remainder or drops-last-zero + drops-remainder or quotient-backwards + drops-remainder
          line 3  60 - 27 = 40     should be 33: not explained, though by itself it fits zero-instead-of-borrow or zero-minus-n-is-zero
          line 4  915 - 472 = 453  should be 443: not explained

        """
  })
}

test "five methods that fit an answer are named, and the rest are counted" with scenarios {
  with_tool(() => {
    expect diagnosis_of("470 / 8 = 5\n470 / 8 = 58 r 6\n") == """
      No faults explain more of the answers than the correct method does.

      Answers
        line 1  470 / 8 = 5       should be 58 r 6: not explained, though by itself it fits n-minus-zero-is-zero + skips-quotient-zeros or n-minus-zero-is-zero + drops-last-zero or n-minus-zero-is-zero + quotient-backwards or skips-quotient-zeros + forgets-leftover or drops-last-zero + forgets-leftover or 1 more
        line 2  470 / 8 = 58 r 6  right

      """
  })
}

test "a fault that rests only on a right answer is laid out too" with scenarios {
  with_tool(() => {
    // Taking the 1 from the tens as well makes up for the forgotten borrow.
    shown = diagnosis_of("52 - 17 = 45\n61 - 18 = 53\n50 - 1 = 49")
    expect shown.contains("\n  repeats-bottom-digit\n")
    expect shown.contains("\nLine 3: 50 - 1\n") and shown.count("The pupil's way") == 2
  })
}

test "a page may need no diagnosis, or have none" with scenarios {
  with_tool(() => {
    expect diagnosis_of("2 + 2 = 4")
      == "Every answer is right.\n\nAnswers\n  line 1  2 + 2 = 4  right\n"
    expect diagnosis_of("2 + 2 = 5", "-") == """
      No faults explain more of the answers than the correct method does.

      Answers
        line 1  2 + 2 = 5  should be 4: not explained

      """
  })
}

test "diagnose suggests habits if they would explain more wrong answers" with scenarios {
  with_tool(() => {
    page_text = "81 - 38 = 57\n62 - 44 = 18\n92 - 45 = 53\n741 - 356 = 385\n93 - 47 = 46\n"
    expect diagnosis_of(page_text) == """
      No faults explain more of the answers than the correct method does.

      Answers
        line 1  81 - 38 = 57     should be 43: not explained, though by itself it fits smaller-from-larger
        line 2  62 - 44 = 18     right
        line 3  92 - 45 = 53     should be 47: not explained, though by itself it fits smaller-from-larger
        line 4  741 - 356 = 385  right
        line 5  93 - 47 = 46     right

      Try `misstep habits`: 1 habit explains 2 of 2 wrong answers.

      """

    // The diagnosis explains one wrong answer, then as many as the habit does.
    sum = "47 + 38 = 75\n"
    expect diagnosis_of(page_text + sum)
      .ends_with("drops-carry\n\nTry `misstep habits`: 1 habit explains 2 of 3 wrong answers.\n")
    expect not diagnosis_of("{page_text}{sum}27 x 5 = 105").contains("habits")
  })
}
