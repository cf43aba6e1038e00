// Tests `--commas`, and commas that are typed.
import server/scenarios { run_command }
import ../main { diagnosis_of, habits_of, with_tool }

test "--commas groups only the numbers in base 10, on a page that mixes bases" with scenarios {
  with_tool(() => {
    page_text = """
      12000 - 3456 = 8544
      4500 + 2750 = 7251
      250 x 4000 = 1000000
      base 8
      17000 - 1 = 16777
      base 1000
      1:500 + 2:600 = 4:100
      base 10
      0999 + 0 = 00999

      """

    expect diagnosis_of(page_text, "--all --commas") == """
      No faults explain more of the answers than the correct method does.

      Answers
        line 1  12,000 - 3,456 = 8,544             right
        line 2  4,500 + 2,750 = 7,251              should be 7,250: not explained
        line 3  250 x 4,000 = 1,000,000            right
        line 5  17000 - 1 = 16777 (base 8)         right
        line 7  1:500 + 2:600 = 4:100 (base 1000)  right
        line 9  999 + 0 = 999                      right

      Line 2: 4,500 + 2,750
          Correct
            1        carried
            4 5 0 0
          + 2 7 5 0
          ---------
            7 2 5 0

      """
  })
}

test "confirming problems line up with commas, and can be typed back in" with scenarios {
  with_tool(() => {
    page_text = "5,678 + 6,789 = 11,131,517\n987 + 654 = 151,311\n"
    expect diagnosis_of(page_text, "--commas").cut_text("set these problems\n").1 == """
        problem  correct  suspected  tests
        62 + 8   70       610        writes-whole-sum
        69 + 92  161      1,511      writes-whole-sum

      """

    shown = diagnosis_of("{page_text}69 + 92 = 1,511\n69 + 92 = 161\n", "--commas")
    expect shown.contains("This rests on lines 1, 2, 3.")
    expect shown.contains("right, but the faults would give 1,511\n")
  })
}

test "habits takes --commas too" with scenarios {
  with_tool(() => {
    page_text = """
      8123 - 3856 = 5733
      6204 - 4417 = 1787
      92150 - 45273 = 53123
      5678 + 6789 = 11131517
      987 + 654 = 151311

      """

    expect habits_of(page_text, "--confirm 0 --commas") == """
      2 habits explain 4 of 4 wrong answers.

        writes-whole-sum
          The pupil writes the whole of a column's sum in the answer.
          Used on lines 4, 5.
          Never passed up.

        smaller-from-larger
          The pupil takes the smaller digit from the larger, and never borrows.
          Used on lines 1, 3.
          Passed up on line 2.

      Answers
        line 1  8,123 - 3,856 = 5,733       should be 4,267: smaller-from-larger
        line 2  6,204 - 4,417 = 1,787       right
        line 3  92,150 - 45,273 = 53,123    should be 46,877: smaller-from-larger
        line 4  5,678 + 6,789 = 11,131,517  should be 12,467: writes-whole-sum
        line 5  987 + 654 = 151,311         should be 1,641: writes-whole-sum

      Line 1: 8,123 - 3,856
          Correct                       The pupil's way
              7 10 11 13  borrowed
              8  1  2  3                  8 1 2 3
           -  3  8  5  6                - 3 8 5 6
          --------------                ---------
              4  2  6  7                  5 7 3 3

      Line 4: 5,678 + 6,789
          Correct                 The pupil's way
            1 1 1    carried
            5 6 7 8                       5 6 7 8
          + 6 7 8 9                     + 6 7 8 9
          ---------                     ---------
          1 2 4 6 7               1 1 1 3 1 5 1 7

      """
  })
}

test "--commas groups the numbers in work's first line, and not its columns" with scenarios {
  with_tool(() => {
    expect run_command("work 12503 - 4127 --fault forgets-borrow-across-zero --commas").stdout
      == """
        12,503 - 4,127 = 8,376, and with forgets-borrow-across-zero it's 8,476

            Correct                          With faults
                0 12  4  9 13  borrowed          0 12     9 13  borrowed
                1  2  5  0  3                    1  2  5  0  3
             -     4  1  2  7                 -     4  1  2  7
            -----------------                -----------------
                   8  3  7  6                       8  4  7  6

        """

    expect run_command("work 999 + 1 --commas").stdout == """
      999 + 1 = 1,000

            1 1    carried
            9 9 9
          +     1
          -------
          1 0 0 0

      """
  })
}

test "--commas groups a remainder too" with scenarios {
  with_tool(() => {
    expect run_command("work 9876543 / 4321 --fault remainder-as-digits --commas").stdout == """
      9,876,543 / 4,321 = 2,285 r 3,058, and with remainder-as-digits it's 22,853,058

          Correct
                                   2  2  8  5  r  3  0  5  8
                      -----------------------
           4  3  2  1  )  9  8  7  6  5  4  3
                       -  8  6  4  2
                         -----------
                          0 11 13              borrowed
                          1  2  3  4  5
                       -     8  6  4  2
                         --------------
                                6  9 12 14     borrowed
                             3  7  0  3  4
                          -  3  4  5  6  8
                            --------------
                                         5 13  borrowed
                                2  4  6  6  3
                             -  2  1  6  0  5
                               --------------
                                   3  0  5  8

          With faults
                                   2  2  8  5  3  0  5  8
                      -----------------------
           4  3  2  1  )  9  8  7  6  5  4  3
                       -  8  6  4  2
                         -----------
                          0 11 13              borrowed
                          1  2  3  4  5
                       -     8  6  4  2
                         --------------
                                6  9 12 14     borrowed
                             3  7  0  3  4
                          -  3  4  5  6  8
                            --------------
                                         5 13  borrowed
                                2  4  6  6  3
                             -  2  1  6  0  5
                               --------------
                                   3  0  5  8

      """
  })
}

test "--commas leaves another base alone" with scenarios {
  with_tool(() => {
    expect run_command("work 10110 - 1011 --base 2 --commas").stdout == """
      10110 - 1011 = 1011

              0 10  0 10 10  borrowed
              1  0  1  1  0
           -     1  0  1  1
          -----------------
                 1  0  1  1

      """
  })
}

test "without --commas there are none, even if they were typed" with scenarios {
  with_tool(() => {
    page_text = """
      12000 - 3456 = 8544
      4500 + 2750 = 7251

      """

    expect diagnosis_of(page_text) == """
      No faults explain more of the answers than the correct method does.

      Answers
        line 1  12000 - 3456 = 8544  right
        line 2  4500 + 2750 = 7251   should be 7250: not explained

      """

    expect diagnosis_of("12,000 - 3,456 = 8,544\n4,500 + 2,750 = 7,251") == diagnosis_of(page_text)
  })
}

test "a comma before three digits marks thousands, and answers are printed in one way"
    with scenarios {
  with_tool(() => {
    page_text = "25 / 8 = 3,125\n12,503 - 4,127 = 8,376\n6÷2=3R0\n7×8=056\nbase 16\nff+1=100\n"
    expect diagnosis_of(page_text) == """
      No faults explain more of the answers than the correct method does.

      Answers
        line 1  25 / 8 = 3125           should be 3 r 1: not explained
        line 2  12503 - 4127 = 8376     right
        line 3  6 / 2 = 3               right
        line 4  7 x 8 = 56              right
        line 6  FF + 1 = 100 (base 16)  right

      """
  })
}
