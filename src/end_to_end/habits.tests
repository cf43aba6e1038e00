// Tests `misstep habits`.
import server/scenarios { run_command, write_file }
import ../fault_sets { Faults }
import ../faults { Fault }
import ../main { habits_of, with_tool }
import ../page

test "habits finds a fault that right answers outvote" with scenarios {
  with_tool(() => {
    page_text = """
      52 - 17 = 45
      62 - 44 = 18
      81 - 38 = 57
      741 - 356 = 385
      400 - 123 = 323
      93 - 47 = 46
      58 - 23 = 35

      """

    expect habits_of(page_text, "--confirm 0") == """
      1 habit explains 3 of 3 wrong answers.

        smaller-from-larger
          The pupil takes the smaller digit from the larger, and never borrows.
          Used on lines 1, 3, 5.
          Passed up on lines 2, 4, 6.

      Answers
        line 1  52 - 17 = 45     should be 35: smaller-from-larger
        line 2  62 - 44 = 18     right
        line 3  81 - 38 = 57     should be 43: smaller-from-larger
        line 4  741 - 356 = 385  right
        line 5  400 - 123 = 323  should be 277: smaller-from-larger
        line 6  93 - 47 = 46     right
        line 7  58 - 23 = 35     right

      Line 1: 52 - 17
          Correct                 The pupil's way
              4 12  borrowed
              5  2                  5 2
           -  1  7                - 1 7
          --------                -----
              3  5                  4 5

      """
  })
}

test "a habit that's never passed up is shown before its rival" with scenarios {
  with_tool(() => {
    page_text = "60 - 27 = 47\n52 - 17 = 35\n400 - 123 = 323\n"
    expect habits_of(page_text, "--confirm 0") == """
      1 habit explains 2 of 2 wrong answers.

        zero-minus-n-is-n
          The pupil writes the bottom digit where the top one is 0.
          Used on lines 1, 3.
          Never passed up.

      Rivals, which explain as many answers with as few faults
        rival 1: smaller-from-larger in place of zero-minus-n-is-n

      Answers
        line 1  60 - 27 = 47     should be 33: zero-minus-n-is-n
        line 2  52 - 17 = 35     right
        line 3  400 - 123 = 323  should be 277: zero-minus-n-is-n

      Line 1: 60 - 27
          Correct                 The pupil's way
              5 10  borrowed
              6  0                  6 0
           -  2  7                - 2 7
          --------                -----
              3  3                  4 7

      """
  })
}

test "two habits may replace one step, and --all lays out every wrong answer" with scenarios {
  with_tool(() => {
    page_text = """
      81 - 38 = 57
      73 - 26 = 50
      92 - 45 = 53
      64 - 29 = 40
      47 + 38 = 75
      915 - 472 = 453

      """

    expect habits_of(page_text, "--confirm 0 --all") == """
      2 habits explain 4 of 6 wrong answers.

        smaller-from-larger
          The pupil takes the smaller digit from the larger, and never borrows.
          Used on lines 1, 3.
          Never passed up.

        zero-instead-of-borrow
          The pupil writes 0 where a column needs a borrow.
          Used on lines 2, 4.
          Never passed up.

      Answers
        line 1  81 - 38 = 57     should be 43: smaller-from-larger
        line 2  73 - 26 = 50     should be 47: zero-instead-of-borrow
        line 3  92 - 45 = 53     should be 47: smaller-from-larger
        line 4  64 - 29 = 40     should be 35: zero-instead-of-borrow
        line 5  47 + 38 = 75     should be 85: not explained, though by itself it fits drops-carry
        line 6  915 - 472 = 453  should be 443: not explained

      Line 1: 81 - 38
          Correct                 The pupil's way
              7 11  borrowed
              8  1                  8 1
           -  3  8                - 3 8
          --------                -----
              4  3                  5 7

      Line 2: 73 - 26
          Correct                 The pupil's way
              6 13  borrowed
              7  3                  7 3
           -  2  6                - 2 6
          --------                -----
              4  7                  5 0

      Line 3: 92 - 45
          Correct                 The pupil's way
              8 12  borrowed
              9  2                  9 2
           -  4  5                - 4 5
          --------                -----
              4  7                  5 3

      Line 4: 64 - 29
          Correct                 The pupil's way
              5 14  borrowed
              6  4                  6 4
           -  2  9                - 2 9
          --------                -----
              3  5                  4 0

      Line 5: 47 + 38
          Correct
            1    carried
            4 7
          + 3 8
          -----
            8 5

      Line 6: 915 - 472
          Correct
              8 11     borrowed
              9  1  5
           -  4  7  2
          -----------
              4  4  3

      """
  })
}

test "habits may be used together, and each example is laid out once" with scenarios {
  with_tool(() => {
    write_file(
      "ben.txt",
      """
        27 x 5 = 105
        48 x 3 = 124
        36 x 24 = 186
        21 x 13 = 84
        19 x 4 = 76
        base 60
        1:50 + 2:55 = 3:105
        2:40 + 1:35 = 4:15
        35:50 + 40:55 = 75:105

        """,
    )

    expect run_command("habits ben.txt --confirm 0").stdout == """
      3 habits explain 6 of 6 wrong answers.

        writes-whole-sum
          The pupil writes the whole of a column's sum in the answer.
          Used on lines 7, 9.
          Passed up on line 8.

        times-drops-carry
          The pupil writes the units of a digit's product, and forgets the carry.
          Used on lines 1, 2, 3.
          Passed up on line 5.

        forgets-shift
          The pupil doesn't move the rows to the left.
          Used on lines 3, 4.
          Never passed up.

      Answers
        line 1  27 x 5 = 105                      should be 135: times-drops-carry
        line 2  48 x 3 = 124                      should be 144: times-drops-carry
        line 3  36 x 24 = 186                     should be 864: times-drops-carry + forgets-shift
        line 4  21 x 13 = 84                      should be 273: forgets-shift
        line 5  19 x 4 = 76                       right
        line 7  1:50 + 2:55 = 3:105 (base 60)     should be 4:45: writes-whole-sum
        line 8  2:40 + 1:35 = 4:15 (base 60)      right
        line 9  35:50 + 40:55 = 75:105 (base 60)  should be 1:16:45: writes-whole-sum

      Line 1: 27 x 5
          Correct             The pupil's way
            2 7                 2 7
          x   5               x   5
          -----               -----
            3    carried      1 0 5
          1 3 5

      Line 3: 36 x 24
          Correct               The pupil's way
              3 6                   3 6
            x 2 4                 x 2 4
            -----                 -----
              2    carried        1 2 4
            1 4 4               +   6 2
            1      carried      -------
          + 7 2                   1 8 6
          -------
            8 6 4

      Line 7: 1:50 + 2:55 (base 60)
          Correct                The pupil's way
              1     carried
             01 50                    01  50
           + 02 55                 +  02  55
          --------               -----------
             04 45                    03 105

      """
  })
}

test "two answers aren't enough for two habits" with scenarios {
  with_tool(() => {
    page_text = "36 x 24 = 186\n47 x 35 = 326\n19 x 4 = 76\n"
    expect habits_of(page_text) == """
      No habit explains enough of the wrong answers.

      Answers
        line 1  36 x 24 = 186  should be 864: not explained, though by itself it fits times-drops-carry + forgets-shift
        line 2  47 x 35 = 326  should be 1645: not explained, though by itself it fits times-drops-carry + forgets-shift
        line 3  19 x 4 = 76    right

      """
  })
}

test "a fourth habit of one family is left to the rivals" with scenarios {
  with_tool(() => {
    page_text = """
      81 - 38 = 57
      92 - 45 = 53
      73 - 26 = 50
      64 - 29 = 40
      358 - 23 = 35
      769 - 41 = 28
      85 / 4 = 21
      97 / 3 = 32
      69 / 2 = 34

      """

    expect habits_of(page_text, "--confirm 0") == """
      3 habits explain 7 of 9 wrong answers.

        smaller-from-larger
          The pupil takes the smaller digit from the larger, and never borrows.
          Used on lines 1, 2.
          Never passed up.

        zero-instead-of-borrow
          The pupil writes 0 where a column needs a borrow.
          Used on lines 3, 4.
          Never passed up.

        drops-remainder
          The pupil leaves out the remainder.
          Used on lines 7, 8, 9.
          Never passed up.

      Rivals, which explain as many answers with as few faults
        rival 1: stops-at-blank in place of zero-instead-of-borrow
        rival 2: stops-at-blank in place of smaller-from-larger

      Answers
        line 1  81 - 38 = 57   should be 43: smaller-from-larger
        line 2  92 - 45 = 53   should be 47: smaller-from-larger
        line 3  73 - 26 = 50   should be 47: zero-instead-of-borrow
        line 4  64 - 29 = 40   should be 35: zero-instead-of-borrow
        line 5  358 - 23 = 35  should be 335: not explained, though by itself it fits stops-at-blank
        line 6  769 - 41 = 28  should be 728: not explained, though by itself it fits stops-at-blank
        line 7  85 / 4 = 21    should be 21 r 1: drops-remainder
        line 8  97 / 3 = 32    should be 32 r 1: drops-remainder
        line 9  69 / 2 = 34    should be 34 r 1: drops-remainder

      Line 1: 81 - 38
          Correct                 The pupil's way
              7 11  borrowed
              8  1                  8 1
           -  3  8                - 3 8
          --------                -----
              4  3                  5 7

      Line 3: 73 - 26
          Correct                 The pupil's way
              6 13  borrowed
              7  3                  7 3
           -  2  6                - 2 6
          --------                -----
              4  7                  5 0

      Line 7: 85 / 4
          Correct          The pupil's way
              2 1 r 1          2 1
            -----            -----
          4 ) 8 5          4 ) 8 5
            - 8              - 8
              -                -
                5                5
              - 4              - 4
                -                -
                1                1

      """
  })
}

test "each habit gets four problems, and an untested rival one more" with scenarios {
  with_tool(() => {
    page_text = "60 - 27 = 47\n52 - 17 = 35\n400 - 123 = 323"
    expect habits_of(page_text).trim_prefix(habits_of(page_text, "--confirm 0")) == """

      To confirm it, set these problems
        problem    correct  suspected  tests
        70 - 8     62       78         zero-minus-n-is-n
        80 - 31    49       51         zero-minus-n-is-n
        20 - 5     15       25         zero-minus-n-is-n
        90 - 19    71       89         zero-minus-n-is-n
        714 - 247  467      547        zero-minus-n-is-n, rival 1

      """
  })
}

test "a rival gets its problem even if each habit gets just one" with scenarios {
  with_tool(() => {
    page_text = "60 - 27 = 47\n52 - 17 = 35\n400 - 123 = 323\n"
    expect habits_of(page_text, "--confirm 1") == """
      1 habit explains 2 of 2 wrong answers.

        zero-minus-n-is-n
          The pupil writes the bottom digit where the top one is 0.
          Used on lines 1, 3.
          Never passed up.

      Rivals, which explain as many answers with as few faults
        rival 1: smaller-from-larger in place of zero-minus-n-is-n

      Answers
        line 1  60 - 27 = 47     should be 33: zero-minus-n-is-n
        line 2  52 - 17 = 35     right
        line 3  400 - 123 = 323  should be 277: zero-minus-n-is-n

      Line 1: 60 - 27
          Correct                 The pupil's way
              5 10  borrowed
              6  0                  6 0
           -  2  7                - 2 7
          --------                -----
              3  3                  4 7

      To confirm it, set these problems
        problem   correct  suspected  tests
        70 - 8    62       78         zero-minus-n-is-n
        250 - 94  156      164        zero-minus-n-is-n, rival 1

      """
  })
}

test "no problem for a habit has an answer that the other habit gives too" with scenarios {
  with_tool(() => {
    shown = habits_of("81 - 38 = 57\n92 - 45 = 53\n530 - 257 = 287\n620 - 154 = 474")
    rows = (shown.cut_text("tests\n").1 else "").lines()
    (habit, other) = each(
      (Fault.zero_minus_n_is_n, Fault.smaller_from_larger),
      (Fault.smaller_from_larger, Fault.zero_minus_n_is_n),
    )

    own = rows.filter(row => row.ends_with(habit.label()))
    expect (rows.size, own.size) == (8, 4)
    for row in own {
      [top, "-", bottom, _, suspected, _] = row.words().list() else panic("not a problem")
      entry = page.parse("{top} - {bottom} = {suspected}", 10)[0]
      expect entry.problem.answer(Faults.of([habit])) == entry.written
      expect (row, entry.problem.answer(Faults.of([other])) == entry.written) == (row, false)
    }
  })
}

test "each of two habits gets its own problems, in turn" with scenarios {
  with_tool(() => {
    page_text = "81 - 38 = 57\n92 - 45 = 53\n530 - 257 = 287\n620 - 154 = 474\n"
    expect habits_of(page_text, "--confirm 2") == """
      2 habits explain 4 of 4 wrong answers.

        smaller-from-larger
          The pupil takes the smaller digit from the larger, and never borrows.
          Used on lines 1, 2.
          Never passed up.

        zero-minus-n-is-n
          The pupil writes the bottom digit where the top one is 0.
          Used on lines 3, 4.
          Never passed up.

      Answers
        line 1  81 - 38 = 57     should be 43: smaller-from-larger
        line 2  92 - 45 = 53     should be 47: smaller-from-larger
        line 3  530 - 257 = 287  should be 273: zero-minus-n-is-n
        line 4  620 - 154 = 474  should be 466: zero-minus-n-is-n

      Line 1: 81 - 38
          Correct                 The pupil's way
              7 11  borrowed
              8  1                  8 1
           -  3  8                - 3 8
          --------                -----
              4  3                  5 7

      Line 3: 530 - 257
          Correct                    The pupil's way
              4 12 10  borrowed          4 13     borrowed
              5  3  0                    5  3  0
           -  2  5  7                 -  2  5  7
          -----------                -----------
              2  7  3                    2  8  7

      To confirm it, set these problems
        problem    correct  suspected  tests
        51 - 19    32       48         smaller-from-larger
        96 - 7     89       91         smaller-from-larger
        911 - 545  366      446        zero-minus-n-is-n
        714 - 247  467      547        zero-minus-n-is-n

      """
  })
}

test "--confirm sets the number of problems, from 0 to 10" with scenarios {
  with_tool(() => {
    page_text = "81 - 38 = 57\n92 - 45 = 53"
    count = each(0, 1, 10)
    shown = habits_of(page_text, "--confirm {count}")
    expect shown.count("To confirm") == min(count, 1)
    expect (shown.cut_text("tests\n").1 else "").count("  smaller-from-larger\n") == count
  })
}

test "any other number of problems is refused" with scenarios {
  with_tool(() => {
    ran = run_command("habits --confirm {each("-1", "11", "2.5", "four", "")}", input: "1 + 1 = 2")
    expect (ran.exit_code, ran.stdout) == (2, "") and ran.stderr.contains("--confirm")
  })
}

test "a habit or a rival that no problem tests is owned up to" with scenarios {
  with_tool(() => {
    // In base 2, the only column that needs a borrow is 0 - 1.
    shown = habits_of("110 - 11 = 101\n".repeat(2), "--base 2")
    expect shown.contains("rival 2: zero-minus-n-is-n in place of smaller-from-larger")
    expect shown.ends_with("\n  No short problem was found that tests rival 2.\n")

    // With the leftmost digit taking every borrow, this only acts once that has run out.
    expect habits_of("2000 - 112 = 10221\n".repeat(3), "--base 3")
      .contains("\n  No short problem was found that tests zero-becomes-ten.\n")
  })
}
