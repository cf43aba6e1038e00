// Tests bases other than 10, and the large columns that those above 36 allow.
import server/scenarios { run_command }
import ../main { diagnosis_of, refused, with_tool }

test "a page in another base" with scenarios {
  with_tool(() => {
    shown = diagnosis_of("2:15 - 1:45 = 70\n5:10 - 2:20 = 2:90\nbase 8\n52 - 17 = 35", "--base 60")
    expect shown.starts_with(
      "1 fault explains 3 of 3 wrong answers, and 3 of 3 in all.\n\n  borrows-ten\n"
    )
    expect shown.contains("52 - 17 = 35 (base 8)")
  })
}

test "above base 36, a column of an answer may be far larger than the base" with scenarios {
  with_tool(() => {
    shown = diagnosis_of("base 60\n1:50 + 2:55 = 3:105\n7:00 / 2:00 = 3 r 999999:100")
    expect shown.contains("line 2  1:50 + 2:55 = 3:105 (base 60) ")
    expect shown.contains("line 3  7:00 / 2:00 = 3 r 999999:100 (base 60) ")
  })
}

test "a column of a million is refused, and so is a problem's that reaches the base"
    with scenarios {
  with_tool(() => {
    start = "base 60\n1:50 + 2:55 = 3:105\n"
    expect run_command("diagnose", input: "{start}1:55 + 1:55 = 2:1000000\n")
      == refused("line 3: \"2:1000000\" isn't a whole number in base 60")
    expect run_command("diagnose", input: "{start}1:105 + 2:55 = 5:40\n")
      == refused("line 3: a digit of the problem is too large for the base")
  })
}

test "a pupil who writes whole sums of minutes and seconds has one fault, and no rival"
    with scenarios {
  with_tool(() => {
    shown = diagnosis_of("base 60\n1:50 + 2:55 = 3:105\n2:40 + 1:35 = 3:75\n35:50 + 40:55 = 75:105")
    expect shown.starts_with(
      "1 fault explains 3 of 3 wrong answers, and 3 of 3 in all.\n\n  writes-whole-sum\n"
    )
    expect not shown.contains("Rivals")
  })
}

test "an answer is judged by its columns, and never by what it's worth" with scenarios {
  with_tool(() => {
    page_text = "base 60\n1:50 + 2:55 = 3:105\n2:40 + 1:35 = 4:15\n3:45 + 1:30 = 5:15\n1:55 + 1:55 = 2:999999\n"
    expect diagnosis_of(page_text) == """
      No faults explain more of the answers than the correct method does.

      Answers
        line 2  1:50 + 2:55 = 3:105 (base 60)     should be 4:45: not explained, though by itself it fits writes-whole-sum
        line 3  2:40 + 1:35 = 4:15 (base 60)      right
        line 4  3:45 + 1:30 = 5:15 (base 60)      right
        line 5  1:55 + 1:55 = 2:999999 (base 60)  should be 3:50: not explained

      """

    shown = diagnosis_of("1:50 + 2:55 = 3:105\n2:40 + 1:35 = 3:75\n1:50 + 2:55 = 3:01:45", "-b 60")
    expect shown.contains("= 3:105 (base 60)    should be 4:45: explained\n")
    expect shown.contains("= 3:01:45 (base 60)  should be 4:45: not explained\n")
  })
}

test "above base 36, a whole sum stays in its column, unless the last is cut" with scenarios {
  with_tool(() => {
    expect run_command("work 1:50 + 2:55 --base 60 --fault writes-whole-sum").stdout == """
      1:50 + 2:55 = 4:45, and with writes-whole-sum it's 3:105

          Correct                With faults
              1     carried
             01 50                    01  50
           + 02 55                 +  02  55
          --------               -----------
             04 45                    03 105

      """

    expect run_command("work 35:40 + 40:35 --base 60 --fault writes-whole-sum").stdout == """
      35:40 + 40:35 = 1:16:15, and with writes-whole-sum it's 75:75

          Correct                With faults
              1     carried
             35 40                  35 40
           + 40 35                + 40 35
          --------               --------
          01 16 15                  75 75

      """

    expect run_command(
      "work 35:50 + 40:55 --base 60 --fault writes-whole-sum --fault drops-last-carry"
    ).stdout == """
      35:50 + 40:55 = 1:16:45, and with writes-whole-sum + drops-last-carry it's 15:105

          Correct                With faults
              1     carried
             35 50                    35  50
           + 40 55                 +  40  55
          --------               -----------
          01 16 45                    15 105

      """
  })
}

test "above base 36, a whole product stays in its column, and rows are added as they stand"
    with scenarios {
  with_tool(() => {
    expect run_command("work 12:25 x 5 --base 60 --fault times-writes-whole").stdout == """
      12:25 x 5 = 1:02:05, and with times-writes-whole it's 60:125

          Correct                With faults
             12 25                    12  25
           x    05                 x      05
          --------               -----------
              2     carried           60 125
          01 02 05

      """

    expect run_command("work 1:25 x 2:05 --base 60 --fault times-writes-whole").stdout == """
      1:25 x 2:05 = 2:57:05, and with times-writes-whole it's 2:57:05

          Correct                   With faults
                01 25                        01  25
              x 02 05                     x  02  05
             --------                   -----------
                 2     carried               05 125
                07 05                 +  02  50
           + 02 50                  ---------------
          -----------                         2      carried
             02 57 05                    02  57  05

      """
  })
}
