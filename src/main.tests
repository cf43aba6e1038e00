// These tests run the real main on a simulated machine.
import server/scenarios { CommandResult, run_command, start_command, write_file }

const sample: [u8] = embed "../samples/ana.txt"

fn with_tool(scene: fn()) { scenarios.run(main, autostart: false, scene) }

fn refused(message: Str) -> CommandResult {
  CommandResult { exit_code: 2, stderr: "misstep: {message}\n" }
}

test "diagnose names the fault, shows both workings and proposes problems" with scenarios {
  with_tool(() => {
    write_file("ana.txt", sample)
    expect run_command("diagnose ana.txt").stdout == """
      1 fault explains 3 of 4 wrong answers, and 5 of 6 in all.

        forgets-borrow-across-zero
          The pupil turns a 0 into the highest digit to borrow, but takes nothing from beyond it.
          This rests on lines 3, 5, 6.

      Answers
        line 2  62 - 44 = 18     right
        line 3  503 - 127 = 476  should be 376: explained
        line 4  741 - 356 = 385  right
        line 5  800 - 253 = 647  should be 547: explained
        line 6  602 - 38 = 664   should be 564: explained
        line 7  915 - 472 = 453  should be 443: not explained

      Line 3: 503 - 127
          Correct                    The pupil's way
              4  9 13  borrowed             9 13  borrowed
              5  0  3                    5  0  3
           -  1  2  7                 -  1  2  7
          -----------                -----------
              3  7  6                    4  7  6

      To confirm it, set these problems
        problem   correct  suspected  tests
        400 - 21  379      479        forgets-borrow-across-zero
        304 - 45  259      359        forgets-borrow-across-zero

      """
  })
}

test "--all shows each wrong answer, but the pupil's way only if it's explained" with scenarios {
  with_tool(() => {
    write_file("ana.txt", sample)
    shown = run_command("diagnose --all ana.txt").stdout
    expect shown.count("Correct") == 4 and shown.count("The pupil's way") == 3
    expect shown.contains("Line 7: 915 - 472\n    Correct\n")
  })
}

fn diagnosis_of(input: Str, options: Str = "") -> Text {
  run_command("diagnose {options}", input: input).stdout
}

test "thin evidence and rivals are pointed out" with scenarios {
  with_tool(() => {
    shown = diagnosis_of("904 - 237 = 677")
    expect shown.contains("This rests on line 1 alone, so it may just be a slip.")
    expect shown.contains("rival 1: zero-becomes-ten in place of borrow-stops-at-zero")
    expect shown.contains("borrow-stops-at-zero, rival 1\n")
  })
}

test "a rival that no problem tells apart is owned up to" with scenarios {
  with_tool(() => {
    // In base 2, the only column that needs a borrow is 0 - 1.
    shown = diagnosis_of("base 2\n110 - 11 = 101")
    expect shown.contains("rival 2: zero-minus-n-is-n in place of smaller-from-larger")
    expect shown.contains("No short problem was found that tests rival 2.")
  })
}

test "a long list of rivals is cut short" with scenarios {
  with_tool(() => {
    shown = diagnosis_of("904 - 237 = 677\n23 x 10 = 23\n92 / 3 = 3 r 2")
    expect shown.contains("rival 4:") and not shown.contains("rival 5")

    // There are two ways to get the subtraction, two for the product and three for the division.
    expect shown.contains("and 7 more, which more answers would narrow down")
  })
}

test "answers that go against the diagnosis are pointed out" with scenarios {
  with_tool(() => {
    shown = diagnosis_of("52 - 17 = 45\n61 - 18 = 57\n72 - 19 = 67\n43 - 19 = 24\n43 - 19 = 30")
    expect shown.starts_with("1 fault explains 3 of 4 wrong answers, and 3 of 5 in all.")
    expect shown.contains("43 - 19 = 24  right, but the faults would give 36\n")
    expect shown.contains("not explained, though by itself it fits zero-instead-of-borrow\n")
  })
}

test "a fault that rests only on a right answer is laid out too" with scenarios {
  with_tool(() => {
    // Taking the 1 from the tens as well makes up for the forgotten borrow.
    shown = diagnosis_of("52 - 17 = 45\n61 - 18 = 53\n50 - 1 = 49")
    expect shown.contains("\n  repeats-bottom-digit\n")
    expect shown.contains("\nLine 3: 50 - 1\n") and shown.count("The pupil's way") == 2
  })
}

test "a page may need no diagnosis, or have none" with scenarios {
  with_tool(() => {
    expect diagnosis_of("2 + 2 = 4")
      == "Every answer is right.\n\nAnswers\n  line 1  2 + 2 = 4  right\n"
    expect diagnosis_of("2 + 2 = 5", "-") == """
      No faults explain more of the answers than the correct method does.

      Answers
        line 1  2 + 2 = 5  should be 4: not explained

      """
  })
}

test "a page in another base" with scenarios {
  with_tool(() => {
    shown = diagnosis_of("2:15 - 1:45 = 70\n5:10 - 2:20 = 2:90\nbase 8\n52 - 17 = 35", "--base 60")
    expect shown.starts_with(
      "1 fault explains 3 of 3 wrong answers, and 3 of 3 in all.\n\n  borrows-ten\n"
    )
    expect shown.contains("52 - 17 = 35 (base 8)")
  })
}

test "above base 36, a column of an answer may be far larger than the base" with scenarios {
  with_tool(() => {
    shown = diagnosis_of("base 60\n1:50 + 2:55 = 3:105\n7:00 / 2:00 = 3 r 999999:100")
    expect shown.contains("line 2  1:50 + 2:55 = 3:105 (base 60) ")
    expect shown.contains("line 3  7:00 / 2:00 = 3 r 999999:100 (base 60) ")
  })
}

test "a column of a million is refused, and so is a problem's that reaches the base"
    with scenarios {
  with_tool(() => {
    start = "base 60\n1:50 + 2:55 = 3:105\n"
    expect run_command("diagnose", input: "{start}1:55 + 1:55 = 2:1000000\n")
      == refused("line 3: \"2:1000000\" isn't a whole number in base 60")
    expect run_command("diagnose", input: "{start}1:105 + 2:55 = 5:40\n")
      == refused("line 3: a digit of the problem is too large for the base")
  })
}

test "a pupil who writes whole sums of minutes and seconds has one fault, and no rival"
    with scenarios {
  with_tool(() => {
    shown = diagnosis_of("base 60\n1:50 + 2:55 = 3:105\n2:40 + 1:35 = 3:75\n35:50 + 40:55 = 75:105")
    expect shown.starts_with(
      "1 fault explains 3 of 3 wrong answers, and 3 of 3 in all.\n\n  writes-whole-sum\n"
    )
    expect not shown.contains("Rivals")
  })
}

test "an answer is judged by its columns, and never by what it's worth" with scenarios {
  with_tool(() => {
    page_text = "base 60\n1:50 + 2:55 = 3:105\n2:40 + 1:35 = 4:15\n3:45 + 1:30 = 5:15\n1:55 + 1:55 = 2:999999\n"
    expect diagnosis_of(page_text) == """
      No faults explain more of the answers than the correct method does.

      Answers
        line 2  1:50 + 2:55 = 3:105 (base 60)     should be 4:45: not explained, though by itself it fits writes-whole-sum
        line 3  2:40 + 1:35 = 4:15 (base 60)      right
        line 4  3:45 + 1:30 = 5:15 (base 60)      right
        line 5  1:55 + 1:55 = 2:999999 (base 60)  should be 3:50: not explained

      """

    shown = diagnosis_of("1:50 + 2:55 = 3:105\n2:40 + 1:35 = 3:75\n1:50 + 2:55 = 3:01:45", "-b 60")
    expect shown.contains("= 3:105 (base 60)    should be 4:45: explained\n")
    expect shown.contains("= 3:01:45 (base 60)  should be 4:45: not explained\n")
  })
}

test "diagnose refuses a page that it can't read" with scenarios {
  with_tool(() => {
    expect run_command("diagnose missing") == refused("\"missing\": no such file or folder")
    expect run_command("diagnose", input: "# Ana\n") == refused("there are no answers to diagnose")
    expect run_command("diagnose", input: "1 + 1 = 2\n5o3 - 1 = 2\n1 / 0 = 0") == refused(
      "line 2: \"5o3\" isn't a whole number in base 10\nmisstep: line 3: nothing can be divided by zero"
    )
  })
}

test "each kind of bad line has its own message" with scenarios {
  with_tool(() => {
    expect run_command(
      "diagnose",
      input: "1 ? 1 = 2\n1 + 1\n1 + 1 = 2 2\n1 + 1 = 1 r 1\nbase 1",
    ).stderr == """
      misstep: line 1: expected two whole numbers with +, -, x or / between them
      misstep: line 2: expected = and the pupil's answer after the problem
      misstep: line 3: expected an answer such as 376, or 3 r 2 for a division
      misstep: line 4: only a division can have a remainder
      misstep: line 5: expected a base from 2 to 1000000, in decimal

      """
  })
}

test "work shows the correct working" with scenarios {
  with_tool(() => {
    expect run_command("work 17 + 5 --base 8").stdout == """
      17 + 5 = 24

            1    carried
            1 7
          +   5
          -----
            2 4

      """
  })
}

test "work shows a faulty working beside it" with scenarios {
  with_tool(() => {
    expect run_command("work 42 - 16 --fault smaller-from-larger").stdout == """
      42 - 16 = 26, and with smaller-from-larger it's 34

          Correct                 With faults
              3 12  borrowed
              4  2                  4 2
           -  1  6                - 1 6
          --------                -----
              2  6                  3 4

      """
  })
}

test "above base 36, a whole sum stays in its column, unless the last is cut" with scenarios {
  with_tool(() => {
    expect run_command("work 1:50 + 2:55 --base 60 --fault writes-whole-sum").stdout == """
      1:50 + 2:55 = 4:45, and with writes-whole-sum it's 3:105

          Correct                With faults
              1     carried
             01 50                    01  50
           + 02 55                 +  02  55
          --------               -----------
             04 45                    03 105

      """

    expect run_command("work 35:40 + 40:35 --base 60 --fault writes-whole-sum").stdout == """
      35:40 + 40:35 = 1:16:15, and with writes-whole-sum it's 75:75

          Correct                With faults
              1     carried
             35 40                  35 40
           + 40 35                + 40 35
          --------               --------
          01 16 15                  75 75

      """

    expect run_command(
      "work 35:50 + 40:55 --base 60 --fault writes-whole-sum --fault drops-last-carry"
    ).stdout == """
      35:50 + 40:55 = 1:16:45, and with writes-whole-sum + drops-last-carry it's 15:105

          Correct                With faults
              1     carried
             35 50                    35  50
           + 40 55                 +  40  55
          --------               -----------
          01 16 45                    15 105

      """
  })
}

test "above base 36, a whole product stays in its column, and rows are added as they stand"
    with scenarios {
  with_tool(() => {
    expect run_command("work 12:25 x 5 --base 60 --fault times-writes-whole").stdout == """
      12:25 x 5 = 1:02:05, and with times-writes-whole it's 60:125

          Correct                With faults
             12 25                    12  25
           x    05                 x      05
          --------               -----------
              2     carried           60 125
          01 02 05

      """

    expect run_command("work 1:25 x 2:05 --base 60 --fault times-writes-whole").stdout == """
      1:25 x 2:05 = 2:57:05, and with times-writes-whole it's 2:57:05

          Correct                   With faults
                01 25                        01  25
              x 02 05                     x  02  05
             --------                   -----------
                 2     carried               05 125
                07 05                 +  02  50
           + 02 50                  ---------------
          -----------                         2      carried
             02 57 05                    02  57  05

      """
  })
}

test "workings side by side fit a screen of 80 columns" with scenarios {
  with_tool(() => {
    shown = run_command("work 52345671 - 17891234 --fault forgets-borrow").stdout
    expect shown.lines().all(line => line.size <= 80)
  })
}

test "work refuses what it can't do" with scenarios {
  with_tool(() => {
    expect run_command("work 1 - 2") == refused("the subtraction goes below zero")
    expect run_command("work 1 + 2 -f oops")
      == refused("there's no fault named \"oops\": `misstep faults` lists them")
    expect run_command("work 1 + 2 -f drops-carry -f swaps-carry")
      == refused("drops-carry and swaps-carry replace the same step, so choose one")
    expect run_command("work 1 + 1 --base 1").exit_code == 2
  })
}

test "faults lists every fault, with an example that it explains" with scenarios {
  with_tool(() => {
    listed = run_command("faults").stdout
    lines = listed.lines()
    expect lines.size == 3 * Fault.all.size
    for at, fault in Fault.all {
      expect lines[3 * at] == fault.label()
      (example, note) = lines[3 * at + 2].cut(',').0.cut('(')
      entry = page.parse(example, if note is none { 10 } else { 8 })[0]
      expect entry.written == entry.problem.answer(Faults.of([fault]))
      expect entry.written != entry.problem.answer(no_faults)
    }
  })
}

test "a reader that goes away ends the tool with 141" with scenarios {
  with_tool(() => {
    process = start_command("faults")
    process.close_output()
    expect process.wait_for_exit(1m) == 141
  })
}
