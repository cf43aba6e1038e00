// Tests `misstep work`.
import server/scenarios { run_command }
import ../main { diagnosis_of, refused, with_tool }

test "work shows the correct working" with scenarios {
  with_tool(() => {
    expect run_command("work 17 + 5 --base 8").stdout == """
      17 + 5 = 24

            1    carried
            1 7
          +   5
          -----
            2 4

      """
  })
}

test "work shows a faulty working beside it" with scenarios {
  with_tool(() => {
    expect run_command("work 42 - 16 --fault smaller-from-larger").stdout == """
      42 - 16 = 26, and with smaller-from-larger it's 34

          Correct                 With faults
              3 12  borrowed
              4  2                  4 2
           -  1  6                - 1 6
          --------                -----
              2  6                  3 4

      """
  })
}

test "the number that's typed first is on top" with scenarios {
  with_tool(() => {
    expect run_command("work 3 x 24 --fault times-drops-carry").stdout == """
      3 x 24 = 72, and with times-drops-carry it's 72

          Correct      With faults
              3            3
          x 2 4        x 2 4
          -----        -----
            1 2          1 2
          + 6          + 6
          -----        -----
            7 2          7 2

      """

    expect diagnosis_of("3 x 24 = 62\n4 x 23 = 82").starts_with("No faults explain more")
    expect diagnosis_of("24 x 3 = 62\n23 x 4 = 82").starts_with(
      "1 fault explains 2 of 2 wrong answers, and 2 of 2 in all.\n\n  times-drops-carry\n"
    )
  })
}

test "lining up on the left doesn't act within a division, or on a product's rows" with scenarios {
  with_tool(() => {
    expect run_command("work 12 - 9 --fault subtracts-left-aligned").stdout
      .starts_with("12 - 9 = 3, and with subtracts-left-aligned it's 22\n")
    expect run_command("work 124 / 9 --fault subtracts-left-aligned").stdout == """
      124 / 9 = 13 r 7, and with subtracts-left-aligned it's 13 r 7

          Correct                       With faults
                    1  3  r  7                    1  3  r  7
             -----------                   -----------
                 0 12     borrowed             0 12     borrowed
           9  )  1  2  4                 9  )  1  2  4
              -     9                       -     9
                -----                         -----
                    2 14  borrowed                2 14  borrowed
                    3  4                          3  4
                 -  2  7                       -  2  7
                   -----                         -----
                       7                             7

      """

    // The rows are 45 and 135.
    expect run_command("work 45 x 31 --fault adds-left-aligned").stdout
      .starts_with("45 x 31 = 1395, and with adds-left-aligned it's 1395\n")
  })
}

test "workings side by side fit a screen of 80 columns" with scenarios {
  with_tool(() => {
    shown = run_command("work 52345671 - 17891234 --fault forgets-borrow").stdout
    expect shown.lines().all(line => line.size <= 80)
  })
}

test "work refuses what it can't do" with scenarios {
  with_tool(() => {
    expect run_command("work 1 - 2") == refused("the subtraction goes below zero")
    expect run_command("work 1 + 2 -f oops")
      == refused("there's no fault named \"oops\": `misstep faults` lists them")
    expect run_command("work 1 + 2 -f drops-carry -f swaps-carry")
      == refused("drops-carry and swaps-carry replace the same step, so choose one")
    expect run_command("work '1 + 2' --fault drops-carry --fault swaps-carry")
      == refused("drops-carry and swaps-carry replace the same step, so choose one")
    expect run_command("work 1 + 1 --base 1").exit_code == 2
  })
}
