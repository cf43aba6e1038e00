// Tests how `diagnose` and `habits` read a page, and what they refuse.
import server/scenarios { run_command }
import ../main { diagnosis_of, habits_of, refused, with_tool }

test "diagnose refuses a page that it can't read" with scenarios {
  with_tool(() => {
    expect run_command("diagnose missing") == refused("\"missing\": no such file or folder")
    expect run_command("diagnose", input: "# Ana\n") == refused("there are no answers to diagnose")
    expect run_command("diagnose", input: "1 + 1 = 2\n5o3 - 1 = 2\n1 / 0 = 0") == refused(
      "line 2: \"5o3\" isn't a whole number in base 10\nmisstep: line 3: nothing can be divided by zero"
    )
  })
}

test "habits reads and refuses a page as diagnose does" with scenarios {
  with_tool(() => {
    expect habits_of("7 + 1 = 10", "- --base 8")
      == "Every answer is right.\n\nAnswers\n  line 1  7 + 1 = 10 (base 8)  right\n"
    expect run_command("habits missing") == refused("\"missing\": no such file or folder")
    expect run_command("habits", input: "# Ana\n") == refused("there are no answers to diagnose")
    expect run_command("habits", input: "81 - 38 = 57\n92 - 45 = 53\n73 - 26 = 5O\n")
      == refused("line 3: \"5o\" isn't a whole number in base 10")
  })
}

test "each kind of bad line has its own message" with scenarios {
  with_tool(() => {
    expect run_command(
      "diagnose",
      input: "1 ? 1 = 2\n1 + 1\n1 + 1 = 2 2\n1 + 1 = 1 r 1\nbase 1",
    ).stderr == """
      misstep: line 1: expected two whole numbers with +, -, x or / between them
      misstep: line 2: expected = and the pupil's answer after the problem
      misstep: line 3: expected an answer such as 376, or 3 r 2 for a division
      misstep: line 4: only a division can have a remainder
      misstep: line 5: expected a base from 2 to 1000000, in decimal

      """
  })
}

test "an answer that's numbered with # is pointed out, with any other bad lines" with scenarios {
  with_tool(() => {
    command = each("diagnose", "habits")
    advice = "take the number off, or put a space after the # for a comment"
    numbered = "an answer can't be numbered with #: {advice}"
    expect run_command(command, input: "#1 503 - 127 = 476\n62 - 44 = 18\n")
      == refused("line 1: {numbered}")
    expect run_command(command, input: "81 - 38 = 57\n92 - 45 = 53\n  #73 - 26 = 53\n")
      == refused("line 3: {numbered}")
    expect run_command(command, input: "1 / 0 = 0\n#2 1 + 1 = 2\n")
      == refused("line 1: nothing can be divided by zero\nmisstep: line 2: {numbered}")
  })
}

test "every other comment stays a comment" with scenarios {
  with_tool(() => {
    expect diagnosis_of("#1 Ana, week 2\n# 503 - 127 = 476\n62 - 44 = 18 #2 = second try\n")
      == "Every answer is right.\n\nAnswers\n  line 3  62 - 44 = 18  right\n"
  })
}
