// These tests run the real main on a simulated machine.
import server/scenarios { CommandResult, run_command, start_command }

fn with_tool(scene: fn()) { scenarios.run(main, autostart: false, scene) }

fn refused(message: Str) -> CommandResult {
  CommandResult { exit_code: 2, stderr: "misstep: {message}\n" }
}

test "work shows the correct working" with scenarios {
  with_tool(() => {
    expect run_command("work 17 + 5 --base 8").stdout == """
      17 + 5 = 24

            1    carried
            1 7
          +   5
          -----
            2 4

      """
  })
}

test "work shows a faulty working beside it" with scenarios {
  with_tool(() => {
    expect run_command("work 42 - 16 --fault smaller-from-larger").stdout == """
      42 - 16 = 26, and with smaller-from-larger it's 34

          Correct                 With faults
              3 12  borrowed
              4  2                  4 2
           -  1  6                - 1 6
          --------                -----
              2  6                  3 4

      """
  })
}

test "work refuses what it can't do" with scenarios {
  with_tool(() => {
    expect run_command("work 1 - 2") == refused("the subtraction goes below zero")
    expect run_command("work 1 + 2 -f oops")
      == refused("there's no fault named \"oops\": `misstep faults` lists them")
    expect run_command("work 1 + 2 -f drops-carry -f swaps-carry")
      == refused("drops-carry and swaps-carry replace the same step, so choose one")
    expect run_command("work 1 + 1 --base 1").exit_code == 2
  })
}

test "faults lists every fault" with scenarios {
  with_tool(() => {
    listed = run_command("faults").stdout
    for fault in Fault.all { expect listed.contains(fault.label()) }
  })
}

test "a reader that goes away ends the tool with 141" with scenarios {
  with_tool(() => {
    process = start_command("faults")
    process.close_output()
    expect process.wait_for_exit(1m) == 141
  })
}
