// The helpers that run the real main on a simulated machine. Most of the tests that use them are in
// end_to_end/, which has a file for each subject.
import server/scenarios { CommandResult, run_command, start_command }

pub fn with_tool(scene: fn()) { scenarios.run(main, autostart: false, scene) }

pub fn diagnosis_of(input: Str, options: Str = "") -> Text {
  run_command("diagnose {options}", input: input).stdout
}

pub fn habits_of(input: Str, options: Str = "") -> Text {
  run_command("habits {options}", input: input).stdout
}

pub fn refused(message: Str) -> CommandResult {
  CommandResult { exit_code: 2, stderr: "misstep: {message}\n" }
}

test "faults lists every fault, with an example that it explains" with scenarios {
  with_tool(() => {
    listed = run_command("faults").stdout
    lines = listed.lines()
    expect lines.size == 3 * Fault.all.size
    for at, fault in Fault.all {
      expect lines[3 * at] == fault.label()
      (example, note) = lines[3 * at + 2].cut(',').0.cut('(')
      entry = page.parse(example, if note is none { 10 } else { 8 })[0]
      expect entry.written == entry.problem.answer(Faults.of([fault]))
      expect entry.written != entry.problem.answer(no_faults)
    }
  })
}

test "a reader that goes away ends the tool with 141" with scenarios {
  with_tool(() => {
    process = start_command("faults")
    process.close_output()
    expect process.wait_for_exit(1m) == 141
  })
}
