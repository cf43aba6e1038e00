// Words what the commands print.
import ./faults { Fault, Faults, no_faults }
import ./layout
import ./problems { Problem }

// Returns both workings of a problem, or just the correct one if no fault is switched on.
pub fn workings(problem: Problem, method: Faults) -> Text {
  correct = "{problem.text()} = {problem.answer(no_faults).text(problem.base)}"
  if method.is_empty() {
    return "{correct}\n\n{indented(layout.lay_out(problem, no_faults))}"
  }

  faulty = problem.answer(method).text(problem.base)
  columns = layout.compare(problem, method, "With faults")
  "{correct}, and with {labels(method)} it's {faulty}\n\n{indented(columns)}"
}

pub fn catalog() -> Text {
  var text = ""
  for fault in Fault.all { text.add("{fault.label()}\n    {fault.rule}\n") }
  text
}

fn labels(method: Faults) -> Text { method.list().map(fault => fault.label()).join(" + ") }

fn indented(lines: [Text]) -> Text {
  var text = ""
  for line in lines {
    text.add(if line.is_empty() { "\n" } else { "    {line}\n" })
  }

  text
}
