// Words what `misstep faults` prints.
import ./confirm
import ./fault_sets { Faults, no_faults }
import ./faults { Fault }
import ./report { answer_text, base_note }

pub fn render() -> Text {
  var text = ""
  for fault in Fault.all {
    method = Faults.of([fault])
    problem = confirm.example(fault)
    text.add("{fault.label()}\n  The pupil {fault.rule}.\n")
    text.add("  {problem.text()} = {answer_text(problem, method, :plain)}{base_note(problem)}")
    text.add(", which should be {answer_text(problem, no_faults, :plain)}\n")
  }

  text
}
