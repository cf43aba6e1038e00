// Words what `misstep work` prints.
import ./fault_sets { Faults, no_faults }
import ./layout
import ./numerals { Style }
import ./problems { Problem }
import ./report { answer_text, indented, labels }

// Returns both workings of a problem, or just the correct one if no fault is switched on.
pub fn render(problem: Problem, method: Faults, style: Style) -> Text {
  correct = "{problem.text(style)} = {answer_text(problem, no_faults, style)}"
  if method.is_empty() {
    return "{correct}\n\n{indented(layout.lay_out(problem, no_faults))}"
  }

  faulty = answer_text(problem, method, style)
  columns = layout.compare(problem, method, "With faults")
  "{correct}, and with {labels(method.list())} it's {faulty}\n\n{indented(columns)}"
}
