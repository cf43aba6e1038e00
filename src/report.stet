// The sections and phrases that the commands' reports share. Each command's own wording is in a
// module named for it, such as habits_report.
import ./fault_sets { Faults, no_faults }
import ./faults { Fault }
import ./findings { Finding }
import ./layout
import ./numerals { Style }
import ./page { Entry }
import ./problems { Problem }

// A page with few answers can have hundreds of rivals. The rest are only counted.
const max_rivals_shown = 4

// So are the rest of the methods that fit an answer by itself.
const max_fits_shown = 5

pub const all_right = "Every answer is right.\n"

pub fn joined(sections: [Text]) -> Text {
  sections.filter(section => not section.is_empty()).join("\n")
}

pub fn description(fault: Fault) -> Text { "\n  {fault.label()}\n    The pupil {fault.rule}.\n" }

pub fn line_numbers(entries: [Entry]) -> Text {
  numbers = entries.map(entry => "{entry.line_number}").join(", ")
  if entries.size == 1 { "line {numbers}" } else { "lines {numbers}" }
}

pub fn rivals_section(best: Faults, rivals: [Faults]) -> Text {
  if rivals.is_empty() { return "" }

  shown = named_rivals(rivals)
  var text = "Rivals, which explain as many answers with as few faults\n"
  for at, rival in shown {
    added = rival.list().filter(fault => not best.has(fault))
    dropped = best.list().filter(fault => not rival.has(fault))
    text.add("  {rival_name(at)}: {labels(added)} in place of {labels(dropped)}\n")
  }

  if rivals.size > shown.size {
    text.add("  and {rivals.size - shown.size} more, which more answers would narrow down\n")
  }

  text
}

pub fn named_rivals(rivals: [Faults]) -> [Faults] { rivals.first_items(max_rivals_shown) }

pub fn rival_name(at: Int) -> Text { "rival {at + 1}" }

// `verdict` words what's said of each answer.
pub fn answers_section(findings: [Finding], style: Style, verdict: fn(Finding) -> Text) -> Text {
  rows = findings.map(finding => answer_row(finding.entry, verdict(finding), style))
  "Answers\n{aligned(rows)}"
}

fn answer_row(entry: Entry, take said: Text, style: Style) -> List<Text> {
  written = "{entry.problem.text(style)} = {entry.written.text(entry.problem.base, style)}"
  ["line {entry.line_number}", written + base_note(entry.problem), said]
}

pub fn should_be(problem: Problem, cause: Str, style: Style) -> Text {
  "should be {answer_text(problem, no_faults, style)}: {cause}"
}

pub fn not_explained(alone: [Faults]) -> Text {
  if alone.is_empty() { return "not explained" }

  var names = alone.first_items(max_fits_shown).map(method => labels(method.list()))
  if alone.size > max_fits_shown { names.push("{alone.size - max_fits_shown} more") }
  "not explained, though by itself it fits {names.join(" or ")}"
}

// Lays out the examples, and with `shows_all` every wrong answer too, in the order of the page.
pub fn workings_section(
  findings: [Finding],
  examples: [Entry],
  shows_all: Bool,
  style: Style,
) -> Text {
  lines = examples.map(entry => entry.line_number)
  var blocks = List<Text>()
  for finding in findings {
    is_shown = lines.has(finding.entry.line_number) or (shows_all and not finding.is_right)
    if is_shown { blocks.push(laid_out(finding, style)) }
  }

  blocks.join("\n")
}

// No working is put down to the pupil unless it ends in what they wrote.
fn laid_out(finding: Finding, style: Style) -> Text {
  problem = finding.entry.problem
  columns = if finding.explanation is some(method) {
    layout.compare(problem, method, "The pupil's way")
  } else {
    layout.correct(problem)
  }

  heading = "Line {finding.entry.line_number}: {problem.text(style)}{base_note(problem)}"
  "{heading}\n{indented(columns)}"
}

// A problem to set, the method that gives its suspected answer, and the names of what it tests.
pub data Trial { problem: Problem, method: Faults, tests: List<Text> }

// Owns up to each name in `to_test` that no problem tests.
pub fn trials_table(trials: [Trial], to_test: [Text], style: Style) -> Text {
  var rows: List<List<Text>> = [["problem", "correct", "suspected", "tests"]]
  for Trial { problem, method, tests } in trials {
    rows.push([
      problem.text(style) + base_note(problem),
      answer_text(problem, no_faults, style),
      answer_text(problem, method, style),
      tests.join(", "),
    ])
  }

  var text = "To confirm it, set these problems\n{aligned(rows)}"
  for name in to_test {
    if not trials.any(trial => trial.tests.has(name)) {
      text.add("  No short problem was found that tests {name}.\n")
    }
  }

  text
}

pub fn answer_text(problem: Problem, method: Faults, style: Style) -> Text {
  problem.answer(method).text(problem.base, style)
}

pub fn base_note(problem: Problem) -> Text {
  if problem.base == 10 { "" } else { " (base {problem.base})" }
}

pub fn labels(faults: [Fault]) -> Text { faults.map(fault => fault.label()).join(" + ") }

pub fn indented(lines: [Text]) -> Text {
  var text = ""
  for line in lines {
    text.add(if line.is_empty() { "\n" } else { "{layout.margin}{line}\n" })
  }

  text
}

// Pads each cell to the width of its column.
fn aligned(rows: [List<Text>]) -> Text {
  var widths = List<Int>(), text = ""
  for row in rows {
    widths.grow_to(row.size, 0)
    for at, cell in row { widths[at] = max(widths[at], cell.size) }
  }

  for row in rows {
    var line = ""
    for at, cell in row { line.add("  {cell.pad_end(widths[at])}") }
    text.add("{line.trim_end()}\n")
  }

  text
}
