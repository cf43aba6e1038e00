// Words what the commands print.
part habits_report

import ./confirm
import ./diagnosis { Diagnosis }
import ./faults { Fault, Faults, no_faults }
import ./findings { Finding }
import ./habits { Habits }
import ./layout
import ./numerals { Style }
import ./page { Entry }
import ./problems { Problem }

// A page with few answers can have hundreds of rivals. The rest are only counted.
const max_rivals_shown = 4

// So are the rest of the methods that fit an answer by itself.
const max_fits_shown = 5

const all_right = "Every answer is right.\n"

// Unless `shows_all`, each fault gets the workings of just one answer.
pub fn of_diagnosis(found: Diagnosis, shows_all: Bool, style: Style) -> Text {
  joined([
    summary(found),
    rivals_section(found.method, found.rivals),
    answers_section(found, style),
    workings_section(found.findings, fault_examples(found), shows_all, style),
    proposals_section(found, found.rivals.first_items(max_rivals_shown), style),
    habits_hint(found),
  ])
}

fn joined(sections: [Text]) -> Text {
  sections.filter(section => not section.is_empty()).join("\n")
}

fn summary(found: Diagnosis) -> Text {
  wrong = found.findings.filter(finding => not finding.is_right)
  if wrong.is_empty() { return all_right }
  if found.method.is_empty() {
    return "No faults explain more of the answers than the correct method does.\n"
  }

  faults = found.method.count().with_noun("fault explains", "faults explain")
  explained = found.findings.count(finding => finding.is_explained())
  var text = "{faults} {wrong.count(finding => finding.is_explained()).with_commas()}"
  text.add(" of {wrong.size.with_noun("wrong answer", "wrong answers")}")
  text.add(", and {explained.with_commas()} of {found.findings.size.with_commas()} in all.\n")
  for fault in found.method.list() {
    evidence = found.evidence(fault)
    warning = if evidence.size == 1 { " alone, so it may just be a slip" } else { "" }
    text.add("{description(fault)}    This rests on {line_numbers(evidence)}{warning}.\n")
  }

  text
}

fn description(fault: Fault) -> Text { "\n  {fault.label()}\n    The pupil {fault.rule}.\n" }

fn line_numbers(entries: [Entry]) -> Text {
  numbers = entries.map(entry => "{entry.line_number}").join(", ")
  if entries.size == 1 { "line {numbers}" } else { "lines {numbers}" }
}

fn rivals_section(best: Faults, rivals: [Faults]) -> Text {
  if rivals.is_empty() { return "" }

  shown = rivals.first_items(max_rivals_shown)
  var text = "Rivals, which explain as many answers with as few faults\n"
  for at, rival in shown {
    added = rival.list().filter(fault => not best.has(fault))
    dropped = best.list().filter(fault => not rival.has(fault))
    text.add("  {rival_name(at)}: {labels(added)} in place of {labels(dropped)}\n")
  }

  if rivals.size > shown.size {
    text.add("  and {rivals.size - shown.size} more, which more answers would narrow down\n")
  }

  text
}

fn rival_name(at: Int) -> Text { "rival {at + 1}" }

fn answers_section(found: Diagnosis, style: Style) -> Text {
  answers_table(
    found.findings.map(
      finding => answer_row(finding.entry, verdict(finding, found.method, style), style)
    )
  )
}

fn answers_table(rows: [List<Text>]) -> Text { "Answers\n{aligned(rows)}" }

fn answer_row(entry: Entry, take said: Text, style: Style) -> List<Text> {
  written = "{entry.problem.text(style)} = {entry.written.text(entry.problem.base, style)}"
  ["line {entry.line_number}", written + base_note(entry.problem), said]
}

fn verdict(finding: Finding, method: Faults, style: Style) -> Text {
  problem = finding.entry.problem
  if finding.is_right {
    return if finding.is_explained() {
      "right"
    } else {
      "right, but the faults would give {answer_text(problem, method, style)}"
    }
  }

  should_be(
    problem,
    if finding.is_explained() { "explained" } else { not_explained(finding.alone) },
    style,
  )
}

fn should_be(problem: Problem, cause: Str, style: Style) -> Text {
  "should be {answer_text(problem, no_faults, style)}: {cause}"
}

fn not_explained(alone: [Faults]) -> Text {
  if alone.is_empty() { return "not explained" }

  var names = alone.first_items(max_fits_shown).map(method => labels(method.list()))
  if alone.size > max_fits_shown { names.push("{alone.size - max_fits_shown} more") }
  "not explained, though by itself it fits {names.join(" or ")}"
}

// Returns an answer for each fault that couldn't be explained without it.
fn fault_examples(found: Diagnosis) -> List<Entry> {
  found.method.list().map(fault => {
    // A fault that undoes another may have only right answers to show for it.
    evidence = found.evidence(fault)
    evidence.first_where(entry => not entry.is_right()) else evidence[0]
  })
}

// Lays out the examples, and with `shows_all` every wrong answer too, in the order of the page.
fn workings_section(findings: [Finding], examples: [Entry], shows_all: Bool, style: Style) -> Text {
  lines = examples.map(entry => entry.line_number)
  var blocks = List<Text>()
  for finding in findings {
    is_shown = lines.has(finding.entry.line_number) or (shows_all and not finding.is_right)
    if is_shown { blocks.push(laid_out(finding, style)) }
  }

  blocks.join("\n")
}

// No working is put down to the pupil unless it ends in what they wrote.
fn laid_out(finding: Finding, style: Style) -> Text {
  problem = finding.entry.problem
  columns = if finding.explanation is some(method) {
    layout.compare(problem, method, "The pupil's way")
  } else {
    layout.correct(problem)
  }

  heading = "Line {finding.entry.line_number}: {problem.text(style)}{base_note(problem)}"
  "{heading}\n{indented(columns)}"
}

fn proposals_section(found: Diagnosis, rivals: [Faults], style: Style) -> Text {
  method = found.method
  if method.is_empty() { return "" }

  alternatives = alternatives_to(method, rivals)
  trials = confirm.propose(found, rivals).map(problem => {
    tests = alternatives
      .filter(((_, other)) => problem.answer(other) != problem.answer(method))
      .map(((name, _)) => name)
    Trial { problem, method, tests }
  })

  trials_table(trials, alternatives.map(((name, _)) => name), style)
}

// A problem to set, the method that gives its suspected answer, and the names of what it tests.
data Trial { problem: Problem, method: Faults, tests: List<Text> }

// Owns up to each name in `to_test` that no problem tests.
fn trials_table(trials: [Trial], to_test: [Text], style: Style) -> Text {
  var rows: List<List<Text>> = [["problem", "correct", "suspected", "tests"]]
  for Trial { problem, method, tests } in trials {
    rows.push([
      problem.text(style) + base_note(problem),
      answer_text(problem, no_faults, style),
      answer_text(problem, method, style),
      tests.join(", "),
    ])
  }

  var text = "To confirm it, set these problems\n{aligned(rows)}"
  for name in to_test {
    if not trials.any(trial => trial.tests.has(name)) {
      text.add("  No short problem was found that tests {name}.\n")
    }
  }

  text
}

// Names each method that a proposal may rule out: a rival, or the diagnosis less one fault.
fn alternatives_to(method: Faults, rivals: [Faults]) -> List<(Text, Faults)> {
  var alternatives = method.list().map(fault => (fault.label(), method.minus(fault)))
  for at, rival in rivals { alternatives.push((rival_name(at), rival)) }
  alternatives
}

fn habits_hint(found: Diagnosis) -> Text {
  wrong = found.findings.filter(finding => not finding.is_right)
  if found.by_habits.explained <= wrong.count(finding => finding.is_explained()) { return "" }

  "Try `misstep habits`: {habits_headline(found.by_habits.set, found.by_habits.explained, wrong.size)}"
}

// Returns both workings of a problem, or just the correct one if no fault is switched on.
pub fn workings(problem: Problem, method: Faults, style: Style) -> Text {
  correct = "{problem.text(style)} = {answer_text(problem, no_faults, style)}"
  if method.is_empty() {
    return "{correct}\n\n{indented(layout.lay_out(problem, no_faults))}"
  }

  faulty = answer_text(problem, method, style)
  columns = layout.compare(problem, method, "With faults")
  "{correct}, and with {labels(method.list())} it's {faulty}\n\n{indented(columns)}"
}

pub fn catalog() -> Text {
  var text = ""
  for fault in Fault.all {
    method = Faults.of([fault])
    problem = confirm.example(fault)
    text.add("{fault.label()}\n  The pupil {fault.rule}.\n")
    text.add("  {problem.text()} = {answer_text(problem, method, :plain)}{base_note(problem)}")
    text.add(", which should be {answer_text(problem, no_faults, :plain)}\n")
  }

  text
}

fn answer_text(problem: Problem, method: Faults, style: Style) -> Text {
  problem.answer(method).text(problem.base, style)
}

fn base_note(problem: Problem) -> Text {
  if problem.base == 10 { "" } else { " (base {problem.base})" }
}

fn labels(faults: [Fault]) -> Text { faults.map(fault => fault.label()).join(" + ") }

fn indented(lines: [Text]) -> Text {
  var text = ""
  for line in lines {
    text.add(if line.is_empty() { "\n" } else { "{layout.margin}{line}\n" })
  }

  text
}

// Pads each cell to the width of its column.
fn aligned(rows: [List<Text>]) -> Text {
  var widths = List<Int>(), text = ""
  for row in rows {
    widths.grow_to(row.size, 0)
    for at, cell in row { widths[at] = max(widths[at], cell.size) }
  }

  for row in rows {
    var line = ""
    for at, cell in row { line.add("  {cell.pad_end(widths[at])}") }
    text.add("{line.trim_end()}\n")
  }

  text
}
