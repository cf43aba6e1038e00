// Words what the commands print.
import ./confirm
import ./diagnosis { Diagnosis, Finding }
import ./faults { Fault, Faults, no_faults }
import ./layout
import ./problems { Problem }

// A page with few answers can have hundreds of rivals. The rest are only counted.
const max_rivals_shown = 4

// Unless `shows_all`, each fault gets the workings of just one answer.
pub fn of_diagnosis(found: Diagnosis, shows_all: Bool) -> Text {
  rivals = found.rivals.first_items(max_rivals_shown)
  sections: List<Text> = [
    summary(found),
    rivals_section(found, rivals),
    answers_section(found),
    workings_section(found, shows_all),
    proposals_section(found, rivals),
  ]

  sections.filter(section => not section.is_empty()).join("\n")
}

fn summary(found: Diagnosis) -> Text {
  wrong = found.findings.filter(finding => not finding.is_right)
  if wrong.is_empty() { return "Every answer is right.\n" }
  if found.method.is_empty() {
    return "No faults explain more of the answers than the correct method does.\n"
  }

  faults = found.method.count().with_noun("fault explains", "faults explain")
  explained = found.findings.count(finding => finding.is_explained)
  var text = "{faults} {wrong.count(finding => finding.is_explained).with_commas()}"
  text.add(" of {wrong.size.with_noun("wrong answer", "wrong answers")}")
  text.add(", and {explained.with_commas()} of {found.findings.size.with_commas()} in all.\n")
  for fault in found.method.list() {
    lines = found.evidence(fault).map(entry => "{entry.line_number}")
    evidence = if lines is [only] {
      "line {only} alone, so it may just be a slip"
    } else {
      "lines {lines.join(", ")}"
    }

    text.add("\n  {fault.label()}\n    The pupil {fault.rule}.\n    This rests on {evidence}.\n")
  }

  text
}

fn rivals_section(found: Diagnosis, shown: [Faults]) -> Text {
  if shown.is_empty() { return "" }

  var text = "Rivals, which explain as many answers with as few faults\n"
  for at, rival in shown {
    added = rival.list().filter(fault => not found.method.has(fault))
    dropped = found.method.list().filter(fault => not rival.has(fault))
    text.add("  {rival_name(at)}: {labels(added)} in place of {labels(dropped)}\n")
  }

  if found.rivals.size > shown.size {
    text.add("  and {found.rivals.size - shown.size} more, which more answers would narrow down\n")
  }

  text
}

fn rival_name(at: Int) -> Text { "rival {at + 1}" }

fn answers_section(found: Diagnosis) -> Text {
  var rows = List<List<Text>>()
  for finding in found.findings {
    entry = finding.entry
    written = "{entry.problem.text()} = {entry.written.text(entry.problem.base)}"
    rows.push([
      "line {entry.line_number}",
      written + base_note(entry.problem),
      verdict(finding, found.method),
    ])
  }

  "Answers\n{aligned(rows)}"
}

fn verdict(finding: Finding, method: Faults) -> Text {
  problem = finding.entry.problem
  if finding.is_right {
    return if finding.is_explained {
      "right"
    } else {
      "right, but the faults would give {answer_text(problem, method)}"
    }
  }

  correct = "should be {answer_text(problem, no_faults)}"
  if finding.is_explained { return "{correct}: explained" }
  alone = finding.alone else return "{correct}: not explained"
  "{correct}: not explained, though by itself it fits {labels(alone.list())}"
}

fn workings_section(found: Diagnosis, shows_all: Bool) -> Text {
  var examples = Set<Int>()
  for fault in found.method.list() {
    // A fault that undoes another may have only right answers to show for it.
    evidence = found.evidence(fault)
    wrong = evidence.first_where(entry => entry.written != entry.problem.answer(no_faults))
    examples.add((wrong else evidence[0]).line_number)
  }

  var blocks = List<Text>()
  for finding in found.findings {
    entry = finding.entry
    is_shown = examples.has(entry.line_number) or (shows_all and not finding.is_right)
    if not is_shown { continue }

    // No working is put down to the pupil unless it ends in what they wrote.
    columns = if finding.is_explained {
      layout.compare(entry.problem, found.method, "The pupil's way")
    } else {
      layout.correct(entry.problem)
    }

    heading = "Line {entry.line_number}: {entry.problem.text()}{base_note(entry.problem)}"
    blocks.push("{heading}\n{indented(columns)}")
  }

  blocks.join("\n")
}

fn proposals_section(found: Diagnosis, rivals: [Faults]) -> Text {
  method = found.method
  if method.is_empty() { return "" }

  var rows: List<List<Text>> = [["problem", "correct", "suspected", "tests"]]
  var tested = Set<Text>()
  alternatives = alternatives_to(method, rivals)
  for problem in confirm.propose(found, rivals) {
    tests = alternatives
      .filter(((_, other)) => problem.answer(other) != problem.answer(method))
      .map(((name, _)) => name)
    tested.extend(tests)
    rows.push([
      problem.text() + base_note(problem),
      answer_text(problem, no_faults),
      answer_text(problem, method),
      tests.join(", "),
    ])
  }

  var text = "To confirm it, set these problems\n{aligned(rows)}"
  for (name, _) in alternatives {
    if not tested.has(name) {
      text.add("  No short problem was found that tests {name}.\n")
    }
  }

  text
}

// Names each method that a proposal may rule out: a rival, or the diagnosis less one fault.
fn alternatives_to(method: Faults, rivals: [Faults]) -> List<(Text, Faults)> {
  var alternatives = method.list().map(fault => (fault.label(), method.minus(fault)))
  for at, rival in rivals { alternatives.push((rival_name(at), rival)) }
  alternatives
}

// Returns both workings of a problem, or just the correct one if no fault is switched on.
pub fn workings(problem: Problem, method: Faults) -> Text {
  correct = "{problem.text()} = {answer_text(problem, no_faults)}"
  if method.is_empty() {
    return "{correct}\n\n{indented(layout.lay_out(problem, no_faults))}"
  }

  faulty = answer_text(problem, method)
  columns = layout.compare(problem, method, "With faults")
  "{correct}, and with {labels(method.list())} it's {faulty}\n\n{indented(columns)}"
}

pub fn catalog() -> Text {
  var text = ""
  for fault in Fault.all {
    method = Faults.of([fault])
    problem = confirm.example(fault)
    text.add("{fault.label()}\n  The pupil {fault.rule}.\n")
    text.add("  {problem.text()} = {answer_text(problem, method)}{base_note(problem)}")
    text.add(", which should be {answer_text(problem, no_faults)}\n")
  }

  text
}

fn answer_text(problem: Problem, method: Faults) -> Text {
  problem.answer(method).text(problem.base)
}

fn base_note(problem: Problem) -> Text {
  if problem.base == 10 { "" } else { " (base {problem.base})" }
}

fn labels(faults: [Fault]) -> Text { faults.map(fault => fault.label()).join(" + ") }

fn indented(lines: [Text]) -> Text {
  var text = ""
  for line in lines {
    text.add(if line.is_empty() { "\n" } else { "{layout.margin}{line}\n" })
  }

  text
}

// Pads each cell to the width of its column.
fn aligned(rows: [List<Text>]) -> Text {
  var widths = List<Int>(), text = ""
  for row in rows {
    widths.grow_to(row.size, 0)
    for at, cell in row { widths[at] = max(widths[at], cell.size) }
  }

  for row in rows {
    var line = ""
    for at, cell in row { line.add("  {cell.pad_end(widths[at])}") }
    text.add("{line.trim_end()}\n")
  }

  text
}
