// Words what `misstep diagnose` prints.
import ./confirm
import ./diagnosis { Diagnosis }
import ./fault_sets { Faults }
import ./findings { Finding }
import ./habits_report
import ./numerals { Style }
import ./page { Entry }
import ./report {
  Trial, all_right, answer_text, answers_section, description, joined, line_numbers, named_rivals,
  not_explained, rival_name, rivals_section, should_be, trials_table, workings_section,
}

// Unless `shows_all`, only the faults' examples are laid out.
pub fn render(found: Diagnosis, shows_all: Bool, style: Style) -> Text {
  joined([
    summary(found),
    rivals_section(found.method, found.rivals),
    answers_section(found.findings, style, finding => verdict(finding, found.method, style)),
    workings_section(found.findings, examples(found), shows_all, style),
    confirming_section(found, style),
    habits_hint(found),
  ])
}

fn summary(found: Diagnosis) -> Text {
  wrong = found.findings.filter(finding => not finding.is_right)
  if wrong.is_empty() { return all_right }
  if found.method.is_empty() {
    return "No faults explain more of the answers than the correct method does.\n"
  }

  faults = found.method.count().with_noun("fault explains", "faults explain")
  explained = found.findings.count(finding => finding.is_explained())
  var text = "{faults} {wrong.count(finding => finding.is_explained()).with_commas()}"
  text.add(" of {wrong.size.with_noun("wrong answer", "wrong answers")}")
  text.add(", and {explained.with_commas()} of {found.findings.size.with_commas()} in all.\n")
  for fault in found.method.list() {
    evidence = found.evidence(fault)
    warning = if evidence.size == 1 { " alone, so it may just be a slip" } else { "" }
    text.add("{description(fault)}    This rests on {line_numbers(evidence)}{warning}.\n")
  }

  text
}

fn verdict(finding: Finding, method: Faults, style: Style) -> Text {
  problem = finding.entry.problem
  if finding.is_right {
    return if finding.is_explained() {
      "right"
    } else {
      "right, but the faults would give {answer_text(problem, method, style)}"
    }
  }

  should_be(
    problem,
    if finding.is_explained() { "explained" } else { not_explained(finding.alone) },
    style,
  )
}

// Returns an answer for each fault that couldn't be explained without it.
fn examples(found: Diagnosis) -> List<Entry> {
  found.method.list().map(fault => {
    // A fault that undoes another may have only right answers to show for it.
    evidence = found.evidence(fault)
    evidence.first_where(entry => not entry.is_right()) else evidence[0]
  })
}

fn confirming_section(found: Diagnosis, style: Style) -> Text {
  method = found.method
  if method.is_empty() { return "" }

  rivals = named_rivals(found.rivals)
  others = methods_to_rule_out(method, rivals)
  trials = confirm.propose(found, rivals).map(problem => {
    tests = others
      .filter(((_, other)) => problem.answer(other) != problem.answer(method))
      .map(((name, _)) => name)
    Trial { problem, method, tests }
  })

  trials_table(trials, others.map(((name, _)) => name), style)
}

// Names each method that a proposal may rule out: a rival, or the diagnosis less one fault.
fn methods_to_rule_out(method: Faults, rivals: [Faults]) -> List<(Text, Faults)> {
  var others = method.list().map(fault => (fault.label(), method.minus(fault)))
  for at, rival in rivals { others.push((rival_name(at), rival)) }
  others
}

fn habits_hint(found: Diagnosis) -> Text {
  wrong = found.findings.filter(finding => not finding.is_right)
  if found.by_habits.explained <= wrong.count(finding => finding.is_explained()) { return "" }

  headline = habits_report.headline(found.by_habits.set, found.by_habits.explained, wrong.size)
  "Try `misstep habits`: {headline}"
}
