import random
import ./diagnosis { diagnose }
import ./fault_sets { no_faults }
import ./faults { Fault }
import ./helpers { random_page, random_problem }
import ./layout
import ./problems { Operation }
import ./report { faults_in, indented, read_back, read_trials, rows_under }

fn drawn_page(seed: u32) -> List<Entry> {
  var rng = random.new(seed)
  size = rng.between(1, 8)
  random_page(edit rng, Operation.all, size)
}

test "each answer is printed as it was typed, with the verdict that its digits earn" (seed: u32) {
  entries = drawn_page(seed)
  found = diagnose(entries)
  report = render(found, false, :plain)
  rows = rows_under("Answers", report)
  expect rows.size == entries.size

  var wrong = 0, wrong_explained = 0, explained = 0
  for at, entry in entries {
    [number, printed, said] = rows[at] else panic("a row has three cells")
    expect number == "line {entry.line_number}"
    expect read_back(printed) == Entry { ..entry, line_number: 2 }

    (correct, suspected) = (entry.problem.answer(no_faults), entry.problem.answer(found.method))
    (is_right, is_explained) = (entry.written == correct, entry.written == suspected)
    base = entry.problem.base
    expect said.split_text(", though")[0] == match (is_right, is_explained) {
      (true, true) => "right"
      (true, false) => "right, but the faults would give {suspected.text(base)}"
      (false, true) => "should be {correct.text(base)}: explained"
      (false, false) => "should be {correct.text(base)}: not explained"
    }

    wrong += Int(not is_right)
    wrong_explained += Int(is_explained and not is_right)
    explained += Int(is_explained)
  }

  if not found.method.is_empty() {
    expect report.lines()[0].words().filter_map(word => word.to_int())
      == [found.method.count(), wrong_explained, wrong, explained, entries.size]
  }

  expect Fault.all.filter(fault => report.contains("\n  {fault.label()}\n")) == found.method.list()
}

test "the counts of a long page are all written in one way" {
  found = diagnose(page.parse("52 - 17 = 45\n".repeat(1000), 10))
  expect summary(found).lines()[0]
    == "1 fault explains 1,000 of 1,000 wrong answers, and 1,000 of 1,000 in all."
}

test "every rival is named or counted" (seed: u32) {
  found = diagnose(drawn_page(seed))
  var named = List<Faults>(), counted = 0
  for row in rows_under("Rivals", render(found, false, :plain)) {
    if row[0].strip_prefix("and ") is some(rest) {
      counted = rest.cut(' ').0.to_int() else panic("no count")
    } else {
      [added, dropped] = row[0].trim_prefix("rival {named.size + 1}: ").split_text(" in place of ")
        else panic("not a rival")
      kept = found.method.list().filter(fault => not faults_in(dropped).has(fault))
      named.push(Faults.of(kept + faults_in(added)))
    }
  }

  expect named == found.rivals.first_items(4) and named.size + counted == found.rivals.size
}

test "each printed problem has two different answers, and tests what it says" (seed: u32) {
  found = diagnose(drawn_page(seed))
  var others = Map.of(found.method.list(), fault => (fault.label(), found.method.minus(fault)))
  for at, rival in found.rivals.first_items(4) { others["rival {at + 1}"] = rival }

  for trial in read_trials(render(found, false, :plain), others.keys()) {
    (problem, suspected) = (trial.problem, trial.suspected)
    expect suspected == problem.answer(found.method)
    expect trial.tests == others.keys().filter(name => problem.answer(others[name]) != suspected)
  }
}

test "each wrong answer stands above its own workings" (seed: u32) {
  entries = drawn_page(seed)
  found = diagnose(entries)
  report = render(found, true, :plain)
  for entry in entries {
    problem = entry.problem
    below = report.cut_text("\nLine {entry.line_number}: {problem.text()}").1
    is_needed = found.method.list().any(fault => {
      evidence = found.evidence(fault)
      evidence[0] == entry and evidence.all(each => each.written == each.problem.answer(no_faults))
    })

    expect (below is none) == (entry.written == problem.answer(no_faults) and not is_needed)
    columns = if entry.written == problem.answer(found.method) {
      layout.compare(problem, found.method, "The pupil's way")
    } else {
      layout.correct(problem)
    }

    if below?.cut('\n').1 is some(shown) { expect shown.starts_with(indented(columns)) }
  }
}

// Some faults undo others, and are then needed only for answers that are right.
test "each fault is laid out in an answer that needs it, whichever other it's paired with" {
  set_time_limit(120s)
  var rng = random.new(each(0..3))
  problems = List.filled_by(6, _ => random_problem(edit rng, :subtract, 3, 10))
  subtracting = Fault.all.filter(fault => fault.step.family is :subtracting)
  for first in subtracting {
    for second in subtracting.filter(second => Int(second.step) > Int(first.step)) {
      found = diagnose(List.filled_by(problems.size, at => Entry {
        line_number: at + 1,
        problem: problems[at],
        written: problems[at].answer(Faults.of([first, second])),
      }))

      shown = workings_section(found.findings, examples(found), false, :plain)
      for fault in found.method.list() {
        expect found.evidence(fault).any(entry => shown.contains("Line {entry.line_number}:"))
      }
    }
  }
}
