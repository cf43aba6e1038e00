// The proofs end at the diagnosis and at each numeral. These tests read whole reports back.
import random
import ./diagnosis { diagnose }
import ./helpers { random_habits_page, random_method, random_page, random_problem }
import ./numerals { Base }
import ./problems { Operation }

// Returns the cells of each indented line under a heading.
fn rows_under(heading: Str, report: Str) -> List<List<Text>> {
  lines = report.lines()
  start = lines.find_where(line => line.starts_with(heading)) else return []
  var rows = List<List<Text>>()
  for line in lines[start + 1..] {
    if line.is_empty() { break }
    rows.push(cells_in(line))
  }

  rows
}

fn cells_in(line: Str) -> List<Text> {
  line.split_text("  ").filter(cell => not cell.is_blank()).map(cell => copy cell.trim())
}

// Reads a problem and an answer as they're printed, in the base that's noted beside them.
fn read_back(printed: Str, answer: Str = "") -> Entry {
  (sum, note) = printed.cut('(')
  base_line = note?.trim_suffix(")") else "base 10"
  page.parse("{base_line}\n{sum}{answer}", 10)[0]
}

fn drawn_page(seed: u32) -> List<Entry> {
  var rng = random.new(seed)
  size = rng.between(1, 8)
  random_page(edit rng, Operation.all, size)
}

test "each answer is printed as it was typed, with the verdict that its digits earn" (seed: u32) {
  entries = drawn_page(seed)
  found = diagnose(entries)
  report = of_diagnosis(found, false, :plain)
  rows = rows_under("Answers", report)
  expect rows.size == entries.size

  var wrong = 0, wrong_explained = 0, explained = 0
  for at, entry in entries {
    [number, printed, said] = rows[at] else panic("a row has three cells")
    expect number == "line {entry.line_number}"
    expect read_back(printed) == Entry { ..entry, line_number: 2 }

    (correct, suspected) = (entry.problem.answer(no_faults), entry.problem.answer(found.method))
    (is_right, is_explained) = (entry.written == correct, entry.written == suspected)
    base = entry.problem.base
    expect said.split_text(", though")[0] == match (is_right, is_explained) {
      (true, true) => "right"
      (true, false) => "right, but the faults would give {suspected.text(base)}"
      (false, true) => "should be {correct.text(base)}: explained"
      (false, false) => "should be {correct.text(base)}: not explained"
    }

    wrong += Int(not is_right)
    wrong_explained += Int(is_explained and not is_right)
    explained += Int(is_explained)
  }

  if not found.method.is_empty() {
    expect report.lines()[0].words().filter_map(word => word.to_int())
      == [found.method.count(), wrong_explained, wrong, explained, entries.size]
  }

  expect Fault.all.filter(fault => report.contains("\n  {fault.label()}\n")) == found.method.list()
}

// Words the diagnosis and the rivals of a page that has only this wrong answer.
fn verdict_alone(entry: Entry) -> Text {
  found = diagnose([entry])
  if not found.findings[0].is_explained() { return "not explained" }

  var names = ([found.method] + found.rivals).map(method => labels(method.list()))
  if names.size > 5 { names = names[..5] + ["{names.size - 5} more"] }
  "not explained, though by itself it fits {names.join(" or ")}"
}

test "what an answer fits by itself is what diagnose finds for that line alone" (seed: u32) {
  set_time_limit(120s)
  var rng = random.new(seed)
  var entries = random_page(edit rng, Operation.all, 12)

  // The right answers outvote every fault, so that no wrong one is explained by the diagnosis.
  entries += entries.map(entry => Entry { ..entry, written: entry.problem.answer(no_faults) })
  for report in [
    of_diagnosis(diagnose(entries), false, :plain),
    of_habits(habits.find(entries), false, 0, :plain),
  ] {
    for at, row in rows_under("Answers", report) {
      if row[2].contains("not explained") {
        expect row[2].cut_text(": ").1 == verdict_alone(entries[at])
      }
    }
  }
}

test "the counts of a long page are all written in one way" {
  found = diagnose(page.parse("52 - 17 = 45\n".repeat(1000), 10))
  expect summary(found).lines()[0]
    == "1 fault explains 1,000 of 1,000 wrong answers, and 1,000 of 1,000 in all."
}

fn faults_in(printed: Str) -> List<Fault> {
  printed.split_text(" + ").map(label => Fault.from_label(label) else panic("not a fault"))
}

test "every rival is named or counted" (seed: u32) {
  found = diagnose(drawn_page(seed))
  var named = List<Faults>(), counted = 0
  for row in rows_under("Rivals", of_diagnosis(found, false, :plain)) {
    if row[0].strip_prefix("and ") is some(rest) {
      counted = rest.cut(' ').0.to_int() else panic("no count")
    } else {
      [added, dropped] = row[0].trim_prefix("rival {named.size + 1}: ").split_text(" in place of ")
        else panic("not a rival")
      kept = found.method.list().filter(fault => not faults_in(dropped).has(fault))
      named.push(Faults.of(kept + faults_in(added)))
    }
  }

  expect named == found.rivals.first_items(4) and named.size + counted == found.rivals.size
}

test "each printed problem has two different answers, and tests what it says" (seed: u32) {
  found = diagnose(drawn_page(seed))
  var others = Map.of(found.method.list(), fault => (fault.label(), found.method.minus(fault)))
  for at, rival in found.rivals.first_items(4) { others["rival {at + 1}"] = rival }

  var covered = Set<Text>()
  for at, row in rows_under("To confirm", of_diagnosis(found, false, :plain)) {
    if at == 0 { continue }  // These are the headings.

    if row is [printed, correct, suspected, tests] {
      (right, wrong) = (read_back(printed, "= {correct}"), read_back(printed, "= {suspected}"))
      expect right.written == right.problem.answer(no_faults)
      expect wrong.written == wrong.problem.answer(found.method) and wrong.written != right.written
      ruled_out = others.keys().filter(name => wrong.problem.answer(others[name]) != wrong.written)
      expect tests == ruled_out.join(", ")
      covered.extend(ruled_out)
    } else {
      name = row[0].trim_prefix("No short problem was found that tests ").trim_suffix(".")
      expect not covered.has(name)
      covered.add(name)
    }
  }

  expect covered == Set.of(others.keys())
}

test "each wrong answer stands above its own workings" (seed: u32) {
  entries = drawn_page(seed)
  found = diagnose(entries)
  report = of_diagnosis(found, true, :plain)
  for entry in entries {
    problem = entry.problem
    below = report.cut_text("\nLine {entry.line_number}: {problem.text()}").1
    is_needed = found.method.list().any(fault => {
      evidence = found.evidence(fault)
      evidence[0] == entry and evidence.all(each => each.written == each.problem.answer(no_faults))
    })

    expect (below is none) == (entry.written == problem.answer(no_faults) and not is_needed)
    columns = if entry.written == problem.answer(found.method) {
      layout.compare(problem, found.method, "The pupil's way")
    } else {
      layout.correct(problem)
    }

    if below?.cut('\n').1 is some(shown) { expect shown.starts_with(indented(columns)) }
  }
}

// Some faults undo others, and are then needed only for answers that are right.
test "each fault is laid out in an answer that needs it, whichever other it's paired with" {
  set_time_limit(120s)
  var rng = random.new(each(0..3))
  problems = List.filled_by(6, _ => random_problem(edit rng, :subtract, 3, 10))
  subtracting = Fault.all.filter(fault => fault.step.family is :subtracting)
  for first in subtracting {
    for second in subtracting.filter(second => Int(second.step) > Int(first.step)) {
      found = diagnose(List.filled_by(problems.size, at => Entry {
        line_number: at + 1,
        problem: problems[at],
        written: problems[at].answer(Faults.of([first, second])),
      }))

      shown = workings_section(found.findings, fault_examples(found), false, :plain)
      for fault in found.method.list() {
        expect found.evidence(fault).any(entry => shown.contains("Line {entry.line_number}:"))
      }
    }
  }
}

test "two workings stand side by side exactly when they fit in 80 columns as printed" {
  operation = each(Operation.all)
  base: Base = each(10, 60)
  var rng = random.new(base)
  for _ in 0..60 {
    (problem, method) = (random_problem(edit rng, operation, 18, base), random_method(edit rng, 2))
    left = layout.correct(problem)
    right: List<Text> = ["With faults"] + layout.lay_out(problem, method)
    lines = workings(problem, method, :plain).lines().map(line => copy line)
    is_beside = lines[2].ends_with("With faults")
    expect is_beside == (4 + widest(left) + 6 + widest(right) <= 80)
    if is_beside { expect widest(lines[2..]) <= 80 }
  }
}

fn widest(lines: [Text]) -> Int { lines.map(line => line.size).max() else 0 }

fn drawn_habits(seed: u32) -> Habits {
  var rng = random.new(seed)
  size = rng.between(1, 24)
  habits.find(random_habits_page(edit rng, Operation.all, size))
}

fn numbers_in(line: Str) -> List<Int> {
  line.words().filter_map(word => word.trim_suffix(",").trim_suffix(".").to_int())
}

test "the habits' counts, lines and examples are those that the printed answers earn" (seed: u32) {
  found = drawn_habits(seed)
  shows_all = each(false, true)
  report = of_habits(found, shows_all, 0, :plain)
  var wrong = List<Int>(), right = List<(Int, Entry)>(), used = Map<Int, Faults>()
  for at, row in rows_under("Answers", report) {
    (number, entry) = (numbers_in(row[0])[0], read_back(row[1]))
    expect Entry { ..entry, line_number: number } == found.findings[at].entry
    correct = entry.problem.answer(no_faults)
    expect (row[2] == "right") == (entry.written == correct)
    if entry.written == correct {
      right.push((number, entry))
      continue
    }

    wrong.push(number)
    said = row[2].trim_prefix("should be {correct.text(entry.problem.base)}: ")
    if not said.starts_with("not explained") {
      used[number] = Faults.of(faults_in(said))
      expect entry.problem.answer(used[number]) == entry.written
    }
  }

  expect wrong.size + right.size == found.findings.size
  named = Fault.all.filter(fault => report.contains("\n  {fault.label()}\n"))
  expect named == found.set.list()
  if not named.is_empty() {
    expect numbers_in(report.lines()[0]) == [named.size, used.size, wrong.size]
  }

  var examples = Set<Int>()
  for habit in named {
    about = rows_under("  {habit.label()}", report)
    lines = used.keys().filter(number => used[number].has(habit))
    expect numbers_in(about[1][0]) == lines
    expect numbers_in(about[2][0])
      == right
        .filter(((_, entry)) => entry.problem.answer(Faults.of([habit])) != entry.written)
        .map(((number, _)) => number)
    examples.add(lines[0])
  }

  laid_out = wrong.filter(number => shows_all or examples.has(number))
  expect report.lines().filter_map(line => line.strip_prefix("Line ")?.cut(':').0.to_int())
    == laid_out
  for number in laid_out {
    problem = found.findings[number - 1].entry.problem
    columns = if used.get(number) is some(method) {
      layout.compare(problem, method, "The pupil's way")
    } else {
      layout.correct(problem)
    }

    expect report.contains(
      "Line {number}: {problem.text()}{base_note(problem)}\n{indented(columns)}"
    )
  }
}

test "each problem for a habit has two different answers, and tests what it says" (seed: u32) {
  set_time_limit(120s)
  found = drawn_habits(seed)
  rivals = found.rivals.first_items(4)
  var untested = Set.of(found.set.list().map(habit => habit.label()))
  for at in 1..=rivals.size { untested.add("rival {at}") }

  for at, row in rows_under("To confirm", of_habits(found, false, 2, :plain)) {
    if at == 0 { continue }  // These are the headings.

    if row is [printed, correct, suspected, tests] {
      (right, wrong) = (read_back(printed, "= {correct}"), read_back(printed, "= {suspected}"))
      habit = faults_in(tests.cut(',').0)[0]
      method = found.uses_of(habit)[0].explanation else panic("an example is explained")
      expect right.written == right.problem.answer(no_faults)
      expect wrong.written == wrong.problem.answer(method) and wrong.written != right.written
      expect wrong.written != wrong.problem.answer(method.minus(habit))
      expect habits.fewest_giving(found.set.minus(habit), wrong.problem, wrong.written) is none

      var names: List<Text> = [habit.label()]
      for place, rival in rivals {
        if habits.fewest_giving(rival, wrong.problem, wrong.written) is none {
          names.push("rival {place + 1}")
        }
      }

      expect tests == names.join(", ")
      untested.retain(name => not names.has(name))
    } else {
      name = row[0].trim_prefix("No short problem was found that tests ").trim_suffix(".")
      expect untested.has(name)
      untested.retain(other => other != name)
    }
  }

  expect untested.is_empty()
}

test "a diagnosis ends with the habits' first line exactly when they explain more" (seed: u32) {
  set_time_limit(120s)
  by_habits = drawn_habits(seed)
  found = diagnose(by_habits.findings.map(finding => finding.entry))
  is_more = by_habits.findings.count(finding => finding.is_explained())
    > found.findings.count(finding => finding.is_explained() and not finding.is_right)
  headline = "{of_habits(by_habits, false, 0, :plain).lines()[0]}\n"
  expect (of_diagnosis(found, false, :plain).cut_text("\n\nTry `misstep habits`: ").1 else "")
    == if is_more { headline } else { "" }
}

// Some answers in base 10 and then some in any base, on lines whose numbers have four digits.
fn mixed_page(seed: u32, draw: fn(edit random.Rng) -> List<Entry>) -> List<Entry> {
  var rng = random.new(seed)
  var entries = draw(edit rng)
  while entries[0].problem.base != 10 { entries = draw(edit rng) }
  entries += draw(edit rng)
  for at, edit entry in entries { entry.line_number = 1000 + at }
  entries
}

fn in_threes(digits: Str) -> Text {
  if digits.size <= 3 { return digits }
  "{in_threes(digits[..digits.size - 3])},{digits[digits.size - 3..]}"
}

// Puts commas in each long number of a line, apart from a line number.
fn with_commas_put_in(line: Str) -> Text {
  words = line.split(' ').list()
  List
    .filled_by(words.size, at => {
      number = words[at].trim_suffix(":")
      is_line_number = at > 0 and words[at - 1].equals_no_case_ascii("line")
      if is_line_number or not number.bytes.all(byte => byte.is_digit()) { return copy words[at] }
      in_threes(number) + words[at][number.size..]
    })
    .join(" ")
}

// Does to a printed report what the teacher would by hand, and lines its tables up again.
fn copied_with_commas(report: Str) -> Text {
  report.split_text("\n\n")
    .map(section => {
      lines = section.lines()
      is_table = lines[0] == "Answers" or lines[0].starts_with("To confirm")
      var copied = List<Text>(), rows = List<List<Text>>()
      for at, line in lines {
        is_row = is_table and at > 0 and not line.starts_with("  No short problem")
        has_numbers = (is_row or line.starts_with("Line ")) and not line.contains("(base ")
        changed: Text = if has_numbers { with_commas_put_in(line) } else { line }
        if is_row { rows.push(cells_in(changed)) } else { copied.push("{changed}\n") }
      }

      copied.insert(1, aligned(rows))
      copied.join("")
    })
    .join("\n")
}

test "commas change nothing else in a diagnosis" (seed: u32) {
  set_time_limit(120s)
  found = diagnose(mixed_page(seed, (edit rng) => random_page(edit rng, Operation.all, 4)))
  expect of_diagnosis(found, true, :commas) == copied_with_commas(of_diagnosis(found, true, :plain))
}

test "commas change nothing else in a report of habits" (seed: u32) {
  set_time_limit(120s)
  found =
    habits.find(mixed_page(seed, (edit rng) => random_habits_page(edit rng, Operation.all, 12)))
  expect of_habits(found, true, 2, :commas) == copied_with_commas(of_habits(found, true, 2, :plain))
}

test "commas change nothing in a working but the numbers of its first line" (
  seed: u32,
  operation: Operation,
) {
  var rng = random.new(seed)
  (problem, method) = (random_problem(edit rng, operation, 30, 10), random_method(edit rng, 3))
  plain = workings(problem, method, :plain)
  (first, some(columns)) = plain.cut('\n') else panic("a working has several lines")
  expect workings(problem, method, :commas)
    == "{first.split_text(", ").map(part => with_commas_put_in(part)).join(", ")}\n{columns}"
}
