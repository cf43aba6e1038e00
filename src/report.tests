// The proofs end at the diagnosis and at each numeral, so the tests read whole reports back. Here
// are the helpers that do that, and the tests of what `diagnose` and `habits` have in common.
import random
import ./diagnosis { diagnose }
import ./diagnosis_report
import ./habits
import ./habits_report
import ./helpers { random_habits_page, random_page }
import ./problems { Answer, Operation }

// Returns the cells of each indented line under a heading.
pub fn rows_under(heading: Str, report: Str) -> List<List<Text>> {
  lines = report.lines()
  start = lines.find_where(line => line.starts_with(heading)) else return []
  var rows = List<List<Text>>()
  for line in lines[start + 1..] {
    if line.is_empty() { break }
    rows.push(cells_in(line))
  }

  rows
}

fn cells_in(line: Str) -> List<Text> {
  line.split_text("  ").filter(cell => not cell.is_blank()).map(cell => copy cell.trim())
}

// Reads a problem and an answer as they're printed, in the base that's noted beside them.
pub fn read_back(printed: Str, answer: Str = "") -> Entry {
  (sum, note) = printed.cut('(')
  base_line = note?.trim_suffix(")") else "base 10"
  page.parse("{base_line}\n{sum}{answer}", 10)[0]
}

pub fn faults_in(printed: Str) -> List<Fault> {
  printed.split_text(" + ").map(label => Fault.from_label(label) else panic("not a fault"))
}

pub data PrintedTrial { problem: Problem, suspected: Answer, tests: List<Text> }

// Reads the table of confirming problems back. It expects each to have the correct answer and a
// different one, and the report to own up to just those names in `to_test` that none tests.
pub fn read_trials(report: Str, to_test: [Text]) -> List<PrintedTrial> {
  var trials = List<PrintedTrial>(), owned_up = List<Text>()
  for at, row in rows_under("To confirm", report) {
    if at == 0 { continue }  // These are the headings.

    if row is [printed, correct, suspected, tests] {
      (right, wrong) = (read_back(printed, "= {correct}"), read_back(printed, "= {suspected}"))
      expect right.written == right.problem.answer(no_faults) and wrong.written != right.written
      trials.push(PrintedTrial {
        problem: wrong.problem,
        suspected: wrong.written,
        tests: tests.split_text(", ").map(name => copy name),
      })
    } else {
      owned_up.push(row[0].trim_prefix("No short problem was found that tests ").trim_suffix("."))
    }
  }

  expect owned_up == to_test.filter(name => not trials.any(trial => trial.tests.has(name)))
  trials
}

// Words the diagnosis and the rivals of a page that has only this wrong answer.
fn verdict_alone(entry: Entry) -> Text {
  found = diagnose([entry])
  if not found.findings[0].is_explained() { return "not explained" }

  var names = ([found.method] + found.rivals).map(method => labels(method.list()))
  if names.size > 5 { names = names[..5] + ["{names.size - 5} more"] }
  "not explained, though by itself it fits {names.join(" or ")}"
}

test "what an answer fits by itself is what diagnose finds for that line alone" (seed: u32) {
  set_time_limit(120s)
  var rng = random.new(seed)
  var entries = random_page(edit rng, Operation.all, 12)

  // The right answers outvote every fault, so that no wrong one is explained by the diagnosis.
  entries += entries.map(entry => Entry { ..entry, written: entry.problem.answer(no_faults) })
  for report in [
    diagnosis_report.render(diagnose(entries), false, :plain),
    habits_report.render(habits.find(entries), false, 0, :plain),
  ] {
    for at, row in rows_under("Answers", report) {
      if row[2].contains("not explained") {
        expect row[2].cut_text(": ").1 == verdict_alone(entries[at])
      }
    }
  }
}

// Some answers in base 10 and then some in any base, on lines whose numbers have four digits.
fn mixed_page(seed: u32, draw: fn(edit random.Rng) -> List<Entry>) -> List<Entry> {
  var rng = random.new(seed)
  var entries = draw(edit rng)
  while entries[0].problem.base != 10 { entries = draw(edit rng) }
  entries += draw(edit rng)
  for at, edit entry in entries { entry.line_number = 1000 + at }
  entries
}

fn in_threes(digits: Str) -> Text {
  if digits.size <= 3 { return digits }
  "{in_threes(digits[..digits.size - 3])},{digits[digits.size - 3..]}"
}

// Puts commas in each long number of a line, apart from a line number.
pub fn with_commas_put_in(line: Str) -> Text {
  words = line.split(' ').list()
  List
    .filled_by(words.size, at => {
      number = words[at].trim_suffix(":")
      is_line_number = at > 0 and words[at - 1].equals_no_case_ascii("line")
      if is_line_number or not number.bytes.all(byte => byte.is_digit()) { return copy words[at] }
      in_threes(number) + words[at][number.size..]
    })
    .join(" ")
}

// Does to a printed report what the teacher would by hand, and lines its tables up again.
fn copied_with_commas(report: Str) -> Text {
  report.split_text("\n\n")
    .map(section => {
      lines = section.lines()
      is_table = lines[0] == "Answers" or lines[0].starts_with("To confirm")
      var copied = List<Text>(), rows = List<List<Text>>()
      for at, line in lines {
        is_row = is_table and at > 0 and not line.starts_with("  No short problem")
        has_numbers = (is_row or line.starts_with("Line ")) and not line.contains("(base ")
        changed: Text = if has_numbers { with_commas_put_in(line) } else { line }
        if is_row { rows.push(cells_in(changed)) } else { copied.push("{changed}\n") }
      }

      copied.insert(1, aligned(rows))
      copied.join("")
    })
    .join("\n")
}

test "commas change nothing else in a diagnosis" (seed: u32) {
  set_time_limit(120s)
  found = diagnose(mixed_page(seed, (edit rng) => random_page(edit rng, Operation.all, 4)))
  expect diagnosis_report.render(found, true, :commas)
    == copied_with_commas(diagnosis_report.render(found, true, :plain))
}

test "commas change nothing else in a report of habits" (seed: u32) {
  set_time_limit(120s)
  found =
    habits.find(mixed_page(seed, (edit rng) => random_habits_page(edit rng, Operation.all, 12)))
  expect habits_report.render(found, true, 2, :commas)
    == copied_with_commas(habits_report.render(found, true, 2, :plain))
}
