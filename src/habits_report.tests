import random
import ./diagnosis { diagnose }
import ./diagnosis_report
import ./fault_sets { no_faults }
import ./faults { Fault }
import ./helpers { random_habits_page }
import ./layout
import ./problems { Operation }
import ./report { base_note, faults_in, indented, read_back, read_trials, rows_under }

fn drawn_habits(seed: u32) -> Habits {
  var rng = random.new(seed)
  size = rng.between(1, 24)
  habits.find(random_habits_page(edit rng, Operation.all, size))
}

fn numbers_in(line: Str) -> List<Int> {
  line.words().filter_map(word => word.trim_suffix(",").trim_suffix(".").to_int())
}

test "the habits' counts, lines and examples are those that the printed answers earn" (seed: u32) {
  found = drawn_habits(seed)
  shows_all = each(false, true)
  report = render(found, shows_all, 0, :plain)
  var wrong = List<Int>(), right = List<(Int, Entry)>(), used = Map<Int, Faults>()
  for at, row in rows_under("Answers", report) {
    (number, entry) = (numbers_in(row[0])[0], read_back(row[1]))
    expect Entry { ..entry, line_number: number } == found.findings[at].entry
    correct = entry.problem.answer(no_faults)
    expect (row[2] == "right") == (entry.written == correct)
    if entry.written == correct {
      right.push((number, entry))
      continue
    }

    wrong.push(number)
    said = row[2].trim_prefix("should be {correct.text(entry.problem.base)}: ")
    if not said.starts_with("not explained") {
      used[number] = Faults.of(faults_in(said))
      expect entry.problem.answer(used[number]) == entry.written
    }
  }

  expect wrong.size + right.size == found.findings.size
  named = Fault.all.filter(fault => report.contains("\n  {fault.label()}\n"))
  expect named == found.set.list()
  if not named.is_empty() {
    expect numbers_in(report.lines()[0]) == [named.size, used.size, wrong.size]
  }

  var examples = Set<Int>()
  for habit in named {
    about = rows_under("  {habit.label()}", report)
    lines = used.keys().filter(number => used[number].has(habit))
    expect numbers_in(about[1][0]) == lines
    expect numbers_in(about[2][0])
      == right
        .filter(((_, entry)) => entry.problem.answer(Faults.of([habit])) != entry.written)
        .map(((number, _)) => number)
    examples.add(lines[0])
  }

  laid_out = wrong.filter(number => shows_all or examples.has(number))
  expect report.lines().filter_map(line => line.strip_prefix("Line ")?.cut(':').0.to_int())
    == laid_out
  for number in laid_out {
    problem = found.findings[number - 1].entry.problem
    columns = if used.get(number) is some(method) {
      layout.compare(problem, method, "The pupil's way")
    } else {
      layout.correct(problem)
    }

    expect report.contains(
      "Line {number}: {problem.text()}{base_note(problem)}\n{indented(columns)}"
    )
  }
}

test "each problem for a habit has two different answers, and tests what it says" (seed: u32) {
  set_time_limit(120s)
  found = drawn_habits(seed)
  rivals = found.rivals.first_items(4)
  var to_test = found.set.list().map(habit => habit.label())
  for at in 1..=rivals.size { to_test.push("rival {at}") }

  for trial in read_trials(render(found, false, 2, :plain), to_test) {
    (problem, suspected, habit) = (trial.problem, trial.suspected, faults_in(trial.tests[0])[0])
    method = found.uses_of(habit)[0].explanation else panic("an example is explained")
    expect suspected == problem.answer(method) and suspected != problem.answer(method.minus(habit))
    expect habits.fewest_giving(found.set.minus(habit), problem, suspected) is none

    var names: List<Text> = [habit.label()]
    for at, rival in rivals {
      if habits.fewest_giving(rival, problem, suspected) is none { names.push("rival {at + 1}") }
    }

    expect trial.tests == names
  }
}

test "a diagnosis ends with the habits' first line exactly when they explain more" (seed: u32) {
  set_time_limit(120s)
  by_habits = drawn_habits(seed)
  found = diagnose(by_habits.findings.map(finding => finding.entry))
  is_more = by_habits.findings.count(finding => finding.is_explained())
    > found.findings.count(finding => finding.is_explained() and not finding.is_right)
  headline = "{render(by_habits, false, 0, :plain).lines()[0]}\n"
  expect (diagnosis_report.render(found, false, :plain).cut_text("\n\nTry `misstep habits`: ").1
      else "")
    == if is_more { headline } else { "" }
}
