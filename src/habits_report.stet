// Words what `misstep habits` prints.
part of report

// Unless `shows_all`, only the habits' examples are laid out.
pub fn of_habits(found: Habits, shows_all: Bool, problems_for_each: Size, style: Style) -> Text {
  joined([
    habits_summary(found),
    rivals_section(found.set, found.rivals),
    answers_table(
      found.findings.map(
        finding => answer_row(finding.entry, habits_verdict(finding, style), style)
      )
    ),
    workings_section(found.findings, habits_examples(found), shows_all, style),
    confirming_section(found, problems_for_each, style),
  ])
}

fn habits_summary(found: Habits) -> Text {
  wrong = found.findings.count(finding => not finding.is_right)
  if wrong == 0 { return all_right }
  if found.set.is_empty() { return "No habit explains enough of the wrong answers.\n" }

  explained = found.findings.count(finding => finding.is_explained())
  var text = habits_headline(found.set, explained, wrong)
  entries = found.findings.map(finding => finding.entry)
  for habit in found.set.list() {
    text.add(description(habit))
    text.add("    Used on {line_numbers(found.uses_of(habit).map(finding => finding.entry))}.\n")
    passed_up = entries.filter(entry => habits.is_passed_up(habit, entry))
    text.add(
      if passed_up.is_empty() {
        "    Never passed up.\n"
      } else {
        "    Passed up on {line_numbers(passed_up)}.\n"
      }
    )
  }

  text
}

fn habits_headline(set: Faults, explained: Int, wrong: Int) -> Text {
  subject = set.count().with_noun("habit explains", "habits explain")
  "{subject} {explained.with_commas()} of {wrong.with_noun("wrong answer", "wrong answers")}.\n"
}

fn habits_verdict(finding: Finding, style: Style) -> Text {
  if finding.is_right { return "right" }

  cause = if finding.explanation is some(used) {
    labels(used.list())
  } else {
    not_explained(finding.alone)
  }

  should_be(finding.entry.problem, cause, style)
}

fn habits_examples(found: Habits) -> List<Entry> {
  found.set.list().map(habit => found.example(habit).entry)
}

fn confirming_section(found: Habits, problems_for_each: Size, style: Style) -> Text {
  if found.set.is_empty() or problems_for_each == 0 { return "" }

  rivals = found.rivals.first_items(max_rivals_shown)
  trials = confirm.propose_for_habits(found, problems_for_each, rivals).map(proposal => {
    var tests: List<Text> = [proposal.habit.label()]
    for at, rival in rivals {
      if proposal.tests(rival) { tests.push(rival_name(at)) }
    }

    Trial { problem: proposal.problem, method: proposal.method, tests }
  })

  rival_names = List.filled_by(rivals.size, at => rival_name(at))
  trials_table(trials, found.set.list().map(habit => habit.label()) + rival_names, style)
}
