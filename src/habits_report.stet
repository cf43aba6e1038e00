// Words what `misstep habits` prints.
import ./confirm
import ./fault_sets { Faults }
import ./findings { Finding, entries_of }
import ./habits { Habits }
import ./numerals { Style }
import ./page { Entry }
import ./report {
  Trial, all_right, answers_section, description, joined, labels, line_numbers, named_rivals,
  not_explained, rival_name, rivals_section, should_be, trials_table, workings_section,
}

// Unless `shows_all`, only the habits' examples are laid out.
pub fn render(found: Habits, shows_all: Bool, problems_for_each: Size, style: Style) -> Text {
  joined([
    summary(found),
    rivals_section(found.set, found.rivals),
    answers_section(found.findings, style, finding => verdict(finding, style)),
    workings_section(found.findings, examples(found), shows_all, style),
    confirming_section(found, problems_for_each, style),
  ])
}

fn summary(found: Habits) -> Text {
  wrong = found.findings.count(finding => not finding.is_right)
  if wrong == 0 { return all_right }
  if found.set.is_empty() { return "No habit explains enough of the wrong answers.\n" }

  explained = found.findings.count(finding => finding.is_explained())
  var text = headline(found.set, explained, wrong)
  entries = entries_of(found.findings)
  for habit in found.set.list() {
    text.add(description(habit))
    text.add("    Used on {line_numbers(entries_of(found.uses_of(habit)))}.\n")
    passed_up = entries.filter(entry => habits.is_passed_up(habit, entry))
    text.add(
      if passed_up.is_empty() {
        "    Never passed up.\n"
      } else {
        "    Passed up on {line_numbers(passed_up)}.\n"
      }
    )
  }

  text
}

pub fn headline(set: Faults, explained: Int, wrong: Int) -> Text {
  subject = set.count().with_noun("habit explains", "habits explain")
  "{subject} {explained.with_commas()} of {wrong.with_noun("wrong answer", "wrong answers")}.\n"
}

fn verdict(finding: Finding, style: Style) -> Text {
  if finding.is_right { return "right" }

  cause = if finding.explanation is some(used) {
    labels(used.list())
  } else {
    not_explained(finding.alone)
  }

  should_be(finding.entry.problem, cause, style)
}

fn examples(found: Habits) -> List<Entry> {
  found.set.list().map(habit => found.example(habit).entry)
}

fn confirming_section(found: Habits, problems_for_each: Size, style: Style) -> Text {
  if found.set.is_empty() or problems_for_each == 0 { return "" }

  rivals = named_rivals(found.rivals)
  trials = confirm.propose_for_habits(found, problems_for_each, rivals).map(proposal => {
    var tests: List<Text> = [proposal.habit.label()]
    for at, rival in rivals {
      if proposal.tests(rival) { tests.push(rival_name(at)) }
    }

    Trial { problem: proposal.problem, method: proposal.method, tests }
  })

  rival_names = List.filled_by(rivals.size, at => rival_name(at))
  trials_table(trials, found.set.list().map(habit => habit.label()) + rival_names, style)
}
