// Makes up problems that would confirm a set of habits or overturn it.
part of confirm

// A problem for one habit. Its suspected answer is worked by `method`, the habit's example's.
pub data Proposal { problem: Problem, habit: Fault, method: Faults }

// Whether the rival's habits can't give the suspected answer.
pub fn Proposal.tests(self, rival: Faults) -> Bool {
  claim result == not can_give(rival, @problem, @problem.answer(@method))

  not is_matched(@problem, @method, rival)
}

// Returns `count` problems for each habit, and then one for each of `rivals` that they don't test.
pub fn propose_for_habits(found: Habits, count: Size, rivals: [Faults]) -> List<Proposal> {
  // The suspected answer is never the correct one, or the one that it would be without the habit.
  claim every proposal in result { is_sound(proposal, found) }

  // None is on the page, and none is proposed twice.
  claim are_fresh(result, found)

  entries = found.findings.map(finding => finding.entry)
  var proposals = List<Proposal>(), seen = Set.of(entries.map(entry => entry.problem))
  for habit in found.set.list() {
    evidence = found.uses_of(habit).map(finding => finding.entry)
    for _ in 0..count {
      proposals.push(proposal_like(evidence, found, habit, none, edit seen) else break)
    }
  }

  for rival in rivals {
    if proposals.any(proposal => proposal.tests(rival)) { continue }
    for habit in habits_against(rival, found) {
      proposals.push(proposal_like(entries, found, habit, rival, edit seen) else continue)
      break
    }
  }

  proposals
}

spec fn is_sound(proposal: Proposal, found: Habits) -> Bool {
  found.set.has(proposal.habit)
    and proposal.method == found.example_method(proposal.habit)
    and is_confirming(proposal.problem, proposal.method)
    and separates(proposal.problem, proposal.method, proposal.method.minus(proposal.habit))
}

spec fn are_fresh(proposals: [Proposal], found: Habits) -> Bool {
  every at, proposal in proposals {
    (every earlier in 0..at { proposals[earlier].problem != proposal.problem })
      and every finding in found.findings { finding.entry.problem != proposal.problem }
  }
}

// Returns the habits whose problems could test the rival, starting with those that it lacks.
fn habits_against(rival: Faults, found: Habits) -> List<Fault> {
  found.set.list()
    .filter(habit => not found.example_method(habit).is_within(rival))
    .sorted_by(habit => rival.has(habit))
}

fn proposal_like(
  entries: [Entry],
  found: Habits,
  habit: Fault,
  rival: Faults?,
  edit seen: Set<Problem>,
) -> Proposal? {
  method = found.example_method(habit)
  problem = try problem_like(entries, method, method.minus(habit), edit seen, rival)
  Proposal { problem, habit, method }
}
