// Makes up problems that would confirm a set of habits or overturn it.
part of confirm

// A problem for one habit. Its suspected answer is worked by `method`, the habit's example's.
pub data Proposal { problem: Problem, habit: Fault, method: Faults }

// Whether the rival's habits can't give the suspected answer.
pub fn Proposal.tests(self, rival: Faults) -> Bool {
  claim result == not can_match(rival, @problem, @method)

  Alternative.habits(rival).is_tested_by(@problem, @method)
}

// Returns `count` problems for each habit, and then one for each of `rivals` that they don't test.
pub fn propose_for_habits(found: Habits, count: Size, rivals: [Faults]) -> List<Proposal> {
  // A pupil who answers correctly, or has only the other habits, never seems to confirm this one.
  claim every proposal in result { is_sound(proposal, found) }

  // None is on the page, and none is proposed twice.
  claim are_new(problems_of(result), found.findings)

  // Each habit gets its problems, and each rival one, unless a search for it gave up.
  claim every habit in found.set.list() { has_enough(result, count, habit, found) }
  claim every rival in rivals { is_tested(result, rival, found) }

  var proposals = List<Proposal>(), seen = problems_on(found.findings)
  for at, habit in found.set.list() {
    invariant are_on_track(proposals, seen, found)
    invariant every done in found.set.list()[..at] { has_enough(proposals, count, done, found) }

    evidence = entries_of(found.uses_of(habit))
    goal = goal_for(habit, found)
    for round in 0..count {
      invariant are_on_track(proposals, seen, found)
      invariant every done in found.set.list()[..at] { has_enough(proposals, count, done, found) }
      invariant has_enough(proposals, round, habit, found)

      problem = problem_like(evidence, goal, edit seen) else break
      proposals.push(Proposal { problem, habit, method: goal.method })
    }
  }

  entries = entries_of(found.findings)
  for at, rival in rivals {
    invariant are_on_track(proposals, seen, found)
    invariant every done in rivals[..at] { is_tested(proposals, done, found) }

    if proposals.any(proposal => proposal.tests(rival)) { continue }
    for habit in habits_against(rival, found) {
      invariant every done in rivals[..at] { is_tested(proposals, done, found) }

      var goal = goal_for(habit, found)
      goal.alternatives.push(:habits(rival))
      problem = problem_like(entries, goal, edit seen) else continue
      proposals.push(Proposal { problem, habit, method: goal.method })
      break
    }
  }

  proposals
}

spec fn is_sound(proposal: Proposal, found: Habits) -> Bool {
  found.set.has(proposal.habit)
    and found.is_example_method(proposal.method, proposal.habit)
    and is_confirming(proposal.problem, proposal.method)
    and separates(proposal.problem, proposal.method, proposal.method.minus(proposal.habit))
    and not can_match(found.set.minus(proposal.habit), proposal.problem, proposal.method)
}

spec fn problems_of(proposals: [Proposal]) -> [Problem] {
  proposals.map(proposal => proposal.problem)
}

spec fn are_on_track(proposals: [Proposal], seen: Set<Problem>, found: Habits) -> Bool {
  are_new(problems_of(proposals), found.findings)
    and are_in(seen, problems_of(proposals), found.findings)
    and every proposal in proposals { is_sound(proposal, found) }
}

spec fn has_enough(proposals: [Proposal], count: Int, wanted: Fault, found: Habits) -> Bool {
  proposals.count(proposal => proposal.habit == wanted) >= count
    or any problem_like(_, goal, _) returned none { is_goal_for(goal, wanted, found, []) }
}

spec fn is_tested(proposals: [Proposal], set: Faults, found: Habits) -> Bool {
  (any proposal in proposals { not can_match(set, proposal.problem, proposal.method) })
    or (any problem_like(_, goal, _) returned none {
      any habit: Fault {
        found.set.has(habit) and is_goal_for(goal, habit, found, [:habits(set)])
      }
    })
    or habits_against(set, found) returned []
}

// Returns the habits whose problems could test the rival, starting with those that it lacks.
fn habits_against(rival: Faults, found: Habits) -> List<Fault> {
  claim every habit in result { found.set.has(habit) }

  found.set.list()
    .filter(habit => not found.example_method(habit).is_within(rival))
    .sorted_by(habit => rival.has(habit))
}

// A habit's problem has to need that habit, and be one that the other habits can't match.
fn goal_for(habit: Fault, found: Habits) -> Goal {
  claim is_goal_for(result, habit, found, [])

  method = found.example_method(habit)
  Goal { method, alternatives: [:method(method.minus(habit)), :habits(found.set.minus(habit))] }
}

spec fn is_goal_for(goal: Goal, habit: Fault, found: Habits, rivals: [Alternative]) -> Bool {
  own: List<Alternative> = [:method(goal.method.minus(habit)), :habits(found.set.minus(habit))]
  found.is_example_method(goal.method, habit) and goal.alternatives == own + rivals
}
