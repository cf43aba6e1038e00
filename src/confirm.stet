// Makes up problems that would confirm a diagnosis or overturn it.
part habits_confirm

import random
import ./diagnosis { Diagnosis }
import ./fault_sets { Faults, no_faults }
import ./faults { Fault }
import ./findings { Finding, entries_of }
import ./goals {
  Alternative, Goal, borrows_from_nothing, can_match, is_confirming, meets, separates,
}
import ./habits { Habits }
import ./page { Entry }
import ./place_value { Base, Digits }
import ./problems { Operation, Problem }

const problems_for_each_fault = 2

// Short problems are tried first. Base 2 needs long ones to give some faults a chance.
const max_digits = 8
const tries_for_each_length = 400

// Returns problems that test each fault of the diagnosis, and then tell it apart from `rivals`.
pub fn propose(found: Diagnosis, rivals: [Faults]) -> List<Problem> {
  // Each problem gives different results under the correct and the suspected method.
  claim every problem in result { problem.answer(found.method) != problem.answer(no_faults) }

  // So a pupil who answers one correctly never seems to confirm a fault.
  claim every problem in result { not problem.is_answered_by(problem.answer(found.method)) }

  // None is on the page, and none is proposed twice.
  claim are_new(result, found.findings)

  // Two test each fault, and one rules out each rival, unless the search for it gave up.
  claim every fault in found.method.list() { has_tests(result, 2, found, fault) }
  claim every rival in rivals { has_test_of_rival(result, found, rival) }

  method = found.method
  var proposals = List<Problem>(), seen = problems_on(found.findings)
  for at, fault in method.list() {
    invariant are_new(proposals, found.findings) and are_in(seen, proposals, found.findings)

    (evidence, goal) = (found.evidence(fault), Goal.between(method, method.minus(fault)))
    for round in 0..problems_for_each_fault {
      invariant are_new(proposals, found.findings) and are_in(seen, proposals, found.findings)
      invariant every done in method.list()[..at] { has_tests(proposals, 2, found, done) }
      invariant has_tests(proposals, round, found, fault)

      if problem_like(evidence, goal, edit seen) is some(problem) { proposals.push(problem) }
    }
  }

  entries = entries_of(found.findings)
  for rival in rivals {
    if proposals.any(problem => Alternative.method(rival).is_tested_by(problem, method)) {
      continue
    }

    goal = Goal.between(method, rival)
    if problem_like(entries, goal, edit seen) is some(problem) { proposals.push(problem) }
  }

  proposals
}

fn problems_on(findings: [Finding]) -> Set<Problem> {
  Set.of(findings.map(finding => finding.entry.problem))
}

// Whether no problem is proposed twice, and none is on the page.
spec fn are_new(proposed: [Problem], findings: [Finding]) -> Bool {
  every at, problem in proposed {
    (every earlier in 0..at { proposed[earlier] != problem })
      and every finding in findings { finding.entry.problem != problem }
  }
}

// Whether `seen` has all that the next problem has to differ from.
spec fn are_in(seen: Set<Problem>, proposed: [Problem], findings: [Finding]) -> Bool {
  (every problem in proposed { seen.has(problem) })
    and every finding in findings { seen.has(finding.entry.problem) }
}

spec fn has_tests(proposals: [Problem], count: Int, found: Diagnosis, fault: Fault) -> Bool {
  without = found.method.minus(fault)
  goal = Goal { method: found.method, alternatives: [:method(without)] }
  proposals.count(problem => separates(problem, found.method, without)) >= count
    or problem_like(found.evidence(fault), goal, _) returned none
}

spec fn has_test_of_rival(proposals: [Problem], found: Diagnosis, rival: Faults) -> Bool {
  goal = Goal { method: found.method, alternatives: [:method(rival)] }
  proposals.any(problem => separates(problem, found.method, rival))
    or problem_like(found.findings.map(finding => finding.entry), goal, _) returned none
}

// Returns a problem that the fault gets wrong. A fault of working in decimal only shows in another
// base.
pub fn example(fault: Fault) -> Problem {
  goal = Goal { method: Faults.of([fault]) }
  for base in [10, 8] {
    for operation in Operation.all {
      if invent(operation, base, goal, Set()) is some(problem) { return problem }
    }
  }

  panic("a fault changes no answer")
}

// Finds a new problem with the operation and base of one of the entries, and adds it to `seen`.
// Some faults can't be tested within a division, so as a last resort a subtraction stands for one.
fn problem_like(entries: [Entry], goal: Goal, edit seen: Set<Problem>) -> Problem? {
  claim if result is some(problem) { is_confirming(problem, goal.method) }
  claim if result is some(problem) { meets(problem, goal) and not (old seen).has(problem) }
  claim every problem: Problem {
    seen.has(problem) == ((old seen).has(problem) or result == some(problem))
  }

  // It gives up only when it has tried each entry's kind of problem.
  claim if result is none {
    every entry in entries {
      invent(entry.problem.operation, entry.problem.base, goal, seen) is none
    }
  }

  var kinds = Set.of(entries.map(entry => (entry.problem.operation, entry.problem.base)))
  for entry in entries {
    if entry.problem.operation is :divide { kinds.add((:subtract, entry.problem.base)) }
  }

  for (operation, base) in kinds {
    if invent(operation, base, goal, seen) is some(problem) {
      seen.add(problem)
      return problem
    }
  }

  none
}

// Looks for a short problem that the goal accepts. The same call always finds the same one.
fn invent(operation: Operation, base: Base, goal: Goal, seen: Set<Problem>) -> Problem? {
  claim if result is some(problem) { is_confirming(problem, goal.method) }
  claim if result is some(problem) { meets(problem, goal) and not seen.has(problem) }

  // It gives up only after 2,800 tries, and only if none of those would do.
  claim if result is none {
    draw.calls.size == 2800 and every draw returned drawn {
      if drawn is some(problem) {
        seen.has(problem) or borrows_from_nothing(problem, goal.method) or not meets(problem, goal)
      }
    }
  }

  // The seed is just a count, so the same page always gets the same problems. It grows with each
  // one that's found, so the next search draws afresh and doesn't go over the same tries.
  var rng = random.new(seen.size)
  for length in 2..=max_digits {
    for _ in 0..tries_for_each_length {
      problem = draw(operation, length, base, edit rng) else continue
      if not seen.has(problem) and goal.accepts(problem) { return problem }
    }
  }

  none
}

// Makes up a problem whose top number has this length, or none if it's not fit to set.
fn draw(operation: Operation, length: Int, base: Base, edit rng: random.Rng) -> Problem? {
  top = number(length, base, edit rng)
  longest = if operation is :divide { length - 1 } else { length }
  bottom = number(rng.between(1, longest), base, edit rng)
  if bottom == [1] { return none }  // Nobody would set that.

  Problem(top, operation, bottom, base) catch _ { return none }  // It went below zero.
}

// 0, 1 and the highest digit are favored, since in a large base they'd hardly ever come up.
fn number(length: Int, base: Base, edit rng: random.Rng) -> Digits {
  var digits = Digits()
  for _ in 1..length {
    digits.push(if rng.below(4) == 0 { 0 } else { nonzero_digit(base, edit rng) })
  }

  digits.push(nonzero_digit(base, edit rng))
  digits
}

fn nonzero_digit(base: Base, edit rng: random.Rng) -> Int {
  match rng.below(10) {
    0 => base - 1
    1 if base > 10 => 1
    else => rng.between(1, base - 1)
  }
}
