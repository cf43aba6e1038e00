// Makes up problems that would confirm a diagnosis or overturn it.
part habits_confirm

import random
import ./diagnosis { Diagnosis }
import ./faults { Fault, Faults, no_faults }
import ./habits { Habits }
import ./numerals { Base, Digits }
import ./page { Entry }
import ./problems { Operation, Problem }
import ./rulebook { answer_by }

const problems_for_each_fault = 2

// Short problems are tried first. Base 2 needs long ones to give some faults a chance.
const max_digits = 8
const tries_for_each_length = 400

// Returns problems that test each fault of the diagnosis, and then tell it apart from `rivals`.
pub fn propose(found: Diagnosis, rivals: [Faults]) -> List<Problem> {
  // Each problem gives different results under the correct and the suspected method.
  claim every problem in result { problem.answer(found.method) != problem.answer(no_faults) }

  // So a pupil who answers one correctly never seems to confirm a fault.
  claim every problem in result { not problem.is_answered_by(problem.answer(found.method)) }

  // None is on the page, and none is proposed twice.
  claim are_new(result, found)

  // Two test each fault, and one rules out each rival, unless the search for it gave up.
  claim every fault in found.method.list() { has_tests(result, 2, found, fault) }
  claim every rival in rivals { rules_out(result, found, rival) }

  method = found.method
  var proposals = List<Problem>()
  var seen = Set.of(found.findings.map(finding => finding.entry.problem))
  for at, fault in method.list() {
    invariant are_new(proposals, found) and are_in(seen, proposals, found)

    evidence = found.evidence(fault)
    for round in 0..problems_for_each_fault {
      invariant are_new(proposals, found) and are_in(seen, proposals, found)
      invariant every done in method.list()[..at] { has_tests(proposals, 2, found, done) }
      invariant has_tests(proposals, round, found, fault)

      if problem_like(evidence, method, method.minus(fault), edit seen) is some(problem) {
        proposals.push(problem)
      }
    }
  }

  entries = found.findings.map(finding => finding.entry)
  for rival in rivals {
    if proposals.any(problem => tells_apart(problem, method, rival)) { continue }
    if problem_like(entries, method, rival, edit seen) is some(problem) { proposals.push(problem) }
  }

  proposals
}

spec fn are_new(proposals: [Problem], found: Diagnosis) -> Bool {
  every at, problem in proposals {
    (every earlier in 0..at { proposals[earlier] != problem })
      and every finding in found.findings { finding.entry.problem != problem }
  }
}

spec fn are_in(seen: Set<Problem>, proposals: [Problem], found: Diagnosis) -> Bool {
  (every problem in proposals { seen.has(problem) })
    and every finding in found.findings { seen.has(finding.entry.problem) }
}

spec fn separates(problem: Problem, method: Faults, other: Faults) -> Bool {
  answer_by(method, problem) != answer_by(other, problem)
}

spec fn has_tests(proposals: [Problem], count: Int, found: Diagnosis, fault: Fault) -> Bool {
  without = found.method.minus(fault)
  proposals.count(problem => separates(problem, found.method, without)) >= count
    or problem_like(found.evidence(fault), found.method, without, _, []) returned none
}

spec fn rules_out(proposals: [Problem], found: Diagnosis, rival: Faults) -> Bool {
  proposals.any(problem => separates(problem, found.method, rival))
    or problem_like(
      found.findings.map(finding => finding.entry),
      found.method,
      rival,
      _,
      [],
    ) returned none
}

// Returns a problem that the fault gets wrong. Those about decimal habits only show in another
// base.
pub fn example(fault: Fault) -> Problem {
  for base in [10, 8] {
    for operation in Operation.all {
      if invent(operation, base, Faults.of([fault]), no_faults, Set()) is some(problem) {
        return problem
      }
    }
  }

  panic("a fault changes no answer")
}

spec fn is_confirming(problem: Problem, method: Faults) -> Bool {
  problem.answer(method) != problem.answer(no_faults)
    and not problem.is_answered_by(problem.answer(method))
}

// Whether the method's answer is neither the correct one nor the other method's.
fn tells_apart(problem: Problem, method: Faults, other: Faults) -> Bool {
  claim if result { is_confirming(problem, method) }
  claim result == (separates(problem, method, no_faults) and separates(problem, method, other))

  (suspected, correct) = (problem.answer(method), problem.answer(no_faults))
  prove if problem.is_answered_by(suspected) { suspected == correct } by {
    problems.one_exact_answer(problem, suspected, correct)
  }

  suspected != correct and suspected != problem.answer(other)
}

// Whether some of the set's habits, switched on together, give the same answer as the method.
spec fn can_match(set: Faults, problem: Problem, method: Faults) -> Bool {
  opaque
  any other: Faults {
    other.is_method() and other.is_within(set) and not separates(problem, method, other)
  }
}

// Whether some of the set's habits can give the method's answer too.
fn is_matched(problem: Problem, method: Faults, set: Faults) -> Bool {
  claim result == can_match(set, problem, method)

  habits.fewest_giving(set, problem, problem.answer(method)) is not none
}

// Finds a new problem with the operation and base of one of the entries, and adds it to `seen`.
// Some faults can't be tested within a division, so as a last resort a subtraction stands for one.
fn problem_like(
  entries: [Entry],
  method: Faults,
  other: Faults,
  edit seen: Set<Problem>,
  habit_sets: [Faults] = [],
) -> Problem? {
  claim if result is some(problem) { is_confirming(problem, method) }
  claim if result is some(problem) {
    every set in habit_sets { not can_match(set, problem, method) }
  }

  claim if result is some(problem) {
    separates(problem, method, other) and not (old seen).has(problem)
  }

  claim every problem: Problem {
    seen.has(problem) == ((old seen).has(problem) or result == some(problem))
  }

  // It gives up only when it has tried each entry's kind of problem.
  claim if result is none {
    every entry in entries {
      invent(entry.problem.operation, entry.problem.base, method, other, seen, habit_sets) is none
    }
  }

  var kinds = Set.of(entries.map(entry => (entry.problem.operation, entry.problem.base)))
  for entry in entries {
    if entry.problem.operation is :divide { kinds.add((:subtract, entry.problem.base)) }
  }

  for (operation, base) in kinds {
    if invent(operation, base, method, other, seen, habit_sets) is some(problem) {
      seen.add(problem)
      return problem
    }
  }

  none
}

// Looks for a short problem that tells the methods apart, and whose suspected answer none of
// `habit_sets` can give. The same call always finds the same one.
fn invent(
  operation: Operation,
  base: Base,
  method: Faults,
  other: Faults,
  seen: Set<Problem>,
  habit_sets: [Faults] = [],
) -> Problem? {
  claim if result is some(problem) { is_confirming(problem, method) }
  claim if result is some(problem) {
    every set in habit_sets { not can_match(set, problem, method) }
  }

  claim if result is some(problem) { separates(problem, method, other) and not seen.has(problem) }

  // It gives up only after 2,800 tries, and only if none of those would do.
  claim if result is none {
    draw.calls.size == 2800 and every draw returned drawn {
      if drawn is some(problem) {
        seen.has(problem)
          or borrows_from_nothing(problem, method)
          or not separates(problem, method, no_faults)
          or not separates(problem, method, other)
          or any set in habit_sets { can_match(set, problem, method) }
      }
    }
  }

  var rng = random.new(seen.size)
  for length in 2..=max_digits {
    for _ in 0..tries_for_each_length {
      problem = draw(operation, length, base, edit rng) else continue
      if seen.has(problem) or borrows_from_nothing(problem, method) { continue }
      if not tells_apart(problem, method, other) { continue }
      if not habit_sets.any(set => is_matched(problem, method, set)) { return problem }
    }
  }

  none
}

// Makes up a problem whose top number has this length, or none if it's not fit to set.
fn draw(operation: Operation, length: Int, base: Base, edit rng: random.Rng) -> Problem? {
  top = number(length, base, edit rng)
  longest = if operation is :divide { length - 1 } else { length }
  bottom = number(rng.between(1, longest), base, edit rng)
  if bottom == [1] { return none }  // Nobody would set that.

  Problem(top, operation, bottom, base) catch _ { return none }  // It went below zero.
}

// A pupil who gets stuck like this will improvise, so their answer would confirm nothing.
fn borrows_from_nothing(problem: Problem, method: Faults) -> Bool {
  match problem.working(method) {
    :subtracted(working) => working.has_run_out
    :divided(working) => working.stages.any(stage => stage.difference.has_run_out)
    :added(_) | :multiplied(_) => false
  }
}

// 0, 1 and the highest digit are favored, since in a large base they'd hardly ever come up.
fn number(length: Int, base: Base, edit rng: random.Rng) -> Digits {
  var digits = Digits()
  for _ in 1..length {
    digits.push(if rng.below(4) == 0 { 0 } else { nonzero_digit(base, edit rng) })
  }

  digits.push(nonzero_digit(base, edit rng))
  digits
}

fn nonzero_digit(base: Base, edit rng: random.Rng) -> Int {
  match rng.below(10) {
    0 => base - 1
    1 if base > 10 => 1
    else => rng.between(1, base - 1)
  }
}
