// Makes up problems that would confirm a diagnosis or overturn it.
import random
import ./diagnosis { Diagnosis }
import ./faults { Fault, Faults, no_faults }
import ./numerals { Base, Digits }
import ./page { Entry }
import ./problems { Operation, Problem }

const problems_for_each_fault = 2

// Short problems are tried first. Base 2 needs long ones to give some faults a chance.
const max_digits = 8
const tries_for_each_length = 400

// Returns problems that test each fault of the diagnosis, and then tell it apart from `rivals`.
pub fn propose(found: Diagnosis, rivals: [Faults]) -> List<Problem> {
  // Each problem gives different results under the correct and the suspected method.
  claim every problem in result { problem.answer(found.method) != problem.answer(no_faults) }

  // So a pupil who answers one correctly never seems to confirm a fault.
  claim every problem in result { not problem.is_answered_by(problem.answer(found.method)) }

  method = found.method
  var proposals = List<Problem>()
  var seen = Set.of(found.findings.map(finding => finding.entry.problem))
  for fault in method.list() {
    evidence = found.evidence(fault)
    for _ in 0..problems_for_each_fault {
      if problem_like(evidence, method, method.minus(fault), edit seen) is some(problem) {
        proposals.push(problem)
      }
    }
  }

  entries = found.findings.map(finding => finding.entry)
  for rival in rivals {
    if proposals.any(problem => tells_apart(problem, method, rival)) { continue }
    if problem_like(entries, method, rival, edit seen) is some(problem) { proposals.push(problem) }
  }

  proposals
}

// Returns a problem that the fault gets wrong. Those about decimal habits only show in another
// base.
pub fn example(fault: Fault) -> Problem {
  for base in [10, 8] {
    for operation in Operation.all {
      if invent(operation, base, Faults.of([fault]), no_faults, Set()) is some(problem) {
        return problem
      }
    }
  }

  panic("a fault changes no answer")
}

spec fn is_confirming(problem: Problem, method: Faults) -> Bool {
  problem.answer(method) != problem.answer(no_faults)
    and not problem.is_answered_by(problem.answer(method))
}

// Whether the method's answer is neither the correct one nor the other method's.
fn tells_apart(problem: Problem, method: Faults, other: Faults) -> Bool {
  claim if result { is_confirming(problem, method) }

  (suspected, correct) = (problem.answer(method), problem.answer(no_faults))
  prove if problem.is_answered_by(suspected) { suspected == correct } by {
    problems.one_exact_answer(problem, suspected, correct)
  }

  suspected != correct and suspected != problem.answer(other)
}

// Finds a new problem with the operation and base of one of the entries, and adds it to `seen`.
fn problem_like(
  entries: [Entry],
  method: Faults,
  other: Faults,
  edit seen: Set<Problem>,
) -> Problem? {
  claim if result is some(problem) { is_confirming(problem, method) }

  for (operation, base) in Set.of(
    entries.map(entry => (entry.problem.operation, entry.problem.base))
  ) {
    if invent(operation, base, method, other, seen) is some(problem) {
      seen.add(problem)
      return problem
    }
  }

  none
}

// Looks for a short problem that tells the methods apart. The same call always finds the same one.
fn invent(
  operation: Operation,
  base: Base,
  method: Faults,
  other: Faults,
  seen: Set<Problem>,
) -> Problem? {
  claim if result is some(problem) { is_confirming(problem, method) }

  var rng = random.new(seen.size)
  for length in 2..=max_digits {
    for _ in 0..tries_for_each_length {
      top = number(length, base, edit rng)
      bottom = number(
        rng.between(1, if operation is :divide { length - 1 } else { length }),
        base,
        edit rng,
      )
      if bottom == [1] { continue }  // Nobody would set that.

      problem = Problem(top, operation, bottom, base) catch _ { continue }  // It went below zero.
      if seen.has(problem) or borrows_from_nothing(problem, method) { continue }
      if tells_apart(problem, method, other) { return problem }
    }
  }

  none
}

// A pupil who gets stuck like this will improvise, so their answer would confirm nothing.
fn borrows_from_nothing(problem: Problem, method: Faults) -> Bool {
  problem.working(method) is :subtracted(working)
    and working.tops.size == problem.top.size
    and working.tops[working.tops.size - 1].has_ten
}

// Zeros and the highest digit are favored, since in a large base they'd hardly ever come up.
fn number(length: Int, base: Base, edit rng: random.Rng) -> Digits {
  var digits = Digits()
  for _ in 1..length {
    digits.push(if rng.below(4) == 0 { 0 } else { nonzero_digit(base, edit rng) })
  }

  digits.push(nonzero_digit(base, edit rng))
  digits
}

fn nonzero_digit(base: Base, edit rng: random.Rng) -> Int {
  if rng.below(10) == 0 { base - 1 } else { rng.between(1, base - 1) }
}
