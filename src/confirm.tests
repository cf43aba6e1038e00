import ./helpers { random_base, random_habits_page, random_method, random_page, random_problem }
import ./layout
import ./paper
import ./place_value

// This is read from the printed working, and doesn't ask the code that chooses the problems.
fn gets_stuck(problem: Problem, method: Faults) -> Bool {
  paper.runs_out(layout.lay_out(problem, method), problem, method)
}

// Whether the method's answer is neither the correct one nor the other method's.
fn tells_apart(problem: Problem, method: Faults, other: Faults) -> Bool {
  suspected = problem.answer(method)
  suspected != problem.answer(no_faults) and suspected != problem.answer(other)
}

test "every fault has a problem that shows it, in a small base or a large one" {
  set_time_limit(120s)
  base: Base = each(2, 3, 8, 10, 16, 60, 999_999)
  for fault in Fault.all {
    is_decimal_fault = fault is :carries_at_ten | :borrows_ten | :times_carries_at_ten
    is_found = Operation.all.any(
      operation => invent(operation, base, Goal { method: Faults.of([fault]) }, Set()) is not none
    )

    // In base 2, a product of digits never carries, and in base 10, working in decimal is right.
    is_idle = (base == 10 and is_decimal_fault)
      or (base == 2 and (fault.step is :product_carry or fault is :zero_swallows_carry))
    expect (fault, is_found) == (fault, not is_idle)
  }
}

test "each proposal is new, and is answered wrongly by the suspected method" (seed: u32) {
  set_time_limit(120s)
  var rng = random.new(seed)
  (base, method) = (random_base(edit rng), random_method(edit rng, 6))
  var entries = List<Entry>()
  for at in 0..8 {
    problem = random_problem(edit rng, Operation.all[at % 4], 4, base)
    entries.push(Entry { line_number: at + 1, problem, written: problem.answer(method) })
  }

  found = diagnosis.diagnose(entries)
  proposals = propose(found, found.rivals.first_items(3))
  expect proposals.is_empty() == found.method.is_empty()
  expect Set.of(proposals).size == proposals.size
  for problem in proposals {
    expect problem.answer(found.method) != problem.answer(no_faults)
    expect problem.base == base and entries.all(entry => entry.problem != problem)
  }
}

test "each fault is tested twice, and each rival is told apart" {
  found = diagnosis.diagnose(page.parse("904 - 237 = 677\n48 + 37 = 715", 10))
  proposals = propose(found, found.rivals)
  expect found.rivals == [Faults.of([:writes_whole_sum, :zero_becomes_ten])]
  for rival in found.rivals {
    expect proposals.any(problem => problem.answer(rival) != problem.answer(found.method))
  }

  for fault in found.method.list() {
    without = found.method.minus(fault)
    expect proposals.count(problem => problem.answer(without) != problem.answer(found.method)) >= 2
  }
}

test "no proposal leaves the pupil to borrow from beyond the leftmost digit" {
  method = Faults.of([:subtracts_left_aligned])
  expect borrows_from_nothing(page.parse_problem("60 - 7", 10), method)
  expect not borrows_from_nothing(page.parse_problem("80 - 7", 10), method)
  expect not borrows_from_nothing(example(:subtracts_left_aligned), method)
}

test "no proposal needs more borrows than the leftmost digit can pay" {
  entries = page.parse("904 - 7 = 807\n805 - 7 = 708\n4503 - 7 = 4406\n20 - 10 = 10", 10)
  found = diagnosis.diagnose(entries)
  expect found.method.list() == [:borrow_skips_zero]

  // The units would take the only hundred, and leave none for the tens.
  expect not propose(found, []).has(page.parse_problem("100 - 78", 10))

  method = Faults.of([:borrows_from_leftmost])
  expect borrows_from_nothing(page.parse_problem(each("123 - 45", "123 / 48"), 10), method)
  expect not borrows_from_nothing(page.parse_problem(each("223 - 45", "223 / 48"), 10), method)
}

test "a problem is passed over exactly when its working runs out of digits to borrow" (seed: u32) {
  set_time_limit(120s)
  var rng = random.new(seed)
  for operation in Operation.all {
    for _ in 0..10 {
      problem = random_problem(edit rng, operation, 5, random_base(edit rng))
      method = random_method(edit rng, 3)
      expect borrows_from_nothing(problem, method) == gets_stuck(problem, method)
    }
  }
}

// Every problem of a kind that the pupil has had to work, alone or within a division, that has up
// to three digits, each 0, 1, 2 or the highest.
fn short_problems(entries: [Entry]) -> List<Problem> {
  base = entries[0].problem.base
  digits = Set.of([0, 1, min(2, base - 1), base - 1]).keys()
  var numbers = List<Digits>(), problems = List<Problem>()
  for units in digits {
    for tens in digits {
      for hundreds in digits { numbers.push(place_value.trimmed([units, tens, hundreds])) }
    }
  }

  var operations = Set.of(entries.map(entry => entry.problem.operation))
  if operations.has(:divide) { operations.add(:subtract) }
  for operation in operations {
    for top in numbers.filter(top => top.size > 1) {
      longest = if operation is :divide { top.size - 1 } else { top.size }
      for bottom in numbers.filter(
        bottom => bottom.size <= longest and bottom != [0] and bottom != [1]
      ) {
        problems.push(Problem(top, operation, bottom, base) catch _ { continue })
      }
    }
  }

  problems
}

// Expects `count` proposals that tell the diagnosis from `other`, or else every short one that
// could.
fn expect_tested(found: Diagnosis, proposals: [Problem], other: Faults, count: Int, like: [Entry]) {
  differs = proposals.count(problem => problem.answer(other) != problem.answer(found.method))
  if differs >= count { return }

  for problem in short_problems(like) {
    suspected = problem.answer(found.method)
    expect suspected == problem.answer(other)
      or suspected == problem.answer(no_faults)
      or gets_stuck(problem, found.method)
      or proposals.has(problem)
      or found.findings.any(finding => finding.entry.problem == problem)
  }
}

fn expect_enough_proposals(entries: [Entry]) {
  found = diagnosis.diagnose(entries)
  rivals = found.rivals.first_items(4)
  proposals = propose(found, rivals)
  expect proposals.is_empty() == found.method.is_empty()
  expect not proposals.any(problem => gets_stuck(problem, found.method))
  for fault in found.method.list() {
    expect_tested(found, proposals, found.method.minus(fault), 2, found.evidence(fault))
  }

  for rival in rivals { expect_tested(found, proposals, rival, 1, entries) }
}

test "a fault or a rival goes without a problem only if no short one would do" (seed: u32) {
  set_time_limit(120s)
  var rng = random.new(seed)
  size = rng.between(1, 12)
  expect_enough_proposals(random_page(edit rng, Operation.all, size))
}

test "on a page of divisions, a fault goes without a problem only if no short one would do" {
  set_time_limit(120s)
  base: Base = each(8, 10)
  var rng = random.new(base)
  problems = List.filled_by(30, _ => random_problem(edit rng, :divide, 5, base))
  for method in Fault.all.map(fault => Faults.of([fault])) {
    expect_enough_proposals(problems.map(problem => Entry {
      line_number: 1,
      problem,
      written: problem.answer(method),
    }))
  }
}

test "a fault that only shows once the pupil is stuck gets no problem" {
  entries = page.parse("2000 - 112 = 10221\n2201 - 100 = 2101\n211 - 2 = 112", 3)
  found = diagnosis.diagnose(entries)
  expect found.method.list() == [:borrows_from_leftmost, :zero_becomes_ten]
  expect propose(found, []).size == 2
  expect_enough_proposals(entries)
}

test "what no division can test is tested by a subtraction" {
  // In a division, a repeated digit is always too large for the one above it.
  found = diagnosis.diagnose(page.parse("100 / 60 = 1 r 220", 8))
  expect found.method.list() == [:repeats_bottom_digit]
  expect propose(found, []).map(problem => problem.operation) == [:subtract, :subtract]

  // So it leaves 0 for a pupil who never borrows, just as if they had stopped at the blank.
  tied = diagnosis.diagnose(page.parse("11940 / 4 = 2235", 10))
  expect tied.rivals == [Faults.of([:zero_instead_of_borrow, :repeats_bottom_digit])]
  expect propose(tied, tied.rivals)
    .any(problem => tells_apart(problem, tied.method, tied.rivals[0]))
}

test "a page that has all the short problems gets longer ones" {
  var text = ""
  for top in 10..100 {
    for bottom in 1..=top {
      text.add("{top} - {bottom} = {top / 10 - bottom / 10}{(top % 10 - bottom % 10).abs()}\n")
    }
  }

  expect propose(diagnosis.diagnose(page.parse(text, 10)), []).map(problem => problem.top.size)
    == [3, 3]
}

test "a fault that only shows under a leading 1 gets its problems in a large base" {
  method = Faults.of([:borrows_from_leftmost, :borrow_stops_at_zero])
  expect invent(
    :subtract,
    1_000_000,
    Goal.between(method, method.minus(:borrow_stops_at_zero)),
    Set(),
  ) is not none
}

// Works the problem with every choice of the rival's habits, and doesn't ask the code under test.
fn could_write(
  rival: [Fault],
  problem: Problem,
  suspected: problems.Answer,
  chosen: Faults,
) -> Bool {
  habit = rival.first() else return problem.answer(chosen) == suspected
  could_write(rival[1..], problem, suspected, chosen)
    or (chosen.list().all(other => other.step != habit.step)
      and could_write(rival[1..], problem, suspected, chosen.plus(habit)))
}

fn tests_rival(proposal: Proposal, rival: Faults) -> Bool {
  not could_write(
    rival.list(),
    proposal.problem,
    proposal.problem.answer(proposal.method),
    no_faults,
  )
}

fn would_do(proposal: Proposal, found: Habits) -> Bool {
  Proposal { problem, habit, method } = proposal
  others = found.set.list().filter(other => other != habit)
  problem.answer(method) != problem.answer(no_faults)
    and problem.answer(method) != problem.answer(method.minus(habit))
    and not could_write(others, problem, problem.answer(method), no_faults)
    and not gets_stuck(problem, method)
    and found.findings.all(finding => finding.entry.problem != problem)
}

fn expect_proposals_for_habits(entries: [Entry], count: Size) {
  found = habits.find(entries)
  rivals = found.rivals.first_items(4)
  (own, proposals) =
    (propose_for_habits(found, count, []), propose_for_habits(found, count, rivals))
  set_problems = Set.of(proposals.map(proposal => proposal.problem))
  expect set_problems.size == proposals.size and proposals[..own.size] == own
  for at, proposal in proposals {
    expect would_do(proposal, found) and proposal.problem.top.size <= 8
    expect proposal.problem.base == entries[0].problem.base
    expect some(proposal.method) == found.uses_of(proposal.habit)[0].explanation
    for rival in rivals { expect proposal.tests(rival) == tests_rival(proposal, rival) }

    // Each extra problem is the first to test some rival.
    expect at < own.size or rivals.any(rival => {
      proposals.find_where(each => tests_rival(each, rival)) == some(at)
    })
  }

  for habit in found.set.list() {
    given = own.count(proposal => proposal.habit == habit)
    expect given <= count
    for problem in short_problems(found.uses_of(habit).map(finding => finding.entry)) {
      spare = Proposal { problem, habit, method: found.example_method(habit) }
      if set_problems.has(problem) { continue }
      if given < count { expect not would_do(spare, found) }
      for rival in rivals.filter(rival => not proposals.any(each => tests_rival(each, rival))) {
        expect not (tests_rival(spare, rival) and would_do(spare, found))
      }
    }
  }
}

test "a habit or its rival goes without a problem only if no short one would do" (seed: u32) {
  set_time_limit(120s)
  var rng = random.new(seed)
  (size, count) = (rng.between(4, 24), rng.between(1, 10))
  expect_proposals_for_habits(random_habits_page(edit rng, Operation.all, size), count)
}

// Returns two answers that the habit gets wrong, and that the other fault doesn't give.
fn own_answers(habit: Faults, other: Faults, problems: [Problem]) -> List<Entry> {
  problems
    .filter(problem => tells_apart(problem, habit, other))
    .first_items(2)
    .map(problem => Entry { line_number: 1, problem, written: problem.answer(habit) })
}

// Few drawn pages have two such habits.
test "two habits that can give the same wrong answer get problems if short ones would do" {
  set_time_limit(120s)
  operation = each(Operation.all)
  var rng = random.new(1)
  problems = List.filled_by(60, _ => random_problem(edit rng, operation, 4, 10))
  singles = Faults.of_family(operation.family).list().map(fault => Faults.of([fault]))
  for at, first in singles {
    for second in singles[at + 1..] {
      are_alike = problems.any(problem => {
        answer = problem.answer(first)
        answer == problem.answer(second) and answer != problem.answer(no_faults)
      })

      if not are_alike { continue }
      entries = own_answers(first, second, problems) + own_answers(second, first, problems)
      expect_proposals_for_habits(entries, 4)
    }
  }
}

test "a rival that the habit's own problems don't test gets one more" {
  entries = page.parse("60 - 27 = 47\n52 - 17 = 35\n400 - 123 = 323", 10)
  found = habits.find(entries)
  proposals = propose_for_habits(found, 4, found.rivals)
  expect proposals.map(proposal => proposal.tests(found.rivals[0]))
    == [false, false, false, false, true]
  expect_proposals_for_habits(entries, 4)
}

test "a habit's problems are worked with all the habits of its example" {
  entries = page.parse("27 x 5 = 105\n48 x 3 = 124\n36 x 24 = 186\n21 x 13 = 84", 10)
  expect propose_for_habits(habits.find(entries), 1, []).map(proposal => proposal.method.list())
    == [[:times_drops_carry], [:times_drops_carry, :forgets_shift]]
  expect_proposals_for_habits(entries, 10)
}
