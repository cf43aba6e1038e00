import ./helpers { random_base, random_method, random_problem }

test "every fault has a problem that shows it, in a small base or a large one" {
  set_time_limit(120s)
  base: Base = each(2, 3, 8, 10, 16, 60, 999_999)
  for fault in Fault.all {
    is_decimal_habit = fault is :carries_at_ten | :borrows_ten | :times_carries_at_ten
    is_found = Operation.all.any(
      operation => invent(operation, base, Faults.of([fault]), no_faults, Set()) is not none
    )

    // In base 2, a product of digits never carries, and in base 10, the decimal habits are right.
    is_idle = (base == 10 and is_decimal_habit)
      or (base == 2 and (fault.step is :product_carry or fault is :zero_swallows_carry))
    expect (fault, is_found) == (fault, not is_idle)
  }
}

test "each proposal is new, and is answered wrongly by the suspected method" (seed: u32) {
  set_time_limit(120s)
  var rng = random.new(seed)
  (base, method) = (random_base(edit rng), random_method(edit rng, 6))
  var entries = List<Entry>()
  for at in 0..8 {
    problem = random_problem(edit rng, Operation.all[at % 4], 4, base)
    entries.push(Entry { line_number: at + 1, problem, written: problem.answer(method) })
  }

  found = diagnosis.diagnose(entries)
  proposals = propose(found, found.rivals.first_items(3))
  expect proposals.is_empty() == found.method.is_empty()
  expect Set.of(proposals).size == proposals.size
  for problem in proposals {
    expect problem.answer(found.method) != problem.answer(no_faults)
    expect problem.base == base and entries.all(entry => entry.problem != problem)
  }
}

test "each fault is tested twice, and each rival is told apart" {
  found = diagnosis.diagnose(page.parse("904 - 237 = 677\n48 + 37 = 715", 10))
  proposals = propose(found, found.rivals)
  expect found.rivals == [Faults.of([:writes_whole_sum, :zero_becomes_ten])]
  for rival in found.rivals {
    expect proposals.any(problem => problem.answer(rival) != problem.answer(found.method))
  }

  for fault in found.method.list() {
    without = found.method.minus(fault)
    expect proposals.count(problem => problem.answer(without) != problem.answer(found.method)) >= 2
  }
}

test "no proposal leaves the pupil to borrow from beyond the leftmost digit" {
  method = Faults.of([:subtracts_left_aligned])
  expect borrows_from_nothing(page.parse_problem("60 - 7", 10), method)
  expect not borrows_from_nothing(page.parse_problem("80 - 7", 10), method)
  expect not borrows_from_nothing(example(:subtracts_left_aligned), method)
}
