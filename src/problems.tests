import big
import random
import ./fault_sets { no_faults }
import ./faults { Fault }
import ./helpers { number, random_base, random_method, random_problem }

test "a problem that has no answer is refused" {
  expect Problem(number("19"), :add, number("1"), 8) fails Impossible.digit_too_large
  expect Problem(number("1"), :add, number("8"), 8) fails Impossible.digit_too_large
  expect Problem(number("99"), :subtract, number("100"), 10) fails Impossible.below_zero
  expect Problem(number("5"), :divide, number("0"), 10) fails Impossible.zero_divisor
  expect Problem(number("7"), :subtract, number("7"), 10).answer(no_faults).text(10) == "0"
  expect Problem(number("0"), :divide, number("7"), 10).answer(no_faults).text(10) == "0"
  expect Problem(number("5"), :divide, number("7"), 10).answer(no_faults).text(10) == "0 r 5"
}

fn big_value(digits: Digits, base: Base) -> big.Nat {
  var value = big.Nat.zero()
  for digit in reverse digits {
    expect digit < base
    value = value.mul(big.Nat.from_u64(u64(base))).add(big.Nat.from_u64(u64(digit)))
  }

  value
}

test "with no faults, long problems agree with the library's big integers" (
  seed: u32,
  base: Base,
  operation: Operation,
) {
  var rng = random.new(seed)
  problem = random_problem(edit rng, operation, 40, base)
  (top, bottom) = (big_value(problem.top, base), big_value(problem.bottom, base))
  answer = problem.answer(no_faults)
  (whole, remainder) = (big_value(answer.digits, base), big_value(answer.remainder, base))
  if operation is not :divide { expect remainder.is_zero() }
  match operation {
    :add => expect whole == top.add(bottom)
    :subtract => expect some(whole) == top.checked_sub(bottom)
    :multiply => expect whole == top.mul(bottom)
    :divide => expect some(big.NatDivision { quotient: whole, remainder }) == top.div_rem(bottom)
  }
}

test "any method gives an answer that can be typed back in" (seed: u32, operation: Operation) {
  var rng = random.new(seed)
  for _ in 0..20 {
    base = random_base(edit rng)
    problem = random_problem(edit rng, operation, 12, base)
    answer = problem.answer(random_method(edit rng, 2))
    expect numerals.parse(spell(answer.digits, base), base) == some(answer.digits)
    expect numerals.parse(spell(answer.remainder, base), base) == some(answer.remainder)
  }
}

// The search diagnoses each family by itself, which is only right while this holds.
test "each fault acts in exactly one family" {
  var rng = random.new(1), asked = [no_faults; 2]
  for _ in 0..500 {
    for operation in Operation.all {
      base = random_base(edit rng)
      var pupil = Pupil(random_method(edit rng, 4))
      _ = random_problem(edit rng, operation, 4, base).work(edit pupil)
      edit seen = asked[Int(operation.family)]
      for fault in pupil.asked.list() { seen = seen.plus(fault) }
    }
  }

  for fault in Fault.all { expect asked[0].has(fault) != asked[1].has(fault) }
}
