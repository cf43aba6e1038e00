// The digits that each method comes to, as plain definitions that only proofs use.
//
// The arithmetic is proved to follow these for every method that agrees with the pupil's on the
// faults that it asked about. That's why one working can stand for many methods in the search. So
// a change to what a fault does has to be made here too.
import ./carrying { CarryFaults }
import ./fault_sets { Faults, no_faults }
import ./faults { Fault }
import ./numerals
import ./place_value { Base, in_digits, value, without_front_zeros }
import ./problems { Answer, Problem }

// The digits that have been written so far, and what's carried to the next column or owed by it.
pub spec data Progress { digits: List<Int> = [], carry: Int = 0 }

pub spec fn working_base(base: Base, decimal_fault: Fault, method: Faults) -> Base {
  if method.has(decimal_fault) { numerals.apparent_base(base) } else { base }
}

// The columns that an amount takes up if none of it is carried.
pub spec fn in_full(amount: Int, base: Base, writes_whole: Fault, method: Faults) -> [Int] {
  is_one_column = base > 36 and amount <= 999_999 and method.has(writes_whole)
  if is_one_column { [amount] } else { in_digits(amount, base) }
}

pub spec fn put_down(amount: Int, base: Base, ways: CarryFaults, method: Faults) -> Progress {
  if amount < base or method.has(ways.writes_whole) {
    Progress { digits: in_full(amount, base, ways.writes_whole, method) }
  } else if method.has(ways.swaps) {
    Progress { digits: in_digits(amount / base, base), carry: amount % base }
  } else {
    Progress {
      digits: [amount % base],
      carry: if method.has(ways.drops) { 0 } else { amount / base },
    }
  }
}

// The columns' totals, once a row has been written under them.
pub spec fn with_row(totals: [Int], row: [Int], shift: Int) -> [Int] {
  range_list(0, max(totals.size, shift + row.size))
    .map(column => (totals.get(column) else 0) + (row.get(column - shift) else 0))
}

// The sum after `done` columns, if the pupil carries at `base`.
pub spec fn added_up(totals: [Int], done: Int, base: Base, method: Faults) -> Progress {
  if done <= 0 or done > totals.size { return Progress {} }
  before = added_up(totals, done - 1, base, method)
  amount = totals[done - 1] + before.carry
  if done == totals.size {
    kept = if amount >= base and method.has(:drops_last_carry) { amount % base } else { amount }
    last = in_full(kept, base, :writes_whole_sum, method)
    return Progress { digits: before.digits + last, carry: before.carry }
  }

  ways = CarryFaults { drops: :drops_carry, writes_whole: :writes_whole_sum, swaps: :swaps_carry }
  column = put_down(amount, base, ways, method)
  is_reused = column.carry == 0 and before.carry > 0 and method.has(:keeps_carrying)
  Progress {
    digits: before.digits + column.digits,
    carry: if is_reused { before.carry } else { column.carry },
  }
}

pub spec fn total(totals: [Int], base: Base, method: Faults) -> [Int] {
  added_up(totals, totals.size, working_base(base, :carries_at_ten, method), method).digits
}

pub spec fn sum(top: [Int], bottom: [Int], base: Base, method: Faults) -> [Int] {
  gap = if method.has(:adds_left_aligned) { top.size - bottom.size } else { 0 }
  total(with_row(with_row([], top, max(-gap, 0)), bottom, max(gap, 0)), base, method)
}

pub spec fn column_product(digit: Int, factor: Int, carry: Int, method: Faults) -> Int {
  if carry > 0 and digit == 0 and method.has(:zero_swallows_carry) { return 0 }
  early = if carry > 0 and method.has(:adds_carry_first) { carry } else { 0 }
  top = digit + early
  is_kept = (top == 0 or factor == 0) and method.has(:times_zero_is_n)
  (if is_kept { top + factor } else { top * factor }) + carry - early
}

// A row after `done` columns, if the pupil carries at `base`.
pub spec fn multiplied(
  top: [Int],
  factors: [Int],
  done: Int,
  base: Base,
  method: Faults,
) -> Progress {
  if done <= 0 or done > top.size or factors.is_empty() { return Progress {} }
  before = multiplied(top, factors, done - 1, base, method)
  amount = column_product(top[done - 1], factors[min(done, factors.size) - 1], before.carry, method)
  if done == top.size {
    last = in_full(amount, base, :times_writes_whole, method)
    return Progress { digits: before.digits + last, carry: before.carry }
  }

  ways = CarryFaults {
    drops: :times_drops_carry,
    writes_whole: :times_writes_whole,
    swaps: :times_swaps_carry,
  }

  column = put_down(amount, base, ways, method)
  Progress { digits: before.digits + column.digits, carry: column.carry }
}

pub spec fn row(top: [Int], factors: [Int], base: Base, method: Faults) -> [Int] {
  opaque
  multiplied(
    top,
    factors,
    top.size,
    working_base(base, :times_carries_at_ten, method),
    method,
  ).digits
}

// How many rows have been written, the latest of them, and the totals of their columns.
pub spec data Rows { count: Int = 0, latest: List<Int> = [], totals: List<Int> = [] }

// The rows for the first `done` digits of the bottom number.
pub spec fn rows(top: [Int], bottom: [Int], done: Int, base: Base, method: Faults) -> Rows {
  if done <= 0 or done > bottom.size { return Rows {} }
  before = rows(top, bottom, done - 1, base, method)
  if bottom[done - 1] == 0 and method.has(:zero_row_not_shifted) { return before }

  latest = row(top, bottom[done - 1..done], base, method)
  shift = if method.has(:forgets_shift) {
    0
  } else if method.has(:shifts_once) {
    min(before.count, 1)
  } else {
    before.count
  }

  Rows { count: before.count + 1, latest, totals: with_row(before.totals, latest, shift) }
}

pub spec fn product(top: [Int], bottom: [Int], base: Base, method: Faults) -> [Int] {
  if bottom.size <= 1 or method.has(:multiplies_by_units_only) {
    return row(top, bottom[..min(bottom.size, 1)], base, method)
  }

  if method.has(:multiplies_down_columns) { return row(top, bottom, base, method) }
  written = rows(top, bottom, bottom.size, base, method)
  if written.count == 1 { written.latest } else { total(written.totals, base, method) }
}

// A column of a subtraction: its top digit or the one that's written, and the borrows still owed.
pub spec data Column { digit: Int, has_ten: Bool = false, owed: Int }

pub spec fn lend(digit: Int, owed: Int, is_leftmost: Bool, base: Base, method: Faults) -> Column {
  if not is_leftmost and method.has(:borrows_from_leftmost) { return Column { digit, owed } }
  if owed <= digit { return Column { digit: digit - owed, owed: 0 } }
  if method.has(:borrow_skips_zero) { return Column { digit: 0, owed: owed - digit } }
  if method.has(:borrow_stops_at_zero) { return Column { digit: 0, owed: 0 } }
  if method.has(:zero_becomes_ten) { return Column { digit: 0, has_ten: true, owed: 1 } }

  ten = working_base(base, :borrows_ten, method)
  passed_on = if method.has(:forgets_borrow_across_zero) { 0 } else { (owed - digit).ceil_div(ten) }
  Column { digit: (digit - owed).floor_mod(ten), owed: passed_on }
}

pub spec fn column_difference(above: Column, below: Int?, base: Base, method: Faults) -> Column {
  (top, bottom, owed) = (above.digit, below else 0, above.owed)
  with_ten = (top + working_base(base, :borrows_ten, method) - bottom).abs()
  if above.has_ten { return Column { digit: with_ten, owed } }
  if below == some(0) and method.has(:n_minus_zero_is_zero) { return Column { digit: 0, owed } }
  if top >= bottom { return Column { digit: top - bottom, owed } }
  if top == 0 and method.has(:zero_minus_n_is_n) { return Column { digit: bottom, owed } }
  if top == 0 and method.has(:zero_minus_n_is_zero) { return Column { digit: 0, owed } }
  if method.has(:smaller_from_larger) { return Column { digit: bottom - top, owed } }
  if method.has(:zero_instead_of_borrow) { return Column { digit: 0, owed } }
  Column { digit: with_ten, owed: if method.has(:forgets_borrow) { owed } else { owed + 1 } }
}

// The difference after `done` columns, if the bottom number's units are in the column `shift`.
pub spec fn taken_away(
  top: [Int],
  bottom: [Int],
  shift: Int,
  done: Int,
  base: Base,
  method: Faults,
) -> Progress {
  if done <= 0 { return Progress {} }
  (before, column) = (taken_away(top, bottom, shift, done - 1, base, method), done - 1)
  is_repeated = column >= shift + bottom.size and method.has(:repeats_bottom_digit)
  below = if is_repeated { bottom.last() } else { bottom.get(column - shift) }
  is_leftmost = done == max(top.size, shift + bottom.size)
  above = lend(top.get(column) else 0, before.carry, is_leftmost, base, method)
  if above.has_ten and (below else 0) == 0 {
    is_whole = below is none or not method.has(:n_minus_zero_is_zero)
    ten: List<Int> = if is_whole { [0, 1] } else { [0] }
    return Progress { digits: before.digits + ten, carry: above.owed }
  }

  written = column_difference(above, below, base, method)
  Progress { digits: before.digits + [written.digit], carry: written.owed }
}

pub spec fn take_away(top: [Int], bottom: [Int], shift: Int, base: Base, method: Faults) -> [Int] {
  opaque
  end = shift + bottom.size
  width = if method.has(:stops_at_blank) { end } else { max(top.size, end) }
  taken_away(top, bottom, shift, width, base, method).digits
}

pub spec fn difference(top: [Int], bottom: [Int], base: Base, method: Faults) -> [Int] {
  shift = if method.has(:subtracts_left_aligned) { max(top.size - bottom.size, 0) } else { 0 }
  take_away(top, bottom, shift, base, method)
}

// A whole number, and what's left over from a division.
pub spec data Outcome { digits: List<Int> = [], left: List<Int> = [0] }

pub spec fn times_into(divisor: [Int], part: [Int], base: Base) -> Int {
  opaque
  min(value(part, base) / max(value(divisor, base), 1), base - 1)
}

pub spec fn bring_down(
  before: Outcome,
  digit: Int,
  is_last: Bool,
  divisor: [Int],
  base: Base,
  method: Faults,
) -> Outcome {
  opaque
  part = without_front_zeros([digit] + before.left)
  times = times_into(divisor, part, base)
  if times > 0 {
    left =
      without_front_zeros(take_away(part, row(divisor, [times], base, no_faults), 0, base, method))
    is_lost = not is_last and method.has(:forgets_leftover)
    return Outcome { digits: [times] + before.digits, left: if is_lost { [0] } else { left } }
  }

  if before.digits.is_empty() { return Outcome { left: part } }
  is_left_out = method.has(:skips_quotient_zeros) or (is_last and method.has(:drops_last_zero))
  Outcome {
    digits: if is_left_out { before.digits } else { [0] + before.digits },
    left: if not is_last and method.has(:discards_small_part) { [0] } else { part },
  }
}

// A long division, once the digit in `column` has been brought down.
pub spec fn divided(
  dividend: [Int],
  divisor: [Int],
  column: Int,
  base: Base,
  method: Faults,
) -> Outcome {
  decreases max(dividend.size - column, 0)

  digit = dividend.get(column) else return Outcome {}
  bring_down(
    divided(dividend, divisor, column + 1, base, method),
    digit,
    column == 0,
    divisor,
    base,
    method,
  )
}

pub spec fn division(dividend: [Int], divisor: [Int], base: Base, method: Faults) -> Outcome {
  foot = divided(dividend, divisor, 0, base, method)
  ordered = if method.has(:quotient_backwards) { foot.digits.reversed() } else { foot.digits }
  digits = if ordered.is_empty() { [0] } else { ordered }
  if foot.left.all(digit => digit == 0) or method.has(:drops_remainder) {
    return Outcome { digits }
  }

  if method.has(:remainder_as_digits) { return Outcome { digits: foot.left + digits } }
  Outcome { digits, left: foot.left }
}

pub spec fn outcome(problem: Problem, method: Faults) -> Outcome {
  (top, bottom, base) = (problem.top, problem.bottom, problem.base)
  match problem.operation {
    :add => Outcome { digits: sum(top, bottom, base, method) }
    :subtract => Outcome { digits: difference(top, bottom, base, method) }
    :multiply => Outcome { digits: product(top, bottom, base, method) }
    :divide => division(top, bottom, base, method)
  }
}

// The answer as it's written, with no zeros in front.
pub spec fn answer_by(method: Faults, problem: Problem) -> Outcome {
  opaque
  worked = outcome(problem, method)
  Outcome { digits: without_front_zeros(worked.digits), left: without_front_zeros(worked.left) }
}

pub spec fn gives(method: Faults, problem: Problem, answer: Answer) -> Bool {
  opaque
  answer_by(method, problem) == Outcome { digits: answer.digits, left: answer.remainder }
}
