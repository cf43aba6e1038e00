// Putting down a digit and carrying the rest, which adding and multiplying have in common.
import ./fault_sets { Faults }
import ./faults { Fault }
import ./numerals { uses_colons }
import ./place_value { Base, Digits, is_in_base, max_base, value, write_amount }
import ./pupils { Pupil }
import ./rulebook

// A line of digits that was worked from the right, and what was carried into each column.
// `base` is the one that the pupil carried at, which isn't the page's if they work in decimal.
pub data Carried { base: Base, digits: Digits = [], carries: List<Int> = [] }

// The faults that stand for each way to get the step wrong.
pub data CarryFaults { drops: Fault, writes_whole: Fault, swaps: Fault }

// Whether the digits and the carry make up `due`, after `done` of a line's `width` columns. The
// last column writes all of its amount, and so leaves nothing to carry.
pub spec fn is_on_track(
  digits: [Int],
  carry: Int,
  done: Int,
  width: Int,
  due: Int,
  base: Int,
) -> Bool {
  is_in_base(digits, base)
    and if done < width {
      digits.size == done and value(digits, base) + carry * base.power(done) == due
    } else {
      value(digits, base) == due
    }
}

// Writes what the pupil puts down for a column's amount, and returns what they carry.
pub fn put_down(
  edit digits: Digits,
  amount: Int,
  base: Base,
  ways: CarryFaults,
  edit pupil: Pupil,
) -> Int {
  require amount >= 0
  proved require [ways.drops, ways.writes_whole, ways.swaps].all(
    fault => fault.step.family is :adding
  )
  claim result >= 0
  claim pupil.is_faultless() == (old pupil).is_faultless()
  claim if pupil.is_faultless() {
    digits == old digits + [amount % base] and result == amount / base
  }

  claim pupil.went_on_from(old pupil, :adding)
  claim every method: Faults {
    column = rulebook.put_down(amount, base, ways, method)
    if pupil.is_like(method) {
      digits == old digits + column.digits and result == column.carry
    }
  }

  if amount < base {
    digits.push(amount)
    return 0
  }

  if pupil.does(ways.writes_whole) {
    put_down_all(edit digits, amount, base, ways, edit pupil)
    return 0
  }

  (tens, units) = (amount / base, amount % base)
  if pupil.does(ways.swaps) {
    write_amount(edit digits, tens, base)
    return units
  }

  digits.push(units)
  if pupil.does(ways.drops) { 0 } else { tens }
}

// Writes an amount of which nothing is carried, as a line's last is. It's spread over columns,
// unless the pupil writes amounts whole and there's room for it between two colons.
pub fn put_down_all(
  edit digits: Digits,
  amount: Int,
  base: Base,
  ways: CarryFaults,
  edit pupil: Pupil,
) {
  require amount >= 0
  proved require ways.writes_whole.step.family is :adding
  claim pupil.is_faultless() == (old pupil).is_faultless()
  claim value(digits, base) == value(old digits, base) + amount * base.power(old digits.size)
  claim if pupil.is_faultless() and is_in_base(old digits, base) { is_in_base(digits, base) }
  claim pupil.went_on_from(old pupil, :adding)
  claim every method: Faults {
    if pupil.is_like(method) {
      digits == old digits + rulebook.in_full(amount, base, ways.writes_whole, method)
    }
  }

  if uses_colons(base) and base <= amount < max_base and pupil.does(ways.writes_whole) {
    proof place_value.pushed(digits, amount, base)
    digits.push(amount)
  } else {
    write_amount(edit digits, amount, base)
  }
}
