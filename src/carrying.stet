// Putting down a digit and carrying the rest, which adding and multiplying have in common.
import ./faults { Fault, Pupil }
import ./numerals { Base, Digits, write_amount }

// A line of digits that was worked from the right, and what was carried into each column.
pub data Carried { digits: Digits = [], carries: List<Int> = [] }

// The faults that stand for each way to get the step wrong.
pub data CarryFaults { drops: Fault, writes_whole: Fault, swaps: Fault }

// Writes what the pupil puts down for a column's amount, and returns what they carry.
pub fn put_down(
  edit digits: Digits,
  amount: Int,
  base: Base,
  ways: CarryFaults,
  edit pupil: Pupil,
) -> Int {
  require amount >= 0

  if amount < base {
    digits.push(amount)
    return 0
  }

  if pupil.does(ways.writes_whole) {
    write_amount(edit digits, amount, base)
    return 0
  }

  (tens, units) = (amount / base, amount % base)
  if pupil.does(ways.swaps) {
    write_amount(edit digits, tens, base)
    return units
  }

  digits.push(units)
  if pupil.does(ways.drops) { 0 } else { tens }
}
