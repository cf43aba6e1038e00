// Column addition, of two numbers or of a long multiplication's rows.
import ./carrying { Carried, CarryFaults, put_down }
import ./faults { Pupil }
import ./numerals { Base, Digit, write_amount }

const carry_faults = CarryFaults {
  drops: :drops_carry,
  writes_whole: :writes_whole_sum,
  swaps: :swaps_carry,
}

// The total of the digits in each column, before anything is carried.
pub type Columns { totals: List<Int> = [] }

pub fn Columns.new() -> Columns { Columns {} }

// Writes a row under the others, with its units in the column `shift`.
pub fn Columns.add_row(edit self, digits: [Digit], shift: Size) {
  @totals.grow_to(shift + digits.size, 0)
  for column, digit in digits { @totals[shift + column] += digit }
}

pub fn Columns.add_up(self, base: Base, edit pupil: Pupil) -> Carried {
  working_base = pupil.working_base(base, :carries_at_ten)
  var sum = Carried {}, carry = 0
  for column, total in @totals {
    sum.carries.push(carry)
    amount = total + carry
    if column < @totals.size - 1 {
      next = put_down(edit sum.digits, amount, working_base, carry_faults, edit pupil)
      is_reused = next == 0 and carry > 0 and pupil.does(:keeps_carrying)
      if not is_reused { carry = next }
    } else if amount >= working_base and pupil.does(:drops_last_carry) {
      sum.digits.push(amount % working_base)
    } else {
      write_amount(edit sum.digits, amount, working_base)
    }
  }

  sum
}

// Each shift is the column that the number's units were written in.
pub data Addition { top_shift: Size, bottom_shift: Size, sum: Carried }

pub fn add(top: [Digit], bottom: [Digit], base: Base, edit pupil: Pupil) -> Addition {
  var top_shift = 0, bottom_shift = 0
  if top.size != bottom.size and pupil.does(:adds_left_aligned) {
    width = max(top.size, bottom.size)
    (top_shift, bottom_shift) = (width - top.size, width - bottom.size)
  }

  var columns = Columns()
  columns.add_row(top, top_shift)
  columns.add_row(bottom, bottom_shift)
  Addition { top_shift, bottom_shift, sum: columns.add_up(base, edit pupil) }
}
