// Column addition, of two numbers or of a long multiplication's rows.
import ./carrying { Carried, CarryFaults, put_down, put_down_all }
import ./fault_sets { Faults }
import ./place_value { Base, Digit, is_in_base, stands_for, value, value_below }
import ./pupils { Pupil }
import ./rulebook

const carry_faults = CarryFaults {
  drops: :drops_carry,
  writes_whole: :writes_whole_sum,
  swaps: :swaps_carry,
}

// The total of the digits in each column, before anything is carried.
pub type Columns { pub readonly totals: List<Size> = [] }

pub fn Columns.new() -> Columns { Columns {} }

pub spec fn Columns.total(self, base: Int) -> Int { value(@totals, base) }

// Writes a row under the others, with its units in the column `shift`.
pub fn Columns.add_row(edit self, digits: [Digit], shift: Size) {
  claim every base: Base {
    @total(base) == (old self).total(base) + value(digits, base) * base.power(shift)
  }

  claim @totals == rulebook.with_row(old @totals, digits, shift)

  @totals.grow_to(shift + digits.size, 0)
  prove every base: Base { @total(base) == (old self).total(base) } by {
    place_value.zeros_in_front(old @totals, @totals, base)
  }

  for column, digit in digits {
    spec before = @totals
    @totals[shift + column] += digit
    prove every base: Base {
      @total(base)
        == (old self).total(base) + value_below(digits, column + 1, base) * base.power(shift)
    } by {
      place_value.one_column_differs(before, @totals, shift + column, base)
      place_value.next_column(digits, column, base)
      power_of_sum(base, shift, column)
    }
  }
}

pub fn Columns.add_up(self, base: Base, edit pupil: Pupil) -> Carried {
  claim pupil.is_faultless() == (old pupil).is_faultless()
  claim if pupil.is_faultless() { stands_for(result.digits, @total(base), base) }
  claim pupil.went_on_from(old pupil, :adding)
  claim every method: Faults {
    if pupil.is_like(method) { result.digits == rulebook.total(@totals, base, method) }
  }

  // Above base 36, no whole sum is split up, or pushed out of its column by another.
  spec is_kept_whole = base > 36
    and (old pupil).follows().has(:writes_whole_sum)
    and not (old pupil).follows().has(:drops_last_carry)
    and every total in @totals { total <= 999_999 }
  claim if is_kept_whole { result.digits == @totals }

  working_base = pupil.working_base(base, :carries_at_ten)
  var sum = Carried { base: working_base }, carry = 0
  for column, total in @totals {
    invariant carry >= 0 and pupil.is_faultless() == (old pupil).is_faultless()
    invariant if pupil.is_faultless() {
      carrying.is_on_track(
        sum.digits,
        carry,
        column,
        @totals.size,
        value_below(@totals, column, base),
        base,
      )
    }

    invariant every method: Faults {
      so_far = rulebook.added_up(@totals, column, working_base, method)
      if pupil.is_like(method) {
        working_base == rulebook.working_base(base, :carries_at_ten, method)
          and sum.digits == so_far.digits
          and carry == so_far.carry
      }
    }

    proof place_value.next_column(@totals, column, base)
    proof place_value.pushed(sum.digits, (total + carry) % base, base)
    sum.carries.push(carry)
    amount = total + carry
    if column < @totals.size - 1 {
      next = put_down(edit sum.digits, amount, working_base, carry_faults, edit pupil)
      is_reused = next == 0 and carry > 0 and pupil.does(:keeps_carrying)
      if not is_reused { carry = next }
    } else if amount >= working_base and pupil.does(:drops_last_carry) {
      sum.digits.push(amount % working_base)
    } else {
      put_down_all(edit sum.digits, amount, working_base, carry_faults, edit pupil)
    }
  }

  sum
}

// Each shift is the column that the number's units were written in.
pub data Addition { top_shift: Size, bottom_shift: Size, sum: Carried }

pub fn add(top: [Digit], bottom: [Digit], base: Base, edit pupil: Pupil) -> Addition {
  claim if (old pupil).is_faultless() {
    stands_for(result.sum.digits, value(top, base) + value(bottom, base), base)
  }

  claim pupil.went_on_from(old pupil, :adding)
  claim every method: Faults {
    if pupil.is_like(method) { result.sum.digits == rulebook.sum(top, bottom, base, method) }
  }

  var top_shift = 0, bottom_shift = 0
  if top.size != bottom.size and pupil.does(:adds_left_aligned) {
    width = max(top.size, bottom.size)
    (top_shift, bottom_shift) = (width - top.size, width - bottom.size)
  }

  var columns = Columns()
  columns.add_row(top, top_shift)
  columns.add_row(bottom, bottom_shift)
  Addition { top_shift, bottom_shift, sum: columns.add_up(base, edit pupil) }
}
