// Long multiplication: a row for each digit of the bottom number, and then the rows are added.
import ./addition { Columns }
import ./carrying { Carried, CarryFaults, put_down, put_down_all }
import ./fault_sets { Faults }
import ./place_value { Base, Digit, Digits, stands_for, value, value_below }
import ./pupils { Pupil }
import ./rulebook

const carry_faults = CarryFaults {
  drops: :times_drops_carry,
  writes_whole: :times_writes_whole,
  swaps: :times_swaps_carry,
}

// `shift` is the column that the row's units were written in.
pub data Row { product: Carried, shift: Size }

// A single row isn't added to anything. It stands as the sum, with no carries.
pub data Multiplication { rows: List<Row>, sum: Carried }

pub fn multiply(top: [Digit], bottom: [Digit], base: Base, edit pupil: Pupil) -> Multiplication {
  require not bottom.is_empty()
  claim if (old pupil).is_faultless() {
    stands_for(result.sum.digits, value(top, base) * value(bottom, base), base)
  }

  claim pupil.went_on_from(old pupil, :adding)
  claim every method: Faults {
    if pupil.is_like(method) {
      result.sum.digits == rulebook.product(top, bottom, base, method)
    }
  }

  if bottom.size == 1 or pupil.does(:multiplies_by_units_only) {
    return single_row(times_row(top, bottom[..1], base, edit pupil))
  }

  if pupil.does(:multiplies_down_columns) {
    return single_row(times_row(top, bottom, base, edit pupil))
  }

  var rows = List<Row>(), columns = Columns(), place: Size = 0
  for at, digit in bottom {
    invariant if pupil.is_faultless() {
      place == at
        and rows.size == at
        and columns.total(base) == value(top, base) * value_below(bottom, at, base)
    }

    invariant pupil.went_on_from(old pupil, :adding) and place == rows.size
    invariant every method: Faults {
      so_far = rulebook.rows(top, bottom, at, base, method)
      if pupil.is_like(method) {
        not method.has(:multiplies_by_units_only)
          and not method.has(:multiplies_down_columns)
          and so_far.count == place
          and so_far.totals == columns.totals
          and (place == 0 or so_far.latest == rows[place - 1].product.digits)
      }
    }

    proof place_value.next_column(bottom, at, base)
    if digit == 0 and pupil.does(:zero_row_not_shifted) { continue }
    row = Row {
      product: times_row(top, bottom[at..at + 1], base, edit pupil),
      shift: shift_for(place, edit pupil),
    }

    columns.add_row(row.product.digits, row.shift)
    rows.push(row)
    place += 1
  }

  if rows is [only] { return single_row(only.product) }
  Multiplication { rows, sum: columns.add_up(base, edit pupil) }
}

fn single_row(take product: Carried) -> Multiplication {
  Multiplication { sum: Carried { ..product, carries: [] }, rows: [Row { product, shift: 0 }] }
}

fn shift_for(place: Size, edit pupil: Pupil) -> Size {
  if place > 0 and pupil.does(:forgets_shift) { return 0 }
  if place > 1 and pupil.does(:shifts_once) { return 1 }
  place
}

// Multiplies each top digit by the nearest of `factors`, which is just one digit in the right
// method.
pub fn times_row(top: [Digit], factors: [Digit], base: Base, edit pupil: Pupil) -> Carried {
  require not factors.is_empty()
  claim pupil.is_faultless() == (old pupil).is_faultless()
  claim if pupil.is_faultless() and factors.size == 1 {
    stands_for(result.digits, value(top, base) * factors[0], base)
  }

  claim pupil.went_on_from(old pupil, :adding)
  claim every method: Faults {
    if pupil.is_like(method) { result.digits == rulebook.row(top, factors, base, method) }
  }

  // Above base 36, no whole product is split up, or pushed out of its column by another.
  spec is_kept_whole = base > 36
    and (old pupil).follows().has(:times_writes_whole)
    and not (old pupil).follows().has(:times_zero_is_n)
    and factors.size == 1
    and every digit in top { digit * factors[0] <= 999_999 }
  claim if is_kept_whole {
    result.digits.size == top.size
      and every column, digit in top { result.digits[column] == digit * factors[0] }
  }

  working_base = pupil.working_base(base, :times_carries_at_ten)
  var row = Carried { base: working_base }, carry = 0
  for column, digit in top {
    invariant carry >= 0 and pupil.is_faultless() == (old pupil).is_faultless()
    invariant if pupil.is_faultless() and factors.size == 1 {
      carrying.is_on_track(
        row.digits,
        carry,
        column,
        top.size,
        value_below(top, column, base) * factors[0],
        base,
      )
    }

    invariant every method: Faults {
      so_far = rulebook.multiplied(top, factors, column, working_base, method)
      if pupil.is_like(method) {
        working_base == rulebook.working_base(base, :times_carries_at_ten, method)
          and row.digits == so_far.digits
          and carry == so_far.carry
      }
    }

    invariant if is_kept_whole {
      carry == 0
        and row.digits.size == column
        and every done in 0..column { row.digits[done] == top[done] * factors[0] }
    }

    row.carries.push(carry)
    amount = column_product(digit, factors[min(column, factors.size - 1)], carry, edit pupil)
    prove if pupil.is_faultless() and factors.size == 1 {
      value(row.digits, base) + amount * base.power(column)
        == value_below(top, column + 1, base) * factors[0]
    } by {
      place_value.next_column(top, column, base)
    }

    proof place_value.pushed(row.digits, amount % base, base)
    if column < top.size - 1 {
      carry = put_down(edit row.digits, amount, working_base, carry_faults, edit pupil)
    } else {
      put_down_all(edit row.digits, amount, working_base, carry_faults, edit pupil)
    }
  }

  row
}

fn column_product(digit: Digit, factor: Digit, carry: Int, edit pupil: Pupil) -> Int {
  claim pupil.is_faultless() == (old pupil).is_faultless()
  claim if pupil.is_faultless() { result == digit * factor + carry }
  claim pupil.went_on_from(old pupil, :adding)
  claim every method: Faults {
    if pupil.is_like(method) {
      result == rulebook.column_product(digit, factor, carry, method)
    }
  }

  if carry > 0 {
    if digit == 0 and pupil.does(:zero_swallows_carry) { return 0 }
    if pupil.does(:adds_carry_first) { return times(digit + carry, factor, edit pupil) }
  }

  times(digit, factor, edit pupil) + carry
}

fn times(a: Int, b: Digit, edit pupil: Pupil) -> Int {
  if (a == 0) != (b == 0) and pupil.does(:times_zero_is_n) { a + b } else { a * b }
}
