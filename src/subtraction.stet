// Column subtraction by borrowing, alone or as a step of a long division.
import ./fault_sets { Faults }
import ./faults { Fault }
import ./place_value { Base, Digit, Digits, digit_at, is_in_base, stands_for, value, value_below }
import ./pupils { Pupil }
import ./rulebook { Column }

// What a top digit has become, as a pupil marks it. `has_ten` is the small 1 in front of it.
pub data Regrouped { digit: Digit, has_ten: Bool = false }

pub data Subtraction {
  bottom_shift: Size,  // the column that the bottom number's units were written in
  tops: List<Regrouped> = [],
  digits: Digits = [],
  has_run_out: Bool = false,  // whether the pupil borrowed from beyond the leftmost column
}

pub spec fn can_subtract(top: [Int], bottom: [Int], base: Int) -> Bool {
  is_in_base(top, base) and is_in_base(bottom, base) and value(top, base) >= value(bottom, base)
}

// Sets the numbers out as the pupil would, and subtracts.
pub fn subtract(top: [Digit], bottom: [Digit], base: Base, edit pupil: Pupil) -> Subtraction {
  claim if (old pupil).is_faultless() and can_subtract(top, bottom, base) {
    stands_for(result.digits, value(top, base) - value(bottom, base), base)
  }

  claim pupil.went_on_from(old pupil, :subtracting)
  claim every method: Faults {
    if pupil.is_like(method) {
      result.digits == rulebook.difference(top, bottom, base, method)
    }
  }

  is_shifted = top.size > bottom.size and pupil.does(:subtracts_left_aligned)
  take_away(top, bottom, if is_shifted { top.size - bottom.size } else { 0 }, base, edit pupil)
}

// A fault can leave a borrow that no digit pays for. That's dropped, as it would be on paper.
pub fn take_away(
  top: [Digit],
  bottom: [Digit],
  bottom_shift: Size,
  base: Base,
  edit pupil: Pupil,
) -> Subtraction {
  claim pupil.is_faultless() == (old pupil).is_faultless()
  claim if pupil.is_faultless() and bottom_shift == 0 and can_subtract(top, bottom, base) {
    stands_for(result.digits, value(top, base) - value(bottom, base), base)
  }

  claim pupil.went_on_from(old pupil, :subtracting)
  claim every method: Faults {
    if pupil.is_like(method) {
      result.digits == rulebook.take_away(top, bottom, bottom_shift, base, method)
    }
  }

  spec is_correct = pupil.is_faultless() and bottom_shift == 0 and can_subtract(top, bottom, base)
  bottom_end = bottom_shift + bottom.size
  width = max(top.size, bottom_end)
  var working = Subtraction { bottom_shift }, owed: Size = 0
  for column in 0..width {
    invariant pupil.is_faultless() == (old pupil).is_faultless()
    invariant if is_correct {
      owed <= 1 and working.digits.size == column and is_in_base(working.digits, base)
    }

    invariant if is_correct { is_on_track(top, bottom, working.digits, owed, base) }
    invariant every method: Faults {
      so_far = rulebook.taken_away(top, bottom, bottom_shift, column, base, method)
      if pupil.is_like(method) {
        working.digits == so_far.digits
          and owed == so_far.carry
          and (column <= bottom_end or not method.has(:stops_at_blank))
      }
    }

    spec owed_before = owed
    var below = bottom.get(column - bottom_shift)
    if column >= bottom_end {
      if pupil.does(:stops_at_blank) { break }
      if pupil.does(:repeats_bottom_digit) { below = bottom.last() }
    }

    var above = lend(digit_at(top, column), edit owed, column == width - 1, base, edit pupil)
    if above.has_ten and (below else 0) == 0 {
      // Nothing is taken from this 10, so it's written whole, unless taking 0 leaves 0.
      working.digits.push(0)
      if below is none or not pupil.does(:n_minus_zero_is_zero) { working.digits.push(1) }
    } else {
      digit = column_difference(edit above, below, edit owed, base, edit pupil)
      proof if is_correct {
        one_more_column(top, bottom, working.digits, digit, owed_before, owed, base)
      }

      working.digits.push(digit)
    }

    working.tops.push(above)
    if column == width - 1 { working.has_run_out = above.has_ten or owed > 0 }
  }

  prove if is_correct { owed == 0 } by { place_value.bounded(working.digits, base) }
  working
}

// Whether the digits, less what's owed, are the difference of the columns that they stand in.
spec fn is_on_track(top: [Int], bottom: [Int], digits: [Int], owed: Int, base: Int) -> Bool {
  opaque
  value(digits, base) - owed * base.power(digits.size)
    == value_below(top, digits.size, base) - value_below(bottom, digits.size, base)
}

proof fn one_more_column(
  top: [Int],
  bottom: [Int],
  digits: [Int],
  digit: Int,
  was_owed: Int,
  owed: Int,
  base: Int,
) {
  require is_on_track(top, bottom, digits, was_owed, base)
  require digit - owed * base
    == (top.get(digits.size) else 0) - (bottom.get(digits.size) else 0) - was_owed
  claim is_on_track(top, bottom, digits + [digit], owed, base)

  place_value.next_column(top, digits.size, base)
  place_value.next_column(bottom, digits.size, base)
  place_value.pushed(digits, digit, base)
}

// Pays for the borrows to the right, and returns what becomes of the digit. What it can't pay stays
// in `owed`, which passes 1 only if a fault has let borrows pile up.
fn lend(
  digit: Digit,
  edit owed: Size,
  is_leftmost: Bool,
  base: Base,
  edit pupil: Pupil,
) -> Regrouped {
  claim if pupil.is_faultless() and old owed <= 1 {
    not result.has_ten
      and if digit < old owed {
        result.digit == base - 1 and owed == 1
      } else {
        result.digit == digit - old owed and owed == 0
      }
  }

  // Unless a fault is about lending, no borrow is lost: the digit gives one for each, and gets a
  // ten for each that it passes on.
  claim if every fault: Fault {
    if pupil.follows().has(fault) { fault.step is not :lender | :zero_lender }
  } {
    ten = rulebook.working_base(base, :borrows_ten, pupil.follows())
    result.digit == digit - old owed + owed * ten
  }

  claim pupil.went_on_from(old pupil, :subtracting)
  claim every method: Faults {
    if pupil.is_like(method) {
      rulebook.lend(digit, old owed, is_leftmost, base, method)
        == Column { digit: result.digit, has_ten: result.has_ten, owed }
    }
  }

  if owed == 0 { return Regrouped { digit } }
  if not is_leftmost and pupil.does(:borrows_from_leftmost) { return Regrouped { digit } }

  paid = min(digit, owed)
  owed -= paid
  if owed == 0 { return Regrouped { digit: digit - paid } }

  // The digit is down to 0, so it has to borrow before it can lend.
  if pupil.does(:borrow_skips_zero) { return Regrouped { digit: 0 } }
  if pupil.does(:borrow_stops_at_zero) {
    owed = 0
    return Regrouped { digit: 0 }
  }

  if pupil.does(:zero_becomes_ten) {
    owed = 1
    return Regrouped { digit: 0, has_ten: true }
  }

  ten = pupil.working_base(base, :borrows_ten)
  (borrowed, kept) = (owed.ceil_div(ten), (-owed).floor_mod(ten))
  owed = if pupil.does(:forgets_borrow_across_zero) { 0 } else { borrowed }
  Regrouped { digit: kept }
}

// Returns the digit that the pupil writes, after borrowing if they do. `below` is none for a blank.
fn column_difference(
  edit above: Regrouped,
  below: Digit?,
  edit owed: Size,
  base: Base,
  edit pupil: Pupil,
) -> Digit {
  spec short_by = (below else 0) - (old above).digit
  claim if pupil.is_faultless() and not (old above).has_ten and short_by <= base {
    if short_by > 0 {
      result == base - short_by and owed == old owed + 1
    } else {
      result == -short_by and owed == old owed
    }
  }

  claim pupil.went_on_from(old pupil, :subtracting)
  claim every method: Faults {
    before = Column { digit: (old above).digit, has_ten: (old above).has_ten, owed: old owed }
    if pupil.is_like(method) {
      rulebook.column_difference(before, below, base, method) == Column { digit: result, owed }
    }
  }

  (top, bottom) = (above.digit, below else 0)
  if not above.has_ten {
    if below == some(0) and top > 0 and pupil.does(:n_minus_zero_is_zero) { return 0 }
    if top >= bottom { return top - bottom }

    if top == 0 and pupil.does(:zero_minus_n_is_n) { return bottom }
    if top == 0 and pupil.does(:zero_minus_n_is_zero) { return 0 }
    if pupil.does(:smaller_from_larger) { return bottom - top }
    if pupil.does(:zero_instead_of_borrow) { return 0 }

    above.has_ten = true
    if not pupil.does(:forgets_borrow) { owed += 1 }
  }

  // Above base ten, a borrowed ten may not be enough. The pupil then takes smaller from larger.
  (top + pupil.working_base(base, :borrows_ten) - bottom).abs()
}
