// The faulty steps that can be swapped into the written methods.

// Multiplying uses adding, and dividing uses subtracting, but no fault acts in both families.
pub type Family = adding | subtracting

// A point in a written method at which a pupil follows one rule: the right one, or a faulty one.
pub table Step       | family: Family {
  line_up_sum        | :adding
  sum_base           | :adding
  sum_carry          | :adding
  used_carry         | :adding
  last_carry         | :adding
  line_up_difference | :subtracting
  borrow_base        | :subtracting
  top_too_small      | :subtracting
  lender             | :subtracting
  zero_lender        | :subtracting
  zero_on_top        | :subtracting
  zero_below         | :subtracting
  blank_below        | :subtracting
  product_carry      | :adding
  zero_factor        | :adding
  rows               | :adding
  row_shift          | :adding
  quotient_zero      | :subtracting
  leftover           | :subtracting
  small_part         | :subtracting
  quotient_order     | :subtracting
  remainder          | :subtracting
}

pub table Fault              | step: Step          | rule: Str {
  adds_left_aligned          | :line_up_sum        | "lines up the numbers to add by their first digits"
  carries_at_ten             | :sum_base           | "adds as if in decimal, and carries at ten"
  drops_carry                | :sum_carry          | "writes the units of a column's sum, and forgets the carry"
  writes_whole_sum           | :sum_carry          | "writes the whole of a column's sum in the answer"
  swaps_carry                | :sum_carry          | "writes the tens of a column's sum, and carries the units"
  keeps_carrying             | :used_carry         | "adds a carry again in every later column"
  drops_last_carry           | :last_carry         | "writes only the units of the last column's sum"
  subtracts_left_aligned     | :line_up_difference | "lines up the numbers to subtract by their first digits"
  borrows_ten                | :borrow_base        | "borrows as if in decimal, and gets ten"
  smaller_from_larger        | :top_too_small      | "takes the smaller digit from the larger, and never borrows"
  zero_instead_of_borrow     | :top_too_small      | "writes 0 where a column needs a borrow"
  forgets_borrow             | :lender             | "borrows, but takes nothing from the next column"
  borrows_from_leftmost      | :lender             | "takes every borrow from the leftmost digit"
  forgets_borrow_across_zero | :zero_lender        | "turns a 0 into the highest digit to borrow, but takes nothing from beyond it"
  borrow_stops_at_zero       | :zero_lender        | "gives up on a borrow from a 0, and changes no digit"
  borrow_skips_zero          | :zero_lender        | "borrows from beyond a 0, and leaves the 0 as it is"
  zero_becomes_ten           | :zero_lender        | "turns a 0 into 10 to borrow, and doesn't take one from it"
  zero_minus_n_is_n          | :zero_on_top        | "writes the bottom digit where the top one is 0"
  zero_minus_n_is_zero       | :zero_on_top        | "writes 0 where the top digit is 0"
  n_minus_zero_is_zero       | :zero_below         | "writes 0 where the bottom digit is 0"
  stops_at_blank             | :blank_below        | "stops when the bottom number runs out"
  repeats_bottom_digit       | :blank_below        | "takes the bottom number's first digit from each column left of it"
  times_drops_carry          | :product_carry      | "writes the units of a digit's product, and forgets the carry"
  times_writes_whole         | :product_carry      | "writes the whole of a digit's product in the row"
  times_swaps_carry          | :product_carry      | "writes the tens of a digit's product, and carries the units"
  adds_carry_first           | :product_carry      | "adds the carry to the next digit before multiplying it"
  times_carries_at_ten       | :product_carry      | "multiplies as if in decimal, and carries at ten"
  times_zero_is_n            | :zero_factor        | "thinks that a digit times 0 is that digit"
  zero_swallows_carry        | :zero_factor        | "leaves out the carry where the top digit is 0"
  multiplies_by_units_only   | :rows               | "stops after the row for the bottom number's units"
  multiplies_down_columns    | :rows               | "multiplies each top digit only by the nearest digit below it"
  forgets_shift              | :row_shift          | "doesn't move the rows to the left"
  shifts_once                | :row_shift          | "moves every later row just one place to the left"
  zero_row_not_shifted       | :row_shift          | "skips a 0 in the bottom number without moving a place for it"
  skips_quotient_zeros       | :quotient_zero      | "writes nothing in the quotient when the divisor doesn't go"
  drops_last_zero            | :quotient_zero      | "leaves out a 0 at the end of the quotient"
  forgets_leftover           | :leftover           | "doesn't bring what's left of a subtraction along to the next digit"
  discards_small_part        | :small_part         | "throws away a part that the divisor doesn't go into"
  quotient_backwards         | :quotient_order     | "writes the quotient from right to left"
  drops_remainder            | :remainder          | "leaves out the remainder"
  remainder_as_digits        | :remainder          | "writes the remainder as more digits of the quotient"
}

// The name that the user sees and types.
pub fn Fault.label(self) -> Text { @name.replace("_", "-") }

pub fn Fault.from_label(label: Str) -> Fault? { Fault.from_name(label.replace("-", "_")) }
