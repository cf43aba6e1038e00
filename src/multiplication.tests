import ./fault_sets { Faults, no_faults }
import ./faults { Fault }
import ./helpers { digits_of, number }
import ./numerals

fn product(top: Str, bottom: Str, method: [Fault], base: Base = 10) -> Text {
  var pupil = Pupil(Faults.of(method))
  numerals.spell(
    multiply(number(top, base), number(bottom, base), base, edit pupil).sum.digits,
    base,
  )
}

test "with no faults, the product is exact" (top: u32, bottom: u16, base: Base) {
  var pupil = Pupil(no_faults)
  working = multiply(digits_of(top, base), digits_of(bottom, base), base, edit pupil)
  expect place_value.trimmed(working.sum.digits) == digits_of(Int(top) * bottom, base)
}

test "each fault in a row gives the answer that a pupil would" {
  expect product("27", "5", [:times_drops_carry]) == "105"
  expect product("27", "5", [:times_writes_whole]) == "1035"
  expect product("27", "5", [:times_swaps_carry]) == "153"
  expect product("27", "5", [:adds_carry_first]) == "255"
  expect product("13", "4", [:times_carries_at_ten], 8) == "52"
  expect product("203", "3", [:times_zero_is_n]) == "639"
  expect product("23", "0", [:times_zero_is_n]) == "23"
  expect product("305", "4", [:zero_swallows_carry]) == "1200"
}

test "each fault in setting out the rows" {
  expect product("23", "12", [:multiplies_by_units_only]) == "46"
  expect product("524", "34", [:multiplies_down_columns]) == "1576"
  expect product("23", "12", [:forgets_shift]) == "69"
  expect product("12", "321", [:shifts_once]) == "612"
  expect product("12", "301", [:zero_row_not_shifted]) == "372"
  expect product("12", "30", [:zero_row_not_shifted]) == "36"
}

test "the rows are added in the pupil's own way" {
  expect product("48", "12", [:drops_carry]) == "476"
  expect product("27", "5", [:drops_carry, :drops_last_carry]) == "135"
}

test "a whole product stays in its column only above base 36, and below a million" {
  expect product("ZZ", "2", [:times_writes_whole], 36) == "1Y1Y"
  expect product("1:25", "5", [:times_writes_whole], 60) == "5:125"
  expect product("1001:1001", "999", [:times_writes_whole], 2000) == "999999:999999"
  expect product("1000:1000", "1000", [:times_writes_whole], 2000) == "500:0000:0500:0000"
}

test "each fault keeps only its own amounts whole" {
  // The rows are 60:125 and 72:150, or else 1:02:05 and 1:14:30.
  expect product("12:25", "6:05", [:times_writes_whole, :writes_whole_sum], 60) == "72:210:125"
  expect product("12:25", "6:05", [:times_writes_whole, :drops_carry], 60) == "1:12:30:05"
  expect product("12:25", "6:05", [:times_writes_whole], 60) == "1:15:32:05"
  expect product("12:25", "5", [:writes_whole_sum], 60) == "1:02:05"
  expect product("59", "59:59", [:writes_whole_sum, :forgets_shift], 60) == "116:02"
}

// This is the largest amount that any fault makes in one column, and it sets `max_base`.
test "a carry that's multiplied again and again fits in the largest base" {
  var pupil = Pupil(Faults.of([:adds_carry_first]))
  highest: Digit = place_value.max_base - 1
  ceiling = highest * highest
  next = column_product(highest, highest, ceiling, edit pupil) / place_value.max_base
  expect next <= ceiling
}
