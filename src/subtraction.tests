import ./fault_sets { Faults, no_faults }
import ./faults { Fault }
import ./helpers { digits_of, number }
import ./place_value
import ./numerals

fn difference(top: Str, bottom: Str, method: [Fault], base: Base = 10) -> Text {
  var pupil = Pupil(Faults.of(method))
  numerals.spell(subtract(number(top, base), number(bottom, base), base, edit pupil).digits, base)
}

test "with no faults, the difference is exact" (a: u32, b: u32, base: Base) {
  var pupil = Pupil(no_faults)
  working = subtract(digits_of(max(a, b), base), digits_of(min(a, b), base), base, edit pupil)
  expect place_value.trimmed(working.digits) == digits_of(max(a, b) - min(a, b), base)
}

test "each fault gives the answer that a pupil would" {
  expect difference("543", "21", [:subtracts_left_aligned]) == "333"
  expect difference("253", "118", [:smaller_from_larger]) == "145"
  expect difference("42", "16", [:zero_instead_of_borrow]) == "30"
  expect difference("62", "44", [:forgets_borrow]) == "28"
  expect difference("733", "216", [:borrows_from_leftmost]) == "427"
  expect difference("140", "21", [:zero_minus_n_is_n]) == "121"
  expect difference("140", "21", [:zero_minus_n_is_zero]) == "120"
  expect difference("976", "302", [:n_minus_zero_is_zero]) == "604"
  expect difference("439", "4", [:stops_at_blank]) == "5"
  expect difference("4369", "22", [:repeats_bottom_digit]) == "2147"
}

test "each way to borrow from a zero" {
  expect difference("904", "237", []) == "667"
  expect difference("904", "237", [:forgets_borrow_across_zero]) == "767"
  expect difference("904", "237", [:borrow_stops_at_zero]) == "677"
  expect difference("904", "237", [:borrow_skips_zero]) == "577"
  expect difference("904", "7", [:borrow_skips_zero]) == "807"
  expect difference("904", "237", [:zero_becomes_ten]) == "677"
  expect difference("904", "7", [:zero_becomes_ten]) == "8107"
  expect difference("5002", "3", [:forgets_borrow_across_zero]) == "5099"
}

test "borrowing ten in another base" {
  expect difference("52", "17", [:borrows_ten], 8) == "35"
  expect difference("100", "1", [:borrows_ten], 2) == "099"
  expect difference("20", "F", [:borrows_ten], 16) == "15"
  expect difference("2:15", "1:45", [:borrows_ten], 60) == "0:70"
}

test "a digit that has to borrow before it can lend still pays every borrow" {
  // The tens become 9, which is less than A, so the hundreds lend twice.
  expect difference("1000", "A4", [:borrows_ten], 16) == "0896"

  // The leftmost 1 lends four times, and so becomes 0, 9, 8 and 7.
  expect difference("11111", "9999", [:borrows_from_leftmost, :forgets_borrow_across_zero])
    == "72222"
}

test "faults in different steps combine" {
  expect difference("5020", "1347", [:zero_minus_n_is_n, :forgets_borrow]) == "4387"
  expect difference("904", "209", [:zero_becomes_ten, :n_minus_zero_is_zero]) == "605"
}

test "what became of each top digit is kept for the working" {
  var pupil = Pupil(no_faults)
  expect subtract(number("503"), number("127"), 10, edit pupil).tops
    == [Regrouped { digit: 3, has_ten: true }, Regrouped { digit: 9 }, Regrouped { digit: 4 }]
}
