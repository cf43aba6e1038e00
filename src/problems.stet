// A problem in any of the four operations, and how a method works it.
import ./addition { Addition }
import ./division { Division }
import ./fault_sets { Faults }
import ./faults { Family }
import ./multiplication { Multiplication }
import ./numerals { Style, spell, spells }
import ./place_value {
  Base, Digits, digit_at, holds, is_in_base, is_trimmed, is_zero, stands_for, trimmed, value,
  without_front_zeros,
}
import ./pupils { Pupil }
import ./rulebook
import ./subtraction { Subtraction }

pub table Operation | sign: Str | family: Family {
  add               | "+"       | :adding
  subtract          | "-"       | :subtracting
  multiply          | "x"       | :adding
  divide            | "/"       | :subtracting
}

// A division's dividend is `top`, and its divisor is `bottom`.
pub type Problem {
  pub readonly top: Digits,
  pub readonly operation: Operation,
  pub readonly bottom: Digits,
  pub readonly base: Base,
}
  claim has_answer(@top, @operation, @bottom, @base)
  claim is_trimmed(@top) and is_trimmed(@bottom)

pub spec fn has_answer(top: [Int], operation: Operation, bottom: [Int], base: Int) -> Bool {
  is_in_base(top, base) and is_in_base(bottom, base) and match operation {
    :add | :multiply => true
    :subtract => value(top, base) >= value(bottom, base)
    :divide => value(bottom, base) > 0
  }
}

pub table Impossible | message: Str {
  digit_too_large    | "a digit of the problem is too large for the base"
  below_zero         | "the subtraction goes below zero"
  zero_divisor       | "nothing can be divided by zero"
}

pub fn Problem.new(
  take top: Digits,
  operation: Operation,
  take bottom: Digits,
  base: Base,
) -> Problem {
  claim succeeds == has_answer(old top, operation, old bottom, base)
  claim if succeeds {
    value(result.top, base) == value(old top, base)
      and value(result.bottom, base) == value(old bottom, base)
      and result.operation == operation
      and result.base == base
  }

  claim if succeeds {
    every column: Size {
      digit_at(result.top, column) == digit_at(old top, column)
        and digit_at(result.bottom, column) == digit_at(old bottom, column)
    }
  }

  if top.any(digit => digit >= base) or bottom.any(digit => digit >= base) {
    fail Impossible.digit_too_large
  }

  proof place_value.zero_exactly_if_blank(bottom, base)
  proof place_value.bounded(bottom, base)
  if operation is :subtract and not holds(top, 1, bottom, base) { fail Impossible.below_zero }
  if operation is :divide and is_zero(bottom) { fail Impossible.zero_divisor }
  Problem { top: trimmed(top), operation, bottom: trimmed(bottom), base }
}

// Whether the words are the problem's two numbers, digit for digit, with a word between them.
pub spec fn Problem.is_spelled_by(self, words: [[u8]]) -> Bool {
  words is [top, _, bottom] and spells(top, @top, @base) and spells(bottom, @bottom, @base)
}

pub fn Problem.text(self, style: Style = :plain) -> Text {
  claim @is_spelled_by(result.bytes.parts(' ')) and result.bytes.parts(' ')[1] == @operation.sign
  claim if result.has(',') { style is :commas and @base == 10 }

  "{spell(@top, @base, style)} {@operation.sign} {spell(@bottom, @base, style)}"
}

// Neither number has zeros in front. The remainder is zero unless a division has one.
pub type Answer { pub readonly digits: Digits, pub readonly remainder: Digits }
  claim is_trimmed(@digits) and is_trimmed(@remainder)

pub fn Answer.new(take digits: Digits, take remainder: Digits = [0]) -> Answer {
  claim every column: Size {
    digit_at(result.digits, column) == digit_at(old digits, column)
      and digit_at(result.remainder, column) == digit_at(old remainder, column)
  }

  claim result.digits == without_front_zeros(old digits)
    and result.remainder == without_front_zeros(old remainder)

  Answer { digits: trimmed(digits), remainder: trimmed(remainder) }
}

// Whether the words are the answer, digit for digit. A remainder of zero may be left out.
pub spec fn Answer.is_spelled_by(self, words: [[u8]], base: Base) -> Bool {
  match words {
    [whole] => spells(whole, @digits, base) and @remainder == [0]
    [whole, sign, remainder] => {
      spells(whole, @digits, base) and sign == "r" and spells(remainder, @remainder, base)
    }
    else => false
  }
}

pub fn Answer.text(self, base: Base, style: Style = :plain) -> Text {
  claim @is_spelled_by(result.bytes.parts(' '), base)
  claim if result.has(',') { style is :commas and base == 10 }

  whole = spell(@digits, base, style)
  if is_zero(@remainder) { whole } else { "{whole} r {spell(@remainder, base, style)}" }
}

pub type Working =
  | added(Addition)
  | subtracted(Subtraction)
  | multiplied(Multiplication)
  | divided(Division)

pub fn Problem.work(self, edit pupil: Pupil) -> Working {
  // Every method that agrees with the pupil's on the faults that came up gives this same answer.
  claim every method: Faults {
    if pupil.is_like(method) { rulebook.gives(method, self, result.answer()) }
  }

  // Only the faults of the operation's own family come up.
  claim pupil.went_on_from(old pupil, @operation.family)
  claim if (old pupil).is_faultless() { @is_answered_by(result.answer()) }

  match @operation {
    :add => :added(addition.add(@top, @bottom, @base, edit pupil))
    :subtract => :subtracted(subtraction.subtract(@top, @bottom, @base, edit pupil))
    :multiply => :multiplied(multiplication.multiply(@top, @bottom, @base, edit pupil))
    :divide => :divided(division.divide(@top, @bottom, @base, edit pupil))
  }
}

pub fn Working.answer(self) -> Answer {
  match self {
    :added(working) => Answer(working.sum.digits)
    :subtracted(working) => Answer(working.digits)
    :multiplied(working) => Answer(working.sum.digits)
    :divided(working) => Answer(working.quotient, working.remainder)
  }
}

pub fn Problem.working(self, method: Faults) -> Working {
  var pupil = Pupil(method)
  @work(edit pupil)
}

pub fn Problem.answer(self, method: Faults) -> Answer {
  // With no faults switched on, every working gives the exact answer.
  claim if method.is_empty() { @is_answered_by(result) }
  claim rulebook.gives(method, self, result)

  @working(method).answer()
}

pub spec fn Problem.is_answered_by(self, answer: Answer) -> Bool {
  (top, bottom) = (value(@top, @base), value(@bottom, @base))
  (whole, remainder) = (value(answer.digits, @base), value(answer.remainder, @base))
  is_in_base(answer.digits, @base) and is_in_base(answer.remainder, @base) and match @operation {
    :add => whole == top + bottom and remainder == 0
    :subtract => whole == top - bottom and remainder == 0
    :multiply => whole == top * bottom and remainder == 0
    :divide => whole * bottom + remainder == top and 0 <= remainder < bottom
  }
}

// So to compare an answer's digits with the correct working's is to ask whether it's exact.
pub proof fn one_exact_answer(problem: Problem, a: Answer, b: Answer) {
  require problem.is_answered_by(a), problem.is_answered_by(b)
  claim a == b

  place_value.one_way_to_write(a.digits, b.digits, problem.base)
  place_value.one_way_to_write(a.remainder, b.remainder, problem.base)
}
