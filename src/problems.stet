// A problem in any of the four operations, and how a method works it.
import ./addition { Addition }
import ./division { Division }
import ./faults { Faults, Pupil }
import ./multiplication { Multiplication }
import ./numerals { Base, Digits, holds, is_zero, spell, trimmed }
import ./subtraction { Subtraction }

// Multiplying uses adding, and dividing uses subtracting, but no fault acts in both families.
pub type Family = adding | subtracting

pub table Operation | sign: Str | family: Family {
  add               | "+"       | :adding
  subtract          | "-"       | :subtracting
  multiply          | "x"       | :adding
  divide            | "/"       | :subtracting
}

// A division's dividend is `top`, and its divisor is `bottom`.
pub type Problem {
  pub readonly top: Digits,
  pub readonly operation: Operation,
  pub readonly bottom: Digits,
  pub readonly base: Base,
}

pub table Impossible | message: Str {
  digit_too_large    | "a digit of the problem is too large for the base"
  below_zero         | "the subtraction goes below zero"
  zero_divisor       | "nothing can be divided by zero"
}

pub fn Problem.new(
  take top: Digits,
  operation: Operation,
  take bottom: Digits,
  base: Base,
) -> Problem {
  if top.any(digit => digit >= base) or bottom.any(digit => digit >= base) {
    fail Impossible.digit_too_large
  }

  if operation is :subtract and not holds(top, 1, bottom, base) { fail Impossible.below_zero }
  if operation is :divide and is_zero(bottom) { fail Impossible.zero_divisor }
  Problem { top: trimmed(top), operation, bottom: trimmed(bottom), base }
}

pub fn Problem.text(self) -> Text {
  "{spell(@top, @base)} {@operation.sign} {spell(@bottom, @base)}"
}

// Neither number has zeros in front. The remainder is zero unless a division has one.
pub type Answer { pub readonly digits: Digits, pub readonly remainder: Digits }

pub fn Answer.new(take digits: Digits, take remainder: Digits = [0]) -> Answer {
  Answer { digits: trimmed(digits), remainder: trimmed(remainder) }
}

pub fn Answer.text(self, base: Base) -> Text {
  whole = spell(@digits, base)
  if is_zero(@remainder) { whole } else { "{whole} r {spell(@remainder, base)}" }
}

pub type Working =
  | added(Addition)
  | subtracted(Subtraction)
  | multiplied(Multiplication)
  | divided(Division)

pub fn Problem.work(self, edit pupil: Pupil) -> Working {
  match @operation {
    :add => :added(addition.add(@top, @bottom, @base, edit pupil))
    :subtract => :subtracted(subtraction.subtract(@top, @bottom, @base, edit pupil))
    :multiply => :multiplied(multiplication.multiply(@top, @bottom, @base, edit pupil))
    :divide => :divided(division.divide(@top, @bottom, @base, edit pupil))
  }
}

pub fn Working.answer(self) -> Answer {
  match self {
    :added(working) => Answer(working.sum.digits)
    :subtracted(working) => Answer(working.digits)
    :multiplied(working) => Answer(working.sum.digits)
    :divided(working) => Answer(working.quotient, working.remainder)
  }
}

pub fn Problem.working(self, method: Faults) -> Working {
  var pupil = Pupil(method)
  @work(edit pupil)
}

pub fn Problem.answer(self, method: Faults) -> Answer { @working(method).answer() }
