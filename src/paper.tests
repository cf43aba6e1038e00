// Reads a printed working back, and follows it a column at a time, as a teacher would. It knows the
// method, but takes every digit, mark and position from the print, and calls none of the
// arithmetic.
import big { Nat }
import ./fault_sets { Faults }
import ./faults { Fault }
import ./numerals { apparent_base }
import ./problems { Problem }

type Kind = number | rule | carried | borrowed

// `cells` has each numeral by its column, and `signs` the other words.
data Line { kind: Kind, cells: Map<Int, Text> = Map(), signs: Map<Text, Int> = Map() }

// The units are in `column`, and come first in `digits`.
data Number { digits: List<Int>, column: Int }

fn Number.end(self) -> Int { @column + @digits.size }
fn Number.at(self, column: Int) -> Int { @digits.get(column - @column) else 0 }

type Paper { problem: Problem, method: Faults, lines: List<Line>, has_run_out: Bool = false }

pub fn expect_working(printed: [Text], problem: Problem, method: Faults) {
  _ = followed(printed, problem, method)
}

// Whether any subtraction in the working borrows from a column to the left of its top number.
pub fn runs_out(printed: [Text], problem: Problem, method: Faults) -> Bool {
  followed(printed, problem, method).has_run_out
}

fn followed(printed: [Text], problem: Problem, method: Faults) -> Paper {
  var paper = Paper { problem, method, lines: read_lines(printed) }
  answer = problem.answer(method)
  match problem.operation {
    :add => expect paper.follow_addition() == answer.digits
    :subtract => expect paper.follow_subtraction() == answer.digits
    :multiply => expect paper.follow_multiplication() == answer.digits
    :divide => {
      (quotient, remainder) = paper.follow_division()
      expect quotient == answer.digits and remainder == answer.remainder
    }
  }

  expect paper.lines.is_empty()
  paper
}

fn is_rule(text: Str) -> Bool { text.trim().bytes.all(byte => byte == '-') }
fn without_note(text: Str) -> Str { text.trim_suffix("carried").trim_suffix("borrowed") }

// The first rule ends under the units, and each column is as wide as the widest word.
fn read_lines(printed: [Text]) -> List<Line> {
  texts = printed.filter(text => not text.is_empty())
  edge = texts.first_where(text => is_rule(text))?.size else panic("there's no rule")
  var pitch = 0
  for text in texts.filter(text => not is_rule(text)) {
    for word in without_note(text).words() { pitch = max(pitch, word.size + 1) }
  }

  texts.map(text => read_line(text, edge, pitch))
}

fn read_line(text: Str, edge: Int, pitch: Int) -> Line {
  if is_rule(text) { return Line { kind: :rule } }

  var line = Line { kind: :number }, end = -1
  if text.ends_with("carried") { line.kind = :carried }
  if text.ends_with("borrowed") { line.kind = :borrowed }
  for word in without_note(text).split(' ') {
    end += word.size + 1
    if word.is_empty() { continue }
    expect (edge - end) % pitch == 0
    column = (edge - end) / pitch
    if word is "+" | "-" | "x" | ")" | "r" {
      line.signs[word] = column
    } else {
      line.cells[column] = word
    }
  }

  line
}

fn Paper.next(edit self, kind: Kind) -> Line {
  expect @lines.first()?.kind == some(kind)
  @lines.remove(0)
}

// A line of marks is left out if there are none.
fn Paper.marks(edit self, kind: Kind) -> Line {
  if @lines.first()?.kind == some(kind) { @next(kind) } else { Line { kind } }
}

fn Paper.digits_in(self, cell: Str) -> List<Int> {
  digits = if @problem.base > 36 {
    cell.split(':').map(part => part.to_int() else panic("not a digit"))
  } else {
    cell.bytes.map(byte => byte.to_digit(36) else panic("not a digit"))
  }

  digits.reversed()
}

// The digits between two columns have to stand side by side.
fn Paper.number_in(self, line: Line, above: Int = -999, below: Int = 999) -> Number {
  columns = line.cells.keys().filter(column => above < column < below).sorted()
  for at, column in columns {
    expect column == columns[0] + at and @digits_in(line.cells[column]).size == 1
  }

  Number { digits: columns.map(column => @digits_in(line.cells[column])[0]), column: columns[0] }
}

fn Paper.number(edit self, sign: Str = "") -> Number {
  line = @next(:number)
  number = @number_in(line)
  expect line.signs.keys().join("") == sign
    and line.signs.all((_, column) => column >= number.end())
  number
}

// Takes the line of an answer, whose units have to be in their column.
fn Paper.total(edit self) -> List<Int> {
  total = @number()
  expect total.column == 0
  total.digits
}

// A carry is the front of the column's amount, so it's written in the same base as the rest of
// that.
fn Paper.carry(self, marks: Line, column: Int, ten: Int) -> Int {
  var carry = 0
  for digit in reverse @digits_in(marks.cells.get(column) else return 0) {
    expect digit < ten
    carry = carry * ten + digit
  }

  carry
}

fn Paper.regroups_at(self, decimal_fault: Fault) -> Int {
  if @method.has(decimal_fault) { apparent_base(@problem.base) } else { @problem.base }
}

fn written(amount: Int, base: Int) -> List<Int> {
  if amount < base { [amount] } else { [amount % base] + written(amount / base, base) }
}

fn trimmed(digits: [Int]) -> List<Int> {
  if digits.is_empty() { return [0] }
  copy digits[..(digits.find_last_where(digit => digit != 0) else 0) + 1]
}

// Returns what's put down for an amount of which nothing is carried.
fn Paper.in_full(self, amount: Int, ten: Int, whole: Fault) -> List<Int> {
  is_one_column = @problem.base > 36 and @method.has(whole) and amount < 1_000_000
  if is_one_column { [amount] } else { written(amount, ten) }
}

// Returns what's put down for any column but the last, and what's carried.
fn Paper.put_down(
  self,
  amount: Int,
  ten: Int,
  whole: Fault,
  swaps: Fault,
  drops: Fault,
) -> (List<Int>, Int) {
  if amount < ten or @method.has(whole) { return (@in_full(amount, ten, whole), 0) }
  if @method.has(swaps) { return (written(amount / ten, ten), amount % ten) }
  ([amount % ten], if @method.has(drops) { 0 } else { amount / ten })
}

// Returns the sum that the rows and the carry marks give.
fn Paper.add_up(self, rows: [Number], marks: Line) -> List<Int> {
  (width, ten) = (rows.map(row => row.end()).max() else 0, @regroups_at(:carries_at_ten))
  expect marks.cells.all((column, _) => 0 < column < width)

  var sum = List<Int>()
  for column in 0..width {
    carry = @carry(marks, column, ten)
    amount = rows.sum(row => row.at(column)) + carry
    if column == width - 1 {
      kept = if @method.has(:drops_last_carry) { amount % ten } else { amount }
      sum.append(@in_full(kept, ten, :writes_whole_sum))
    } else {
      (digits, next) = @put_down(amount, ten, :writes_whole_sum, :swaps_carry, :drops_carry)
      sum.append(digits)
      is_kept = next == 0 and @method.has(:keeps_carrying)
      expect @carry(marks, column + 1, ten) == if is_kept { carry } else { next }
    }
  }

  trimmed(sum)
}

// Takes the problem's two numbers, and the rule below them.
fn Paper.operands(edit self, is_left_aligned: Bool) -> (Number, Number) {
  top = @number()
  bottom = @number(@problem.operation.sign)
  _ = @next(:rule)
  expect top.digits == @problem.top and bottom.digits == @problem.bottom
  expect min(top.column, bottom.column) == 0
  expect if is_left_aligned { top.end() == bottom.end() } else { top.column == bottom.column }
  (top, bottom)
}

fn Paper.follow_addition(edit self) -> List<Int> {
  marks = @marks(:carried)
  (top, bottom) = @operands(@method.has(:adds_left_aligned))
  sum = @total()
  expect sum == @add_up([top, bottom], marks)
  sum
}

// Returns the row that the factors and the carry marks give, if it starts in the column `shift`.
fn Paper.multiply(self, factors: [Int], marks: Line, shift: Int) -> List<Int> {
  (top, ten) = (@problem.top, @regroups_at(:times_carries_at_ten))
  expect marks.cells.all((column, _) => shift < column < shift + top.size)

  var row = List<Int>()
  for at, digit in top {
    (factor, carry) = (factors[min(at, factors.size - 1)], @carry(marks, shift + at, ten))
    (a, added) = if @method.has(:adds_carry_first) {
      (digit + carry, 0)
    } else {
      (Int(digit), carry)
    }

    product = if a * factor == 0 and @method.has(:times_zero_is_n) {
      a + factor
    } else {
      a * factor
    }

    is_swallowed = digit == 0 and carry > 0 and @method.has(:zero_swallows_carry)
    amount = if is_swallowed { 0 } else { product + added }
    if at == top.size - 1 {
      row.append(@in_full(amount, ten, :times_writes_whole))
    } else {
      (digits, next) =
        @put_down(amount, ten, :times_writes_whole, :times_swaps_carry, :times_drops_carry)
      row.append(digits)
      expect @carry(marks, shift + at + 1, ten) == next
    }
  }

  row
}

// Returns the digits of the bottom number that each row is for.
fn Paper.factors_by_row(self) -> List<List<Int>> {
  bottom = @problem.bottom.map(digit => Int(digit))
  if bottom.size == 1 or @method.has(:multiplies_by_units_only) { return [[bottom[0]]] }
  if @method.has(:multiplies_down_columns) { return [bottom] }
  bottom
    .filter(digit => digit > 0 or not @method.has(:zero_row_not_shifted))
    .map(digit => List.filled(1, digit))
}

fn Paper.follow_multiplication(edit self) -> List<Int> {
  _ = @operands(false)
  factors_by_row = @factors_by_row()
  if factors_by_row is [factors] {
    marks = @marks(:carried)
    product = @total()
    expect product == trimmed(@multiply(factors, marks, 0))
    return product
  }

  var rows = List<Number>()
  for at, factors in factors_by_row {
    marks = @marks(:carried)
    row = @number(if at == 0 { "" } else { "+" })
    shift = if @method.has(:forgets_shift) {
      0
    } else if @method.has(:shifts_once) {
      min(at, 1)
    } else {
      at
    }

    expect row == Number { digits: @multiply(factors, marks, shift), column: shift }
    rows.push(row)
  }

  _ = @next(:rule)
  marks = @marks(:carried)
  product = @total()
  expect product == @add_up(rows, marks)
  product
}

// What's written for a column that has no ten in front of its top digit.
fn Paper.without_borrowing(self, above: Int, below: Int?) -> Int {
  taken = below else 0
  if above >= taken { return above - taken }
  if above == 0 and @method.has(:zero_minus_n_is_n) { return taken }
  if above == 0 and @method.has(:zero_minus_n_is_zero) { return 0 }
  if @method.has(:smaller_from_larger) { return taken - above }
  expect @method.has(:zero_instead_of_borrow)
  0
}

// Takes the borrows from a top digit, one at a time. Returns the digits of what it becomes, and how
// many borrows go on to the next column.
fn Paper.after_lending(self, digit: Int, borrows: Int, is_leftmost: Bool) -> (List<Int>, Int) {
  if @method.has(:borrows_from_leftmost) and not is_leftmost { return ([digit], borrows) }

  var kept = digit, passed_on = 0
  for _ in 0..borrows {
    if kept > 0 {
      kept -= 1
    } else if @method.has(:zero_becomes_ten) {
      return ([0, 1], 1)
    } else if @method.has(:borrow_skips_zero) {
      passed_on += 1
    } else if not @method.has(:borrow_stops_at_zero) {
      kept = @regroups_at(:borrows_ten) - 1
      passed_on += Int(not @method.has(:forgets_borrow_across_zero))
    }
  }

  ([kept], passed_on)
}

// Returns the difference that the two numbers and the borrow marks give.
fn Paper.subtract(edit self, top: Number, bottom: Number, marks: Line) -> List<Int> {
  (ten, width) = (@regroups_at(:borrows_ten), max(top.end(), bottom.end()))
  end = if @method.has(:stops_at_blank) { bottom.end() } else { width }
  expect marks.cells.all((column, _) => top.column <= column < end)

  var difference = List<Int>(), owed = 0
  for column in top.column..end {
    var below = bottom.digits.get(column - bottom.column)
    if column >= bottom.end() and @method.has(:repeats_bottom_digit) {
      below = bottom.digits.last()
    }

    mark = marks.cells.get(column).map(cell => @digits_in(cell)) else [top.at(column)]
    if below == some(0) and @method.has(:n_minus_zero_is_zero) {
      difference.push(0)
    } else if mark is [above] {
      difference.push(@without_borrowing(above, below))
    } else if (below else 0) == 0 {
      expect mark == [0, 1] and @method.has(:zero_becomes_ten)
      difference.extend(mark)
    } else {
      expect mark is [above, 1] and above < (below else 0)
      difference.push((ten + mark[0] - (below else 0)).abs())
    }

    (kept, passed_on) = @after_lending(top.at(column), owed, column == width - 1)
    has_borrowed = mark.size > kept.size
    expect mark == if has_borrowed { kept + [1] } else { kept }
    owed = passed_on + Int(has_borrowed and not @method.has(:forgets_borrow))
    if column == width - 1 and (has_borrowed or passed_on > 0) { @has_run_out = true }
  }

  trimmed(difference)
}

fn Paper.follow_subtraction(edit self) -> List<Int> {
  marks = @marks(:borrowed)
  (top, bottom) = @operands(@method.has(:subtracts_left_aligned))
  difference = @total()
  expect difference == @subtract(top, bottom, marks)
  difference
}

fn Paper.value(self, digits: [Int]) -> Nat {
  var value = Nat.zero()
  for digit in reverse digits {
    value = value.mul(Nat.from_u64(u64(@problem.base))).add(Nat.from_u64(u64(digit)))
  }

  value
}

// Returns how many times the divisor goes into a part, or the highest digit if it goes more.
fn Paper.times_into(self, part: [Int]) -> Int {
  division = @value(part).div_rem(@value(@problem.bottom)) else panic("the divisor is zero")
  min(
    Int.of(division.quotient.to_u64() else u64.max_value()) else Int.max_value(),
    @problem.base - 1,
  )
}

// Takes the line that a stage's difference leads to, with its marks. The difference has a line of
// its own only if the pupil lost it.
fn Paper.next_part(edit self, difference: Number) -> (Number, Line) {
  may_lose = @method.has(:forgets_leftover) or @method.has(:discards_small_part)
  is_lost = @lines is [first, second, ..] and first.kind is :number and second.signs.is_empty()
  if is_lost { expect may_lose and @number() == difference }

  marks = @marks(:borrowed)
  part = @number()
  kept = trimmed(part.digits[min(difference.column - part.column, part.digits.size)..])
  expect kept == if is_lost { [0] } else { difference.digits }
  for column in part.column..difference.column {
    is_discarded = column >= part.end() and @method.has(:discards_small_part)
    expect part.at(column) == @problem.top[column] or is_discarded
  }

  (part, marks)
}

// Returns the quotient and the remainder.
fn Paper.follow_division(edit self) -> (List<Int>, List<Int>) {
  answer = @next(:number)
  _ = @next(:rule)
  var marks = @marks(:borrowed)
  question = @next(:number)
  dividend = @number_in(question, below: question.signs[")"])
  expect dividend == Number { digits: @problem.top.map(digit => Int(digit)), column: 0 }
  expect @number_in(question, above: question.signs[")"]).digits == @problem.bottom

  // The first part is the dividend, as far as the first product reaches.
  start = @lines.first().map(line => @number_in(line).column) else 0
  var part = Number { digits: dividend.digits[start..], column: start }, chosen = Map<Int, Int>()
  while not @lines.is_empty() {
    product = @number("-")
    _ = @next(:rule)
    times = @times_into(part.digits)
    expect times > 0 and product.column == part.column and not chosen.has(part.column)
    expect @value(product.digits) == @value(@problem.bottom).mul(Nat.from_u64(u64(times)))
    chosen[part.column] = times
    difference = Number { digits: @subtract(part, product, marks), column: part.column }
    (part, marks) = @next_part(difference)
  }

  expect part.column == 0 and marks.cells.is_empty()
  sign = answer.signs.get("r")
  quotient = @number_in(answer, above: sign else -999)
  remainder = sign.map(column => @number_in(answer, below: column).digits) else [0]
  expect quotient.end() == start + 1
  (whole, left) = @answer_from(chosen, start, part.digits)
  expect quotient.digits == whole and remainder == left
  (trimmed(whole), left)
}

// Returns the quotient and the remainder, given the digit of each stage and the foot of the
// working.
fn Paper.answer_from(
  self,
  chosen: Map<Int, Int>,
  start: Int,
  foot: List<Int>,
) -> (List<Int>, List<Int>) {
  var quotient = List<Int>()
  for column in 0..=start {
    is_left_out =
      @method.has(:skips_quotient_zeros) or (column == 0 and @method.has(:drops_last_zero))
    if chosen.has(column) or chosen.is_empty() or not is_left_out {
      quotient.push(chosen.get(column) else 0)
    }
  }

  if @method.has(:quotient_backwards) { quotient.reverse() }
  if foot == [0] or @method.has(:drops_remainder) { return (quotient, [0]) }
  if @method.has(:remainder_as_digits) { (foot + quotient, [0]) } else { (quotient, foot) }
}
