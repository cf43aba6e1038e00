import random
import ./helpers { digits_of, random_base, random_method, random_problem }

fn read_back(text: Str, base: Base = 10) -> List<Text> {
  parse(text, base).map(
    entry => "{entry.line_number}: {entry.problem.text()} = {entry.written.text(entry.problem.base)}"
  )
}

test "a page may have comments, blank lines and changes of base" {
  expect read_back(
    "\u{feff}# Ana\r\n503 - 127 = 486  # twice\r\n\r\nBase 16\r\nff+1=100\r\nbase 60\n1:45 + 30 = 1:75"
  ) == ["2: 503 - 127 = 486", "5: FF + 1 = 100", "7: 1:45 + 30 = 1:75"]
}

test "each kind of line end also ends a comment" {
  end = each("\n", "\r\n", "\r", "\u{b}", "\u{c}", "\u{85}", "\u{2028}", "\u{2029}")
  expect read_back("# Ana{end}1 + 1 = 2  # once{end}{end}2 + 2 = 5{end}")
    == ["2: 1 + 1 = 2", "4: 2 + 2 = 5"]
  expect parse("1 + 1 = 2  # once{end}2 + 2{end}", 10) fails Unreadable { lines: [(2, :no_answer)] }
}

test "each way to type a sign" {
  expect read_back(each("7-2=5", "7 − 2 = 5", "7\u{a0}–\u{a0}2 = 005")) == ["1: 7 - 2 = 5"]
  expect read_back(each("7x2=9", "7 X 2 = 9", "7*2=9", "7 × 2 = 9")) == ["1: 7 x 2 = 9"]
  expect read_back(each("7/2=3r1", "7 ÷ 2 = 3 R 1")) == ["1: 7 / 2 = 3 r 1"]
  expect read_back("6 / 2 = 3 r 0") == ["1: 6 / 2 = 3"]
}

test "each number of a line may have commas, while the base is 10" {
  expect read_back("9,876,543/4,321=2,285r3,058") == ["1: 9876543 / 4321 = 2285 r 3058"]
  expect read_back("12,503 - 4127 = 8,476") == ["1: 12503 - 4127 = 8476"]
  expect parse("1 + 2 = 1,000\nbase 8\n1 + 2 = 1,000\nbase 1,000", 10) fails Unreadable {
    lines: [(3, :not_a_number("1,000", 8)), (4, :bad_base)],
  }
}

test "x and r are digits in a large base, unless they stand between two numbers" {
  expect read_back("x x x = 1x1\nrr / r = r r r", 36) == ["1: X x X = 1X1", "2: RR / R = R r R"]
  expect parse("2x3 = 6", 36) fails Unreadable { lines: [(1, :not_a_problem)] }
}

fn mistake_in(line: Str) -> Mistake? {
  _ = parse(line, 10) catch e { return e.lines[0].1 }
  none
}

test mistake_in {
  "503 127 = 4"   => :not_a_problem
  "1 + 2 + 3 = 6" => :not_a_problem
  "-1 + 2 = 1"    => :not_a_problem
  "1.5 + 2 = 3"   => :not_a_number("1.5", 10)
  "1 + 2 = 10,00" => :not_a_number("10,00", 10)
  "3 - 2 = -1"    => :not_a_number("-1", 10)
  "3 - 5 = 2"     => :impossible(:below_zero)
  "3 / 0 = 0"     => :impossible(:zero_divisor)
  "3 + 5"         => :no_answer
  "3 + 5 = "      => :no_answer
  "3 + 5 = 1 000" => :not_an_answer
  "3 + 5 = 8 = 8" => :not_an_answer
  "7 / 2 = 3 r"   => :not_an_answer
  "3 + 5 = 7 r 1" => :stray_remainder
  "base 1"        => :bad_base
  "base 1000001"  => :bad_base
  "base ten"      => :bad_base
  "base 1000000"  => none
}

test "every bad line is reported, as far as a bad base" {
  expect parse("1 + 1\n2 + 2 = 4\nwhat\nbase 0\nwhat", 10) fails Unreadable {
    lines: [(1, :no_answer), (3, :not_a_problem), (4, :bad_base)],
  }
}

test "a problem and an answer read back as they're printed" (seed: u32, operation: Operation) {
  var rng = random.new(seed)
  base = random_base(edit rng)
  problem = random_problem(edit rng, operation, 6, base)
  written = problem.answer(random_method(edit rng, 3))
  style = each(numerals.Style.all)
  expect parse("{problem.text(style)} = {written.text(base, style)}", base)
    == [Entry { line_number: 1, problem, written }]
}

type ColonBase = Int where 37 <= it <= 1_000_000
type Amount = Int where 1 <= it <= 1_100_000

test "above base 36, an answer's columns hold up to 999,999, and a problem's only digits" (
  base: ColonBase,
  drawn: Amount,
) {
  for amount in [drawn, base - 1, base, 999_999, 1_000_000] {
    for at in 0..3 {
      var columns: List<Int> = [1, 2, 3]
      columns[at] = amount
      typed = columns.reversed().map(column => "{column}").join(":")
      if amount <= 999_999 {
        written = parse("7 / 2 = {typed} r {typed}", base)[0].written
        expect written.digits.map(digit => Int(digit)) == columns
          and written.remainder == written.digits
        expect parse("7 / 2 = {written.text(base)}", base)[0].written == written
      } else {
        expect parse("7 / 2 = {typed}\n7 / 2 = 3 r {typed}", base) fails Unreadable {
          lines: [(1, _), (2, _)],
        }
      }

      if amount >= base {
        expect parse("{typed} + 1 = 2\n1 + {typed} = 2", base) fails Unreadable {
          lines: [(1, _), (2, _)],
        }
      }
    }
  }
}

type LineKind = blank | sum | octal | decimal | unanswered | numbered | bad_base
type LineEnd = line_feed | both | carriage_return | separator
data TypedLine { kind: LineKind, has_comment: Bool, end: LineEnd }

// Even a blank line has a space, so that its end can't join the one above it.
fn TypedLine.text(self) -> Text {
  body = match @kind {
    :blank => " "
    :sum => "7 + 1 = 10"
    :octal => "base 8"
    :decimal => "BASE\t10"
    :unanswered => "7 + 1"
    :numbered => "#4 7 + 1 = 10"
    :bad_base => "base 0"
  }

  comment = if @has_comment { "# 1 + 1 = 3 # base 2" } else { "" }
  body + comment + ["\n", "\r\n", "\r", "\u{2028}"][Int(@end)]
}

test "every line of a page is accounted for, however it ends" (typed: List<TypedLine>) {
  var answers = List<(Int, Base)>(), mistakes = List<(Int, Mistake)>(), base: Base = 16
  for index, line in typed {
    match line.kind {
      :blank => {}
      :sum => answers.push((index + 1, base))
      :octal => base = 8
      :decimal => base = 10
      :unanswered => mistakes.push((index + 1, :no_answer))
      :numbered => mistakes.push((index + 1, :numbered))
      :bad_base => {
        mistakes.push((index + 1, :bad_base))
        break
      }
    }
  }

  text = typed.map(line => line.text()).join("")
  if mistakes.is_empty() {
    expect parse(text, 16).map(entry => (entry.line_number, entry.problem.base)) == answers
  } else {
    expect parse(text, 16) fails Unreadable { lines: listed } and listed == mistakes
  }
}

fn is_passed_over(line: Str) -> Bool {
  entries = parse("1 + 1 = 2\n{line}", 10) catch _ { return false }
  entries.size == 1
}

test "a short line is passed over exactly when it's blank or a comment" {
  space = each(" ", "\t", "\u{a0}", "\u{2003}", "\u{3000}", "\u{200b}", "\u{feff}")
  var lines: List<Text> = [""]
  for _ in 0..5 {
    lines = lines.flat_map(line => [" ", "#", "1", "=", "a"].map(next => line + next))
    for line in lines {
      start = line.trim_start()
      is_comment = start.starts_with("#") and not (start.starts_with("#1") and line.has('='))
      expect (line, is_passed_over(line.replace(" ", space)))
        == (line, start.is_empty() or is_comment)
    }
  }
}

test "only a digit from 0 to 9 after the # makes a number of it" {
  for digit in 0..=9 { expect not is_passed_over("#{digit}) 503 - 127 = 476") }
  for other in ["/", ":", "a", "-", "٣", "１"] {
    expect is_passed_over("#{other}1 503 - 127 = 476")
  }
}

type Space = tight | one | wide | no_break
type SmallBase = Int where 2 <= it <= 27  // Neither x nor r is a digit of these.

test "spaces, case and zeros in front don't change what's read" (
  numbers: [u32; 4],
  base: SmallBase,
  spaces: [Space; 4],
  zeros: [Bool; 4],
  is_upper: Bool,
) {
  amounts = [Int(numbers[0]), Int(numbers[1]) + 1, Int(numbers[2]), Int(numbers[3])]
  var line = ""
  for at, sign in ["", "/", "=", "r"] {
    space = ["", " ", "\t  ", "\u{a0}"][Int(spaces[at])]
    line.add("{space}{sign}{space}{if zeros[at] { "00" } else { "" }}{amounts[at].to_radix(base)}")
  }

  [entry] = parse(if is_upper { line.upper_ascii() } else { line }, base) else panic("no entry")
  expect [entry.problem.top, entry.problem.bottom, entry.written.digits, entry.written.remainder]
    == amounts.map(amount => digits_of(amount, base))
}

test "a stray character is pointed out, wherever it is in a line" {
  line = each("503 - 127 = 476", "17/5=3r2", "base 10")
  for stray in [".", ",", ":", "?", "_", "o", "=", "-", "x", "\u{0}", "\u{200b}", "\u{fffd}", "٣"] {
    for at in 0..=line.size {
      expect parse("1 + 1 = 2\n{line[..at]}{stray}{line[at..]}", 10) fails Unreadable {
        lines: [(2, _)],
      }
    }
  }
}
