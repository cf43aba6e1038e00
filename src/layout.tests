import random
import ./faults { Fault }
import ./helpers { random_base, random_method, random_problem }
import ./page
import ./paper
import ./problems { Operation }

fn shown(text: Str, method: [Fault], base: Base = 10) -> Text {
  compare(page.parse_problem(text, base), Faults.of(method), "Pupil").join("\n")
}

test "an addition shows its carries, and where the numbers were put" {
  expect shown("958 + 67", [:adds_left_aligned]) == """
    Correct               Pupil
      1 1    carried        1      carried
      9 5 8                 9 5 8
    +   6 7               + 6 7
    -------               -------
    1 0 2 5               1 6 2 8
    """
}

test "a subtraction shows what each top digit became" {
  expect shown("503 - 127", [:forgets_borrow_across_zero]) == """
    Correct                    Pupil
        4  9 13  borrowed             9 13  borrowed
        5  0  3                    5  0  3
     -  1  2  7                 -  1  2  7
    -----------                -----------
        3  7  6                    4  7  6
    """
}

test "a multiplication shows each row in its place" {
  expect shown("48 x 76", [:forgets_shift]) == """
    Correct                 Pupil
          4 8                   4 8
        x 7 6                 x 7 6
        -----                 -----
          4    carried          4    carried
        2 8 8                 2 8 8
        5      carried          5    carried
    + 3 3 6                 + 3 3 6
    ---------               -------
        1      carried        1 1    carried
      3 6 4 8                 6 2 4
    """
}

test "a pupil who carries at ten marks the carry in decimal too" {
  // 15 x 15 is 225, so they write 5 and carry 22.
  expect shown("FF x F", [:times_carries_at_ten], 16) == """
    Correct             Pupil
      F F                      F  F
    x   F                   x     F
    -----                  --------
      E    carried            22     carried
    E F 1                2  4  7  5
    """
}

test "a division shows each stage, and a difference that the pupil lost" {
  expect shown("76 / 5", [:forgets_leftover]) == """
    Correct          Pupil
        1 5 r 1          1 1 r 1
      -----            -----
    5 ) 7 6          5 ) 7 6
      - 5              - 5
        -                -
        2 6              2
      - 2 5                6
        ---              - 5
          1                -
                           1
    """
}

test "workings too wide to stand side by side are stacked" {
  lines = shown("{"1".repeat(30)} + 1", []).lines()
  expect lines[0] == "Correct" and lines.has("Pupil")
}

// Reads a line's cells back as they'd be typed, with colons between digits in a large base.
fn typed(line: Str, base: Base) -> Text {
  separator = if numerals.uses_colons(base) { ":" } else { "" }
  line.split_text(" r ")
    .map(number => {
      spell(
        numerals.parse(number.words().list().join(separator), base) else panic("no number"),
        base,
      )
    })
    .join(" r ")
}

test "the answer in the columns is the method's answer" (seed: u32, operation: Operation) {
  var rng = random.new(seed)
  for _ in 0..10 {
    base = random_base(edit rng)
    (problem, method) = (random_problem(edit rng, operation, 6, base), random_method(edit rng, 3))
    lines = lay_out(problem, method)
    answer_line = if operation is :divide { lines[0] } else { lines[lines.size - 1] }
    expect typed(answer_line, base) == problem.answer(method).text(base)
  }
}

test "each mark, row and stage follows from those before it, and leads to the answer" (seed: u32) {
  set_time_limit(120s)
  var rng = random.new(seed)
  for operation in Operation.all {
    problem = random_problem(edit rng, operation, 7, random_base(edit rng))
    for method in [no_faults, random_method(edit rng, 8), random_method(edit rng, 2)] {
      paper.expect_working(lay_out(problem, method), problem, method)
    }
  }
}

test "the working of each fault alone can be followed to its answer, in each kind of base" {
  set_time_limit(120s)
  base: Base = each(2, 8, 10, 16, 60, 1_000_000)
  var rng = random.new(base)
  for operation in Operation.all {
    for _ in 0..10 {
      problem = random_problem(edit rng, operation, 6, base)
      for method in Fault.all.map(fault => Faults.of([fault])) {
        paper.expect_working(lay_out(problem, method), problem, method)
      }
    }
  }
}

test "the working of any two faults of a subtraction can be followed, and neither hides the other" {
  set_time_limit(120s)
  base: Base = each(3, 10, 16)
  var rng = random.new(base)
  subtracting = Fault.all.filter(fault => fault.step.family is :subtracting)
  for _ in 0..40 {
    problem = random_problem(edit rng, :subtract, 6, base)
    for first in subtracting {
      for second in subtracting.filter(second => Int(second.step) > Int(first.step)) {
        method = Faults.of([first, second])
        paper.expect_working(lay_out(problem, method), problem, method)
      }
    }
  }
}

// In the two largest of these bases, some amounts reach a million and others don't.
test "whole sums and products can be followed with any other fault, and their answers read back" {
  set_time_limit(120s)
  base: Base = each(36, 37, 60, 2000, 600_000)
  var rng = random.new(base)
  wholes: List<List<Fault>> = [
    [:writes_whole_sum],
    [:times_writes_whole],
    [:writes_whole_sum, :times_writes_whole],
  ]
  for at in 0..20 {
    problem = random_problem(edit rng, if at % 2 == 0 { :add } else { :multiply }, 4, base)
    for whole in wholes {
      for other in Fault.all.filter(fault => fault.step.family is :adding) {
        method = Faults.of(whole.filter(fault => fault.step != other.step)).plus(other)
        paper.expect_working(lay_out(problem, method), problem, method)
        answer = problem.answer(method)
        expect page.parse("{problem.text()} = {answer.text(base)}", base)[0].written == answer
      }
    }
  }
}

test "two workings are shown whole, and don't run into each other" (
  seed: u32,
  operation: Operation,
) {
  var rng = random.new(seed)
  problem = random_problem(edit rng, operation, 8, random_base(edit rng))
  method = random_method(edit rng, 3)
  (left, right) = (correct(problem), ["Pupil"] + lay_out(problem, method))
  lines = compare(problem, method, "Pupil")
  if lines[0].bytes.find_bytes("Pupil") is some(middle) {
    expect lines.size == max(left.size, right.size)
    for at, line in lines {
      expect line.first_bytes(middle).trim_end() == (left.get(at) else "")
      expect line[min(middle, line.size)..] == (right.get(at) else "")
    }
  } else {
    expect lines == left + [""] + right
  }
}

test "a 0 that becomes 9 in a larger base may have to borrow again" {
  (problem, method) = (page.parse_problem("N03 - 1WQ", 36), Faults.of([:borrows_ten]))
  expect lay_out(problem, method)[0] == "    L 19 13  borrowed"
  paper.expect_working(lay_out(problem, method), problem, method)
}
