import random
import ./helpers { random_method, random_problem }
import ./place_value { Base }
import ./problems { Operation }
import ./report { with_commas_put_in }

test "two workings stand side by side exactly when they fit in 80 columns as printed" {
  operation = each(Operation.all)
  base: Base = each(10, 60)
  var rng = random.new(base)
  for _ in 0..60 {
    (problem, method) = (random_problem(edit rng, operation, 18, base), random_method(edit rng, 2))
    left = layout.correct(problem)
    right: List<Text> = ["With faults"] + layout.lay_out(problem, method)
    lines = render(problem, method, :plain).lines().map(line => copy line)
    is_beside = lines[2].ends_with("With faults")
    expect is_beside == (4 + widest(left) + 6 + widest(right) <= 80)
    if is_beside { expect widest(lines[2..]) <= 80 }
  }
}

fn widest(lines: [Text]) -> Int { lines.map(line => line.size).max() else 0 }

test "commas change nothing in a working but the numbers of its first line" (
  seed: u32,
  operation: Operation,
) {
  var rng = random.new(seed)
  (problem, method) = (random_problem(edit rng, operation, 30, 10), random_method(edit rng, 3))
  plain = render(problem, method, :plain)
  (first, some(columns)) = plain.cut('\n') else panic("a working has several lines")
  expect render(problem, method, :commas)
    == "{first.split_text(", ").map(part => with_commas_put_in(part)).join(", ")}\n{columns}"
}
