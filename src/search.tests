import random
import ./helpers { random_base, random_method, random_problem }
import ./page
import ./problems { Operation }

fn fits(method: Faults, recipe: Recipe) -> Bool {
  recipe.needs.list().all(fault => method.has(fault)) and not method.overlaps(recipe.forbids)
}

test "a method fits one recipe if it gives the answer, and otherwise none" (
  seed: u32,
  operation: Operation,
) {
  var rng = random.new(seed)
  problem = random_problem(edit rng, operation, 4, random_base(edit rng))
  written = problem.answer(random_method(edit rng, 4))
  found = recipes(problem, written)
  expect not found.is_empty()
  for _ in 0..40 {
    method = random_method(edit rng, 4)
    expect found.count(recipe => fits(method, recipe)) == Int(problem.answer(method) == written)
  }
}

fn best_for(text: Str) -> List<List<Fault>> {
  options = page.parse(text, 10).map(entry => recipes(entry.problem, entry.written))
  best_methods(options).map(method => method.list())
}

test "right answers, and wrong ones that nothing explains, need no fault" {
  expect best_for(each("", "42 - 16 = 26", "42 - 16 = 999")) == [[]]
}

test "one fault is preferred to two that explain as much" {
  expect best_for("40 - 16 = 36\n52 - 17 = 45\n61 - 18 = 57") == [[:smaller_from_larger]]
}

test "two faults are preferred if they explain more" {
  expect best_for("140 - 21 = 121\n62 - 44 = 28\n71 - 12 = 69")
    == [[:forgets_borrow, :zero_minus_n_is_n]]
}

test "every method that ties is returned" {
  expect best_for("140 - 21 = 121") == [[:smaller_from_larger], [:zero_minus_n_is_n]]
}

test "a fault that spoils as many answers as it explains isn't taken" {
  expect best_for("42 - 16 = 34\n53 - 18 = 35") == [[]]
}
