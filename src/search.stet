// Finds the methods that reproduce the most answers with the fewest faults.
//
// There are far too many methods to work a page by each. But one problem gives only a few faults a
// chance to act, so `recipes` works it once for each way that it can really go. `best_methods` then
// compares methods by those recipes alone, with no more arithmetic.
part proofs/search

import parallel
import ./fault_sets { Faults, no_faults }
import ./faults { Family, Fault, Step }
import ./page { Entry }
import ./problems { Answer, Problem }
import ./pupils { Pupil }
import ./rulebook { gives }

// Stands for all the methods that have every fault of `needs` and none of `forbids`.
pub data Recipe { needs: Faults = no_faults, forbids: Faults = no_faults }

pub spec fn Recipe.admits(self, method: Faults) -> Bool {
  every fault: Fault {
    if method.has(fault) { not @forbids.has(fault) } else { not @needs.has(fault) }
  }
}

pub spec fn fits_any(method: Faults, options: [Recipe]) -> Bool {
  any recipe in options { recipe.admits(method) }
}

// Whether it allows each fault that it needs, and forbids the others of the same step.
pub spec fn Recipe.is_consistent(self) -> Bool {
  every a: Fault, b: Fault {
    if @needs.has(a) and b.step == a.step { @forbids.has(b) == (b != a) }
  }
}

pub spec fn Recipe.is_for(self, family: Family) -> Bool {
  @is_consistent() and every fault: Fault {
    if @needs.has(fault) or @forbids.has(fault) { fault.step.family == family }
  }
}

pub fn recipes(problem: Problem, written: Answer) -> List<Recipe> {
  // A method gives `written` exactly when it fits one of the recipes.
  claim every method: Faults {
    if method.is_method() { gives(method, problem, written) == fits_any(method, result) }
  }

  claim every recipe in result { recipe.is_for(problem.operation.family) }

  spec family = problem.operation.family
  var found = List<Recipe>(), untried: List<Recipe> = [Recipe {}]
  while untried.pop() is some(recipe) {
    // No method is found that doesn't give the answer.
    invariant every method: Faults {
      if fits_any(method, found) { gives(method, problem, written) }
    }

    // No method that gives the answer is lost: it's been found, or is still to be tried.
    invariant every method: Faults {
      if method.is_method() and gives(method, problem, written) {
        fits_any(method, found) or fits_any(method, untried)
      }
    }

    var pupil = Pupil(recipe.needs)
    answer = problem.work(edit pupil).answer()

    // The recipe's other methods work in just the same way, up to the first of these that they
    // have.
    var forbids = recipe.forbids
    prove every fault in pupil.asked_in_order { fault.step.family == family }
    for at, fault in pupil.asked_in_order {
      invariant Recipe { needs: recipe.needs, forbids }.is_for(family)
      invariant every each in untried { each.is_for(family) }
      invariant every done in pupil.asked_in_order[..at] {
        recipe.needs.has(done) or forbids.has(done)
      }

      invariant every method: Faults {
        if method.is_method() and gives(method, problem, written) {
          fits_any(method, found)
            or fits_any(method, untried)
            or Recipe { needs: recipe.needs, forbids }.admits(method)
        }
      }

      if recipe.needs.has(fault) or forbids.has(fault) { continue }
      same_step = Faults.of_step(fault.step).minus(fault)
      untried.push(Recipe { needs: recipe.needs.plus(fault), forbids: forbids.union(same_step) })
      forbids = forbids.plus(fault)
    }

    // The methods that are left all work as this pupil did, so one working settles them all.
    prove every method: Faults {
      if Recipe { needs: recipe.needs, forbids }.admits(method) {
        pupil.is_like(method) and gives(method, problem, written) == (answer == written)
      }
    }

    if answer == written { found.push(Recipe { needs: recipe.needs, forbids }) }
  }

  found
}

pub spec fn are_recipes_for(recipes: [List<Recipe>], entries: [Entry]) -> Bool {
  recipes.size == entries.size and every at, entry in entries {
    (every recipe in recipes[at] { recipe.is_for(entry.problem.operation.family) })
      and every method: Faults {
        if method.is_method() {
          gives(method, entry.problem, entry.written) == fits_any(method, recipes[at])
        }
      }
  }
}

pub fn recipes_for(entries: [Entry]) -> List<List<Recipe>> {
  claim are_recipes_for(result, entries)

  parallel.map(entries, entry => recipes(entry.problem, entry.written))
}

// Whether `alone` has, once each, just the methods that give the answer with the fewest faults.
pub spec fn are_simplest_for(alone: [Faults], entry: Entry) -> Bool {
  fault_sets.are_distinct(alone)
    and (every method in alone {
      method.is_method()
        and gives(method, entry.problem, entry.written)
        and method.count() == alone[0].count()
    })
    and every other: Faults {
      if other.is_method() and gives(other, entry.problem, entry.written) {
        alone.has(other) or (alone.size > 0 and other.count() > alone[0].count())
      }
    }
}

// Returns all the methods that fit with the fewest faults, in the order of the table of faults.
pub fn simplest(options: [Recipe]) -> List<Faults> {
  proved require every recipe in options { recipe.is_consistent() }
  claim fault_sets.are_distinct(result)
  claim every method in result {
    method.is_method() and fits_any(method, options) and method.count() == result[0].count()
  }

  claim every other: Faults {
    if fits_any(other, options) {
      result.has(other) or (result.size > 0 and other.count() > result[0].count())
    }
  }

  prove every recipe in options, other: Faults {
    if recipe.admits(other) {
      other == recipe.needs or other.count() > recipe.needs.count()
    }
  } by {
    fault_sets.a_part_is_smaller(recipe.needs, other)
  }

  fewest = options.map(recipe => recipe.needs.count()).min() else return []
  var methods = List<Faults>()
  for at, recipe in options {
    invariant every method in methods {
      method.is_method() and fits_any(method, options) and method.count() == fewest
    }

    invariant every done in options[..at] { methods.has(done.needs) or done.needs.count() > fewest }

    if recipe.needs.count() == fewest { methods.push_unique(recipe.needs) }
  }

  methods.sorted_by(method => method.table_order())
}

// The number of answers that the method reproduces, if `options` has the recipes of each.
pub spec fn score_of(method: Faults, options: [List<Recipe>]) -> Int {
  opaque
  range_list(0, options.size).count(answer => fits_any(method, options[answer]))
}

// Whether `best` has, once each, just the methods that reproduce the most answers with the fewest
// faults.
pub spec fn are_best(best: [Faults], options: [List<Recipe>]) -> Bool {
  first = best.first() else return false
  are_level(best, score_of(first, options), first.count(), options) and every method: Faults {
    if method.is_method() {
      best.has(method) or is_behind(method, score_of(first, options), first.count(), options)
    }
  }
}

pub spec fn are_level(
  methods: [Faults],
  points: Int,
  fault_count: Int,
  options: [List<Recipe>],
) -> Bool {
  fault_sets.are_distinct(methods) and every method in methods {
    method.is_method() and score_of(method, options) == points and method.count() == fault_count
  }
}

pub spec fn is_behind(
  method: Faults,
  points: Int,
  fault_count: Int,
  options: [List<Recipe>],
) -> Bool {
  score_of(method, options) < points
    or (score_of(method, options) == points and method.count() > fault_count)
}

pub spec fn are_for(options: [List<Recipe>], family: Family) -> Bool {
  every list in options {
    every recipe in list { recipe.is_for(family) }
  }
}

// One of the recipes for the answer with this index. Lists of these are in order of `answer`.
data Clue { answer: Int, recipe: Recipe }

// Each of `methods` reproduces `score` answers and has `fault_count` faults.
type Leaders {
  options: ProofOnly<List<List<Recipe>>>,
  score: Int = -1,
  fault_count: Int = 0,
  methods: List<Faults> = [],
}
  claim are_level(@methods, @score, @fault_count, @options)
  claim if @methods.is_empty() { @score == -1 }
  claim @options.size <= Size.max_items()

// Whether the method is a leader, or is known not to deserve it.
spec fn Leaders.has_weighed(self, method: Faults) -> Bool {
  @methods.has(method) or is_behind(method, @score, @fault_count, @options)
}

// Returns all the methods that tie for best, in the order of the table of faults. `options` has the
// recipes of each answer.
pub fn best_methods(options: [List<Recipe>]) -> List<Faults> {
  proved require are_for(options, :adding) or are_for(options, :subtracting)
  claim are_best(result, options)

  var leaders = Leaders { options: proof_only(options) }
  leaders.search(no_faults, 0, clues_in(options))
  prove no_faults.is_method()
    and score_of(no_faults, options) >= 0
    and leaders.has_weighed(no_faults)
  leaders.methods.sorted_by(method => method.table_order())
}

fn clues_in(options: [List<Recipe>]) -> List<Clue> {
  claim are_in_order(result)
  claim every clue in result {
    0 <= clue.answer < options.size and options[clue.answer].has(clue.recipe)
  }

  claim every answer in 0..options.size {
    every recipe in options[answer] { result.has(Clue { answer, recipe }) }
  }

  var clues = List<Clue>()
  for answer, list in options {
    for recipe in list { clues.push(Clue { answer, recipe }) }
  }

  clues
}

// Tries each rule for the steps from `first_open` on. `clues` are those that `method` can still
// fit.
fn Leaders.search(edit self, method: Faults, first_open: Size, clues: [Clue]) {
  proved require is_branch(method, first_open, clues, @options)
  proved require every leader in @methods { not grows_from(leader, method, first_open) }
  claim @options == old @options
  claim every other: Faults {
    if (old self).has_weighed(other) or grows_from(other, method, first_open) {
      @has_weighed(other)
    }
  }

  claim every leader in @methods {
    (old @methods).has(leader) or grows_from(leader, method, first_open)
  }

  // Later steps can only lose answers and add faults, so this is the best that can come of it.
  (score, fault_count) = (count_answers(clues), method.count())
  prove every other: Faults {
    if grows_from(other, method, first_open) {
      score_of(other, @options) <= score and (other == method or other.count() > fault_count)
    }
  } by {
    at_best(other, method, first_open, clues, @options)
  }

  if score < @score or (score == @score and fault_count > @fault_count) { return }

  // A fault that no clue needs would explain nothing that the right rule doesn't.
  needed = needs_of(clues)
  step = first_needed(first_open, needed) else {
    proof at_a_leaf(method, first_open, clues, @options)
    if score > @score or fault_count < @fault_count {
      self = Leaders { options: @options, score, fault_count }
    }

    @methods.push(method)
    return
  }

  (choices, next_open) = (Faults.of_step(step), Int(step) + 1)
  unaffected = clues.filter(clue => not clue.recipe.needs.overlaps(choices))
  proof with_the_right_rule(method, first_open, step, clues, unaffected, @options)
  @search(method, next_open, unaffected)
  for at, fault in choices.list() {
    invariant @options == old @options
    invariant every other: Faults {
      if (old self).has_weighed(other) or grows_from(other, method, next_open) {
        @has_weighed(other)
      }
    }

    invariant every tried in choices.list()[..at] {
      every other: Faults {
        if needed.has(tried) and grows_from(other, method.plus(tried), next_open) {
          @has_weighed(other)
        }
      }
    }

    invariant every leader in @methods {
      (old @methods).has(leader)
        or (grows_from(leader, method, first_open)
          and every untried in choices.list()[at..] { not leader.has(untried) })
    }

    if not needed.has(fault) { continue }

    // A recipe that needs another of the step's faults forbids this one.
    allowing = clues.filter(clue => not clue.recipe.forbids.has(fault))
    proof with_a_fault(method, first_open, fault, clues, allowing, @options)
    @search(method.plus(fault), next_open, allowing)
  }

  proof every_branch_is_enough(self, method, first_open, step, clues, needed)
}

fn needs_of(clues: [Clue]) -> Faults {
  claim every fault: Fault { result.has(fault) == is_needed(fault, clues) }

  var needed = no_faults
  for clue in clues { needed = needed.union(clue.recipe.needs) }
  needed
}

// Returns the first step from `first_open` on that has a fault of `needed`.
fn first_needed(first_open: Size, needed: Faults) -> Step? {
  claim if result is some(step) { Int(step) >= first_open }
  claim every fault: Fault {
    if needed.has(fault) and is_open(fault, first_open) {
      result is some(step) and Int(step) <= Int(fault.step)
    }
  }

  for at in first_open..Step.all.size {
    invariant every fault: Fault {
      if needed.has(fault) { not (first_open <= Int(fault.step) < at) }
    }

    if Faults.of_step(Step.all[at]).overlaps(needed) { return Step.all[at] }
  }

  none
}

fn count_answers(clues: [Clue]) -> Int {
  proved require are_in_order(clues)
  claim every size: Size {
    if every clue in clues { clue.answer < size } { result == answers_in(clues, size) }
  }

  var count = 0, last = -1
  for at, clue in clues {
    // `count` is the number of different answers among the clues so far.
    invariant every size: Size {
      if every each in clues { each.answer < size } { count == answers_in(clues[..at], size) }
    }

    prove every size: Size {
      if clue.answer < size {
        answers_in(clues[..at + 1], size)
          == answers_in(clues[..at], size) + Int(clue.answer != last)
      }
    } by {
      one_more_clue(clues, at, size)
    }

    count += Int(clue.answer != last)
    last = clue.answer
  }

  count
}
