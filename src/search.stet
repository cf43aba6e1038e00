// Finds the methods that reproduce the most answers with the fewest faults.
//
// There are far too many methods to work a page by each. But one problem gives only a few faults a
// chance to act, so `recipes` works it once for each way that it can really go. `best_methods` then
// compares methods by those recipes alone, with no more arithmetic.
import ./faults { Family, Fault, Faults, Pupil, Step, no_faults }
import ./problems { Answer, Problem }
import ./rulebook { gives }

// Stands for all the methods that have every fault of `needs` and none of `forbids`.
pub data Recipe { needs: Faults = no_faults, forbids: Faults = no_faults }

pub spec fn Recipe.admits(self, method: Faults) -> Bool {
  every fault: Fault {
    if method.has(fault) { not @forbids.has(fault) } else { not @needs.has(fault) }
  }
}

pub spec fn fits_any(method: Faults, options: [Recipe]) -> Bool {
  any recipe in options { recipe.admits(method) }
}

// Whether it only speaks of this family, and forbids the others of each step whose fault it needs.
pub spec fn Recipe.is_for(self, family: Family) -> Bool {
  (every fault: Fault {
    if @needs.has(fault) or @forbids.has(fault) { fault.step.family == family }
  })
    and every a: Fault, b: Fault {
      if @needs.has(a) and b != a and b.step == a.step { @forbids.has(b) }
    }
}

pub fn recipes(problem: Problem, written: Answer) -> List<Recipe> {
  // A method gives `written` exactly when it fits one of the recipes.
  claim every method: Faults {
    if method.is_method() { gives(method, problem, written) == fits_any(method, result) }
  }

  claim every recipe in result { recipe.is_for(problem.operation.family) }

  spec family = problem.operation.family
  var found = List<Recipe>(), untried: List<Recipe> = [Recipe {}]
  while untried.pop() is some(recipe) {
    invariant every each in found { each.is_for(family) }
    invariant every each in untried { each.is_for(family) }
    invariant every method: Faults {
      if fits_any(method, found) { gives(method, problem, written) }
    }

    invariant every method: Faults {
      if method.is_method() and gives(method, problem, written) {
        fits_any(method, found) or fits_any(method, untried)
      }
    }

    var pupil = Pupil(recipe.needs)
    answer = problem.work(edit pupil).answer()

    // The recipe's other methods work in just the same way, up to the first of these that they
    // have.
    var forbids = recipe.forbids
    prove every fault in pupil.asked_in_order { fault.step.family == family }
    for at, fault in pupil.asked_in_order {
      invariant Recipe { needs: recipe.needs, forbids }.is_for(family)
      invariant every each in untried { each.is_for(family) }
      invariant every done in pupil.asked_in_order[..at] {
        recipe.needs.has(done) or forbids.has(done)
      }

      invariant every method: Faults {
        if method.is_method() and gives(method, problem, written) {
          fits_any(method, found)
            or fits_any(method, untried)
            or Recipe { needs: recipe.needs, forbids }.admits(method)
        }
      }

      if recipe.needs.has(fault) or forbids.has(fault) { continue }
      same_step = fault.step.faults().minus(fault)
      untried.push(Recipe { needs: recipe.needs.plus(fault), forbids: forbids.union(same_step) })
      forbids = forbids.plus(fault)
    }

    prove every method: Faults {
      if Recipe { needs: recipe.needs, forbids }.admits(method) {
        pupil.is_like(method) and gives(method, problem, written) == (answer == written)
      }
    }

    if answer == written { found.push(Recipe { needs: recipe.needs, forbids }) }
  }

  found
}

// One of the recipes for the answer with this index. Lists of these are in order of `answer`.
pub data Clue { answer: Int, recipe: Recipe }

// Each of `methods` reproduces `score` answers and has `fault_count` faults.
type Leaders { score: Int = -1, fault_count: Int = 0, methods: List<Faults> = [] }

// Returns all the methods that tie for best, in the order of the table of faults.
pub fn best_methods(clues: [Clue]) -> List<Faults> {
  var leaders = Leaders {}
  leaders.search(no_faults, Step.all, clues)
  leaders.methods.sorted_by(method => method.list().map(fault => Int(fault)))
}

// Tries each rule for the steps that are still open. `clues` are those that `method` can still fit.
fn Leaders.search(edit self, method: Faults, open_steps: [Step], clues: [Clue]) {
  // Later steps can only lose answers and add faults, so this is the best that can come of it.
  (score, fault_count) = (count_answers(clues), method.count())
  if score < @score or (score == @score and fault_count > @fault_count) { return }

  // A fault that no clue needs would explain nothing that the right rule doesn't.
  var needed = no_faults
  for clue in clues { needed = needed.union(clue.recipe.needs) }
  at = open_steps.find_where(step => step.faults().overlaps(needed)) else {
    if score > @score or fault_count < @fault_count { self = Leaders { score, fault_count } }
    @methods.push(method)
    return
  }

  (choices, later_steps) = (open_steps[at].faults(), open_steps[at + 1..])
  @search(method, later_steps, clues.filter(clue => not clue.recipe.needs.overlaps(choices)))
  for fault in choices.list() {
    if not needed.has(fault) { continue }

    // A recipe that needs another of the step's faults forbids this one.
    @search(
      method.plus(fault),
      later_steps,
      clues.filter(clue => not clue.recipe.forbids.has(fault)),
    )
  }
}

fn count_answers(clues: [Clue]) -> Int {
  var count = 0, last = -1
  for clue in clues {
    count += Int(clue.answer != last)
    last = clue.answer
  }

  count
}
