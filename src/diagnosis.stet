// Diagnoses a page, and judges each of its answers by the diagnosis.
import parallel
import ./faults { Family, Fault, Faults, no_faults }
import ./page { Entry }
import ./problems { Answer }
import ./search { Clue, Recipe }

// A right answer is explained too, unless the suspected method would have got it wrong.
pub data Finding {
  entry: Entry,
  is_right: Bool,
  is_explained: Bool,
  alone: Faults?,  // the fewest faults that would explain this answer if it were the only one
}

// `rivals` are all the other methods that are as good as `method`.
pub data Diagnosis { method: Faults, rivals: List<Faults>, findings: List<Finding> }

pub fn diagnose(entries: [Entry]) -> Diagnosis {
  claim result.findings.size == entries.size
  claim every at, finding in result.findings { finding.entry == entries[at] }

  // An answer is explained exactly when the diagnosis reproduces every digit of it.
  claim every finding in result.findings {
    finding.is_explained
      == has_same_digits(finding.entry.problem.answer(result.method), finding.entry.written)
  }

  // No right answer is marked wrong, and no wrong one is marked right.
  claim every finding in result.findings {
    finding.is_right == finding.entry.problem.is_answered_by(finding.entry.written)
  }

  recipes = parallel.map(entries, entry => search.recipes(entry.problem, entry.written))
  adding = search.best_methods(clues_in(:adding, entries, recipes))
  subtracting = search.best_methods(clues_in(:subtracting, entries, recipes))

  method = adding[0].union(subtracting[0])
  rivals = other_pairings(adding, subtracting)

  // The search only proposes the method. Each answer is judged by working its problem again.
  var findings = List<Finding>()
  for at, entry in entries {
    findings.push(Finding {
      entry,
      is_right: is_right(entry),
      is_explained: explains(method, entry),
      alone: recipes[at].min_by(recipe => recipe.needs.count())?.needs,
    })
  }

  Diagnosis { method, rivals, findings }
}

spec fn has_same_digits(a: Answer, b: Answer) -> Bool {
  a.digits == b.digits and a.remainder == b.remainder
}

// Joins each method for one family with each for the other, apart from the first with the first.
// Those that differ from that pair in just one family come first, since they're easier to take in.
fn other_pairings(adding: [Faults], subtracting: [Faults]) -> List<Faults> {
  pairings(adding[1..], subtracting[..1])
    + pairings(adding[..1], subtracting[1..])
    + pairings(adding[1..], subtracting[1..])
}

fn pairings(adding: [Faults], subtracting: [Faults]) -> List<Faults> {
  var methods = List<Faults>()
  for first in adding {
    for second in subtracting { methods.push(first.union(second)) }
  }

  methods
}

fn clues_in(family: Family, entries: [Entry], recipes: [List<Recipe>]) -> List<Clue> {
  var clues = List<Clue>()
  for answer, entry in entries {
    if entry.problem.operation.family != family { continue }
    for recipe in recipes[answer] { clues.push(Clue { answer, recipe }) }
  }

  clues
}

fn explains(method: Faults, entry: Entry) -> Bool { entry.problem.answer(method) == entry.written }

fn is_right(entry: Entry) -> Bool {
  claim result == entry.problem.is_answered_by(entry.written)

  correct = entry.problem.answer(no_faults)
  prove if entry.problem.is_answered_by(entry.written) { correct == entry.written } by {
    problems.one_exact_answer(entry.problem, correct, entry.written)
  }

  correct == entry.written
}

// Returns the explained answers that the diagnosis would lose without this fault.
pub fn Diagnosis.evidence(self, fault: Fault) -> List<Entry> {
  without = @method.minus(fault)
  @findings
    .filter(finding => finding.is_explained and not explains(without, finding.entry))
    .map(finding => finding.entry)
}
