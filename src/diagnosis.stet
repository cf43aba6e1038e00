// Diagnoses a page, and judges each of its answers by the diagnosis.
part proofs/diagnosis

import ./fault_sets { Faults, are_distinct }
import ./faults { Family, Fault }
import ./findings { Finding }
import ./habits
import ./page { Entry }
import ./pairings { are_choices, is_pairing, pairings }
import ./problems { Answer }
import ./rulebook { gives }
import ./search { Recipe, are_best, are_for, are_recipes_for, fits_any, are_simplest_for, score_of }

// `rivals` are all the other methods that are as good as `method`.
pub data Diagnosis {
  method: Faults,
  rivals: List<Faults>,
  findings: List<Finding>,
  by_habits: habits.Tally,  // how the best habits would do instead
}

pub spec fn explained_by(method: Faults, entries: [Entry]) -> Int {
  opaque
  entries.count(entry => gives(method, entry.problem, entry.written))
}

// Whether `a` explains more answers than `b`, or as many with fewer faults.
pub spec fn is_better(a: Faults, b: Faults, entries: [Entry]) -> Bool {
  explained_by(a, entries) > explained_by(b, entries)
    or (explained_by(a, entries) == explained_by(b, entries) and a.count() < b.count())
}

pub fn diagnose(entries: [Entry]) -> Diagnosis {
  claim result.findings.size == entries.size
  claim every at, finding in result.findings { finding.entry == entries[at] }

  // An answer is explained exactly when the diagnosis reproduces every digit of it.
  claim every finding in result.findings {
    finding.is_explained()
      == has_same_digits(finding.entry.problem.answer(result.method), finding.entry.written)
  }

  // It's never put down to any other method.
  claim every finding in result.findings {
    if finding.explanation is some(method) { method == result.method }
  }

  // No right answer is marked wrong, and no wrong one is marked right.
  claim every finding in result.findings {
    finding.is_right == finding.entry.problem.is_answered_by(finding.entry.written)
  }

  // No other method explains more answers, or as many with fewer faults.
  claim result.method.is_method()
  claim every other: Faults {
    if other.is_method() { not is_better(other, result.method, entries) }
  }

  claim result.findings.count(finding => finding.is_explained())
    == explained_by(result.method, entries)

  // The rivals are all the other methods that are just as good, once each.
  claim are_distinct(result.rivals)
  claim every other: Faults {
    result.rivals.has(other)
      == (other.is_method()
        and other != result.method
        and not is_better(result.method, other, entries))
  }

  // No pupil is blamed for a fault without an answer that needs it.
  claim every fault: Fault {
    if result.method.has(fault) {
      any finding in result.findings { result.rests_on(fault, finding) }
    }
  }

  claim every finding in result.findings { are_simplest_for(finding.alone, finding.entry) }

  // What an answer fits by itself is what a page of that one line gets, with its rivals.
  claim if result.findings is [finding] and finding.is_explained() {
    every other: Faults {
      finding.alone.has(other) == (other == result.method or result.rivals.has(other))
    }
  }

  claim result.by_habits.is_best_for(entries)

  recipes = search.recipes_for(entries)
  (method, rivals) = best_for(entries, recipes)

  // Each answer is judged by working its problem again, so that this doesn't rest on the search.
  var findings = List<Finding>()
  for at, entry in entries {
    findings.push(Finding {
      entry,
      is_right: entry.is_right(),
      explanation: if explains(method, entry) { method } else { none },
      alone: search.simplest(recipes[at]),
    })
  }

  prove every at, entry in entries {
    findings[at].entry == entry
      and findings[at].is_explained() == gives(method, entry.problem, entry.written)
  }

  proof every_fault_is_needed(method, entries)
  prove if entries.size == 1 and findings[0].is_explained() {
    every other: Faults {
      findings[0].alone.has(other) == (other == method or rivals.has(other))
    }
  } by {
    simplest_are_best(findings[0].alone, method, entries)
  }

  Diagnosis { method, rivals, findings, by_habits: habits.best_tally(entries, recipes) }
}

spec fn has_same_digits(a: Answer, b: Answer) -> Bool {
  a.digits == b.digits and a.remainder == b.remainder
}

// Returns the first of the best methods, and then the others. Each family is searched by itself.
fn best_for(entries: [Entry], recipes: [List<Recipe>]) -> (Faults, List<Faults>) {
  proved require are_recipes_for(recipes, entries)
  claim result.0.is_method() and are_distinct(result.1)
  claim every other: Faults {
    if other.is_method() { not is_better(other, result.0, entries) }
  }

  claim every other: Faults {
    result.1.has(other)
      == (other.is_method() and other != result.0 and not is_better(result.0, other, entries))
  }

  for_adding = options_in(:adding, entries, recipes)
  for_subtracting = options_in(:subtracting, entries, recipes)
  (adding, subtracting) = (search.best_methods(for_adding), search.best_methods(for_subtracting))
  proof best_keep_to(:adding, adding, for_adding)
  proof best_keep_to(:subtracting, subtracting, for_subtracting)

  method = adding[0].union(subtracting[0])
  proof pairings.joined(adding[0], subtracting[0])
  proof scores_add_up(entries, recipes, for_adding, for_subtracting)
  proof best_together(method, entries, adding, subtracting, for_adding, for_subtracting)
  (method, other_pairings(adding, subtracting))
}

// Leaves no recipes for the answers of the other family.
fn options_in(family: Family, entries: [Entry], recipes: [List<Recipe>]) -> List<List<Recipe>> {
  proved require are_recipes_for(recipes, entries)
  claim are_options_in(result, family, entries, recipes) and are_for(result, family)

  List.filled_by(entries.size, at => if entries[at].problem.operation.family == family {
    copy recipes[at]
  } else {
    []
  })
}

// Joins each method for one family with each for the other, apart from the first with the first.
// Those that differ from that pair in just one family come first, since they're easier to take in.
fn other_pairings(adding: [Faults], subtracting: [Faults]) -> List<Faults> {
  require not adding.is_empty(), not subtracting.is_empty()
  proved require are_choices(adding, :adding) and are_choices(subtracting, :subtracting)
  claim are_distinct(result)
  claim every method: Faults {
    result.has(method)
      == (is_pairing(method, adding, subtracting) and method != adding[0].union(subtracting[0]))
  }

  proof pairings.joined(adding[0], subtracting[0])

  // Every method is its two families' parts joined, so the pairings leave none out.
  prove every method: Faults {
    method == method.in_family(:adding).union(method.in_family(:subtracting))
  } by {
    pairings.split(method)
  }

  pairings(adding[1..], subtracting[..1])
    + pairings(adding[..1], subtracting[1..])
    + pairings(adding[1..], subtracting[1..])
}

fn explains(method: Faults, entry: Entry) -> Bool {
  claim result == gives(method, entry.problem, entry.written)
  claim result == has_same_digits(entry.problem.answer(method), entry.written)

  entry.problem.answer(method) == entry.written
}

pub spec fn Diagnosis.rests_on(self, fault: Fault, finding: Finding) -> Bool {
  finding.is_explained()
    and not gives(@method.minus(fault), finding.entry.problem, finding.entry.written)
}

// Returns the explained answers that the diagnosis would lose without this fault.
pub fn Diagnosis.evidence(self, fault: Fault) -> List<Entry> {
  claim every finding in @findings {
    if @rests_on(fault, finding) { result.has(finding.entry) }
  }

  claim every entry in result {
    any finding in @findings { finding.entry == entry and @rests_on(fault, finding) }
  }

  without = @method.minus(fault)
  @findings
    .filter(finding => finding.is_explained() and not explains(without, finding.entry))
    .map(finding => finding.entry)
}
