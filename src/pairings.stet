// No fault acts in both families, so the searches take one at a time, and then pair what they
// found.
part proofs/pairings

import ./fault_sets { Faults, are_distinct }
import ./faults { Family }

pub spec fn are_choices(methods: [Faults], family: Family) -> Bool {
  are_distinct(methods) and every method in methods { method.in_family(family) == method }
}

pub spec fn is_pairing(method: Faults, adding: [Faults], subtracting: [Faults]) -> Bool {
  adding.has(method.in_family(:adding)) and subtracting.has(method.in_family(:subtracting))
}

// Joins each set for one family with each for the other.
pub fn pairings(adding: [Faults], subtracting: [Faults]) -> List<Faults> {
  proved require are_choices(adding, :adding) and are_choices(subtracting, :subtracting)
  claim are_distinct(result)
  claim every method: Faults {
    result.has(method) == is_pairing(method, adding, subtracting)
  }

  var methods = List<Faults>()
  for row, first in adding {
    for column, second in subtracting {
      invariant are_distinct(methods)
      invariant every method: Faults {
        methods.has(method)
          == (is_pairing(method, adding[..row], subtracting)
            or (method.in_family(:adding) == first
              and subtracting[..column].has(method.in_family(:subtracting))))
      }

      proof joined(first, second)
      methods.push(first.union(second))
    }
  }

  methods
}
