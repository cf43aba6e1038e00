// Why a set of faults is just its two families' parts, joined.
part of pairings

pub proof fn split(whole: Faults) {
  spec (adding, subtracting) = (whole.in_family(:adding), whole.in_family(:subtracting))
  claim whole == adding.union(subtracting) and whole.count() == adding.count() + subtracting.count()
  claim whole.is_method() == (adding.is_method() and subtracting.is_method())
}

pub proof fn joined(adding: Faults, subtracting: Faults) {
  require adding.in_family(:adding) == adding, subtracting.in_family(:subtracting) == subtracting
  claim every whole: Faults {
    (whole == adding.union(subtracting))
      == (whole.in_family(:adding) == adding and whole.in_family(:subtracting) == subtracting)
  }
}
