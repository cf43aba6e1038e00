// The faulty steps that can be swapped into the written methods.

// Multiplying uses adding, and dividing uses subtracting, but no fault acts in both families.
pub type Family = adding | subtracting

// A point in a written method at which a pupil follows one rule: the right one, or a faulty one.
pub table Step       | family: Family {
  line_up_sum        | :adding
  sum_base           | :adding
  sum_carry          | :adding
  used_carry         | :adding
  last_carry         | :adding
  line_up_difference | :subtracting
  borrow_base        | :subtracting
  top_too_small      | :subtracting
  lender             | :subtracting
  zero_lender        | :subtracting
  zero_on_top        | :subtracting
  zero_below         | :subtracting
  blank_below        | :subtracting
  product_carry      | :adding
  zero_factor        | :adding
  rows               | :adding
  row_shift          | :adding
  quotient_zero      | :subtracting
  leftover           | :subtracting
  small_part         | :subtracting
  quotient_order     | :subtracting
  remainder          | :subtracting
}

pub table Fault              | step: Step          | rule: Str {
  adds_left_aligned          | :line_up_sum        | "lines up the numbers to add by their first digits"
  carries_at_ten             | :sum_base           | "adds as if in decimal, and carries at ten"
  drops_carry                | :sum_carry          | "writes the units of a column's sum, and forgets the carry"
  writes_whole_sum           | :sum_carry          | "writes the whole of a column's sum in the answer"
  swaps_carry                | :sum_carry          | "writes the tens of a column's sum, and carries the units"
  keeps_carrying             | :used_carry         | "adds a carry again in every later column"
  drops_last_carry           | :last_carry         | "writes only the units of the last column's sum"
  subtracts_left_aligned     | :line_up_difference | "lines up the numbers to subtract by their first digits"
  borrows_ten                | :borrow_base        | "borrows as if in decimal, and gets ten"
  smaller_from_larger        | :top_too_small      | "takes the smaller digit from the larger, and never borrows"
  zero_instead_of_borrow     | :top_too_small      | "writes 0 where a column needs a borrow"
  forgets_borrow             | :lender             | "borrows, but takes nothing from the next column"
  borrows_from_leftmost      | :lender             | "takes every borrow from the leftmost digit"
  forgets_borrow_across_zero | :zero_lender        | "turns a 0 into the highest digit to borrow, but takes nothing from beyond it"
  borrow_stops_at_zero       | :zero_lender        | "gives up on a borrow from a 0, and changes no digit"
  borrow_skips_zero          | :zero_lender        | "borrows from beyond a 0, and leaves the 0 as it is"
  zero_becomes_ten           | :zero_lender        | "turns a 0 into 10 to borrow, and doesn't take one from it"
  zero_minus_n_is_n          | :zero_on_top        | "writes the bottom digit where the top one is 0"
  zero_minus_n_is_zero       | :zero_on_top        | "writes 0 where the top digit is 0"
  n_minus_zero_is_zero       | :zero_below         | "writes 0 where the bottom digit is 0"
  stops_at_blank             | :blank_below        | "stops when the bottom number runs out"
  repeats_bottom_digit       | :blank_below        | "takes the bottom number's first digit from each column left of it"
  times_drops_carry          | :product_carry      | "writes the units of a digit's product, and forgets the carry"
  times_writes_whole         | :product_carry      | "writes the whole of a digit's product in the row"
  times_swaps_carry          | :product_carry      | "writes the tens of a digit's product, and carries the units"
  adds_carry_first           | :product_carry      | "adds the carry to the next digit before multiplying it"
  times_carries_at_ten       | :product_carry      | "multiplies as if in decimal, and carries at ten"
  times_zero_is_n            | :zero_factor        | "thinks that a digit times 0 is that digit"
  zero_swallows_carry        | :zero_factor        | "leaves out the carry where the top digit is 0"
  multiplies_by_units_only   | :rows               | "stops after the row for the bottom number's units"
  multiplies_down_columns    | :rows               | "multiplies each top digit only by the nearest digit below it"
  forgets_shift              | :row_shift          | "doesn't move the rows to the left"
  shifts_once                | :row_shift          | "moves every later row just one place to the left"
  zero_row_not_shifted       | :row_shift          | "skips a 0 in the bottom number without moving a place for it"
  skips_quotient_zeros       | :quotient_zero      | "writes nothing in the quotient when the divisor doesn't go"
  drops_last_zero            | :quotient_zero      | "leaves out a 0 at the end of the quotient"
  forgets_leftover           | :leftover           | "doesn't bring what's left of a subtraction along to the next digit"
  discards_small_part        | :small_part         | "throws away a part that the divisor doesn't go into"
  quotient_backwards         | :quotient_order     | "writes the quotient from right to left"
  drops_remainder            | :remainder          | "leaves out the remainder"
  remainder_as_digits        | :remainder          | "writes the remainder as more digits of the quotient"
}

// The name that the user sees and types.
pub fn Fault.label(self) -> Text { @name.replace("_", "-") }

pub fn Fault.from_label(label: Str) -> Fault? { Fault.from_name(label.replace("-", "_")) }

fn Fault.bit(self) -> u64 { u64(1) << Int(self) }

// A set of faults. As a pupil's method, it has at most one for each step.
pub type Faults { bits: u64 = 0 }
  claim @bits < u64(1) << Fault.all.size

pub const no_faults = Faults {}

pub fn Faults.of(faults: [Fault]) -> Faults {
  var set = no_faults
  for fault in faults { set = set.plus(fault) }
  set
}

pub fn Faults.has(self, fault: Fault) -> Bool { (@bits & fault.bit()) != 0 }

pub fn Faults.plus(self, fault: Fault) -> Faults {
  claim every other: Fault { result.has(other) == (@has(other) or other == fault) }

  Faults { bits: @bits | fault.bit() }
}

pub fn Faults.minus(self, fault: Fault) -> Faults {
  claim every other: Fault { result.has(other) == (@has(other) and other != fault) }

  Faults { bits: @bits & ~fault.bit() }
}

pub fn Faults.union(self, other: Faults) -> Faults {
  claim every fault: Fault { result.has(fault) == (@has(fault) or other.has(fault)) }
  claim if not @overlaps(other) { result.count() == @count() + other.count() }

  Faults { bits: @bits | other.bits }
}

pub fn Faults.overlaps(self, other: Faults) -> Bool {
  claim result == any fault: Fault { @has(fault) and other.has(fault) }

  (@bits & other.bits) != 0
}

pub fn Faults.count(self) -> Int {
  claim result == Fault.all.count(fault => @has(fault))

  @bits.count_ones()
}

pub fn Faults.is_empty(self) -> Bool { @bits == 0 }

pub fn Faults.list(self) -> List<Fault> {
  claim every fault: Fault { result.has(fault) == @has(fault) }
  claim every j in 0..result.size {
    every i in 0..j { Int(result[i]) < Int(result[j]) }
  }

  Fault.all.filter(fault => @has(fault))
}

pub fn Faults.is_within(self, other: Faults) -> Bool {
  claim result == every fault: Fault {
    if @has(fault) { other.has(fault) }
  }

  (@bits & ~other.bits) == 0
}

// Returns each set of at most `max_count` of these faults.
pub fn Faults.subsets(self, max_count: Size) -> List<Faults> {
  claim are_distinct(result)
  claim every set: Faults {
    result.has(set) == (set.is_within(self) and set.count() <= max_count)
  }

  var sets: List<Faults> = [no_faults]
  spec var done = no_faults
  for at, fault in @list() {
    invariant every each: Fault { done.has(each) == @list()[..at].has(each) }
    invariant every set: Faults {
      sets.has(set) == (set.is_within(done) and set.count() <= max_count)
    }

    grown = sets.filter(set => set.count() < max_count).map(set => set.plus(fault))
    proof grows(sets, grown, done, fault, max_count)
    sets.append(grown)
    spec done = done.plus(fault)
  }

  sets
}

// Whether a pupil could follow all of these, since no two replace the same step.
pub spec fn Faults.is_method(self) -> Bool {
  every a: Fault, b: Fault {
    if @has(a) and @has(b) and a.step == b.step { a == b }
  }
}

// Whether two of these replace the same step.
pub fn Faults.has_clash(self) -> Bool {
  claim result == not @is_method()

  listed = @list()
  for at, fault in listed {
    invariant every done in listed[..at] {
      every other: Fault {
        if @has(other) and other.step == done.step { other == done }
      }
    }

    if listed.any(other => other != fault and other.step == fault.step) { return true }
  }

  false
}

// A key that sorts sets by whose faults come first in the table.
pub fn Faults.table_order(self) -> List<Int> { @list().map(fault => Int(fault)) }

pub fn Faults.common(self, other: Faults) -> Faults {
  claim every fault: Fault { result.has(fault) == (@has(fault) and other.has(fault)) }

  Faults { bits: @bits & other.bits }
}

pub spec fn are_distinct(sets: [Faults]) -> Bool {
  every j in 0..sets.size {
    every i in 0..j { sets[i] != sets[j] }
  }
}

pub proof fn a_part_is_smaller(part: Faults, whole: Faults) {
  require part.is_within(whole)
  claim part == whole or part.count() < whole.count()
}

pub proof fn one_fewer(whole: Faults, fault: Fault) {
  require whole.has(fault)
  claim whole.minus(fault).count() == whole.count() - 1 and whole.minus(fault).plus(fault) == whole
}

proof fn grows(sets: [Faults], grown: [Faults], done: Faults, fault: Fault, max_count: Int) {
  require are_distinct(sets), not done.has(fault)
  require every set: Faults {
    sets.has(set) == (set.is_within(done) and set.count() <= max_count)
  }

  require grown == sets.filter(set => set.count() < max_count).map(set => set.plus(fault))
  claim are_distinct(sets + grown)
  claim every set: Faults {
    (sets + grown).has(set) == (set.is_within(done.plus(fault)) and set.count() <= max_count)
  }

  small = sets.filter(set => set.count() < max_count)
  prove every set in small { not set.has(fault) and set.plus(fault).minus(fault) == set }
  prove are_distinct(grown)
  prove every set in grown {
    set.has(fault) and set.is_within(done.plus(fault)) and set.count() <= max_count
  } by {
    one_fewer(set, fault)
  }

  prove every set: Faults {
    if set.has(fault) and set.is_within(done.plus(fault)) and set.count() <= max_count {
      grown.has(set)
    }
  } by {
    one_fewer(set, fault)
    prove small.has(set.minus(fault))
  }
}

const faults_by_step: List<Faults> =
  Step.all.map(step => Faults.of(Fault.all.filter(fault => fault.step == step)))

// Returns the faults that can stand in for a step's right rule.
pub fn Step.faults(self) -> Faults {
  claim every fault: Fault { result.has(fault) == (fault.step == self) }

  faults_by_step[Int(self)]
}

const faults_by_family: List<Faults> =
  Family.all.map(family => Faults.of(Fault.all.filter(fault => fault.step.family == family)))

pub fn Family.faults(self) -> Faults {
  claim every fault: Fault { result.has(fault) == (fault.step.family == self) }

  faults_by_family[Int(self)]
}

pub fn Faults.in_family(self, family: Family) -> Faults {
  claim every fault: Fault {
    result.has(fault) == (@has(fault) and fault.step.family == family)
  }

  @common(family.faults())
}
