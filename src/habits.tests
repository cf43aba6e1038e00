import random
import ./helpers { random_habits_page }
import ./problems { Operation }

fn best_for(family: Family, entries: [Entry]) -> (List<Faults>, Size) {
  best_in(family, entries, search.recipes_for(entries))
}

fn best_of(family: Family, text: Str) -> List<List<Fault>> {
  best_for(family, page.parse(text, 10)).0.map(set => set.list())
}

test "right answers don't outvote a habit" {
  text = "81 - 38 = 57\n62 - 44 = 18\n92 - 45 = 53\n741 - 356 = 385\n93 - 47 = 46"
  expect best_of(:subtracting, text) == [[:smaller_from_larger]]
  expect best_of(:adding, text) == [[]]
}

test "one answer is never enough for a habit, nor are two for a pair" {
  expect best_of(:subtracting, each("", "81 - 38 = 57", "81 - 38 = 57\n73 - 26 = 50")) == [[]]
  expect best_of(:adding, "36 x 24 = 186\n47 x 35 = 326") == [[]]
  expect best_of(:adding, "36 x 24 = 186\n47 x 35 = 326\n36 x 24 = 186")
    == [[:times_drops_carry, :forgets_shift]]
}

test "two habits may replace the same step" {
  expect best_of(:subtracting, "81 - 38 = 57\n73 - 26 = 50\n92 - 45 = 53\n64 - 29 = 40")
    == [[:smaller_from_larger, :zero_instead_of_borrow]]
}

test "two habits that replace the same step are never used on the same problem" {
  // The units are 8 - 1, and the tens are 0 for want of a borrow.
  expect best_of(:subtracting, "931 - 168 = 807\n".repeat(5)) == [[]]
}

fn found_in(text: Str) -> Habits { find(page.parse(text, 10)) }

test "of sets that tie, the one that's passed up least is shown, and then the first in the table" {
  wrong = "60 - 27 = 47\n400 - 123 = 323\n"
  expect found_in(wrong).set.list() == [:smaller_from_larger]

  found = found_in("{wrong}52 - 17 = 35")
  expect found.set.list() == [:zero_minus_n_is_n]
  expect found.rivals == [Faults.of([:smaller_from_larger])]
}

test "rivals are in that order too, whichever family they differ in" {
  found = found_in("904 - 237 = 677\n23 x 10 = 23\n".repeat(2) + "21 x 13 = 273")
  expect found.set.list() == [:borrow_stops_at_zero, :zero_row_not_shifted]
  expect found.rivals.map(rival => rival.list()) == [
    [:zero_becomes_ten, :zero_row_not_shifted],
    [:borrow_stops_at_zero, :forgets_shift],
    [:zero_becomes_ten, :forgets_shift],
  ]
}

test "an answer that either of two habits gives is put down to the first in the table" {
  found = found_in("81 - 38 = 57\n92 - 45 = 53\n520 - 137 = 397\n730 - 254 = 484\n60 - 27 = 47")
  expect found.set.list() == [:smaller_from_larger, :zero_minus_n_is_n]
  expect found.uses_of(:smaller_from_larger).map(finding => finding.entry.line_number) == [1, 2, 5]
}

test "three habits are found in each family, and no more" {
  text = "81 - 38 = 57\n73 - 26 = 50\n358 - 23 = 35\n85 / 4 = 21\n"
    + "47 + 38 = 75\n47 + 38 = 715\n27 x 5 = 105\n21 x 13 = 84\n"
  found = found_in(text.repeat(2))
  expect found.set.count() == 6 and found.rivals.size == 15
  expect found.findings.count(finding => finding.is_explained()) == 12
}

// From here on is a plain version of the search, written from the rules in README.md and NOTES.md.
// It has no recipes, and works each answer by each set.
fn sets_of_three(among: [Fault]) -> List<List<Fault>> {
  var sets: List<List<Fault>> = [[]]
  for i in 0..among.size {
    sets.push([among[i]])
    for j in i + 1..among.size {
      sets.push([among[i], among[j]])
      for k in j + 1..among.size { sets.push([among[i], among[j], among[k]]) }
    }
  }

  sets
}

fn is_wrong(entry: Entry) -> Bool { entry.problem.answer(no_faults) != entry.written }

fn would_write(used: [Fault], entry: Entry) -> Bool {
  Set.of(used.map(fault => fault.step)).size == used.size
    and entry.problem.answer(Faults.of(used)) == entry.written
}

fn best_by_trying_all(family: Family, entries: [Entry]) -> (List<List<Fault>>, Int) {
  sets = sets_of_three(Fault.all.filter(fault => fault.step.family == family))
  ways = entries
    .filter(entry => entry.problem.operation.family == family and is_wrong(entry))
    .map(entry => Set.of(sets.filter(used => would_write(used, entry))))
  ranks = sets.map(set => {
    parts = sets_of_three(set)
    (ways.count(giving => parts.any(used => giving.has(used))) - set.size, -set.size)
  })

  highest = ranks.max() else panic("there's always a set")
  var best = List<List<Fault>>()
  for at, set in sets {
    if ranks[at] == highest { best.push(set) }
  }

  (best, highest.0 + best[0].size)
}

test "each family gets the same sets as by working every answer with every set" (seed: u32) {
  set_time_limit(120s)
  var rng = random.new(seed)
  size = rng.between(1, 24)
  entries = random_habits_page(edit rng, Operation.all, size)
  for family in Family.all {
    (sets, explained) = best_for(family, entries)
    (expected, count) = best_by_trying_all(family, entries)
    expect Set.of(sets.map(set => set.list())) == Set.of(expected)
    expect (sets.size, Int(explained)) == (expected.size, count)
  }
}

fn positions(set: [Fault]) -> List<Int> { set.map(fault => Int(fault)) }

test "sets are ordered, and answers put down to habits, as in the plain version" (seed: u32) {
  set_time_limit(120s)
  var rng = random.new(seed)
  size = rng.between(1, 24)
  entries = random_habits_page(edit rng, Operation.all, size)
  subtracting = best_by_trying_all(:subtracting, entries).0
  ties = best_by_trying_all(:adding, entries).0
    .flat_map(first => subtracting.map(second => (first + second).sorted_by(fault => Int(fault))))
    .sorted_by(
      set => (
        set.sum(
          habit => entries.count(entry => not is_wrong(entry) and not would_write([habit], entry))
        ),
        positions(set),
      )
    )

  found = find(entries)
  expect ([found.set] + found.rivals).map(set => set.list()) == ties
  for at, entry in entries {
    giving = sets_of_three(ties[0]).filter(used => is_wrong(entry) and would_write(used, entry))
    expect found.findings[at].explanation?.list()
      == giving.min_by(used => (used.size, positions(used)))
  }
}
