# Faulty methods in base 10, with which the scripts play a pupil without the program's help.

# Takes the smaller digit from the larger in each column of a - b, and never borrows.
function smaller_from_larger(a, b,    place, above, below, difference) {
  for (place = 1; place <= a; place *= 10) {
    above = int(a / place) % 10; below = int(b / place) % 10
    difference += place * (above > below ? above - below : below - above)
  }
  return difference
}

# Adds up the rows of a x b without moving them to the left.
function forgets_shift(a, b,    place, product) {
  for (place = 1; place <= b; place *= 10) product += a * (int(b / place) % 10)
  return product
}
