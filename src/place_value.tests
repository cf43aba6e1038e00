test holds {
  [1, 2], 3, [7], 10      => true
  [0, 2], 3, [7], 10      => false
  [9], 1, [0, 1], 10      => false
  [9, 0, 0], 1, [9], 10   => true
  [0], 0, [5], 10         => true
  [9], 1, [0, 0, 0, 1], 2 => true
}
