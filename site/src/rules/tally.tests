fn split(yes: (Size, Size), no: (Size, Size)) -> Split {
  Split {
    yes: Tally { successes: yes.0, failures: yes.1 },
    no: Tally { successes: no.0, failures: no.1 },
  }
}

test "a perfect split removes all the mixing, and an even one removes none" {
  expect split((4, 0), (0, 6)).gain() == 1.0
  expect split((2, 3), (4, 6)).gain().is_near(0.0, 1e-12)
  expect split((3, 1), (1, 3)).gain() == 0.25
}

test "one pure side beats two middling ones that get as many rows wrong" {
  expect split((2, 0), (2, 4)).is_cleaner_than(split((3, 1), (1, 3)))
  expect not split((3, 1), (1, 3)).is_cleaner_than(split((1, 3), (3, 1)))
}

test "nine in ten is nearly pure, whichever outcome it is" {
  slab = Tally { successes: 40, failures: 60 }
  expect Tally { successes: 9, failures: 1 }.is_nearly_pure(slab)
  expect Tally { successes: 1, failures: 9 }.is_nearly_pure(slab)
  expect not Tally { successes: 8, failures: 1 }.is_nearly_pure(slab)
}

test "the most mixed split of the largest table can be compared" {
  even = split((2500, 2500), (2500, 2500))
  expect split((2501, 2499), (2499, 2501)).is_cleaner_than(even) and not even.is_cleaner_than(even)
}

test "a slab whose successes are rare isn't nearly pure from the start" {
  slab = Tally { successes: 6, failures: 94 }
  expect not slab.is_nearly_pure(slab)
  expect Tally { successes: 1, failures: 49 }.is_nearly_pure(slab)
}
