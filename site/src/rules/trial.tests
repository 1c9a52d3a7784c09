import ./dateless { slab_of }
import ./question { Code }
import ./slate { Strike }

// The counts are of successes and failures with the answer 0, and then with the answer 1.
fn rows(counts: [Size]) -> List<Row> {
  var made = List<Row>()
  for i, count in counts {
    answers: List<Code?> = [Code(i / 2)]
    made.append(List.filled(count, Row { index: 0, answers, outcome: i % 2 == 0 }))
  }

  made
}

fn cracked(counts: [Size]) -> Slate {
  slab_of(rows(counts), [:ordered(2)], 1).after([Strike { place: "" }])
}

test "held-back rows are counted where they land, unless they have no outcome" {
  var held_back = rows([7, 2, 3, 11])
  held_back.push(Row { index: 0, answers: [0], outcome: none })
  trial = Trial(cracked([18, 2, 3, 27]), held_back)
  expect trial.rich.held_back == Tally { successes: 7, failures: 2 }
  expect trial.poor.slab == Tally { successes: 3, failures: 27 }
  expect (trial.right, trial.right_uncracked, trial.judged()) == (18, 13, 23)
}

test "the verdict follows how much of the promised gap survives" {
  slate = cracked([18, 2, 2, 18])
  expect Trial(slate, rows([17, 3, 3, 17])).verdict() == :holds
  expect Trial(slate, rows([14, 6, 6, 14])).verdict() == :fades
  expect Trial(slate, rows([12, 8, 8, 12])).verdict() == :chance
  expect Trial(slate, rows([2, 18, 18, 2])).verdict() == :chance
  expect Trial(slate, rows([0, 9, 0, 9])).verdict() == :chance
  expect Trial(slate, rows([4, 0, 0, 30])).verdict() == :too_few
  expect Trial(cracked([5, 5, 5, 5]), rows([9, 0, 0, 9])).verdict() == :no_pattern
}

test "a shortfall that luck could explain doesn't count against a pattern" {
  slate = cracked([15, 5, 5, 15])
  expect Trial(slate, rows([26, 14, 14, 26])).verdict() == :holds
  expect Trial(slate, rows([260, 140, 140, 260])).verdict() == :fades
}

test "a rare outcome's pattern can hold, though no fragment is mostly successes" {
  trial = Trial(cracked([30, 70, 1, 99]), rows([15, 35, 1, 49]))
  expect trial.verdict() == :holds and trial.right == trial.right_uncracked
}

test "a fragment's call comes from the slab, even when the held-back rows go the other way" {
  expect Trial(cracked([18, 2, 2, 18]), rows([1, 9, 7, 3])).right == 4
}
