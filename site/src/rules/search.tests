import ./question { Code }

fn rows_of(pairs: [(Code?, Bool)]) -> List<Row> {
  List.filled_by(pairs.size, index => Row {
    index,
    answers: [pairs[index].0],
    outcome: pairs[index].1,
  })
}

test "an ordered column is cut where the outcome changes" {
  rows = rows_of([(3, true), (0, false), (2, true), (1, false), (4, true)])
  cut = best_cut(rows, [:ordered(5)], 1) else panic("there is a cut")
  expect cut.question == Question { topic_index: 0, test: :at_most(1), blanks_say_yes: false }
  expect cut.split == Split { yes: Tally { failures: 2 }, no: Tally { successes: 3 } }
}

test "names are grouped, and blanks join the side that they resemble" {
  rows = rows_of([(0, true), (1, false), (2, true), (3, false), (4, false), (none, true)])
  expect best_cut(rows, [:named(5, 5)], 1)?.question
    == Question { topic_index: 0, test: :among(0b101), blanks_say_yes: true }
}

test "being blank can be the best question" {
  rows = rows_of([(0, false), (1, false), (none, true), (none, true)])
  expect best_cut(rows, [:ordered(2)], 1)?.question.test == :answered
}

test "a cleaner cut is passed over if it leaves a piece too small" {
  rows = rows_of([(0, true), (1, false), (2, false), (3, false), (4, false)])
  expect best_cut(rows, [:ordered(5)], 1)?.question.test == :at_most(0)
  expect best_cut(rows, [:ordered(5)], 2)?.question.test == :at_most(1)
  expect best_cut(rows, [:ordered(5)], 3) is none
}

test "a column of many rare names is asked about one at a time" {
  rows = rows_of([(20, true), (20, true), (7, true), (3, false), (4, false)])
  expect best_cut(rows, [:named(30, 149)], 1)?.question.test == :exactly(20)
}

test "an ignored column, or no rows, gives no cut" {
  expect best_cut(rows_of([(0, true), (1, false)]), [:ignored], 1) is none
  expect best_cut([], [:ordered(3)], 1) is none
}

type Small = Int where 0 <= it <= 3
data Outing { depth: Small?, rock: Small?, found: Bool }

// Gini impurity as a textbook gives it, weighted by the number of rows.
fn gini_of(finds: Int, failures: Int) -> F64 {
  p = F64(finds) / F64(finds + failures)
  F64(finds + failures) * (1.0 - p * p - (1.0 - p) * (1.0 - p))
}

fn gini(outings: [Outing]) -> F64 {
  gini_of(outings.count(outing => outing.found), outings.count(outing => not outing.found))
}

fn impurity_left(outings: [Outing], smallest: Int, says_yes: fn(Outing) -> Bool) -> F64? {
  yes = outings.filter(outing => says_yes(outing))
  no = outings.filter(outing => not says_yes(outing))
  if yes.size < smallest or no.size < smallest { return none }
  gini(yes) + gini(no)
}

fn row_of(outing: Outing) -> Row {
  var answers = List<Code?>()
  answers.push(if outing.depth is some(depth) { Code(depth) } else { none })
  answers.push(if outing.rock is some(rock) { Code(rock) } else { none })
  Row { index: 0, answers, outcome: outing.found }
}

test "no question leaves less Gini impurity than the one found" (
  outings: List<Outing>,
  extra: Small,
) {
  smallest = extra + 1
  var options = List<F64?>()
  for blanks in [false, true] {
    for limit in 0..4 {
      options.push(
        impurity_left(outings, smallest, it => it.depth.map(d => d <= limit) else blanks)
      )
    }

    for group in 0..16 {
      options.push(
        impurity_left(outings, smallest, it => it.rock.map(r => (group >> r) & 1 == 1) else blanks)
      )
    }
  }

  least = options.filter_map(option => option).sorted_by(left => left.ordered_bits()).first()
  found = best_cut(outings.map(row_of), [:ordered(4), :named(4, outings.size)], smallest)
  expect (found is none) == (least is none)
  if found is some(cut) and least is some(expected) {
    left = impurity_left(outings, smallest, outing => cut.question.says_yes(row_of(outing)))
    expect (left else -1.0).is_near(expected, 1e-9)
  }
}

type Visits = Int where 0 <= it <= 4
type Least = Int where 1 <= it <= 30

// Each place has its own finds and failures, and the last pair is that of the blanks.
test "none of the groups of 13 names leaves less Gini impurity than the one found" (
  visits: [(Visits, Visits); 14],
  smallest: Least,
) {
  var pairs = List<(Code?, Bool)>(), sides: List<(Int, Int)> = [(0, 0)]
  for at, (finds, failures) in visits {
    answer = if at < 13 { some(Code(at)) } else { none }
    pairs.append(List.filled(finds, (answer, true)) + List.filled(failures, (answer, false)))
    sides.append(sides.map(side => (side.0 + finds, side.1 + failures)))
  }

  whole = sides[sides.size - 1]
  var least = F64.infinity()
  for (finds, failures) in sides {
    rest = (whole.0 - finds, whole.1 - failures)
    if min(finds + failures, rest.0 + rest.1) < smallest { continue }
    least = min(least, gini_of(finds, failures) + gini_of(rest.0, rest.1))
  }

  rows = rows_of(pairs)
  cut = best_cut(rows, [:named(13, 65)], smallest) else {
    expect least == F64.infinity()
    return
  }

  (yes, no) = (
    Tally.of(rows.filter(row => cut.question.says_yes(row))),
    Tally.of(rows.filter(row => not cut.question.says_yes(row))),
  )
  expect min(yes.total(), no.total()) >= smallest
  expect (gini_of(yes.successes, yes.failures) + gini_of(no.successes, no.failures)).is_near(
    least,
    1e-9,
  )
}
