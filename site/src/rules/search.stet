// Finds the question that best separates successes from failures.
import ./counting { Passing, passes, tally_each, tally_passing }
import ./groups { extreme_groups, surround }
import ./question { Question, Row, Test, Values }
import ./tally {
  Split, Tally, an_extreme_is_cleanest, are_alike, is_cleaner, stays_beaten, stays_behind,
}

// A question, and how it divides the rows.
pub data Cut { question: Question, split: Split }

// How a question divides the rows, worked out the slow and obvious way.
pub spec fn split_by(rows: [Row], question: Question) -> Split {
  opaque
  Split {
    yes: Tally {
      successes: rows.count(row => row.outcome == true and question.says_yes(row)),
      failures: rows.count(row => row.outcome == false and question.says_yes(row)),
    },
    no: Tally {
      successes: rows.count(row => row.outcome == true and not question.says_yes(row)),
      failures: rows.count(row => row.outcome == false and not question.says_yes(row)),
    },
  }
}

// The fewest rows that a piece may have.
pub type Smallest = Int where it >= 1

pub spec fn can_ask(question: Question, columns: [Values]) -> Bool {
  0 <= question.column < columns.size and columns[question.column].allows(question.test)
}

// Whether the question can be asked, and leaves both pieces large enough.
pub spec fn is_fair(
  question: Question,
  rows: [Row],
  columns: [Values],
  smallest: Smallest,
) -> Bool {
  can_ask(question, columns) and split_by(rows, question).leaves_at_least(smallest)
}

// Whether the question is fair, and no fair question separates the rows better.
pub spec fn is_best(
  question: Question,
  rows: [Row],
  columns: [Values],
  smallest: Smallest,
) -> Bool {
  is_fair(question, rows, columns, smallest) and every other: Question {
    if is_fair(other, rows, columns, smallest) {
      not is_cleaner(split_by(rows, other), split_by(rows, question))
    }
  }
}

// Whether the question is fair, and no fair question about its column separates the rows better.
pub spec fn is_best_in_its_column(
  question: Question,
  rows: [Row],
  columns: [Values],
  smallest: Smallest,
) -> Bool {
  is_fair(question, rows, columns, smallest) and every other: Question {
    if other.column == question.column and is_fair(other, rows, columns, smallest) {
      not is_cleaner(split_by(rows, other), split_by(rows, question))
    }
  }
}

// A tie goes to the earlier column.
pub fn best_cut(rows: [Row], columns: [Values], smallest: Smallest) -> Cut? {
  claim if result is some(cut) { is_best(cut.question, rows, columns, smallest) }
  claim if result is some(cut) { cut.split == split_by(rows, cut.question) }
  claim if result is none {
    every other: Question { not is_fair(other, rows, columns, smallest) }
  }

  ranked_cuts(rows, columns, smallest).first()
}

// The best that one column can do.
pub fn best_cut_in(column: Int, rows: [Row], columns: [Values], smallest: Smallest) -> Cut? {
  require 0 <= column < columns.size
  claim if result is some(cut) {
    cut.question.column == column and is_best_in_its_column(cut.question, rows, columns, smallest)
  }

  claim if result is some(cut) { cut.split == split_by(rows, cut.question) }
  claim if result is none {
    every other: Question {
      other.column != column or not is_fair(other, rows, columns, smallest)
    }
  }

  tests = contenders(rows, column, columns[column])
  cuts = all_cuts(rows, column, tests)
  best = cleanest(cuts, smallest)
  prove every other: Question {
    if other.column == column and is_fair(other, rows, columns, smallest) {
      best is some(cut) and not is_cleaner(split_by(rows, other), cut.split)
    }
  } by {
    spec passing = tally_passing(rows, column, other.test)
    if tests.first_where(it => it.tally.outdoes(passing, true)) is some(richer)
        and tests.first_where(it => it.tally.outdoes(passing, false)) is some(poorer) {
      spec first = Question { ..other, test: richer.test }
      spec second = Question { ..other, test: poorer.test }
      prove cuts.has(exact_cut(rows, first)) and cuts.has(exact_cut(rows, second))
      blanks_change_nothing(rows, other, first, true)
      blanks_change_nothing(rows, other, second, false)
      an_extreme_is_cleanest(split_by(rows, other), split_by(rows, first), split_by(rows, second))
      prove split_by(rows, first).leaves_at_least(smallest)
        and split_by(rows, second).leaves_at_least(smallest)
      if best is some(cut) {
        spec rival = if is_cleaner(split_by(rows, other), split_by(rows, first)) {
          second
        } else {
          first
        }

        stays_behind(split_by(rows, other), split_by(rows, rival), cut.split)
      }
    }
  }

  best
}

// A test that outdoes another still does once the blanks have joined the same side of each.
proof fn blanks_change_nothing(rows: [Row], question: Question, rival: Question, outcome: Bool) {
  require rows.size <= Size.max_items(), rival == Question { ..question, test: rival.test }
  require tally_passing(rows, question.column, rival.test)
    .outdoes(tally_passing(rows, question.column, question.test), outcome)
  claim are_alike(split_by(rows, question), split_by(rows, rival))
  claim split_by(rows, rival).yes.outdoes(split_by(rows, question).yes, outcome)

  sides_add_up(rows, question)
  sides_add_up(rows, rival)
}

proof fn sides_add_up(rows: [Row], question: Question) {
  require rows.size <= Size.max_items()

  spec split = split_by(rows, question)
  spec passing = tally_passing(rows, question.column, question.test)
  spec blanks = if question.blanks_say_yes { blank_tally(rows, question.column) } else { Tally {} }
  claim split.yes.is_sum_of(passing, blanks) and Tally.of(rows).is_sum_of(split.yes, split.no)

  adding_up(rows, question, true)
  adding_up(rows, question, false)
}

// The best that each column can do, from the cleanest down. A tie goes to the earlier column.
pub fn ranked_cuts(rows: [Row], columns: [Values], smallest: Smallest) -> List<Cut> {
  claim every cut in result {
    is_best_in_its_column(cut.question, rows, columns, smallest)
      and cut.split == split_by(rows, cut.question)
  }

  claim if result.first() is some(cut) { is_best(cut.question, rows, columns, smallest) }

  // A column is only left out if it has no fair question.
  claim every question: Question {
    if is_fair(question, rows, columns, smallest) {
      any cut in result { cut.question.column == question.column }
    }
  }

  var cuts = List<Cut>()
  for column in 0..columns.size {
    invariant every cut in cuts {
      is_best_in_its_column(cut.question, rows, columns, smallest)
        and cut.split == split_by(rows, cut.question)
    }

    invariant every question: Question {
      if question.column < column and is_fair(question, rows, columns, smallest) {
        any cut in cuts { cut.question.column == question.column }
      }
    }

    invariant every cut in cuts { not is_cleaner(cut.split, cuts[0].split) }

    cut = best_cut_in(column, rows, columns, smallest) else continue
    rank(edit cuts, cut)
  }

  prove every question: Question {
    if is_fair(question, rows, columns, smallest) {
      not is_cleaner(split_by(rows, question), cuts[0].split)
    }
  } by {
    if cuts.first_where(cut => cut.question.column == question.column) is some(cut) {
      stays_behind(split_by(rows, question), cut.split, cuts[0].split)
    }
  }

  cuts
}

// Puts a cut in front of the first one that it's cleaner than.
fn rank(edit cuts: List<Cut>, cut: Cut) {
  proved require cut.split.leaves_at_least(1),
    every other in cuts { other.split.leaves_at_least(1) }
  proved require every other in cuts { not is_cleaner(other.split, cuts[0].split) }
  claim every other: Cut { cuts.has(other) == (other == cut or (old cuts).has(other)) }
  claim every other in cuts { not is_cleaner(other.split, cuts[0].split) }

  prove every other in cuts {
    if is_cleaner(cut.split, cuts[0].split) { not is_cleaner(other.split, cut.split) }
  } by {
    stays_beaten(other.split, cuts[0].split, cut.split)
  }

  var at = 0
  while at < cuts.size and not cut.split.is_cleaner_than(cuts[at].split) { at += 1 }
  cuts.insert(at, cut)
}

// The first of the cleanest cuts that leave both pieces large enough.
fn cleanest(cuts: [Cut], smallest: Smallest) -> Cut? {
  claim if result is some(best) { cuts.has(best) and best.split.leaves_at_least(smallest) }
  claim every cut in cuts {
    if cut.split.leaves_at_least(smallest) {
      result is some(best) and not is_cleaner(cut.split, best.split)
    }
  }

  var found: Cut? = none
  for at, cut in cuts {
    invariant every other in cuts[..at] {
      if other.split.leaves_at_least(smallest) {
        found is some(best) and not is_cleaner(other.split, best.split)
      }
    }

    if not cut.split.leaves_at_least(smallest) { continue }
    if found is some(best) {
      if not cut.split.is_cleaner_than(best.split) { continue }
      prove every other in cuts[..at] {
        if other.split.leaves_at_least(smallest) { not is_cleaner(other.split, cut.split) }
      } by {
        if other.split.leaves_at_least(smallest) {
          stays_beaten(other.split, best.split, cut.split)
        }
      }
    }

    found = cut
  }

  found
}

spec fn exact_cut(rows: [Row], question: Question) -> Cut {
  Cut { question, split: split_by(rows, question) }
}

// The tests that are worth trying on a column, with the simplest first.
fn contenders(rows: [Row], column: Int, values: Values) -> List<Passing> {
  claim every found in result {
    values.allows(found.test) and found.tally == tally_passing(rows, column, found.test)
  }

  claim every test: Test {
    if values.allows(test) { surround(result, tally_passing(rows, column, test)) }
  }

  listed = tally_each(rows, column, values.tests(), values.count())
  if not values.has_many_groups() { return listed }
  groups = extreme_groups(rows, column, values.count())
  prove every test: Test {
    if values.allows(test) { surround(listed + groups, tally_passing(rows, column, test)) }
  } by {
    if test is :among(names) {
      prove surround(groups, tally_passing(rows, column, :among(names)))
    }
  }

  listed + groups
}

// Each test with the blanks on each side, and how it then divides the rows.
fn all_cuts(rows: [Row], column: Int, tests: [Passing]) -> List<Cut> {
  proved require every found in tests { found.tally == tally_passing(rows, column, found.test) }
  claim every cut in result {
    cut.question.column == column
      and (any found in tests { found.test == cut.question.test })
      and cut.split == split_by(rows, cut.question)
  }

  claim every found in tests {
    every blanks_say_yes: Bool {
      result.has(exact_cut(rows, Question { column, test: found.test, blanks_say_yes }))
    }
  }

  blanks = blank_tally(rows, column)
  whole = Tally.of(rows)

  var cuts = List<Cut>()
  for at, Passing { test, tally: passing } in tests {
    invariant every cut in cuts {
      cut.question.column == column
        and (any found in tests { found.test == cut.question.test })
        and cut.split == split_by(rows, cut.question)
    }

    invariant every earlier in tests[..at] {
      cuts.has(exact_cut(rows, Question { column, test: earlier.test, blanks_say_yes: false }))
        and cuts.has(exact_cut(rows, Question { column, test: earlier.test, blanks_say_yes: true }))
    }

    apart = cut_of(Question { column, test, blanks_say_yes: false }, passing, whole)
    joined = cut_of(Question { column, test, blanks_say_yes: true }, passing.plus(blanks), whole)
    prove apart == exact_cut(rows, apart.question) by {
      adding_up(rows, apart.question, true)
      adding_up(rows, apart.question, false)
    }

    prove joined == exact_cut(rows, joined.question) by {
      adding_up(rows, joined.question, true)
      adding_up(rows, joined.question, false)
    }

    // The first wins a tie, so where it makes no difference, blanks follow the larger side.
    is_larger = passing.total() * 2 > whole.total() - blanks.total()
    cuts.push(if is_larger { joined } else { apart })
    cuts.push(if is_larger { apart } else { joined })
  }

  cuts
}

fn cut_of(question: Question, yes: Tally, whole: Tally) -> Cut {
  Cut { question, split: Split { yes, no: whole.minus(yes) } }
}

fn blank_tally(rows: [Row], column: Int) -> Tally {
  Tally {
    successes: rows.count(row => row.outcome == true and row.answer(column) is none),
    failures: rows.count(row => row.outcome == false and row.answer(column) is none),
  }
}

// The yes side is the rows that pass, and perhaps the blanks. The no side is the rest.
proof fn adding_up(rows: [Row], question: Question, outcome: Bool) {
  spec yes = rows.count(row => row.outcome == outcome and question.says_yes(row))
  spec no = rows.count(row => row.outcome == outcome and not question.says_yes(row))
  spec blanks = rows.count(row => row.outcome == outcome and row.answer(question.column) is none)
  spec passing = rows.count(row => passes(row, outcome, question.column, question.test))
  claim yes == passing + if question.blanks_say_yes { blanks } else { 0 }
  claim yes + no == rows.count(row => row.outcome == outcome)
}
