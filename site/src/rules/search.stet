// Finds the question that best separates successes from failures.
import ./counting { Passing, passes, tally_each, tally_passing }
import ./groups { extreme_groups, surround }
import ./question { Question, Row, Test, Values }
import ./tally {
  Split, Tally, an_extreme_is_cleanest, have_the_same_totals, is_cleaner, stays_beaten,
  stays_behind,
}

// A question, and how it divides the rows.
pub data Cut { question: Question, split: Split }

// How a question divides the rows, worked out the slow and obvious way.
pub spec fn split_by(rows: [Row], question: Question) -> Split {
  opaque
  Split {
    yes: Tally {
      successes: rows.count(row => row.outcome == true and question.says_yes(row)),
      failures: rows.count(row => row.outcome == false and question.says_yes(row)),
    },
    no: Tally {
      successes: rows.count(row => row.outcome == true and not question.says_yes(row)),
      failures: rows.count(row => row.outcome == false and not question.says_yes(row)),
    },
  }
}

// The fewest rows that a piece may have.
pub type Smallest = Int where it >= 1

pub spec fn can_ask(question: Question, values: [Values]) -> Bool {
  0 <= question.topic_index < values.size and values[question.topic_index].allows(question.test)
}

// Whether the question can be asked, and leaves both pieces large enough.
pub spec fn is_fair(question: Question, rows: [Row], values: [Values], smallest: Smallest) -> Bool {
  can_ask(question, values) and split_by(rows, question).leaves_at_least(smallest)
}

// Whether the question is fair, and no fair question separates the rows better.
pub spec fn is_best(question: Question, rows: [Row], values: [Values], smallest: Smallest) -> Bool {
  is_fair(question, rows, values, smallest) and every other: Question {
    if is_fair(other, rows, values, smallest) {
      not is_cleaner(split_by(rows, other), split_by(rows, question))
    }
  }
}

// Whether the question is fair, and no fair question on its topic separates the rows better.
pub spec fn is_best_on_its_topic(
  question: Question,
  rows: [Row],
  values: [Values],
  smallest: Smallest,
) -> Bool {
  is_fair(question, rows, values, smallest) and every other: Question {
    if other.topic_index == question.topic_index and is_fair(other, rows, values, smallest) {
      not is_cleaner(split_by(rows, other), split_by(rows, question))
    }
  }
}

// A tie goes to the earlier topic.
pub fn best_cut(rows: [Row], values: [Values], smallest: Smallest) -> Cut? {
  claim if result is some(cut) { is_best(cut.question, rows, values, smallest) }
  claim if result is some(cut) { cut.split == split_by(rows, cut.question) }
  claim if result is none {
    every other: Question { not is_fair(other, rows, values, smallest) }
  }

  ranked_cuts(rows, values, smallest).first()
}

// The best that one topic can do.
pub fn best_cut_in(topic_index: Int, rows: [Row], values: [Values], smallest: Smallest) -> Cut? {
  require 0 <= topic_index < values.size
  claim if result is some(cut) {
    cut.question.topic_index == topic_index
      and is_best_on_its_topic(cut.question, rows, values, smallest)
  }

  claim if result is some(cut) { cut.split == split_by(rows, cut.question) }
  claim if result is none {
    every other: Question {
      other.topic_index != topic_index or not is_fair(other, rows, values, smallest)
    }
  }

  tests = contenders(rows, topic_index, values[topic_index])
  cuts = all_cuts(rows, topic_index, tests)
  best = cleanest(cuts, smallest)
  prove every other: Question {
    if other.topic_index == topic_index and is_fair(other, rows, values, smallest) {
      best is some(cut) and not is_cleaner(split_by(rows, other), cut.split)
    }
  } by {
    spec passing = tally_passing(rows, topic_index, other.test)
    if tests.first_where(it => it.tally.outdoes(passing, true)) is some(richer)
        and tests.first_where(it => it.tally.outdoes(passing, false)) is some(poorer) {
      spec first = Question { ..other, test: richer.test }
      spec second = Question { ..other, test: poorer.test }
      prove cuts.has(exact_cut(rows, first)) and cuts.has(exact_cut(rows, second))
      blanks_change_nothing(rows, other, first, true)
      blanks_change_nothing(rows, other, second, false)
      an_extreme_is_cleanest(split_by(rows, other), split_by(rows, first), split_by(rows, second))
      prove split_by(rows, first).leaves_at_least(smallest)
        and split_by(rows, second).leaves_at_least(smallest)
      if best is some(cut) {
        spec rival = if is_cleaner(split_by(rows, other), split_by(rows, first)) {
          second
        } else {
          first
        }

        stays_behind(split_by(rows, other), split_by(rows, rival), cut.split)
      }
    }
  }

  best
}

// A test that outdoes another still does once the blanks have joined the same side of each.
proof fn blanks_change_nothing(rows: [Row], question: Question, rival: Question, outcome: Bool) {
  require rows.size <= Size.max_items(), rival == Question { ..question, test: rival.test }
  require tally_passing(rows, question.topic_index, rival.test)
    .outdoes(tally_passing(rows, question.topic_index, question.test), outcome)
  claim have_the_same_totals(split_by(rows, question), split_by(rows, rival))
  claim split_by(rows, rival).yes.outdoes(split_by(rows, question).yes, outcome)

  sides_add_up(rows, question)
  sides_add_up(rows, rival)
}

proof fn sides_add_up(rows: [Row], question: Question) {
  require rows.size <= Size.max_items()

  spec split = split_by(rows, question)
  spec passing = tally_passing(rows, question.topic_index, question.test)
  spec blanks = if question.blanks_say_yes {
    blank_tally(rows, question.topic_index)
  } else {
    Tally {}
  }

  claim split.yes.is_sum_of(passing, blanks) and Tally.of(rows).is_sum_of(split.yes, split.no)

  adding_up(rows, question, true)
  adding_up(rows, question, false)
}

// The best that each topic can do, from the cleanest down. A tie goes to the earlier topic.
pub fn ranked_cuts(rows: [Row], values: [Values], smallest: Smallest) -> List<Cut> {
  claim every cut in result {
    is_best_on_its_topic(cut.question, rows, values, smallest)
      and cut.split == split_by(rows, cut.question)
  }

  claim if result.first() is some(cut) { is_best(cut.question, rows, values, smallest) }

  // A topic is only left out if it has no fair question.
  claim every question: Question {
    if is_fair(question, rows, values, smallest) {
      any cut in result { cut.question.topic_index == question.topic_index }
    }
  }

  var cuts = List<Cut>()
  for topic_index in 0..values.size {
    invariant every cut in cuts {
      is_best_on_its_topic(cut.question, rows, values, smallest)
        and cut.split == split_by(rows, cut.question)
    }

    invariant every question: Question {
      if question.topic_index < topic_index and is_fair(question, rows, values, smallest) {
        any cut in cuts { cut.question.topic_index == question.topic_index }
      }
    }

    invariant every cut in cuts { not is_cleaner(cut.split, cuts[0].split) }

    cut = best_cut_in(topic_index, rows, values, smallest) else continue
    rank(edit cuts, cut)
  }

  prove every question: Question {
    if is_fair(question, rows, values, smallest) {
      not is_cleaner(split_by(rows, question), cuts[0].split)
    }
  } by {
    if cuts.first_where(cut => cut.question.topic_index == question.topic_index) is some(cut) {
      stays_behind(split_by(rows, question), cut.split, cuts[0].split)
    }
  }

  cuts
}

// Puts a cut in front of the first one that it's cleaner than.
fn rank(edit cuts: List<Cut>, cut: Cut) {
  proved require cut.split.leaves_at_least(1),
    every other in cuts { other.split.leaves_at_least(1) }
  proved require every other in cuts { not is_cleaner(other.split, cuts[0].split) }
  claim every other: Cut { cuts.has(other) == (other == cut or (old cuts).has(other)) }
  claim every other in cuts { not is_cleaner(other.split, cuts[0].split) }

  prove every other in cuts {
    if is_cleaner(cut.split, cuts[0].split) { not is_cleaner(other.split, cut.split) }
  } by {
    stays_beaten(other.split, cuts[0].split, cut.split)
  }

  var at = 0
  while at < cuts.size and not cut.split.is_cleaner_than(cuts[at].split) { at += 1 }
  cuts.insert(at, cut)
}

// The first of the cleanest cuts that leave both pieces large enough.
fn cleanest(cuts: [Cut], smallest: Smallest) -> Cut? {
  claim if result is some(best) { cuts.has(best) and best.split.leaves_at_least(smallest) }
  claim every cut in cuts {
    if cut.split.leaves_at_least(smallest) {
      result is some(best) and not is_cleaner(cut.split, best.split)
    }
  }

  var found: Cut? = none
  for at, cut in cuts {
    invariant every other in cuts[..at] {
      if other.split.leaves_at_least(smallest) {
        found is some(best) and not is_cleaner(other.split, best.split)
      }
    }

    if not cut.split.leaves_at_least(smallest) { continue }
    if found is some(best) {
      if not cut.split.is_cleaner_than(best.split) { continue }
      prove every other in cuts[..at] {
        if other.split.leaves_at_least(smallest) { not is_cleaner(other.split, cut.split) }
      } by {
        if other.split.leaves_at_least(smallest) {
          stays_beaten(other.split, best.split, cut.split)
        }
      }
    }

    found = cut
  }

  found
}

spec fn exact_cut(rows: [Row], question: Question) -> Cut {
  Cut { question, split: split_by(rows, question) }
}

// The tests that are worth trying on a topic, with the simplest first.
fn contenders(rows: [Row], topic_index: Int, values: Values) -> List<Passing> {
  claim every found in result {
    values.allows(found.test) and found.tally == tally_passing(rows, topic_index, found.test)
  }

  claim every test: Test {
    if values.allows(test) { surround(result, tally_passing(rows, topic_index, test)) }
  }

  listed = tally_each(rows, topic_index, values.tests(), values.count())
  if not values.has_many_groups() { return listed }
  groups = extreme_groups(rows, topic_index, values.count())
  prove every test: Test {
    if values.allows(test) {
      surround(listed + groups, tally_passing(rows, topic_index, test))
    }
  } by {
    if test is :among(names) {
      prove surround(groups, tally_passing(rows, topic_index, :among(names)))
    }
  }

  listed + groups
}

// Each test with the blanks on each side, and how it then divides the rows.
fn all_cuts(rows: [Row], topic_index: Int, tests: [Passing]) -> List<Cut> {
  proved require every found in tests {
    found.tally == tally_passing(rows, topic_index, found.test)
  }

  claim every cut in result {
    cut.question.topic_index == topic_index
      and (any found in tests { found.test == cut.question.test })
      and cut.split == split_by(rows, cut.question)
  }

  claim every found in tests {
    every blanks_say_yes: Bool {
      result.has(exact_cut(rows, Question { topic_index, test: found.test, blanks_say_yes }))
    }
  }

  blanks = blank_tally(rows, topic_index)
  whole = Tally.of(rows)

  var cuts = List<Cut>()
  for at, Passing { test, tally: passing } in tests {
    invariant every cut in cuts {
      cut.question.topic_index == topic_index
        and (any found in tests { found.test == cut.question.test })
        and cut.split == split_by(rows, cut.question)
    }

    invariant every earlier in tests[..at] {
      cuts.has(exact_cut(rows, Question { topic_index, test: earlier.test, blanks_say_yes: false }))
        and cuts.has(exact_cut(rows, Question {
          topic_index,
          test: earlier.test,
          blanks_say_yes: true,
        }))
    }

    apart = cut_of(Question { topic_index, test, blanks_say_yes: false }, passing, whole)
    joined =
      cut_of(Question { topic_index, test, blanks_say_yes: true }, passing.plus(blanks), whole)
    prove apart == exact_cut(rows, apart.question) by {
      adding_up(rows, apart.question, true)
      adding_up(rows, apart.question, false)
    }

    prove joined == exact_cut(rows, joined.question) by {
      adding_up(rows, joined.question, true)
      adding_up(rows, joined.question, false)
    }

    // The first wins a tie, so where it makes no difference, blanks follow the larger side.
    is_larger = passing.total() * 2 > whole.total() - blanks.total()
    cuts.push(if is_larger { joined } else { apart })
    cuts.push(if is_larger { apart } else { joined })
  }

  cuts
}

fn cut_of(question: Question, yes: Tally, whole: Tally) -> Cut {
  Cut { question, split: Split { yes, no: whole.minus(yes) } }
}

fn blank_tally(rows: [Row], topic_index: Int) -> Tally {
  Tally {
    successes: rows.count(row => row.outcome == true and row.answer(topic_index) is none),
    failures: rows.count(row => row.outcome == false and row.answer(topic_index) is none),
  }
}

// The yes side is the rows that pass, and perhaps the blanks. The no side is the rest.
proof fn adding_up(rows: [Row], question: Question, outcome: Bool) {
  spec yes = rows.count(row => row.outcome == outcome and question.says_yes(row))
  spec no = rows.count(row => row.outcome == outcome and not question.says_yes(row))
  spec blanks =
    rows.count(row => row.outcome == outcome and row.answer(question.topic_index) is none)
  spec passing = rows.count(row => passes(row, outcome, question.topic_index, question.test))
  claim yes == passing + if question.blanks_say_yes { blanks } else { 0 }
  claim yes + no == rows.count(row => row.outcome == outcome)
}
