// Counts the rows that pass each of many tests, without going through the rows for each one.
import ./question { Row, Test }
import ./tally { Tally }

// A test, and the rows whose answers pass it.
pub data Passing { test: Test, tally: Tally }

// Whether a row has this outcome, and an answer that passes the test.
pub fn passes(row: Row, outcome: Bool, topic_index: Int, test: Test) -> Bool {
  row.outcome == outcome and row.answer(topic_index) is some(code) and test.passes(code)
}

pub spec fn tally_passing(rows: [Row], topic_index: Int, test: Test) -> Tally {
  Tally {
    successes: rows.count(row => passes(row, true, topic_index, test)),
    failures: rows.count(row => passes(row, false, topic_index, test)),
  }
}

// How many of the rows that pass the test have a code below the limit.
spec fn count_below(rows: [Row], outcome: Bool, topic_index: Int, test: Test, limit: Int) -> Int {
  rows.count(
    row => passes(row, outcome, topic_index, test)
      and row.answer(topic_index) is some(code)
      and code < limit
  )
}

pub spec fn tally_below(rows: [Row], topic_index: Int, test: Test, limit: Int) -> Tally {
  Tally {
    successes: count_below(rows, true, topic_index, test, limit),
    failures: count_below(rows, false, topic_index, test, limit),
  }
}

pub proof fn raising_the_limit(
  rows: [Row],
  outcome: Bool,
  topic_index: Int,
  test: Test,
  code: Size,
) {
  claim count_below(rows, outcome, topic_index, test, code + 1)
    == count_below(rows, outcome, topic_index, test, code)
      + if test.passes(code) {
        rows.count(row => passes(row, outcome, topic_index, :exactly(code)))
      } else {
        0
      }
}

// `width` is how many codes the tests can name.
pub fn tally_each(rows: [Row], topic_index: Int, tests: [Test], width: Size) -> List<Passing> {
  proved require every test in tests { test.fits(width) }
  claim result.size == tests.size
  claim every i, test in tests {
    result[i] == Passing { test, tally: tally_passing(rows, topic_index, test) }
  }

  successes = count_passing(rows, true, topic_index, tests, width)
  failures = count_passing(rows, false, topic_index, tests, width)
  List.filled_by(tests.size, at => Passing {
    test: tests[at],
    tally: Tally { successes: successes[at], failures: failures[at] },
  })
}

fn count_passing(
  rows: [Row],
  outcome: Bool,
  topic_index: Int,
  tests: [Test],
  width: Size,
) -> List<Size> {
  proved require every test in tests { test.fits(width) }
  claim result.size == tests.size
  claim every i, test in tests {
    result[i] == rows.count(row => passes(row, outcome, topic_index, test))
  }

  bins = count_each(rows, outcome, topic_index, width)
  var below: List<Size> = [0]
  for code in 0..width {
    invariant every limit in 0..=code {
      below[limit] == count_below(rows, outcome, topic_index, :answered, limit)
    }

    below.push(below[code] + bins[code])
  }

  var counts = List<Size>()
  for at, test in tests {
    invariant counts.size == at

    var count: Size = 0
    match test {
      :answered => count = rows.count(row => passes(row, outcome, topic_index, test))
      :at_most(code) => count = below[code + 1]
      :exactly(code) => count = bins[code]
      :among(_) => for code in 0..width {
        invariant count == count_below(rows, outcome, topic_index, test, code)

        if test.passes(code) { count += bins[code] }
      }
    }

    counts.push(count)
  }

  counts
}

pub fn count_each(rows: [Row], outcome: Bool, topic_index: Int, width: Size) -> List<Size> {
  claim result.size == width
  claim every code in 0..width {
    result[code] == rows.count(row => passes(row, outcome, topic_index, :exactly(code)))
  }

  var bins: List<Size> = List.filled(width, 0)
  for row in rows {
    if row.outcome == outcome and row.answer(topic_index) is some(code) and code < width {
      bins[code] += 1
    }
  }

  bins
}
