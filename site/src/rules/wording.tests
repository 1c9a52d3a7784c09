import ./question { Question, Test }
import ./setup { Setup }
import ./sheet { Sheet }

const usual = Setup { outcome: 2, success: "yes", smallest: 1 }

// Each row is there four times, so that holding one back leaves its values in the slab.
fn beach() -> Sheet {
  lines = ["chalk,1,no", "clay,2,no", "flint,3,no", "shale,4,yes", "slate,,yes"]
  rows = lines.flat_map(line => List.filled(4, line.split(',').list().map(cell => Text(cell))))
  Sheet { names: ["Rock", "Tide", "Found"], rows }
}

// Blanks say yes to all of these questions.
fn said(table: Sheet, turns: [(Int, Test, Bool)]) -> List<Text> {
  route = turns.map(((topic_index, test, says_yes)) => Turn {
    question: Question { topic_index, test, blanks_say_yes: true },
    says_yes,
  })

  conditions(Dig(table, usual), Piece { place: "", route })
}

test "limits on one column are merged, and blanks are mentioned where they go" {
  expect said(beach(), [(1, :at_most(2), true)]) == ["Tide: up to 3 (or blank)"]
  expect said(beach(), [(1, :at_most(2), false)]) == ["Tide: over 3"]
  expect said(beach(), [(1, :at_most(2), true), (0, :among(1), true), (1, :at_most(0), false)])
    == ["Tide: over 1, up to 3", "Rock: chalk"]
  expect said(beach(), [(1, :answered, false)]) == ["Tide: blank"]
}

test "a few names are listed, and many are described by what they aren't" {
  expect said(beach(), [(0, :among(0b11000), true)]) == ["Rock: shale or slate"]
  expect said(beach(), [(0, :among(0b11000), false)]) == ["Rock: chalk, clay or flint"]
  expect said(beach(), [(0, :among(0b01000), false)]) == ["Rock: not shale"]
}

test "a side that takes a held-back row's new name isn't labeled with only the old ones" {
  var table = beach()
  for index, edit cells in table.rows {
    if usual.holds_back(index) { cells[0] = "basalt" }
  }

  expect said(table, [(0, :among(0b11000), false)]) == ["Rock: not shale or slate"]
}

test "an answer counts the names that it leaves out, and keeps its not" {
  answer = Answer { choices: ["ash", "mud", "tar"], says_not: true }
  expect List.filled_by(4, shown => answer.naming(shown))
    == ["not any of 3 names", "not ash or 2 more", "not ash, mud or 1 more", "not ash, mud or tar"]
}

test "a percentage is rounded, but never to all or nothing" {
  expect percent(Tally { successes: 2, failures: 1 }) == "67%"
  expect percent(Tally { successes: 999, failures: 1 }) == "99%"
  expect percent(Tally { successes: 1, failures: 999 }) == "1%"
  expect percent(Tally { successes: 4 }) == "100%" and percent(Tally {}) == "0%"
}

test "a heading is asked with one question mark" {
  expect as_question(Column(each("Storm", "Storm?"), [])) == "Storm?"
}
