import ./sheet

test "a yes-or-no column is preferred to one that only has two values" {
  table =
    sheet.parse("Size,Found,Side\n" + "1,Y,left\n2,no,right\n3,TRUE,left\n4,,left\n".repeat(2))
  setup = suggest(table)
  expect (setup.outcome, setup.success) == (1, "yes")
  expect table.rows[..4].map(cells => setup.outcome_of(cells))
    == [some(true), some(false), some(true), none]
}

fn counting_to(last: Int) -> Sheet {
  sheet.parse("a,b\n" + List.filled_by(last, i => "{i + 1},x\n").join(""))
}

test "a table with nothing like an outcome is refused" {
  // Rows 3 and 6 are held back, so these have seven answers to go by, and then six.
  expect suggest(counting_to(9)) fails Unusable { .. }
  expect suggest(counting_to(8)).goal() == Goal { outcome: 0, success: "1" }
}

test "a count of people isn't taken for the outcome, and nor is no taken for a success" {
  counted = sheet.parse("Found,People\n" + "yes,1\nno,2\nno,1\n".repeat(4))
  expect suggest(counted).goal() == Goal { outcome: 0, success: "yes" }
  expect suggest(sheet.parse("Bay,Found\n" + "a,some\nb,no\nc,no\n".repeat(4))).success == "some"
}

table Answers | success: Str | failure: Str {
  words       | "yes"        | "no"
  bits        | "1"          | "0"
  results     | "won"        | "lost"
  finds       | "some"       | "no"
  fossils     | "trilobite"  | "none"
}

table Bystander | first: Str | second: Str {
  count         | "1"        | "2"
  side          | "left"     | "right"
  year          | "2025"     | "2026"
}

type Bystanders = List<Bystander> where it.size <= 4

test "among columns of two answers, the one that says yes or no is suggested, wherever it is" (
  before: Bystanders,
  answers: Answers,
  after: Bystanders,
) {
  good = before.map(it => it.first) + [answers.success] + after.map(it => it.first)
  bad = before.map(it => it.second) + [answers.failure] + after.map(it => it.second)
  headings = List.filled_by(good.size, at => "c{at}").join(",")
  table = sheet.parse("{headings},Note" + "\n{good.join(",")}\n{bad.join(",")}".repeat(4))
  expect suggest(table).goal() == Goal { outcome: before.size, success: answers.success }
}
