import ./tests/helpers/logs { cove_log }

fn table_of(text: Str) -> OwnTable { OwnTable { name: "log.csv", text } }

const logged = Plan { own: table_of(cove_log()) }

test "a file loses the lines that it lacks, but typing only those that it never showed" {
  shorter = table_of(cove_log(count: 38))
  expect loss_from(shorter, :file, logged, none) == Loss { lines: 2, starts_over: false }
  expect loss_from(shorter, :typing, logged, Draft { text: shorter.text, base: cove_log() }) is none
  expect loss_from(shorter, :typing, logged, Draft {
    text: shorter.text,
    base: cove_log(count: 39),
  }) == Loss { lines: 1, starts_over: false }
}

test "other headings start a table over, unless it's the first or would be refused" {
  renamed = table_of(cove_log().replace("Place", "place"))
  expect loss_from(renamed, :typing, logged, none) == Loss { lines: 1, starts_over: true }
  expect loss_from(renamed, :typing, Plan {}, none) is none
  expect loss_from(table_of("Bay,Won\na,yes"), :typing, logged, none) is none
}

test "after a failed save, a tab only saves if no other has changed the table" {
  (longer, theirs) =
    (Plan { own: table_of(cove_log(count: 41)) }, Plan { own: table_of(cove_log(count: 50)) })
  for stored in [none, some(Plan {}), some(Plan { ..logged, table: "loaves" })] {
    expect course_for(longer, logged.own, stored) == :save
  }

  expect course_for(longer, logged.own, theirs) == :withhold
  expect course_for(logged, logged.own, theirs) == :follow(theirs)
}
