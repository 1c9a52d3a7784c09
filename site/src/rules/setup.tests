import ./sheet

test "exactly one row of each run is held back" (seed: u32, spacing: Spacing, run: u16) {
  setup = Setup { outcome: 0, success: "yes", smallest: 1, spacing, seed }
  expect List.filled_by(spacing, i => run * spacing + i).count(index => setup.holds_back(index))
    == 1
}

test "a yes-or-no column is preferred to one that only has two values" {
  table =
    sheet.parse("Size,Found,Side\n" + "1,Y,left\n2,no,right\n3,TRUE,left\n4,,left\n".repeat(2))
  setup = suggest(table)
  expect (setup.outcome, setup.success) == (1, "yes")
  expect table.rows[..4].map(cells => setup.outcome_of(cells))
    == [some(true), some(false), some(true), none]
}

test "a table with nothing like an outcome is refused" {
  table = sheet.parse("a,b\n1,x\n2,x\n3,x\n4,x\n5,x\n6,x\n7,x\n8,x\n")
  expect suggest(table) fails Unusable { .. }
}
