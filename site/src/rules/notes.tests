test "only a column that has a date with slashes says which comes first" {
  expect description(Column("Date", ["2026-05-31", "2026-06-01"])) == "2026-05-31 to 2026-06-01"
  expect description(Column("Date", ["2026-05-31", "31/5/2026", "2026-06-01"]))
    == "2026-05-31 to 2026-06-01, day first"
}

test "answers that can't be read are counted, but not those that say they're blank" {
  dates = List.filled(18, Text("1/5/2026"))
  expect unread_note(Column("Date", dates + ["?", ""])) is none
  expect unread_note(Column("Date", dates + ["NA", "31/2/2026"]))
    == "1 answer was taken as blank: “31/2/2026”."
  expect unread_note(Column("Date", dates + ["soon", "later"]))
    == "2 answers were taken as blank, starting with “soon”."
}

test "the notes on quotes count the cells, and give the first row of each kind" {
  expect quote_notes(Quotes {}).is_empty()
  expect quote_notes(Quotes { dittos: List.filled(1200, 7), multiline: [0, 5] }) == [
    "1,200 ditto marks were taken as blank, starting in row 7.",
    "2 cells of several lines were read, starting in the headings.",
  ]
}
