import ./outcome { Choices }
import ./sheet

const usual = Setup { outcome: 1, success: "yes", smallest: 1 }

// Depths run from 0 to 39, and those from 20 up succeed.
fn depths() -> Sheet {
  rows = List.filled_by(40, i => ["{i}", if i >= 20 { "yes" } else { "no" }].list())
  Sheet { names: ["Depth", "Found"], rows }
}

test "each row is in the slab or held back, and never both" {
  var table = depths()
  table.rows[0][1] = ""
  table.rows[1][1] = ""
  dig = Dig(table, usual)
  expect (dig.slab.rows + dig.held_back).map(row => row.index).sorted()
    == List.filled_by(40, i => i)
  expect dig.slab.rows.all(row => row.outcome is not none and not usual.holds_back(row.index))
  expect dig.held_back.count(row => row.outcome is none) == 2
}

test "words in the held-back rows don't turn a column of numbers into names" {
  var table = depths()
  for index, edit cells in table.rows {
    if usual.holds_back(index) { cells = ["deep", "yes"] }
  }

  expect Dig(table, usual).slab.values[0] == :ordered(30)
}

test "the held-back rows can't give a column a unit, or change the one that it has" {
  var table = depths()
  for index, edit cells in table.rows {
    if usual.holds_back(index) { cells[0] = "5 cm" }
  }

  expect Dig(table, usual).codebook.by_topic[0].unit is none
  for index in [0, 1, 3, 4] { table.rows[index][0] = "5 m" }
  dig = Dig(table, usual)
  expect dig.codebook.by_topic[0].unit == "m" and dig.held_back.all(row => row.answer(0) is none)
}

test "dates in the held-back rows are read as the slab's are, even if they'd be real month first" {
  var table = depths()
  for index, edit cells in table.rows {
    cells[0] = if usual.holds_back(index) { "5/31/2026" } else { "{index % 12 + 1}/5/2026" }
  }

  dig = Dig(table, usual)
  expect dig.codebook.by_topic[0].kind == :day_first_dates
    and dig.held_back.all(row => row.answer(0) is none)
}

test "the outcome and the ignored columns are never asked about" {
  dig = Dig(depths(), Setup { ..usual, ignored: [0] })
  expect dig.slab.values == [:ignored, :ignored]
  expect dig.slab.after([Strike { place: "" }]).pieces.size == 1
}

test "a typeset minus can still be the outcome's no" {
  var table = depths()
  for edit cells in table.rows {
    cells[1] = if cells[1] == "yes" { "+" } else { "−" }
  }

  expect Dig(table, Setup { ..usual, success: "−" }).slab.rows.count(row => row.outcome == true)
    == 15
}

fn names_in(dig: Dig) -> List<Text> { dig.codebook.by_topic.map(column => column.name) }

test "a tie goes to the date, its month, its weekday and then the next column" {
  // The first is a Monday, and the second a Sunday.
  table = sheet.parse("Date,Bed,Found\n" + "2026-06-01,1,yes\n2026-07-05,2,no\n".repeat(8))
  dig = Dig(table, Setup { ..usual, outcome: 2, asked_weekdays: [0] })
  expect dig.slab.cuts_by_topic(dig.slab.pieces[0])
      .map(cut => dig.codebook.by_topic[cut.question.topic_index].name)
    == ["Date", "Date (month)", "Date (weekday)", "Bed"]
}

test "an outcome of dates offers no month or weekday, and neither can be the outcome" {
  table = sheet.parse("Date,Found\n" + "2026-06-01,yes\n2026-07-05,no\n".repeat(8))
  expect Choices(table, usual).outcomes == [0, 1]
  expect names_in(Dig(table, Setup { ..usual, outcome: 0, success: "2026-06-01" }))
    == ["Date", "Found"]
}

test "months and weekdays are in the calendar's order, and are blank where the date is" {
  var table = depths()
  for index, edit cells in table.rows {
    cells[0] = "{index % 28 + 1}/{[12, 2, 8, 4][index % 4]}/2026"
  }

  for index, cell in ["31/2/2026", "NA", "soon"] { table.rows[index][0] = cell }
  dig = Dig(table, usual)
  expect dig.codebook.by_topic[1].labels == ["Feb", "Apr", "Aug", "Dec"]
  expect dig.codebook.by_topic[2].labels == ["Mon", "Tue", "Wed", "Thu", "Fri", "Sat", "Sun"]
  for row in dig.slab.rows + dig.held_back {
    for at in 0..3 { expect (row.answer(at) is none) == (row.index < 3) }
  }

  // That's a Tuesday, and the slab has no January.
  expect dig.codebook.answers_to(["29/2/2028", ""])[1..3] == [some(0), some(1)]
  expect dig.codebook.answers_to(["2028-01-01", ""])[1..3] == [some(4), some(5)]
}

test "dates in the held-back rows alone offer no month" {
  var table = depths()
  for index, edit cells in table.rows {
    cells[0] = if usual.holds_back(index) { "2026-06-01" } else { "" }
  }

  expect names_in(Dig(table, usual)) == ["Depth", "Found"]
}

test "months and weekdays don't count toward the 60 columns" {
  table = sheet.parse("Date,".repeat(59) + "Found" + "\n{"2026-06-01,".repeat(59)}yes".repeat(8))
  expect Dig(table, Setup { ..usual, outcome: 59 }).codebook.by_topic.size == 3 * 59 + 1
}

const once = Setup { ..usual, counts_repeats_once: true }

fn numbers_of(rows: [Row]) -> List<Int> { rows.map(row => row.index + 1) }

test "a row with copies on both sides of the draw is its first copy in the slab" {
  // Rows 3 and 6 are held back.
  table = sheet.parse("Bay,Found\na,no\nb,no\nC,yes\nc,yes\nC,YES\nA,no\nd,no\nb,no")
  dig = Dig(table, once)
  expect numbers_of(dig.slab.rows) == [1, 2, 4, 7] and dig.held_back.is_empty()
  expect dig.codebook.by_topic[0].labels == ["a", "b", "c", "d"]
}

test "a row that's only in the sieve is its first copy there, even with no outcome" {
  table = sheet.parse("Bay,Found\na,no\nb,\nc,yes\nB,\nd,yes\nC,yes\nb,?\ne,no")
  dig = Dig(table, once)
  expect numbers_of(dig.slab.rows) == [1, 5, 8] and numbers_of(dig.held_back) == [2, 3, 7]
}

test "a held-back row can't take a row out of the slab by repeating it" {
  var table = depths()
  for index in 0..40 {
    if usual.holds_back(index) { table.rows[index] = depths().rows[(index + 2) % 40] }
  }

  expect Dig(table, once).slab == Dig(depths(), usual).slab
}
