fn column(cells: Str) -> Column {
  Column("Test", cells.split('|').list().map(cell => Text(cell)))
}

test "amounts are put in order of size, and not of spelling" {
  expect column("10|9|-1.5|9.0||1e2").labels == ["-1.5", "9", "10", "1e2"]
  expect column("$1,200|$950|$1,000.50").labels == ["$950", "$1,000.50", "$1,200"]
  expect column("1,5|1,25|1,125").labels == ["1,125", "1,25", "1,5"]
  expect column("2026-10-01|2025-12-31").labels == ["2025-12-31", "2026-10-01"]
  expect column("10:05|9:30").labels == ["9:30", "10:05"]
}

test "an amount that's new falls on the proper side of each one that's known" {
  tide = column("1|2|4")
  expect ["0", "1", "1.5", "2", "3", "4", "9"].map(cell => tide.code(cell) else 99)
    == [0, 0, 1, 1, 2, 2, 3]
  expect tide.code("NA") is none and tide.code("forgot") is none
}

test "one stray word in ten leaves a column as numbers, but two don't" {
  expect column("1|2|3|4|5|6|7|8|9|forgot").values() == :ordered(9)
  expect column("1|2|3|4|5|6|7|8|lots|few").values() == :named(10, 10)
}

test "names ignore capitals, and a new one is neither blank nor a known name" {
  rock = column("Shale|chalk|shale|?")
  expect rock.labels == ["chalk", "Shale"]
  expect rock.code("SHALE") == 1 and rock.code("basalt") == 2 and rock.code("") is none
}

test "read as names, every answer is one, whatever it looks like" (cells: List<Text>) {
  made = Column("Test", cells + ["1", "1.0", "2026-05-31"], :names)
  expect made.unread.is_empty() and made.code("1") != made.code("1.0")
  for cell in cells {
    expect (made.code(cell) is none) == (answer_spelling(cell) is none)
  }
}

test "read as numbers, a few are enough, and they settle the unit and the decimal mark" {
  made = Column("Test", ["low", "1,5 m", "2026-05-31", "7:50", "2 cm", "?", "1,25 m"], :numbers)
  expect made.labels == ["1,25 m", "1,5 m"] and made.unread == ["low", "2026-05-31", "7:50", "2 cm"]
  expect Column("Test", ["low", "high"], :numbers).values() == :ordered(0)
}

test "a column of blanks has no values" { expect column("||").values() == :named(0, 0) }

test "each label has its own position as its code" (cells: List<Text>) {
  made = Column("Test", cells)
  for code, label in made.labels { expect made.code(label) == code }
}

type Style = plain | dollars | with_unit | decimal_comma | date | time_of_day

// The larger the number, the larger the amount.
fn written(number: u16, style: Style) -> Text {
  count = Int(number)
  cents = count * 37
  match style {
    :plain => "{count - 300}"
    :dollars => "${(cents / 100).with_commas()}.{(cents % 100).zero_pad(2)}"
    :with_unit => "{count / 10},{count % 10}" + [" hour", "Hours", ""][count % 3]
    :decimal_comma => "{(cents / 100).with_commas().replace(",", ".")},{(cents % 100).zero_pad(2)}"
    :date =>
      "{1990 + count / 336}-{(count / 28 % 12 + 1).zero_pad(2)}-{(count % 28 + 1).zero_pad(2)}"
    :time_of_day => "{count / 60}:{(count % 60).zero_pad(2)}"
  }
}

// The proofs take an amount as it's read, so this tests the reading.
test "however amounts are written, their codes keep their order" (
  style: Style,
  numbers: List<u16>,
) {
  made = Column("Test", numbers.map(number => written(number, style)))

  // If nine in ten are bare, the column has no unit, and the few that have one are blank.
  bare = numbers.filter(number => style != :with_unit or number % 3 == 2)
  known = if bare.size * 10 >= numbers.size * 9 { bare } else { numbers }
  for number in numbers {
    smaller = Set.of(known.filter(other => other < number))
    expect made.code(written(number, style))
      == if known.has(number) { some(smaller.size) } else { none }
  }
}

test "a number is read if it's bare or has its column's unit, and nothing is converted" {
  made = column("1 m|2m|3 M|4|−5 m|6 m|7 m|8 m|9 m|10 cm")
  expect made.labels == ["−5 m", "1 m", "2m", "3 M", "4", "6 m", "7 m", "8 m", "9 m"]
  expect made.amount_of("1e2m") == 100.0 and made.amount_of("1,200 m") == 1200.0
  for cell in ["10 cm", "1 ms", "m", "1 sq m", "1 m 2"] { expect made.code(cell) is none }
  expect column("1 m|2 m|3 m|4 m|5 m|6 m|7 m|8 m|9 cm|10 cm").kind == :names
}

test "words have no say in whether nine numbers in ten are bare" {
  expect column("1|2|3|4|5|6|7|8|9|10 m").code("10 m") is none
  expect column("1|2|3|4|5|6|7|8|lots|10 m").code("10 m") == 8
}

test "a number with another unit has no say in the decimal mark, and the mark none in the unit" {
  expect column("1.200|".repeat(9) + "1,5 m").amount_of("1.200") == 1.2
  made = column("1|".repeat(26) + "1.5|2 m|2 m|2 m")
  expect made.labels == ["1", "1.5"] and made.unit is none
}

test "zero is one amount, whatever its sign" { expect column("0|-0|1|-0.0").labels == ["0", "1"] }

test "0,125 is an eighth, and not a hundred and twenty-five" {
  expect column("1|0,250|2|0,125").labels == ["0,125", "0,250", "1", "2"]
}

type Places = Int where 1 <= it <= 4

// No number with a thousands mark starts with 0, or has four digits before that mark.
test "one amount that can't be thousands shows a column's decimal mark" (
  places: Places,
  numbers: List<i16>,
) {
  (point, one) = (each(".", ","), 10.pow(places))
  units = numbers.map(number => Int(number)) + [each(1, -1, 1000 * one + 1)]
  cells = units.map(number => {
    (sign, whole, part) =
      (if number < 0 { "-" } else { "" }, number.abs() / one, number.abs() % one)
    "{sign}{whole}" + if part == 0 { "" } else { "{point}{part.zero_pad(places)}" }
  })

  made = Column("Test", cells)
  for at, cell in cells { expect made.amount_of(cell) == F64(units[at]) / F64(one) }
}

table Shape | cell: Str {
  whole     | "-7"
  decimal   | "-0.2"
  comma     | "-1.250,5"
  thousands | "-1,250.5"
  price     | "-$3"
  exponent  | "1e-2"
  positive  | "4"
  date      | "2026-05-31"
  name      | "A-"
  dash      | "-"
}

test "a column reads the same, whichever of its minus signs are typeset" (
  shapes: List<(Shape, Bool)>,
) {
  plain = shapes.map(((shape, _)) => Text(shape.cell))
  typeset =
    shapes.map(((shape, is_typeset)) => shape.cell.replace("-", if is_typeset { "−" } else { "-" }))
  (expected, made) = (Column("Test", plain), Column("Test", typeset))
  expect made.values() == expected.values()
  for shape in Shape.all {
    expect made.code(shape.cell.replace("-", "−")) == expected.code(shape.cell)
  }
}

type Hour = Int where 0 <= it <= 23
type Sixtieth = Int where 0 <= it <= 59
type Ending = bare | spaced | joined | capitals | narrow_space
data Time { hour: Hour, minute: Sixtieth, second: Sixtieth?, ending: Ending }

fn Time.written(self) -> Text {
  rest = ":{@minute.zero_pad(2)}"
    + if @second is some(second) { ":{second.zero_pad(2)}" } else { "" }
  face = "{[12, 1, 2, 3, 4, 5, 6, 7, 8, 9, 10, 11][@hour % 12]}{rest}"
  half = if @hour < 12 { "am" } else { "pm" }
  match @ending {
    :bare => "{@hour}{rest}"
    :spaced => "{face} {half}"
    :joined => "{face}{half}"
    :capitals => "{face} {half.upper_ascii()}"
    :narrow_space => "{face}\u{202f}{half}"
  }
}

fn Time.order(self) -> (Int, Int, Int) { (@hour, @minute, @second else 0) }

test "however the times of one column are written, their codes follow the day" (times: List<Time>) {
  made = Column("Test", times.map(it => it.written()))
  for one in times {
    earlier = Set.of(times.map(it => it.order()).filter(other => other < one.order()))
    expect made.kind == :times and made.code(one.written()) == earlier.size
  }
}

test "the day starts at 12 am, and only the hours from 1 to 12 take an am or a pm" {
  made = column("12:10 pm|1:00 am|0:11|12:10 am|0:09:59|11:59 pm")
  expect made.labels == ["0:09:59", "12:10 am", "0:11", "1:00 am", "12:10 pm", "11:59 pm"]
  for cell in ["0:30 am", "13:00 pm", "7:50 m", "7:50:", "7:50:00:00", "7:50 am pm"] {
    expect made.code(cell) is none
  }
}

test "an hour needs no minutes if it has an am or a pm" {
  made = column("7 pm|12PM|6:59 pm|19:00|12 am|7:01 pm|1\u{202f}am")
  expect made.labels == ["12 am", "1\u{202f}am", "12PM", "6:59 pm", "7 pm", "7:01 pm"]
  for cell in ["7", "0 am", "13 pm", "7.30 pm", "7: pm", "pm", "-7 pm"] {
    expect made.code(cell) is none
  }
}

type Day = Int where 1 <= it <= 28
type Month = Int where 1 <= it <= 12
type Year = Int where 2025 <= it <= 2027
type Form = dashes | short | padded
data Entry { year: Year, month: Month, day: Day, form: Form }

fn Entry.written(self, is_day_first: Bool) -> Text {
  (first, second) = if is_day_first { (Int(@day), Int(@month)) } else { (Int(@month), Int(@day)) }
  match @form {
    :dashes => "{@year}-{@month.zero_pad(2)}-{@day.zero_pad(2)}"
    :short => "{first}/{second}/{@year}"
    :padded => "{first.zero_pad(2)}/{second.zero_pad(2)}/{@year}"
  }
}

// Dates that were written month first are taken for day first, unless one of them can't be.
fn Entry.order(self, is_misread: Bool) -> (Int, Int, Int) {
  if is_misread and @form != :dashes { (@year, @day, @month) } else { (@year, @month, @day) }
}

test "dates keep their order, and the day comes first unless they show otherwise" (
  entries: List<Entry>,
  is_day_first: Bool,
) {
  made = Column("Test", entries.map(it => it.written(is_day_first)))
  is_misread = not is_day_first and entries.all(it => it.form == :dashes or it.day <= 12)
  orders = entries.map(it => it.order(is_misread))
  for at, entry in entries {
    earlier = Set.of(orders.filter(other => other < orders[at]))
    expect made.kind != :names and made.code(entry.written(is_day_first)) == earlier.size
  }
}

test "the order that makes more real dates wins, and a tie goes to the day" {
  either = "1/2/2026|".repeat(9) + "2/1/2026|".repeat(9)
  expect column(either + "13/1/2026|1/13/2026").labels == ["2/1/2026", "13/1/2026", "1/2/2026"]
  expect column(either + "13/1/2026|1/13/2026|1/14/2026").labels
    == ["1/2/2026", "1/13/2026", "1/14/2026", "2/1/2026"]
  expect column(either + "2/30/2026").labels == ["2/1/2026", "1/2/2026"]
  expect column("13/1/2026|1/13/2026").kind == :names
}

test "a date with slashes is a real one, with a year of four digits" {
  made = column("2026-05-31")
  expect made.code("31/5/2026") == 0 and made.code("29/2/2028") == 1
  for cell in [
    "29/2/2026", "31/5/26", "031/5/2026", "1/005/2026", "1/5/02026", "2026/05/31", "1/5",
    "1/5/2026/1", "+1/5/2026",
  ] {
    expect made.code(cell) is none
  }
}
