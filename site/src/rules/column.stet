// Works out what a column holds, and turns its cells into codes.
import json { Json }
import time
import unicode
import ./question { Code, Test, Values }
import ./sheet
import ./topic { Part, months, weekdays }
import ./units { Unit }

// A tie goes to the earlier kind. The two kinds of date only differ where a date has slashes.
pub type Kind = numbers | comma_numbers | day_first_dates | month_first_dates | times | names

pub fn Kind.is_dates(self) -> Bool { self is :day_first_dates | :month_first_dates }

// What the person has said to take a column for.
pub table Reading | title: Str {
  automatic       | "Automatic"
  names           | "Names"
  numbers         | "Numbers"
}

pub Reading is Json

// `labels` has each value as it was written, in the order of their codes. `answers` is how many
// cells have a name, and `has_slashes` is whether some cell is a date with slashes. A number is
// only read if it's bare or has the column's `unit`. `unread` has the answers that were taken as
// blank.
pub type Column {
  pub readonly name: Text,
  pub readonly kind: Kind,
  pub readonly labels: List<Text>,
  pub readonly unit: Unit? = none,
  pub readonly has_slashes: Bool = false,
  pub readonly unread: List<Text> = [],
  answers: Size = 0,
  amounts: List<F64> = [],
  codes: Map<Text, Code> = Map(),
}
  // The amounts are those of the labels, and each is larger than the ones before it.
  claim @kind == :names or are_in_order(@amounts, @labels, @kind, @unit)
  // Each name has the position of its label as its code.
  claim @kind != :names or are_numbered(@codes, @labels)

spec fn are_in_order(amounts: [F64], labels: [Text], kind: Kind, unit: Unit?) -> Bool {
  amounts.size == labels.size and every later in 0..amounts.size {
    amount(labels[later], kind, unit) == amounts[later]
      and every earlier in 0..later { amounts[earlier] < amounts[later] }
  }
}

spec fn are_numbered(codes: Map<Text, Code>, labels: [Text]) -> Bool {
  (every code, label in labels { spelling(label) is some(word) and codes.get(word) == code })
    and every word, code in codes { code < labels.size and spelling(labels[code]) == word }
}

pub fn Column.new(name: Str, cells: [Text], reading: Reading = :automatic) -> Column {
  claim result.name == name
  claim if reading == :names { result.kind == :names }
  claim if reading == :numbers { result.kind is :numbers | :comma_numbers }

  // Each answer has a label, so that it can be asked about, and each label is one of the answers.
  claim every cell in cells { result.is_blank(cell) or result.has_label_for(cell) }
  claim every label in result.labels { cells.has(label) }
  claim if result.values() is :named(_, count) {
    count == cells.count(cell => spelling(cell) is not none)
  }

  // Dates are read month first just if more of them are real that way.
  spec answers = cells.filter(cell => spelling(cell) is not none)
  claim if result.kind is :day_first_dates | :month_first_dates {
    (result.kind == :month_first_dates)
      == (readable(answers, :month_first_dates, result.unit)
        > readable(answers, :day_first_dates, result.unit))
  }

  claim result.kind == :names or result.unit == unit_of(answers)

  // The unread answers are those that count as blank, and a column of names has none.
  claim if result.kind == :names {
    result.unread.is_empty()
  } else {
    result.unread == answers.filter(cell => amount(cell, result.kind, result.unit) is none)
  }

  filled = cells.filter(cell => spelling(cell) is not none)
  unit = unit_of(filled)
  kind = match reading {
    :automatic => kind_of(filled, unit)
    :names => :names
    :numbers => kind_of_numbers(filled, unit)
  }

  if kind == :names {
    return named(name, filled.sorted_by(cell => spelling(cell) else ""))
  }

  measured(name, kind, unit, filled)
}

// It's settled before the decimal mark is, so that a number with another unit has no say in that.
fn unit_of(cells: [Text]) -> Unit? {
  if cells.all(cell => units.split(cell).1 is none) { return none }

  var found = List<Unit?>()
  for cell in cells {
    unit = units.split(cell).1
    if (amount(cell, :numbers, unit) else amount(cell, :comma_numbers, unit)) is not none {
      found.push(unit)
    }
  }

  units.prevailing(found)
}

spec fn readable(cells: [Text], kind: Kind, unit: Unit?) -> Int {
  cells.count(cell => amount(cell, kind, unit) is not none)
}

fn measured(name: Str, kind: Kind, unit: Unit?, cells: [Text]) -> Column {
  proved require kind != :names
  claim result.name == name and result.kind == kind and result.unit == unit
  claim every cell in cells {
    amount(cell, kind, unit) is none or result.has_label_for(cell)
  }

  claim every label in result.labels { cells.has(label) }
  claim result.unread == cells.filter(cell => amount(cell, kind, unit) is none)

  var found = cells.filter_map(cell => (try amount(cell, kind, unit), cell))
  found.sort_with((a, b) => a.0 < b.0)
  prove every pair in found { cells.has(pair.1) and amount(pair.1, kind, unit) == pair.0 }
  prove every later in 0..found.size {
    every earlier in 0..later { found[earlier].0 <= found[later].0 }
  }

  var amounts = List<F64>(), labels = List<Text>()
  for done, (value, label) in found {
    invariant are_in_order(amounts, labels, kind, unit)
    invariant every known in amounts {
      every pair in found[done..] { known <= pair.0 }
    }

    invariant every pair in found[..done] {
      any known in amounts { known == pair.0 }
    }

    if amounts.last() == value { continue }
    amounts.push(value)
    labels.push(label)
  }

  has_slashes = kind.is_dates() and found.any(pair => pair.1.has('/'))
  var unread = List<Text>()
  if found.size < cells.size {
    unread = cells.filter(cell => amount(cell, kind, unit) is none)
  }

  Column { name, kind, labels, unit, has_slashes, unread, amounts }
}

// The names are numbered in the order that they come.
fn named(name: Str, cells: [Text]) -> Column {
  claim result.name == name and result.kind == :names and result.answers == cells.size
  claim result.unread.is_empty()
  claim every cell in cells { spelling(cell) is none or result.has_label_for(cell) }
  claim every label in result.labels { cells.has(label) }

  found = cells.filter_map(cell => (try spelling(cell), cell))
  var codes = Map<Text, Code>(), labels = List<Text>()
  for done, (word, label) in found {
    // The labels so far are numbered, and they cover the cells so far.
    invariant are_numbered(codes, labels)
    invariant every pair in found[..done] { codes.has(pair.0) }

    if codes.has(word) { continue }
    codes[word] = labels.size
    labels.push(label)
  }

  Column { name, kind: :names, labels, answers: cells.size, codes }
}

// A few stray words, such as "forgot", don't stop a column from being numbers.
fn kind_of(cells: [Text], unit: Unit?) -> Kind {
  claim result == :names or every other: Kind {
    readable(cells, other, unit) <= readable(cells, result, unit)
      and (Int(other) >= Int(result)
        or readable(cells, other, unit) < readable(cells, result, unit))
  }

  var best = Kind.names, most = 0
  for at, kind in Kind.all {
    invariant most == readable(cells, best, unit) and (best == :names or Int(best) < at)
    invariant every other: Kind {
      if Int(other) < at {
        readable(cells, other, unit) <= most
          and (best == :names or Int(other) >= Int(best) or readable(cells, other, unit) < most)
      }
    }

    count = cells.count(cell => amount(cell, kind, unit) is not none)
    if count > most { (best, most) = (kind, count) }
    if count == cells.size { break }
  }

  if most * 10 >= cells.size * 9 { best } else { :names }
}

// The decimal mark that reads more of the cells, however few that is.
fn kind_of_numbers(cells: [Text], unit: Unit?) -> Kind {
  with_points = cells.count(cell => amount(cell, :numbers, unit) is not none)
  with_commas = cells.count(cell => amount(cell, :comma_numbers, unit) is not none)
  if with_commas > with_points { :comma_numbers } else { :numbers }
}

pub fn Column.values(self) -> Values {
  claim result.count() == @labels.size and result != :ignored
  claim (result is :named(_, _)) == (@kind == :names)

  if @kind == :names { :named(@labels.size, @answers) } else { :ordered(@labels.size) }
}

// A new amount gets the code of the next one up, so it's on the right side of every limit. A new
// name gets a code of its own, and a word among numbers is blank.
pub fn Column.code(self, cell: Str) -> Code? {
  claim (result is none) == @is_blank(cell)

  // A code is within a limit just if the cell's amount is at most that of the limit's label.
  claim if result is some(code) and @amount_of(cell) is some(value) {
    every limit, label in @labels {
      @amount_of(label) is some(most) and Test.at_most(limit).passes(code) == (value <= most)
    }
  }

  // A name has a label's code just if it's spelled as that label is.
  claim if result is some(code) and @kind == :names {
    every at, label in @labels { (code == at) == (spelling(cell) == spelling(label)) }
  }

  word = try spelling(cell)
  if @kind == :names { return @codes.get(word) else @labels.size }
  value = try @amount_of(cell)
  Code(@amounts.partition_point(known => known < value))
}

pub spec fn Column.is_blank(self, cell: Str) -> Bool {
  spelling(cell) is none or (@kind != :names and @amount_of(cell) is none)
}

pub spec fn Column.has_label_for(self, cell: Str) -> Bool {
  any label in @labels {
    if @kind == :names {
      spelling(label) == spelling(cell)
    } else {
      @amount_of(label) == @amount_of(cell)
    }
  }
}

// Among the cells that a column was made from, codes compare just as amounts do.
pub proof fn codes_keep_the_order_of_amounts(column: Column, a: Str, b: Str) {
  require column.has_label_for(a), column.has_label_for(b)
  claim if column.amount_of(a) is some(first) and column.amount_of(b) is some(second) {
    if column.code(a) is some(first_code) and column.code(b) is some(second_code) {
      (first_code < second_code) == (first < second)
    }
  }
}

pub fn Column.amount_of(self, cell: Str) -> F64? { amount(cell, @kind, @unit) }

pub fn Column.date_of(self, cell: Str) -> time.Date? {
  claim (result is none) == (not @kind.is_dates() or @is_blank(cell))

  // It's the date that the column's own limits go by.
  claim if result is some(date) { @amount_of(cell) == amount_on(date) }

  if not @kind.is_dates() or spelling(cell) is none { return none }
  date_in(with_plain_minus(cell), @kind)
}

// What one of this column's cells says about a part. It's none if that needs a date, and has none.
pub fn Column.answer(self, part: Part, cell: Str) -> Text? {
  match part {
    :whole => cell
    :month => months[(try @date_of(cell)).month - 1]
    :weekday => weekdays[(try @date_of(cell)).weekday() - 1]
  }
}

// The months or the weekdays of this column's cells, as names in the calendar's order.
pub fn Column.by_calendar(self, part: Part, cells: [Text]) -> Column {
  proved require part != :whole
  claim result.is_calendar(part)
  claim every cell in cells {
    if @answer(part, cell) is some(name) { result.has_label_for(name) }
  }

  claim every label in result.labels {
    any cell in cells { @answer(part, cell) == label }
  }

  claim if result.values() is :named(_, count) {
    count == cells.count(cell => @date_of(cell) is not none)
  }

  proof the_calendar_is_spelled_apart(part)
  order = calendar(part)
  names = cells.filter_map(cell => @answer(part, cell))
  prove every cell in cells {
    if @answer(part, cell) is some(name) { order.has(name) and names.has(name) }
  }

  named(
    "{@name} ({part.name})",
    names.sorted_by(name => order.find(name) else panic("it's one of those")),
  )
}

fn calendar(part: Part) -> List<Text> {
  if part == :month { months } else { weekdays }
}

pub spec fn Column.is_calendar(self, part: Part) -> Bool {
  @kind == :names and every label in @labels { calendar(part).has(label) }
}

// Whether a code is that of a date's month or weekday. It's blank just if there's no date, and it's
// no other month's or weekday's, even if the column lacks its own.
pub spec fn Column.stands_for(self, code: Code?, part: Part, date: time.Date?) -> Bool {
  day = date else return code is none
  code is not none and every at, label in @labels {
    (code == at) == (label == if part == :month { month_of(day) } else { weekday_of(day) })
  }
}

// These names are README.md's, and aren't taken from the code that they judge.
spec fn month_of(date: time.Date) -> Text {
  match date.month {
    1 => "Jan"
    2 => "Feb"
    3 => "Mar"
    4 => "Apr"
    5 => "May"
    6 => "Jun"
    7 => "Jul"
    8 => "Aug"
    9 => "Sep"
    10 => "Oct"
    11 => "Nov"
    else => "Dec"
  }
}

spec fn weekday_of(date: time.Date) -> Text {
  match date.weekday() {
    1 => "Mon"
    2 => "Tue"
    3 => "Wed"
    4 => "Thu"
    5 => "Fri"
    6 => "Sat"
    else => "Sun"
  }
}

// The code of what one of the source's cells says about a part, if this is that part's column.
pub fn Column.code_from(self, source: Column, part: Part, cell: Str) -> Code? {
  claim if part == :whole { result == @code(cell) }
  claim if part != :whole and @is_calendar(part) { @stands_for(result, part, source.date_of(cell)) }

  proof the_calendar_is_spelled_apart(part)
  @code(try source.answer(part, cell))
}

// No month or weekday is taken for a blank, or for another.
proof fn the_calendar_is_spelled_apart(part: Part) {
  claim every name in calendar(part) {
    spelling(name) is not none
      and every other in calendar(part) { name == other or spelling(name) != spelling(other) }
  }
}

// An outcome doesn't go by this, since a table that was saved may have + and − for its yes and no.
fn spelling(cell: Str) -> Text? { sheet.spelling(with_plain_minus(cell)) }

fn with_plain_minus(cell: Str) -> Text { cell.replace("−", "-") }

fn amount(written: Str, kind: Kind, unit: Unit?) -> F64? {
  claim if result is some(value) { not value.is_nan() }

  cell = with_plain_minus(written)
  match kind {
    :numbers => number(cell, unit, thousands: ",", point: ".")
    :comma_numbers => number(cell, unit, thousands: ".", point: ",")
    :day_first_dates | :month_first_dates => amount_on(try date_in(cell, kind))
    :times => seconds_since_midnight(cell)
    :names => none
  }
}

fn amount_on(date: time.Date) -> F64 { F64(date.year * 10_000 + Int(date.month) * 100 + date.day) }

fn date_in(cell: Str, kind: Kind) -> time.Date? {
  time.Date.parse(cell) else slashed_date(cell, is_day_first: kind == :day_first_dates)
}

fn slashed_date(cell: Str, is_day_first: Bool) -> time.Date? {
  [first, second, year] = cell.split('/').list() else return none
  if first.size > 2 or second.size > 2 or year.size != 4 { return none }
  (day, month) = if is_day_first { (first, second) } else { (second, first) }
  time.Date.of(try year.parse_digits(10), try month.parse_digits(10), try day.parse_digits(10))
}

fn seconds_since_midnight(cell: Str) -> F64? {
  lower = cell.lower_ascii()
  face = lower.strip_suffix("am") else lower.strip_suffix("pm")
  (hours, rest) = (if face is some(digits) { unicode.trim(digits) } else { cell }).cut(':')
  var hour = try hours.parse_digits(10)
  if face is not none {
    if not 1 <= hour <= 12 { return none }
    hour = hour % 12 + if lower.ends_with("pm") { 12 } else { 0 }
  } else if rest is none {
    return none
  }

  (minutes, seconds) = (rest else "0").cut(':')
  (F64(hour) * 60.0 + F64(try minutes.parse_digits(10))) * 60.0
    + F64(try (seconds else "0").parse_digits(10))
}

fn number(cell: Str, unit: Unit?, thousands: Str, point: Str) -> F64? {
  (figure, own_unit) = units.split(cell)
  if own_unit is not none and own_unit != unit { return none }
  var bare = Text(figure)
  for sign in ["$", "£", "€", "%"] {
    if bare.contains(sign) { bare = bare.replace(sign, "") }
  }

  (whole, fraction) = bare.trim().cut_text(point)
  groups = whole.split_text(thousands).list()
  if groups.size > 1 and not are_thousands(groups) { return none }
  digits = whole.replace(thousands, "") + if fraction is some(rest) { ".{rest}" } else { "" }
  value = try digits.to_float()
  if value.is_finite() { value } else { none }
}

// Those of 1,250 are, but not those of 0,250 or 1000,250.
fn are_thousands(groups: [Str]) -> Bool {
  first = groups[0].to_int() else return false
  first != 0 and -999 <= first <= 999 and groups[1..].all(group => group.size == 3)
}
