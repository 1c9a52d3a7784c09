// Works out what a column holds, and turns its cells into codes.
import time
import ./question { Code, Values }
import ./sheet { spelling }

pub type Kind = numbers | comma_numbers | dates | times | names

// `labels` has each value as it was written, in the order of their codes.
pub type Column {
  pub readonly name: Text,
  pub readonly kind: Kind,
  pub readonly labels: List<Text>,
  amounts: List<F64> = [],
  codes: Map<Text, Code> = Map(),
}

pub fn Column.new(name: Str, cells: [Text]) -> Column {
  filled = cells.filter(cell => spelling(cell) is not none)
  kind = kind_of(filled)
  if kind == :names { return named(name, filled) }

  var found = filled.filter_map(cell => (try amount(cell, kind), cell))
  found.sort_with((a, b) => a.0 < b.0)
  var column = Column { name, kind, labels: [] }
  for (value, label) in found {
    if column.amounts.last() == value { continue }
    column.amounts.push(value)
    column.labels.push(label)
  }

  column
}

fn named(name: Str, cells: [Text]) -> Column {
  var column = Column { name, kind: :names, labels: [] }
  for (word, label) in cells
      .filter_map(cell => (try spelling(cell), cell))
      .sorted_by(pair => pair.0[..]) {
    if column.codes.has(word) { continue }
    column.codes[word] = column.labels.size
    column.labels.push(label)
  }

  column
}

// A few stray words, such as "forgot", don't stop a column from being numbers.
fn kind_of(cells: [Text]) -> Kind {
  var best = Kind.names, most = 0
  for kind in Kind.all {
    count = cells.count(cell => amount(cell, kind) is not none)
    if count > most { (best, most) = (kind, count) }
    if count == cells.size { break }
  }

  if most * 10 >= cells.size * 9 { best } else { :names }
}

pub fn Column.values(self) -> Values {
  if @kind == :names { :named(@labels.size) } else { :ordered(@labels.size) }
}

// A new amount gets the code of the next one up, so it's on the right side of every limit. A new
// name gets a code of its own, and a word among numbers is blank.
pub fn Column.code(self, cell: Str) -> Code? {
  word = try spelling(cell)
  if @kind == :names { return @codes.get(word) else @labels.size }
  value = try @amount_of(cell)
  Code(@amounts.partition_point(known => known < value))
}

pub fn Column.amount_of(self, cell: Str) -> F64? { amount(cell, @kind) }

fn amount(cell: Str, kind: Kind) -> F64? {
  match kind {
    :numbers => number(cell, thousands: ",", point: ".")
    :comma_numbers => number(cell, thousands: ".", point: ",")
    :dates => {
      date = try time.Date.parse(cell)
      F64(date.year * 10_000 + Int(date.month) * 100 + date.day)
    }
    :times => {
      (hours, minutes) = cell.cut(':')
      F64(try hours.parse_digits(10)) * 60.0 + F64(try (try minutes).parse_digits(10))
    }
    :names => none
  }
}

fn number(cell: Str, thousands: Str, point: Str) -> F64? {
  var bare = Text(cell)
  for sign in ["$", "£", "€", "%"] { bare = bare.replace(sign, "") }
  (whole, fraction) = bare.trim().cut_text(point)
  groups = whole.split_text(thousands).list()
  if groups.size > 1 and groups[1..].any(group => group.size != 3) { return none }
  digits = whole.replace(thousands, "") + if fraction is some(rest) { ".{rest}" } else { "" }
  value = try digits.to_float()
  if value.is_finite() { value } else { none }
}
