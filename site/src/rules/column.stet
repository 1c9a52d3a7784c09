// Gives a code to each of a column's values: to amounts by their size, and to names by their
// spelling.
import time
import ./cell { Kind, amount, amount_on, answer_spelling, date_of }
import ./question { Code, Test, Values }
import ./reading { Reading, kind_of, kind_of_numbers, readable, unit_of }
import ./units { Unit }

// `labels` has each value as it was written, in the order of their codes. `answers` is how many
// cells have a name, and `has_slashes` is whether some cell is a date with slashes. A number is
// only read if it's bare or has the column's `unit`. `unread` has the answers that were taken as
// blank.
pub type Column {
  pub readonly name: Text,
  pub readonly kind: Kind,
  pub readonly labels: List<Text>,
  pub readonly unit: Unit? = none,
  pub readonly has_slashes: Bool = false,
  pub readonly unread: List<Text> = [],
  answers: Size = 0,
  amounts: List<F64> = [],
  codes: Map<Text, Code> = Map(),
}
  // The amounts are those of the labels, and each is larger than the ones before it.
  claim @kind == :names or are_in_order(@amounts, @labels, @kind, @unit)
  // Each name has the position of its label as its code.
  claim @kind != :names or are_numbered(@codes, @labels)

spec fn are_in_order(amounts: [F64], labels: [Text], kind: Kind, unit: Unit?) -> Bool {
  amounts.size == labels.size and every later in 0..amounts.size {
    amount(labels[later], kind, unit) == amounts[later]
      and every earlier in 0..later { amounts[earlier] < amounts[later] }
  }
}

spec fn are_numbered(codes: Map<Text, Code>, labels: [Text]) -> Bool {
  (every code, label in labels {
    answer_spelling(label) is some(word) and codes.get(word) == code
  }) and every word, code in codes { code < labels.size and answer_spelling(labels[code]) == word }
}

pub fn Column.new(name: Str, cells: [Text], reading: Reading = :automatic) -> Column {
  claim result.name == name
  claim if reading == :names { result.kind == :names }
  claim if reading == :numbers { result.kind is :numbers | :comma_numbers }

  // Each answer has a label, so that it can be asked about, and each label is one of the answers.
  claim every cell in cells { result.is_blank(cell) or result.has_label_for(cell) }
  claim every label in result.labels { cells.has(label) }
  claim if result.values() is :named(_, count) {
    count == cells.count(cell => answer_spelling(cell) is not none)
  }

  // Dates are read month first just if more of them are real that way.
  spec answers = cells.filter(cell => answer_spelling(cell) is not none)
  claim if result.kind is :day_first_dates | :month_first_dates {
    (result.kind == :month_first_dates)
      == (readable(answers, :month_first_dates, result.unit)
        > readable(answers, :day_first_dates, result.unit))
  }

  claim result.kind == :names or result.unit == unit_of(answers)

  // The unread answers are those that count as blank, and a column of names has none.
  claim if result.kind == :names {
    result.unread.is_empty()
  } else {
    result.unread == answers.filter(cell => amount(cell, result.kind, result.unit) is none)
  }

  filled = cells.filter(cell => answer_spelling(cell) is not none)
  unit = unit_of(filled)
  kind = match reading {
    :automatic => kind_of(filled, unit)
    :names => :names
    :numbers => kind_of_numbers(filled, unit)
  }

  if kind == :names {
    return named(name, filled.sorted_by(cell => answer_spelling(cell) else ""))
  }

  measured(name, kind, unit, filled)
}

fn measured(name: Str, kind: Kind, unit: Unit?, cells: [Text]) -> Column {
  proved require kind != :names
  claim result.name == name and result.kind == kind and result.unit == unit
  claim every cell in cells {
    amount(cell, kind, unit) is none or result.has_label_for(cell)
  }

  claim every label in result.labels { cells.has(label) }
  claim result.unread == cells.filter(cell => amount(cell, kind, unit) is none)

  var found = cells.filter_map(cell => (try amount(cell, kind, unit), cell))
  found.sort_with((a, b) => a.0 < b.0)
  prove every pair in found { cells.has(pair.1) and amount(pair.1, kind, unit) == pair.0 }
  prove every later in 0..found.size {
    every earlier in 0..later { found[earlier].0 <= found[later].0 }
  }

  var amounts = List<F64>(), labels = List<Text>()
  for done, (value, label) in found {
    invariant are_in_order(amounts, labels, kind, unit)
    invariant every known in amounts {
      every pair in found[done..] { known <= pair.0 }
    }

    invariant every pair in found[..done] {
      any known in amounts { known == pair.0 }
    }

    if amounts.last() == value { continue }
    amounts.push(value)
    labels.push(label)
  }

  has_slashes = kind.is_dates() and found.any(pair => pair.1.has('/'))
  var unread = List<Text>()
  if found.size < cells.size {
    unread = cells.filter(cell => amount(cell, kind, unit) is none)
  }

  Column { name, kind, labels, unit, has_slashes, unread, amounts }
}

// The names are numbered in the order that they come.
pub fn named(name: Str, cells: [Text]) -> Column {
  claim result.name == name and result.kind == :names
  claim result.values() == :named(result.labels.size, cells.size)
  claim result.unread.is_empty()
  claim every cell in cells { answer_spelling(cell) is none or result.has_label_for(cell) }
  claim every label in result.labels { cells.has(label) }

  found = cells.filter_map(cell => (try answer_spelling(cell), cell))
  var codes = Map<Text, Code>(), labels = List<Text>()
  for done, (word, label) in found {
    // The labels so far are numbered, and they cover the cells so far.
    invariant are_numbered(codes, labels)
    invariant every pair in found[..done] { codes.has(pair.0) }

    if codes.has(word) { continue }
    codes[word] = labels.size
    labels.push(label)
  }

  Column { name, kind: :names, labels, answers: cells.size, codes }
}

pub fn Column.values(self) -> Values {
  claim result.count() == @labels.size and result != :ignored
  claim (result is :named(_, _)) == (@kind == :names)

  if @kind == :names { :named(@labels.size, @answers) } else { :ordered(@labels.size) }
}

// A new amount gets the code of the next one up, so it's on the right side of every limit. A new
// name gets a code of its own, and a word among numbers is blank.
pub fn Column.code(self, cell: Str) -> Code? {
  claim (result is none) == @is_blank(cell)

  // A code is within a limit just if the cell's amount is at most that of the limit's label.
  claim if result is some(code) and @amount_of(cell) is some(value) {
    every limit, label in @labels {
      @amount_of(label) is some(most) and Test.at_most(limit).passes(code) == (value <= most)
    }
  }

  // A name has a label's code just if it's spelled as that label is.
  claim if result is some(code) and @kind == :names {
    every at, label in @labels {
      (code == at) == (answer_spelling(cell) == answer_spelling(label))
    }
  }

  word = try answer_spelling(cell)
  if @kind == :names { return @codes.get(word) else @labels.size }
  value = try @amount_of(cell)
  Code(@amounts.partition_point(known => known < value))
}

pub spec fn Column.is_blank(self, cell: Str) -> Bool {
  answer_spelling(cell) is none or (@kind != :names and @amount_of(cell) is none)
}

pub spec fn Column.has_label_for(self, cell: Str) -> Bool {
  any label in @labels {
    if @kind == :names {
      answer_spelling(label) == answer_spelling(cell)
    } else {
      @amount_of(label) == @amount_of(cell)
    }
  }
}

// Among the cells that a column was made from, codes compare just as amounts do.
pub proof fn codes_keep_the_order_of_amounts(column: Column, a: Str, b: Str) {
  require column.has_label_for(a), column.has_label_for(b)
  claim if column.amount_of(a) is some(first) and column.amount_of(b) is some(second) {
    if column.code(a) is some(first_code) and column.code(b) is some(second_code) {
      (first_code < second_code) == (first < second)
    }
  }
}

pub fn Column.amount_of(self, cell: Str) -> F64? { amount(cell, @kind, @unit) }

pub fn Column.date_of(self, cell: Str) -> time.Date? {
  claim (result is none) == (not @kind.is_dates() or @is_blank(cell))

  // It's the date that the column's own limits go by.
  claim if result is some(date) { @amount_of(cell) == amount_on(date) }

  if not @kind.is_dates() or answer_spelling(cell) is none { return none }
  date_of(cell, @kind)
}
