// The month and the weekday of a column's dates, each as a column of names.
import time
import ./cell { answer_spelling }
import ./column { Column, named }
import ./question { Code }
import ./topic { Part }

const months: List<Text> = [
  "Jan", "Feb", "Mar", "Apr", "May", "Jun", "Jul", "Aug", "Sep", "Oct", "Nov", "Dec",
]

const weekdays: List<Text> = ["Mon", "Tue", "Wed", "Thu", "Fri", "Sat", "Sun"]

fn names_for(part: Part) -> List<Text> {
  if part == :month { months } else { weekdays }
}

// What one of a column's cells says about a part. It's none if that needs a date, and has none.
pub fn answer(source: Column, part: Part, cell: Str) -> Text? {
  match part {
    :whole => cell
    :month => months[(try source.date_of(cell)).month - 1]
    :weekday => weekdays[(try source.date_of(cell)).weekday() - 1]
  }
}

// The months or the weekdays of a column's cells, as names in the calendar's order.
pub fn column_of(source: Column, part: Part, cells: [Text]) -> Column {
  proved require part != :whole
  claim is_column_of(result, part)
  claim every cell in cells {
    if answer(source, part, cell) is some(name) { result.has_label_for(name) }
  }

  claim every label in result.labels {
    any cell in cells { answer(source, part, cell) == label }
  }

  claim if result.values() is :named(_, count) {
    count == cells.count(cell => source.date_of(cell) is not none)
  }

  proof the_calendar_is_spelled_apart(part)
  order = names_for(part)
  names = cells.filter_map(cell => answer(source, part, cell))
  prove every cell in cells {
    if answer(source, part, cell) is some(name) { order.has(name) and names.has(name) }
  }

  named(
    "{source.name} ({part.name})",
    names.sorted_by(name => order.find(name) else panic("it's one of those")),
  )
}

// The code that a part's column has for what one of the source's cells says about that part.
pub fn code_in(column: Column, source: Column, part: Part, cell: Str) -> Code? {
  claim if part == :whole { result == column.code(cell) }
  claim if part != :whole and is_column_of(column, part) {
    stands_for(result, column, part, source.date_of(cell))
  }

  proof the_calendar_is_spelled_apart(part)
  column.code(try answer(source, part, cell))
}

// Whether a column has no names but months, or none but weekdays.
pub spec fn is_column_of(column: Column, part: Part) -> Bool {
  column.kind == :names and every label in column.labels { names_for(part).has(label) }
}

// Whether a code is that of a date's month or weekday. It's blank just if there's no date, and it's
// no other month's or weekday's, even if the column lacks its own.
pub spec fn stands_for(code: Code?, column: Column, part: Part, date: time.Date?) -> Bool {
  day = date else return code is none
  code is not none and every at, label in column.labels {
    (code == at) == (label == if part == :month { month_of(day) } else { weekday_of(day) })
  }
}

// These names are README.md's, and aren't taken from the code that they judge.
spec fn month_of(date: time.Date) -> Text {
  match date.month {
    1 => "Jan"
    2 => "Feb"
    3 => "Mar"
    4 => "Apr"
    5 => "May"
    6 => "Jun"
    7 => "Jul"
    8 => "Aug"
    9 => "Sep"
    10 => "Oct"
    11 => "Nov"
    else => "Dec"
  }
}

spec fn weekday_of(date: time.Date) -> Text {
  match date.weekday() {
    1 => "Mon"
    2 => "Tue"
    3 => "Wed"
    4 => "Thu"
    5 => "Fri"
    6 => "Sat"
    else => "Sun"
  }
}

// No month or weekday is taken for a blank, or for another.
proof fn the_calendar_is_spelled_apart(part: Part) {
  claim every name in names_for(part) {
    answer_spelling(name) is not none and every other in names_for(part) {
      name == other or answer_spelling(name) != answer_spelling(other)
    }
  }
}
