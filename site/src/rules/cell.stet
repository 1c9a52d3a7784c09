// Reads one cell: whether it's blank, how it's spelled, and its number, its date or its time.
import time
import unicode
import ./quoting { is_ditto }
import ./units { Unit }

// A tie goes to the earlier kind. The two kinds of date only differ where a date has slashes.
pub type Kind = numbers | comma_numbers | day_first_dates | month_first_dates | times | names

pub fn Kind.is_dates(self) -> Bool { self is :day_first_dates | :month_first_dates }

// What an outcome is compared by, or none if it's blank. A typeset minus stays as it's written,
// since a table that was saved may have + and − for its yes and no.
pub fn outcome_spelling(cell: Str) -> Text? {
  lower = unicode.lower(cell)
  if is_ditto(lower) or lower is "" | "?" | "-" | "na" | "n/a" | "nan" | "null" | "unknown" {
    none
  } else {
    lower
  }
}

// The same for a cell of any other column. There a typeset minus is a minus, so on its own it's
// blank.
pub fn answer_spelling(cell: Str) -> Text? { outcome_spelling(with_plain_minus(cell)) }

fn with_plain_minus(cell: Str) -> Text { cell.replace("−", "-") }

// As an outcome, the usual ways to write yes count as one value, and so do those for no.
pub fn meaning(cell: Str) -> Text? {
  word = try outcome_spelling(cell)
  match word {
    "y" | "true" => "yes"
    "n" | "false" => "no"
    else => word
  }
}

// Dates and times have amounts too, which only serve to put them in order.
pub fn amount(written: Str, kind: Kind, unit: Unit?) -> F64? {
  claim if result is some(value) { not value.is_nan() }

  cell = with_plain_minus(written)
  match kind {
    :numbers => number(cell, unit, thousands: ",", point: ".")
    :comma_numbers => number(cell, unit, thousands: ".", point: ",")
    :day_first_dates | :month_first_dates => amount_on(try date_in(cell, kind))
    :times => seconds_since_midnight(cell)
    :names => none
  }
}

pub fn amount_on(date: time.Date) -> F64 {
  F64(date.year * 10_000 + Int(date.month) * 100 + date.day)
}

// It's the date that `amount` goes by.
pub fn date_of(written: Str, kind: Kind) -> time.Date? { date_in(with_plain_minus(written), kind) }

fn date_in(cell: Str, kind: Kind) -> time.Date? {
  time.Date.parse(cell) else slashed_date(cell, is_day_first: kind == :day_first_dates)
}

fn slashed_date(cell: Str, is_day_first: Bool) -> time.Date? {
  [first, second, year] = cell.split('/').list() else return none
  if first.size > 2 or second.size > 2 or year.size != 4 { return none }
  (day, month) = if is_day_first { (first, second) } else { (second, first) }
  time.Date.of(try year.parse_digits(10), try month.parse_digits(10), try day.parse_digits(10))
}

fn seconds_since_midnight(cell: Str) -> F64? {
  lower = cell.lower_ascii()
  face = lower.strip_suffix("am") else lower.strip_suffix("pm")
  (hours, rest) = (if face is some(digits) { unicode.trim(digits) } else { cell }).cut(':')
  var hour = try hours.parse_digits(10)
  if face is not none {
    if not 1 <= hour <= 12 { return none }
    hour = hour % 12 + if lower.ends_with("pm") { 12 } else { 0 }
  } else if rest is none {
    return none
  }

  (minutes, seconds) = (rest else "0").cut(':')
  (F64(hour) * 60.0 + F64(try minutes.parse_digits(10))) * 60.0
    + F64(try (seconds else "0").parse_digits(10))
}

fn number(cell: Str, unit: Unit?, thousands: Str, point: Str) -> F64? {
  (figure, own_unit) = units.split(cell)
  if own_unit is not none and own_unit != unit { return none }
  var bare = Text(figure)
  for sign in ["$", "£", "€", "%"] {
    if bare.contains(sign) { bare = bare.replace(sign, "") }
  }

  (whole, fraction) = bare.trim().cut_text(point)
  groups = whole.split_text(thousands).list()
  if groups.size > 1 and not are_thousands(groups) { return none }
  digits = whole.replace(thousands, "") + if fraction is some(rest) { ".{rest}" } else { "" }
  value = try digits.to_float()
  if value.is_finite() { value } else { none }
}

// Those of 1,250 are, but not those of 0,250 or 1000,250.
fn are_thousands(groups: [Str]) -> Bool {
  first = groups[0].to_int() else return false
  first != 0 and -999 <= first <= 999 and groups[1..].all(group => group.size == 3)
}
