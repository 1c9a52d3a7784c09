// Made-up tables for the page tests. A row goes by its number, which starts at 1, as on the page.

// The rows that the first draw holds back, out of the first 40.
pub const first_held_back: List<Int> = [3, 6, 10, 14, 18, 24, 28, 29, 35, 40]

pub fn yes_if(is_so: Bool) -> Text {
  if is_so { "yes" } else { "no" }
}

// Counts from 1 to `last`, over and over.
pub fn cycled(number: Int, last: Int) -> Int { (number - 1) % last + 1 }

// A table of one column, and then Found.
pub fn log_of(heading: Str, count: Size, cell: fn(Int) -> Text, found: fn(Int) -> Bool) -> Text {
  lines = List.filled_by(count, i => "{cell(i + 1)},{yes_if(found(i + 1))}")
  "{heading},Found\n" + lines.join("\n")
}

const cove_headings = "Place,Weather,Tide,Found"

// The finds are at the tides over 20.
fn cove_row(tide: Int) -> Text { "Cove,sun,{tide},{yes_if(tide > 20)}" }

// Each row's tide is its number. `others` has the rows that say something else, and `copies` the
// rows that are written again at the end.
pub fn cove_log(others: [(Int, Str)] = [], count: Size = 40, copies: [Int] = []) -> Text {
  var lines = List.filled_by(count, i => cove_row(i + 1))
  for (number, line) in others { lines[number - 1] = line }
  "{cove_headings}\n{(lines + copies.map(number => lines[number - 1])).join("\n")}\n"
}

pub fn cove_log_of(tides: [Int]) -> Text { "{cove_headings}\n{tides.map(cove_row).join("\n")}" }

// The layers of its 40 rows after one crack.
pub const cove_layers: List<Text> = ["15 of 15", "Tide: over 20", "0 of 15", "Tide: up to 20"]

pub const poured_cove_layers: List<Text> = [
  "15 of 15", "Tide: over 20", "Held back: 100%, 5 of 5",
  "0 of 15", "Tide: up to 20", "Held back: 0%, 0 of 5",
]

// Each row's tide is its number, and it rains in every third. So Rain could be the outcome too.
pub fn rain_log(count: Int, found: fn(Int) -> Text) -> Text {
  var text = "Tide,Rain,Found\n"
  for tide in 1..=count { text.add("{tide},{yes_if(tide % 3 == 0)},{found(tide)}\n") }
  text
}

// One row of each four is held back, which leaves 6 that caught the train and 9 that didn't.
pub const trains =
  "Left\tCaught\n" + "7:50\tyes\n".repeat(8) + "8:05\tno\n".repeat(8) + "\tno\n".repeat(4)

// It starts at P01, and starts again after the last of the places.
pub fn place_at(number: Int, places: Int) -> Text { "P{cycled(number, places).zero_pad(2)}" }

// The finds are at the even places. Each place's name ends in `suffix`.
pub fn log_of_places(places: Int, count: Size, suffix: Str = "") -> Text {
  log_of("Place", count, n => place_at(n, places) + suffix, n => cycled(n, places) % 2 == 0)
}

// Tenths from 0.1 m to 4.0 m, with the finds in the first 20. Some rows have other cells.
pub fn log_of_tides(others: [(Int, Str)]) -> Text {
  var tides = List.filled_by(40, i => "{(i + 1) / 10}.{(i + 1) % 10} m")
  for (number, cell) in others { tides[number - 1] = cell }
  log_of("Tide", 40, n => tides[n - 1], n => n <= 20)
}

// The 5th and the 20th of each month, from January 2023.
pub fn fortnight_at(number: Int, is_day_first: Bool = true) -> Text {
  (day, month) = (if number % 2 == 1 { "05" } else { "20" }, month_at(number).zero_pad(2))
  (if is_day_first { "{day}/{month}" } else { "{month}/{day}" }) + "/{2023 + (number - 1) / 24}"
}

// Whether that date is in November to February.
pub fn is_winter(number: Int) -> Bool { month_at(number) is 1 | 2 | 11 | 12 }

fn month_at(number: Int) -> Int { cycled((number + 1) / 2, 12) }

// Hours from 7 am to 4 pm, over and over, with the finds from 1 pm on.
pub fn log_of_starts() -> Text {
  hours = ["7 am", "8 am", "9 am", "10 am", "11 am", "12 pm", "1 pm", "2 pm", "3 pm", "4 pm"]
  log_of("Start", 40, n => hours[cycled(n, 10) - 1], n => cycled(n, 10) > 6)
}
