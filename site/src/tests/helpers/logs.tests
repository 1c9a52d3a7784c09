// Made-up tables for the page tests.

// A table of one column, and then Found.
pub fn log_of(heading: Str, count: Size, cell: fn(Int) -> Text, found: fn(Int) -> Bool) -> Text {
  lines = List.filled_by(count, i => "{cell(i)},{if found(i) { "yes" } else { "no" }}")
  "{heading},Found\n" + lines.join("\n")
}

// It starts at P01, and starts again after the last of the places.
pub fn place_at(index: Int, places: Int) -> Text { "P{(index % places + 1).zero_pad(2)}" }

// The finds are at the even places.
pub fn log_of_places(places: Int, count: Size) -> Text {
  log_of("Place", count, i => place_at(i, places), i => i % places % 2 == 1)
}

// The positions of the rows that the first draw holds back, out of the first 40.
pub const first_held_back: List<Int> = [2, 5, 9, 13, 17, 23, 27, 28, 34, 39]

// The tide is the row's number, and the finds are at those over 20.
pub fn cove_row(number: Int) -> Text {
  "Cove,sun,{number},{if number > 20 { "yes" } else { "no" }}"
}

// `others` has the rows that say something else, by their numbers.
pub fn cove_log(others: [(Int, Str)] = [], count: Size = 40) -> Text {
  var lines = List.filled_by(count, i => cove_row(i + 1))
  for (number, line) in others { lines[number - 1] = line }
  "Place,Weather,Tide,Found\n{lines.join("\n")}\n"
}

// Its 40 rows, cracked once and poured.
pub const cove_layers: List<Text> = [
  "15 of 15", "Tide: over 20", "Held back: 100%, 5 of 5",
  "0 of 15", "Tide: up to 20", "Held back: 0%, 0 of 5",
]

// Tenths from 0.1 m to 4.0 m, with the finds in the first 20. Some rows have other cells.
pub fn log_of_tides(others: [(Int, Str)]) -> Text {
  var tides = List.filled_by(40, i => "{(i + 1) / 10}.{(i + 1) % 10} m")
  for (index, cell) in others { tides[index] = cell }
  log_of("Tide", 40, i => tides[i], i => i < 20)
}

// The 5th and the 20th of each month, from January 2023.
pub fn fortnight_at(index: Int, is_day_first: Bool = true) -> Text {
  (day, month) = (["05", "20"][index % 2], (index / 2 % 12 + 1).zero_pad(2))
  (if is_day_first { "{day}/{month}" } else { "{month}/{day}" }) + "/{2023 + index / 24}"
}

// Whether that date is in November to February.
pub fn is_winter(index: Int) -> Bool { index / 2 % 12 is 0 | 1 | 10 | 11 }

// Hours from 7 am to 4 pm, over and over, with the finds from 1 pm on.
pub fn log_of_starts() -> Text {
  hours = ["7 am", "8 am", "9 am", "10 am", "11 am", "12 pm", "1 pm", "2 pm", "3 pm", "4 pm"]
  log_of("Start", 40, i => hours[i % 10], i => i % 10 >= 6)
}
