// Made-up logs, and what a person would work out from their cells, without the page's own code.
import random { Rng }

// Only a log from `with_dates` has the last three, and its table leaves out the last two.
pub const headings: List<Text> = [
  "Tide", "Rock", "Bay", "Rain", "Found", "Date", "Date (month)", "Date (weekday)",
]

// Tide is a number, Rock has a few names and Bay has many. Any cell may be blank, and a rare rock
// may only be in the held-back rows.
pub fn made_up_log(seed: Int, count: Size, bays: Int = 16) -> List<List<Text>> {
  var rng = random.new(seed)
  List.filled_by(count, index => {
    tide = rng.below(30) - 8
    rock = if rng.chance(0.03) { "jet" } else { ["ash", "mud", "ore", "tar"][rng.below(4)] }
    bay = rng.below(bays)
    is_wet = rng.chance(0.4)
    is_good = [tide < 5, rock is "ash" | "tar", bay == 3, is_wet][(seed + index / 40).floor_mod(4)]
    found = if rng.chance(if is_good { 0.9 } else { 0.2 }) { "yes" } else { "no" }

    // Rain's blanks are all that it has to tell. Such a row keeps its outcome, so no line is empty.
    rain = if is_wet and found == "yes" { "" } else { "wet" }
    [
      forgetting(edit rng, "{F64(tide) / 2.0}"),
      forgetting(edit rng, rock),
      forgetting(edit rng, "b{bay}"),
      rain,
      if rain == "" { found } else { forgetting(edit rng, found) },
    ].list()
  })
}

// The log with its tides in meters, and with a date, a month and a weekday for most rows. The dates
// are 11 days apart, and a find's is more often one of the first few, or one day of the week.
pub fn with_dates(take log: List<List<Text>>, seed: Int) -> List<List<Text>> {
  var rng = random.new(seed)
  for edit cells in log {
    if cells[0] != "" { cells[0].add(" m") }
    step = if cells[4] == "yes" and rng.chance(0.6) {
      rng.below(7) * [1, 7][seed.floor_mod(2)]
    } else {
      rng.below(49)
    }

    cells += if rng.chance(0.1) { List.filled(3, Text("")) } else { day_after(11 * step) }
  }

  log
}

// The date, the month and the weekday, counting from Thursday 1 January 2026. It's good for two
// years.
fn day_after(days: Int) -> List<Text> {
  lengths = [31, 28, 31, 30, 31, 30, 31, 31, 30, 31, 30, 31]
  var month = 0, day = days % 365
  while day >= lengths[month] {
    day -= lengths[month]
    month += 1
  }

  [
    "{2026 + days / 365}-{(month + 1).zero_pad(2)}-{(day + 1).zero_pad(2)}",
    "Jan Feb Mar Apr May Jun Jul Aug Sep Oct Nov Dec".words().list()[month],
    "Thu Fri Sat Sun Mon Tue Wed".words().list()[days % 7],
  ]
}

// The log with more copies of some rows, each put anywhere.
pub fn with_repeats(take log: List<List<Text>>, count: Int, seed: Int) -> List<List<Text>> {
  var rng = random.new(seed)
  for _ in 0..count {
    cells = copy log[rng.below(log.size)]
    log.insert(rng.below(log.size + 1), cells)
  }

  log
}

// The positions of the rows in the slab, and of those in the sieve. These logs have no capitals
// that vary, so repeats are equal.
pub fn dealt(
  log: [List<Text>],
  counts_once: Bool,
  is_drawn: fn(Size) -> Bool,
) -> (List<Int>, List<Int>) {
  all = List.filled_by(log.size, i => Int(i))
  waits = all.map(i => is_drawn(i) or log[i][4] == "")
  counted = all.filter(i => {
    copies = all.filter(other => log[other] == log[i])
    not counts_once or i == (copies.first_where(other => not waits[other]) else copies[0])
  })

  (counted.filter(i => not waits[i]), counted.filter(i => waits[i]))
}

fn forgetting(edit rng: Rng, cell: Str) -> Text {
  if rng.chance(0.1) { "" } else { cell }
}

pub fn text_of(log: [List<Text>]) -> Text {
  width = min(log[0].size, 6)
  headings[..width].join(",") + "\n" + log.map(cells => cells[..width].join(",")).join("\n")
}

// Whether a signpost, such as "over 1.5, up to 3" or "not ash or blank", is meant for this cell.
pub fn leads(signpost: Str, cell: Str) -> Bool {
  if cell == "" {
    return signpost == "blank" or signpost.ends_with(" or blank")
  }

  answer = signpost.strip_suffix(" or blank") else signpost
  if answer is "anything" | "blank" { return answer == "anything" }
  if answer.strip_prefix("not ") is some(others) { return not leads(others, cell) }
  parts = answer.replace(" or ", ", ").split_text(", ").list().map(part => Text(part))
  if not ["over ", "after ", "up to "].any(word => answer.starts_with(word)) {
    return parts.has(cell)
  }

  parts.all(part => {
    (word, limit) = (part.strip_suffix(" m") else part).cut_last(' ')
    number = size_of(limit else panic("a limit follows its word"))
    match word {
      "over" | "after" => size_of(cell) > number
      "up to" => size_of(cell) <= number
      else => panic("a limit is over, after or up to")
    }
  })
}

// A date's size is its digits.
fn size_of(cell: Str) -> F64 {
  digits = if cell.starts_with("202") { cell.replace("-", "") } else { cell.replace(" m", "") }
  digits.to_float() else panic("it's a tide or a date")
}
