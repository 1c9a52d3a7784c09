// Columns of times and of dates, and a date's month and weekday.
import test_tabs { BrowserTab, css }
import ./helpers/logs { cycled, fortnight_at, is_winter, log_of, log_of_starts }
import ./helpers/saved_work { earlier_work, tab_opened_on }
import ./helpers/steps {
  column_notes, crack_and_pour, cracked_tab, is_ticked, layers, layers_after_pouring, paste_table,
  quiet_tab, read_as, tab_with, toggle,
}

with test_tabs

// The layers of 40 rows in order, of which the last 20 are finds.
fn halves(heading: Str, limit: Str) -> List<Text> {
  [
    "15 of 15", "{heading}: after {limit}", "Held back: 100%, 5 of 5",
    "0 of 15", "{heading}: up to {limit}", "Held back: 0%, 0 of 5",
  ]
}

// Quarter hours from 7:45.
fn start_at(number: Int, has_seconds: Bool) -> Text {
  (hour, minutes) = ((number + 30) / 4, ((number + 30) % 4 * 15).zero_pad(2))
  if has_seconds { return "{hour}:{minutes}:00" }
  "{(hour - 1) % 12 + 1}:{minutes} {if hour < 12 { "am" } else { "pm" }}"
}

test "times crack at a limit, with seconds or with am and pm" {
  set_time_limit(120s)
  tab = quiet_tab()
  has_seconds = each(false, true)
  paste_table(tab, log_of("Start", 40, n => start_at(n, has_seconds), n => n > 20))
  expect crack_and_pour(tab) == halves("Start", if has_seconds { "12:30:00" } else { "12:30 pm" })

  tab.click("Forecast")
  for (typed, count) in [
    ("12:30:01", "15 of 15"), ("12:30PM", "0 of 15"), ("12:40 am", "0 of 15"),
  ] {
    tab.type("Start", typed)
    expect tab.is_visible("{count} rows like it were successes.")
  }
}

test "whole hours with am and pm are times" {
  set_time_limit(120s)
  tab = cracked_tab(log_of_starts())
  expect layers(tab) == ["11 of 11", "Start: after 12 pm", "0 of 19", "Start: up to 12 pm"]
}

// Day by day from the 12th of May.
fn date_at(number: Int, is_day_first: Bool) -> Text {
  (day, month) = if number <= 20 { (number + 11, 5) } else { (number - 20, 6) }
  if is_day_first { "{day.zero_pad(2)}/0{month}/2026" } else { "{month}/{day}/2026" }
}

test "dates with slashes crack at a limit, and Setup and Forecast go by their order" {
  set_time_limit(120s)
  tab = quiet_tab()

  // The last day is held back, so Setup's range stops short of it.
  (is_day_first, limit, note, forecast) = each(
    (true, "31/05/2026", "12/05/2026 to 19/06/2026, day first", "15 of 15"),
    (false, "5/31/2026", "5/12/2026 to 6/19/2026, month first", "0 of 15"),
  )

  paste_table(tab, log_of("Date", 40, n => date_at(n, is_day_first), n => n > 20))
  expect crack_and_pour(tab) == halves("Date", limit)
  expect column_notes(tab) == [note, "2 months", "7 weekdays"]
  tab.click("Forecast")
  tab.type("Date", "1/7/2026")
  expect tab.is_visible("{forecast} rows like it were successes.")
}

const winters: List<Text> = [
  "24 of 24", "Date (month): Jan, Feb, Nov or Dec", "Held back: 100%, 8 of 8",
  "0 of 48", "Date (month): not Jan, Feb, Nov or Dec", "Held back: 0%, 0 of 16",
]

test "one crack exposes four winters, until the month is unticked" {
  set_time_limit(120s)
  tab = quiet_tab()
  is_day_first = each(true, false)
  paste_table(tab, log_of("Date", 96, n => fortnight_at(n, is_day_first), is_winter))
  expect crack_and_pour(tab) == winters

  toggle(tab, "Date (month)")
  limit = if is_day_first { "20/02/2023" } else { "02/20/2023" }
  expect layers(tab) == ["3 of 3", "Date: up to {limit}", "21 of 69", "Date: after {limit}"]
  tab.click("Undo")
  expect layers_after_pouring(tab) == winters

  toggle(tab, "Date")
  tab.reload()
  expect layers_after_pouring(tab) == winters
}

// Day by day from 2026-06-01, a Monday, with the finds at weekends.
fn log_of_summer(third: Str = "2026-06-03", days: Size = 56) -> Text {
  log_of(
    "Date",
    days,
    n => match n {
      3 => third
      1..=30 => "2026-06-{n.zero_pad(2)}"
      else => "2026-07-{(n - 30).zero_pad(2)}"
    },
    n => cycled(n, 7) > 5,
  )
}

test "the weekday is only asked about once it's ticked, and then even without its date" {
  set_time_limit(120s)
  tab = cracked_tab(log_of_summer())
  expect layers(tab) == ["2 of 2", "Date: after 2026-07-23", "8 of 40", "Date: up to 2026-07-23"]
  toggle(tab, "Date (weekday)")
  expect layers_after_pouring(tab) == [
    "10 of 10", "Date (weekday): Sat or Sun", "Held back: 100%, 6 of 6",
    "0 of 32", "Date (weekday): not Sat or Sun", "Held back: 0%, 0 of 8",
  ]

  toggle(tab, "Date")
  tab.click("Draw again")
  paste_table(tab, log_of_summer(days: 60))
  tab.reload()
  tab.click("Piece")
  expect tab.texts(css(".question .name")) == ["Date (weekday)?best", "Date (month)?"]
}

test "a crack by month sends a new month down the side that says not, and waits while dates are names" {
  set_time_limit(120s)
  tab = tab_with(log_of_summer(third: "2026-12-02"))
  tab.click("Piece")
  tab.click("Crack by Date (month)")

  // Eight of June's rows are held back and six of July's, so row 3 has changed sides.
  cracked = layers_after_pouring(tab)
  expect cracked == [
    "5 of 20", "Date (month): not Jun", "Held back: 43%, 3 of 7",
    "5 of 22", "Date (month): Jun", "Held back: 43%, 3 of 7",
  ]
  tab.reload()
  expect layers_after_pouring(tab) == cracked

  read_as(tab, "Date", each("Names", "Numbers"))
  expect tab.count(css(".column")) == 1 and layers(tab).is_empty()
  read_as(tab, "Date", "Automatic")
  expect column_notes(tab) == ["2026-06-01 to 2026-07-26", "2 months", "7 weekdays"]
  expect layers_after_pouring(tab) == cracked
}

fn forecast_for(tab: BrowserTab, date: Str) -> List<Text> {
  tab.click("Forecast")
  tab.type("Date", date)
  tab.texts(css(".fields small, output :is(.record, .muted)"))
}

test "Forecast works out the month from the date, and has none for a date that isn't real" {
  set_time_limit(120s)
  tab = quiet_tab()
  (is_day_first, christmas, unreal, example) = each(
    (true, "25/12/2030", "31/02/2030", "05/01/2023"),
    (false, "12/25/2030", "02/31/2030", "01/05/2023"),
  )

  paste_table(tab, log_of("Date", 96, n => fortnight_at(n, is_day_first), is_winter))
  tab.click("Crack all mixed")
  expect forecast_for(tab, christmas)
    == ["24 of 24 rows like it were successes.", "Date (month): Jan, Feb, Nov or Dec"]
  expect tab.count(css(".fields label")) == 1
  expect forecast_for(tab, unreal) == [
    "That counts as blank. Write it like {example}.",
    "0 of 48 rows like it were successes.",
    "Date (month): not Jan, Feb, Nov or Dec (or blank)",
  ]
}

test "Forecast asks just once for a date that has been cracked three ways" {
  set_time_limit(120s)
  tab = tab_with(log_of_summer())
  toggle(tab, "Date (weekday)")
  for name in ["Date (month)", "Date", "Date (weekday)"] {
    if tab.is_enabled("Mend all") {
      tab.click("Layers")
      tab.click(css(".layers li:last-child button"))
    }

    tab.click("Piece")
    tab.click("Crack by {name}")
  }

  // Of the four weekend days up to the 19th, the 6th and the 14th are held back.
  expect forecast_for(tab, "2026-06-13") == [
    "2 of 2 rows like it were successes.",
    "Date (month): Jun · Date: up to 2026-06-19 · Date (weekday): Sat or Sun",
  ]
  expect tab.count(css(".fields label")) == 1
}

test "Forecast doesn't describe a month that the table lacks as another month" {
  set_time_limit(120s)
  tab = tab_with(log_of_summer())
  tab.click("Piece")
  tab.click("Crack by Date (month)")
  expect forecast_for(tab, "2027-07-01")
    == ["5 of 20 rows like it were successes.", "Date (month): Jul"]
  expect forecast_for(tab, "2026-12-25")
    == ["5 of 20 rows like it were successes.", "Date (month): not Jun"]
}

// Day by day, from the first of January and from the 12th of May.
fn booked_and_went(number: Int) -> Text {
  (booked, went) = (
    if number <= 31 { (1, number) } else { (2, number - 31) },
    if number <= 20 { (5, number + 11) } else { (6, number - 20) },
  )
  [booked, went].map(((month, day)) => "2026-0{month}-{day.zero_pad(2)}").join(",")
}

test "a crack by the second date's month stays there when the first date's parts go" {
  set_time_limit(120s)
  tab = tab_with(log_of("Booked,Went", 40, booked_and_went, n => n > 20))
  tab.click("Piece")
  tab.click("Crack by Went (month)")
  by_month: List<Text> = ["15 of 15", "Went (month): Jun", "0 of 15", "Went (month): May"]
  expect layers(tab) == by_month
  read_as(tab, "Booked", "Names")
  tab.reload()
  expect layers(tab) == by_month

  tab.click("Forecast")
  tab.type("Went", "2031-06-30")
  expect tab.count(css(".fields label")) == 1
  expect tab.is_visible("15 of 15 rows like it were successes.")
}

// This is what the page saved before there were months. `setup` is empty, or ends in a comma.
fn open_earlier_work(setup: Str) -> BrowserTab {
  text = log_of("Date,Bed", 96, n => "{fortnight_at(n)},{cycled(n, 5)}", is_winter)
  fields = setup + `"goal":{"outcome":2,"success":"yes"},"strikes":[{"place":"","column":1}]`
  tab = tab_opened_on(earlier_work(text, fields))
  expect layers(tab) == ["8 of 17", "Bed: up to 1", "16 of 55", "Bed: over 1"]
  tab
}

fn ticks(tab: BrowserTab) -> List<Bool> {
  ["Date", "Date (month)", "Date (weekday)", "Bed"].map(name => is_ticked(tab, name))
}

test "earlier work opens with its strikes on the same columns, and its month ticked" {
  set_time_limit(120s)
  tab = open_earlier_work("")
  expect ticks(tab) == [true, true, false, true]

  // Nor does a strike move when the month and the weekday go.
  read_as(tab, "Date", "Names")
  expect layers(tab) == ["8 of 17", "Bed: up to 1", "16 of 55", "Bed: over 1"]
}

test "a date that was unticked in earlier work has its month unticked, and then each goes its own way" {
  set_time_limit(120s)
  tab = open_earlier_work(
    `"setup":{"outcome":2,"success":"yes","smallest":3,"ignored":[0],"spacing":4,"seed":1},`
  )
  expect ticks(tab) == [false, false, false, true]
  (name, expected) =
    each(("Date", [true, false, false, true]), ("Date (month)", [false, true, false, true]))
  tab.click(name)
  tab.reload()
  expect ticks(tab) == expected
}
