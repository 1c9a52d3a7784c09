// Amounts, times and dates, in the ways that people write them.
import test_tabs
import ./tests/helpers/logs { log_of, log_of_starts }
import ./tests/helpers/steps {
  column_notes, crack_and_pour, layers, paste_table, quiet_tab, tab_with,
}

with test_tabs

test "a tide with a typeset minus is below zero" {
  set_time_limit(120s)
  tab = tab_with(
    log_of("Tide", 40, n => (F64(n - 5) / 10.0).to_fixed(1).replace("-", "−"), n => n < 5)
  )
  expect crack_and_pour(tab) == [
    "3 of 3", "Tide: up to −0.1", "Held back: 100%, 1 of 1",
    "0 of 27", "Tide: over −0.1", "Held back: 0%, 0 of 9",
  ]
}

// The layers of 40 rows in order, of which the last 20 are finds.
fn halves(heading: Str, limit: Str) -> List<Text> {
  [
    "15 of 15", "{heading}: after {limit}", "Held back: 100%, 5 of 5",
    "0 of 15", "{heading}: up to {limit}", "Held back: 0%, 0 of 5",
  ]
}

// Quarter hours from 7:45.
fn start_at(number: Int, has_seconds: Bool) -> Text {
  (hour, minutes) = ((number + 30) / 4, ((number + 30) % 4 * 15).zero_pad(2))
  if has_seconds { return "{hour}:{minutes}:00" }
  "{(hour - 1) % 12 + 1}:{minutes} {if hour < 12 { "am" } else { "pm" }}"
}

test "times crack at a limit, with seconds or with am and pm" {
  set_time_limit(120s)
  tab = quiet_tab()
  has_seconds = each(false, true)
  paste_table(tab, log_of("Start", 40, n => start_at(n, has_seconds), n => n > 20))
  expect crack_and_pour(tab) == halves("Start", if has_seconds { "12:30:00" } else { "12:30 pm" })

  tab.click("Forecast")
  for (typed, count) in [
    ("12:30:01", "15 of 15"), ("12:30PM", "0 of 15"), ("12:40 am", "0 of 15"),
  ] {
    tab.type("Start", typed)
    expect tab.is_visible("{count} rows like it were successes.")
  }
}

test "whole hours with am and pm are times" {
  set_time_limit(120s)
  tab = tab_with(log_of_starts())
  tab.click("Crack all mixed")
  expect layers(tab) == ["11 of 11", "Start: after 12 pm", "0 of 19", "Start: up to 12 pm"]
}

// Day by day from the 12th of May.
fn date_at(number: Int, is_day_first: Bool) -> Text {
  (day, month) = if number <= 20 { (number + 11, 5) } else { (number - 20, 6) }
  if is_day_first { "{day.zero_pad(2)}/0{month}/2026" } else { "{month}/{day}/2026" }
}

test "dates with slashes crack at a limit, and Setup and Forecast go by their order" {
  set_time_limit(120s)
  tab = quiet_tab()

  // The last day is held back, so Setup's range stops short of it.
  (is_day_first, limit, note, forecast) = each(
    (true, "31/05/2026", "12/05/2026 to 19/06/2026, day first", "15 of 15"),
    (false, "5/31/2026", "5/12/2026 to 6/19/2026, month first", "0 of 15"),
  )

  paste_table(tab, log_of("Date", 40, n => date_at(n, is_day_first), n => n > 20))
  expect crack_and_pour(tab) == halves("Date", limit)
  expect column_notes(tab) == [note, "2 months", "7 weekdays"]
  tab.click("Forecast")
  tab.type("Date", "1/7/2026")
  expect tab.is_visible("{forecast} rows like it were successes.")
}
