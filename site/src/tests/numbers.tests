// Columns of numbers, with their signs and their units.
import test_tabs
import ./helpers/logs { cycled, first_held_back, log_of, log_of_tides }
import ./helpers/steps {
  column_notes, crack_and_pour, cracked_tab, layers, paste_table, quiet_tab, tab_with,
}

with test_tabs

test "tides in meters crack at a limit, and Forecast takes them bare or in meters" {
  set_time_limit(120s)
  tab = tab_with(log_of_tides([]))
  expect crack_and_pour(tab) == [
    "15 of 15", "Tide: up to 2.0 m", "Held back: 100%, 5 of 5",
    "0 of 15", "Tide: over 2.0 m", "Held back: 0%, 0 of 5",
  ]

  tab.click("Forecast")
  for (typed, count) in [("1.5", "15 of 15"), ("2.5M", "0 of 15"), ("1.5M", "15 of 15")] {
    tab.type("Tide", typed)
    expect tab.is_visible("{count} rows like it were successes.")
    expect not tab.is_visible("That counts as blank. Write it like 0.1 m.")
  }

  tab.type("Tide", "150 cm")
  expect tab.is_visible("That counts as blank. Write it like 0.1 m.")
}

test "a few tides in another unit are blank, and those that are held back change nothing" {
  set_time_limit(120s)
  tab = quiet_tab()
  var others: List<(Int, Str)> = [(1, "10 cm"), (2, "20 cm"), (4, "40 cm"), (5, "0.5")]
  is_sieve_in_cm = each(false, true)
  if is_sieve_in_cm {
    for number in first_held_back { others.push((number, "300 cm")) }
  }

  paste_table(tab, log_of_tides(others))
  expect crack_and_pour(tab) == [
    "15 of 15",
    "Tide: up to 2.0 m (or blank)",
    if is_sieve_in_cm { "Held back: 50%, 5 of 10" } else { "Held back: 100%, 5 of 5" },
    "0 of 15",
    "Tide: over 2.0 m",
    if is_sieve_in_cm { "No held-back rows to check" } else { "Held back: 0%, 0 of 5" },
  ]
  expect column_notes(tab)
    == ["0.5 to 3.9 m", "3 answers were taken as blank, starting with “10 cm”."]
}

test "four tides of thirty in another unit make the column names" {
  set_time_limit(120s)
  tab = tab_with(log_of_tides([(1, "10 cm"), (2, "20 cm"), (4, "40 cm"), (5, "50 cm")]))
  expect tab.is_visible("This slab won't crack as it's set up. Tap it to see why.")
  expect column_notes(tab) == ["30 names, one at a time"]
}

test "an hour and hours are one unit" {
  set_time_limit(120s)
  tab = tab_with(
    log_of("Stay", 40, n => cycled(n, 5).with_noun("hour", "hours"), n => cycled(n, 5) > 3)
  )
  tab.click("Crack all mixed")
  expect layers(tab) == ["10 of 10", "Stay: over 3 hours", "0 of 20", "Stay: up to 3 hours"]
}

test "a tide with a typeset minus is below zero" {
  set_time_limit(120s)
  tab = tab_with(
    log_of("Tide", 40, n => (F64(n - 5) / 10.0).to_fixed(1).replace("-", "−"), n => n < 5)
  )
  expect crack_and_pour(tab) == [
    "3 of 3", "Tide: up to −0.1", "Held back: 100%, 1 of 1",
    "0 of 27", "Tide: over −0.1", "Held back: 0%, 0 of 9",
  ]
}

test "a percent sign or a euro sign may follow a number" {
  set_time_limit(120s)
  sign = each(" %", "€")
  tab = cracked_tab(log_of("Cloud", 40, n => "{n}{sign}", n => n > 20))
  expect layers(tab) == ["15 of 15", "Cloud: over 20{sign}", "0 of 15", "Cloud: up to 20{sign}"]
  expect column_notes(tab) == ["1{sign} to 39{sign}"]
}
