// Columns with more than 12 names.
import test_tabs
import ./helpers/logs { cycled, log_of, log_of_places, place_at }
import ./helpers/steps { column_notes, crack_and_pour, layers, paste_table, quiet_tab, tab_with }

with test_tabs

// Such as "P02, P04 or P06".
fn even_places(count: Size) -> Text {
  names = List.filled_by(count, i => place_at(2 * (i + 1), 99))
  "{names[..count - 1].join(", ")} or {names[count - 1]}"
}

test "one crack exposes the 20 places of 41 that have all the finds" {
  set_time_limit(120s)
  tab = tab_with(log_of_places(41, 410))
  expect crack_and_pour(tab) == [
    "146 of 146", "Place: {even_places(20)}", "Held back: 100%, 54 of 54",
    "0 of 161", "Place: not {even_places(20)}", "Held back: 0%, 0 of 49",
  ]
  expect tab.is_visible("The pattern holds")
  expect column_notes(tab) == ["41 names"]
}

test "60 places are grouped" {
  set_time_limit(120s)
  tab = tab_with(log_of_places(60, 600))
  expect crack_and_pour(tab) == [
    "231 of 231", "Place: {even_places(30)}", "Held back: 100%, 69 of 69",
    "0 of 219", "Place: not {even_places(30)}", "Held back: 0%, 0 of 81",
  ]
}

test "61 places are asked about one at a time" {
  set_time_limit(120s)
  tab = tab_with(log_of_places(61, 610))
  expect tab.is_visible("This slab won't crack as it's set up. Tap it to see why.")
  expect column_notes(tab) == ["61 names, one at a time"]
}

test "13 places with 65 answers are grouped, and a new place takes the side that says not" {
  set_time_limit(120s)
  tab = quiet_tab()
  third = each("P03", "P99")
  paste_table(
    tab,
    log_of(
      "Place",
      87,
      n => if n == 3 { third } else { place_at(n, 13) },
      n => cycled(n, 13) % 2 == 0,
    ),
  )
  expect crack_and_pour(tab) == [
    "31 of 31", "Place: {even_places(6)}", "Held back: 100%, 9 of 9",
    "0 of 34", "Place: not {even_places(6)}", "Held back: 0%, 0 of 13",
  ]
  expect column_notes(tab) == ["13 names"]
}

test "13 places with 64 answers are asked about one at a time" {
  set_time_limit(120s)
  tab = tab_with(log_of_places(13, 86))
  _ = crack_and_pour(tab)
  expect layers(tab) == ["7 of 7", "Place: P04", "24 of 57", "Place: not P04"]
  expect column_notes(tab) == ["13 names, one at a time"]
}

test "the best group that's large enough needn't be the richest places" {
  set_time_limit(120s)
  tab = tab_with(log_of("Place", 130, n => place_at(n, 13), n => cycled(n, 13) == 4 or n == 8))
  tab.click("Setup")
  tab.type("Smallest piece", "14")
  tab.press("enter")
  expect crack_and_pour(tab) == [
    "9 of 14", "Place: P01 or P04", "Held back: 17%, 1 of 6",
    "1 of 84", "Place: not P01 or P04", "Held back: 0%, 0 of 26",
  ]
}
