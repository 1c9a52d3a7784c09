// Columns that the person has said how to read.
import test_tabs { css }
import ./helpers/logs { cycled, log_of, log_of_starts, log_of_tides }
import ./helpers/steps {
  column_notes, crack_and_pour, cracked_tab, layers, paste_table, quiet_tab, read_as, tab_with,
}

with test_tabs

test "tides with too many in another unit can be read as numbers" {
  set_time_limit(120s)
  tab = tab_with(log_of_tides([(1, "10 cm"), (2, "20 cm"), (4, "40 cm"), (5, "50 cm")]))
  read_as(tab, "Tide", "Numbers")
  expect crack_and_pour(tab) == [
    "15 of 15", "Tide: up to 2.0 m (or blank)", "Held back: 100%, 5 of 5",
    "0 of 15", "Tide: over 2.0 m", "Held back: 0%, 0 of 5",
  ]
  expect column_notes(tab)
    == ["0.7 m to 3.9 m", "4 answers were taken as blank, starting with “10 cm”."]
}

test "a column with no numbers is never asked about, and Undo takes that reading back" {
  set_time_limit(120s)
  tab = cracked_tab(log_of_starts())
  read_as(tab, "Start", "Numbers")
  expect column_notes(tab)
    == ["no numbers", "30 answers were taken as blank, starting with “7 am”."]
  expect layers(tab).is_empty()
  expect tab.is_visible("This slab won't crack as it's set up. Tap it to see why.")

  tab.click("Undo")
  expect layers(tab) == ["11 of 11", "Start: after 12 pm", "0 of 19", "Start: up to 12 pm"]
  expect column_notes(tab) == ["7 am to 4 pm"] and tab.value("Read Start as") == "automatic"
}

fn log_of_beds(count: Size) -> Text {
  log_of("Bed", count, n => "{cycled(n, 8)}", n => cycled(n, 8) is 2 | 5 | 7)
}

test "numbered beds can be read as names, which outlasts added rows, a reload and a new draw" {
  set_time_limit(120s)
  tab = cracked_tab(log_of_beds(80))
  expect layers(tab) == ["18 of 30", "Bed: over 4", "7 of 30", "Bed: up to 4"]
  read_as(tab, "Bed", "Names")
  expect layers(tab) == ["25 of 25", "Bed: 2, 5 or 7", "0 of 35", "Bed: not 2, 5 or 7"]

  paste_table(tab, log_of_beds(88))
  tab.reload()
  expect layers(tab) == ["27 of 27", "Bed: 2, 5 or 7", "0 of 39", "Bed: not 2, 5 or 7"]
  tab.click("Forecast")
  tab.type("Bed", "5")
  expect tab.is_visible("27 of 27 rows like it were successes.")

  tab.click("Setup")
  tab.click("Draw again")
  expect tab.value("Read Bed as") == "names" and column_notes(tab) == ["8 names"]
}

test "each column but the outcome has a choice, which waits while that column is the outcome" {
  set_time_limit(120s)
  tab = quiet_tab()
  read_as(tab, "Dog came", "Numbers")
  expect tab.count(css(".column select")) == 6 and not tab.is_visible("Read Found a fossil as")
  tab.type("Outcome", "Dog came")
  expect tab.is_visible("Read Found a fossil as") and not tab.is_visible("Read Dog came as")

  // Its rows are still sorted by their words.
  tab.click("Piece")
  tab.click("Show the rows")
  tab.click(css("th button", text: "Dog came"))
  expect tab.texts(css("tbody td:nth-child(7)")) == List.filled(25, Text("no"))
  tab.click("Close")

  tab.click("Setup")
  tab.type("Outcome", "Found a fossil")
  expect tab.value("Read Dog came as") == "numbers"
}
