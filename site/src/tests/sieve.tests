// The rows that are held back, and that they have no say in the cracks.
import test_tabs { css }
import ./helpers/logs { cove_log_of, rain_log, yes_if }
import ./helpers/steps { count_once, cracked_tab, layers, paste_table, tab_with, toggle }

with test_tabs

test "clearing a held-back row's cells doesn't change which other rows are held back" {
  set_time_limit(120s)
  log = rain_log(40, tide => yes_if(tide > 19))
  (third_row, blanks) = each(("3,yes,no", ""), (",,", " (or blank)"))
  tab = cracked_tab(log.replace("\n3,yes,no\n", "\n{third_row}\n"))
  expect layers(tab) == ["16 of 16", "Tide: over 19{blanks}", "0 of 14", "Tide: up to 19"]
}

test "rows that are added to the sieve don't move a crack" {
  set_time_limit(120s)
  log = rain_log(127, tide => yes_if(tide > 4))
  tab = cracked_tab(log)
  figures = layers(tab)

  // The slab has 96 rows, so its smallest piece is 4.
  expect figures == ["92 of 92", "Tide: over 5", "1 of 4", "Tide: up to 5"]

  // Row 128 is held back, and so is any row with no outcome.
  paste_table(tab, log + each(Text("128,no,yes\n"), "128,no,\n".repeat(200)))
  expect layers(tab) == figures
}

test "the introduction makes sense for a sieve of no rows, one or more" {
  set_time_limit(120s)
  (tides, words) = each(
    ([1, 1, 1, 1, 21, 21, 21, 21], "No rows are held back to test the pattern."),
    (
      [1, 1, 2, 1, 21, 21, 21, 21],
      "The one row in the sieve has no say in where it breaks, but it takes more to test the pattern.",
    ),
    (
      [1, 1, 2, 1, 21, 22, 21, 21],
      "The 2 rows in the sieve have no say in where it breaks, so they show whether the pattern is real.",
    ),
  )

  tab = tab_with(cove_log_of(tides))
  toggle(tab, count_once)
  tab.click("Layers")
  expect tab.texts(css(".steps li:last-child")) == ["Pour. {words}"]
}
