// Amounts, times and dates, in the ways that people write them.
import test_tabs
import ./driving { log_of, paste_table, poured_layers, quiet_tab }

with test_tabs

test "a tide with a typeset minus is below zero" {
  set_time_limit(120s)
  tab = quiet_tab()
  tides = List.filled_by(40, i => (F64(i - 4) / 10.0).to_fixed(1).replace("-", "−"))
  paste_table(tab, log_of("Tide", 40, i => tides[i], i => i < 4))
  expect poured_layers(tab) == [
    "3 of 3", "Tide: up to −0.1", "Held back: 100%, 1 of 1",
    "0 of 27", "Tide: over −0.1", "Held back: 0%, 0 of 9",
  ]
}
