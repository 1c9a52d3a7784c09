import test_tabs { BrowserTab, css }
import ../tests/helpers/fossils { outings }
import ../tests/helpers/steps { quiet_tab }

with test_tabs

fn reasons(tab: BrowserTab) -> Text { tab.texts(css("output .muted")).join("") }

test "a new row lands where its answers lead, and a limit belongs to the lower side" {
  tab = quiet_tab()
  for _ in 0..2 { tab.click("Crack all mixed") }
  tab.click("Forecast")
  tab.type("Rock", "shale")
  tab.type("Tide (m)", "2.2")
  expect reasons(tab) == "Rock: limestone or shale (or blank) · Tide (m): up to 2.2"
  alike = outings().filter(it => {
    not it.is_held_back and it.rock is "shale" | "limestone" | "" and (it.tide else 9.0) <= 2.2
  })

  expect tab.is_visible(
    "{alike.count(it => it.found)} of {alike.size} rows like it were successes."
  )

  tab.type("Tide (m)", "2.21")
  expect reasons(tab).ends_with("Tide (m): over 2.2 (or blank)")
}

test "an answer that can't be read follows the blanks, and says so" {
  tab = quiet_tab()
  for _ in 0..2 { tab.click("Crack all mixed") }
  tab.click("Forecast")
  tab.type("Tide (m)", "low")
  expect tab.is_visible("That counts as blank. Write it like 0.2.")
  expect reasons(tab) == "Rock: limestone or shale (or blank) · Tide (m): over 2.2 (or blank)"
  tab.type("Table", "Lucky socks")
  expect tab.has_text(css(".notebook"), "Crack the slab first.")
}

test "a blank is explained even in a column that had none" {
  tab = quiet_tab()
  for _ in 0..2 { tab.click("Crack all mixed") }
  tab.click("Forecast")
  tab.type("Rock", "chalk")
  expect reasons(tab).ends_with("Place: Black Scar, Gull Cove or Mill Bay (or blank)")
}
