import test_tabs { BrowserTab, css }
import ../tests/helpers/fossils { outings }
import ../tests/helpers/logs { fortnight_at, is_winter, log_of }
import ../tests/helpers/steps { column_notes, paste_table, quiet_tab, total_in }

with test_tabs

// Makes some changes in the notebook's Setup, and goes back to the layers.
fn adjusting(tab: BrowserTab, change: fn()) {
  tab.click("Setup")
  change()
  tab.click("Layers")
}

fn sizes(tab: BrowserTab) -> List<Int> { tab.texts(css(".share small")).map(total_in) }

fn enter_smallest(tab: BrowserTab, text: Str) {
  adjusting(tab, () => {
    tab.type("Smallest piece", text)
    tab.press("enter")
  })
}

test "raising the smallest piece takes away the cracks that break it, until it's lowered" {
  tab = quiet_tab()
  for _ in 0..3 { tab.click("Crack all mixed") }
  before = sizes(tab)
  enter_smallest(tab, "70")
  expect sizes(tab).sum() == 300 and sizes(tab).all(size => size >= 70)
  enter_smallest(tab, "12")
  expect sizes(tab) == before
}

test "a smallest piece that makes no sense is ignored, and a huge one explains itself" {
  tab = quiet_tab()
  for text in ["0", "-3", "", "2.5"] { enter_smallest(tab, text) }
  expect tab.is_disabled("Undo")
  enter_smallest(tab, "151")
  tab.click(css("canvas"))
  expect tab.is_visible("No question leaves at least 151 rows on both sides.")
}

test "a column that's switched off is no longer asked about" {
  tab = quiet_tab()
  tab.click("Crack all mixed")
  adjusting(tab, () => tab.click("Rock"))
  expect tab.texts(css(".condition")).map(text => text.starts_with("Tide (m): ")) == [true, true]
}

test "holding back more rows leaves fewer in the slab, and drawing again changes which" {
  tab = quiet_tab()
  tab.click("Crack all mixed")
  adjusting(tab, () => tab.type("Hold back", "1 row in 2"))
  before = tab.texts(css(".share small"))
  adjusting(tab, () => tab.click("Draw again"))
  expect sizes(tab).sum() == 200 and tab.texts(css(".share small")) != before
}

test "the other value can be the success, and another outcome starts the slab whole" {
  tab = quiet_tab()
  tab.click("Crack all mixed")
  adjusting(tab, () => tab.type("Success is", "no"))
  tab.click("Piece")
  expect tab.has_text(
    css("#piece hgroup"),
    "{outings().count(it => not it.found and not it.is_held_back)} of 300",
  )

  adjusting(tab, () => tab.type("Outcome", "Dog came"))
  expect tab.is_visible("Dog came: yes") and tab.is_disabled("Mend all")
}

test "Setup fits a phone, with a long heading, a date's parts and a long answer to quote" {
  set_time_limit(120s)
  tab = quiet_tab()
  (heading, stray) = ("When".repeat(20), "x".repeat(200))
  paste_table(
    tab,
    log_of(heading, 48, n => if n == 1 { stray } else { fortnight_at(n) }, is_winter),
  )
  tab.resize(320, 700)
  expect column_notes(tab) == [
    "20/01/2023 to 20/12/2024, day first",
    "1 answer was taken as blank: “{stray}”.",
    "12 months",
    "7 weekdays",
  ]

  choice = tab.bounding_box(css(".column select"))
  expect choice.width >= 100.0 and choice.x + choice.width <= 320.0
  expect not tab.overflows_horizontally(css("html"))
}
