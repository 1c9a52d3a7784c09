// A table with other headings takes the place of one's own, and of its cracks and its setup.
import test_tabs { css }
import ./driving { cove_log, layers, paste_field, paste_table, quiet_tab }

with test_tabs

const question = "Replace your table?"
const bays = "Bay,Won\n" + "a,yes\nb,no\n".repeat(6)
const cracked_log: List<Text> = ["15 of 15", "Tide: over 20", "0 of 15", "Tide: up to 20"]

test "a pasted table with other headings only replaces one's own if the person agrees" {
  set_time_limit(120s)
  tab = quiet_tab()
  paste_table(tab, cove_log())
  expect not tab.is_visible(question)
  tab.click("Crack all mixed")
  tab.reload()

  paste_table(tab, bays)
  expect tab.is_visible(question)
  expect tab.is_visible(
    "You would lose 41 lines that the new one doesn't have. "
      + "The headings differ, so your table's cracks and setup would go too."
  )
  tab.click("Keep mine")
  expect tab.value(paste_field) == bays
  tab.click("Discard this, and show the saved table")
  expect tab.value(paste_field) == cove_log()
  tab.click("Close")
  expect layers(tab) == cracked_log
  tab.reload()
  expect layers(tab) == cracked_log

  paste_table(tab, bays)
  tab.click("Replace")
  expect tab.texts(css(".legend span"))[0] == "Won: yes"
  tab.click("Undo")
  expect layers(tab) == cracked_log
}
