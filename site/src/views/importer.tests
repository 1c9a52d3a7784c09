// The form under Your own table, and the draft that it keeps.
import test_tabs { becomes_true, css, role }
import ../tests/helpers/logs { trains }
import ../tests/helpers/steps { paste_field, paste_table, quiet_tab, tab_with }

with test_tabs

test "the form says where to add rows, and why" {
  tab = quiet_tab()
  tab.click("Your own table")
  expect tab.has_text(
    css(".importer"),
    "Add them at the end, since inserting or deleting a row draws the later rows afresh",
  )
}

test "a table that won't do is explained, and what was typed isn't lost" {
  tab = tab_with("a,b\n1,yes\n")
  expect tab.has_text(role(:alert), "this has 1.")
  tab.press("escape")
  expect tab.is_visible("Found a fossil: yes") and tab.is_disabled("Undo")
  tab.click("Your own table")
  expect tab.value(paste_field) == "a,b\n1,yes\n"
}

test "the browser asks before a reload loses typed rows, and only then" {
  set_time_limit(120s)
  tab = tab_with(trains)
  tab.reload()
  expect tab.browser_messages().is_empty()
  paste_table(tab, "a,b\n1,yes\n")
  tab.click("Close")
  tab.reload()
  expect tab.browser_messages() == ["Leave site?"]
}

test "a draft can be given up for a table that has changed under it" {
  set_time_limit(120s)
  (tab, discard) = (quiet_tab(), "Discard this, and show the saved table")
  paste_table(tab, "a,b\n")
  expect not tab.is_visible(discard)
  paste_table(quiet_tab(), trains)
  expect becomes_true(1s, () => tab.is_visible(discard))
  tab.click(discard)
  expect tab.value(paste_field) == trains
}
