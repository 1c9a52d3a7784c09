// Saving, Undo and Redo, in one tab.
import test_tabs { css, open_tab }
import ./helpers/logs { cove_log, trains }
import ./helpers/steps { advice, cracked_tab, legend, own_names, tab_with }

with test_tabs

test "cracks survive a reload, and can be mended, undone and redone" {
  set_time_limit(120s)
  tab = open_tab("/")
  tab.set_frame_rate(5)
  expect tab.is_disabled("Undo") and tab.is_disabled("Mend all")
  tab.click("Crack all mixed")
  tab.click("Crack all mixed")
  tab.reload()
  expect advice(tab) == "4 fragments. Tap a mixed one to crack it again."

  tab.click("Mend all")
  expect advice(tab).ends_with("Tap the slab to crack it.")
  tab.press("ctrl+z")
  expect advice(tab).starts_with("4 fragments")
  tab.click("Redo")
  expect advice(tab).ends_with("Tap the slab to crack it.") and tab.is_disabled("Redo")
}

test "another table starts whole, and Undo brings the last one back" {
  tab = open_tab("/")
  tab.click("Crack all mixed")
  tab.type("Table", "Sourdough loaves")
  expect advice(tab) == "What makes a loaf rise? Tap the slab to crack it."
  expect tab.is_visible("Rose well: yes")
  tab.click("Undo")
  expect advice(tab).starts_with("2 fragments") and tab.is_visible("Found a fossil: yes")
}

test "the slate still cracks when nothing can be saved" {
  tab = open_tab("/")
  warning = "This browser can't save your work, so a reload will lose it."
  expect not tab.is_visible(warning)
  tab.set_storage_full(true)
  tab.click("Crack all mixed")
  expect tab.is_visible(warning)
  expect advice(tab).starts_with("2 fragments")
}

test "a pasted table cracks, and is still there after a sample and a reload" {
  set_time_limit(120s)
  tab = cracked_tab(trains)
  tab.type("Table", "Lucky socks")
  tab.reload()
  tab.type("Table", "My table")
  expect tab.texts(css(".condition")) == ["Left: up to 7:50", "Left: after 7:50 (or blank)"]
  expect tab.texts(css(".share small")) == ["6 of 6", "0 of 9"]
}

test "Undo takes back the last 200 changes, and no more" {
  set_time_limit(240s)
  (draws, sought, names) = each((200, "Found: yes", 1), (199, "Found a fossil: yes", 0))
  tab = tab_with(cove_log())
  tab.click("Setup")
  for _ in 0..draws { tab.click("Draw again") }
  for _ in 0..200 {
    expect tab.is_enabled("Undo")
    tab.click("Undo")
  }

  expect tab.is_disabled("Undo") and legend(tab) == sought and own_names(tab).size == names
}
