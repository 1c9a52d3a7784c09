// One tab mustn't take away the rows that another has saved.
import json
import test_tabs { BrowserTab, becomes_true, css, wait }
import ./driving { cove_log, layers, paste_table, quiet_tab }
import ./plan { Plan }

with test_tabs

const cannot_save = "This browser can't save your work, so a reload will lose it."

fn saved_text(tab: BrowserTab) -> Text? {
  json.decode<Plan>(try tab.stored(:local, "slate")).own?.text
}

fn drop_table(tab: BrowserTab, text: Str) {
  tab.add_file("log.csv", "text/csv", text.bytes)
  tab.drop_files(css("main"), ["log.csv"])
  wait(100ms)
}

test "undoing a table that's too large to save leaves the rows that another tab has added" {
  set_time_limit(180s)
  first = quiet_tab()
  paste_table(first, cove_log())
  first.click("Crack all mixed")
  long_rows = List.filled_by(8959, i => "Cove,{"x".repeat(700)},{i + 41},yes\n")
  drop_table(first, cove_log() + long_rows.join(""))
  expect becomes_true(5s, () => first.is_visible(cannot_save))

  second = quiet_tab()
  paste_table(second, cove_log(count: 50))
  wait(100ms)
  first.click("Undo")
  wait(100ms)
  for tab in [first, second] {
    expect layers(tab)[0] == "22 of 22"
    tab.reload()
    expect layers(tab)[0] == "22 of 22" and saved_text(tab) == cove_log(count: 50)
  }
}
