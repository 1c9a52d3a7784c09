// Tabs share their work, and one mustn't take away the rows that another has saved.
import random
import test_tabs { BrowserTab, becomes_true, css, open_tab, wait }
import ./helpers/logs { cove_log }
import ./helpers/saved_work { saved_plan }
import ./helpers/steps {
  advice, crack_and_pour, drop_file, layers, paste_field, paste_table, quiet_tab, tab_with,
}

with test_tabs

const cannot_save = "This browser can't save your work, so a reload will lose it."

fn saved_text(tab: BrowserTab) -> Text? { saved_plan(tab).own?.text }

test "two tabs share one slate, and neither can undo the other's work" {
  first = open_tab("/")
  second = open_tab("/")
  first.click("Crack all mixed")
  wait(100ms)
  second.click("Crack all mixed")
  wait(100ms)
  expect advice(first).starts_with("4 fragments") and first.is_disabled("Undo")
}

test "undoing a table that's too large to save leaves the rows that another tab has added" {
  set_time_limit(180s)
  first = quiet_tab()
  paste_table(first, cove_log())
  first.click("Crack all mixed")
  long_rows = List.filled_by(8959, i => "Cove,{"x".repeat(700)},{i + 41},yes\n")
  drop_file(first, "log.csv", cove_log() + long_rows.join(""))
  expect becomes_true(5s, () => first.is_visible(cannot_save))

  second = quiet_tab()
  paste_table(second, cove_log(count: 50))
  wait(100ms)
  first.click("Undo")
  wait(100ms)
  for tab in [first, second] {
    expect layers(tab)[0] == "22 of 22"
    tab.reload()
    expect layers(tab)[0] == "22 of 22" and saved_text(tab) == cove_log(count: 50)
  }
}

type Step = undo | redo | crack | mend | draw_again | sample | type_rows | drop_file

fn take_step(tab: BrowserTab, step: Step) {
  match step {
    :undo => click_if_enabled(tab, "Undo")
    :redo => click_if_enabled(tab, "Redo")
    :crack => click_if_enabled(tab, "Crack all mixed")
    :mend => click_if_enabled(tab, "Mend all")
    :draw_again => for button in ["Setup", "Draw again"] { tab.click(button) }
    :sample => tab.type("Table", "Lucky socks")
    :type_rows => paste_table(tab, cove_log() + "Bay,fog,7,no\n")
    :drop_file => drop_file(tab, "log.csv", cove_log() + "Bay,fog,7,no\nBay,fog,8,no\n")
  }
}

fn click_if_enabled(tab: BrowserTab, button: Str) {
  if tab.is_enabled(button) { tab.click(button) }
}

// A tab with the log, whose next step couldn't be saved. There's room again now.
fn tab_that_failed_at(step: Step) -> BrowserTab {
  tab = tab_with(cove_log())
  tab.set_storage_full(true)
  take_step(tab, step)
  tab.set_storage_full(false)
  expect tab.is_visible(cannot_save)
  tab
}

test "after a failed save, no run of steps takes away what another tab has saved since" {
  set_time_limit(240s)
  (failed, start) = (each(Step.crack, Step.type_rows), each(Step.all))
  first = tab_that_failed_at(failed)
  second = quiet_tab()
  paste_table(second, cove_log(count: 50))
  wait(100ms)

  var others = Step.all.list(), rng = random.new(Int(start))
  rng.shuffle(edit others)
  for step in [start].list() + others {
    // Once a tab shows the new rows, typing over them is the person's own doing.
    first.click("Your own table")
    shows_them = first.value(paste_field) == cove_log(count: 50)
    first.click("Close")
    if shows_them and step == :type_rows { continue }

    take_step(first, step)
    if first.is_visible("Keep mine") { first.click("Keep mine") }
    wait(100ms)
    expect saved_text(second) == cove_log(count: 50)
  }
}

test "a yes doesn't cover the rows that another tab saved while the question was open" {
  set_time_limit(120s)
  (first, second) = (quiet_tab(), quiet_tab())
  paste_table(first, cove_log())
  drop_file(first, "log.csv", cove_log(count: 39))
  expect first.is_visible("You would lose 1 line that the new one doesn't have.")
  paste_table(second, cove_log(count: 50))
  wait(100ms)
  first.click("Replace")
  expect saved_text(second) == cove_log(count: 50)
  expect first.is_visible("You would lose 11 lines that the new one doesn't have.")
  first.click("Replace")
  expect saved_text(second) == cove_log(count: 39)
}

test "a tab keeps its unsaved rows and says why, until Undo lets it follow the other again" {
  set_time_limit(120s)
  first = tab_that_failed_at(:type_rows)
  paste_table(quiet_tab(), cove_log(count: 50))

  // The unsaved row is held back.
  expect crack_and_pour(first)[3..] == ["0 of 15", "Tide: up to 20", "Held back: 0%, 0 of 6"]
  expect first.texts(css(".unsaved")) == [
    "Another tab has changed your table, so the work in this one isn't being saved. "
      + "A reload will lose it, and show that tab's.",
  ]

  for _ in 0..2 { first.click("Undo") }
  expect first.is_visible(
    "Another tab has changed your table, so this one now has that tab's work."
  )
  expect first.count(css(".unsaved")) == 0 and first.is_disabled("Undo")
  paste_table(first, cove_log(count: 51))
  expect saved_text(first) == cove_log(count: 51)
}

test "a tab saves again once there's room, if no other has changed the table" {
  set_time_limit(120s)
  first = tab_that_failed_at(:type_rows)
  if each(false, true) { take_step(quiet_tab(), :sample) }
  first.click("Crack all mixed")
  expect not first.is_visible(cannot_save)
  expect saved_text(first) == cove_log() + "Bay,fog,7,no\n"
}
