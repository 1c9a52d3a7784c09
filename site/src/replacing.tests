// A table with other headings takes the place of one's own, and of its cracks and its setup.
import test_tabs { css }
import ./plan { Plan, Progress, own_id }
import ./rules/setup { Setup }
import ./rules/slate { Strike }
import ./tests/helpers/logs { cove_layers, cove_log }
import ./tests/helpers/saved_work { plan_with, plant, saved_plan }
import ./tests/helpers/steps {
  layers, legend, paste_field, paste_table, quiet_tab, replace_question, tab_with,
}

with test_tabs

const bays = "Bay,Won\n" + "a,yes\nb,no\n".repeat(6)

test "a pasted table with other headings only replaces one's own if the person agrees" {
  set_time_limit(120s)
  tab = tab_with(cove_log())
  expect not tab.is_visible(replace_question)
  tab.click("Crack all mixed")
  tab.reload()

  paste_table(tab, bays)
  expect tab.is_visible(replace_question)
  expect tab.is_visible(
    "You would lose 41 lines that the new one doesn't have. "
      + "The headings differ, so your table's cracks and setup would go too."
  )
  tab.click("Keep mine")
  expect tab.value(paste_field) == bays
  tab.click("Discard this, and show the saved table")
  expect tab.value(paste_field) == cove_log()
  tab.click("Close")
  expect layers(tab) == cove_layers
  tab.reload()
  expect layers(tab) == cove_layers

  paste_table(tab, bays)
  tab.click("Replace")
  expect legend(tab) == "Won: yes"
  tab.click("Undo")
  expect layers(tab) == cove_layers
}

type Response = asks | takes | refuses

// Cracked work on a table with the cove log's headings, whose success is "no".
fn worked_on(text: Str) -> Plan {
  setup = Setup { outcome: 3, success: "no", smallest: 3 }
  plan_with(text, Progress { setup, goal: setup.goal(), strikes: [Strike { place: "" }] })
}

test "whatever is typed, the page asks just if the cracks and the setup would go" {
  set_time_limit(240s)
  log = cove_log()
  before = Plan { ..worked_on(log), table: each(own_id, "loaves") }
  tab = quiet_tab()
  for (text, response) in [
    (log.replace("Place", "place"), Response.asks),
    (log.replace("Place,Weather", "Weather,Place"), Response.asks),
    (log.replace("Found", "Found,Notes"), Response.asks),
    (log.replace("Place,", "").replace("Cove,", ""), Response.asks),
    (log.replace("Place,Weather,Tide,Found\n", ""), Response.asks),
    ("A,B,C,D\n{log}", :asks),
    (cove_log(count: 41), Response.takes),
    (cove_log(count: 39), Response.takes),
    (log.replace("sun,7", "fog,7"), Response.takes),
    (log.replace(",", "\t"), Response.takes),
    (log.replace("Place", "\n\"Place \""), Response.takes),
    (Text("Bay,Won\na,yes"), Response.refuses),
    (bays.replace("b,no", "a,yes"), Response.refuses),
  ] {
    plant(tab, before)
    paste_table(tab, text)
    after = saved_plan(tab)
    expect after.progress == before.progress
    expect after.own?.text == if response == :takes { text } else { log }
    expect tab.is_visible(replace_question) == (response == :asks)
    if response == :asks { tab.click("Keep mine") }
    if response != :takes { tab.click("Close") }
  }
}

test "a saved table whose stray quotes are now refused keeps its work when its row is mended" {
  set_time_limit(120s)
  tab = quiet_tab()
  strays = cove_log(others: [(3, `"Big cove,sun,3,no`), (24, `Cove 2",sun,24,yes`)])
  plant(tab, worked_on(strays))
  tab.reload()
  expect tab.has_text(css(".guide [role=alert]"), "Row 3 has quotes")

  paste_table(tab, bays)
  tab.click("Keep mine")
  tab.click("Close")
  paste_table(tab, cove_log())
  expect not tab.is_visible(replace_question)
  expect layers(tab) == ["15 of 15", "Tide: up to 20", "0 of 15", "Tide: over 20"]
}
