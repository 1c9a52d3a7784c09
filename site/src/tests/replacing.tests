// When the page asks before a table takes the place of one's own.
import test_tabs { becomes_true, css, wait }
import ../plan { Plan, Progress, own_id }
import ../rules/setup { Setup }
import ../rules/slate { Strike }
import ./helpers/logs { cove_layers, cove_log, trains }
import ./helpers/saved_work { plan_with, plant, saved_plan }
import ./helpers/steps {
  drop_file, layers, legend, paste_field, paste_table, quiet_tab, replace_question, tab_with,
}

with test_tabs

const bays = "Bay,Won\n" + "a,yes\nb,no\n".repeat(6)

test "a pasted table with other headings only replaces one's own if the person agrees" {
  set_time_limit(120s)
  tab = tab_with(cove_log())
  expect not tab.is_visible(replace_question)
  tab.click("Crack all mixed")
  tab.reload()

  paste_table(tab, bays)
  expect tab.is_visible(replace_question)
  expect tab.is_visible(
    "You would lose 41 lines that the new one doesn't have. "
      + "The headings differ, so your table's cracks and setup would go too."
  )
  tab.click("Keep mine")
  expect tab.value(paste_field) == bays
  tab.click("Discard this, and show the saved table")
  expect tab.value(paste_field) == cove_log()
  tab.click("Close")
  expect layers(tab) == cove_layers
  tab.reload()
  expect layers(tab) == cove_layers

  paste_table(tab, bays)
  tab.click("Replace")
  expect legend(tab) == "Won: yes"
  tab.click("Undo")
  expect layers(tab) == cove_layers
}

type Response = asks | takes | refuses

// Cracked work on a table with the cove log's headings, whose success is "no".
fn worked_on(text: Str) -> Plan {
  setup = Setup { outcome: 3, success: "no", smallest: 3 }
  plan_with(text, Progress { setup, goal: setup.goal(), strikes: [Strike { place: "" }] })
}

test "whatever is typed, the page asks just if the cracks and the setup would go" {
  set_time_limit(240s)
  log = cove_log()
  before = Plan { ..worked_on(log), table: each(own_id, "loaves") }
  tab = quiet_tab()
  for (text, response) in [
    (log.replace("Place", "place"), Response.asks),
    (log.replace("Place,Weather", "Weather,Place"), Response.asks),
    (log.replace("Found", "Found,Notes"), Response.asks),
    (log.replace("Place,", "").replace("Cove,", ""), Response.asks),
    (log.replace("Place,Weather,Tide,Found\n", ""), Response.asks),
    ("A,B,C,D\n{log}", :asks),
    (cove_log(count: 41), Response.takes),
    (cove_log(count: 39), Response.takes),
    (log.replace("sun,7", "fog,7"), Response.takes),
    (log.replace(",", "\t"), Response.takes),
    (log.replace("Place", "\n\"Place \""), Response.takes),
    (Text("Bay,Won\na,yes"), Response.refuses),
    (bays.replace("b,no", "a,yes"), Response.refuses),
  ] {
    plant(tab, before)
    paste_table(tab, text)
    after = saved_plan(tab)
    expect after.progress == before.progress
    expect after.own?.text == if response == :takes { text } else { log }
    expect tab.is_visible(replace_question) == (response == :asks)
    if response == :asks { tab.click("Keep mine") }
    if response != :takes { tab.click("Close") }
  }
}

test "a saved table whose stray quotes are now refused keeps its work when its row is mended" {
  set_time_limit(120s)
  tab = quiet_tab()
  strays = cove_log(others: [(3, `"Big cove,sun,3,no`), (24, `Cove 2",sun,24,yes`)])
  plant(tab, worked_on(strays))
  tab.reload()
  expect tab.has_text(css(".guide [role=alert]"), "Row 3 has quotes")

  paste_table(tab, bays)
  tab.click("Keep mine")
  tab.click("Close")
  paste_table(tab, cove_log())
  expect not tab.is_visible(replace_question)
  expect layers(tab) == ["15 of 15", "Tide: up to 20", "0 of 15", "Tide: over 20"]
}

test "a dropped file only replaces a typed table if the person agrees" {
  set_time_limit(120s)
  tab = tab_with(trains)
  for (answer, sought) in [("Keep mine", "Caught: yes"), ("Replace", "Found: yes")] {
    drop_file(tab, "bays.csv", "Bay,Found\n" + "a,yes\nb,no\n".repeat(5))
    expect becomes_true(2s, () => tab.is_visible(replace_question))
    tab.click(answer)
    expect tab.is_visible(sought)
  }
}

type Intruder = other_file | older_file | fuller_file | older_draft

test "however a table arrives, it asks first just if a typed row would be lost" {
  set_time_limit(240s)
  (intruder, is_used) = (each(Intruder.all), each(true, false))
  tab = tab_with(trains)
  asker = if intruder == :older_draft { quiet_tab() } else { tab }
  if intruder == :older_draft {
    asker.click("Your own table")
    asker.type(paste_field, trains + "8:30\tno\n")
  }

  // It says the same as some earlier rows, but is a row of its own.
  typed = trains + "7:50\tyes\n"
  tab.click("Your own table")
  tab.type(paste_field, typed)
  tab.click(if is_used { "Make the slab" } else { "Close" })

  if intruder == :older_draft {
    asker.click("Make the slab")
  } else {
    written = match intruder {
      :other_file => "Bay,Found\n" + "a,yes\nb,no\n".repeat(5)
      :fuller_file => (typed + "7:42\tyes\n").replace("\n", "\r\n")
      else => trains
    }

    drop_file(tab, "new.csv", written)
  }

  // Each tab has its own draft, which the other can't harm.
  wait(100ms)
  is_at_risk = intruder != :fuller_file and (is_used or intruder != :older_draft)
  expect asker.is_visible(replace_question) == is_at_risk
  if is_at_risk { asker.click("Keep mine") }
  wait(100ms)
  tab.click("Your own table")
  expect tab.value(paste_field).starts_with(typed)
}
