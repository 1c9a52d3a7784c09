// Puts work in the browser's storage, and reads it back.
import json
import test_tabs { BrowserTab, wait }
import ../../plan { OwnTable, Plan, Progress, own_id }
import ./steps { quiet_tab }

const storage_key = "slate"

// Work on a table of one's own, which is the one that's showing.
pub fn plan_with(text: Str, progress: Progress) -> Plan {
  var plan = Plan { table: own_id, own: OwnTable { name: "My table", text } }
  plan.progress[own_id] = progress
  plan
}

// The page hears this as another tab's write, so each of its steps has to notice what has changed.
pub fn plant(tab: BrowserTab, plan: Plan) {
  tab.store(:local, storage_key, json.encode(plan))
  wait(100ms)
}

pub fn saved_plan(tab: BrowserTab) -> Plan {
  json.decode<Plan>(tab.stored(:local, storage_key) else panic("the work is saved"))
}

// A quiet tab that found this text in storage as it loaded.
pub fn tab_opened_on(stored: Str) -> BrowserTab {
  tab = quiet_tab()
  tab.store(:local, storage_key, stored)
  tab.reload()
  tab
}

// What an earlier version saved, given the fields of the table's progress. It's spelled out, and
// not made from today's types, so that it stays as that version wrote it.
pub fn earlier_work(table: Text, fields: Str) -> Text {
  own = `{"name":"My table","text":` + json.encode(table) + "}"
  `{"table":"own","own":` + own + `,"progress":{"own":{` + fields + "}}}"
}
