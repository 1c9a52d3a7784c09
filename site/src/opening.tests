import test_tabs { BrowserTab, css, role }
import ./plan { Progress }
import ./rules/dig { Dig }
import ./rules/setup { Goal }
import ./rules/sheet
import ./rules/wording
import ./tests/helpers/saved_work { plant, saved_plan, tab_opened_on }
import ./tests/helpers/steps { layers, legend, paste_field, paste_table, quiet_tab }

with test_tabs

// The loaves stand in for a table of one's own, so any mix-up with the fossils' work still cracks.
const loaves = OwnTable { name: "Loaves", text: Sample.loaves.text() }

const fossil_work = Progress {
  setup: Setup { outcome: 6, success: "no", smallest: 30, ignored: [2], spacing: 3, seed: 5 },
  strikes: [Strike { place: "" }, Strike { place: "R", column: 4 }],
}

const chosen = Setup { outcome: 5, success: "no", smallest: 13, ignored: [1], spacing: 2, seed: 9 }
const lid = Goal { outcome: 4, success: "no" }

const blows: List<Strike> = [
  Strike { place: "", column: 3 },
  Strike { place: "L" },
  Strike { place: "R" },
]

fn plan_of(table: Str, own: OwnTable?, progress: Progress) -> Plan {
  var plan = Plan { table, own }
  plan.progress["fossils"] = fossil_work
  plan.progress[own_id] = progress
  plan
}

fn expect_layers_of(makings: Makings, tab: BrowserTab) {
  dig = Dig(makings.sheet, makings.setup)
  slate = dig.slab.after(makings.strikes)
  expect slate.fragment_count() > 2
  expect legend(tab) == "{makings.sheet.names[makings.setup.outcome]}: {makings.setup.success}"
  expect layers(tab) == slate.richest_first().flat_map(piece => {
    [wording.out_of(piece.tally(slate.rows))].list() + wording.conditions(dig, piece)
  })
}

test "the page shows the slate of one's own table that the claims are about" {
  set_time_limit(120s)
  tab = quiet_tab()
  shorter = OwnTable { ..loaves, text: loaves.text.lines()[..200].join("\n") }
  for own in [loaves, shorter] {
    for progress in [
      Progress { strikes: blows },
      Progress { goal: lid, strikes: blows },
      Progress { setup: chosen, goal: lid, strikes: blows },
      Progress { setup: chosen, goal: lid, strikes: [Strike { place: "" }, Strike { place: "R" }] },
      Progress { setup: Setup { ..chosen, outcome: 6 }, goal: lid, strikes: blows },
    ] {
      plan = plan_of(own_id, own, progress)
      plant(tab, plan)
      expect_layers_of(opened(plan) else panic("the table opens"), tab)
    }
  }
}

test "a sample has its own setup and strikes, even as a stand-in, and a tap changes only those" {
  set_time_limit(120s)
  tab = quiet_tab()
  fossils = sheet.parse(Sample.fossils.text())
  setup = fossil_work.setup else panic("it has a setup")
  broken = OwnTable { name: "Broken", text: "a" }
  for (table, own) in [("fossils", loaves), ("gone", loaves), ("own", broken)] {
    var plan = plan_of(table, own, Progress { setup: chosen, strikes: blows })
    plant(tab, plan)
    expect_layers_of(Makings { sheet: fossils, setup, strikes: fossil_work.strikes }, tab)

    tab.click("Mend all")
    tab.click("Crack all mixed")
    plan.progress["fossils"] = Progress { setup, strikes: [Strike { place: "" }] }
    expect saved_plan(tab) == plan
  }
}

test "cracking and mending one's own table changes nothing but its strikes" {
  set_time_limit(120s)
  tab = quiet_tab()
  progress = Progress { setup: each(none, some(chosen)), goal: lid, strikes: blows }
  plant(tab, plan_of(own_id, loaves, progress))
  tab.click("Mend all")
  tab.click("Piece")
  tab.click("Crack by Flour")
  by_flour = Progress { ..progress, strikes: [Strike { place: "", column: 0 }] }
  expect saved_plan(tab) == plan_of(own_id, loaves, by_flour)
}

// Whatever was chosen in one table may not be there in the next.
test "any part of the notebook can be in use when another tab brings a smaller table" {
  set_time_limit(240s)
  tab = quiet_tab()
  for _ in 0..3 { tab.click("Crack all mixed") }
  tab.click("Pour the held-back rows")
  tab.click(css(".layers li:first-child button"))
  part = each("Layers", "Piece", "Forecast", "Setup", "Show the rows")
  tab.click(part)
  match part {
    "Layers" => tab.hover(css(".layers li:first-child button"))
    "Forecast" => tab.type("Hours", "3")
    "Show the rows" => tab.click(css("th button", text: each("Place", "Rock", "Hours")))
    else => {}
  }

  small = OwnTable { name: "Small", text: "Bay,Won\n" + "a,yes\nb,no\n".repeat(4) }
  plant(tab, plan_of(own_id, small, Progress {}))
  expect legend(tab) == "Won: yes"
  expect tab.count(css("tbody tr")) == if part == "Show the rows" { 6 } else { 0 }
}

test "a saved table that can't be read gives way to a sample" {
  tab = tab_opened_on(`{"table":"own","own":{"name":"Broken","text":"a"}}`)
  expect tab.is_visible("Found a fossil: yes")
}

fn notice(reason: Str) -> Text {
  "Your table couldn't be read, so this is a sample. {reason} Its text is still under Your own table."
}

test "the page says why a saved table can't be read, until it's mended" {
  set_time_limit(120s)
  tab = quiet_tab()
  text = "Wind;gusts,Found\n" + "1;6;10,no\n2;9;14,yes\n".repeat(20)
  plant(tab, Plan { table: own_id, own: OwnTable { name: "Winds", text } })
  tab.reload()
  expect tab.is_visible("Found a fossil: yes")
  expect tab.texts(role(:alert)) == [notice("Row 1 has more cells than there are headings.")]

  tab.click("Your own table")
  expect tab.value(paste_field) == text
  tab.click("Close")
  paste_table(tab, text.replace("Wind;gusts", `"Wind;gusts"`))
  tab.click("Replace")
  expect tab.is_visible("Found: yes") and tab.count(role(:alert)) == 0
}

test "each way that a saved table can fail has its reason, which shows while that table is chosen" {
  set_time_limit(120s)
  tab = quiet_tab()
  for (text, reason) in [
    (Text(""), "There's nothing in that table."),
    (Text("a"), "A table needs 2 to 60 columns, and this has 1."),
    (Text("a,b\n1,yes"), "A table needs 8 to 10,000 rows under its headings, and this has 1."),
    ("a,b\n" + "1,yes\n".repeat(8), "It has no yes-or-no column."),
  ] {
    plant(tab, plan_of("loaves", OwnTable { name: "Broken", text }, Progress {}))
    expect tab.count(role(:alert)) == 0
    tab.type("Table", "Broken")
    expect tab.texts(role(:alert)) == [notice(reason)]
    tab.click("Mend all")
    expect tab.texts(role(:alert)) == [notice(reason)]
    tab.type("Table", "Lucky socks")
    expect tab.count(role(:alert)) == 0
  }
}
