// What a table keeps when its rows are changed under the same headings.
import test_tabs { css }
import ../rules/setup { Setup }
import ./helpers/logs { cove_layers, cove_log, rain_log, trains, yes_if }
import ./helpers/steps {
  cracked_tab, drop_file, layers, layers_after_pouring, own_names, paste_table, quiet_tab,
  replace_question,
}

with test_tabs

test "rows that are added keep the cracks, but new headings start over" {
  set_time_limit(120s)
  tab = cracked_tab(trains)
  paste_table(tab, trains + "7:40\tyes\n".repeat(4))
  expect tab.texts(css(".share small")) == ["9 of 9", "0 of 9"]
  paste_table(tab, trains.replace("Left", "Woke"))
  tab.click("Replace")
  expect tab.is_disabled("Mend all")
  tab.click("Undo")
  expect tab.texts(css(".share small")) == ["9 of 9", "0 of 9"]
}

test "a new version of a table keeps its draw, its unticked columns and a crack that was chosen" {
  set_time_limit(120s)
  tab = quiet_tab()
  log = "Hour,Tide,Rain,Found\n"
    + List.filled_by(40, i => "{i},{i},{yes_if(i % 3 == 0)},{yes_if(i >= 20)}\n").join("")
  paste_table(tab, log)
  tab.click("Setup")
  tab.click("Hour")
  tab.type("Hold back", "1 row in 2")
  tab.click("Draw again")
  tab.click("Piece")
  tab.click("Crack by Rain")
  before = layers_after_pouring(tab)
  expect before.has("Rain: yes")

  // Only the unticked column differs, so the same draw gives the same figures.
  paste_table(tab, log.replace("\n1", "\n71"))
  expect layers_after_pouring(tab) == before
  tab.click("Setup")
  expect not tab.is_checked("Hour") and tab.is_checked("Tide") and tab.value("Hold back") == "2"
}

test "the smallest piece follows the slab's size until something is changed in Setup" {
  set_time_limit(120s)
  tab = cracked_tab(rain_log(40, tide => yes_if(tide > 20)))
  tab.click("Setup")
  expect tab.value("Smallest piece") == "2"
  paste_table(tab, rain_log(128, tide => yes_if(tide > 20)))
  expect tab.value("Smallest piece") == "4"
  tab.click("Draw again")
  paste_table(tab, rain_log(256, tide => yes_if(tide > 20)))
  expect tab.value("Smallest piece") == "4"
}

test "a table whose slab ends up with no rows, or with one outcome, still shows" {
  set_time_limit(120s)
  tab = quiet_tab()
  usual = Setup { outcome: 1, success: "yes", smallest: 2 }
  in_slab = each("", "no")
  lines = List.filled_by(
    8,
    i => "{i},{if usual.holds_back(i) { if i < 4 { "yes" } else { "no" } } else { in_slab }}\n",
  )
  paste_table(tab, "Depth,Found\n" + "1,yes\n2,no\n".repeat(4))
  paste_table(tab, "Depth,Found\n" + lines.join(""))
  tab.click(css("canvas"))
  expect tab.is_visible("That piece is pure, so there's nothing left to separate.")
  for section in ["Piece", "Forecast", "Setup"] { tab.click(section) }
  expect tab.is_disabled("Crack all mixed")
}

test "an edit keeps a file's name only while its first line is written the same" {
  set_time_limit(120s)
  tab = quiet_tab()
  drop_file(tab, "log.csv", cove_log())
  tab.click("Crack all mixed")
  longer = cove_log(count: 41)
  for (text, name) in [(longer, "log.csv"), (longer.replace(",", "\t"), "My table")] {
    paste_table(tab, text)
    expect not tab.is_visible(replace_question)
    expect own_names(tab) == [name] and layers(tab) == cove_layers
  }

  tab.click("Undo")
  expect own_names(tab) == ["log.csv"]
}
