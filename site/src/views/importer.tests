import test_tabs { becomes_true, css, role, wait }
import ../rules/setup { Setup }
import ../tests/helpers/logs { trains }
import ../tests/helpers/saved_work { tab_opened_on }
import ../tests/helpers/steps {
  drop_file, paste_field, paste_table, quiet_tab, replace_question, tab_with,
}

with test_tabs

test "a pasted table cracks, and is still there after a sample and a reload" {
  set_time_limit(120s)
  tab = tab_with(trains)
  tab.click("Crack all mixed")
  tab.type("Table", "Lucky socks")
  tab.reload()
  tab.type("Table", "My table")
  expect tab.texts(css(".condition")) == ["Left: up to 7:50", "Left: after 7:50 (or blank)"]
  expect tab.texts(css(".share small")) == ["6 of 6", "0 of 9"]
}

test "rows that are added keep the cracks, but new headings start over" {
  set_time_limit(120s)
  tab = tab_with(trains)
  tab.click("Crack all mixed")
  paste_table(tab, trains + "7:40\tyes\n".repeat(4))
  expect tab.texts(css(".share small")) == ["9 of 9", "0 of 9"]
  paste_table(tab, trains.replace("Left", "Woke"))
  tab.click("Replace")
  expect tab.is_disabled("Mend all")
  tab.click("Undo")
  expect tab.texts(css(".share small")) == ["9 of 9", "0 of 9"]
}

test "the form says where to add rows, and why" {
  tab = quiet_tab()
  tab.click("Your own table")
  expect tab.has_text(
    css(".importer"),
    "Add them at the end, since inserting or deleting a row draws the later rows afresh",
  )
}

test "a table that won't do is explained, and what was typed isn't lost" {
  tab = tab_with("a,b\n1,yes\n")
  expect tab.has_text(role(:alert), "this has 1.")
  tab.press("escape")
  expect tab.is_visible("Found a fossil: yes") and tab.is_disabled("Undo")
  tab.click("Your own table")
  expect tab.value(paste_field) == "a,b\n1,yes\n"
}

test "a dropped file is read, even in Latin-1, and one that isn't text is refused" {
  set_time_limit(120s)
  tab = quiet_tab()
  drop_file(tab, "cafes.csv", concat(["Town;Caf", [0xe9], "\n", "a;yes\nb;no\n".repeat(5)]))
  expect becomes_true(2s, () => tab.is_visible("Café: yes"))
  expect tab.texts(css("option[value=own]")) == ["cafes.csv"]
  paste_table(tab, trains)
  tab.click("Replace")
  expect tab.texts(css("option[value=own]")) == ["My table"]
  drop_file(tab, "book.xlsx", [80, 75, 3, 4, 0, 0], type_name: "application/zip")
  expect becomes_true(
    2s,
    () => tab.is_visible("That isn't plain text. Save it as CSV, and try again."),
  )
}

test "a saved table that can't be read gives way to a sample" {
  tab = tab_opened_on(`{"table":"own","own":{"name":"Broken","text":"a"}}`)
  expect tab.is_visible("Found a fossil: yes")
}

test "a table whose slab ends up with no rows, or with one outcome, still shows" {
  set_time_limit(120s)
  tab = quiet_tab()
  usual = Setup { outcome: 1, success: "yes", smallest: 2 }
  in_slab = each("", "no")
  lines = List.filled_by(
    8,
    i => "{i},{if usual.holds_back(i) { if i < 4 { "yes" } else { "no" } } else { in_slab }}\n",
  )
  paste_table(tab, "Depth,Found\n" + "1,yes\n2,no\n".repeat(4))
  paste_table(tab, "Depth,Found\n" + lines.join(""))
  tab.click(css("canvas"))
  expect tab.is_visible("That piece is pure, so there's nothing left to separate.")
  for section in ["Piece", "Forecast", "Setup"] { tab.click(section) }
  expect tab.is_disabled("Crack all mixed")
}

test "euros and curly quotes are read from a file that Excel saved on Windows" {
  tab = quiet_tab()
  var bytes = concat(["Price,It", [0x92], "s sold\n"])
  for price in 1..=40 { bytes.append(concat([[0x80], "{price},{price <= 20}\n"])) }
  drop_file(tab, "sales.csv", bytes)
  expect becomes_true(2s, () => tab.is_visible("It’s sold: yes"))
  tab.click("Crack all mixed")
  expect tab.texts(css(".condition")) == ["Price: up to €20", "Price: over €20"]
}

test "a dropped file only replaces a typed table if the person agrees" {
  set_time_limit(120s)
  tab = tab_with(trains)
  for (answer, sought) in [("Keep mine", "Caught: yes"), ("Replace", "Found: yes")] {
    drop_file(tab, "bays.csv", "Bay,Found\n" + "a,yes\nb,no\n".repeat(5))
    expect becomes_true(2s, () => tab.is_visible(replace_question))
    tab.click(answer)
    expect tab.is_visible(sought)
  }
}

test "the browser asks before a reload loses typed rows, and only then" {
  set_time_limit(120s)
  tab = tab_with(trains)
  tab.reload()
  expect tab.browser_messages().is_empty()
  paste_table(tab, "a,b\n1,yes\n")
  tab.click("Close")
  tab.reload()
  expect tab.browser_messages() == ["Leave site?"]
}

type Intruder = other_file | older_file | fuller_file | older_draft

test "however a table arrives, it asks first just if a typed row would be lost" {
  set_time_limit(240s)
  (intruder, is_used) = (each(Intruder.all), each(true, false))
  tab = tab_with(trains)
  asker = if intruder == :older_draft { quiet_tab() } else { tab }
  if intruder == :older_draft {
    asker.click("Your own table")
    asker.type(paste_field, trains + "8:30\tno\n")
  }

  // It says the same as some earlier rows, but is a row of its own.
  typed = trains + "7:50\tyes\n"
  tab.click("Your own table")
  tab.type(paste_field, typed)
  tab.click(if is_used { "Make the slab" } else { "Close" })

  if intruder == :older_draft {
    asker.click("Make the slab")
  } else {
    written = match intruder {
      :other_file => "Bay,Found\n" + "a,yes\nb,no\n".repeat(5)
      :fuller_file => (typed + "7:42\tyes\n").replace("\n", "\r\n")
      else => trains
    }

    drop_file(tab, "new.csv", written)
  }

  // Each tab has its own draft, which the other can't harm.
  wait(100ms)
  is_at_risk = intruder != :fuller_file and (is_used or intruder != :older_draft)
  expect asker.is_visible(replace_question) == is_at_risk
  if is_at_risk { asker.click("Keep mine") }
  wait(100ms)
  tab.click("Your own table")
  expect tab.value(paste_field).starts_with(typed)
}

test "a draft can be given up for a table that has changed under it" {
  set_time_limit(120s)
  (tab, discard) = (quiet_tab(), "Discard this, and show the saved table")
  paste_table(tab, "a,b\n")
  expect not tab.is_visible(discard)
  paste_table(quiet_tab(), trains)
  expect becomes_true(1s, () => tab.is_visible(discard))
  tab.click(discard)
  expect tab.value(paste_field) == trains
}
