// Tables with ditto marks, stray quotes and cells of several lines.
import test_tabs { BrowserTab, css, role }
import ./helpers/logs { cove_log, log_of, poured_cove_layers }
import ./helpers/steps { crack_and_pour, tab_with }

with test_tabs

fn told(tab: BrowserTab) -> List<Text> { tab.texts(css(".quotes p")) }

const two_marks = "2 ditto marks were taken as blank, starting in row 3."
const one_mark = "1 ditto mark was taken as blank, in row 3."

test "ditto marks leave every row where it was, and the page tells of them" {
  set_time_limit(240s)
  marked = cove_log(others: [(3, `",sun,3,no`), (24, `Cove,",24,yes`)])
  (text, note) = each(
    (marked, two_marks),
    (marked.replace(",", "\t"), two_marks),
    (marked.replace(",", ", "), two_marks),
    (cove_log(others: [(3, `Cove,",3,no`), (24, `",sun,24,yes`)]), two_marks),
    (cove_log(others: [(3, `",sun,3,no`), (24, `Cove,hail 2",24,yes`)]), one_mark),
    (cove_log(others: [(3, `",sun,3,no`)]), one_mark),
    (cove_log(others: [(4, `",",4,no`)]), "2 ditto marks were taken as blank, starting in row 4."),
  )

  tab = tab_with(text)
  expect crack_and_pour(tab) == poured_cove_layers
  expect told(tab) == [note]
}

fn log_with_note(note: Str) -> Text {
  log_of("Tide,Notes", 40, n => "{n},{if n == 3 { note } else { "" }}", n => n > 20)
}

test "the page tells of a cell of several lines for as long as it shows that table" {
  set_time_limit(120s)
  tab = tab_with(log_with_note("\"wet, cold\nthen sun\""))
  expect crack_and_pour(tab) == poured_cove_layers
  expect told(tab) == ["1 cell of several lines was read, in row 3."]
  tab.reload()
  expect told(tab) == ["1 cell of several lines was read, in row 3."]
  tab.type("Table", "Lucky socks")
  expect told(tab).is_empty()
}

test "quotes that may have joined whole rows get the table refused, by the row's number" {
  set_time_limit(120s)
  tab = tab_with(
    each(
      log_with_note("\"ammonite,belemnite\nshell,tooth\""),
      cove_log(others: [(3, `"Big cove,sun,3,no`), (24, `Cove,hail 2",24,yes`)]),
    )
  )
  expect tab.texts(role(:alert)) == [
    "Row 3 has quotes around several lines that could be rows of their own. "
      + "Take out the quotes, or put that cell on one line.",
  ]
  tab.click("Close")
  expect tab.is_visible("Found a fossil: yes")
}

test "a table with neither gets no word about quotes" {
  set_time_limit(120s)
  tab = tab_with(each(cove_log(), cove_log(others: [(3, `"Cove, north",hail 2",3,no`)])))
  expect crack_and_pour(tab) == poured_cove_layers and told(tab).is_empty()
}

test "a ditto mark for an outcome leaves its row with none" {
  set_time_limit(120s)
  tab = tab_with(cove_log(others: [(4, `Cove,sun,4,"`)]))
  expect crack_and_pour(tab) == [
    "15 of 15", "Tide: over 20", "Held back: 100%, 5 of 5",
    "0 of 14", "Tide: up to 20", "Held back: 0%, 0 of 5",
  ]
  expect tab.texts(css(".legend span")) == ["Found: yes", "the rest", "blank"]
  tab.click("Setup")
  expect tab.has_text(
    css(".notebook"),
    "The sieve also has 1 row with no outcome, to be poured but not scored.",
  )
}

test "the two ways to write a ditto mark repeat each other, but not an empty cell" {
  set_time_limit(120s)
  tab = tab_with(cove_log() + [`",sun,41,yes`, `"""",sun,41,yes`, ",sun,41,yes"].join("\n"))
  expect told(tab) == ["2 ditto marks were taken as blank, starting in row 41."]
  tab.click("Setup")
  expect tab.is_visible("1 row repeats another.")
}

test "stray quotes still join rows that have a space after each comma, and the page tells of it" {
  set_time_limit(120s)
  strays = cove_log(others: [(3, `"Big cove,sun,3,no`), (6, `Cove 2",sun,6,no`)])
  tab = tab_with(strays.replace(",", ", "))
  expect told(tab) == ["1 cell of several lines was read, in row 3."]

  // That leaves 37 rows.
  expect crack_and_pour(tab) == [
    "15 of 15", "Tide: over 20", "Held back: 100%, 5 of 5",
    "0 of 13", "Tide: up to 20", "Held back: 0%, 0 of 4",
  ]
}
