// Tables with ditto marks, stray quotes and cells of several lines.
import test_tabs { BrowserTab, css, role }
import ./helpers/logs { cove_log, log_of, poured_cove_layers }
import ./helpers/steps { crack_and_pour, tab_with }

with test_tabs

fn told(tab: BrowserTab) -> List<Text> { tab.texts(css(".quotes p")) }

const two_marks = "2 ditto marks were taken as blank, starting in row 3."
const one_mark = "1 ditto mark was taken as blank, in row 3."

test "ditto marks leave every row where it was, and the page tells of them" {
  set_time_limit(240s)
  marked = cove_log(others: [(3, `",sun,3,no`), (24, `Cove,",24,yes`)])
  (text, note) = each(
    (marked, two_marks),
    (marked.replace(",", "\t"), two_marks),
    (marked.replace(",", ", "), two_marks),
    (cove_log(others: [(3, `Cove,",3,no`), (24, `",sun,24,yes`)]), two_marks),
    (cove_log(others: [(3, `",sun,3,no`), (24, `Cove,hail 2",24,yes`)]), one_mark),
    (cove_log(others: [(3, `",sun,3,no`)]), one_mark),
    (cove_log(others: [(4, `",",4,no`)]), "2 ditto marks were taken as blank, starting in row 4."),
  )

  tab = tab_with(text)
  expect crack_and_pour(tab) == poured_cove_layers
  expect told(tab) == [note]
}

fn log_with_note(note: Str) -> Text {
  log_of("Tide,Notes", 40, n => "{n},{if n == 3 { note } else { "" }}", n => n > 20)
}

test "the page tells of a cell of several lines for as long as it shows that table" {
  set_time_limit(120s)
  tab = tab_with(log_with_note("\"wet, cold\nthen sun\""))
  expect crack_and_pour(tab) == poured_cove_layers
  expect told(tab) == ["1 cell of several lines was read, in row 3."]
  tab.reload()
  expect told(tab) == ["1 cell of several lines was read, in row 3."]
  tab.type("Table", "Lucky socks")
  expect told(tab).is_empty()
}

test "quotes that may have joined whole rows get the table refused, by the row's number" {
  set_time_limit(120s)
  tab = tab_with(
    each(
      log_with_note("\"ammonite,belemnite\nshell,tooth\""),
      cove_log(others: [(3, `"Big cove,sun,3,no`), (24, `Cove,hail 2",24,yes`)]),
    )
  )
  expect tab.texts(role(:alert)) == [
    "Row 3 has quotes around several lines that could be rows of their own. "
      + "Take out the quotes, or put that cell on one line.",
  ]
  tab.click("Close")
  expect tab.is_visible("Found a fossil: yes")
}

test "a table with neither gets no word about quotes" {
  set_time_limit(120s)
  tab = tab_with(each(cove_log(), cove_log(others: [(3, `"Cove, north",hail 2",3,no`)])))
  expect crack_and_pour(tab) == poured_cove_layers and told(tab).is_empty()
}
