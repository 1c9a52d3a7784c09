// Tables that have some rows more than once.
import test_tabs { BrowserTab, css }
import ./driving { paste_table, quiet_tab }

with test_tabs

// The tide is the row's number, and the finds are at those over 20.
fn outing(tide: Int) -> Text { "Cove,{tide},{if tide > 20 { "yes" } else { "no" }}" }

fn the_log() -> List<Text> { List.filled_by(40, i => outing(i + 1)) }

fn with_copies(lines: [Text], numbers: [Int]) -> List<Text> {
  lines.list() + numbers.map(number => lines[number - 1])
}

fn text_of(lines: [Text]) -> Text { "Place,Tide,Found\n" + lines.join("\n") }

fn count_in_setup(tab: BrowserTab) -> List<Text> {
  tab.click("Setup")
  tab.texts(css(".repeats"))
}

test "Setup's count of the extra copies follows the table" {
  set_time_limit(120s)
  tab = quiet_tab()
  for (copies, words) in [
    (List<Int>(), "No row repeats another."),
    ([3].list(), "1 row repeats another."),
    ([7, 7].list(), "2 rows repeat another."),
    (List.filled(1000, 7), "1,000 rows repeat another."),
  ] {
    paste_table(tab, text_of(with_copies(the_log(), copies)))
    expect count_in_setup(tab) == [words]
  }
}
