// Which outcome and success the page looks for in a table of one's own.
import test_tabs { BrowserTab, css, role }
import ./helpers/logs { log_of, poured_cove_layers, rain_log, yes_if }
import ./helpers/saved_work { earlier_work, tab_opened_on }
import ./helpers/steps { cracked_tab, layers_after_pouring, legend, paste_table, tab_with }

with test_tabs

// Rows 3, 6, 10, 14, 18, 24, 28, 29, 35, 40 and 41 are held back.
fn plain_log() -> Text { rain_log(40, tide => yes_if(tide > 20)) }

fn log_with_maybes_added() -> Text {
  rain_log(44, tide => if tide > 40 { "maybe" } else { yes_if(tide > 20) })
}

fn log_with_maybe_held_back() -> Text {
  rain_log(40, tide => if tide == 3 { "maybe" } else { yes_if(tide > 20) })
}

// Its one find is held back, and it has no other column that could be an outcome.
fn log_with_find_held_back() -> Text {
  "Found,Tide\n" + List.filled_by(40, i => "{yes_if(i + 1 == 3)},{i + 1}\n").join("")
}

fn log_with_words_held_back() -> Text {
  rain_log(40, tide => match tide {
    3 => "maybe"
    6 => "scraps"
    10 => "shell"
    14 => "bone"
    18 => "tooth"
    else => yes_if(tide > 20)
  })
}

// Opens what the page saved for a cracked table before it kept the suggested outcome.
fn saved_earlier(log: Str, setup: Str = "null") -> BrowserTab {
  fields = `"setup":` + setup + `,"strikes":[{"place":"","column":null}]`
  tab_opened_on(earlier_work(log, fields))
}

// The outcome and the success that Setup shows.
fn choice(tab: BrowserTab) -> (Text, Text) {
  tab.click("Setup")
  (tab.value("Outcome"), tab.value("Success is"))
}

// The outcomes that Setup offers, and then the successes.
fn offers(tab: BrowserTab) -> List<Text> {
  tab.click("Setup")
  tab.texts(css(".pair:first-child option"))
}

test "words in the held-back rows don't change which outcome is suggested" {
  set_time_limit(120s)
  tab = cracked_tab(each(log_with_maybe_held_back(), log_with_words_held_back()))
  expect legend(tab) == "Found: yes"
  expect layers_after_pouring(tab) == poured_cove_layers
  expect offers(tab) == ["Rain", "Found", "yes", "no"]
}

test "nor do they change the success of an outcome that's chosen" {
  set_time_limit(120s)
  tab = cracked_tab(rain_log(40, tide => if tide == 3 {
    "bone"
  } else if tide > 20 {
    "fern"
  } else {
    "mud"
  }))

  tab.click("Setup")
  tab.type("Outcome", "Found")
  expect legend(tab) == "Found: fern"
}

test "a new table is refused if only its held-back rows offer an outcome" {
  tab = tab_with(each(log_with_find_held_back(), log_of("Tide", 40, n => "{n}", n => n == 3)))
  expect tab.texts(role(:alert)) == ["The rows which aren't held back have no yes-or-no column."]
  tab.press("escape")
  expect legend(tab) == "Found a fossil: yes" and tab.is_disabled("Undo")
}

test "such a table still opens if it was saved earlier, and keeps its outcome as rows are added" {
  set_time_limit(120s)
  tab = saved_earlier(log_with_find_held_back())
  expect legend(tab) == "Found: yes" and tab.is_disabled("Mend all")
  paste_table(tab, log_with_find_held_back() + "yes,50\n".repeat(4))
  expect legend(tab) == "Found: yes"
  expect tab.texts(css(".share small")) == ["3 of 3", "0 of 30"]
}

test "work that was saved earlier opens with the outcome that was chosen, or else a fair one" {
  set_time_limit(120s)
  setup = each(`{"outcome":2,"success":"yes","smallest":2}`, "null")
  tab = saved_earlier(log_with_words_held_back(), setup: setup)
  expect legend(tab) == "Found: yes"
  expect layers_after_pouring(tab) == poured_cove_layers
}

test "a chosen outcome is kept whatever the held-back rows say" {
  set_time_limit(120s)
  tab = tab_with(plain_log())
  tab.click("Setup")
  tab.type("Outcome", "Rain")
  tab.type("Outcome", "Found")
  tab.click("Crack all mixed")
  paste_table(tab, log_with_words_held_back())
  expect legend(tab) == "Found: yes"
  expect layers_after_pouring(tab) == poured_cove_layers
  expect choice(tab) == ("2", "yes")
}

test "a suggested outcome outlasts added rows and a reload, even in work that was saved earlier" {
  set_time_limit(120s)
  tab = if each(false, true) { saved_earlier(plain_log()) } else { cracked_tab(plain_log()) }
  paste_table(tab, log_with_maybes_added())
  tab.reload()
  expect legend(tab) == "Found: yes"
  expect layers_after_pouring(tab) == [
    "15 of 18",
    "Tide: over 20",
    "Held back: 83%, 5 of 6",
    "0 of 15",
    "Tide: up to 20",
    "Held back: 0%, 0 of 5",
  ]
}

test "a slab with no success left stays whole, and Setup still shows its outcome" {
  set_time_limit(120s)
  tab = cracked_tab(plain_log())
  paste_table(tab, rain_log(40, _ => "no"))
  expect legend(tab) == "Found: yes" and tab.is_disabled("Mend all")
  tab.click("Piece")
  expect tab.has_text(css("#piece hgroup"), " 0 of 30")
  expect choice(tab) == ("2", "yes")
  expect offers(tab) == ["Rain", "Found", "yes", "no"]
  tab.click("Undo")
  expect layers_after_pouring(tab) == poured_cove_layers
}

test "an outcome that gains many answers outlasts a new draw, and any can be the success" {
  set_time_limit(120s)
  tab = cracked_tab(plain_log())
  tab.click("Setup")
  paste_table(tab, rain_log(40, tide => "find {tide % 8}"))
  tab.click("Draw again")
  expect legend(tab) == "Found: yes" and choice(tab) == ("2", "yes")
  expect offers(tab)[2..] == ["yes"].map(it => Text(it)) + List.filled_by(8, i => "find {i}")
  tab.type("Success is", "find 7")
  expect legend(tab) == "Found: find 7" and choice(tab) == ("2", "find 7")
}
