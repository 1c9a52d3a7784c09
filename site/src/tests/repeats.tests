// Tables that have some rows more than once: Setup's count and its tick, and then what the verdict
// says of copies.
import random
import test_tabs { BrowserTab, css, role }
import ../plan { Progress }
import ../rules/setup { Setup }
import ./helpers/logs { cove_layers, cove_log, cove_log_of, poured_cove_layers }
import ./helpers/saved_work { earlier_work, plan_with, plant, tab_opened_on }
import ./helpers/steps {
  column_notes, count_once, crack_and_pour, cracked_tab, is_ticked, layers, layers_after_pouring,
  paste_field, paste_table, quiet_tab, tab_with, toggle,
}

with test_tabs

fn count_in_setup(tab: BrowserTab) -> List<Text> {
  tab.click("Setup")
  tab.texts(css(".repeats .muted"))
}

test "Setup's count of the extra copies follows the table" {
  set_time_limit(120s)
  tab = quiet_tab()
  for (copies, words) in [
    (List<Int>(), "No row repeats another."),
    ([3].list(), "1 row repeats another."),
    ([7, 7].list(), "2 rows repeat another."),
    (List.filled(1000, 7), "1,000 rows repeat another."),
  ] {
    paste_table(tab, cove_log(copies: copies))
    expect count_in_setup(tab) == [words]
  }
}

fn overlapping_log() -> Text { cove_log(copies: [3, 2, 21, 22]) }

test "with the tick on, copies count once in Layers, the verdict and Forecast, but stay in the text" {
  set_time_limit(120s)
  tab = tab_with(overlapping_log())
  expect count_in_setup(tab) == ["4 rows repeat another."] and not is_ticked(tab, count_once)
  expect crack_and_pour(tab) == [
    "17 of 17", "Tide: over 20", "Held back: 100%, 5 of 5",
    "0 of 16", "Tide: up to 20", "Held back: 0%, 0 of 6",
  ]

  toggle(tab, count_once)
  expect layers_after_pouring(tab) == poured_cove_layers
  expect tab.is_visible("5 of 5 held back") and tab.is_visible("0 of 5 held back")
  expect count_in_setup(tab) == ["4 rows repeat another."]
  tab.click("Forecast")
  tab.type("Tide", "30")
  expect tab.is_visible("15 of 15 rows like it were successes.")
  tab.click("Your own table")
  expect tab.value(paste_field) == overlapping_log()
}

test "copies that moved a crack no longer do, and Undo takes the tick back" {
  set_time_limit(120s)
  tab = tab_with(cove_log(others: [(17, "Cove,sun,17,yes")], copies: [3, 17, 17, 17]))
  expect count_in_setup(tab) == ["4 rows repeat another."]
  tab.click("Crack all mixed")
  at_16: List<Text> = ["19 of 21", "Tide: over 16", "0 of 12", "Tide: up to 16"]
  expect layers(tab) == at_16
  toggle(tab, count_once)
  expect layers(tab) == ["15 of 15", "Tide: over 20", "1 of 15", "Tide: up to 20"]
  tab.click("Undo")
  expect layers(tab) == at_16 and not is_ticked(tab, count_once)
}

test "only a row that's written the same is a repeat, whichever columns are ticked" {
  set_time_limit(120s)
  others = ["COVE,sun,1,No", "Cove,sun,2.0,no", "Cove,sun,4,yes", "Bay,sun,5,no"]
  tab = cracked_tab(cove_log(count: 41) + others.join("\n"))
  expect count_in_setup(tab) == ["1 row repeats another."]
  expect layers(tab)[2..] == ["1 of 19", "Tide: up to 20"]
  for name in [count_once, "Place"] {
    toggle(tab, name)
    expect count_in_setup(tab) == ["1 row repeats another."]
    expect layers(tab)[2..] == ["1 of 18", "Tide: up to 20"]
  }
}

test "a word that's repeated counts once in how its column is read" {
  set_time_limit(120s)
  tab = cracked_tab(cove_log(others: [(1, "Cove,sun,forgot,no")], count: 41, copies: [1, 1, 1, 1]))
  expect column_notes(tab) == ["1 name", "1 name", "30 names, one at a time"]
  expect layers(tab) == ["15 of 29", "Tide: not forgot", "0 of 5", "Tide: forgot"]
  toggle(tab, count_once)
  expect column_notes(tab)
    == ["1 name", "1 name", "2 to 39", "1 answer was taken as blank: “forgot”."]
  expect layers_after_pouring(tab) == [
    "15 of 15", "Tide: over 20", "Held back: 100%, 6 of 6",
    "0 of 15", "Tide: up to 20 (or blank)", "Held back: 0%, 0 of 5",
  ]
}

test "the tick outlasts added rows, a reload and a new draw" {
  set_time_limit(120s)
  tab = cracked_tab(overlapping_log())
  toggle(tab, count_once)
  paste_table(tab, cove_log(copies: [3, 2, 21, 22, 21, 21]))
  tab.reload()
  expect is_ticked(tab, count_once) and count_in_setup(tab) == ["6 rows repeat another."]
  expect layers(tab) == cove_layers
  toggle(tab, count_once)
  expect layers(tab) == ["19 of 19", "Tide: over 20", "0 of 16", "Tide: up to 20"]
  toggle(tab, count_once)
  tab.click("Draw again")
  expect is_ticked(tab, count_once) and count_in_setup(tab) == ["6 rows repeat another."]
}

test "with no repeats, the tick changes no figure" {
  set_time_limit(120s)
  tab = tab_with(cove_log())
  expect count_in_setup(tab) == ["No row repeats another."]
  expect crack_and_pour(tab) == poured_cove_layers
  toggle(tab, count_once)
  tab.reload()
  expect is_ticked(tab, count_once) and layers_after_pouring(tab) == poured_cove_layers
}

test "work that was saved before there was a tick opens with it off" {
  set_time_limit(120s)
  setup = each(
    "",
    `"setup":{"outcome":3,"success":"yes","smallest":2,"ignored":[0],"ignored_months":[],"asked_weekdays":[],"spacing":4,"seed":1,"readings":[]},`,
  )

  fields = setup + `"goal":{"outcome":3,"success":"yes"},"strikes":[{"place":"","part":"whole"}]`
  tab = tab_opened_on(earlier_work(overlapping_log(), fields))
  expect layers(tab) == ["17 of 17", "Tide: over 20", "0 of 16", "Tide: up to 20"]
  expect not is_ticked(tab, count_once)
}

test "each sample and each new table starts unticked, and another outcome keeps the tick" {
  set_time_limit(120s)
  tab = quiet_tab()
  for title in ["Lucky socks", "Sourdough loaves", "Fossil outings"] {
    tab.type("Table", title)
    expect not is_ticked(tab, count_once)
    tab.click(count_once)
  }

  tab.type("Outcome", "Dog came")
  expect is_ticked(tab, count_once)
  paste_table(tab, cove_log())
  expect not is_ticked(tab, count_once)
}

fn numbers_shown(tab: BrowserTab) -> List<Text> {
  tab.click("Piece")
  tab.click("Show the rows")
  tab.texts(css("tbody td:first-child"))
}

test "a row has one line, under its own number, and is only held back if all its copies are" {
  set_time_limit(120s)

  // Rows 3, 6 and 10 are drawn. Row 4 repeats row 3, and row 10 repeats row 6.
  tab = tab_with(cove_log_of([1, 1, 2, 2, 3, 21, 22, 23, 3, 21, 24, 24]))
  toggle(tab, count_once)
  _ = crack_and_pour(tab)
  expect numbers_shown(tab) == ["1", "4", "5", "6 held back", "7", "8", "11"]
}

test "the limits go by the rows as written, even if that leaves two in the slab and none to pour" {
  set_time_limit(120s)
  tab = tab_with(cove_log_of([1, 1, 1, 1, 21, 21, 21, 21]))
  toggle(tab, count_once)
  tab.type("Smallest piece", "1")
  tab.press("enter")
  expect crack_and_pour(tab) == [
    "1 of 1", "Tide: over 1", "No held-back rows to check",
    "0 of 1", "Tide: up to 1", "No held-back rows to check",
  ]
  expect tab.is_visible("Too few rows to tell")

  paste_table(tab, cove_log_of(List.filled(10_001, 1)))
  expect tab.texts(role(:alert))
    == ["A table needs 8 to 10,000 rows under its headings, and this has 10,001."]
}

test "the tick and its count fit a phone" {
  set_time_limit(120s)
  tab = tab_with(cove_log(copies: List.filled(1000, 7)))
  tab.resize(320, 700)
  toggle(tab, count_once)
  box = tab.bounding_box(css(".repeats"))
  expect box.x >= 0.0 and box.x + box.width <= 320.0
  expect not tab.overflows_horizontally(css("html"))
}

fn verdict(tab: BrowserTab) -> List<Text> { tab.texts(css(".verdict :is(h2, p):not(.caution)")) }

const too_kind = "So this verdict may be too kind. Try ticking Count repeated rows once in Setup."
const remedy = "Hold back more rows in Setup, or delete the copies from your table."

test "a log that's pasted twice is told of its copies, with the tick off and on" {
  set_time_limit(120s)
  tab = tab_with(cove_log(copies: List.filled_by(40, i => i + 1)))
  _ = crack_and_pour(tab)
  expect verdict(tab) == [
    "The pattern holds",
    "The held-back rows sorted themselves much as the slab's did.",
    "14 of the 20 rows drawn have a copy in the slab. {too_kind}",
    "Going by the majority in each fragment gets 20 of 20 right. The uncracked slab gets 10.",
  ]

  toggle(tab, count_once)
  _ = layers_after_pouring(tab)
  expect tab.texts(css(".share small")) == ["18 of 18", "0 of 19"]
  expect verdict(tab)[..3] == [
    "Too few rows to tell",
    "At least five held-back rows have to land in rich fragments, and five in poor ones.",
    "14 of the 20 rows drawn have a copy in the slab. Those rows weren't held back. {remedy}",
  ]
}

test "one copy is told of too" {
  set_time_limit(120s)
  tab = tab_with(cove_log(count: 41, copies: [3]))
  one = "1 of the 11 rows drawn has a copy in the slab."
  _ = crack_and_pour(tab)
  expect tab.texts(css(".copies")) == ["{one} {too_kind}"]
  toggle(tab, count_once)
  _ = layers_after_pouring(tab)
  expect tab.texts(css(".copies")) == ["{one} That row wasn't held back. {remedy}"]
}

test "the verdict says nothing of copies if the slab has none of a row that was drawn" {
  set_time_limit(120s)
  (log, right, right_uncracked) = each((cove_log(), 10, 5), (cove_log(copies: [3]), 11, 6))
  tab = tab_with(log)
  _ = crack_and_pour(tab)
  expect verdict(tab) == [
    "The pattern holds",
    "Rows that the slate never saw sorted themselves much as the slab's did.",
    "Going by the majority in each fragment gets {right} of {right} right. "
      + "The uncracked slab gets {right_uncracked}.",
  ]
}

test "whatever the table, the draw and the tick, the verdict owns up to just the copies there are" {
  set_time_limit(240s)
  tab = quiet_tab()
  var rng = random.new(29), headlines = Set<Text>(), without_copies = 0
  for seed in 0..24 {
    variety = [8, 60, 100_000][seed % 3]
    lines = List.filled_by(60, _ => {
      tide = rng.below(variety)
      is_find = rng.chance(if seed % 4 < 2 { 0.5 } else if tide * 2 < variety { 0.0 } else { 1.0 })
      found = if rng.chance(0.1) { "" } else if is_find { "yes" } else { "no" }
      "{["Cove", "COVE"][rng.below(2)]},{tide},{found}"
    })

    setup = Setup {
      outcome: 2,
      success: "yes",
      smallest: 1,
      spacing: 2 + rng.below(4),
      seed: u32(seed),
      counts_repeats_once: seed % 2 == 0,
    }

    plant(tab, plan_with("Place,Tide,Found\n" + lines.join("\n"), Progress { setup }))
    _ = crack_and_pour(tab)

    var drawn = List<Text>(), slab = List<Text>()
    for index, line in lines {
      edit side = if setup.holds_back(index) { drawn } else { slab }
      if not line.ends_with(",") { side.push(line.lower_ascii()) }
    }

    copied = drawn.count(line => slab.has(line))
    said = verdict(tab).join(" ")
    if copied == 0 {
      expect not said.contains("a copy")
      without_copies += 1
      continue
    }

    expect said.contains(" {copied} of the {drawn.size} rows drawn ha")
    expect not said.contains("never saw")
    expect said.contains(too_kind) != setup.counts_repeats_once
    expect said.contains(remedy) == setup.counts_repeats_once
    headlines.add(verdict(tab)[0])
  }

  expect without_copies > 0 and headlines.size >= 3
}
