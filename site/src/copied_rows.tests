// What the page says when rows that were drawn have copies in the slab.
import test_tabs { BrowserTab, css }
import ./driving { cove_log, cove_row, layers_after_pouring, paste_table, poured_layers, quiet_tab }

with test_tabs

fn tab_with(tides: [Int]) -> BrowserTab {
  tab = quiet_tab()
  paste_table(tab, cove_log(count: 0) + tides.map(cove_row).join("\n"))
  tab
}

fn up_to(last: Size) -> List<Int> { List.filled_by(last, i => i + 1) }

fn tick(tab: BrowserTab) {
  tab.click("Setup")
  tab.click("Count repeated rows once")
  tab.click("Layers")
}

fn verdict(tab: BrowserTab) -> List<Text> { tab.texts(css(".verdict :is(h2, p):not(.caution)")) }

const too_kind = "So this verdict may be too kind. Try ticking Count repeated rows once in Setup."
const remedy = "Hold back more rows in Setup, or delete the copies from your table."

test "a log that's pasted twice is told of its copies, with the tick off and on" {
  set_time_limit(120s)
  tab = tab_with(up_to(40) + up_to(40))
  _ = poured_layers(tab)
  expect verdict(tab) == [
    "The pattern holds",
    "The held-back rows sorted themselves much as the slab's did.",
    "14 of the 20 rows drawn have a copy in the slab. {too_kind}",
    "Going by the majority in each fragment gets 20 of 20 right. The uncracked slab gets 10.",
  ]

  tick(tab)
  _ = layers_after_pouring(tab)
  expect tab.texts(css(".share small")) == ["18 of 18", "0 of 19"]
  expect verdict(tab)[..3] == [
    "Too few rows to tell",
    "At least five held-back rows have to land in rich fragments, and five in poor ones.",
    "14 of the 20 rows drawn have a copy in the slab. Those rows weren't held back. {remedy}",
  ]
}

test "one copy is told of too" {
  set_time_limit(120s)
  tab = tab_with(up_to(41) + [3])
  one = "1 of the 11 rows drawn has a copy in the slab."
  _ = poured_layers(tab)
  expect tab.texts(css(".copies")) == ["{one} {too_kind}"]
  tick(tab)
  _ = layers_after_pouring(tab)
  expect tab.texts(css(".copies")) == ["{one} That row wasn't held back. {remedy}"]
}

test "the verdict says nothing of copies if the slab has none of a row that was drawn" {
  set_time_limit(120s)
  (tides, right, right_uncracked) = each((up_to(40), 10, 5), (up_to(40) + [3], 11, 6))
  tab = tab_with(tides)
  _ = poured_layers(tab)
  expect verdict(tab) == [
    "The pattern holds",
    "Rows that the slate never saw sorted themselves much as the slab's did.",
    "Going by the majority in each fragment gets {right} of {right} right. "
      + "The uncracked slab gets {right_uncracked}.",
  ]
}

test "the introduction makes sense for a sieve of no rows, one or more" {
  set_time_limit(120s)
  (tides, words) = each(
    ([1, 1, 1, 1, 21, 21, 21, 21], "No rows are held back to test the pattern."),
    (
      [1, 1, 2, 1, 21, 21, 21, 21],
      "The one row in the sieve has no say in where it breaks, but it takes more to test the pattern.",
    ),
    (
      [1, 1, 2, 1, 21, 22, 21, 21],
      "The 2 rows in the sieve have no say in where it breaks, so they show whether the pattern is real.",
    ),
  )

  tab = tab_with(tides)
  tick(tab)
  expect tab.texts(css(".steps li:last-child")) == ["Pour. {words}"]
}
