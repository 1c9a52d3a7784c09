// What the page says when rows that were drawn have copies in the slab.
import random
import test_tabs { BrowserTab, css }
import ./plan { Progress }
import ./rules/setup { Setup }
import ./tests/helpers/logs { cove_log, cove_log_of }
import ./tests/helpers/saved_work { plan_with, plant }
import ./tests/helpers/steps {
  count_once, crack_and_pour, layers_after_pouring, quiet_tab, tab_with, toggle,
}

with test_tabs

fn verdict(tab: BrowserTab) -> List<Text> { tab.texts(css(".verdict :is(h2, p):not(.caution)")) }

const too_kind = "So this verdict may be too kind. Try ticking Count repeated rows once in Setup."
const remedy = "Hold back more rows in Setup, or delete the copies from your table."

test "a log that's pasted twice is told of its copies, with the tick off and on" {
  set_time_limit(120s)
  tab = tab_with(cove_log(copies: List.filled_by(40, i => i + 1)))
  _ = crack_and_pour(tab)
  expect verdict(tab) == [
    "The pattern holds",
    "The held-back rows sorted themselves much as the slab's did.",
    "14 of the 20 rows drawn have a copy in the slab. {too_kind}",
    "Going by the majority in each fragment gets 20 of 20 right. The uncracked slab gets 10.",
  ]

  toggle(tab, count_once)
  _ = layers_after_pouring(tab)
  expect tab.texts(css(".share small")) == ["18 of 18", "0 of 19"]
  expect verdict(tab)[..3] == [
    "Too few rows to tell",
    "At least five held-back rows have to land in rich fragments, and five in poor ones.",
    "14 of the 20 rows drawn have a copy in the slab. Those rows weren't held back. {remedy}",
  ]
}

test "one copy is told of too" {
  set_time_limit(120s)
  tab = tab_with(cove_log(count: 41, copies: [3]))
  one = "1 of the 11 rows drawn has a copy in the slab."
  _ = crack_and_pour(tab)
  expect tab.texts(css(".copies")) == ["{one} {too_kind}"]
  toggle(tab, count_once)
  _ = layers_after_pouring(tab)
  expect tab.texts(css(".copies")) == ["{one} That row wasn't held back. {remedy}"]
}

test "the verdict says nothing of copies if the slab has none of a row that was drawn" {
  set_time_limit(120s)
  (log, right, right_uncracked) = each((cove_log(), 10, 5), (cove_log(copies: [3]), 11, 6))
  tab = tab_with(log)
  _ = crack_and_pour(tab)
  expect verdict(tab) == [
    "The pattern holds",
    "Rows that the slate never saw sorted themselves much as the slab's did.",
    "Going by the majority in each fragment gets {right} of {right} right. "
      + "The uncracked slab gets {right_uncracked}.",
  ]
}

test "the introduction makes sense for a sieve of no rows, one or more" {
  set_time_limit(120s)
  (tides, words) = each(
    ([1, 1, 1, 1, 21, 21, 21, 21], "No rows are held back to test the pattern."),
    (
      [1, 1, 2, 1, 21, 21, 21, 21],
      "The one row in the sieve has no say in where it breaks, but it takes more to test the pattern.",
    ),
    (
      [1, 1, 2, 1, 21, 22, 21, 21],
      "The 2 rows in the sieve have no say in where it breaks, so they show whether the pattern is real.",
    ),
  )

  tab = tab_with(cove_log_of(tides))
  toggle(tab, count_once)
  tab.click("Layers")
  expect tab.texts(css(".steps li:last-child")) == ["Pour. {words}"]
}

test "whatever the table, the draw and the tick, the verdict owns up to just the copies there are" {
  set_time_limit(240s)
  tab = quiet_tab()
  var rng = random.new(29), headlines = Set<Text>(), without_copies = 0
  for seed in 0..24 {
    variety = [8, 60, 100_000][seed % 3]
    lines = List.filled_by(60, _ => {
      tide = rng.below(variety)
      is_find = rng.chance(if seed % 4 < 2 { 0.5 } else if tide * 2 < variety { 0.0 } else { 1.0 })
      found = if rng.chance(0.1) { "" } else if is_find { "yes" } else { "no" }
      "{["Cove", "COVE"][rng.below(2)]},{tide},{found}"
    })

    setup = Setup {
      outcome: 2,
      success: "yes",
      smallest: 1,
      spacing: 2 + rng.below(4),
      seed: u32(seed),
      counts_repeats_once: seed % 2 == 0,
    }

    plant(tab, plan_with("Place,Tide,Found\n" + lines.join("\n"), Progress { setup }))
    _ = crack_and_pour(tab)

    var drawn = List<Text>(), slab = List<Text>()
    for index, line in lines {
      edit side = if setup.holds_back(index) { drawn } else { slab }
      if not line.ends_with(",") { side.push(line.lower_ascii()) }
    }

    copied = drawn.count(line => slab.has(line))
    said = verdict(tab).join(" ")
    if copied == 0 {
      expect not said.contains("a copy")
      without_copies += 1
      continue
    }

    expect said.contains(" {copied} of the {drawn.size} rows drawn ha")
    expect not said.contains("never saw")
    expect said.contains(too_kind) != setup.counts_repeats_once
    expect said.contains(remedy) == setup.counts_repeats_once
    headlines.add(verdict(tab)[0])
  }

  expect without_copies > 0 and headlines.size >= 3
}
