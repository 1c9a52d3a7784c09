// The example in README.md, on the table that's printed there.
import test_tabs { css }
import ./helpers/steps { crack_and_pour, tab_with }

with test_tabs

const readme: Str = embed "../../../README.md"

fn example() -> Text {
  (readme.cut_text("```csv\n").1 else panic("README.md has a table")).cut_text("```").0
}

test "README.md's example gives the layers and the verdict that it says" {
  set_time_limit(120s)
  tab = tab_with(example())
  tab.click("Setup")
  tab.type("Hold back", "1 row in 2")
  expect crack_and_pour(tab) == [
    "5 of 5", "Tide: up to 1.5", "Held back: 100%, 5 of 5",
    "0 of 5", "Tide: over 1.5", "Held back: 0%, 0 of 5",
  ]
  expect tab.texts(css(".verdict :is(h2, dd:not(.figure, .muted))"))
    == ["The pattern holds", "5 of 5 held back", "0 of 5 held back"]
}

test "with the usual draw, README.md's example has too few rows to tell" {
  set_time_limit(120s)
  tab = tab_with(example())
  _ = crack_and_pour(tab)
  expect tab.is_visible("Too few rows to tell")
}
