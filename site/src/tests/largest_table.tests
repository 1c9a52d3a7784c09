// Tables of 10,000 rows.
import random
import test_tabs { becomes_true, css, open_tab, wait }
import ./helpers/steps { count_once, drop_file, toggle, total_in }

with test_tabs

// Eight columns of fine amounts, one of twelve names, one of sixty, one of a thousand, one of
// dates, one with a unit, and an outcome.
fn largest_table() -> Text {
  var rng = random.new(5), text = "a,b,c,d,e,f,g,h,month,place,owner,date,tide,won\n"
  for _ in 0..10_000 {
    amounts = List.filled_by(8, _ => rng.below(100_000))
    month = rng.below(12)
    won = rng.chance(if (amounts[2] > 40_000) == (month < 9) { 0.8 } else { 0.2 })
    date = "{amounts[0] % 28 + 1}/{amounts[1] % 12 + 1}/{2020 + amounts[3] % 7}"
    text.add(
      "{amounts.map(amount => "{amount}").join(",")},m{month},p{rng.below(60)},o{rng.below(1000)},{date},{amounts[4] % 500} cm,{won}\n"
    )
  }

  text
}

test "the largest table can be cracked and poured" {
  set_time_limit(180s)
  tab = open_tab("/")
  tab.set_frame_rate(2)
  drop_file(tab, "large.csv", largest_table())
  expect becomes_true(5s, () => tab.is_visible("won: yes"))
  for _ in 0..4 {
    tab.click("Crack all mixed")
    expect tab.is_enabled("Mend all")
  }

  tab.click("Pour the held-back rows")
  wait(7s)
  expect tab.is_visible("The pattern holds")
  expect tab.texts(css(".share small")).sum(total_in) == 7500
}

test "the largest table can have its repeats counted once" {
  set_time_limit(180s)
  tab = open_tab("/")
  tab.set_frame_rate(2)

  // The last 1,000 rows repeat the first.
  headings = List.filled_by(59, i => "c{i}").join(",")
  lines = List.filled_by(10_000, i => "{"a,".repeat(58)}{i % 9000},{i % 9000 < 3000}")
  drop_file(tab, "large.csv", "{headings},won\n{lines.join("\n")}")
  expect becomes_true(5s, () => tab.is_visible("won: yes"))
  toggle(tab, count_once)
  expect tab.is_visible("1,000 rows repeat another.")

  tab.click("Crack all mixed")
  tab.click("Pour the held-back rows")
  wait(7s)
  tab.click("Layers")
  expect tab.texts(css(".share small, .held")).sum(total_in) == 9000
}
