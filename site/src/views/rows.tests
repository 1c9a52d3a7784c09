import test_tabs { becomes_true, css }
import ../tests/helpers/fossils { is_soft, outings }
import ../tests/helpers/steps { paste_field, quiet_tab }

with test_tabs

test "a fragment lists its own rows, and its held-back ones once they're poured" {
  tab = quiet_tab()
  tab.click("Crack all mixed")
  tab.click(css(".layers li:first-child button"))
  tab.click("Show the rows")
  all = outings()
  numbers = List
    .filled_by(400, i => i)
    .filter(i => is_soft(all[i]) and not all[i].is_held_back)
    .map(i => "{i + 1}")
  expect tab.is_visible("{numbers.size} rows in this piece")
  expect tab.texts(css("tbody td:first-child")) == numbers[..25]

  tab.click("Close")
  tab.click("Pour the held-back rows")
  expect becomes_true(1s, () => tab.is_visible("The pattern holds"))
  tab.click("Show the rows")
  expect tab.is_visible("{all.count(is_soft)} rows in this piece")
}

test "amounts are sorted by size, and shown as they were written" {
  tab = quiet_tab()
  tab.click("Your own table")
  tab.type(paste_field, "Price,Sold\n" + "$10.50,no\n".repeat(4) + "$9,yes\n".repeat(4))
  tab.click("Make the slab")
  tab.click("Piece")
  tab.click("Show the rows")
  tab.click(css("th button", text: "Price"))
  expect tab.texts(css("tbody td:nth-child(2)")) == ["$9", "$9", "$9", "$10.50", "$10.50", "$10.50"]
  tab.type(css("dialog input[type=search]"), "YES")
  expect becomes_true(1s, () => tab.texts(css("tbody td:nth-child(2)")) == ["$9", "$9", "$9"])
}

test "sorted rows outlast another tab's change to a table with fewer columns" {
  set_time_limit(120s)
  (first, second) = (quiet_tab(), quiet_tab())
  first.click("Piece")
  first.click("Show the rows")
  first.click(css("th button", text: "Found a fossil"))
  second.type("Table", "Lucky socks")
  expect becomes_true(1s, () => first.is_visible("210 rows in this piece"))
  expect first.texts(css("tbody td:first-child"))[..3] == ["1", "2", "4"]
}
