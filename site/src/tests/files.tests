// Files that are dropped on the page, in any encoding.
import test_tabs { becomes_true, css }
import ./helpers/logs { cove_layers, cove_log, poured_cove_layers, trains }
import ./helpers/steps {
  crack_and_pour, cracked_tab, drop_file, layers, own_names, paste_field, paste_table, quiet_tab,
  replace_question,
}

with test_tabs

test "a dropped file is read, even in Latin-1, and one that isn't text is refused" {
  set_time_limit(120s)
  tab = quiet_tab()
  drop_file(tab, "cafes.csv", concat(["Town;Caf", [0xe9], "\n", "a;yes\nb;no\n".repeat(5)]))
  expect becomes_true(2s, () => tab.is_visible("Café: yes"))
  expect own_names(tab) == ["cafes.csv"]
  paste_table(tab, trains)
  tab.click("Replace")
  expect own_names(tab) == ["My table"]
  drop_file(tab, "book.xlsx", [80, 75, 3, 4, 0, 0], type_name: "application/zip")
  expect becomes_true(
    2s,
    () => tab.is_visible("That isn't plain text. Save it as CSV, and try again."),
  )
}

test "euros and curly quotes are read from a file that Excel saved on Windows" {
  tab = quiet_tab()
  var bytes = concat(["Price,It", [0x92], "s sold\n"])
  for price in 1..=40 { bytes.append(concat([[0x80], "{price},{price <= 20}\n"])) }
  drop_file(tab, "sales.csv", bytes)
  expect becomes_true(2s, () => tab.is_visible("It’s sold: yes"))
  tab.click("Crack all mixed")
  expect tab.texts(css(".condition")) == ["Price: up to €20", "Price: over €20"]
}

const fees = cove_log().replace("Tide", "Fee").replace("sun,", "sun,£")

const fee_layers =
  poured_cove_layers.map(words => words.replace("Tide", "Fee").replace("20", "£20"))

fn layers_of(file: [u8]) -> List<Text> {
  tab = quiet_tab()
  drop_file(tab, "fees.csv", file)
  expect becomes_true(2s, () => tab.is_visible("Found: yes"))
  crack_and_pour(tab)
}

fn from_windows(text: Str) -> List<u8> { text.bytes.replace("£", [0xa3]) }

test "a file reads the same if one byte, some rows or all of it are in Windows-1252" {
  set_time_limit(120s)
  half = fees.bytes.find_bytes("Cove,sun,£21,") else panic("there's a row 21")
  file = each(
    fees.bytes.replace("Cove,sun,£3,", concat(["Caf", [0xe9], ",sun,£3,"])),
    concat([fees[..half], from_windows(fees[half..])]),
    from_windows(fees),
  )
  expect layers_of(file) == fee_layers
}

test "a file that's cut short inside a character only loses the end of that row" {
  set_time_limit(120s)
  last_pound = fees.bytes.find_bytes("£40") else panic("there's a row 40")
  expect layers_of(fees.bytes[..last_pound + 1])[..3]
    == ["15 of 15", "Fee: over £20 (or blank)", "Held back: 100%, 4 of 4"]
}

test "a file of over 10 MB is refused without a question, and one's own table stays" {
  set_time_limit(120s)
  tab = cracked_tab(cove_log())
  drop_file(tab, "large.csv", "x".repeat(10_000_001))
  expect becomes_true(2s, () => tab.is_visible("That file is over 10 MB."))
  expect not tab.is_visible(replace_question) and tab.value(paste_field) == cove_log()
  tab.click("Close")
  expect layers(tab) == cove_layers
}
