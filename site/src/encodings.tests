// Files that aren't all UTF-8.
import test_tabs { becomes_true }
import ./tests/helpers/logs { cove_log, poured_cove_layers }
import ./tests/helpers/steps { crack_and_pour, drop_file, quiet_tab }

with test_tabs

const fees = cove_log().replace("Tide", "Fee").replace("sun,", "sun,£")

const fee_layers =
  poured_cove_layers.map(words => words.replace("Tide", "Fee").replace("20", "£20"))

fn layers_of(file: [u8]) -> List<Text> {
  tab = quiet_tab()
  drop_file(tab, "fees.csv", file)
  expect becomes_true(2s, () => tab.is_visible("Found: yes"))
  crack_and_pour(tab)
}

fn from_windows(text: Str) -> List<u8> { text.bytes.replace("£", [0xa3]) }

test "a file reads the same if one byte, some rows or all of it are in Windows-1252" {
  set_time_limit(120s)
  half = fees.bytes.find_bytes("Cove,sun,£21,") else panic("there's a row 21")
  file = each(
    fees.bytes.replace("Cove,sun,£3,", concat(["Caf", [0xe9], ",sun,£3,"])),
    concat([fees[..half], from_windows(fees[half..])]),
    from_windows(fees),
  )
  expect layers_of(file) == fee_layers
}

test "a file that's cut short inside a character only loses the end of that row" {
  set_time_limit(120s)
  last_pound = fees.bytes.find_bytes("£40") else panic("there's a row 40")
  expect layers_of(fees.bytes[..last_pound + 1])[..3]
    == ["15 of 15", "Fee: over £20 (or blank)", "Held back: 100%, 4 of 4"]
}
