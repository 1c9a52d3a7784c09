test "whatever bytes one row has, the rows around it are read as they were written" (
  before: Text,
  row: List<u8>,
  after: Text,
) {
  expect decoded(concat(["£{before}\n", row, "\n{after}€"]))
    == "£{before}\n{decoded(row)}\n{after}€"
}

test "each row of a file is read as it would be alone" (rows: List<List<u8>>) {
  file = rows.flat_map(row => concat([row, "\n"]))
  expect decoded(file) == rows.map(row => "{decoded(row)}\n").join("")
}

test "a byte that isn't part of a UTF-8 character is Windows-1252" {
  expect decoded([0x80, 0x81, 0x8a, 0x92, 0x99, 0x9f, 0xa0, 0xe9, 0xff]) == "€\u{81}Š’™Ÿ\u{a0}éÿ"
  expect decoded(concat([[0xe9], "é🦕", [0xe2, 0x82]])) == "éé🦕â‚"
}
