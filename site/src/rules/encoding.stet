// Turns a file's bytes into text.

// Spreadsheets still save Windows-1252, which is Latin-1 with these signs for the bytes from 0x80.
const windows_signs: List<Char> =
  "€\u{81}‚ƒ„…†‡ˆ‰Š‹Œ\u{8d}Ž\u{8f}\u{90}‘’“”•–—˜™š›œ\u{9d}žŸ".chars.list()

fn windows_char(byte: u8) -> Char {
  if byte is 0x80..=0x9f { windows_signs[byte - 0x80] } else { Char(byte) }
}

pub fn decoded(bytes: [u8]) -> Text {
  if bytes.utf8() is some(text) { return text }
  var text = ""
  for byte in bytes { text.push_char(windows_char(byte)) }
  text
}
