// Turns a file's bytes into text.

// Spreadsheets still save Windows-1252, which is Latin-1 with these signs for the bytes from 0x80.
const windows_signs: List<Char> =
  "€\u{81}‚ƒ„…†‡ˆ‰Š‹Œ\u{8d}Ž\u{8f}\u{90}‘’“”•–—˜™š›œ\u{9d}žŸ".chars.list()

fn windows_char(byte: u8) -> Char {
  if byte is 0x80..=0x9f { windows_signs[byte - 0x80] } else { Char(byte) }
}

// Whatever is valid UTF-8 is read as that, and any other byte as Windows-1252. Nothing is decided
// for the file as a whole, since any row may be held back.
pub fn decoded(bytes: [u8]) -> Text {
  if bytes.utf8() is some(text) { return text }
  var text = "", at = 0
  while at < bytes.size {
    (char, size) = bytes.decode_char(at) else (windows_char(bytes[at]), 1)
    text.push_char(char)
    at += size
  }

  text
}
