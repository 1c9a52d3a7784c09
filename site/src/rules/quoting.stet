// Tells a table's ditto marks and stray quotes from the quotes around a cell.
import csv
import unicode

pub const ditto = `"`

// Writes each ditto mark as a spreadsheet would export it, so that it can't open a quoted cell.
pub fn with_dittos_quoted(text: Str, separator: csv.Separator) -> Text {
  if not text.has('"') { return text }
  ends = ascii_set([separator, '\n', '\r'])
  var quoted = "", rest = text.strip_prefix("\u{feff}") else text
  while not rest.is_empty() {
    var end = rest.bytes.find_in_or_end(ends)
    if unicode.trim(rest[..end]) == ditto {
      quoted.add(`"` + rest[..end].replace(`"`, `""`) + `"`)
    } else {
      if rest[0] == '"' { end = quoted_size(rest, ends) }
      quoted.add(rest[..end])
    }

    next = min(end + 1, rest.size)
    quoted.add(rest[end..next])
    rest = rest[next..]
  }

  quoted
}

// The size of the quoted cell that the text starts with.
fn quoted_size(text: Str, ends: AsciiSet) -> Size {
  var is_open = false
  for at, byte in text.bytes {
    if byte == '"' { is_open = not is_open }
    if ends.has(byte) and not is_open { return at }
  }

  text.size
}

pub fn is_multiline(cell: Str) -> Bool { cell.has('\n') or cell.has('\r') }

// A stray quote runs on to the next one, and makes one cell of the rows between. A real cell of
// several lines seldom leaves two of them with a cell for each heading.
pub fn may_join_rows(cells: [Text], width: Size, separator: csv.Separator) -> Bool {
  if not cells.any(cell => is_multiline(cell)) { return false }
  mark = "{Char(separator)}"

  // The row's other cells are one each, whatever they hold.
  written = cells.map(cell => if is_multiline(cell) { cell } else { cell.replace(mark, "_") })
  written.join(mark).replace("\r", "\n").lines().count(line => {
    parts = line.split(separator).list()

    // A comma in a sentence has a space after it.
    parts.size >= width
      and parts[width..].all(part => part.is_blank())
      and not line.contains("{mark} ")
  }) > 1
}
