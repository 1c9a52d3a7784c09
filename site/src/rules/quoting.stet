// All that the page knows about quotes: which are ditto marks, which go around a cell, and which
// may be strays.
import csv
import unicode

pub const line_ends = ascii_set("\r\n")

// A ditto mark is a quote that's alone in its cell, once the spaces around it have gone.
pub fn is_ditto(trimmed: Str) -> Bool { trimmed == `"` }

// The size of the quoted part that the text starts with, which is all of it if that's never closed.
fn quoted_size(text: Str) -> Size {
  var is_open = false
  for at, byte in text.bytes {
    // Two quotes in a row stand for one in the cell, so it's only closed once something else comes.
    if byte == '"' { is_open = not is_open } else if not is_open { return at }
  }

  text.size
}

fn without_byte_order_mark(text: Str) -> Str { text.strip_prefix("\u{feff}") else text }

// The text as strict CSV. A quote inside a cell, as in 5", is just a part of it.
pub fn repaired(text: Str, separator: csv.Separator) -> Text {
  csv.repair(with_dittos_quoted(text, separator), separator, csv.Leniency { quotes: :allow_bare })
}

// Writes each ditto mark as a spreadsheet would export it, so that it can't open a quoted cell.
fn with_dittos_quoted(text: Str, separator: csv.Separator) -> Text {
  if not text.has('"') { return text }
  ends = ascii_set([separator, '\n', '\r'])
  var quoted = "", rest = without_byte_order_mark(text)
  while not rest.is_empty() {
    var end = rest.bytes.find_in_or_end(ends)
    if is_ditto(unicode.trim(rest[..end])) {
      quoted.add(`"` + rest[..end].replace(`"`, `""`) + `"`)
    } else {
      if rest[0] == '"' {
        end = quoted_size(rest)
        end += rest.bytes[end..].find_in_or_end(ends)
      }

      quoted.add(rest[..end])
    }

    next = min(end + 1, rest.size)
    quoted.add(rest[end..next])
    rest = rest[next..]
  }

  quoted
}

// The first line that has anything on it, without its quoted headings, which may hold any mark or a
// line break. The separator is chosen from this, so until then any of the `marks` may be it.
pub fn unquoted_headings(text: Str, marks: AsciiSet) -> List<u8> {
  body = without_byte_order_mark(text)
  var line = List<u8>(), has_quotes = false, at = 0
  while body.bytes.get(at) is some(byte) {
    if byte == '"' and opens_heading(body[at..], line.last(), marks) {
      has_quotes = true
      at += quoted_size(body[at..])
      continue
    }

    if not line_ends.has(byte) {
      line.push(byte)
    } else if line.trim().is_empty() and not has_quotes {
      line.clear()
    } else {
      break
    }

    at += 1
  }

  line
}

// Whether the quote that the text starts with opens a heading, given the byte before it. What looks
// like a ditto mark only does if it's closed on that line and some other mark sets the heading off,
// as in `"|x|",Found`.
fn opens_heading(text: Str, before: u8?, marks: AsciiSet) -> Bool {
  if before is some(byte) and not marks.has(byte) { return false }
  line = text[..text.bytes.find_in_or_end(line_ends)]
  end = line.bytes.find_in_or_end(marks)
  if not is_ditto(unicode.trim(line[..end])) { return true }
  after = line[end..].cut('"').1 else return false
  (before else after.bytes.first()) is some(outer)
    and marks.has(outer)
    and outer != line.bytes.get(end)
}

// Where quotes may have been misread. Each list has a row's number for each such cell, with 0 for
// the headings.
pub data Quotes { dittos: List<Int> = [], multiline: List<Int> = [] }

pub fn quotes_in(lines: [List<Text>]) -> Quotes {
  var quotes = Quotes {}
  for number, cells in lines {
    for cell in cells {
      if is_ditto(unicode.trim(cell)) { quotes.dittos.push(number) }
      if is_multiline(cell) { quotes.multiline.push(number) }
    }
  }

  quotes
}

fn is_multiline(cell: Str) -> Bool { cell.has('\n') or cell.has('\r') }

// A stray quote runs on to the next one, and makes one cell of the rows between. A real cell of
// several lines seldom leaves two of them with a cell for each heading.
pub fn may_join_rows(cells: [Text], width: Size, separator: csv.Separator) -> Bool {
  if not cells.any(cell => is_multiline(cell)) { return false }
  mark = "{Char(separator)}"

  // The row's other cells are one each, whatever they hold.
  written = cells.map(cell => if is_multiline(cell) { cell } else { cell.replace(mark, "_") })
  written.join(mark).replace("\r", "\n").lines().count(line => {
    parts = line.split(separator).list()

    // A comma in a sentence has a space after it.
    parts.size >= width
      and parts[width..].all(part => part.is_blank())
      and not line.contains("{mark} ")
  }) > 1
}
