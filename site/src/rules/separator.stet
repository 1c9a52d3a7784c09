// Works out what separates a table's cells. Any row may be held back, so only the headings have a
// say.
import csv
import unicode

// A tie goes to the earlier one.
const marks: List<csv.Separator> = ['\t', ';', ',', '|']

fn is_mark(byte: u8) -> Bool { marks.any(mark => mark == byte) }

pub fn separator_in(text: Str) -> csv.Separator {
  line = unquoted_headings(text)
  likeliest = marks.min_by(mark => {
    count = partings(line, mark)
    (not (mark == '\t' and count > 0), -count, -line.count(byte => byte == mark))
  })

  likeliest else panic("there are marks")
}

// The first line that has anything on it, without its quoted headings, which may hold any mark or a
// line break.
fn unquoted_headings(text: Str) -> List<u8> {
  var line = List<u8>(), is_quoted = false, has_quotes = false
  body = text.strip_prefix("\u{feff}") else text
  for at, byte in body.bytes {
    has_just_closed = at > 0 and body[at - 1] == '"' and line.last() != '"'
    if byte == '"'
        and (is_quoted or has_just_closed or opens_heading(line.last(), body[at + 1..])) {
      is_quoted = not is_quoted
      has_quotes = true
    } else if is_quoted {
      continue
    } else if byte is not '\n' | '\r' {
      line.push(byte)
    } else if line.trim().is_empty() and not has_quotes {
      line.clear()
    } else {
      break
    }
  }

  line
}

// Whether a quote opens a heading, given the byte before it and the text after it. One with a mark
// after it is a ditto mark, unless it's closed on that line and some other mark sets the heading
// off, as in `"|x|",Found`.
fn opens_heading(before: u8?, after: Str) -> Bool {
  if before is some(byte) and not is_mark(byte) { return false }
  (inside, outside) = after[..after.bytes.find_in_or_end(ascii_set("\r\n"))].cut('"')
  end = inside.bytes.find_where(is_mark) else inside.size
  if not unicode.trim(inside[..end]).is_empty() { return true }
  rest = outside else return false
  inner = inside.bytes.get(end) else return true
  (before else rest.bytes.first()) is some(outer) and is_mark(outer) and outer != inner
}

// How often a mark seems to part two headings. It doesn't in "Tide, m" or "Size (l,w)", or where it
// only pads the line.
fn partings(line: [u8], mark: u8) -> Int {
  var count = 0, is_bracketed = false
  for at, byte in line {
    if byte is '(' | ')' { is_bracketed = byte == '(' }
    is_padding = at == line.size - 1 or (at > 0 and is_mark(line[at - 1]))
    if byte == mark and not is_bracketed and not is_padding and line[at + 1] != ' ' { count += 1 }
  }

  count
}
