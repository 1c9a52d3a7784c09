// Works out what separates a table's cells. Any row may be held back, so only the headings have a
// say.
import csv
import ./quoting { unquoted_headings }

// A tie goes to the earlier one.
const marks: List<csv.Separator> = ['\t', ';', ',', '|']
const any_mark = ascii_set_where(byte => marks.any(mark => mark == byte))

pub fn separator_in(text: Str) -> csv.Separator {
  line = unquoted_headings(text, any_mark)
  likeliest = marks.min_by(mark => {
    count = partings(line, mark)
    (not (mark == '\t' and count > 0), -count, -line.count(byte => byte == mark))
  })

  likeliest else panic("there are marks")
}

// How often a mark seems to part two headings. It doesn't in "Tide, m" or "Size (l,w)", or where it
// only pads the line.
fn partings(line: [u8], mark: u8) -> Int {
  var count = 0, is_bracketed = false
  for at, byte in line {
    if byte is '(' | ')' { is_bracketed = byte == '(' }
    is_padding = at == line.size - 1 or (at > 0 and any_mark.has(line[at - 1]))
    if byte == mark and not is_bracketed and not is_padding and line[at + 1] != ' ' { count += 1 }
  }

  count
}
