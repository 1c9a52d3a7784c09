// A table of text, as it's read from a file or pasted from a spreadsheet.
import csv
import unicode
import ./quoting { Quotes, is_ditto, line_ends, may_join_rows, quotes_in, repaired }
import ./separator { separator_in }

pub const fewest_rows = 8

// The comparison of two splits multiplies five counts, which fits an Int up to here.
pub const most_rows = 10_000
pub const most_columns = 60

pub data Sheet { names: List<Text>, rows: List<List<Text>>, quotes: Quotes = Quotes {} }
  where rows.all(cells => cells.size == names.size)

pub data Unusable { reason: Text }

pub fn parse(text: Str) -> Sheet {
  // So a table has the same headings whether or not its rows are read.
  claim if succeeds { result.names == headings_in(text) }

  separator = separator_in(text)
  lines = read_lines(text, separator) catch problem {
    fail Unusable { reason: "That isn't a table that I can read ({problem})." }
  }

  names = headings_in(text) else fail Unusable { reason: "There's nothing in that table." }
  if not 2 <= names.size <= most_columns {
    fail Unusable {
      reason: "A table needs 2 to {most_columns} columns, and this has {names.size}.",
    }
  }

  if lines.find_where(cells => may_join_rows(cells, names.size, separator)) is some(number) {
    row = if number == 0 { "The row of headings" } else { "Row {number}" }
    fail Unusable {
      reason: "{row} has quotes around several lines that could be rows of their own. "
        + "Take out the quotes, or put that cell on one line.",
    }
  }

  count = lines.size - 1
  if not fewest_rows <= count <= most_rows {
    range = "{fewest_rows} to {most_rows.with_commas()}"
    fail Unusable {
      reason: "A table needs {range} rows under its headings, and this has {count.with_commas()}.",
    }
  }

  rows = List.filled_by(count, i => fitted(lines[i + 1], names.size, i + 1))
  Sheet { names, rows, quotes: quotes_in(lines) }
}

// A table's headings, even if its rows can't be used.
pub fn headings_in(text: Str) -> List<Text>? {
  separator = separator_in(text)

  // The top of a table is much quicker to read alone, so this starts with one line, and takes twice
  // as much until it has them.
  var end = 0
  while end < text.size {
    end = min(2 * end + 1, text.size)
    end += text.bytes[end..].find_in_or_end(line_ends)
    top = read_lines(text[..end], separator, most: 1) catch _ { continue }
    if top.first() is some(header) { return names_in(header) }
  }

  none
}

fn names_in(header: [Text]) -> List<Text> {
  List.filled_by(header.size, i => {
    name = unicode.trim(header[i])
    if name.is_empty() or is_ditto(name) { "Column {i + 1}" } else { name }
  })
}

// The headings, which are the first row with something in it, and then the rows under them. The
// cells still have their spaces, and any line break at either end.
fn read_lines(text: Str, separator: csv.Separator, most: Int? = none) -> List<List<Text>> {
  strict = repaired(text, separator)
  var reader = csv.reader(strict, separator), lines = List<List<Text>>()
  while lines.size != most and reader.next() {
    // A row of empty cells keeps its place among the others, since the draw goes by position. A
    // blank line isn't a row.
    if has_something(reader.row) or (reader.row.size > 1 and not lines.is_empty()) {
      lines.push(reader.row)
    }
  }

  last = lines.find_last_where(has_something) else return []
  lines.truncate(last + 1)
  lines
}

fn has_something(cells: [Text]) -> Bool { cells.any(cell => not unicode.trim(cell).is_empty()) }

// A short row is filled with blanks. A long one probably has its cells under the wrong headings.
fn fitted(cells: [Text], width: Size, number: Int) -> List<Text> {
  if cells.size > width and has_something(cells[width..]) {
    fail Unusable { reason: "Row {number} has more cells than there are headings." }
  }

  List.filled_by(width, i => Text(unicode.trim(cells.get(i) else "")))
}
