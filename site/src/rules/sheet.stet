// A table of text, as it's read from a file or pasted from a spreadsheet.
import csv
import unicode
import ./quoting { Quotes, is_ditto, may_join_rows, quotes_in, repaired }
import ./separator { separator_in }

pub const fewest_rows = 8

// The comparison of two splits multiplies five counts, which fits an Int up to here.
pub const most_rows = 10_000
pub const most_columns = 60

pub data Sheet { names: List<Text>, rows: List<List<Text>>, quotes: Quotes = Quotes {} }
  where rows.all(cells => cells.size == names.size)

pub data Unusable { reason: Text }

pub fn parse(text: Str) -> Sheet {
  separator = separator_in(text)
  lines = read_lines(text, separator)
  header = lines.first() else fail Unusable { reason: "There's nothing in that table." }
  if not 2 <= header.size <= most_columns {
    fail Unusable {
      reason: "A table needs 2 to {most_columns} columns, and this has {header.size}.",
    }
  }

  if lines.find_where(cells => may_join_rows(cells, header.size, separator)) is some(number) {
    row = if number == 0 { "The row of headings" } else { "Row {number}" }
    fail Unusable {
      reason: "{row} has quotes around several lines that could be rows of their own. "
        + "Take out the quotes, or put that cell on one line.",
    }
  }

  count = lines.size - 1
  if not fewest_rows <= count <= most_rows {
    range = "{fewest_rows} to {most_rows.with_commas()}"
    fail Unusable {
      reason: "A table needs {range} rows under its headings, and this has {count.with_commas()}.",
    }
  }

  Sheet {
    names: names_in(header),
    rows: List.filled_by(count, i => fitted(lines[i + 1], header.size, i + 1)),
    quotes: quotes_in(lines),
  }
}

// A table's headings, even if its rows can't be used.
pub fn headings_in(text: Str) -> List<Text>? {
  separator = separator_in(text)

  // They're nearly always the first line, which is much quicker to read alone.
  first_row(text.cut('\n').0, separator) else first_row(text, separator)
}

fn first_row(text: Str, separator: csv.Separator) -> List<Text>? {
  strict = repaired(text, separator)
  var reader = csv.reader(strict, separator)
  while not has_something(reader.row) {
    has_row = reader.next() catch _ { return none }
    if not has_row { return none }
  }

  names_in(reader.row)
}

fn names_in(header: [Text]) -> List<Text> {
  List.filled_by(header.size, i => {
    name = unicode.trim(header[i])
    if name.is_empty() or is_ditto(name) { "Column {i + 1}" } else { name }
  })
}

// The cells still have their spaces, and any line break at either end.
fn read_lines(text: Str, separator: csv.Separator) -> List<List<Text>> {
  lines = csv.rows(repaired(text, separator), separator) catch problem {
    fail Unusable { reason: "That isn't a table that I can read ({problem})." }
  }

  without_margins(lines)
}

// A row of empty cells keeps its place among the others, since the draw goes by position. A blank
// line isn't a row.
fn without_margins(lines: [List<Text>]) -> List<List<Text>> {
  first = lines.find_where(has_something) else return []
  last = lines.find_last_where(has_something) else panic("there's a first")
  lines[first..=last].filter(line => line.size > 1 or has_something(line))
}

fn has_something(cells: [Text]) -> Bool { cells.any(cell => not unicode.trim(cell).is_empty()) }

// A short row is filled with blanks. A long one probably has its cells under the wrong headings.
fn fitted(cells: [Text], width: Size, number: Int) -> List<Text> {
  if cells.size > width and has_something(cells[width..]) {
    fail Unusable { reason: "Row {number} has more cells than there are headings." }
  }

  List.filled_by(width, i => Text(unicode.trim(cells.get(i) else "")))
}
