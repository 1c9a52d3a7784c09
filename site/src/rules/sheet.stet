// A table of text, as it's read from a file or pasted from a spreadsheet.
import csv
import unicode
import ./separator as separators { separator_in }

pub const fewest_rows = 8

// The comparison of two splits multiplies five counts, which fits an Int up to here.
pub const most_rows = 10_000
pub const most_columns = 60

// Where quotes may have been misread. Each list has a row's number for each such cell, with 0 for
// the headings.
pub data Quotes { dittos: List<Int> = [], multiline: List<Int> = [] }

pub data Sheet { names: List<Text>, rows: List<List<Text>>, quotes: Quotes = Quotes {} }
  where rows.all(cells => cells.size == names.size)

pub data Unusable { reason: Text }

pub fn parse(text: Str) -> Sheet {
  lines = read_lines(text)
  header = lines.first() else fail Unusable { reason: "There's nothing in that table." }
  if not 2 <= header.size <= most_columns {
    fail Unusable {
      reason: "A table needs 2 to {most_columns} columns, and this has {header.size}.",
    }
  }

  count = lines.size - 1
  if not fewest_rows <= count <= most_rows {
    range = "{fewest_rows} to {most_rows.with_commas()}"
    fail Unusable {
      reason: "A table needs {range} rows under its headings, and this has {count.with_commas()}.",
    }
  }

  Sheet {
    names: List.filled_by(header.size, i => if header[i].is_empty() {
      "Column {i + 1}"
    } else {
      header[i]
    }),
    rows: List.filled_by(count, i => fitted(lines[i + 1], header.size, i + 1)),
  }
}

fn read_lines(text: Str) -> List<List<Text>> {
  separator = separator_in(text)
  repaired = csv.repair(text, separator, csv.Leniency { quotes: :allow_bare })
  lines = csv.rows(repaired, separator) catch problem {
    fail Unusable { reason: "That isn't a table that I can read ({problem})." }
  }

  rows = lines.flat_map(line => pulled_apart(line, separator))
  without_margins(rows.map(cells => cells.map(cell => Text(unicode.trim(cell)))))
}

// A stray quote, such as a ditto mark, runs on to the next one, and makes one cell of the rows
// between. A real cell of several lines leaves at most one of them with a cell for each heading.
fn pulled_apart(cells: [Text], separator: csv.Separator) -> List<List<Text>> {
  if not cells.any(cell => cell.has('\n') or cell.has('\r')) { return [cells] }
  written = cells.join("{Char(separator)}").replace("\r", "\n")
  rows = written.lines().map(line => line.split(separator).list().map(cell => Text(cell)))

  // A comma in a sentence has a space after it.
  whole = rows.count(row => row.size == cells.size and not row.any(cell => cell.starts_with(" ")))
  if whole > 1 { rows } else { [cells] }
}

// A row of empty cells keeps its place among the others, since the draw goes by position. A blank
// line isn't a row.
fn without_margins(lines: [List<Text>]) -> List<List<Text>> {
  first = lines.find_where(has_something) else return []
  last = lines.find_last_where(has_something) else panic("there's a first")
  lines[first..=last].filter(line => line.size > 1 or has_something(line))
}

fn has_something(cells: [Text]) -> Bool { cells.any(cell => not cell.is_empty()) }

// A short row is filled with blanks. A long one probably has its cells under the wrong headings.
fn fitted(cells: [Text], width: Size, number: Int) -> List<Text> {
  if cells.size > width and has_something(cells[width..]) {
    fail Unusable { reason: "Row {number} has more cells than there are headings." }
  }

  List.filled_by(width, i => cells.get(i) else "")
}

// What a cell is compared by, or none if it's blank.
pub fn spelling(cell: Str) -> Text? {
  lower = unicode.lower(cell)
  if lower is "" | "?" | "-" | "na" | "n/a" | "nan" | "null" | "unknown" { none } else { lower }
}
