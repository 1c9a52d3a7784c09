test "commas, semicolons and tabs all separate cells" {
  separator = each(",", ";", "\t")
  sheet = parse("Rock{separator}Found\n" + " shale {separator}yes\n".repeat(8))
  expect sheet.names == ["Rock", "Found"]
  expect sheet.rows.size == 8 and sheet.rows[7] == ["shale", "yes"]
}

test "short rows are filled, blank lines are dropped, and a missing heading is made up" {
  sheet = parse(",Found,Note\n" + "1,yes\n \n\n".repeat(8))
  expect sheet.names == ["Column 1", "Found", "Note"]
  expect sheet.rows == List.filled(8, ["1", "yes", ""].map(cell => Text(cell)))
}

test "a row of empty cells is kept, unless it's above or below the table" {
  sheet = parse(",\nTide,Found\n" + "1,yes\n,\n".repeat(8))
  expect sheet.names == ["Tide", "Found"]
  expect sheet.rows.map(cells => cells.join(",")).join(" ") == "1,yes , ".repeat(7) + "1,yes"
}

fn complaint(text: Str) -> Text {
  _ = parse(text) catch problem { return problem.reason }
  "none"
}

test "a table that can't be used is refused with the reason" {
  expect complaint(" \n") == "There's nothing in that table."
  expect complaint("a\n1\n") == "A table needs 2 to 60 columns, and this has 1."
  expect complaint("a,b\n1,2\n")
    == "A table needs 8 to 10,000 rows under its headings, and this has 1."
  expect complaint("a,b\n" + "1,2\n".repeat(10_001)).ends_with("this has 10,001.")
  expect complaint("a,b\n" + "1,2\n".repeat(8) + "1,2,3\n")
    == "Row 9 has more cells than there are headings."
  expect complaint("a,b\n\"1,2\n").starts_with("That isn't a table that I can read")
}

test "no text makes the reader panic" (text: Text) { _ = complaint(text) }

test "a held-back row that leaves off its outcome doesn't change what separates the cells" {
  sheet = parse("Tide;Found\n1,5;yes\n2,5;no\n3,5\n" + "4,5;no\n".repeat(30))
  expect sheet.names == ["Tide", "Found"] and sheet.rows[2] == ["3,5", ""]
}

test "nor does a held-back row settle it under a heading with a comma, or in an old Mac's file" {
  (heading, end) = each(("Tide, m", "\n"), ("Tide", "\r"))
  text = "{heading};Found\n1,5;yes\n2,5;no\n3,5\n" + "4,5;no\n".repeat(30)
  expect parse(text.replace("\n", end)).names == [heading, "Found"]
}

type Mark = comma | semicolon | tab | bar

table text_of(mark: Mark) -> Str {
  :comma     => ","
  :semicolon => ";"
  :tab       => "\t"
  :bar       => "|"
}

test "headings with one kind of separator are read alike, whatever is in the rows" (
  separator: Mark,
  stray: Mark,
  are_short: List<Bool>,
) {
  if stray == separator { return }
  var text = "Tide{text_of(separator)}Found\n"
  for row in 0..20 {
    text.add("a{text_of(stray)}b")
    text.add(if are_short.get(row) == true { "\n" } else { "{text_of(separator)}yes\n" })
  }

  sheet = parse(text)
  expect sheet.names == ["Tide", "Found"]
  expect sheet.rows.all(cells => cells[0] == "a{text_of(stray)}b")
}

test "a mark in a heading isn't taken for what separates the cells" {
  headings = each("Place, bay, cove", "\"Place, bay\ncove\"")
  expect parse("{headings};Found\n" + "a;yes\n".repeat(8)).rows[0] == ["a", "yes"]
  expect parse("\n\tPlace, bay\n" + "a\tyes\n".repeat(8)).names == ["Column 1", "Place, bay"]
}

table Heading | text: Str {
  plain       | "Rock"
  unit        | "Tide, m"
  list        | "Place, bay, cove"
  clause      | "Wind; gusts"
  choice      | "Left | right"
  bracketed   | "Size (l,w,h)"
  inches      | "Size in \""
}

table Ending | text: Str {
  unix       | "\n"
  windows    | "\r\n"
  old_mac    | "\r"
}

// As a spreadsheet writes it.
fn line_of(cells: [Text], separator: Str) -> Text {
  cells.map(cell => if cell.contains(separator) { "\"{cell}\"" } else { cell }).join(separator)
}

test "a table is read as it was written, whatever marks are in its headings and its rows" (
  separator: Mark,
  heading: Heading,
  ending: Ending,
  stray: Mark,
  are_short: List<Bool>,
) {
  names: List<Text> = [heading.text, "Found"]
  all_quoted = names.map(name => "\"{name.replace("\"", "\"\"")}\"").join(text_of(separator))
  var text = each(line_of(names, text_of(separator)), all_quoted), rows = List<List<Text>>()
  for row in 0..20 {
    is_short = are_short.get(row) == true
    cells: List<Text> = ["a{text_of(stray)}b", if is_short { "" } else { "yes" }]
    text.add(ending.text + line_of(cells[..if is_short { 1 } else { 2 }], text_of(separator)))
    rows.push(cells)
  }

  expect parse(text) == Sheet { names, rows }
  expect headings_in(text + ending.text + `"never closed`) == names
}

test "ditto marks in two held-back rows don't swallow the rows between them" {
  sheet =
    parse("Bay\tFound\n" + "Gull\tyes\nMill\tno\n\"\tyes\n".repeat(2) + "Scar\tno\n".repeat(8))
  expect sheet.rows.size == 14 and sheet.rows[3] == ["Gull", "yes"]
}

// Stray quotes, and a note of several lines that a spreadsheet has quoted.
table Note  | text: Str {
  ditto     | "\""
  unclosed  | "\"big one"
  inches    | "about 5\""
  paragraph | "\"wet, cold; windy\nthen sun, fog, rain\n\nhome\""
}

type Position = Int where 0 <= it <= 2

test "whatever quotes its notes have, a table that's taken has each of its rows once" (
  separator: Mark,
  ending: Ending,
  column: Position,
  notes: [Note?; 4],
) {
  var text = ["A", "B", "C", "Row"].join(text_of(separator))
  for row in 0..24 {
    var cells: List<Text> = ["a", "b", "c", "{row}"]
    if row % 2 == 0 and notes.get(row / 2) is some(some(note)) { cells[column] = note.text }
    text.add(ending.text + cells.join(text_of(separator)))
  }

  if notes.all(note => note is none | some(:inches | :paragraph)) { expect parse(text) succeeds }
  sheet = parse(text) catch _ { return }
  expect sheet.rows.map(cells => cells[3]) == List.filled_by(24, row => "{row}")
}

// A comma here stands for the table's separator.
table Cell       | written: Str                 | meant: Str {
  word           | "a"                          | "a"
  empty          | ""                           | ""
  ditto          | `"`                          | `"`
  spaced_ditto   | " \"\u{a0}"                  | `"`
  exported_ditto | `""""`                       | `"`
  inches         | `5"`                         | `5"`
  empty_quotes   | `""`                         | ""
  listed         | `"a,b"`                      | "a,b"
  quoting        | `"a,"",b"`                   | `a,",b`
  note           | "\"wet, cold\nthen, sun\""   | "wet, cold\nthen, sun"
  open_ended     | "\"wet\n\""                  | "wet"
  rows_within    | "\"a\nb,c,d,e\nf,g,h,i\nj\"" | ""
}

// Rows 1 to 8 begin with these cells, or with words once those run out, and end with their number.
fn table_with(cells: [Cell], shown: fn(Cell) -> Text) -> List<List<Text>> {
  List.filled_by(8, row => {
    List.filled_by(3, at => shown(cells.get(row * 3 + at) else :word)) + ["{row + 1}"]
  })
}

fn rows_with(cells: [Cell], is_sought: fn(Cell) -> Bool) -> List<Int> {
  var numbers = List<Int>()
  for at, cell in cells {
    if is_sought(cell) { numbers.push(at / 3 + 1) }
  }

  numbers
}

test "wherever its quotes are, each cell is read as it was meant, and each doubt is noted" (
  separator: Mark,
  ending: Ending,
  drawn: List<Cell>,
) {
  (cells, mark) = (drawn.first_items(24), text_of(separator))
  lines = table_with(cells, cell => cell.written).map(line => line.join(","))
  text = "A,B,C,Row\n{lines.join("\n")}".replace(",", mark).replace("\n", ending.text)
  if rows_with(cells, cell => cell == :rows_within).first() is some(number) {
    expect complaint(text).starts_with("Row {number} has quotes around several lines")
    return
  }

  sheet = parse(text)
  expect sheet.rows.map(row => row.map(cell => cell.replace(ending.text, "\n")))
    == table_with(cells, cell => cell.meant.replace(",", mark))
  expect sheet.quotes.dittos == rows_with(cells, cell => cell.meant == `"`)
  expect sheet.quotes.multiline == rows_with(cells, cell => cell.written.has('\n'))
}

table Scrap | text: Str {
  word      | "a"
  quote     | `"`
  space     | " "
  comma     | ","
  opening   | `,"a`
  closing   | `a",`
  new_line  | "\n"
}

test "whatever a table's text, each line is one row, up to the first cell that's said to have more" (
  scraps: List<Scrap>,
) {
  messy = scraps.first_items(12)
    .map(scrap => Text(scrap.text))
    .join("")
    .split('\n')
    .list()
    .map(line => Text(line))
  lines = List.filled_by(24, row => "{row + 1},{messy.get(row) else ""}")
  sheet = parse("Row{",A".repeat(13)}\n{lines.join("\n")}") catch _ { return }
  sure = sheet.quotes.multiline.first() else 24
  expect sheet.rows.first_items(sure).map(cells => cells[0])
    == List.filled_by(sure, row => "{row + 1}")
  expect (sheet.rows.size == 24) == sheet.quotes.multiline.is_empty()
}

test "a ditto mark is a missing heading, or a row of its own, and blank lines don't count as rows" {
  text = "\u{feff}{each("", ";\n \n")}\";Found\n\n" + "a;yes\n".repeat(8) + "\""
  sheet = parse(text)
  expect headings_in(text) == sheet.names
  expect sheet.names == ["Column 1", "Found"] and sheet.rows.size == 9
  expect sheet.quotes.dittos == [0, 9]
}

test "stray quotes are the reason given, even if they leave too few rows or too many cells" {
  end = each("\n", ",\n")
  text = "A,B,C\na,b,c\na,\"b,c\n" + "a,b,c\n".repeat(8) + "5\",b,c\n"
  expect complaint(text.replace("c\n", "c{end}")).starts_with("Row 2 has quotes")
}

test "a separator in another quoted cell doesn't make a line of a note look like a row" {
  sheet = parse("A,B,C\n\"a,b\",\"wet\nshell,tooth\",no\n" + "a,b,c\n".repeat(8))
  expect sheet.rows[0] == ["a,b", "wet\nshell,tooth", "no"]
}

test "a quoted cell that starts with a line break is misread, but not without a word" {
  sheet = parse("A,B\n1,\"\nwet\"\n" + "a,b\n".repeat(8))
  expect sheet.rows.size == 10 and sheet.quotes.dittos == [1]
}
