// Sets some rows aside, and makes a slab of the rest.
import ./column { Column, Kind }
import ./question { Row, Values }
import ./setup { Setup, have_the_same_slab }
import ./sheet { Sheet }
import ./slate { Slate, Strike }
import ./topic { Topic }
import ./units { Unit }

pub data Dig { columns: List<Column>, slab: Slate, held_back: List<Row> }

data Entry { index: Int, cells: List<Text> }

// Everything that shapes the slab is worked out after the rows have been set aside. That includes
// which columns are numbers, and which values there are to ask about.
pub fn Dig.new(sheet: Sheet, setup: Setup) -> Dig {
  // No row is lost, and none is counted twice.
  claim result.slab.rows.size + result.held_back.size == sheet.rows.size
  claim every index in 0..sheet.rows.size {
    if setup.holds_back(index) or setup.outcome_of(sheet.rows[index]) is none {
      any row in result.held_back { row.index == index }
    } else {
      any row in result.slab.rows { row.index == index }
    }
  }

  // Each row has the answers and the outcome that the table gives it.
  claim result.columns.size == sheet.names.size
  claim every row in result.slab.rows { is_true_to(row, sheet, result.columns, setup) }
  claim every row in result.held_back { is_true_to(row, sheet, result.columns, setup) }

  // The slab starts whole, with the smallest piece that was chosen, and without any held-back row.
  claim result.slab.pieces.size == 1 and result.slab.smallest == setup.smallest
  claim every row in result.slab.rows {
    row.index >= 0 and not setup.holds_back(row.index) and row.outcome is not none
  }

  // It can be asked about every column but the outcome and the unticked ones, and about every
  // answer that its rows give there.
  claim result.slab.columns.size == sheet.names.size
  claim every at, values in result.slab.columns {
    values == if is_off_limits(at, setup) { Values.ignored } else { result.columns[at].values() }
  }

  claim every row in result.slab.rows {
    every at, column in result.columns {
      column.is_blank(sheet.rows[row.index][at]) or column.has_label_for(sheet.rows[row.index][at])
    }
  }

  // Whether names are grouped goes by the slab's own answers, without its blanks.
  claim every at, values in result.slab.columns {
    if values is :named(_, answers) {
      answers == result.slab.rows.count(row => row.answer(at) is not none)
    }
  }

  (kept, aside) = set_aside(sheet, setup)
  (columns, slab) = quarry(sheet.names, kept, setup)
  Dig { columns, slab, held_back: rows_of(aside, columns, setup) }
}

spec fn is_true_to(row: Row, sheet: Sheet, columns: [Column], setup: Setup) -> Bool {
  cells = sheet.rows.get(row.index) else return false
  row.outcome == setup.outcome_of(cells)
    and cells.size == columns.size
    and every at, column in columns { row.answer(at) == column.code(cells[at]) }
}

spec fn is_off_limits(column: Int, setup: Setup) -> Bool {
  column == setup.outcome or any unticked in setup.ignored { unticked == column }
}

// Whatever is struck, no crack asks about the outcome or an unticked column, even if it's named.
pub proof fn no_crack_is_off_limits(sheet: Sheet, setup: Setup, strikes: [Strike]) {
  claim if Dig(sheet, setup) returns dig and dig.slab.after(strikes) returns slate {
    every piece in slate.pieces {
      if piece.crack is some(crack) { not is_off_limits(crack.question.column, setup) }
    }
  }
}

// However many rows are in the sieve, and whatever they say, each column is read the same way,
// the same questions can be asked, and the same strikes break the slate in the same places.
pub fn held_back_rows_never_matter(a: Sheet, b: Sheet, setup: Setup, strikes: [Strike]) -> Bool {
  proved require a.names == b.names and have_the_same_slab(a.rows, b.rows, setup)
  claim result

  proof same_entries(a.rows, b.rows, setup)
  (first, second) = (Dig(a, setup), Dig(b, setup))
  first.columns.map(reading) == second.columns.map(reading)
    and first.slab.columns == second.slab.columns
    and first.slab.after(strikes).pieces == second.slab.after(strikes).pieces
}

// A column's kind and its unit are all that decide what amount a cell stands for.
fn reading(column: Column) -> (Kind, Unit?, Bool, List<Text>, List<Text>) {
  (column.kind, column.unit, column.has_slashes, column.labels, column.unread)
}

// The rows that make the slab, and then the others.
fn set_aside(sheet: Sheet, setup: Setup) -> (List<Entry>, List<Entry>) {
  claim result.0 == slab_entries(sheet.rows, setup)
  claim result.0.size + result.1.size == sheet.rows.size
  claim are_dealt(result.0, true, sheet.rows, setup)
    and are_dealt(result.1, false, sheet.rows, setup)

  var kept = List<Entry>(), aside = List<Entry>()
  for index, cells in sheet.rows {
    entry = Entry { index, cells }
    if setup.puts_in_slab(index, cells) { kept.push(entry) } else { aside.push(entry) }
  }

  (kept, aside)
}

// Whether the entries are just those rows that belong in the slab, or just those that don't.
spec fn are_dealt(entries: [Entry], to_slab: Bool, rows: [List<Text>], setup: Setup) -> Bool {
  (every entry in entries {
    0 <= entry.index < rows.size
      and rows[entry.index] == entry.cells
      and setup.puts_in_slab(entry.index, entry.cells) == to_slab
  })
    and every index, cells in rows {
      if setup.puts_in_slab(index, cells) == to_slab {
        any entry in entries { entry.index == index }
      }
    }
}

spec fn slab_entries(rows: [List<Text>], setup: Setup) -> [Entry] {
  cells = rows.last() else return []
  index = rows.size - 1
  slab_entries(rows[..index], setup)
    + if setup.puts_in_slab(index, cells) { [Entry { index, cells }] } else { [] }
}

proof fn same_entries(a: [List<Text>], b: [List<Text>], setup: Setup) {
  require have_the_same_slab(a, b, setup)
  claim slab_entries(a, setup) == slab_entries(b, setup)
  decreases a.size + b.size

  last = max(a.size, b.size) - 1
  if last >= 0 {
    same_entries(a[..min(a.size, last)], b[..min(b.size, last)], setup)
  }
}

fn quarry(names: [Text], kept: [Entry], setup: Setup) -> (List<Column>, Slate) {
  claim result.0.size == names.size and are_coded(result.1.rows, kept, result.0, setup)
  claim every entry in kept {
    every at, column in result.0 {
      entry.cells.get(at) is some(cell) and (column.is_blank(cell) or column.has_label_for(cell))
    }
  }

  claim every at, column in result.0 {
    if column.values() is :named(_, answers) {
      answers == result.1.rows.count(row => row.answer(at) is not none)
    }
  }

  columns = List.filled_by(names.size, at => {
    Column(names[at], kept.map(entry => entry.cells[at]), setup.reading_of(at))
  })

  topics = List.filled_by(names.size, column => Topic { column })
  slab = Slate(rows_of(kept, columns, setup), askable(columns, setup), topics, setup.smallest)
  (columns, slab)
}

fn askable(columns: [Column], setup: Setup) -> List<Values> {
  List.filled_by(columns.size, at => {
    if at == setup.outcome or setup.ignored.has(at) { Values.ignored } else { columns[at].values() }
  })
}

fn rows_of(found: [Entry], columns: [Column], setup: Setup) -> List<Row> {
  claim are_coded(result, found, columns, setup)

  found.map(entry => Row {
    index: entry.index,
    answers: List.filled_by(columns.size, at => columns[at].code(entry.cells[at])),
    outcome: setup.outcome_of(entry.cells),
  })
}

spec fn are_coded(rows: [Row], entries: [Entry], columns: [Column], setup: Setup) -> Bool {
  rows.size == entries.size and every i, entry in entries {
    rows[i].index == entry.index
      and rows[i].outcome == setup.outcome_of(entry.cells)
      and every at, column in columns {
        entry.cells.get(at) is some(cell) and rows[i].answer(at) == column.code(cell)
      }
  }
}
