// Sets some rows aside, and makes a slab of the rest.
import ./column { Column }
import ./question { Row, Values }
import ./setup { Setup }
import ./sheet { Sheet }
import ./slate { Slate, Strike }

pub data Dig { columns: List<Column>, slab: Slate, held_back: List<Row> }

data Entry { index: Int, cells: List<Text> }

// Everything that shapes the slab is worked out after the rows have been set aside. That includes
// which columns are numbers, and which values there are to ask about.
pub fn Dig.new(sheet: Sheet, setup: Setup) -> Dig {
  // No row is lost, and none is counted twice.
  claim result.slab.rows.size + result.held_back.size == sheet.rows.size

  (kept, aside) = set_aside(sheet, setup)
  (columns, slab) = quarry(sheet.names, kept, setup)
  Dig { columns, slab, held_back: rows_of(aside, columns, setup) }
}

// Whatever the held-back rows say, the same strikes break the slate in the same places.
pub fn held_back_rows_never_matter(a: Sheet, b: Sheet, setup: Setup, strikes: [Strike]) -> Bool {
  proved require a.names == b.names and a.rows.size == b.rows.size
  proved require every index in 0..a.rows.size {
    setup.holds_back(index) or a.rows[index] == b.rows[index]
  }

  claim result

  proof same_entries(a.rows, b.rows, setup)
  (first, second) = (Dig(a, setup), Dig(b, setup))
  first.columns.map(column => column.labels) == second.columns.map(column => column.labels)
    and first.slab.after(strikes).pieces == second.slab.after(strikes).pieces
}

// A row with no outcome has nothing to teach, so it waits with the held-back ones.
fn is_in_slab(index: Size, cells: [Text], setup: Setup) -> Bool {
  not setup.holds_back(index) and setup.outcome_of(cells) is not none
}

// The rows that make the slab, and then the others.
fn set_aside(sheet: Sheet, setup: Setup) -> (List<Entry>, List<Entry>) {
  claim result.0 == slab_entries(sheet.rows, setup)
  claim result.0.size + result.1.size == sheet.rows.size

  var kept = List<Entry>(), aside = List<Entry>()
  for index, cells in sheet.rows {
    entry = Entry { index, cells }
    if is_in_slab(index, cells, setup) { kept.push(entry) } else { aside.push(entry) }
  }

  (kept, aside)
}

spec fn slab_entries(rows: [List<Text>], setup: Setup) -> [Entry] {
  cells = rows.last() else return []
  index = rows.size - 1
  slab_entries(rows[..index], setup)
    + if is_in_slab(index, cells, setup) { [Entry { index, cells }] } else { [] }
}

proof fn same_entries(a: [List<Text>], b: [List<Text>], setup: Setup) {
  require a.size == b.size,
    every index in 0..a.size { setup.holds_back(index) or a[index] == b[index] }
  claim slab_entries(a, setup) == slab_entries(b, setup)

  if a.size > 0 { same_entries(a[..a.size - 1], b[..b.size - 1], setup) }
}

fn quarry(names: [Text], kept: [Entry], setup: Setup) -> (List<Column>, Slate) {
  claim result.1.rows.size == kept.size

  columns = List.filled_by(names.size, at => Column(names[at], kept.map(entry => entry.cells[at])))
  slab = Slate(rows_of(kept, columns, setup), askable(columns, setup), setup.smallest)
  (columns, slab)
}

fn askable(columns: [Column], setup: Setup) -> List<Values> {
  List.filled_by(columns.size, at => {
    if at == setup.outcome or setup.ignored.has(at) { Values.ignored } else { columns[at].values() }
  })
}

fn rows_of(found: [Entry], columns: [Column], setup: Setup) -> List<Row> {
  found.map(entry => Row {
    index: entry.index,
    answers: List.filled_by(columns.size, at => columns[at].code(entry.cells[at])),
    outcome: setup.outcome_of(entry.cells),
  })
}
