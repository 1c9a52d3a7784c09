// The rows of one piece, as a table.
import fields
import unicode
import extra/data_table { DataTable, Query }
import widgets/dialog
import ../pouring
import ../rules/slate { Piece }
import ../work

data Line { index: Int, is_held_back: Bool }
Line is fields.Fields

// The held-back rows are only in a piece once they've been poured.
fn lines_in(piece: Piece) -> List<Line> {
  var lines = work.slate.rows_in(piece).map(row => Line { index: row.index, is_held_back: false })
  for row in work.dig.held_back {
    if pouring.phase == :landed and piece.holds(row) {
      lines.push(Line { index: row.index, is_held_back: true })
    }
  }

  lines.sorted_by(line => line.index)
}

// A column of the table goes by its position.
fn headings() -> List<data_table.Column> {
  var columns: List<data_table.Column> = [data_table.column("row", "Row")]
  for at, column in work.dig.codebook.by_heading {
    columns.push(data_table.column("{at}", column.name, numeric: column.kind != :names))
  }

  columns
}

// The table part can only sort fields that are known when the page is built, so this does a
// server's job for it.
fn answer(query: Query, lines: [Line]) -> data_table.ServerPage<Line> {
  sought = unicode.lower(query.search)
  var found = lines.filter(line => {
    written = unicode.lower(work.sheet.rows[line.index].join(" "))
    sought.words().all(word => written.contains(word))
  })

  order = query.order("row")
  if order.field.to_int() is some(at) { found = found.sorted_by(line => sort_key(line, at)) }
  if order.is_descending { found.reverse() }
  query.page_of(found)
}

fn sort_key(line: Line, at: Int) -> Text {
  cell = work.sheet.rows[line.index][at]
  if work.dig.codebook.by_heading[at].kind == :names { return unicode.lower(cell) }
  work.dig.codebook.by_heading[at].amount_of(cell).map(amount => amount.sort_key()) else ""
}

pub view RowsDialog(piece: Piece, on.close) {
  var query = Query {}
  live lines = lines_in(piece)
  live found = answer(@query, @lines)
  live columns = headings()
  live table = data_table.table(
    @found.rows,
    line => "{line.index}",
    @columns,
    @query,
    default_sort: "row",
    server_total: @found.total,
    on.query: @query = value,
  )

  <dialog.Dialog class="rows" aria-label="Rows in this piece" on.close={on.close()}>
    <header>
      <h2>"{@lines.size.with_noun("row", "rows")} in this piece"</h2>
      <button on.click={on.close()}>"Close"</button>
    </header>
    <DataTable table={@table} label="Rows" cards={false}>
      view cell(line, field) {
        if field.to_int() is some(at) {
          {work.sheet.rows[line.index][at]}
        } else {
          "{line.index + 1}"
          if line.is_held_back { <small>" held back"</small> }
        }
      }
    </DataTable>
  </dialog.Dialog>
}
