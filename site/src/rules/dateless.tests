// Slabs for the tests that start from codes.
import ./question { Row, Values }
import ./search { Smallest }
import ./slate { Slate }
import ./topic { Topic }

// Each of its columns is the table's column at that position.
pub fn slab_of(rows: [Row], columns: [Values], smallest: Smallest) -> Slate {
  Slate(rows, columns, List.filled_by(columns.size, column => Topic { column }), smallest)
}
