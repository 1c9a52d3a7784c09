// Slabs for the tests that start from codes.
import ./question { Row, Values }
import ./search { Smallest }
import ./slate { Slate }
import ./topic { Topic }

// Each of its columns is the table's column at that position.
pub fn slab_of(rows: [Row], values: [Values], smallest: Smallest) -> Slate {
  Slate(rows, values, List.filled_by(values.size, column => Topic { column }), smallest)
}
