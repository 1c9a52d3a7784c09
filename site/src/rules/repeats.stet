// Finds the rows that repeat another.
import unicode

// What a row is compared by. The spaces around its cells went when the table was read.
pub fn likeness(cells: [Text]) -> List<Text> { cells.map(cell => unicode.lower(cell)) }

// Three rows alike make two.
pub fn extra_copies(rows: [List<Text>]) -> Int {
  var seen = Set<List<Text>>(), count = 0
  for cells in rows {
    if not seen.put(likeness(cells)) { count += 1 }
  }

  count
}
