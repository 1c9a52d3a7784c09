// How far the rows that were drawn are a fair test. One with a copy in the slab isn't new to it.
import ./repeats { Seen, are_copies }
import ./setup { Setup }

// `drawn` counts the rows with an outcome that the draw picks, as they're written, and `copied`
// those of them that have a copy in the slab.
pub data DrawnCopies { drawn: Int, copied: Int }

pub fn DrawnCopies.new(rows: [List<Text>], setup: Setup) -> DrawnCopies {
  claim result.drawn == range_list(0, rows.size).count(index => is_drawn(rows, index, setup))
  claim result.copied == range_list(0, rows.size).count(index => is_copied(rows, index, setup))

  // It only finds no copies if the slab never saw any of those rows.
  claim (result.copied > 0) == any index in 0..rows.size { is_copied(rows, index, setup) }

  var slab = Seen()
  for index, cells in rows {
    invariant every other: List<Text> {
      slab.has(other) == any at in 0..index {
        setup.puts_in_slab(at, rows[at]) and are_copies(rows[at], other)
      }
    }

    if setup.puts_in_slab(index, cells) { _ = slab.add(cells) }
  }

  var drawn = 0, copied = 0
  for index, cells in rows {
    invariant copied == range_list(0, index).count(at => is_copied(rows, at, setup))

    if not setup.holds_back(index) or setup.outcome_of(cells) is none { continue }
    drawn += 1
    prove slab.has(cells) == is_copied(rows, index, setup)
    if slab.contains(cells) { copied += 1 }
  }

  DrawnCopies { drawn, copied }
}

spec fn is_drawn(rows: [List<Text>], index: Int, setup: Setup) -> Bool {
  0 <= index < rows.size and setup.holds_back(index) and setup.outcome_of(rows[index]) is not none
}

spec fn is_copied(rows: [List<Text>], index: Int, setup: Setup) -> Bool {
  is_drawn(rows, index, setup) and any at, cells in rows {
    setup.puts_in_slab(at, cells) and are_copies(cells, rows[index])
  }
}
