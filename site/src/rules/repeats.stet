// Finds the rows that repeat another.
import unicode

// The spaces around a cell went when the table was read.
pub spec fn are_copies(a: [Text], b: [Text]) -> Bool {
  a.size == b.size and every at in 0..a.size { unicode.lowered(a[at]) == unicode.lowered(b[at]) }
}

spec fn is_extra_copy(rows: [List<Text>], index: Int) -> Bool {
  0 <= index < rows.size and any earlier in 0..index { are_copies(rows[earlier], rows[index]) }
}

pub spec fn has_repeats(rows: [List<Text>]) -> Bool {
  any a, first in rows {
    any b, second in rows { a != b and are_copies(first, second) }
  }
}

// The different rows so far, in small letters.
pub type Seen { rows: Set<List<Text>> }
  claim every row in @rows {
    every cell in row { unicode.lowered(cell) == cell }
  }

pub fn Seen.new() -> Seen { Seen { rows: Set() } }

pub spec fn Seen.has(self, cells: [Text]) -> Bool {
  any row in @rows { are_copies(row, cells) }
}

pub fn Seen.contains(self, cells: [Text]) -> Bool {
  claim result == @has(cells)

  @rows.has(cells.map(cell => unicode.lower(cell)))
}

// Returns false if the row repeats one that was seen.
pub fn Seen.add(edit self, cells: [Text]) -> Bool {
  claim result == not (old self).has(cells)
  claim every other: List<Text> {
    @has(other) == ((old self).has(other) or are_copies(cells, other))
  }

  @rows.put(cells.map(cell => unicode.lower(cell)))
}

// Three rows alike make two.
pub fn extra_copies(rows: [List<Text>]) -> Int {
  claim result == range_list(0, rows.size).count(index => is_extra_copy(rows, index))
  claim (result > 0) == has_repeats(rows)

  var seen = Seen(), count = 0
  for done, cells in rows {
    invariant every other: List<Text> {
      seen.has(other) == any at in 0..done { are_copies(rows[at], other) }
    }

    if not seen.add(cells) { count += 1 }
  }

  count
}
