// Which rows are held back.
import random
import ./sheet { Sheet }

// One row in this many is held back.
pub type Spacing = Int where 2 <= it <= 10

pub data Draw { spacing: Spacing, seed: u32 }

// One row is drawn from each run of rows. The draw goes by position alone, so what a row says
// can't change it, and nor can rows that are added later.
pub fn Draw.holds_back(self, index: Size) -> Bool {
  var run = random.stream(@seed, index / @spacing)
  run.below(@spacing) == index % @spacing
}

// The table with its held-back rows left blank, which is all that a choice of outcome may go by.
pub fn Draw.masked(self, sheet: Sheet) -> Sheet {
  blank = List.filled(sheet.names.size, Text(""))
  rows = List.filled_by(sheet.rows.size, i => if @holds_back(i) { blank } else { sheet.rows[i] })
  Sheet { names: sheet.names, rows }
}

pub spec fn differ_only_in_held_back_rows(a: Sheet, b: Sheet, draw: Draw) -> Bool {
  a.names == b.names
    and a.rows.size == b.rows.size
    and every index in 0..a.rows.size { draw.holds_back(index) or a.rows[index] == b.rows[index] }
}
