// The choices that turn a table into a slab.
import json { Json }
import random
import ./search { Smallest }
import ./sheet { Sheet, Unusable, spelling }

// One row in this many is held back.
pub type Spacing = Int where 2 <= it <= 10

// `outcome` is a column, and `success` is the value in it that counts as one.
pub data Setup {
  outcome: Size,
  success: Text,
  smallest: Smallest,
  ignored: List<Int> = [],
  spacing: Spacing = 4,
  seed: u32 = 1,
}

pub Setup is Json

// One row is drawn from each run of rows. The draw goes by position alone, so what a row says
// can't change it, and nor can rows that are added later.
pub fn Setup.holds_back(self, index: Size) -> Bool {
  var draw = random.stream(@seed, index / @spacing)
  draw.below(@spacing) == index % @spacing
}

pub fn Setup.outcome_of(self, cells: [Text]) -> Bool? {
  try meaning(try cells.get(@outcome)) == @success
}

// The usual ways to write yes count as one value, and so do those for no.
fn meaning(cell: Str) -> Text? {
  word = try spelling(cell)
  match word {
    "y" | "true" => "yes"
    "n" | "false" => "no"
    else => word
  }
}

const most_outcomes = 6

// A column's values, with the likeliest success first. It's empty if the column can't be an
// outcome.
pub fn outcomes_in(sheet: Sheet, column: Int) -> List<Text> {
  var values = List<Text>()
  for cells in sheet.rows {
    value = meaning(cells[column]) else continue
    if not values.has(value) { values.push(value) }
    if values.size > most_outcomes { return [] }
  }

  if values.size < 2 { return [] }
  values.sorted_by(value => (not sounds_good(value), value[..]))
}

fn sounds_good(value: Str) -> Bool { value is "yes" | "1" | "success" | "win" | "won" | "pass" }

// The outcome is the last column that looks most like a yes or a no.
pub fn suggest(sheet: Sheet) -> Setup {
  var best: Setup? = none, best_fit = 0
  for column in 0..sheet.names.size {
    values = outcomes_in(sheet, column)
    success = values.first() else continue
    fit = 1 + Int(values.size == 2) + 2 * Int(sounds_good(success) and values.size <= 3)
    if fit < best_fit { continue }
    best = Setup { outcome: column, success, smallest: max(sheet.rows.size / 32, 2) }
    best_fit = fit
  }

  best else fail Unusable { reason: "None of those columns has a yes-or-no answer to look for." }
}

// Whether a setup that was made for another table, or saved earlier, can be used with this one.
pub fn Setup.suits(self, sheet: Sheet) -> Bool {
  @outcome < sheet.names.size and outcomes_in(sheet, @outcome).has(@success)
}
