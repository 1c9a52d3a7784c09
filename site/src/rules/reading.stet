// Chooses how a column is read: the kind of its cells, and the unit of its numbers.
import json { Json }
import ./cell { Kind, amount }
import ./units { Unit }

// What the person has said to take a column for.
pub table Reading | title: Str {
  automatic       | "Automatic"
  names           | "Names"
  numbers         | "Numbers"
}

pub Reading is Json

// A few stray words, such as "forgot", don't stop a column from being numbers.
pub fn kind_of(cells: [Text], unit: Unit?) -> Kind {
  claim result == :names or every other: Kind {
    readable(cells, other, unit) <= readable(cells, result, unit)
      and (Int(other) >= Int(result)
        or readable(cells, other, unit) < readable(cells, result, unit))
  }

  var best = Kind.names, most = 0
  for at, kind in Kind.all {
    invariant most == readable(cells, best, unit) and (best == :names or Int(best) < at)
    invariant every other: Kind {
      if Int(other) < at {
        readable(cells, other, unit) <= most
          and (best == :names or Int(other) >= Int(best) or readable(cells, other, unit) < most)
      }
    }

    count = cells.count(cell => amount(cell, kind, unit) is not none)
    if count > most { (best, most) = (kind, count) }
    if count == cells.size { break }
  }

  if most * 10 >= cells.size * 9 { best } else { :names }
}

// The decimal mark that reads more of the cells, however few that is.
pub fn kind_of_numbers(cells: [Text], unit: Unit?) -> Kind {
  with_points = cells.count(cell => amount(cell, :numbers, unit) is not none)
  with_commas = cells.count(cell => amount(cell, :comma_numbers, unit) is not none)
  if with_commas > with_points { :comma_numbers } else { :numbers }
}

pub spec fn readable(cells: [Text], kind: Kind, unit: Unit?) -> Int {
  cells.count(cell => amount(cell, kind, unit) is not none)
}

// It's settled before the decimal mark is, so that a number with another unit has no say in that.
pub fn unit_of(cells: [Text]) -> Unit? {
  if cells.all(cell => units.split(cell).1 is none) { return none }

  var found = List<Unit?>()
  for cell in cells {
    unit = units.split(cell).1
    if (amount(cell, :numbers, unit) else amount(cell, :comma_numbers, unit)) is not none {
      found.push(unit)
    }
  }

  units.prevailing(found)
}
