// The units that numbers are written with, such as m, °C or km/h.
import unicode

// A unit is compared by its letters in lower case, without a plural's s.
pub type Unit = Text

// What comes before a cell's unit, and that unit. If it has none, that's the whole cell.
pub fn split(cell: Str) -> (Str, Unit?) {
  (before, written) = unicode.split_suffix_where(cell, c => c is '°' | '/' or unicode.is_letter(c))
  if written.is_empty() or written.starts_with("/") { return (cell, none) }
  if not before.bytes.any(byte => byte.is_digit()) { return (cell, none) }
  word = unicode.fold_simple(written)
  if word is "am" | "pm" { return (cell, none) }
  (unicode.trim(before), singular(word))
}

// The s of ms or km/s isn't a plural's.
fn singular(word: Str) -> Unit {
  stem = word.strip_suffix("s") else return word
  (_, letters) = unicode.split_suffix_where(stem, unicode.is_letter)
  if letters.char_count() >= 2 { stem } else { word }
}

// A column's unit, given that of each of its numbers, which is none for a bare one.
pub fn prevailing(units: [Unit?]) -> Unit? {
  claim (result is none) == (units.count(unit => unit is none) * 10 >= units.size * 9)

  // It's the commonest, and a tie goes to the one that comes first.
  claim if result is not none {
    any first in 0..units.size {
      units[first] == result and every at, other in units {
        if other is not none {
          uses(units, other) <= uses(units, result)
            and (at >= first or uses(units, other) < uses(units, result))
        }
      }
    }
  }

  if units.count(unit => unit is none) * 10 >= units.size * 9 { return none }
  var counts = Map<Unit?, Int>()
  for done, unit in units {
    invariant every known: Unit? { (counts.get(known) else 0) == uses(units[..done], known) }

    counts.get_or_insert(unit, 0) += 1
  }

  var commonest: Unit? = none, most = 0
  for done, unit in units {
    invariant if commonest is none { most == 0 } else { most == uses(units, commonest) }
    invariant every other in units[..done] {
      other is none or (commonest is not none and uses(units, other) <= most)
    }

    invariant commonest is none or any first in 0..done {
      units[first] == commonest
        and every other in units[..first] { other is none or uses(units, other) < most }
    }

    if unit is not none and counts[unit] > most { (commonest, most) = (unit, counts[unit]) }
  }

  commonest
}

spec fn uses(units: [Unit?], unit: Unit?) -> Int { units.count(other => other == unit) }
