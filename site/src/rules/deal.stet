// Deals a table's rows to the slab and the sieve, and leaves out any repeats that count once.
import ./repeats { Seen, are_copies, has_repeats }
import ./setup { Setup }
import ./sheet { Sheet }

// `index` is the row's position in the table.
pub data Entry { index: Int, cells: List<Text> }

// Each side is in the table's order.
pub data Deal { slab: List<Entry>, sieve: List<Entry> }

pub fn Deal.new(sheet: Sheet, setup: Setup) -> Deal {
  claim are_from(result.slab, true, sheet.rows, setup)
    and are_from(result.sieve, false, sheet.rows, setup)
  claim if not setup.counts_repeats_once or not has_repeats(sheet.rows) {
    result == set_aside(sheet, setup)
  }

  claim if setup.counts_repeats_once {
    every cells in sheet.rows {
      copies_in(result.slab, cells) + copies_in(result.sieve, cells) == 1
    }
  }

  claim if setup.counts_repeats_once {
    every index, cells in sheet.rows {
      belongs = setup.puts_in_slab(index, cells)
      (every entry in result.slab {
        if belongs and are_copies(entry.cells, cells) { entry.index <= index }
      })
        and every entry in result.sieve {
          if are_copies(entry.cells, cells) { not belongs and entry.index <= index }
        }
    }
  }

  // The sieve has no say in which rows the slab keeps.
  claim result.slab
    == if setup.counts_repeats_once {
      without_copies(slab_entries(sheet.rows, setup))
    } else {
      slab_entries(sheet.rows, setup)
    }

  all = set_aside(sheet, setup)
  if not setup.counts_repeats_once { return all }

  // The slab's rows go first, so a row with copies on both sides stays in the slab. If a held-back
  // copy could take it away, what that copy said would move the cracks.
  var seen = Seen()
  in_slab = first_copies(all.slab, edit seen)
  spec slab_seen = seen
  in_sieve = first_copies(all.sieve, edit seen)

  // Each row of the table is an entry on its own side.
  prove every index, cells in sheet.rows {
    if setup.puts_in_slab(index, cells) {
      all.slab.has(Entry { index, cells }) and has_copy(all.slab, cells)
    } else {
      all.sieve.has(Entry { index, cells }) and has_copy(all.sieve, cells)
    }
  }

  // Each entry that's left is the first copy on its side, and the sieve's have none in the slab.
  prove every entry in in_slab {
    every other in all.slab {
      if are_copies(entry.cells, other.cells) { entry.index <= other.index }
    }
  }

  prove every entry in in_sieve {
    every other in all.sieve {
      if are_copies(entry.cells, other.cells) { entry.index <= other.index }
    }
  }

  prove every entry in in_sieve {
    every other in all.slab { not are_copies(entry.cells, other.cells) }
  }

  // With no repeats, every entry is a first copy.
  prove if not has_repeats(sheet.rows) { in_slab == all.slab and in_sieve == all.sieve } by {
    prove every a, first in sheet.rows {
      every b, second in sheet.rows { a == b or not are_copies(first, second) }
    }

    prove in_slab == all.slab
    prove every entry in all.sieve { not has_copy(all.slab, entry.cells) }
    prove every entry in all.sieve { is_first(entry, all.sieve, slab_seen) }
  }

  Deal { slab: in_slab, sieve: in_sieve }
}

// Every row as it's written, with its repeats.
fn set_aside(sheet: Sheet, setup: Setup) -> Deal {
  claim result.slab == slab_entries(sheet.rows, setup)
  claim result.slab.size + result.sieve.size == sheet.rows.size
  claim are_dealt(result.slab, true, sheet.rows, setup)
    and are_dealt(result.sieve, false, sheet.rows, setup)
  claim are_in_order(result.slab) and are_in_order(result.sieve)

  var slab = List<Entry>(), sieve = List<Entry>()
  for index, cells in sheet.rows {
    entry = Entry { index, cells }
    if setup.puts_in_slab(index, cells) { slab.push(entry) } else { sieve.push(entry) }
  }

  Deal { slab, sieve }
}

// Whether the entries are just those rows that belong in the slab, or just those that don't.
spec fn are_dealt(entries: [Entry], to_slab: Bool, rows: [List<Text>], setup: Setup) -> Bool {
  are_from(entries, to_slab, rows, setup) and every index, cells in rows {
    if setup.puts_in_slab(index, cells) == to_slab {
      any entry in entries { entry.index == index }
    }
  }
}

spec fn are_from(entries: [Entry], to_slab: Bool, rows: [List<Text>], setup: Setup) -> Bool {
  every entry in entries {
    0 <= entry.index < rows.size
      and rows[entry.index] == entry.cells
      and setup.puts_in_slab(entry.index, entry.cells) == to_slab
  }
}

spec fn slab_entries(rows: [List<Text>], setup: Setup) -> [Entry] {
  cells = rows.last() else return []
  index = rows.size - 1
  slab_entries(rows[..index], setup)
    + if setup.puts_in_slab(index, cells) { [Entry { index, cells }] } else { [] }
}

// The tables may differ in size, and in every row that's held back or has no outcome.
pub spec fn have_the_same_slab(a: [List<Text>], b: [List<Text>], setup: Setup) -> Bool {
  is_slab_within(a, b, setup) and is_slab_within(b, a, setup)
}

spec fn is_slab_within(rows: [List<Text>], others: [List<Text>], setup: Setup) -> Bool {
  every index: Size {
    if index < rows.size and (index >= others.size or others[index] != rows[index]) {
      not setup.puts_in_slab(index, rows[index])
    }
  }
}

// The sieve has no say in the slab's entries.
pub proof fn same_entries(a: [List<Text>], b: [List<Text>], setup: Setup) {
  require have_the_same_slab(a, b, setup)
  claim slab_entries(a, setup) == slab_entries(b, setup)
  decreases a.size + b.size

  last = max(a.size, b.size) - 1
  if last >= 0 {
    same_entries(a[..min(a.size, last)], b[..min(b.size, last)], setup)
  }
}

// The entries that are like none before them, and like none that was seen already.
fn first_copies(entries: [Entry], edit seen: Seen) -> List<Entry> {
  proved require are_in_order(entries)
  claim every cells: List<Text> {
    seen.has(cells) == ((old seen).has(cells) or has_copy(entries, cells))
  }

  claim every cells: List<Text> {
    copies_in(result, cells) == Int(has_copy(entries, cells) and not (old seen).has(cells))
  }

  claim every first in result { is_first(first, entries, old seen) }
  claim if every entry in entries { is_first(entry, entries, old seen) } { result == entries }
  claim if every cells: List<Text> { not (old seen).has(cells) } {
    result == without_copies(entries)
  }

  var firsts = List<Entry>()
  for done, entry in entries {
    invariant every cells: List<Text> {
      seen.has(cells) == ((old seen).has(cells) or has_copy(entries[..done], cells))
    }

    invariant every cells: List<Text> {
      copies_in(firsts, cells) == Int(seen.has(cells) and not (old seen).has(cells))
    }

    if seen.add(entry.cells) { firsts.push(entry) }
  }

  firsts
}

spec fn without_copies(entries: [Entry]) -> [Entry] {
  last = entries.last() else return []
  earlier = entries[..entries.size - 1]
  without_copies(earlier) + if has_copy(earlier, last.cells) { [] } else { [last] }
}

spec fn is_first(entry: Entry, entries: [Entry], seen: Seen) -> Bool {
  entries.has(entry) and not seen.has(entry.cells) and every other in entries {
    if are_copies(other.cells, entry.cells) { entry.index <= other.index }
  }
}

spec fn are_in_order(entries: [Entry]) -> Bool {
  every later in 0..entries.size {
    every earlier in 0..later { entries[earlier].index < entries[later].index }
  }
}

spec fn has_copy(entries: [Entry], cells: [Text]) -> Bool {
  any entry in entries { are_copies(entry.cells, cells) }
}

pub spec fn copies_in(entries: [Entry], cells: [Text]) -> Int {
  entries.count(entry => are_copies(entry.cells, cells))
}
