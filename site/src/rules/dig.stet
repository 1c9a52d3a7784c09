// Makes a slab and a sieve of a table. deal.stet parts the rows, and codebook.stet reads them.
import ./codebook { Codebook, is_offered }
import ./deal { Deal, copies_in, have_the_same_slab, same_entries }
import ./question { Row, Values }
import ./repeats { are_copies, has_repeats }
import ./setup { Setup }
import ./sheet { Sheet }
import ./slate { Slate, Strike }
import ./topic { Topic }

pub type Dig {
  pub readonly codebook: Codebook,
  pub readonly slab: Slate,
  pub readonly held_back: List<Row>,
}
  claim @slab.topics == @codebook.topics

// Everything that shapes the slab is worked out after the rows have been set aside. That includes
// which columns are numbers, and which values there are to ask about.
pub fn Dig.new(sheet: Sheet, setup: Setup) -> Dig {
  // Unless there are repeats to count once, no row is left out, and none is counted twice.
  claim if not setup.counts_repeats_once or not has_repeats(sheet.rows) {
    result.slab.rows.size + result.held_back.size == sheet.rows.size
      and every index in 0..sheet.rows.size {
        if setup.holds_back(index) or setup.outcome_of(sheet.rows[index]) is none {
          any row in result.held_back { row.index == index }
        } else {
          any row in result.slab.rows { row.index == index }
        }
      }
  }

  // If repeats count once, each different row is counted exactly once.
  claim if setup.counts_repeats_once {
    every cells in sheet.rows {
      copies_among(result.slab.rows, cells, sheet) + copies_among(result.held_back, cells, sheet)
        == 1
    }
  }

  // It's then only held back if none of its copies belongs in the slab, and it's the first copy on
  // its side.
  claim if setup.counts_repeats_once {
    every index, cells in sheet.rows {
      belongs = setup.puts_in_slab(index, cells)
      (every row in result.slab.rows {
        if belongs and is_copy_of(row, cells, sheet) { row.index <= index }
      })
        and every row in result.held_back {
          if is_copy_of(row, cells, sheet) { not belongs and row.index <= index }
        }
    }
  }

  // Each row has the answers and the outcome that the table gives it.
  claim result.codebook.by_heading.size == sheet.names.size
  claim every row in result.slab.rows { is_true_to(row, sheet, result, setup) }
  claim every row in result.held_back { is_true_to(row, sheet, result, setup) }

  // The slab starts whole, with the smallest piece that was chosen, and without any held-back row.
  claim result.slab.pieces.size == 1 and result.slab.smallest == setup.smallest
  claim every row in result.slab.rows {
    row.index >= 0 and not setup.holds_back(row.index) and row.outcome is not none
  }

  // Each column is a topic, and so are the month and the weekday of any dates but the outcome's.
  claim every topic: Topic {
    result.slab.topics.has(topic) == is_offered(topic, result.codebook.by_heading, setup)
  }

  // A column is read as Setup says, unless it's the outcome.
  claim every at, source in result.codebook.by_heading {
    at == setup.outcome or match setup.readings.get(at) {
      some(:names) => source.kind == :names
      some(:numbers) => source.kind is :numbers | :comma_numbers
      else => true
    }
  }

  // It can be asked about every topic but the outcome and the unticked ones, and about every
  // answer that its rows give there.
  claim every at, topic in result.slab.topics {
    result.slab.values[at]
      == if is_off_limits(topic, setup) {
        Values.ignored
      } else {
        result.codebook.by_topic[at].values()
      }
  }

  claim every row in result.slab.rows { result.codebook.has_labels_for(sheet.rows[row.index]) }

  // Whether names are grouped goes by the slab's own answers, without its blanks.
  claim every at, values in result.slab.values {
    if values is :named(_, answers) {
      answers == result.slab.rows.count(row => row.answer(at) is not none)
    }
  }

  deal = Deal(sheet, setup)
  codebook = Codebook(sheet.names, deal.slab, setup)
  slab = Slate(
    codebook.rows_of(deal.slab, setup),
    codebook.askable(setup),
    codebook.topics,
    setup.smallest,
  )
  held_back = codebook.rows_of(deal.sieve, setup)
  prove every i, entry in deal.slab {
    slab.rows[i].index == entry.index and identical(sheet.rows[entry.index], entry.cells)
  }

  prove every cells in sheet.rows {
    copies_among(slab.rows, cells, sheet) == copies_in(deal.slab, cells)
  }

  prove every cells in sheet.rows {
    copies_among(held_back, cells, sheet) == copies_in(deal.sieve, cells)
  }

  Dig { codebook, slab, held_back }
}

spec fn is_copy_of(row: Row, cells: [Text], sheet: Sheet) -> Bool {
  sheet.rows.get(row.index) is some(own) and are_copies(own, cells)
}

spec fn copies_among(rows: [Row], cells: [Text], sheet: Sheet) -> Int {
  rows.count(row => is_copy_of(row, cells, sheet))
}

spec fn is_true_to(row: Row, sheet: Sheet, dig: Dig, setup: Setup) -> Bool {
  cells = sheet.rows.get(row.index) else return false
  row.outcome == setup.outcome_of(cells)
    and cells.size == dig.codebook.by_heading.size
    and dig.codebook.are_answers_to(cells, row.answers)
}

spec fn is_off_limits(topic: Topic, setup: Setup) -> Bool {
  column = topic.column
  column == setup.outcome or match topic.part {
    :whole => setup.ignored.has(column)
    :month => if setup.ignored_months is some(months) {
      months.has(column)
    } else {
      setup.ignored.has(column)
    }
    :weekday => not setup.asked_weekdays.has(column)
  }
}

// Whatever is struck, no crack asks about the outcome or an unticked topic, even if it's named.
pub proof fn no_crack_is_off_limits(sheet: Sheet, setup: Setup, strikes: [Strike]) {
  claim if Dig(sheet, setup) returns dig and dig.slab.after(strikes) returns slate {
    every piece in slate.pieces {
      if piece.crack is some(crack) {
        slate.topics.get(crack.question.topic_index) is some(topic)
          and not is_off_limits(topic, setup)
      }
    }
  }
}

// However many rows are in the sieve, and whatever they say, each column is read the same way,
// the same questions can be asked, and the same strikes break the slate in the same places.
pub proof fn held_back_rows_never_matter(a: Sheet, b: Sheet, setup: Setup, strikes: [Strike]) {
  require a.names == b.names and have_the_same_slab(a.rows, b.rows, setup)
  claim if Dig(a, setup) returns first and Dig(b, setup) returns second {
    identical(first.codebook, second.codebook)
      and first.slab.topics == second.slab.topics
      and first.slab.values == second.slab.values
      and if first.slab.after(strikes) returns one and second.slab.after(strikes) returns other {
        one.pieces == other.pieces
      }
  }

  same_entries(a.rows, b.rows, setup)
}

// If no row repeats another, counting repeats once changes nothing.
pub proof fn the_tick_only_matters_to_repeats(sheet: Sheet, setup: Setup) {
  require not has_repeats(sheet.rows)
  claim if Dig(sheet, Setup { ..setup, counts_repeats_once: true }) returns on
      and Dig(sheet, Setup { ..setup, counts_repeats_once: false }) returns off {
    identical(on, off)
  }

  (ticked, unticked) =
    (Setup { ..setup, counts_repeats_once: true }, Setup { ..setup, counts_repeats_once: false })
  prove if Deal(sheet, ticked) returns on and Deal(sheet, unticked) returns off {
    identical(on, off)
  }
}
