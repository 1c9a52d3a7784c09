// Sets some rows aside, and makes a slab of the rest.
import ./column { Column, Kind }
import ./deal { Deal, Entry, copies_in, same_entries }
import ./question { Code, Row, Values }
import ./repeats { are_alike, has_repeats }
import ./setup { Setup, have_the_same_slab }
import ./sheet { Sheet }
import ./slate { Slate, Strike, are_distinct }
import ./topic { Topic }
import ./units { Unit }

// `sources` has a column for each of the table's headings. `columns` has one for each of the slab's
// topics, so there a date is followed by its month and its weekday.
pub type Dig {
  pub readonly sources: List<Column>,
  pub readonly columns: List<Column>,
  pub readonly slab: Slate,
  pub readonly held_back: List<Row>,
}
  claim are_calendars(@columns, @slab.topics)

// Whether each topic has a column, and those of months and weekdays have no other names.
spec fn are_calendars(columns: [Column], topics: [Topic]) -> Bool {
  columns.size == topics.size
    and every at, topic in topics { topic.part == :whole or columns[at].is_calendar(topic.part) }
}

// Everything that shapes the slab is worked out after the rows have been set aside. That includes
// which columns are numbers, and which values there are to ask about.
pub fn Dig.new(sheet: Sheet, setup: Setup) -> Dig {
  // Unless there are repeats to count once, no row is left out, and none is counted twice.
  claim if not setup.counts_repeats_once or not has_repeats(sheet.rows) {
    result.slab.rows.size + result.held_back.size == sheet.rows.size
      and every index in 0..sheet.rows.size {
        if setup.holds_back(index) or setup.outcome_of(sheet.rows[index]) is none {
          any row in result.held_back { row.index == index }
        } else {
          any row in result.slab.rows { row.index == index }
        }
      }
  }

  // If repeats count once, each different row is counted exactly once.
  claim if setup.counts_repeats_once {
    every cells in sheet.rows {
      copies_among(result.slab.rows, cells, sheet) + copies_among(result.held_back, cells, sheet)
        == 1
    }
  }

  // It's then only held back if none of its copies belongs in the slab, and it's the first copy on
  // its side.
  claim if setup.counts_repeats_once {
    every index, cells in sheet.rows {
      belongs = setup.puts_in_slab(index, cells)
      (every row in result.slab.rows {
        if belongs and is_copy_of(row, cells, sheet) { row.index <= index }
      })
        and every row in result.held_back {
          if is_copy_of(row, cells, sheet) { not belongs and row.index <= index }
        }
    }
  }

  // Each row has the answers and the outcome that the table gives it.
  claim result.sources.size == sheet.names.size
  claim every row in result.slab.rows { is_true_to(row, sheet, result, setup) }
  claim every row in result.held_back { is_true_to(row, sheet, result, setup) }

  // The slab starts whole, with the smallest piece that was chosen, and without any held-back row.
  claim result.slab.pieces.size == 1 and result.slab.smallest == setup.smallest
  claim every row in result.slab.rows {
    row.index >= 0 and not setup.holds_back(row.index) and row.outcome is not none
  }

  // Each column is a topic, and so are the month and the weekday of any dates but the outcome's.
  claim every topic: Topic {
    result.slab.topics.has(topic) == is_offered(topic, result.sources, setup)
  }

  claim every at, topic in result.slab.topics {
    if topic.part == :whole { identical(result.columns[at], result.sources[topic.column]) }
  }

  // A column is read as Setup says, unless it's the outcome.
  claim every at, source in result.sources {
    at == setup.outcome or match setup.readings.get(at) {
      some(:names) => source.kind == :names
      some(:numbers) => source.kind is :numbers | :comma_numbers
      else => true
    }
  }

  // It can be asked about every topic but the outcome and the unticked ones, and about every
  // answer that its rows give there.
  claim every at, topic in result.slab.topics {
    result.slab.values[at]
      == if is_off_limits(topic, setup) { Values.ignored } else { result.columns[at].values() }
  }

  claim every row in result.slab.rows {
    has_labels_for(sheet.rows[row.index], result.sources, result.slab.topics, result.columns)
  }

  // Whether names are grouped goes by the slab's own answers, without its blanks.
  claim every at, values in result.slab.values {
    if values is :named(_, answers) {
      answers == result.slab.rows.count(row => row.answer(at) is not none)
    }
  }

  deal = Deal(sheet, setup)
  (sources, columns, slab) = quarry(sheet.names, deal.slab, setup)
  held_back = rows_of(deal.sieve, sources, slab.topics, columns, setup)
  prove every cells in sheet.rows {
    copies_among(slab.rows, cells, sheet) == copies_in(deal.slab, cells)
  }

  prove every cells in sheet.rows {
    copies_among(held_back, cells, sheet) == copies_in(deal.sieve, cells)
  }

  Dig { sources, columns, slab, held_back }
}

// The answers of a row that isn't in the table, read as the table's own are.
pub fn Dig.answers_to(self, cells: [Text]) -> List<Code?> {
  claim are_answers_to(cells, result, @sources, @slab.topics, @columns)

  coded(cells, @sources, @slab.topics, @columns)
}

spec fn is_copy_of(row: Row, cells: [Text], sheet: Sheet) -> Bool {
  sheet.rows.get(row.index) is some(own) and are_alike(own, cells)
}

spec fn copies_among(rows: [Row], cells: [Text], sheet: Sheet) -> Int {
  rows.count(row => is_copy_of(row, cells, sheet))
}

spec fn is_true_to(row: Row, sheet: Sheet, dig: Dig, setup: Setup) -> Bool {
  cells = sheet.rows.get(row.index) else return false
  row.outcome == setup.outcome_of(cells)
    and cells.size == dig.sources.size
    and are_answers_to(cells, row.answers, dig.sources, dig.slab.topics, dig.columns)
}

// A column's answer is the code of the row's own cell. A month or a weekday is that of the date in
// that cell.
spec fn are_answers_to(
  cells: [Text],
  answers: [Code?],
  sources: [Column],
  topics: [Topic],
  columns: [Column],
) -> Bool {
  answers.size == topics.size and columns.size == topics.size and every at, topic in topics {
    cells.get(topic.column) is some(cell)
      and sources.get(topic.column) is some(source)
      and if topic.part == :whole {
        answers[at] == columns[at].code(cell)
      } else {
        columns[at].stands_for(answers[at], topic.part, source.date_of(cell))
      }
  }
}

spec fn has_labels_for(
  cells: [Text],
  sources: [Column],
  topics: [Topic],
  columns: [Column],
) -> Bool {
  columns.size == topics.size and every at, topic in topics {
    if said(cells, topic, sources) is some(answer) {
      columns[at].is_blank(answer) or columns[at].has_label_for(answer)
    }
  }
}

// What a row's own cell says about a topic.
spec fn said(cells: [Text], topic: Topic, sources: [Column]) -> Text? {
  (try sources.get(topic.column)).answer(topic.part, try cells.get(topic.column))
}

spec fn is_offered(topic: Topic, sources: [Column], setup: Setup) -> Bool {
  source = sources.get(topic.column) else return false
  topic.part == :whole
    or (source.kind is :day_first_dates | :month_first_dates and topic.column != setup.outcome)
}

spec fn is_off_limits(topic: Topic, setup: Setup) -> Bool {
  column = topic.column
  column == setup.outcome or match topic.part {
    :whole => setup.ignored.has(column)
    :month => if setup.ignored_months is some(months) {
      months.has(column)
    } else {
      setup.ignored.has(column)
    }
    :weekday => not setup.asked_weekdays.has(column)
  }
}

// Whatever is struck, no crack asks about the outcome or an unticked topic, even if it's named.
pub proof fn no_crack_is_off_limits(sheet: Sheet, setup: Setup, strikes: [Strike]) {
  claim if Dig(sheet, setup) returns dig and dig.slab.after(strikes) returns slate {
    every piece in slate.pieces {
      if piece.crack is some(crack) {
        slate.topics.get(crack.question.topic_index) is some(topic)
          and not is_off_limits(topic, setup)
      }
    }
  }
}

// However many rows are in the sieve, and whatever they say, each column is read the same way,
// the same questions can be asked, and the same strikes break the slate in the same places.
pub fn held_back_rows_never_matter(a: Sheet, b: Sheet, setup: Setup, strikes: [Strike]) -> Bool {
  proved require a.names == b.names and have_the_same_slab(a.rows, b.rows, setup)
  claim result

  proof same_entries(a.rows, b.rows, setup)
  (first, second) = (Dig(a, setup), Dig(b, setup))
  first.sources.map(reading) == second.sources.map(reading)
    and first.columns.map(reading) == second.columns.map(reading)
    and first.slab.topics == second.slab.topics
    and first.slab.values == second.slab.values
    and first.slab.after(strikes).pieces == second.slab.after(strikes).pieces
}

// If no row repeats another, counting repeats once changes nothing.
pub proof fn the_tick_only_matters_to_repeats(sheet: Sheet, setup: Setup) {
  require not has_repeats(sheet.rows)
  claim if Dig(sheet, Setup { ..setup, counts_repeats_once: true }) returns on
      and Dig(sheet, Setup { ..setup, counts_repeats_once: false }) returns off {
    identical(on, off)
  }

  (ticked, unticked) =
    (Setup { ..setup, counts_repeats_once: true }, Setup { ..setup, counts_repeats_once: false })
  prove if Deal(sheet, ticked) returns on and Deal(sheet, unticked) returns off {
    identical(on, off)
  }
}

// A column's kind and its unit are all that decide what amount a cell stands for.
fn reading(column: Column) -> (Kind, Unit?, Bool, List<Text>, List<Text>) {
  (column.kind, column.unit, column.has_slashes, column.labels, column.unread)
}

// It gives a dig's sources, its columns and its slab.
fn quarry(names: [Text], kept: [Entry], setup: Setup) -> (List<Column>, List<Column>, Slate) {
  claim result.0.size == names.size and are_calendars(result.1, result.2.topics)
  claim are_coded(result.2.rows, kept, result.0, result.2.topics, result.1, setup)
  claim every entry in kept {
    has_labels_for(entry.cells, result.0, result.2.topics, result.1)
  }

  claim every at, column in result.1 {
    if column.values() is :named(_, answers) {
      answers == result.2.rows.count(row => row.answer(at) is not none)
    }
  }

  sources =
    List.filled_by(names.size, at => Column(names[at], cells_at(at, kept), setup.reading_of(at)))
  topics = offered(sources, setup)
  columns = topics.map(topic => column_for(topic, sources[topic.column], kept))
  rows = rows_of(kept, sources, topics, columns, setup)

  // A row has an answer just if its cell has a name, or a date to take one from.
  prove every at, column in columns {
    if column.values() is :named(_, answers) {
      answers == rows.count(row => row.answer(at) is not none)
    }
  } by {
    spec topic = topics[at]
    spec source = sources[topic.column]
    if column.values() is :named(_, answers) {
      if topic.part == :whole {
        prove answers == kept.count(
          entry => entry.cells.get(topic.column) is some(cell) and not source.is_blank(cell)
        )
        prove every i, entry in kept {
          (rows[i].answer(at) is not none)
            == (entry.cells.get(topic.column) is some(cell) and not source.is_blank(cell))
        }

        prove answers == rows.count(row => row.answer(at) is not none)
      } else {
        prove every i, entry in kept {
          (rows[i].answer(at) is not none)
            == (entry.cells.get(topic.column) is some(cell) and source.date_of(cell) is not none)
        }

        prove answers == rows.count(row => row.answer(at) is not none)
      }
    }
  }

  slab = Slate(rows, askable(topics, columns, setup), topics, setup.smallest)
  (sources, columns, slab)
}

fn cells_at(column: Int, kept: [Entry]) -> List<Text> { kept.map(entry => entry.cells[column]) }

// They're in the order that settles a tie.
fn offered(sources: [Column], setup: Setup) -> List<Topic> {
  claim every topic: Topic { result.has(topic) == is_offered(topic, sources, setup) }
  claim are_distinct(result)

  var topics = List<Topic>()
  for column, source in sources {
    topics.push(Topic { column })
    if column == setup.outcome or not source.kind.is_dates() { continue }
    topics.push(Topic { column, part: :month })
    topics.push(Topic { column, part: :weekday })
  }

  topics
}

fn column_for(topic: Topic, source: Column, kept: [Entry]) -> Column {
  claim if topic.part == :whole {
    identical(result, source)
  } else {
    result.is_calendar(topic.part)
  }

  claim if topic.part != :whole and result.values() is :named(_, answers) {
    answers == kept.count(
      entry => entry.cells.get(topic.column) is some(cell) and source.date_of(cell) is not none
    )
  }

  if topic.part == :whole { return source }
  source.by_calendar(topic.part, cells_at(topic.column, kept))
}

fn askable(topics: [Topic], columns: [Column], setup: Setup) -> List<Values> {
  List.filled_by(topics.size, at => {
    is_asked = topics[at].column != setup.outcome and setup.is_ticked(topics[at])
    if is_asked { columns[at].values() } else { Values.ignored }
  })
}

fn rows_of(
  found: [Entry],
  sources: [Column],
  topics: [Topic],
  columns: [Column],
  setup: Setup,
) -> List<Row> {
  proved require are_calendars(columns, topics)
  claim are_coded(result, found, sources, topics, columns, setup)

  found.map(entry => Row {
    index: entry.index,
    answers: coded(entry.cells, sources, topics, columns),
    outcome: setup.outcome_of(entry.cells),
  })
}

fn coded(cells: [Text], sources: [Column], topics: [Topic], columns: [Column]) -> List<Code?> {
  proved require are_calendars(columns, topics)
  claim are_answers_to(cells, result, sources, topics, columns)

  List.filled_by(topics.size, at => {
    Topic { column, part } = topics[at]
    columns[at].code_from(sources[column], part, cells[column])
  })
}

spec fn are_coded(
  rows: [Row],
  entries: [Entry],
  sources: [Column],
  topics: [Topic],
  columns: [Column],
  setup: Setup,
) -> Bool {
  rows.size == entries.size and every i, entry in entries {
    rows[i].index == entry.index
      and rows[i].outcome == setup.outcome_of(entry.cells)
      and are_answers_to(entry.cells, rows[i].answers, sources, topics, columns)
  }
}
