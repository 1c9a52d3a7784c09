// Makes columns from the slab's rows, and by those turns any row's cells into codes.
import ./calendar
import ./column { Column }
import ./deal { Entry }
import ./question { Code, Row, Values }
import ./setup { Setup }
import ./slate { are_distinct }
import ./topic { Topic }

// `by_heading` has the table's own columns, so it goes by a topic's `column`. `by_topic` has one
// for each of the `topics`, so it goes by a question's `topic_index`, and there a date is followed
// by its month and its weekday.
pub type Codebook {
  pub readonly by_heading: List<Column>,
  pub readonly topics: List<Topic>,
  pub readonly by_topic: List<Column>,
}
  claim @by_topic.size == @topics.size and are_distinct(@topics)
  // A topic has the table's own column, or else one with no names but months or weekdays.
  claim every at, topic in @topics {
    0 <= topic.column < @by_heading.size
      and if topic.part == :whole {
        identical(@by_topic[at], @by_heading[topic.column])
      } else {
        calendar.is_column_of(@by_topic[at], topic.part)
      }
  }

pub fn Codebook.new(names: [Text], entries: [Entry], setup: Setup) -> Codebook {
  claim result.by_heading.size == names.size
  claim every entry in entries { result.has_labels_for(entry.cells) }

  // A column of names counts the entries that aren't blank there.
  claim every at, topic in result.topics {
    if result.by_topic[at].values() is :named(_, answers) {
      answers == entries.count(entry => result.is_answered(topic, entry.cells))
    }
  }

  by_heading =
    List.filled_by(names.size, at => Column(names[at], cells_at(at, entries), setup.reading_of(at)))
  topics = offered(by_heading, setup)
  by_topic = topics.map(topic => column_for(topic, by_heading[topic.column], entries))
  Codebook { by_heading, topics, by_topic }
}

fn cells_at(column: Int, entries: [Entry]) -> List<Text> {
  entries.map(entry => entry.cells[column])
}

// They're in the order that settles a tie.
fn offered(by_heading: [Column], setup: Setup) -> List<Topic> {
  claim every topic: Topic { result.has(topic) == is_offered(topic, by_heading, setup) }
  claim are_distinct(result)

  var topics = List<Topic>()
  for column, source in by_heading {
    topics.push(Topic { column })
    if column == setup.outcome or not source.kind.is_dates() { continue }
    topics.push(Topic { column, part: :month })
    topics.push(Topic { column, part: :weekday })
  }

  topics
}

pub spec fn is_offered(topic: Topic, by_heading: [Column], setup: Setup) -> Bool {
  source = by_heading.get(topic.column) else return false
  topic.part == :whole
    or (source.kind is :day_first_dates | :month_first_dates and topic.column != setup.outcome)
}

fn column_for(topic: Topic, source: Column, entries: [Entry]) -> Column {
  claim if topic.part == :whole {
    identical(result, source)
  } else {
    calendar.is_column_of(result, topic.part)
  }

  claim if topic.part != :whole and result.values() is :named(_, answers) {
    answers == entries.count(
      entry => entry.cells.get(topic.column) is some(cell) and source.date_of(cell) is not none
    )
  }

  if topic.part == :whole { return source }
  calendar.column_of(source, topic.part, cells_at(topic.column, entries))
}

// What each topic holds, or that it's not to be asked about.
pub fn Codebook.askable(self, setup: Setup) -> List<Values> {
  List.filled_by(@topics.size, at => {
    is_asked = @topics[at].column != setup.outcome and setup.is_ticked(@topics[at])
    if is_asked { @by_topic[at].values() } else { Values.ignored }
  })
}

// Any row is read the same way, whether it's in the slab, in the sieve or new.
pub fn Codebook.answers_to(self, cells: [Text]) -> List<Code?> {
  claim @are_answers_to(cells, result)

  List.filled_by(@topics.size, at => {
    Topic { column, part } = @topics[at]
    calendar.code_in(@by_topic[at], @by_heading[column], part, cells[column])
  })
}

pub fn Codebook.rows_of(self, entries: [Entry], setup: Setup) -> List<Row> {
  claim result.size == entries.size and every i, entry in entries {
    result[i].index == entry.index
      and result[i].outcome == setup.outcome_of(entry.cells)
      and @are_answers_to(entry.cells, result[i].answers)
  }

  claim every at, topic in @topics {
    result.count(row => row.answer(at) is not none)
      == entries.count(entry => @is_answered(topic, entry.cells))
  }

  entries.map(entry => Row {
    index: entry.index,
    answers: @answers_to(entry.cells),
    outcome: setup.outcome_of(entry.cells),
  })
}

// A column's answer is the code of the row's own cell. A month or a weekday is that of the date in
// that cell.
pub spec fn Codebook.are_answers_to(self, cells: [Text], answers: [Code?]) -> Bool {
  answers.size == @topics.size and @by_topic.size == @topics.size and every at, topic in @topics {
    cells.get(topic.column) is some(cell)
      and @by_heading.get(topic.column) is some(source)
      and if topic.part == :whole {
        answers[at] == @by_topic[at].code(cell)
      } else {
        calendar.stands_for(answers[at], @by_topic[at], topic.part, source.date_of(cell))
      }
  }
}

// Whether a row's cell isn't blank, or for a month or a weekday, has a date to take one from.
spec fn Codebook.is_answered(self, topic: Topic, cells: [Text]) -> Bool {
  cells.get(topic.column) is some(cell)
    and @by_heading.get(topic.column) is some(source)
    and if topic.part == :whole {
      not source.is_blank(cell)
    } else {
      source.date_of(cell) is not none
    }
}

pub spec fn Codebook.has_labels_for(self, cells: [Text]) -> Bool {
  @by_topic.size == @topics.size and every at, topic in @topics {
    if @said(cells, topic) is some(answer) {
      @by_topic[at].is_blank(answer) or @by_topic[at].has_label_for(answer)
    }
  }
}

// What a row's own cell says about a topic.
spec fn Codebook.said(self, cells: [Text], topic: Topic) -> Text? {
  calendar.answer(try @by_heading.get(topic.column), topic.part, try cells.get(topic.column))
}
