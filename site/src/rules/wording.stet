// Says in words what a crack asks, which rows a piece holds, and how many of them are successes.
import ./column { Column }
import ./dig { Dig }
import ./question { Code, Row }
import ./slate { Piece, Turn }
import ./tally { Tally }

// A list of names, or one phrase such as "over 1.4, up to 2.0".
pub data Answer { choices: List<Text>, says_not: Bool = false }

pub fn Answer.in_full(self) -> Text { @naming(@choices.size) }

// It gives this many of the choices, and counts the rest.
pub fn Answer.naming(self, shown: Size) -> Text {
  require shown <= @choices.size

  left_out = @choices.size - shown
  words = if left_out == 0 {
    either(@choices)
  } else if shown == 0 {
    "any of {left_out} names"
  } else {
    "{@choices[..shown].join(", ")} or {left_out} more"
  }

  if @says_not { "not {words}" } else { words }
}

// The answers on one topic that lead to a piece. It leaves out blanks, and is none if only they
// lead there.
fn answers(dig: Dig, piece: Piece, topic_index: Int, new_row: Row? = none) -> Answer? {
  turns = piece.route.filter(turn => turn.question.topic_index == topic_index)
  known = dig.codebook.by_topic[topic_index]

  // The last code stands for the values that the slab doesn't have.
  codes = List
    .filled_by(known.labels.size + 1, code => Code(code))
    .filter(code => turns.all(turn => turn.question.test.passes(code) == turn.says_yes))
  if codes.is_empty() { return none }
  if codes.size > known.labels.size { return Answer { choices: ["anything"] } }
  if known.kind != :names { return Answer { choices: [range_of(known, codes)] } }

  has_new_names = dig.held_back.any(row => row.answer(topic_index) == known.labels.size)
    or (new_row is some(row) and row.answer(topic_index) == known.labels.size)
  names_of(known, codes, has_new_names)
}

fn range_of(column: Column, codes: [Code]) -> Text {
  var parts = List<Text>()
  if codes[0] > 0 {
    word = if column.kind is :day_first_dates | :month_first_dates | :times {
      "after"
    } else {
      "over"
    }

    parts.push("{word} {column.labels[codes[0] - 1]}")
  }

  if column.labels.get(codes[codes.size - 1]) is some(limit) { parts.push("up to {limit}") }
  parts.join(", ")
}

fn names_of(column: Column, codes: [Code], has_new_names: Bool) -> Answer {
  names = codes.filter_map(code => column.labels.get(code))
  takes_new_names = codes.has(column.labels.size)
  if not takes_new_names or (1 <= names.size <= 3 and not has_new_names) {
    return Answer { choices: names }
  }

  Answer { choices: column.labels.filter(label => not names.has(label)), says_not: true }
}

fn either(names: [Text]) -> Text {
  last = names.size - 1
  if last == 0 { names[0] } else { "{names[..last].join(", ")} or {names[last]}" }
}

// The words on the way into a piece.
pub data Signpost { answer: Answer, takes_blanks: Bool }

pub fn signpost(dig: Dig, piece: Piece) -> Signpost? {
  turn = try piece.route.last()
  answer = answers(dig, piece, turn.question.topic_index)
    else return Signpost { answer: Answer { choices: ["blank"] }, takes_blanks: false }
  Signpost { answer, takes_blanks: turn.takes_blanks() }
}

// What a piece's rows have in common on one topic, such as "Rock: shale (or blank)". Blanks are
// only mentioned if the topic has some.
fn condition(dig: Dig, piece: Piece, topic_index: Int, new_row: Row?) -> Text {
  name = dig.codebook.by_topic[topic_index].name
  said = answers(dig, piece, topic_index, new_row) else return "{name}: blank"
  takes_blanks =
    piece.route.all(turn => turn.question.topic_index != topic_index or turn.takes_blanks())
  has_blanks = dig.slab.rows.any(row => row.answer(topic_index) is none)
    or dig.held_back.any(row => row.answer(topic_index) is none)
    or (new_row is some(row) and row.answer(topic_index) is none)
  "{name}: {said.in_full()}" + if takes_blanks and has_blanks { " (or blank)" } else { "" }
}

// There's one condition for each topic that was asked about on the way to the piece.
pub fn conditions(dig: Dig, piece: Piece, new_row: Row? = none) -> List<Text> {
  var said = List<Text>()
  for topic_index in Set.of(piece.route.map(turn => turn.question.topic_index)) {
    said.push(condition(dig, piece, topic_index, new_row))
  }

  said
}

// It's only 0% or 100% if that's exact.
pub fn percent(tally: Tally) -> Text {
  rounded = (tally.successes * 200 + tally.total()) / max(tally.total() * 2, 1)
  "{if tally.is_pure() { rounded } else { rounded.clamp(1, 99) }}%"
}

pub fn out_of(tally: Tally) -> Text {
  "{tally.successes.with_commas()} of {tally.total().with_commas()}"
}

// A heading that's a question already doesn't get a second mark.
pub fn as_question(column: Column) -> Text { "{column.name.strip_suffix("?") else column.name}?" }
