// A row that hasn't happened yet, and the fragment that it would land in.
import ./rules/question { Row }
import ./work

// The answers are kept by table and heading, so they last while the slate is cracked further.
var answers = Map<(Text, Int, Text), Text>()

fn key_of(column: Int) -> (Text, Int, Text) { (work.table_id, column, work.sheet.names[column]) }

// A name that the slab no longer has can't be shown in its list, so it counts as blank.
pub fn answer(column: Int) -> Text {
  given = @answers.get(key_of(column)) else return ""
  known = work.dig.codebook.by_heading[column]
  if known.kind != :names { return given }
  known.labels.get(known.code(given) else -1) else ""
}

pub fn set_answer(column: Int, text: Str) { @answers[key_of(column)] = text }

pub live row = Row {
  index: work.sheet.rows.size,
  answers: work.dig.codebook.answers_to(
    List.filled_by(work.dig.codebook.by_heading.size, at => Text(answer(at).trim()))
  ),
  outcome: none,
}

pub live fragment = work.slate.pieces[work.slate.landing(@row)]
