// The rules against losing the person's table, of which the page may have the only copy.
// views/importer.stet follows the one for a new table, and saving.stet the one for two tabs.
import ./plan { OwnTable, Plan }
import ./rules/sheet as sheets

// Where a new table has come from.
pub type Source = file | typing

// What has been typed but not used. `base` is the table as it was when the typing began. Undo or
// another tab may have changed it since.
pub data Draft { text: Text, base: Text, was_declined: Bool = false }

// `lines` counts those that would go though the person didn't delete them. If the table
// `starts_over`, its cracks and its setup would go too.
pub data Loss { lines: Int, starts_over: Bool }

// What the person has to agree to before a table is taken. It's none if there's nothing to ask.
pub fn loss_from(table: OwnTable, source: Source, plan: Plan, draft: Draft?) -> Loss? {
  saved = plan.own?.text else ""
  starts_over = displaces(table, plan)
  lines = match source {
    :file => lines_missing([saved, draft?.text else saved], [table.text])
    :typing if starts_over => lines_missing([saved], [table.text])

    // The person deleted any line that was there when they began to type.
    :typing => lines_missing([saved], [draft?.base else saved, table.text])
  }

  if lines > 0 or starts_over { Loss { lines, starts_over } } else { none }
}

pub fn Loss.in_words(self) -> Text {
  var sentences = List<Text>()
  if @lines > 0 {
    sentences.push(
      "You would lose {@lines.with_noun("line", "lines")} that the new one doesn't have."
    )
  }

  if @starts_over {
    sentences.push("The headings differ, so your table's cracks and setup would go too.")
  }

  sentences.join(" ")
}

// Whether a table would be taken in place of one of the person's that has other headings.
fn displaces(table: OwnTable, plan: Plan) -> Bool {
  plan.own is not none
    and sheets.headings_in(table.text) is some(names)
    and not plan.has_headings(names)
    and plan.accepts(table)
}

// Each list has versions of one table. A line that's repeated counts each time.
fn lines_missing(before: [Str], after: [Str]) -> Int {
  kept = line_counts(after)
  line_counts(before).map((line, count) => max(count - (kept.get(line) else 0), 0)).sum()
}

// The most times that any of the versions has each line.
fn line_counts(versions: [Str]) -> Map<Text, Int> {
  var most = Map<Text, Int>()
  for version in versions {
    var counts = Map<Text, Int>()
    for line in version.replace("\r", "\n").lines() {
      if not line.is_blank() { counts.get_or_insert(line, 0) += 1 }
    }

    for line, count in counts { most[line] = max(most.get(line) else 0, count) }
  }

  most
}

// What a tab does with a step once a save of its own has failed. It no longer hears other tabs
// then, so it mustn't save over a table that one of them has changed.
pub type Course = save | withhold | follow(theirs: Plan)

// `shared_table` is the one that was saved until the failure, and `stored` is what's saved now,
// if that can be read.
pub fn course_for(plan: Plan, shared_table: OwnTable?, take stored: Plan?) -> Course {
  theirs = stored else return :save
  if theirs.own is none or theirs.own == shared_table { return :save }

  // With no rows of its own to lose, this tab can follow the other again.
  if plan.own == shared_table { :follow(theirs) } else { :withhold }
}
