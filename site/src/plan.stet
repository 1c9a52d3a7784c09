// The choices that are saved. The slate is worked out from these, so it always fits them.
import json { Json }
import ./rules/draw { differ_only_in_held_back_rows }
import ./rules/setup { Goal, Setup }
import ./rules/sheet as sheets { Sheet }
import ./rules/slate { Strike }
import ./rules/suggestion

// How far the work on one table has got. It has no setup until the person changes something, and
// until then it has the usual one for its goal. A sample has no goal, and nor has a table that an
// earlier version saved, so theirs is suggested.
pub data Progress { setup: Setup? = none, goal: Goal? = none, strikes: List<Strike> = [] }
pub Progress is Json

pub fn Progress.setup_for(self, sheet: Sheet) -> Setup? {
  claim if result is some(found) { found.outcome < sheet.names.size }

  // A setup that was chosen is used as it is, unless it's for a table with more columns.
  claim if @setup is some(chosen) and chosen.outcome < sheet.names.size { result == chosen }

  if @setup is some(setup) and setup.outcome < sheet.names.size { return setup }
  if @goal is some(goal) and goal.outcome < sheet.names.size {
    return suggestion.usual_setup(sheet, goal)
  }

  suggestion.recall(sheet)
}

pub data OwnTable { name: Text, text: Text }
pub OwnTable is Json

// A table goes by its sample's name, or by this.
pub const own_id = "own"

pub data Plan {
  table: Text = "fossils",
  own: OwnTable? = none,
  progress: Map<Text, Progress> = Map(),
}

pub Plan is Json

pub fn Plan.progress_of(self, table: Str) -> Progress { @progress.get(table) else Progress {} }

// A new version of the same table keeps its progress, so that rows can be added as they're logged.
// Fails with the reason if the text isn't a table, or is a new one with no outcome.
pub fn Plan.adopt(edit self, take own: OwnTable) {
  // While a table keeps its headings, it's never refused for what its rows say, and it keeps its
  // strikes and all of its setup. Only a smallest piece that's still the usual one follows the
  // slab's size.
  claim if opened(old self) is some(before) and sheets.parse(own.text) returns sheet {
    if sheet.names == before.sheet.names {
      succeeds
        and opened(self) is some(after)
        and after.sheet == sheet
        and after.strikes == before.strikes
        and after.setup == Setup { ..before.setup, smallest: after.setup.smallest }
        and after.setup.smallest
          == if is_adjusted(old self, sheet) {
            before.setup.smallest
          } else {
            max(suggestion.first_slab_size(sheet.rows, before.setup.goal()) / 24, 2)
          }
    }
  }

  // It doesn't count as a change in Setup, or undo one, so the same holds for the version after it.
  claim if opened(old self) is some(before) and sheets.parse(own.text) returns sheet {
    if sheet.names == before.sheet.names {
      is_adjusted(self, sheet) == is_adjusted(old self, sheet)
    }
  }

  // A table that could no longer be read gets its strikes and its setup back once its rows are
  // mended.
  claim if sheets.parse(own.text) returns sheet and is_mended_by(old self, sheet) {
    succeeds
      and opened(self) is some(after)
      and after.sheet == sheet
      and after.strikes == (old self).progress_of(own_id).strikes
      and after.setup == (old self).progress_of(own_id).setup_for(sheet)
  }

  // Any other table starts whole, with the suggested setup.
  claim if succeeds and sheets.parse(own.text) returns sheet {
    if opened(old self)?.sheet.names != sheet.names and not is_mended_by(old self, sheet) {
      opened(self) is some(after)
        and after.sheet == sheet
        and after.strikes.is_empty()
        and suggestion.suggest(sheet) returns setup
        and after.setup == setup
    }
  }

  // A table with an outcome to suggest is never refused.
  claim if sheets.parse(own.text) returns sheet and suggestion.suggest(sheet) returns _ { succeeds }

  // The page turns to a table that's taken, and a refusal changes nothing. Neither touches the
  // samples.
  claim if fails { identical(self, old self) } else { @table == own_id and @own == old own }
  claim every id: Text { id == own_id or @progress.get(id) == (old @progress).get(id) }

  sheet = sheets.parse(own.text)
  @progress[own_id] = if @goal_under(sheet.names) is some(goal) {
    Progress { ..@progress_of(own_id), goal }
  } else {
    Progress { goal: suggestion.suggest(sheet).goal() }
  }

  @own = own
  @table = own_id
}

// Whether `adopt` would take this table.
pub fn Plan.accepts(self, own: OwnTable) -> Bool {
  claim result == (taken(self, own) is not none)

  var next = self
  next.adopt(own) catch _ { return false }
  true
}

// Whether the person's table has these headings, as they're read, even if its rows can't be used.
// This decides both whether a new table keeps their work, and whether they're asked first.
pub fn Plan.has_headings(self, names: [Text]) -> Bool {
  @own is some(own) and sheets.headings_in(own.text) == names
}

// What the page looks for in the person's table, if that has these headings.
fn Plan.goal_under(self, names: [Text]) -> Goal? {
  if not @has_headings(names) { return none }
  progress = @progress_of(own_id)
  sheet = readable_sheet((try @own).text) else {
    goal = try progress.goal
    return if goal.outcome < names.size { goal } else { none }
  }

  (try progress.setup_for(sheet)).goal()
}

// What a table that's typed or pasted is called. This is stricter than `has_headings`, since a name
// says which file the text came from, and no work hangs on it. An edit of that file has the very
// same first line. The same headings with other separators or quotes keep the cracks, but aren't
// that file any more.
pub fn Plan.name_for(self, text: Str) -> Text {
  if @own is some(own) and own.text.lines().first() == text.lines().first() {
    own.name
  } else {
    "My table"
  }
}

pub fn readable_sheet(text: Str) -> Sheet? {
  sheets.parse(text) catch _ { return none }
}

// Whatever its held-back rows say, a table is taken or refused alike, and gets the same setup and
// the same strikes.
pub proof fn held_back_rows_never_sway_a_table(plan: Plan, a: OwnTable, b: OwnTable) {
  claim if taken(plan, a) is some(first) and readable_sheet(b.text) is some(other) {
    if differ_only_in_held_back_rows(first.sheet, other, first.setup.draw()) {
      taken(plan, b) == Makings { ..first, sheet: other }
    }
  }

  if readable_sheet(a.text) is some(first) and readable_sheet(b.text) is some(second) {
    suggestion.held_back_rows_never_sway_a_suggestion(first, second)
    if taken(plan, a) is some(makings) {
      if differ_only_in_held_back_rows(first, second, makings.setup.draw()) {
        if suggestion.usual_setup(first, makings.setup.goal()) returns usual
            and differ_only_in_held_back_rows(first, second, usual.draw()) {
          suggestion.the_sieve_never_sways_the_usual_setup(first, second, makings.setup.goal())
        }

        // The two have the same headings, so both keep the saved work or neither does.
        prove is_mended_by(plan, first) == is_mended_by(plan, second)
        prove taken(plan, b) is not none
        prove taken(plan, b)?.strikes == makings.strikes
        prove taken(plan, b)?.setup == makings.setup by { cases is_mended_by(plan, first) }
      }
    }
  }
}

// For the claims, all that the slate of the person's own table is made from. The page gets there by
// the steps in opening.stet, which are proved to agree with this.
pub data Makings { sheet: Sheet, setup: Setup, strikes: List<Strike> }

pub fn opened(plan: Plan) -> Makings? {
  sheet = try readable_sheet((try plan.own).text)
  progress = plan.progress.get(own_id) else Progress {}
  Makings { sheet, setup: try progress.setup_for(sheet), strikes: progress.strikes }
}

// Whether the person has changed something in Setup for their own table.
spec fn is_adjusted(plan: Plan, sheet: Sheet) -> Bool {
  plan.progress.get(own_id)?.setup is some(setup) and setup.outcome < sheet.names.size
}

// Whether the person's table can't be read, but has this sheet's headings and a goal among them.
spec fn is_mended_by(plan: Plan, sheet: Sheet) -> Bool {
  plan.own is some(own)
    and readable_sheet(own.text) is none
    and sheets.headings_in(own.text) == sheet.names
    and plan.progress.get(own_id)?.goal is some(goal)
    and goal.outcome < sheet.names.size
}

// It's none if the table is refused.
fn taken(plan: Plan, own: OwnTable) -> Makings? {
  var next = plan
  next.adopt(own) catch _ { return none }
  opened(next)
}
