// The choices that turn a table into a slab.
import json { Json }
import random
import ./cell { outcome_spelling }
import ./kind { Reading }
import ./search { Smallest }
import ./sheet { Sheet, Unusable }
import ./topic { Topic }

// One row in this many is held back.
pub type Spacing = Int where 2 <= it <= 10

// `outcome` is a column, and `success` is the value in it that counts as one. `readings` has the
// columns that aren't read automatically. Until a tick is changed, `ignored_months` is none, and
// each month is ticked just if its date is. That's how work from before there were months opens.
pub data Setup {
  outcome: Size,
  success: Text,
  smallest: Smallest,
  ignored: List<Int> = [],
  ignored_months: List<Int>? = none,
  asked_weekdays: List<Int> = [],
  spacing: Spacing = 4,
  seed: u32 = 1,
  readings: Map<Int, Reading> = Map(),
  counts_repeats_once: Bool = false,
}

pub Setup is Json

pub fn Setup.is_ticked(self, topic: Topic) -> Bool {
  match topic.part {
    :whole => not @ignored.has(topic.column)
    :month => not (@ignored_months else @ignored).has(topic.column)
    :weekday => @asked_weekdays.has(topic.column)
  }
}

pub fn Setup.ticking(self, topic: Topic, is_ticked: Bool) -> Setup {
  // Only that tick changes, so a date can go and leave its month.
  claim every other: Topic {
    result.is_ticked(other) == if other == topic { is_ticked } else { @is_ticked(other) }
  }

  claim result == Setup {
    ..self,
    ignored: result.ignored,
    ignored_months: result.ignored_months,
    asked_weekdays: result.asked_weekdays,
  }

  var ignored = @ignored
  var ignored_months = @ignored_months else @ignored
  var asked_weekdays = @asked_weekdays
  match topic.part {
    :whole => set_listed(edit ignored, topic.column, not is_ticked)
    :month => set_listed(edit ignored_months, topic.column, not is_ticked)
    :weekday => set_listed(edit asked_weekdays, topic.column, is_ticked)
  }

  Setup { ..self, ignored, ignored_months, asked_weekdays }
}

fn set_listed(edit columns: List<Int>, column: Int, is_listed: Bool) {
  columns.retain(other => other != column)
  if is_listed { columns.push(column) }
}

// A column that has become the outcome keeps its choice for later, but it has no effect.
pub fn Setup.reading_of(self, column: Int) -> Reading {
  if column == @outcome { :automatic } else { @readings.get(column) else :automatic }
}

pub fn Setup.reading_as(self, column: Int, reading: Reading) -> Setup {
  claim result == Setup { ..self, readings: result.readings }
  claim every other: Int {
    result.reading_of(other)
      == if other == column and column != @outcome { reading } else { @reading_of(other) }
  }

  var readings = @readings
  if reading == :automatic { _ = readings.swap_remove(column) } else { readings[column] = reading }
  Setup { ..self, readings }
}

// The part of a setup that says what to look for.
pub data Goal { outcome: Size, success: Text }
pub Goal is Json

pub fn Setup.goal(self) -> Goal { Goal { outcome: @outcome, success: @success } }

// How a table is set up until the person changes something.
pub fn Setup.usual(sheet: Sheet, goal: Goal) -> Setup {
  claim result == Setup { outcome: goal.outcome, success: goal.success, smallest: result.smallest }
  claim result.smallest == max(first_slab_size(sheet.rows, goal) / 24, 2)

  setup = first_draw(goal)
  var count = 0
  for index, cells in sheet.rows {
    if setup.puts_in_slab(index, cells) { count += 1 }
  }

  Setup { ..setup, smallest: max(count / 24, 2) }
}

fn first_draw(goal: Goal) -> Setup {
  Setup { outcome: goal.outcome, success: goal.success, smallest: 2 }
}

pub spec fn first_slab_size(rows: [List<Text>], goal: Goal) -> Int {
  cells = rows.last() else return 0
  index = rows.size - 1
  first_slab_size(rows[..index], goal) + Int(first_draw(goal).puts_in_slab(index, cells))
}

// One row is drawn from each run of rows. The draw goes by position alone, so what a row says
// can't change it, and nor can rows that are added later.
pub fn Setup.holds_back(self, index: Size) -> Bool {
  var draw = random.stream(@seed, index / @spacing)
  draw.below(@spacing) == index % @spacing
}

// The table with its held-back rows left blank, which is all that a choice of outcome may go by.
fn Setup.masked(self, sheet: Sheet) -> Sheet {
  blank = List.filled(sheet.names.size, Text(""))
  rows = List.filled_by(sheet.rows.size, i => if @holds_back(i) { blank } else { sheet.rows[i] })
  Sheet { names: sheet.names, rows }
}

pub fn Setup.outcome_of(self, cells: [Text]) -> Bool? {
  try meaning(try cells.get(@outcome)) == @success
}

// A row with no outcome has nothing to teach, so it waits with the held-back ones.
pub fn Setup.puts_in_slab(self, index: Size, cells: [Text]) -> Bool {
  not @holds_back(index) and @outcome_of(cells) is not none
}

// The usual ways to write yes count as one value, and so do those for no.
fn meaning(cell: Str) -> Text? {
  word = try outcome_spelling(cell)
  match word {
    "y" | "true" => "yes"
    "n" | "false" => "no"
    else => word
  }
}

const most_outcomes = 6

// A column's values, with the likeliest success first. It's empty if there are more than `most`.
fn values_in(sheet: Sheet, column: Int, most: Int) -> List<Text> {
  var values = Set<Text>()
  for cells in sheet.rows {
    values.add(meaning(cells[column]) else continue)
    if values.size > most { return [] }
  }

  values.keys().sorted_by(value => (not sounds_good(value), sounds_bad(value), value[..]))
}

// It's empty if the column can't be an outcome.
fn outcomes_in(sheet: Sheet, column: Int) -> List<Text> {
  values = values_in(sheet, column, most_outcomes)
  if values.size < 2 { [] } else { values }
}

fn sounds_good(value: Str) -> Bool { value is "yes" | "1" | "success" | "win" | "won" | "pass" }

fn sounds_bad(value: Str) -> Bool {
  value is "no" | "0" | "none" | "nothing" | "failure" | "fail" | "failed" | "loss" | "lost"
}

// How much a column's values look like a yes and a no, from 1 up. A 1 with no 0 is a count.
fn fit_of(values: [Text]) -> Int {
  has_yes = values.any(value => sounds_good(value) and (value != "1" or values.has("0")))
  match values.size {
    2 if has_yes => 5
    3 if has_yes => 4
    2 if values.any(value => sounds_bad(value)) => 3
    2 => 2
    else => 1
  }
}

// The outcome is the last column that looks most like a yes or a no.
fn likeliest_goal(sheet: Sheet) -> Goal? {
  claim if result is some(goal) { goal.outcome < sheet.names.size }

  var best: Goal? = none, best_fit = 0
  for column in 0..sheet.names.size {
    values = outcomes_in(sheet, column)
    success = values.first() else continue
    fit = fit_of(values)
    if fit < best_fit { continue }
    best = Goal { outcome: column, success }
    best_fit = fit
  }

  best
}

pub fn suggest(sheet: Sheet) -> Setup {
  // The first draw holds back the same rows for any goal.
  seen = first_draw(Goal { outcome: 0, success: "" }).masked(sheet)
  goal = likeliest_goal(seen)
    else fail Unusable { reason: "The rows which aren't held back have no yes-or-no column." }
  Setup.usual(sheet, goal)
}

// For a table that's already here, but whose goal wasn't saved. An earlier version took tables
// whose only outcome was in their held-back rows. They open with that one, and their slabs are
// pure.
pub fn recall(sheet: Sheet) -> Setup? {
  suggest(sheet) catch _ { return Setup.usual(sheet, try likeliest_goal(sheet)) }
}

// The columns and the values to choose from. The present choice is always among them, even if the
// rows no longer support it.
pub data Choices { outcomes: List<Int>, successes: List<Text> }

pub fn Setup.choices(self, sheet: Sheet) -> Choices {
  require @outcome < sheet.names.size
  claim result.outcomes.has(@outcome) and result.successes.has(@success)

  seen = @masked(sheet)
  var successes = values_in(seen, @outcome, seen.rows.size)
  if not successes.has(@success) { successes.insert(0, @success) }
  columns = List.filled_by(sheet.names.size, column => column)
  prove columns[@outcome] == @outcome
  outcomes =
    columns.filter(column => column == @outcome or not outcomes_in(seen, column).is_empty())
  Choices { outcomes, successes }
}

// The same setup for another outcome, with that column's likeliest success.
pub fn Setup.looking_for(self, sheet: Sheet, outcome: Size) -> Setup? {
  Setup { ..self, outcome, success: try outcomes_in(@masked(sheet), outcome).first() }
}

pub spec fn differ_only_in_held_back_rows(a: Sheet, b: Sheet, setup: Setup) -> Bool {
  a.names == b.names
    and a.rows.size == b.rows.size
    and every index in 0..a.rows.size { setup.holds_back(index) or a.rows[index] == b.rows[index] }
}

// Whatever the held-back rows say, the same choices are offered, and each leads to the same setup.
pub proof fn held_back_rows_never_sway_a_choice(a: Sheet, b: Sheet, setup: Setup, outcome: Size) {
  require differ_only_in_held_back_rows(a, b, setup)
  require setup.outcome < a.names.size, outcome < a.names.size
  claim setup.choices(a) == setup.choices(b)
  claim setup.looking_for(a, outcome) == setup.looking_for(b, outcome)
}

pub proof fn held_back_rows_never_sway_a_suggestion(a: Sheet, b: Sheet) {
  claim if suggest(a) returns setup and differ_only_in_held_back_rows(a, b, setup) {
    suggest(b) returns other and other == setup
  }

  if suggest(a) returns setup {
    held_back_rows_never_sway_the_usual_setup(a, b, setup.goal())
  }
}

pub proof fn held_back_rows_never_sway_the_usual_setup(a: Sheet, b: Sheet, goal: Goal) {
  claim if differ_only_in_held_back_rows(a, b, Setup.usual(a, goal)) {
    Setup.usual(a, goal) == Setup.usual(b, goal)
  }

  if differ_only_in_held_back_rows(a, b, Setup.usual(a, goal)) {
    the_sieve_never_sways_the_usual_setup(a, b, goal)
  }
}

// The tables may differ in size, and in every row that's held back or has no outcome.
pub spec fn have_the_same_slab(a: [List<Text>], b: [List<Text>], setup: Setup) -> Bool {
  is_slab_within(a, b, setup) and is_slab_within(b, a, setup)
}

spec fn is_slab_within(rows: [List<Text>], others: [List<Text>], setup: Setup) -> Bool {
  every index: Size {
    if index < rows.size and (index >= others.size or others[index] != rows[index]) {
      not setup.puts_in_slab(index, rows[index])
    }
  }
}

// However many rows are in the sieve, and whatever they say, the usual setup is the same.
pub proof fn the_sieve_never_sways_the_usual_setup(a: Sheet, b: Sheet, goal: Goal) {
  require have_the_same_slab(a.rows, b.rows, Setup.usual(a, goal))
  claim Setup.usual(a, goal) == Setup.usual(b, goal)

  same_size(a.rows, b.rows, goal)
}

proof fn same_size(a: [List<Text>], b: [List<Text>], goal: Goal) {
  require have_the_same_slab(a, b, first_draw(goal))
  claim first_slab_size(a, goal) == first_slab_size(b, goal)
  decreases a.size + b.size

  last = max(a.size, b.size) - 1
  if last >= 0 {
    same_size(a[..min(a.size, last)], b[..min(b.size, last)], goal)
  }
}
