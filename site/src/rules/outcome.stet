// Which columns can be the outcome, and which of their values is the likeliest success.
import ./cell { meaning }
import ./draw { differ_only_in_held_back_rows }
import ./setup { Goal, Setup }
import ./sheet { Sheet }

const most_outcomes = 6

// A column's values, with the likeliest success first. It's empty if there are more than `most`.
fn values_in(sheet: Sheet, column: Int, most: Int) -> List<Text> {
  var values = Set<Text>()
  for cells in sheet.rows {
    values.add(meaning(cells[column]) else continue)
    if values.size > most { return [] }
  }

  values.keys().sorted_by(value => (not sounds_good(value), sounds_bad(value), value[..]))
}

// It's empty if the column can't be an outcome.
fn outcomes_in(sheet: Sheet, column: Int) -> List<Text> {
  values = values_in(sheet, column, most_outcomes)
  if values.size < 2 { [] } else { values }
}

fn sounds_good(value: Str) -> Bool { value is "yes" | "1" | "success" | "win" | "won" | "pass" }

fn sounds_bad(value: Str) -> Bool {
  value is "no" | "0" | "none" | "nothing" | "failure" | "fail" | "failed" | "loss" | "lost"
}

// How much a column's values look like a yes and a no, from 1 up. A 1 with no 0 is a count.
fn fit_of(values: [Text]) -> Int {
  has_yes = values.any(value => sounds_good(value) and (value != "1" or values.has("0")))
  match values.size {
    2 if has_yes => 5
    3 if has_yes => 4
    2 if values.any(value => sounds_bad(value)) => 3
    2 => 2
    else => 1
  }
}

// The outcome is the last column that looks most like a yes or a no.
pub fn likeliest_goal(sheet: Sheet) -> Goal? {
  claim if result is some(goal) { goal.outcome < sheet.names.size }

  var best: Goal? = none, best_fit = 0
  for column in 0..sheet.names.size {
    values = outcomes_in(sheet, column)
    success = values.first() else continue
    fit = fit_of(values)
    if fit < best_fit { continue }
    best = Goal { outcome: column, success }
    best_fit = fit
  }

  best
}

// The columns and the values to choose from. The present choice is always among them, even if the
// rows no longer support it.
pub data Choices { outcomes: List<Int>, successes: List<Text> }

pub fn Choices.new(sheet: Sheet, setup: Setup) -> Choices {
  require setup.outcome < sheet.names.size
  claim result.outcomes.has(setup.outcome) and result.successes.has(setup.success)

  seen = setup.draw().masked(sheet)
  var successes = values_in(seen, setup.outcome, seen.rows.size)
  if not successes.has(setup.success) { successes.insert(0, setup.success) }
  columns = List.filled_by(sheet.names.size, column => column)
  prove columns[setup.outcome] == setup.outcome
  outcomes =
    columns.filter(column => column == setup.outcome or not outcomes_in(seen, column).is_empty())
  Choices { outcomes, successes }
}

// The same setup for another outcome, with that column's likeliest success.
pub fn looking_for(outcome: Size, sheet: Sheet, setup: Setup) -> Setup? {
  Setup { ..setup, outcome, success: try outcomes_in(setup.draw().masked(sheet), outcome).first() }
}

// Whatever the held-back rows say, the same choices are offered, and each leads to the same setup.
pub proof fn held_back_rows_never_sway_a_choice(a: Sheet, b: Sheet, setup: Setup, outcome: Size) {
  require differ_only_in_held_back_rows(a, b, setup.draw())
  require setup.outcome < a.names.size, outcome < a.names.size
  claim Choices(a, setup) == Choices(b, setup)
  claim looking_for(outcome, a, setup) == looking_for(outcome, b, setup)
}
