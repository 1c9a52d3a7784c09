// The setup that a table has until the person changes something.
import ./deal { have_the_same_slab }
import ./draw { differ_only_in_held_back_rows }
import ./outcome { likeliest_goal }
import ./setup { Goal, Setup }
import ./sheet { Sheet, Unusable }

pub fn suggest(sheet: Sheet) -> Setup {
  // The first draw holds back the same rows for any goal.
  seen = first_setup(Goal { outcome: 0, success: "" }).draw().masked(sheet)
  goal = likeliest_goal(seen)
    else fail Unusable { reason: "The rows which aren't held back have no yes-or-no column." }
  usual_setup(sheet, goal)
}

// For a table that's already here, but whose goal wasn't saved. An earlier version took tables
// whose only outcome was in their held-back rows. They open with that one, and their slabs are
// pure.
pub fn recall(sheet: Sheet) -> Setup? {
  suggest(sheet) catch _ { return usual_setup(sheet, try likeliest_goal(sheet)) }
}

// It has the first draw, every usual tick, and a smallest piece to suit the slab.
pub fn usual_setup(sheet: Sheet, goal: Goal) -> Setup {
  claim result == Setup { outcome: goal.outcome, success: goal.success, smallest: result.smallest }
  claim result.smallest == max(first_slab_size(sheet.rows, goal) / 24, 2)

  setup = first_setup(goal)
  var count = 0
  for index, cells in sheet.rows {
    if setup.puts_in_slab(index, cells) { count += 1 }
  }

  Setup { ..setup, smallest: max(count / 24, 2) }
}

fn first_setup(goal: Goal) -> Setup {
  Setup { outcome: goal.outcome, success: goal.success, smallest: 2 }
}

pub spec fn first_slab_size(rows: [List<Text>], goal: Goal) -> Int {
  cells = rows.last() else return 0
  index = rows.size - 1
  first_slab_size(rows[..index], goal) + Int(first_setup(goal).puts_in_slab(index, cells))
}

pub proof fn held_back_rows_never_sway_a_suggestion(a: Sheet, b: Sheet) {
  claim if suggest(a) returns setup and differ_only_in_held_back_rows(a, b, setup.draw()) {
    suggest(b) returns other and other == setup
  }

  if suggest(a) returns setup and differ_only_in_held_back_rows(a, b, setup.draw()) {
    the_sieve_never_sways_the_usual_setup(a, b, setup.goal())
  }
}

// However many rows are in the sieve, and whatever they say, the usual setup is the same.
pub proof fn the_sieve_never_sways_the_usual_setup(a: Sheet, b: Sheet, goal: Goal) {
  require have_the_same_slab(a.rows, b.rows, usual_setup(a, goal))
  claim usual_setup(a, goal) == usual_setup(b, goal)

  same_size(a.rows, b.rows, goal)
}

proof fn same_size(a: [List<Text>], b: [List<Text>], goal: Goal) {
  require have_the_same_slab(a, b, first_setup(goal))
  claim first_slab_size(a, goal) == first_slab_size(b, goal)
  decreases a.size + b.size

  last = max(a.size, b.size) - 1
  if last >= 0 {
    same_size(a[..min(a.size, last)], b[..min(b.size, last)], goal)
  }
}
