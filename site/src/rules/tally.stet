// Counts of successes and failures, and how well a split tells them apart.
import ./question { Row }

pub data Tally { successes: Size = 0, failures: Size = 0 }

// A row with no outcome counts as neither.
pub fn Tally.of(rows: [Row]) -> Tally {
  Tally {
    successes: rows.count(row => row.outcome == true),
    failures: rows.count(row => row.outcome == false),
  }
}

pub fn Tally.total(self) -> Int { @successes + @failures }

pub fn Tally.count_of(self, outcome: Bool) -> Size {
  if outcome { @successes } else { @failures }
}

// Whether it has as many rows as the other, and at least as many of them have this outcome.
pub spec fn Tally.outdoes(self, other: Tally, outcome: Bool) -> Bool {
  size(self) == size(other) and @count_of(outcome) >= other.count_of(outcome)
}

pub fn Tally.plus(self, other: Tally) -> Tally {
  Tally { successes: @successes + other.successes, failures: @failures + other.failures }
}

pub spec fn Tally.is_sum_of(self, a: Tally, b: Tally) -> Bool {
  @successes == a.successes + b.successes and @failures == a.failures + b.failures
}

pub fn Tally.minus(self, other: Tally) -> Tally {
  Tally { successes: @successes - other.successes, failures: @failures - other.failures }
}

// The share that are successes, which is 0 if there are no rows.
pub fn Tally.share(self) -> F64 { F64(@successes) / F64(max(@total(), 1)) }

pub fn Tally.is_pure(self) -> Bool { @successes == 0 or @failures == 0 }

// Nine rows in ten have the same outcome. Where one outcome is rare, that's true of the whole slab
// already, so the piece also has to be three times as pure as that.
pub fn Tally.is_nearly_pure(self, slab: Tally) -> Bool {
  @minority() * 10 <= @total() and @minority() * slab.total() * 3 <= slab.minority() * @total()
}

fn Tally.minority(self) -> Int { min(@successes, @failures) }

// How mixed the rows are. This is their number times their Gini impurity, halved.
pub fn Tally.mixing(self) -> F64 { F64(@failures) * @share() }

pub data Split { yes: Tally, no: Tally }

pub fn Split.leaves_at_least(self, smallest: Int) -> Bool {
  // The search and its claims both go by this, so a slip here would suit them both.
  claim result == (min(size(@yes), size(@no)) >= smallest)

  @yes.total() >= smallest and @no.total() >= smallest
}

// The mixing left on the two sides is `top() / bottom()`. Keeping it as a fraction makes ties
// exact.
fn Split.top(self) -> Int {
  claim result == impurity(self)

  @yes.successes * @yes.failures * @no.total() + @no.successes * @no.failures * @yes.total()
}

fn Split.bottom(self) -> Int {
  claim result == weight(self)

  @yes.total() * @no.total()
}

pub fn Split.is_cleaner_than(self, other: Split) -> Bool {
  claim result == is_cleaner(self, other)

  @top() * other.bottom() < other.top() * @bottom()
}

// The same comparison for proofs, whose numbers can't overflow.
pub spec fn is_cleaner(a: Split, b: Split) -> Bool {
  opaque
  impurity(a) * weight(b) < impurity(b) * weight(a)
}

spec fn impurity(split: Split) -> Int {
  split.yes.successes * split.yes.failures * size(split.no)
    + split.no.successes * split.no.failures * size(split.yes)
}

spec fn weight(split: Split) -> Int { size(split.yes) * size(split.no) }

spec fn size(tally: Tally) -> Int { tally.successes + tally.failures }

// What doesn't beat the old best can't beat a better one.
pub proof fn stays_beaten(other: Split, earlier: Split, better: Split) {
  require other.leaves_at_least(1), earlier.leaves_at_least(1), better.leaves_at_least(1)
  require is_cleaner(better, earlier), not is_cleaner(other, earlier)
  claim not is_cleaner(other, better)
}

// Nor can it beat one that's just as good.
pub proof fn stays_behind(last: Split, middle: Split, first: Split) {
  require last.leaves_at_least(1), middle.leaves_at_least(1), first.leaves_at_least(1)
  require not is_cleaner(last, middle), not is_cleaner(middle, first)
  claim not is_cleaner(last, first)
}

// Of three splits of the same rows into the same sizes, the one in the middle isn't the cleanest.
pub proof fn an_extreme_is_cleanest(middle: Split, richer: Split, poorer: Split) {
  require have_the_same_totals(middle, richer), richer.yes.outdoes(middle.yes, true)
  require have_the_same_totals(middle, poorer), poorer.yes.outdoes(middle.yes, false)
  claim not is_cleaner(middle, richer) or not is_cleaner(middle, poorer)

  spec successes = middle.yes.successes + middle.no.successes
  spec yes = size(middle.yes)
  spec no = size(middle.no)
  prove every split in [middle, richer, poorer] { weight(split) == yes * no }
  prove impurity(middle) == arch(middle.yes.successes, successes, yes, no)
  prove impurity(richer) == arch(richer.yes.successes, successes, yes, no)
  prove impurity(poorer) == arch(poorer.yes.successes, successes, yes, no)
  is_lowest_at_an_end(
    poorer.yes.successes, middle.yes.successes, richer.yes.successes, successes, yes, no,
  )
}

// The impurity, if this many of the successes say yes. `yes` and `no` are the sizes of the sides.
spec fn arch(found: Int, successes: Int, yes: Int, no: Int) -> Int {
  found * (yes - found) * no + (successes - found) * (no - successes + found) * yes
}

proof fn is_lowest_at_an_end(low: Int, middle: Int, high: Int, successes: Int, yes: Int, no: Int) {
  require low <= middle <= high, yes >= 0, no >= 0

  spec height = arch(middle, successes, yes, no)
  claim arch(low, successes, yes, no) <= height or arch(high, successes, yes, no) <= height

  prove height - arch(low, successes, yes, no)
    == (middle - low) * (2 * successes * yes - (yes + no) * (middle + low))
  prove height - arch(high, successes, yes, no)
    == (high - middle) * ((yes + no) * (middle + high) - 2 * successes * yes)
  prove (yes + no) * (middle + low) <= (yes + no) * (middle + high)
  if 2 * successes * yes >= (yes + no) * (middle + low) {
    prove (middle - low) * (2 * successes * yes - (yes + no) * (middle + low)) >= 0
  } else {
    prove (high - middle) * ((yes + no) * (middle + high) - 2 * successes * yes) >= 0
  }
}

// Whether two splits have the same successes and failures in all.
pub spec fn have_the_same_totals(a: Split, b: Split) -> Bool {
  a.yes.successes + a.no.successes == b.yes.successes + b.no.successes
    and a.yes.failures + a.no.failures == b.yes.failures + b.no.failures
}

// The share of the mixing that the split removes, from 0 to 1.
pub fn Split.gain(self) -> F64 {
  whole = @yes.plus(@no)
  if whole.is_pure() { return 0.0 }
  max(1.0 - (@yes.mixing() + @no.mixing()) / whole.mixing(), 0.0)
}
