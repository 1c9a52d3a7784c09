// Judges a slate by the rows that were held back.
import ./question { Row }
import ./slate { Slate }
import ./tally { Tally }

// The rows that some fragments were made from, and the held-back rows that landed in them.
pub data Bed { slab: Tally = Tally {}, held_back: Tally = Tally {} }

// A fragment is rich if it has more than the whole slab's share of successes.
// `right` is how many held-back rows had the outcome that's more common in their fragment, and
// `right_uncracked` is how many the uncracked slab would have got.
pub data Trial { rich: Bed, poor: Bed, right: Int, right_uncracked: Int }

pub fn Trial.new(slate: Slate, held_back: [Row]) -> Trial {
  whole = Bed { slab: Tally.of(slate.rows), held_back: Tally.of(held_back) }
  var trial = Trial { rich: Bed {}, poor: Bed {}, right: 0, right_uncracked: whole.called_right() }
  for piece in slate.pieces {
    if not piece.is_fragment() { continue }
    here = Bed { slab: piece.tally(slate.rows), held_back: piece.tally(held_back) }
    is_rich = here.slab.successes * whole.slab.total() > whole.slab.successes * here.slab.total()
    edit bed = if is_rich { trial.rich } else { trial.poor }
    bed = Bed { slab: bed.slab.plus(here.slab), held_back: bed.held_back.plus(here.held_back) }
    trial.right += here.called_right()
  }

  trial
}

// An even fragment calls a failure.
fn Bed.called_right(self) -> Int {
  if @slab.successes > @slab.failures { @held_back.successes } else { @held_back.failures }
}

// The held-back rows that have an outcome to check.
pub fn Trial.judged(self) -> Int { @rich.held_back.total() + @poor.held_back.total() }

pub type Verdict = no_pattern | too_few | chance | fades | holds

const fewest_to_judge = 5

pub fn Trial.verdict(self) -> Verdict {
  (rich, poor) = (@rich.held_back, @poor.held_back)
  if @rich.slab.total() == 0 { return :no_pattern }
  if min(rich.total(), poor.total()) < fewest_to_judge { return :too_few }

  gap = rich.share() - poor.share()
  promised = @rich.slab.share() - @poor.slab.share()
  margin = 2.0 * standard_error(rich, poor)
  if gap <= margin { return :chance }

  // A smaller gap only counts against the pattern if luck in the held-back rows can't explain it.
  if promised - gap > max(margin, promised / 3.0) { :fades } else { :holds }
}

// How far apart two shares would typically be if the rows had been dealt between them at random.
fn standard_error(a: Tally, b: Tally) -> F64 {
  share = a.plus(b).share()
  (share * (1.0 - share) * (1.0 / F64(a.total()) + 1.0 / F64(b.total()))).sqrt()
}
