// What the person is working on, and the changes that they can make to it.
import ./opening as openings { Opening }
import ./plan { OwnTable, Plan, Progress }
import ./rules/dig { Dig }
import ./rules/outcome { looking_for }
import ./rules/setup { Setup }
import ./rules/slate { Refusal, Strike }
import ./saving

// Each step has a live value of its own, so it's only taken again if what it reads has changed. A
// lemma in opening.stet is about these calls, so change them together.
pub live own = saving.current.own
live own_sheet = openings.read_own(@own)
live unstruck = openings.without_strikes(saving.current)
live opening = Opening(@unstruck, @own_sheet)
live strikes = @opening.strikes_in(saving.current)

// It's none for the person's own table.
pub live sample = @opening.sample
pub live trouble = @opening.trouble
pub live table_id = @opening.table_id()
pub live sheet = @opening.sheet
pub live setup = @opening.setup
live progress = saving.current.progress_of(@table_id)

pub live dig = Dig(@sheet, @setup)
pub live slate = @dig.slab.after(@strikes)
pub live mixed_places = @slate.mixed_places()

fn advance(progress: Progress) {
  if progress == @progress { return }
  var plan = copy saving.current
  plan.progress[@table_id] = progress
  saving.record(plan)
}

pub fn switch_to(table: Str) { saving.record(Plan { ..saving.current, table }) }

// Fails with the reason if the table can't be used.
pub fn adopt(own: OwnTable) {
  var plan = copy saving.current
  plan.adopt(own)
  saving.record(plan)
}

// The strikes are kept, even any that no longer crack their piece, so going back restores those.
pub fn adjust(setup: Setup) { advance(Progress { ..@progress, setup }) }

// The cracks that were made for one outcome say nothing about another.
pub fn look_for(outcome: Size) {
  if looking_for(outcome, @sheet, @setup) is some(changed) { advance(Progress { setup: changed }) }
}

// Cracks a piece, in place of any crack that it has, or says why it can't be cracked.
pub fn strike(blow: Strike) -> Refusal? {
  is_cracked = @slate.strikes().any(made => made.place == blow.place)
  var cracked = if is_cracked { @dig.slab.after(strikes_outside(blow.place)) } else { copy @slate }
  cracked.strike(blow) catch refusal { return refusal }
  set_strikes(cracked.strikes())
  none
}

pub fn strike_mixed() {
  set_strikes(@slate.strikes() + @mixed_places.map(place => Strike { place }))
}

// Puts a piece back together, along with all that broke from it.
pub fn mend(place: Str) { set_strikes(strikes_outside(place)) }

fn strikes_outside(place: Str) -> List<Strike> {
  @slate.strikes().filter(blow => not blow.place.starts_with(place))
}

fn set_strikes(strikes: [Strike]) { advance(Progress { ..@progress, strikes }) }
