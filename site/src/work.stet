// What the person is working on. Only their choices are saved, and the slate is worked out from
// those, so that it always fits the table and the setup.
import json { Json }
import storage
import extra/undo
import ./rules/dig { Dig }
import ./rules/setup as setups { Setup }
import ./rules/sheet as sheets { Sheet }
import ./rules/slate { Refusal, Strike }
import ./samples { Sample }

// Without a setup, the one that's suggested for the table is used.
data Plan { sample: Sample = :fossils, setup: Setup? = none, strikes: List<Strike> = [] }
Plan is Json

var history = undo.History<Plan>.new(max_steps: 200)
live saved = storage.slot("slate", Plan {}, on.outside_change: @history.clear())

pub live sample = @saved.value.sample
live chosen_setup = @saved.value.setup
live strikes = @saved.value.strikes

pub live sheet = sheets.parse(@sample.text()) catch _ { panic("a sample can be read") }
pub live setup = setup_for(@sheet, @chosen_setup)
pub live dig = Dig(@sheet, @setup)
pub live slate = @dig.slab.after(@strikes)

// The fragments that aren't nearly pure yet, and can still be cracked.
pub live mixed_places = @slate.mixed_places()

pub live can_undo = @history.can_undo()
pub live can_redo = @history.can_redo()

fn setup_for(sheet: Sheet, chosen: Setup?) -> Setup {
  if chosen is some(setup) and setup.suits(sheet) { return setup }
  setups.suggest(sheet) catch _ { panic("a table is only used if it has an outcome") }
}

fn change(make_change: fn(edit Plan)) {
  var plan = copy @saved.value
  @history.change(edit plan, it => make_change(edit it))
  @saved.set(plan)
}

pub fn undo_change() {
  var plan = copy @saved.value
  if @history.undo(edit plan) { @saved.set(plan) }
}

pub fn redo_change() {
  var plan = copy @saved.value
  if @history.redo(edit plan) { @saved.set(plan) }
}

pub fn use_sample(sample: Sample) {
  if sample != @sample { change(plan => plan = Plan { sample }) }
}

// The strikes are kept, even any that no longer crack their piece, so going back restores those.
pub fn adjust(setup: Setup) { change(plan => plan.setup = setup) }

// The cracks that were made for one outcome say nothing about another.
pub fn look_for(outcome: Size) {
  success = copy setups.outcomes_in(@sheet, outcome).first() else return
  chosen = Setup { ..@setup, outcome, success }
  change(plan => (plan.setup, plan.strikes) = (chosen, []))
}

// Cracks a piece, in place of any crack that it has, or says why it can't be cracked.
pub fn strike(blow: Strike) -> Refusal? {
  is_cracked = @slate.strikes().any(made => made.place == blow.place)
  var cracked = if is_cracked { @dig.slab.after(strikes_outside(blow.place)) } else { copy @slate }
  cracked.strike(blow) catch refusal { return refusal }
  change(plan => plan.strikes = cracked.strikes())
  none
}

pub fn strike_mixed() {
  blows = @slate.strikes() + @mixed_places.map(place => Strike { place })
  change(plan => plan.strikes = blows)
}

// Puts a piece back together, along with all that broke from it.
pub fn mend(place: Str) {
  kept = strikes_outside(place)
  change(plan => plan.strikes = kept)
}

fn strikes_outside(place: Str) -> List<Strike> {
  @slate.strikes().filter(blow => not blow.place.starts_with(place))
}
