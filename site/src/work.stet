// What the person is working on, and the changes that they can make to it.
import json
import storage
import extra/undo
import widgets/toasts
import ./opening as openings { Opening }
import ./plan { OwnTable, Plan, Progress }
import ./rules/dig { Dig }
import ./rules/outcome { looking_for }
import ./rules/setup { Setup }
import ./rules/slate { Refusal, Strike }

const storage_key = "slate"

var history = undo.History<Plan>.new(max_steps: 200)

live saved =
  storage.slot(storage_key, Plan {}, shows_notice: false, on.outside_change: @history.clear())

// Once a save has failed, the slot stops following other tabs. This is the table that was saved
// until then.
var shared_table: OwnTable? = none

// This tab's work, if saving it would overwrite a table that another tab has saved.
var withheld: Plan? = none

pub live current = @withheld else @saved.value

// Each step has a live value of its own, so it's only taken again if what it reads has changed. A
// lemma in opening.stet is about these calls, so change them together.
pub live own = @current.own
live own_sheet = openings.read_own(@own)
live unstruck = openings.without_strikes(@current)
live opening = Opening(@unstruck, @own_sheet)
live strikes = @opening.strikes_in(@current)

// It's none for the person's own table.
pub live sample = @opening.sample
pub live trouble = @opening.trouble
pub live table_id = @opening.table_id()
pub live sheet = @opening.sheet
pub live setup = @opening.setup
live progress = @current.progress_of(@table_id)

pub live dig = Dig(@sheet, @setup)
pub live slate = @dig.slab.after(@strikes)
pub live mixed_places = @slate.mixed_places()

pub live is_unsaved = @saved.has_failed
pub live is_withheld = @withheld is not none
pub live can_undo = @history.can_undo()
pub live can_redo = @history.can_redo()

// Every step is saved here, so that none can overwrite a table that this tab hasn't seen.
fn save(plan: Plan) {
  if not @saved.has_failed { @shared_table = @saved.value.own }
  @withheld = none
  theirs = unseen_plan() else return @saved.set(plan)
  if plan.own != @shared_table {
    @withheld = plan
    return
  }

  // With no rows of its own to lose, this tab can follow the other again.
  @history.clear()
  @shared_table = theirs.own
  @saved.set(theirs)
  toasts.show("Another tab has changed your table, so this one now has that tab's work.")
}

// What's saved, if another tab has changed its table since a save failed here.
fn unseen_plan() -> Plan? {
  if not @saved.has_failed { return none }
  stored = try json.try_decode<Plan>(try Storage.get(:local, storage_key))
  if stored.own is none or stored.own == @shared_table { none } else { stored }
}

fn keep(plan: Plan) {
  if plan == @current { return }
  @history.record(@current)
  save(plan)
}

fn advance(progress: Progress) {
  if progress == @progress { return }
  var plan = copy @current
  plan.progress[@table_id] = progress
  keep(plan)
}

pub fn undo_change() {
  var plan = copy @current
  if @history.undo(edit plan) { save(plan) }
}

pub fn redo_change() {
  var plan = copy @current
  if @history.redo(edit plan) { save(plan) }
}

pub fn switch_to(table: Str) { keep(Plan { ..@current, table }) }

// Fails with the reason if the table can't be used.
pub fn adopt(own: OwnTable) {
  var plan = copy @current
  plan.adopt(own)
  keep(plan)
}

// The strikes are kept, even any that no longer crack their piece, so going back restores those.
pub fn adjust(setup: Setup) { advance(Progress { ..@progress, setup }) }

// The cracks that were made for one outcome say nothing about another.
pub fn look_for(outcome: Size) {
  if looking_for(outcome, @sheet, @setup) is some(changed) { advance(Progress { setup: changed }) }
}

// Cracks a piece, in place of any crack that it has, or says why it can't be cracked.
pub fn strike(blow: Strike) -> Refusal? {
  is_cracked = @slate.strikes().any(made => made.place == blow.place)
  var cracked = if is_cracked { @dig.slab.after(strikes_outside(blow.place)) } else { copy @slate }
  cracked.strike(blow) catch refusal { return refusal }
  set_strikes(cracked.strikes())
  none
}

pub fn strike_mixed() {
  set_strikes(@slate.strikes() + @mixed_places.map(place => Strike { place }))
}

// Puts a piece back together, along with all that broke from it.
pub fn mend(place: Str) { set_strikes(strikes_outside(place)) }

fn strikes_outside(place: Str) -> List<Strike> {
  @slate.strikes().filter(blow => not blow.place.starts_with(place))
}

fn set_strikes(strikes: [Strike]) { advance(Progress { ..@progress, strikes }) }
