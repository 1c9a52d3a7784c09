// Keeps the plan in the browser, with its history for Undo.
import json
import storage
import extra/undo
import widgets/toasts
import ./losses { course_for }
import ./plan { OwnTable, Plan }

const storage_key = "slate"

var history = undo.History<Plan>.new(max_steps: 200)

live saved =
  storage.slot(storage_key, Plan {}, shows_notice: false, on.outside_change: @history.clear())

// Once a save has failed, the slot stops following other tabs. This is the table that was saved
// until then.
var shared_table: OwnTable? = none

// This tab's work, if saving it would overwrite a table that another tab has saved.
var withheld: Plan? = none

pub live current = @withheld else @saved.value

pub live is_unsaved = @saved.has_failed
pub live is_withheld = @withheld is not none
pub live can_undo = @history.can_undo()
pub live can_redo = @history.can_redo()

// Takes a step that Undo can take back.
pub fn record(plan: Plan) {
  if plan == @current { return }
  @history.record(@current)
  step_to(plan)
}

pub fn undo_change() {
  var plan = copy @current
  if @history.undo(edit plan) { step_to(plan) }
}

pub fn redo_change() {
  var plan = copy @current
  if @history.redo(edit plan) { step_to(plan) }
}

// Every step comes through here, so that none can overwrite a table that this tab hasn't seen.
fn step_to(plan: Plan) {
  if not @saved.has_failed {
    @shared_table = @saved.value.own
    return save(plan)
  }

  match course_for(plan, @shared_table, stored_plan()) {
    :save => save(plan)
    :withhold => @withheld = plan
    :follow(theirs) => follow(theirs)
  }
}

fn save(plan: Plan) {
  @withheld = none
  @saved.set(plan)
}

// Gives up this tab's work for another's. Undo is emptied, or it would take their rows away.
fn follow(theirs: Plan) {
  @history.clear()
  @shared_table = theirs.own
  save(theirs)
  toasts.show("Another tab has changed your table, so this one now has that tab's work.")
}

// It's read past the slot, which has stopped following other tabs.
fn stored_plan() -> Plan? { json.try_decode<Plan>(try Storage.get(:local, storage_key)) }
