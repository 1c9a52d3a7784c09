// The steps by which the page gets from a plan to its table, its setup and its strikes. The early
// ones leave out the strikes, so that a strike doesn't read the table again.
import ./plan as plans { Makings, OwnTable, Plan, opened, own_id }
import ./rules/setup { Setup }
import ./rules/sheet as sheets { Sheet }
import ./rules/slate { Strike }
import ./samples { Sample }

// `sample` is none for the person's own table. If a sample is standing in for that, `trouble` says
// why.
pub data Opening { sample: Sample?, sheet: Sheet, setup: Setup, trouble: Text? = none }

pub fn read_own(own: OwnTable?) -> Sheet? { plans.readable_sheet((try own).text) }

pub fn without_strikes(take plan: Plan) -> Plan {
  claim result.table == old plan.table and result.own == old plan.own
  claim every id: Text {
    result.progress_of(id) == plans.Progress { ..(old plan).progress_of(id), strikes: [] }
  }

  for _, edit progress in plan.progress { progress.strikes = [] }
  plan
}

// If the person's own table can't be read any more, a sample stands in.
pub fn Opening.new(plan: Plan, own_sheet: Sheet?) -> Opening {
  if plan.table == own_id
      and own_sheet is some(sheet)
      and plan.progress_of(own_id).setup_for(sheet) is some(setup) {
    return Opening { sample: none, sheet, setup }
  }

  sample = Sample.from_name(plan.table) else Sample.fossils
  sheet = plans.readable_sheet(sample.text()) else panic("every sample can be read")
  setup = plan.progress_of(sample.name).setup_for(sheet) else panic("every sample has an outcome")
  trouble = if plan.table == own_id { plan.own.map(own => trouble_with(own.text)) } else { none }
  Opening { sample, sheet, setup, trouble }
}

// A table that didn't open either isn't a table, or has no outcome.
fn trouble_with(text: Str) -> Text {
  _ = sheets.parse(text) catch unusable { return unusable.reason }
  "It has no yes-or-no column."
}

pub fn Opening.table_id(self) -> Text { @sample?.name else own_id }

pub fn Opening.strikes_in(self, plan: Plan) -> List<Strike> {
  plan.progress_of(@table_id()).strikes
}

// These are the calls that work.stet makes. They give the person's own table just as the claims in
// plan.stet read it, or else a sample with its own setup and strikes.
pub proof fn the_page_opens_what_is_claimed(plan: Plan) {
  claim if Opening(without_strikes(plan), read_own(plan.own)) returns opening {
    if plan.table == own_id and opened(plan) is some(own) {
      opening.sample is none
        and opening.sheet == own.sheet
        and opening.setup == own.setup
        and opening.strikes_in(plan) == own.strikes
    } else {
      opening.sample is some(sample)
        and sample == (Sample.from_name(plan.table) else Sample.fossils)
        and plans.readable_sheet(sample.text()) == opening.sheet
        and plan.progress_of(sample.name).setup_for(opening.sheet) == opening.setup
        and opening.strikes_in(plan) == plan.progress_of(sample.name).strikes
    }
  }

  // There's a reason to give just if the person asked for their table, and got a sample.
  claim if Opening(without_strikes(plan), read_own(plan.own)) returns opening {
    (opening.trouble is not none)
      == (plan.table == own_id and plan.own is not none and opening.sample is not none)
  }
}
