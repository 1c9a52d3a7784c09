// The choices that are saved. The slate is worked out from these, so it always fits them.
import json { Json }
import ./rules/setup as setups { Setup }
import ./rules/sheet as sheets { Sheet }
import ./rules/slate { Strike }

// How far the work on one table has got. Without a setup, the suggested one is used.
pub data Progress { setup: Setup? = none, strikes: List<Strike> = [] }
pub Progress is Json

pub data OwnTable { name: Text, text: Text }
pub OwnTable is Json

// A table goes by its sample's name, or by this.
pub const own_id = "own"

pub data Plan {
  table: Text = "fossils",
  own: OwnTable? = none,
  progress: Map<Text, Progress> = Map(),
}

pub Plan is Json

// A new version of the same table keeps its progress, so that rows can be added as they're logged.
pub fn Plan.adopt(edit self, take own: OwnTable) {
  // While a table keeps its headings, it's never refused for what its rows say, and no change to
  // them alters its outcome or its success.
  claim if own_study(old self) is some(before) and sheets.parse(own.text) returns sheet {
    if sheet.names == before.names { succeeds and own_study(self) == before }
  }

  names = usable_sheet(own.text).names
  old_names = @own.map(old => readable_sheet(old.text)?.names) else none
  if old_names != names { @progress[own_id] = Progress {} }
  @own = own
  @table = own_id
}

// The headings of the person's own table, and what the page looks for in it.
spec data Study { names: List<Text>, outcome: Size, success: Text }

spec fn own_study(plan: Plan) -> Study? {
  sheet = try readable_sheet((try plan.own).text)
  setup = setup_for(sheet, (plan.progress.get(own_id) else Progress {}).setup)
  Study { names: sheet.names, outcome: setup.outcome, success: setup.success }
}

// Fails with the reason if the text isn't a table with an outcome.
fn usable_sheet(text: Str) -> Sheet {
  sheet = sheets.parse(text)
  _ = setups.suggest(sheet)
  sheet
}

pub fn readable_sheet(text: Str) -> Sheet? {
  usable_sheet(text) catch _ { return none }
}

pub fn setup_for(sheet: Sheet, chosen: Setup?) -> Setup {
  if chosen is some(setup) and setup.suits(sheet) { return setup }
  setups.suggest(sheet) catch _ { panic("a table is only used if it has an outcome") }
}
