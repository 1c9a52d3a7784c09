// What the person is working on. Only their choices are kept, and the slate is worked out from
// those, so that it always fits the table and the setup.
import ./rules/dig { Dig }
import ./rules/setup as setups
import ./rules/sheet as sheets
import ./rules/slate { Strike }
import ./samples { Sample }

var strikes = List<Strike>()

pub live sheet = sheets.parse(Sample.fossils.text()) catch _ { panic("a sample can be read") }
pub live setup = setups.suggest(@sheet) catch _ { panic("a sample has an outcome") }
pub live dig = Dig(@sheet, @setup)
pub live slate = @dig.slab.after(@strikes)

pub fn strike(place: Str) { @strikes.push(Strike { place }) }
