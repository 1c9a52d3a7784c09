import ./rules/dig { Dig }
import ./rules/sheet
import ./rules/slate { Strike }
import ./rules/suggestion { suggest }
import ./rules/trial { Trial, Verdict }

fn verdict_on(sample: Sample) -> Verdict {
  table = sheet.parse(sample.text())
  dig = Dig(table, suggest(table))
  places = ["", "L", "R", "LL", "LR", "RL", "RR"]
  Trial(dig.slab.after(places.map(place => Strike { place })), dig.held_back).verdict()
}

test "the planted patterns hold, and the coin tosses' doesn't" {
  expect verdict_on(:fossils) == :holds
  expect verdict_on(:loaves) == :holds
  expect verdict_on(:tosses) == :chance
}
