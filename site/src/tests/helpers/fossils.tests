// The fossil sample, read without the page's own code, to check its figures against.
import ../../rules/setup
import ../../samples { Sample }

pub data Outing { rock: Text, tide: F64?, found: Bool, is_held_back: Bool }

pub fn outings() -> List<Outing> {
  usual = setup.Setup { outcome: 6, success: "yes", smallest: 12 }
  lines = Sample.fossils.text().lines().map(line => Text(line))
  List.filled_by(400, index => {
    cells = lines[index + 1].split(',').list()
    Outing {
      rock: cells[2],
      tide: cells[3].to_float(),
      found: cells[6] == "yes",
      is_held_back: usual.holds_back(index),
    }
  })
}

// The left side of the fossil slab's first crack.
pub fn is_soft(outing: Outing) -> Bool { outing.rock is "shale" | "limestone" | "" }

pub fn percent_found(some_outings: [Outing]) -> Text {
  "{(100.0 * F64(some_outings.count(it => it.found)) / F64(some_outings.size)).round().to_fixed(0)}%"
}
