// Made-up logs, and what a person would work out from their cells, without the page's own code.
import random { Rng }

pub const headings: List<Text> = ["Tide", "Rock", "Bay", "Rain", "Found"]

// Tide is a number, Rock has a few names and Bay has many. Any cell may be blank, and a rare rock
// may only be in the held-back rows.
pub fn made_up_log(seed: Int, count: Size, bays: Int = 16) -> List<List<Text>> {
  var rng = random.new(seed)
  List.filled_by(count, index => {
    tide = rng.below(30) - 8
    rock = if rng.chance(0.03) { "jet" } else { ["ash", "mud", "ore", "tar"][rng.below(4)] }
    bay = rng.below(bays)
    is_wet = rng.chance(0.4)
    is_good = [tide < 5, rock is "ash" | "tar", bay == 3, is_wet][(seed + index / 40).floor_mod(4)]
    found = if rng.chance(if is_good { 0.9 } else { 0.2 }) { "yes" } else { "no" }

    // Rain's blanks are all that it has to tell. Such a row keeps its outcome, so no line is empty.
    rain = if is_wet and found == "yes" { "" } else { "wet" }
    [
      forgetting(edit rng, "{F64(tide) / 2.0}"),
      forgetting(edit rng, rock),
      forgetting(edit rng, "b{bay}"),
      rain,
      if rain == "" { found } else { forgetting(edit rng, found) },
    ].list()
  })
}

fn forgetting(edit rng: Rng, cell: Str) -> Text {
  if rng.chance(0.1) { "" } else { cell }
}

pub fn text_of(log: [List<Text>]) -> Text {
  headings.join(",") + "\n" + log.map(cells => cells.join(",")).join("\n")
}

// Whether a signpost, such as "over 1.5, up to 3" or "not ash or blank", is meant for this cell.
pub fn leads(signpost: Str, cell: Str) -> Bool {
  if cell == "" {
    return signpost == "blank" or signpost.ends_with(" or blank")
  }

  answer = signpost.strip_suffix(" or blank") else signpost
  if answer is "anything" | "blank" { return answer == "anything" }
  if answer.strip_prefix("not ") is some(others) { return not leads(others, cell) }
  parts = answer.replace(" or ", ", ").split_text(", ").list().map(part => Text(part))
  amount = cell.to_float() else return parts.has(cell)
  parts.all(part => {
    (word, limit) = part.cut_last(' ')
    number = limit?.to_float() else panic("a limit is a number")
    match word {
      "over" => amount > number
      "up to" => amount <= number
      else => panic("a limit is either over or up to")
    }
  })
}
