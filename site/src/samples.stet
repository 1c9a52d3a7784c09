// Made-up tables to try. Each is drawn from a fixed seed, so it's the same on every visit.
import json { Json }
import random { Rng }

pub table Sample | title: Str         | hint: Str {
  fossils        | "Fossil outings"   | "Where and when does she come home with a fossil?"
  loaves         | "Sourdough loaves" | "What makes a loaf rise?"
  tosses         | "Lucky socks"      | "These coin tosses are pure chance. See what the slate makes of them."
}

pub Sample is Json

pub fn Sample.text(self) -> Text {
  match self {
    :fossils =>
      table_of("Place,Weather,Rock,Tide (m),Hours,Dog came,Found a fossil", 400, 13, outing)
    :loaves =>
      table_of("Flour,Starter fed (h ago),Kitchen (°C),Proof (h),Lid on,Rose well", 320, 3, loaf)
    :tosses => table_of("Socks,Day,Hand,Height (cm),Coffees,Heads", 280, 2, toss)
  }
}

fn table_of(headings: Str, count: Int, seed: Int, row: fn(edit Rng) -> List<Text>) -> Text {
  var rng = random.new(seed), text = "{headings}\n"
  for _ in 0..count { text.add("{row(edit rng).join(",")}\n") }
  text
}

fn outing(edit rng: Rng) -> List<Text> {
  place = pick(edit rng, ["Gull Cove", "Black Scar", "Mill Bay", "Chapel Ledge"])
  weather = pick(edit rng, ["sun", "fog", "drizzle", "storm", "storm", "sun"])
  rock = pick(edit rng, ["shale", "shale", "limestone", "sandstone", "chalk", "granite"])
  tide = rng.between(2, 42)
  hours = rng.between(1, 6)
  chance = if rock is "shale" | "limestone" {
    if tide <= 20 { 0.95 } else if weather == "storm" { 0.9 } else { 0.08 }
  } else if place == "Chapel Ledge" and hours >= 3 {
    0.88
  } else {
    0.04
  }

  [
    place,
    forgetting(edit rng, 0.04, weather),
    forgetting(edit rng, 0.03, rock),
    forgetting(edit rng, 0.06, "{tide / 10}.{tide % 10}"),
    "{hours}",
    yes_or_no(edit rng, 0.5),
    yes_or_no(edit rng, chance),
  ]
}

fn loaf(edit rng: Rng) -> List<Text> {
  flour = pick(edit rng, ["white", "white", "spelt", "wholemeal", "rye"])
  fed = rng.between(3, 20)
  warmth = rng.between(16, 27)
  hours = rng.between(3, 10)
  is_proved = if warmth >= 22 { hours <= 7 } else { hours >= 6 }
  chance = if fed > 14 {
    0.06
  } else if flour == "rye" {
    0.2
  } else if is_proved {
    0.94
  } else {
    0.15
  }

  [
    flour,
    forgetting(edit rng, 0.05, "{fed}"),
    forgetting(edit rng, 0.05, "{warmth}"),
    "{hours}",
    yes_or_no(edit rng, 0.6),
    yes_or_no(edit rng, chance),
  ]
}

fn toss(edit rng: Rng) -> List<Text> {
  height = rng.between(20, 90)
  [
    pick(edit rng, ["red", "striped", "odd", "woolly", "spotted"]),
    pick(edit rng, ["Mon", "Tue", "Wed", "Thu", "Fri"]),
    pick(edit rng, ["left", "right"]),
    forgetting(edit rng, 0.05, "{height}"),
    "{rng.below(5)}",
    yes_or_no(edit rng, 0.5),
  ]
}

fn pick(edit rng: Rng, choices: [Str]) -> Text { choices[rng.below(choices.size)] }

fn forgetting(edit rng: Rng, chance: F64, cell: Str) -> Text {
  if rng.chance(chance) { "" } else { cell }
}

fn yes_or_no(edit rng: Rng, chance: F64) -> Text {
  if rng.chance(chance) { "yes" } else { "no" }
}
