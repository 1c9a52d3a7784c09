import random
import ./dateless { slab_of }
import ./question { Code }

// Column 0 is a depth from 0 to 3, and column 1 is one of two rocks. Only deep shale succeeds.
fn quarry(smallest: Smallest) -> Slate {
  var rows = List<Row>()
  for depth in 0..4 {
    for rock in [0, 0, 1] {
      answers: List<Code?> = [Code(depth), Code(rock)]
      rows.push(Row { index: rows.size, answers, outcome: depth == 3 and rock == 0 })
    }
  }

  slab_of(rows, [:ordered(4), :named(2, 12)], smallest)
}

fn tallies(slate: Slate) -> List<Text> {
  slate.pieces.filter(piece => piece.is_fragment()).map(piece => {
    tally = piece.tally(slate.rows)
    "{piece.place} {tally.successes}/{tally.total()}"
  })
}

test "two strikes expose the deep shale" {
  slate = quarry(1).after([Strike { place: "" }, Strike { place: "R" }])
  expect tallies(slate) == ["L 0/9", "RL 2/2", "RR 0/1"]
}

test "a strike can name its column" {
  slate = quarry(1).after([Strike { place: "", column: 1 }])
  expect tallies(slate) == ["L 2/8", "R 0/4"]
  expect slate.pieces[0].crack?.is_automatic == false
}

test "a strike goes by its topic, wherever that is, and is skipped if it isn't there" {
  (month, next) = (Topic { column: 0, part: :month }, Topic { column: 1 })
  plain = quarry(1)
  dated = Slate(plain.rows, plain.values, [month, Topic { column: 3 }], 1)
  expect tallies(dated.after([Strike("", month)])) == ["L 0/9", "R 2/3"]
  expect tallies(dated.after([Strike { place: "", column: 3 }])) == ["L 2/8", "R 0/4"]
  expect dated.after([Strike("", month)]).strikes() == [Strike("", month)]
  expect dated.after([Strike("", next)]) == dated and plain.after([Strike("", month)]) == plain
}

test "a strike says why it's refused" {
  var slate = quarry(2).after([Strike { place: "" }])
  expect slate.strike(Strike { place: "" }) fails Refusal.already_cracked
  expect slate.strike(Strike { place: "L" }) fails Refusal.pure
  expect slate.strike(Strike { place: "R" }) fails Refusal.too_small
  expect slate.strike(Strike { place: "RL" }) fails Refusal.no_such_piece
}

test "a row of blanks lands on the side that each crack names" {
  slate = quarry(1).after([Strike { place: "" }, Strike { place: "R" }])
  expect slate.pieces[0].crack?.question.blanks_say_yes == true
  blank = Row { index: 0, answers: [none, none], outcome: none }
  expect slate.pieces[slate.landing(blank)].place == "L"
}

test "a slate's strikes make it again" {
  slate =
    quarry(1).after([Strike { place: "", column: 1 }, Strike { place: "R" }, Strike { place: "L" }])
  expect slate.strikes() == [Strike { place: "", column: 1 }, Strike { place: "L" }]
  expect quarry(1).after(slate.strikes()).pieces == slate.pieces
}

test "a fragment isn't mixed once it's pure or too small to crack" {
  expect quarry(1).after([Strike { place: "" }]).mixed_places() == ["R"]
  expect quarry(2).after([Strike { place: "" }]).mixed_places().is_empty()
}

test "cracking stops at the most fragments that can be shown" {
  rows =
    List.filled_by(200, index => Row { index, answers: [Code(index)], outcome: index % 2 == 0 })
  var slate = slab_of(rows, [:ordered(200)], 1)
  while slate.mixed_places().first() is some(place) { slate.strike(Strike { place }) }
  expect slate.fragment_count() == 64
  expect slate.strike(Strike { place: "R".repeat(63) }) fails Refusal.crowded
}

type Answer = Int where 0 <= it <= 2

test "the first of the columns' cuts is the one that a tap makes" (
  cells: List<(Answer, Answer, Bool)>,
) {
  rows = cells.map(((a, b, outcome)) => Row { index: 0, answers: [Code(a), Code(b)], outcome })
  slate = slab_of(rows, [:ordered(3), :named(3, rows.size)], 1)
  expect slate.cuts_by_topic(slate.pieces[0]).first()?.question
    == slate.after([Strike { place: "" }]).pieces[0].crack?.question
}

test "the columns' cuts run from the cleanest down, and a tie goes to the earlier column" {
  // The first four rows succeed. Columns 1 and 3 are perfect, 4 is close, and 0 tells nothing.
  table = ["01010101", "00001111", "00001111", "11110000", "00011111"]
  rows = List.filled_by(8, index => Row {
    index,
    answers: table.map(column => some(Code(column[index] - '0'))).list(),
    outcome: index < 4,
  })

  slate = slab_of(rows, [:ordered(2), :named(2, 8), :ignored, :ordered(2), :named(2, 8)], 1)
  expect slate.cuts_by_topic(slate.pieces[0]).map(cut => cut.question.topic_index) == [1, 3, 4, 0]
}

type Side = left | right
type Way = List<Side> where it.size <= 3
data Blow { way: Way, column: Answer? }

fn cracks(slate: Slate) -> List<(Text, Question?, Bool?)> {
  slate.pieces
    .sorted_by(piece => piece.place[..])
    .map(piece => (piece.place, piece.crack?.question, piece.crack?.is_automatic))
}

// The page saves a slate's strikes after each tap, and shows the slate that they make.
test "any slate's strikes make the same cracks again" (seed: u32, blows: List<Blow>) {
  var rng = random.new(seed)
  rows = List.filled_by(40, index => Row {
    index,
    answers: List.filled_by(3, _ => if rng.chance(0.1) { none } else { some(Code(rng.below(4))) }),
    outcome: rng.chance(0.5),
  })

  slab = slab_of(rows, [:ordered(4), :named(4, 40), :ordered(4)], 2)
  strikes = blows.map(blow => Strike {
    place: blow.way.map(side => if side == :left { "L" } else { "R" }).join(""),
    column: blow.column.map(column => Int(column)),
  })

  // Most strikes only find their piece once others have been made.
  slate = slab.after(strikes + [Strike { place: "" }] + strikes + strikes)
  expect cracks(slab.after(slate.strikes())) == cracks(slate)
}
