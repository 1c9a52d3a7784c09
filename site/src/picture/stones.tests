import ../rules/dateless { slab_of }
import ../rules/question { Code, Row }
import ../rules/slate { Strike }
import ./shattered { shattered }

test "each row is one fleck, in the stone of its own fragment" {
  slate = shattered(each(0, 2, 12))
  stones = carve(slate)
  for row in slate.rows {
    stone = stones[slate.landing(row)]
    fleck = stone.flecks.first_where(it => it.row == row.index) else panic("the row has no fleck")
    expect fleck.is_success == (row.outcome == true) and stone.core.holds(fleck.at, margin: -4.0)
  }

  for at, piece in slate.pieces { expect stones[at].tally == piece.tally(slate.rows) }
}

test "a crack shares out the stone's area by its rows" {
  stones = carve(shattered(1))
  for side in stones[1..] {
    expect (side.core.area() / stones[0].core.area()).is_near(F64(side.flecks.size) / 300.0, 1e-6)
  }
}

test "a stone that has had sixty slivers peeled off still has room for its flecks" {
  rows =
    List.filled_by(200, index => Row { index, answers: [Code(index)], outcome: index % 2 == 0 })
  slate = slab_of(rows, [:ordered(200)], 1)
    .after(List.filled_by(60, depth => Strike { place: "R".repeat(depth) }))
  expect slate.fragment_count() == 61
  for stone in carve(slate) {
    expect F64(stone.flecks.size) * pi * stone.fleck_radius.powi(2) < stone.core.area() / 2.0
  }
}
