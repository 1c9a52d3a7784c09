import ./shattered { shattered }

test "each row is one fleck, in the stone of its own fragment" {
  slate = shattered(each(0, 2, 12))
  stones = carve(slate)
  for row in slate.rows {
    stone = stones[slate.landing(row)]
    fleck = stone.flecks.first_where(it => it.row == row.index) else panic("the row has no fleck")
    expect fleck.is_success == (row.outcome == true) and stone.core.holds(fleck.at, margin: -4.0)
  }

  for at, piece in slate.pieces { expect stones[at].tally == piece.tally(slate.rows) }
}

test "a crack shares out the stone's area by its rows" {
  stones = carve(shattered(1))
  for side in stones[1..] {
    expect (side.core.area() / stones[0].core.area()).is_near(F64(side.flecks.size) / 300.0, 1e-6)
  }
}
