test "exactly one row of each run is held back" (seed: u32, spacing: Spacing, run: u16) {
  draw = Draw { spacing, seed }
  expect List.filled_by(spacing, i => run * spacing + i).count(index => draw.holds_back(index)) == 1
}
