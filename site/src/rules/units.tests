fn unit_of(cell: Str) -> Unit? { split(cell).1 }

test "a unit is one word of letters, degrees and slashes, with or without a space before it" {
  for word in ["m", "°c", "km/h", "°", "μg/l", "år"] {
    for space in ["", " ", "\u{a0}"] {
      (before, unit) = split("1.5{space}{word}")
      expect before == "1.5" and unit == word
    }
  }

  for cell in ["5", "1e2", "5/h", "5 /h", "5 m²", "5 m.", "m", "Gull Cove", "7 pm", "7AM"] {
    expect split(cell).0 == cell and unit_of(cell) is none
  }
}

test "capitals don't matter, and nor does a final s after two letters" {
  for (a, b) in [("m", "M"), ("hour", "HOURS"), ("hr", "hrs"), ("år", "ÅRS"), ("µm", "μM")] {
    expect unit_of("1 {a}") == unit_of("2 {b}") and unit_of("1 {a}") is not none
  }

  for (a, b) in [("m", "ms"), ("μ", "μs"), ("m/m", "m/ms"), ("km", "km/s"), ("inch", "inches")] {
    expect unit_of("1 {a}") != unit_of("2 {b}")
  }
}

// A dot stands for a bare number.
fn prevailing_in(letters: Str) -> Unit? {
  prevailing(letters.bytes.map(letter => if letter == '.' { none } else { some("{Char(letter)}") }))
}

test "nine bare numbers in ten have no unit, and any fewer have the commonest" {
  expect prevailing_in("") is none and prevailing_in("m.........") is none
  expect prevailing_in("m........") == "m" and prevailing_in("g......mm") == "m"
}

test "a tie goes to the unit that comes first, and not to the one that gets there first" {
  expect prevailing_in("mggm") == "m" and prevailing_in(".gmmg") == "g"
}
