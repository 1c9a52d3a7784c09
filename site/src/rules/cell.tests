test "capitals don't matter, and the usual marks for a gap are blank" {
  expect outcome_spelling("Shale") == outcome_spelling("SHALE")
    and outcome_spelling("None") == "none"
  expect outcome_spelling(each("", "?", "-", "NA", "n/a", "NULL", `"`)) is none
}

test "the two spellings differ on a typeset minus" {
  expect outcome_spelling("−") == "−" and outcome_spelling("A−") == "a−"
  expect answer_spelling("−") is none and answer_spelling("A−") == "a-"
}
