import ./draw { Spacing }
import ./sheet

test "Setup's choices go by the present draw" (seed: u32, spacing: Spacing) {
  setup = Setup { outcome: 0, success: "yes", smallest: 1, spacing, seed }
  var text = "Found,Side,Note\n"
  for index in 0..40 {
    usual = if index < 20 { "yes,left,x" } else { "no,right,x" }
    text.add(if setup.holds_back(index) { "a{index},a{index},y\n" } else { "{usual}\n" })
  }

  table = sheet.parse(text)
  expect Choices(table, setup) == Choices { outcomes: [0, 1], successes: ["yes", "no"] }
  expect looking_for(1, table, setup) == Setup { ..setup, outcome: 1, success: "left" }
}
