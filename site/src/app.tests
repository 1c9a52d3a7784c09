import test_tabs { css, open_tab, wait }
import ./samples { Sample }
import ./tests/helpers/canvas { crack, display, is_gold, tap_at }
import ./tests/helpers/steps { advice, quiet_tab }

with test_tabs

test "tapped pieces break, and each fleck is gold just if its outing found a fossil" {
  set_time_limit(120s)
  tab = open_tab("/")
  tab.set_frame_rate(5)
  crack(tab, ["", "L"])

  lines = Sample.fossils.text().lines().map(line => Text(line))
  shown = display(tab, ["", "L"])
  for at, part in shown.scene.parts {
    if not part.piece.is_fragment() { continue }
    for fleck in part.stone.flecks.first_items(15) {
      point = shown.on_canvas(at, fleck.at)
      expect is_gold(tab.color_at(css("canvas"), point.x, point.y))
        == lines[fleck.row + 1].ends_with("yes")
    }
  }
}

test "a quick second tap doesn't crack a piece that hasn't broken off yet" {
  set_time_limit(120s)
  tab = open_tab("/")
  wait(1500ms)
  point = display(tab, []).middle_of("")
  tap_at(tab, point)
  wait(100ms)
  tap_at(tab, point)
  expect advice(tab).starts_with("2 fragments")
}

test "the page fits a phone, with its buttons on the first screen" {
  tab = quiet_tab()
  tab.resize(360, 700)
  for _ in 0..3 { tab.click("Crack all mixed") }
  tools = tab.bounding_box(css(".tools"))
  expect tools.y + tools.height <= 700.0
  for section in ["Layers", "Piece", "Forecast", "Setup"] {
    tab.click(section)
    expect not tab.overflows_horizontally(css("html"))
  }
}

test "random clicking and typing never breaks the page" {
  set_time_limit(240s)
  tab = quiet_tab()
  tab.click("Crack all mixed")
  tab.run_random_steps(150)
}
