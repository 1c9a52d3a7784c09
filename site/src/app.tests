import test_tabs { css, open_tab }
import ./driving { crack, display, is_gold }
import ./samples { Sample }

with test_tabs

test "tapped pieces break, and each fleck is gold just if its outing found a fossil" {
  tab = open_tab("/")
  tab.set_frame_rate(5)
  crack(tab, ["", "L"])

  lines = Sample.fossils.text().lines().map(line => Text(line))
  shown = display(tab, ["", "L"])
  for at, part in shown.scene.parts {
    if not part.piece.is_fragment() { continue }
    for fleck in part.stone.flecks.first_items(15) {
      point = shown.on_canvas(at, fleck.at)
      expect is_gold(tab.color_at(css("canvas"), point.x, point.y))
        == lines[fleck.row + 1].ends_with("yes")
    }
  }
}
