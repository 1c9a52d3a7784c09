import test_tabs { BrowserTab, css, open_tab, wait }
import ./samples { Sample }
import ./tests/helpers/canvas { crack, display, is_gold, tap_at }
import ./tests/helpers/steps { quiet_tab }

with test_tabs

test "tapped pieces break, and each fleck is gold just if its outing found a fossil" {
  set_time_limit(120s)
  tab = open_tab("/")
  tab.set_frame_rate(5)
  crack(tab, ["", "L"])

  lines = Sample.fossils.text().lines().map(line => Text(line))
  shown = display(tab, ["", "L"])
  for at, part in shown.scene.parts {
    if not part.piece.is_fragment() { continue }
    for fleck in part.stone.flecks.first_items(15) {
      point = shown.on_canvas(at, fleck.at)
      expect is_gold(tab.color_at(css("canvas"), point.x, point.y))
        == lines[fleck.row + 1].ends_with("yes")
    }
  }
}

fn advice(tab: BrowserTab) -> Text { tab.texts(css(".guide [role=status]")).join("") }

test "cracks survive a reload, and can be mended, undone and redone" {
  set_time_limit(120s)
  tab = open_tab("/")
  tab.set_frame_rate(5)
  expect tab.is_disabled("Undo") and tab.is_disabled("Mend all")
  tab.click("Crack all mixed")
  tab.click("Crack all mixed")
  tab.reload()
  expect advice(tab) == "4 fragments. Tap a mixed one to crack it again."

  tab.click("Mend all")
  expect advice(tab).ends_with("Tap the slab to crack it.")
  tab.press("ctrl+z")
  expect advice(tab).starts_with("4 fragments")
  tab.click("Redo")
  expect advice(tab).ends_with("Tap the slab to crack it.") and tab.is_disabled("Redo")
}

test "another table starts whole, and Undo brings the last one back" {
  tab = open_tab("/")
  tab.click("Crack all mixed")
  tab.type("Table", "Sourdough loaves")
  expect advice(tab) == "What makes a loaf rise? Tap the slab to crack it."
  expect tab.is_visible("Rose well: yes")
  tab.click("Undo")
  expect advice(tab).starts_with("2 fragments") and tab.is_visible("Found a fossil: yes")
}

test "two tabs share one slate, and neither can undo the other's work" {
  first = open_tab("/")
  second = open_tab("/")
  first.click("Crack all mixed")
  wait(100ms)
  second.click("Crack all mixed")
  wait(100ms)
  expect advice(first).starts_with("4 fragments") and first.is_disabled("Undo")
}

test "the slate still cracks when nothing can be saved" {
  tab = open_tab("/")
  warning = "This browser can't save your work, so a reload will lose it."
  expect not tab.is_visible(warning)
  tab.set_storage_full(true)
  tab.click("Crack all mixed")
  expect tab.is_visible(warning)
  expect advice(tab).starts_with("2 fragments")
}

test "a quick second tap doesn't crack a piece that hasn't broken off yet" {
  set_time_limit(120s)
  tab = open_tab("/")
  wait(1500ms)
  point = display(tab, []).middle_of("")
  tap_at(tab, point)
  wait(100ms)
  tap_at(tab, point)
  expect advice(tab).starts_with("2 fragments")
}

test "the page fits a phone, with its buttons on the first screen" {
  tab = quiet_tab()
  tab.resize(360, 700)
  for _ in 0..3 { tab.click("Crack all mixed") }
  tools = tab.bounding_box(css(".tools"))
  expect tools.y + tools.height <= 700.0
  for section in ["Layers", "Piece", "Forecast", "Setup"] {
    tab.click(section)
    expect not tab.overflows_horizontally(css("html"))
  }
}

test "random clicking and typing never breaks the page" {
  set_time_limit(240s)
  tab = quiet_tab()
  tab.click("Crack all mixed")
  tab.run_random_steps(150)
}
