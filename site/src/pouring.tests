import test_tabs { css, open_tab, wait }
import ./picture/trickle
import ./tests/helpers/canvas { display, is_gold }
import ./tests/helpers/fossils { is_soft, outings, percent_found }
import ./tests/helpers/logs { log_of }
import ./tests/helpers/steps { crack_and_pour, paste_table, quiet_tab }

with test_tabs

test "the verdict's figures are those of the held-back outings" {
  set_time_limit(120s)
  tab = quiet_tab()
  expect tab.is_disabled("Pour the held-back rows")
  tab.click("Crack all mixed")
  tab.click("Pour the held-back rows")
  wait(1s)

  held = outings().filter(outing => outing.is_held_back)
  rich = held.filter(is_soft)
  poor = held.filter(outing => not is_soft(outing))
  (rich_finds, poor_finds) = (rich.count(it => it.found), poor.count(it => it.found))
  expect tab.is_visible("The pattern holds")
  expect tab.is_visible("{rich_finds} of {rich.size} held back")
  expect tab.is_visible("{poor_finds} of {poor.size} held back")
  slab = outings().filter(outing => not outing.is_held_back)
  expect tab.texts(css(".verdict .muted")) == [
    "{percent_found(slab.filter(is_soft))} in the slab",
    "{percent_found(slab.filter(outing => not is_soft(outing)))} in the slab",
  ]
  expect tab.texts(css(".score")) == [
    "Going by the majority in each fragment gets {rich_finds + poor.size - poor_finds} of 100 right. "
      + "The uncracked slab gets {100 - rich_finds - poor_finds}.",
  ]

  shown = display(tab, [""])
  tray = trickle.tray_under(1, shown.scene, shown.frame)
  for slot in 0..rich.size {
    point = shown.frame.camera.apply(tray.slot(slot))
    expect is_gold(tab.color_at(css("canvas"), point.x, point.y)) == (slot < rich_finds)
  }
}

test "the verdict waits for the last row, and a change partway takes the rows back" {
  set_time_limit(120s)
  tab = open_tab("/")
  tab.set_frame_rate(4)
  tab.click("Crack all mixed")
  tab.click("Pour the held-back rows")
  wait(2s)
  tab.click("Crack all mixed")
  wait(6s)
  expect not tab.is_visible("The pattern holds")

  tab.click("Pour the held-back rows")
  wait(3s)
  tab.click("Pour again")
  wait(3s)
  expect not tab.is_visible("The pattern holds")
  wait(3s)
  expect tab.is_visible("The pattern holds")
  tab.click("Undo")
  expect not tab.is_visible("The pattern holds")
}

test "a pattern in coin tosses is called chance" {
  tab = quiet_tab()
  tab.type("Table", "Lucky socks")
  for _ in 0..4 { tab.click("Crack all mixed") }
  tab.click("Pour the held-back rows")
  wait(1s)
  expect tab.is_visible("This could be chance")
}

test "a verdict warns against a second look, whether it's good, bad or missing" {
  set_time_limit(120s)
  tab = quiet_tab()
  headline = each("The pattern holds", "This could be chance", "Too few rows to tell")
  match headline {
    "This could be chance" => tab.type("Table", "Lucky socks")
    "Too few rows to tell" => paste_table(tab, log_of("Hours", 12, n => "{n}", n => n > 6))
    else => {}
  }

  _ = crack_and_pour(tab)
  expect tab.texts(css(".verdict :is(h2, .caution)")) == [
    headline,
    "Changing the cracks or the draw after seeing this verdict makes the next one less trustworthy.",
  ]
}
