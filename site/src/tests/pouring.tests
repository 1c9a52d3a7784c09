// Pouring the held-back rows, and the verdict on them.
import test_tabs { css, open_tab, wait }
import ../picture/trickle
import ./helpers/canvas { display, is_gold }
import ./helpers/fossils { is_soft, outings, percent_found }
import ./helpers/logs { log_of }
import ./helpers/steps { crack_and_pour, cracked_tab, paste_table, pour, quiet_tab }

with test_tabs

test "the verdict's figures are those of the held-back outings" {
  set_time_limit(120s)
  tab = quiet_tab()
  expect tab.is_disabled("Pour the held-back rows")
  tab.click("Crack all mixed")
  tab.click("Pour the held-back rows")
  wait(1s)

  held = outings().filter(outing => outing.is_held_back)
  rich = held.filter(is_soft)
  poor = held.filter(outing => not is_soft(outing))
  (rich_finds, poor_finds) = (rich.count(it => it.found), poor.count(it => it.found))
  expect tab.is_visible("The pattern holds")
  expect tab.is_visible("{rich_finds} of {rich.size} held back")
  expect tab.is_visible("{poor_finds} of {poor.size} held back")
  slab = outings().filter(outing => not outing.is_held_back)
  expect tab.texts(css(".verdict .muted")) == [
    "{percent_found(slab.filter(is_soft))} in the slab",
    "{percent_found(slab.filter(outing => not is_soft(outing)))} in the slab",
  ]
  expect tab.texts(css(".score")) == [
    "Going by the majority in each fragment gets {rich_finds + poor.size - poor_finds} of 100 right. "
      + "The uncracked slab gets {100 - rich_finds - poor_finds}.",
  ]

  shown = display(tab, [""])
  tray = trickle.tray_under(1, shown.scene, shown.frame)
  for slot in 0..rich.size {
    point = shown.frame.camera.apply(tray.slot(slot))
    expect is_gold(tab.color_at(css("canvas"), point.x, point.y)) == (slot < rich_finds)
  }
}

test "the verdict waits for the last row, and a change partway takes the rows back" {
  set_time_limit(120s)
  tab = open_tab("/")
  tab.set_frame_rate(4)
  tab.click("Crack all mixed")
  tab.click("Pour the held-back rows")
  wait(2s)
  tab.click("Crack all mixed")
  wait(6s)
  expect not tab.is_visible("The pattern holds")

  tab.click("Pour the held-back rows")
  wait(3s)
  tab.click("Pour again")
  wait(3s)
  expect not tab.is_visible("The pattern holds")
  wait(3s)
  expect tab.is_visible("The pattern holds")
  tab.click("Undo")
  expect not tab.is_visible("The pattern holds")
}

test "a pattern in coin tosses is called chance" {
  tab = quiet_tab()
  tab.type("Table", "Lucky socks")
  for _ in 0..4 { tab.click("Crack all mixed") }
  tab.click("Pour the held-back rows")
  wait(1s)
  expect tab.is_visible("This could be chance")
}

test "a verdict warns against a second look, whether it's good, bad or missing" {
  set_time_limit(120s)
  tab = quiet_tab()
  headline = each("The pattern holds", "This could be chance", "Too few rows to tell")
  match headline {
    "This could be chance" => tab.type("Table", "Lucky socks")
    "Too few rows to tell" => paste_table(tab, log_of("Hours", 12, n => "{n}", n => n > 6))
    else => {}
  }

  _ = crack_and_pour(tab)
  expect tab.texts(css(".verdict :is(h2, .caution)")) == [
    headline,
    "Changing the cracks or the draw after seeing this verdict makes the next one less trustworthy.",
  ]
}

test "a pattern that some held-back rows go against holds, but is weaker" {
  set_time_limit(120s)
  against = [24, 28, 40, 64, 104, 128, 148, 156]
  tab = cracked_tab(log_of("Tide", 160, n => "{n}", n => (n > 80) != against.has(n)))
  pour(tab)
  expect tab.texts(css(".verdict :is(h2, dd:not(.figure, .muted), .score)")) == [
    "The pattern holds, but it's weaker",
    "16 of 20 held back",
    "4 of 20 held back",
    "Going by the majority in each fragment gets 32 of 40 right. The uncracked slab gets 20.",
  ]
}

test "fragments that are all as rich as the slab get no figures and no score" {
  set_time_limit(120s)
  finds = [1, 5, 9, 13, 17, 21, 25, 30, 33, 37]
  tab = cracked_tab(log_of("Bay", 40, n => if n <= 20 { "a" } else { "b" }, n => finds.has(n)))
  pour(tab)
  expect tab.texts(css(".share small")) == ["5 of 15", "5 of 15"]
  expect tab.texts(css(".verdict :is(h2, dd, .score)")) == ["There's no pattern to test"]
}
