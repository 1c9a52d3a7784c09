import test_tabs { BrowserTab, becomes_true, css }
import ../tests/helpers/fossils { Outing, is_soft, outings, percent_found }
import ../tests/helpers/steps { quiet_tab, total_in }

with test_tabs

fn slab() -> List<Outing> { outings().filter(outing => not outing.is_held_back) }

fn figures(some_outings: [Outing]) -> Text {
  "{some_outings.count(outing => outing.found)} of {some_outings.size}"
}

test "the layers say which outings they hold, and how many of those found a fossil" {
  set_time_limit(120s)
  tab = quiet_tab()
  tab.click("Crack all mixed")
  (soft, hard) = (slab().filter(is_soft), slab().filter(outing => not is_soft(outing)))
  expect tab.texts(css(".condition"))
    == ["Rock: limestone or shale (or blank)", "Rock: chalk, granite or sandstone"]
  expect tab.texts(css(".share b")) == [percent_found(soft), percent_found(hard)]
  expect tab.texts(css(".share small")) == [figures(soft), figures(hard)]
  expect tab.count(css(".held")) == 0

  tab.click("Pour the held-back rows")
  expect becomes_true(1s, () => tab.count(css(".held")) == 2)
  held = outings().filter(outing => outing.is_held_back and is_soft(outing))
  expect tab.texts(css(".held"))[0] == "Held back: {percent_found(held)}, {figures(held)}"
}

test "the layers run from richest to poorest, and hold every row of the slab once" {
  tab = quiet_tab()
  for _ in 0..3 { tab.click("Crack all mixed") }
  shares = tab.texts(css(".share b")).map(text => text.replace("%", "").to_int() else -1)
  expect shares.size == 6 and shares.reversed().is_sorted() and shares[5] >= 0
  expect tab.texts(css(".share small")).sum(total_in) == 300
}

fn asked(tab: BrowserTab) -> List<Text> { tab.texts(css(".question[aria-pressed=true] .answer")) }

fn is_low(outing: Outing, limit: F64, blanks_are_low: Bool) -> Bool {
  outing.tide.map(tide => tide <= limit) else blanks_are_low
}

fn mixing(side: [Outing]) -> F64 {
  F64(side.count(outing => outing.found) * side.count(outing => not outing.found)) / F64(side.size)
}

// The best question about the tide, found by trying them all.
fn best_tide() -> (F64, Bool) {
  rows = slab()
  var best = (0.0, false), least = F64.infinity()
  for tenths in 5..40 {
    for blanks_are_low in [false, true] {
      limit = F64(tenths) / 10.0
      left = mixing(rows.filter(it => is_low(it, limit, blanks_are_low)))
        + mixing(rows.filter(it => not is_low(it, limit, blanks_are_low)))
      if left < least { (best, least) = ((limit, blanks_are_low), left) }
    }
  }

  best
}

test "a piece can be cracked along a question of one's own choosing" {
  tab = quiet_tab()
  tab.click("Piece")
  expect tab.name_of(css(".questions li:first-child button")) == "Crack by Rock"
  tab.click("Crack by Tide (m)")
  (limit, blanks_are_low) = best_tide()
  (low_words, high_words) = if blanks_are_low { (" or blank", "") } else { ("", " or blank") }
  expect asked(tab)
    == ["up to {limit.to_fixed(1)}{low_words}", "over {limit.to_fixed(1)}{high_words}"]

  high = slab().filter(outing => not is_low(outing, limit, blanks_are_low))
  expect tab.texts(css(".question[aria-pressed=true] .outcome"))[1]
    == "{percent_found(high)} of {high.size}"

  low = slab().filter(outing => is_low(outing, limit, blanks_are_low))
  cleared = 100.0 * (1.0 - (mixing(low) + mixing(high)) / mixing(slab()))
  expect tab.texts(css(".question[aria-pressed=true] .gain")) == ["clears {cleared.to_fixed(0)}%"]
}

test "choosing a crack's own question again keeps what's under it, and another replaces that" {
  tab = quiet_tab()
  for _ in 0..2 { tab.click("Crack all mixed") }
  tab.click("Piece")
  tab.click("Crack by Rock")
  expect tab.has_text(css(".guide"), "4 fragments")
  tab.click("Crack by Dog came")
  expect tab.has_text(css(".guide"), "2 fragments")
}

test "a crack is mended without touching its neighbor, and the notebook follows" {
  tab = quiet_tab()
  for _ in 0..2 { tab.click("Crack all mixed") }
  tab.click(css(".layers li:first-child button"))
  expect tab.is_visible("A fragment") and tab.is_focused(css("#piece"))
  tab.click("Broke from")
  tab.click("Mend this crack")
  expect tab.has_text(css(".guide"), "3 fragments") and tab.is_visible("A fragment")
  tab.click("Mend all")
  expect tab.is_visible("The whole slab")
}
