// Reads the words that the page paints on its canvas.
import test_tabs { BrowserTab, css, open_tab, wait }
import ../plan { Makings, opened }
import ../rules/dig { Dig }
import ../tests/helpers/by_hand { dealt, headings, leads, made_up_log, text_of, with_repeats }
import ../tests/helpers/canvas { Display, crack, display, display_of }
import ../tests/helpers/logs { log_of_places, place_at }
import ../tests/helpers/saved_work { saved_plan }
import ../tests/helpers/steps { count_once, cracked_tab, pour, quiet_tab, tab_with, toggle }
import ./geometry { Point }
import ./onlooker { Onlooker, Words }

shared type Reader { seen: List<Words> = [] }

Reader is Onlooker {
  fn sees_wiped(edit self) { @seen.clear() }
  fn sees(edit self, words: Words) { @seen.push(words) }
}

with test_tabs, Onlooker = Reader {}

// What's written around one stone.
data Reading { signpost: Text = "", question: Text = "", caption: Text = "", tray: Text = "" }

// The solid words within a box, from the top down. Its sides are measured from a point of the
// display.
fn words_near(point: Point, across: (F64, F64), down: (F64, F64), shown: Display) -> Text {
  var inside = Onlooker.seen.filter(words => {
    offset = shown.frame.camera.undo(words.at) - point
    words.opacity == 1.0 and across.0 < offset.x < across.1 and down.0 < offset.y < down.1
  })

  inside.sort_with((a, b) => a.at.y < b.at.y)
  inside.map(words => words.text).join(" ")
}

const centered = (-1.0, 1.0)

// Words belong to a piece by where they are on the canvas, and not by who painted them.
fn read_canvas(shown: Display) -> Map<Text, Reading> {
  var readings = Map<Text, Reading>()
  for at, part in shown.scene.parts {
    pose = shown.frame.stances[at].pose
    bottom = pose.bottom_of(part.stone)
    readings[part.piece.place] = Reading {
      signpost: words_near(pose.top_of(part.stone), centered, (-45.0, 0.0), shown),
      question: words_near(pose.apply(part.stone.middle), (9.0, 45.0), (-20.0, 20.0), shown),
      caption: words_near(bottom, centered, (0.0, 52.0), shown),
      tray: if part.piece.is_fragment() {
        words_near(bottom, centered, (83.0, 108.0), shown)
      } else {
        ""
      },
    }
  }

  // Nothing else is written, apart from the sieve's label.
  read =
    readings.values().sum(it => [it.signpost, it.question, it.caption, it.tray].sum(word_count))
  expect Onlooker.seen.sum(words => word_count(words.text)) == read + word_count(sieve_label())
  readings
}

fn word_count(text: Text) -> Int { text.words().list().size }

fn sieve_label() -> Text {
  Onlooker.seen.min_by(words => words.at.y.ordered_bits())?.text else panic("nothing is written")
}

// The last rows' figures are painted just after the verdict shows.
fn pour_and_settle(tab: BrowserTab) {
  pour(tab)
  wait(500ms)
}

test "each of the fossils' words is by its own stone, once the cracks have run" {
  set_time_limit(120s)
  tab = open_tab("/")
  tab.set_frame_rate(4)
  crack(tab, ["", "L", "R"])
  shown = display(tab, ["", "L", "R"])
  expect read_canvas(shown).values().all(reading => reading.tray == "")

  pour_and_settle(tab)
  expect sieve_label() == "100 rows held back"
  expect read_canvas(shown).values() == [
    Reading { question: "Rock?" },
    Reading { signpost: "limestone or shale or blank", question: "Tide (m)?" },
    Reading { signpost: "chalk, granite or sandstone", question: "Place?" },
    Reading { signpost: "up to 2.2", caption: "93% 68 of 73", tray: "93% · 25 of 27" },
    Reading { signpost: "over 2.2 or blank", caption: "33% 21 of 64", tray: "27% · 9 of 33" },
    Reading { signpost: "Chapel Ledge", caption: "57% 20 of 35", tray: "62% · 8 of 13" },
    Reading {
      signpost: "Black Scar, Gull Cove or Mill Bay or blank",
      caption: "5% 6 of 128",
      tray: "4% · 1 of 27",
    },
  ]

  tab.click("Mend all")
  wait(2s)
  expect read_canvas(display(tab, [])).values() == [Reading { caption: "38% 115 of 300" }]
}

test "the words that are read are really in ink, and nothing is painted over them" {
  set_time_limit(120s)
  tab = quiet_tab()
  tab.click("Crack all mixed")
  pour_and_settle(tab)
  expect Onlooker.seen.size == 11
  for words in Onlooker.seen {
    colors =
      List.filled_by(20, i => tab.color_at(css("canvas"), words.at.x + F64(i), words.at.y - 4.0))
    is_dark = colors.map(color => color.a > 60 and color.b < 180)
    expect is_dark.has(true) and is_dark.has(false)
  }
}

// The fragment that a person would find for a row, going by the words alone.
fn fragment_for(cells: [Text], readings: Map<Text, Reading>) -> Text {
  var place = ""
  while readings[place].question.strip_suffix("?") is some(heading) {
    cell = cells[headings.find(heading) else panic("a question names a column")]
    sides = ["{place}L", "{place}R"].filter(side => leads(readings[side].signpost, cell))
    expect sides.size == 1
    place = sides[0]
  }

  place
}

// The percentage, and the successes out of the rows that have an outcome.
fn figures(rows: [List<Text>]) -> (Text, Text) {
  (yes, all) = (rows.count(cells => cells[4] == "yes"), rows.count(cells => cells[4] != ""))
  ("{(100.0 * F64(yes) / F64(max(all, 1))).round().to_fixed(0)}%", "{yes} of {all}")
}

fn saved_makings(tab: BrowserTab) -> Makings {
  opened(saved_plan(tab)) else panic("the table opens")
}

fn read_own_canvas(tab: BrowserTab) -> Map<Text, Reading> {
  makings = saved_makings(tab)
  read_canvas(display_of(tab, Dig(makings.sheet, makings.setup), makings.strikes))
}

test "following the painted words puts each row of a table where the painted figures count it" {
  set_time_limit(240s)
  seed = each(0..6)
  counts_once = seed >= 4
  log = with_repeats(made_up_log(seed, 90), if counts_once { 60 } else { 0 }, seed)
  tab = tab_with(text_of(log))
  if counts_once { toggle(tab, count_once) }
  for _ in 0..4 {
    if tab.is_enabled("Crack all mixed") { tab.click("Crack all mixed") }
  }

  pour_and_settle(tab)

  (makings, readings) = (saved_makings(tab), read_own_canvas(tab))
  (in_slab, in_sieve) = dealt(log, counts_once, index => makings.setup.holds_back(index))
  (slab, held) = (in_slab.map(i => log[i]), in_sieve.map(i => log[i]))
  expect readings.size > 6 and sieve_label() == "{held.size} rows held back"
  for place, reading in readings {
    if reading.question != "" {
      expect ["L", "R"].count(side => leads(readings[place + side].signpost, "")) == 1
      continue
    }

    (share, count) = figures(slab.filter(cells => fragment_for(cells, readings) == place))
    expect reading.caption
      == "{share} {count}" + if share is "0%" | "100%" { " · pure" } else { "" }
    (held_share, held_count) = figures(held.filter(cells => fragment_for(cells, readings) == place))
    expect reading.tray == if held_count == "0 of 0" { "–" } else { "{held_share} · {held_count}" }
  }
}

// Cracks 41 places, of which the even ones have the finds. Each place's name ends in `suffix`.
fn signposts_of_places(suffix: Str) -> (Text, Text) {
  tab = cracked_tab(log_of_places(41, 410, suffix: suffix))
  pour_and_settle(tab)
  readings = read_own_canvas(tab)
  (readings["L"].signpost, readings["R"].signpost)
}

test "a signpost counts the places that don't fit, and keeps its not and its or blank" {
  set_time_limit(120s)
  suffix = each("", " Cove")
  (left, right) = signposts_of_places(suffix)
  evens = List.filled_by(20, i => place_at(2 * (i + 1), 41) + suffix)

  // How many fit depends on the font.
  lists = List.filled_by(19, i => "{evens[..i + 1].join(", ")} or {19 - i} more")
  expect lists.has(left)
  expect lists.any(list => right == "not {list} or blank")
}

test "a signpost with no room for any of its names counts them all" {
  set_time_limit(120s)
  expect signposts_of_places("w".repeat(40)) == ("any of 20 names", "not any of 20 names or blank")
}
