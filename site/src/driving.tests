// Helpers for the page tests.
import test_tabs { BrowserTab, TestColor, becomes_true, css, open_tab, wait }
import ./picture/geometry { Point }
import ./picture/layout { arrange }
import ./picture/scene { Frame, Scene }
import ./rules/dig { Dig }
import ./rules/setup
import ./rules/sheet
import ./rules/slate { Strike }
import ./samples { Sample }

// A tab that doesn't animate.
pub fn quiet_tab() -> BrowserTab {
  tab = open_tab("/")
  tab.set_reduced_motion(true)
  tab
}

pub const paste_field = "Or paste from a spreadsheet"

pub fn paste_table(tab: BrowserTab, text: Str) {
  tab.click("Your own table")
  tab.type(paste_field, "")
  tab.paste(paste_field, text)
  tab.click("Make the slab")
}

// A table of one column, and then Found.
pub fn log_of(heading: Str, count: Size, cell: fn(Int) -> Text, found: fn(Int) -> Bool) -> Text {
  lines = List.filled_by(count, i => "{cell(i)},{if found(i) { "yes" } else { "no" }}")
  "{heading},Found\n" + lines.join("\n")
}

// It starts at P01, and starts again after the last of the places.
pub fn place_at(index: Int, places: Int) -> Text { "P{(index % places + 1).zero_pad(2)}" }

// The finds are at the even places.
pub fn log_of_places(places: Int, count: Size) -> Text {
  log_of("Place", count, i => place_at(i, places), i => i % places % 2 == 1)
}

// The positions of the rows that the first draw holds back, out of the first 40.
pub const first_held_back: List<Int> = [2, 5, 9, 13, 17, 23, 27, 28, 34, 39]

// The tide is the row's number, and the finds are at those over 20.
pub fn cove_row(number: Int) -> Text {
  "Cove,sun,{number},{if number > 20 { "yes" } else { "no" }}"
}

// `others` has the rows that say something else, by their numbers.
pub fn cove_log(others: [(Int, Str)] = [], count: Size = 40) -> Text {
  var lines = List.filled_by(count, i => cove_row(i + 1))
  for (number, line) in others { lines[number - 1] = line }
  "Place,Weather,Tide,Found\n{lines.join("\n")}\n"
}

// Its 40 rows, cracked once and poured.
pub const cove_layers: List<Text> = [
  "15 of 15", "Tide: over 20", "Held back: 100%, 5 of 5",
  "0 of 15", "Tide: up to 20", "Held back: 0%, 0 of 5",
]

// Tenths from 0.1 m to 4.0 m, with the finds in the first 20. Some rows have other cells.
pub fn log_of_tides(others: [(Int, Str)]) -> Text {
  var tides = List.filled_by(40, i => "{(i + 1) / 10}.{(i + 1) % 10} m")
  for (index, cell) in others { tides[index] = cell }
  log_of("Tide", 40, i => tides[i], i => i < 20)
}

// The 5th and the 20th of each month, from January 2023.
pub fn fortnight_at(index: Int, is_day_first: Bool = true) -> Text {
  (day, month) = (["05", "20"][index % 2], (index / 2 % 12 + 1).zero_pad(2))
  (if is_day_first { "{day}/{month}" } else { "{month}/{day}" }) + "/{2023 + index / 24}"
}

// Whether that date is in November to February.
pub fn is_winter(index: Int) -> Bool { index / 2 % 12 is 0 | 1 | 10 | 11 }

// Hours from 7 am to 4 pm, over and over, with the finds from 1 pm on.
pub fn log_of_starts() -> Text {
  hours = ["7 am", "8 am", "9 am", "10 am", "11 am", "12 pm", "1 pm", "2 pm", "3 pm", "4 pm"]
  log_of("Start", 40, i => hours[i % 10], i => i % 10 >= 6)
}

// The figures and the conditions of each layer, from the richest down.
pub fn layers(tab: BrowserTab) -> List<Text> {
  tab.click("Layers")
  tab.texts(css(".layer :is(.share small, .condition)"))
}

// Cracks once and pours. It gives the words of each layer, from the richest down.
pub fn poured_layers(tab: BrowserTab) -> List<Text> {
  tab.click("Crack all mixed")
  layers_after_pouring(tab)
}

pub fn layers_after_pouring(tab: BrowserTab) -> List<Text> {
  tab.click("Layers")
  tab.click("Pour the held-back rows")
  expect becomes_true(7s, () => tab.count(css(".verdict")) == 1)
  tab.texts(css(".layer :is(.share small, .condition, .held)"))
}

pub fn read_as(tab: BrowserTab, heading: Str, reading: Str) {
  tab.click("Setup")
  tab.type("Read {heading} as", reading)
}

// What Setup says beside each column.
pub fn column_notes(tab: BrowserTab) -> List<Text> {
  tab.click("Setup")
  tab.texts(css(".column .muted, .unread"))
}

pub data Outing { rock: Text, tide: F64?, found: Bool, is_held_back: Bool }

// The fossil table, read without the page's own code, to check its figures against.
pub fn outings() -> List<Outing> {
  usual = setup.Setup { outcome: 6, success: "yes", smallest: 12 }
  lines = Sample.fossils.text().lines().map(line => Text(line))
  List.filled_by(400, index => {
    cells = lines[index + 1].split(',').list()
    Outing {
      rock: cells[2],
      tide: cells[3].to_float(),
      found: cells[6] == "yes",
      is_held_back: usual.holds_back(index),
    }
  })
}

// The left side of the fossil slab's first crack.
pub fn is_soft(outing: Outing) -> Bool { outing.rock is "shale" | "limestone" | "" }

pub fn percent_found(some_outings: [Outing]) -> Text {
  "{(100.0 * F64(some_outings.count(it => it.found)) / F64(some_outings.size)).round().to_fixed(0)}%"
}

// How the fossil slab should be displayed once these places have been struck.
pub data Display { scene: Scene, frame: Frame }

pub fn display(tab: BrowserTab, struck: [Str]) -> Display {
  table = sheet.parse(Sample.fossils.text())
  display_of(tab, Dig(table, setup.suggest(table)), struck.map(place => Strike { place }))
}

pub fn display_of(tab: BrowserTab, dig: Dig, strikes: [Strike]) -> Display {
  slate = dig.slab.after(strikes)
  scene = Scene(dig, slate)
  box = tab.bounding_box(css("canvas"))
  layout = arrange(slate.pieces, scene.parts.map(part => part.stone), Point {
    x: box.width,
    y: box.height,
  })

  Display { scene, frame: Frame.at_rest(layout) }
}

// Where a point of a part's stone is on the canvas.
pub fn Display.on_canvas(self, at: Int, point: Point) -> Point {
  @frame.camera.apply(@frame.stances[at].pose.apply(point))
}

pub fn Display.middle_of(self, place: Str) -> Point {
  at = @scene.parts.find_where(part => part.piece.place == place)
    else panic("there's no such piece")
  @on_canvas(at, @scene.parts[at].stone.middle)
}

pub fn tap_at(tab: BrowserTab, point: Point) {
  tab.point_at(css("canvas"), point.x, point.y)
  tab.pointer_down()
  tab.pointer_up()
}

// Taps the fossil slab's pieces in turn, and lets each settle.
pub fn crack(tab: BrowserTab, places: [Str]) {
  for i, place in places {
    wait(2s)
    tap_at(tab, display(tab, places[..i]).middle_of(place))
  }

  wait(2s)
}

pub fn is_gold(color: TestColor) -> Bool {
  color.a > 200 and color.r > 130 and color.r - color.b > 80
}
