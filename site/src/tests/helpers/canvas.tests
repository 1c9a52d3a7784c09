// Where things should be on the canvas, and how to tap them there.
import test_tabs { BrowserTab, TestColor, css, wait }
import ../../picture/geometry { Point }
import ../../picture/layout { arrange }
import ../../picture/scene { Frame, Scene }
import ../../rules/dig { Dig }
import ../../rules/sheet
import ../../rules/slate { Strike }
import ../../rules/suggestion { suggest }
import ../../samples { Sample }

// How the fossil slab should be displayed once these places have been struck.
pub data Display { scene: Scene, frame: Frame }

pub fn display(tab: BrowserTab, struck: [Str]) -> Display {
  table = sheet.parse(Sample.fossils.text())
  display_of(tab, Dig(table, suggest(table)), struck.map(place => Strike { place }))
}

pub fn display_of(tab: BrowserTab, dig: Dig, strikes: [Strike]) -> Display {
  slate = dig.slab.after(strikes)
  scene = Scene(dig, slate)
  box = tab.bounding_box(css("canvas"))
  layout = arrange(slate.pieces, scene.parts.map(part => part.stone), Point {
    x: box.width,
    y: box.height,
  })

  Display { scene, frame: Frame.at_rest(layout) }
}

// Where a point of a part's stone is on the canvas.
pub fn Display.on_canvas(self, at: Int, point: Point) -> Point {
  @frame.camera.apply(@frame.stances[at].pose.apply(point))
}

pub fn Display.middle_of(self, place: Str) -> Point {
  at = @scene.parts.find_where(part => part.piece.place == place)
    else panic("there's no such piece")
  @on_canvas(at, @scene.parts[at].stone.middle)
}

pub fn tap_at(tab: BrowserTab, point: Point) {
  tab.point_at(css("canvas"), point.x, point.y)
  tab.pointer_down()
  tab.pointer_up()
}

// Taps the fossil slab's pieces in turn, and lets each settle.
pub fn crack(tab: BrowserTab, places: [Str]) {
  for i, place in places {
    wait(2s)
    tap_at(tab, display(tab, places[..i]).middle_of(place))
  }

  wait(2s)
}

pub fn is_gold(color: TestColor) -> Bool {
  color.a > 200 and color.r > 130 and color.r - color.b > 80
}
