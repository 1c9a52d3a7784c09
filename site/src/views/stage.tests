import test_tabs { BoundingBox, BrowserTab, css, wait }
import ../picture/geometry { Point }
import ../picture/trickle
import ../samples { Sample }
import ../tests/helpers/canvas { display, is_gold, tap_at }
import ../tests/helpers/steps { quiet_tab }

with test_tabs

fn is_whole(tab: BrowserTab) -> Bool { tab.is_disabled("Mend all") }

test "pointing at a fleck shows its row" {
  tab = quiet_tab()
  shown = display(tab, [])
  fleck = shown.scene.parts[0].stone.flecks[40]
  point = shown.on_canvas(0, fleck.at)
  tab.point_at(css("canvas"), point.x, point.y)
  expect tab.texts(css(".row-card b")) == ["Row {fleck.row + 1}"]
  expect tab.texts(css(".row-card dd")).join(",").replace("blank", "")
    == Sample.fossils.text().lines()[fleck.row + 1]
  tab.hover("Layers")
  expect tab.count(css(".row-card")) == 0
}

test "a drag, a right click, a canceled touch or a tap beside the slab doesn't crack it" {
  tab = quiet_tab()
  middle = display(tab, []).middle_of("")
  tab.point_at(css("canvas"), middle.x, middle.y)
  tab.pointer_down()
  tab.point_at(css("canvas"), middle.x + 60.0, middle.y)
  tab.pointer_up()
  tab.right_click(css("canvas"))
  tab.finger_down(css("canvas"), middle.x, middle.y)
  tab.cancel_touch()
  tap_at(tab, Point { x: 5.0, y: 5.0 })
  expect is_whole(tab)

  tab.finger_down(css("canvas"), middle.x, middle.y)
  tab.finger_up()
  expect not is_whole(tab)
}

test "a tap on a crack opens it in the notebook, and leaves it as it is" {
  tab = quiet_tab()
  tab.click("Crack all mixed")
  tap_at(tab, display(tab, [""]).middle_of(""))
  expect tab.is_visible("The whole slab") and tab.has_text(css(".guide"), "2 fragments")
}

test "after zooming in, flecks and taps are where they appear to be" {
  tab = quiet_tab()
  tab.click("Crack all mixed")
  tab.click("Zoom in")
  wait(100ms)
  box = tab.bounding_box(css("canvas"))
  middle = Point { x: box.width, y: box.height } / 2.0
  shown = display(tab, [""])
  fleck = shown.scene.parts[1].stone.flecks.first_where(
    it => it.is_success and (shown.on_canvas(1, it.at) - middle).length() < 120.0
  ) else panic("there's a gold fleck near the middle")
  point = middle + (shown.on_canvas(1, fleck.at) - middle) * 2.0
  expect is_gold(tab.color_at(css("canvas"), point.x, point.y))
  tap_at(tab, point)
  expect tab.has_text(css(".layers"), "Tide (m)")
}

test "the zoom lasts through a crack, but not into another table" {
  tab = quiet_tab()
  tab.click("Crack all mixed")
  tab.click("Zoom in")
  tab.click("Crack all mixed")
  expect tab.is_enabled("Zoom out")
  tab.type("Table", "Lucky socks")
  expect tab.is_disabled("Zoom out")
}

test "the side that blanks go to has the extra line that says so" {
  tab = quiet_tab()
  tab.click("Crack all mixed")
  shown = display(tab, [""])

  // Only a signpost of two lines reaches this far above its stone.
  is_tall = [1, 2].map(at => {
    top = shown.frame.stances[at].pose.top_of(shown.scene.parts[at].stone)
    point = shown.frame.camera.apply(top.down(-38.0))
    tab.color_at(css("canvas"), point.x, point.y).b > 240
  })

  expect is_tall == [true, false]

  top = shown.frame.stances[1].pose.top_of(shown.scene.parts[1].stone)
  second_line =
    List.filled_by(30, i => shown.frame.camera.apply(top + Point { x: F64(i - 15), y: -15.0 }))
  expect second_line.any(point => tab.color_at(css("canvas"), point.x, point.y).b < 200)
}

fn overlap(a: BoundingBox, b: BoundingBox) -> Bool {
  a.x < b.x + b.width and b.x < a.x + a.width and a.y < b.y + b.height and b.y < a.y + a.height
}

const zoom_buttons = ["Zoom in", "Zoom out", "Show all"]

test "the last tray and its figures are clear of the zoom buttons" {
  set_time_limit(120s)
  tab = quiet_tab()
  (width, height) = each((1360, 820), (390, 800))
  tab.resize(width, height)
  for _ in 0..2 { tab.click("Crack all mixed") }
  tab.click("Pour the held-back rows")
  wait(1s)
  expect tab.texts(css(".held")).last() == "Held back: 4%, 1 of 27"

  shown = display(tab, ["", "L", "R"])
  tray = trickle.tray_under(6, shown.scene, shown.frame)
  camera = shown.frame.camera
  first_bead = camera.apply(tray.slot(0))
  expect tray.count == 27 and is_gold(tab.color_at(css("canvas"), first_bead.x, first_bead.y))

  // This takes in the tray's rim, and the line of figures under it.
  corner = camera.apply(tray.corner - Point { x: 4.0, y: 4.0 })
  size = (tray.size + Point { x: 8.0, y: 26.0 }) * camera.scale
  canvas = tab.bounding_box(css("canvas"))
  box = BoundingBox {
    x: canvas.x + corner.x,
    y: canvas.y + corner.y,
    width: size.x,
    height: size.y,
  }

  expect box.y + box.height <= canvas.y + canvas.height
  for button in zoom_buttons { expect not overlap(tab.bounding_box(button), box) }
}

// A slate may be painted on any part of the canvas, so this holds for slates of every shape.
test "in a window of any size, no button covers the canvas or another button" {
  set_time_limit(240s)
  tab = quiet_tab()
  tab.click("Crack all mixed")
  tab.hover(css("h1"))
  buttons = zoom_buttons[..] + ["Crack all mixed", "Pour the held-back rows", "Mend all"]
  for width in [320, 390, 600, 859, 860, 1000, 1360, 2560] {
    for height in [400, 820, 1400] {
      tab.resize(width, height)
      boxes = [tab.bounding_box(css("canvas"))] + buttons.map(button => tab.bounding_box(button))
      for i, box in boxes {
        expect box.height > 0.0 and 0.0 <= box.x and box.x + box.width <= F64(width)
        expect not boxes[..i].any(other => overlap(box, other))
      }
    }
  }
}

test "the arrow keys move a zoomed display as a drag does" {
  set_time_limit(120s)
  tab = quiet_tab()
  box = tab.bounding_box(css("canvas"))
  middle = Point { x: box.width, y: box.height } / 2.0
  shown = display(tab, [])
  fleck = shown.scene.parts[0].stone.flecks.first_where(
    it => (shown.on_canvas(0, it.at) - middle).length() < 60.0
  ) else panic("there's a fleck near the middle")

  tab.click("Zoom in")
  tab.focus("Crack all mixed")
  tab.press("shift+tab")
  for key in ["right", "right", "up"] { tab.press(key) }
  moved = Point { x: -0.2 * box.width, y: 0.1 * box.height }
  point = middle + (shown.on_canvas(0, fleck.at) - middle) * 2.0 + moved
  tab.point_at(css("canvas"), point.x, point.y)
  expect tab.texts(css(".row-card b")) == ["Row {fleck.row + 1}"]
}
