// The canvas, and what a pointer does on it.
import browser
import page
import extra/gestures { Motion }
import extra/zoomable/buttons
import ../display
import ../picture/geometry { Point }
import ../picture/onlooker { Onlooker }
import ../picture/paint { Marks, paint }
import ../rules/slate { Strike }
import ../selection
import ../work
import ./hammer

var pointers = gestures.Pointers.new()

// Where a mouse is resting on the canvas.
var mouse: Point? = none

live target = @mouse.map(point => display.scene.target_at(display.frame, point)) else none
live row_pointed_at = @target?.row

live marks = Marks {
  lit: @target?.at else selection.highlighted.map(place => work.slate.find(place)) else none,
  row: @row_pointed_at,
  poured: display.poured,
}

fn move(event: PointerEvent) {
  if @pointers.move(event) is some(gesture) { display.follow(gesture) }
  @mouse = if event.touch { none } else { Point { x: event.x, y: event.y } }
}

fn lift(event: PointerEvent) {
  if not @pointers.lift(event) or event.button != 0 { return }
  tapped = display.scene.target_at(display.frame, Point { x: event.x, y: event.y }) else return
  place = copy display.scene.parts[tapped.at].piece.place
  if not tapped.is_stone { return selection.inspect(place) }
  selection.choose(place)
  hammer.strike(Strike { place })
}

// A plain wheel is left to scroll the page, until there's something here for it to move.
fn turn_wheel(event: PointerEvent) {
  if not (display.is_zoomed or event.ctrl or event.meta) { return }
  event.prevent_default()
  display.follow(gestures.wheel(event))
}

// The arrows are left to scroll the page in the same way.
fn press_key(event: KeyEvent) {
  gesture = gestures.key(event, display.size.x, display.size.y) else return
  if not display.is_zoomed and gesture.scale == 1.0 { return }
  event.prevent_default()
  display.follow(gesture)
}

fn redraw() {
  canvas = document.element("canvas#slate")
  ratio = window.device_pixel_ratio
  canvas.width = (display.size.x * ratio).round().to_int_clamped(1, 16_000)
  canvas.height = (display.size.y * ratio).round().to_int_clamped(1, 16_000)
  Onlooker.sees_wiped()
  pen = canvas.get_context("2d") else return
  pen.scale(ratio, ratio)
  paint(pen, display.scene, display.frame, @marks)
  display.note_drawn()
}

fn measure(box: page.Rect?) {
  if box is some(found) { display.resize(Point { x: found.width, y: found.height }) }
}

pub view Stage() {
  task draw {
    restart on display.scene, display.frame, display.size, @marks

    await next_draw()
    redraw()
  }

  <div class="stage">
    <canvas
      id="slate"
      class.zoomed={display.is_zoomed}
      class.pointing={@target is not none}
      role="img"
      tabindex="0"
      aria-label="The slate, in {work.slate.fragment_count().with_noun("piece", "pieces")}. The notebook lists them."
      on.mount={await page.watch_rect("#slate", box => measure(box))}
      on.pointerdown={@pointers.press(event)}
      on.pointermove={move(event)}
      on.pointerup={lift(event)}
      on.pointercancel={@pointers.cancel(event)}
      on.pointerleave={@mouse = none}
      on.wheel={turn_wheel(event)}
      on.keydown={press_key(event)}
    ></canvas>
    if @row_pointed_at is some(index) { <RowCard index={index}/> }
  </div>
}

// These go beside the canvas, since any part of it may have something to read.
pub view ZoomButtons() {
  <buttons.Buttons
    can_zoom_in={display.can_zoom_in}
    can_zoom_out={display.is_zoomed}
    on.zoom={display.follow(Motion {
      x: display.size.x / 2.0,
      y: display.size.y / 2.0,
      scale: value,
    })}
  />
}

view RowCard(index: Int) {
  cells = work.sheet.rows.get(index) else return

  <div class="row-card">
    <b>"Row {index + 1}"</b>
    <dl>
      for column, name in work.sheet.names key column {
        if column < 9 or column == work.setup.outcome {
          <dt>{name}</dt>
          <dd>
            if cells[column].is_empty() { <i>"blank"</i> } else { {cells[column]} }
          </dd>
        }
      }
    </dl>
  </div>
}
