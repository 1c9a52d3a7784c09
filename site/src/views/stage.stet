// The canvas, and what a pointer does on it.
import browser
import page
import ../picture/geometry { Point }
import ../picture/layout { arrange }
import ../picture/paint { paint }
import ../picture/scene { Frame, Scene }
import ../work

var size = Point { x: 900.0, y: 600.0 }

live scene = Scene(work.dig, work.slate)
live layout = arrange(work.slate.pieces, @scene.parts.map(part => part.stone), @size)

fn measure(box: page.Rect?) {
  if box is some(found) { @size = Point { x: found.width, y: found.height } }
}

fn tap(event: PointerEvent) {
  target = @scene.target_at(Frame.at_rest(@layout), Point { x: event.x, y: event.y }) else return
  if target.is_stone { work.strike(@scene.parts[target.at].piece.place) }
}

fn redraw() {
  canvas = document.element("canvas#slate")
  ratio = window.device_pixel_ratio
  canvas.width = (@size.x * ratio).round().to_int_clamped(1, 16_000)
  canvas.height = (@size.y * ratio).round().to_int_clamped(1, 16_000)
  pen = canvas.get_context("2d") else return
  pen.scale(ratio, ratio)
  paint(pen, @scene, Frame.at_rest(@layout))
}

pub view Stage() {
  task draw {
    restart on @scene, @layout

    _ = await Window.next_frame()
    redraw()
  }

  <canvas
    id="slate"
    role="img"
    aria-label="The slate"
    on.mount={await page.watch_rect("#slate", box => measure(box))}
    on.pointerup={tap(event)}
  ></canvas>
}
